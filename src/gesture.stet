// Decides which way a gesture goes, and which area owns it.

import ./glide { Distance }
import ./lane { AreaId, Axis, Lane }
import ./trail { Scale }

// Which way a gesture scrolls. It's undecided until the finger has moved far enough to tell, and
// after that it never changes.
pub type Lock = undecided | horizontal | vertical | both

pub table allows(lock: Lock, axis: Axis) -> Bool {
  :both       | _           => true
  :horizontal | :horizontal => true
  :vertical   | :vertical   => true
  _           | _           => false
}

// A finger can wander by this many points and still be tapping.
const slop_points = 8

// A change of offset, which goes the opposite way to the finger.
pub data Shift { x: Distance = 0, y: Distance = 0 }

// `owner` is a place in the touched area's path. It's none if nothing there scrolls that way.
pub data Decision { lock: Lock, owner: Size? }

pub fn slop(scale: Scale) -> Int { slop_points * scale / 100 }

// A gesture is locked to the axis that it has gone furthest along. If it's nearer a diagonal than 2
// to 1, it goes both ways in an area that can, and it takes the other axis if only that one
// scrolls.
pub fn decide(path: [AreaId], travel: Shift, horizontal: Lane, vertical: Lane) -> Decision {
  claim result.lock != :undecided and if result.owner is some(at) { at < path.size }

  // A clear swipe along one axis is locked to it, whatever is under the finger.
  claim if travel.x.abs() >= 2 * travel.y.abs() and travel.x != 0 { result.lock == :horizontal }
  claim if travel.y.abs() >= 2 * travel.x.abs() { result.lock == :vertical }

  across = Decision { lock: :horizontal, owner: horizontal.find_owner(path, travel.x) }
  down = Decision { lock: :vertical, owner: vertical.find_owner(path, travel.y) }
  (x, y) = (travel.x.abs(), travel.y.abs())
  (major, minor) = if x > y { (across, down) } else { (down, across) }
  if max(x, y) >= 2 * min(x, y) { return major }

  at = path.find_where(area => horizontal.can_scroll(area) or vertical.can_scroll(area))
    else return major
  if horizontal.can_scroll(path[at]) and vertical.can_scroll(path[at]) {
    return Decision { lock: :both, owner: at }
  }

  if major.owner is none { minor } else { major }
}
