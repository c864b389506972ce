// Follows the fingers, and decides which way their gesture goes and which area owns it.

import ./curve { Throw, Time }
import ./lane { AreaId, Axis, Lane, Paths }
import ./problem { Problem }
import ./signed { Distance }
import ./trail { Point, Scale, Trail, Velocity }

// Which way a gesture scrolls. It's undecided until the finger has moved far enough to tell, and
// after that it never changes.
pub type Lock = undecided | horizontal | vertical | both

pub table allows(lock: Lock, axis: Axis) -> Bool {
  :both       | _           => true
  :horizontal | :horizontal => true
  :vertical   | :vertical   => true
  _           | _           => false
}

// A finger can wander by this many points and still be tapping.
const slop_points = 8

// A change of offset, which goes the opposite way to the finger.
pub data Shift { x: Distance = 0, y: Distance = 0 }

// `owner` is a place in the touched area's path. It's none if nothing there scrolls that way.
data Decision { lock: Lock, owner: Size? }

fn slop(scale: Scale) -> Int { slop_points * scale / 100 }

// A gesture is locked to the axis that it has gone furthest along. If it's nearer a diagonal than 2
// to 1, it goes both ways in an area that can, and it takes the other axis if only that one
// scrolls.
fn decide(path: [AreaId], travel: Shift, horizontal: Lane, vertical: Lane) -> Decision {
  claim result.lock != :undecided and if result.owner is some(at) { at < path.size }

  // A clear swipe along one axis is locked to it, whatever is under the finger.
  claim if travel.x.abs() >= 2 * travel.y.abs() and travel.x != 0 { result.lock == :horizontal }
  claim if travel.y.abs() >= 2 * travel.x.abs() { result.lock == :vertical }

  across = Decision { lock: :horizontal, owner: horizontal.find_owner(path, travel.x) }
  down = Decision { lock: :vertical, owner: vertical.find_owner(path, travel.y) }
  (x, y) = (travel.x.abs(), travel.y.abs())
  (major, minor) = if x > y { (across, down) } else { (down, across) }
  if max(x, y) >= 2 * min(x, y) { return major }

  at = path.find_where(area => horizontal.can_drag(area) or vertical.can_drag(area))
    else return major
  if horizontal.can_drag(path[at]) and vertical.can_drag(path[at]) {
    return Decision { lock: :both, owner: at }
  }

  if major.owner is none { minor } else { major }
}

type Finger { id: Int, trail: Trail }

// Everything from when the first finger lands until the last one lifts.
pub type Gesture {
  // The touched area's path. Once the gesture is locked, it starts at the owner.
  pub readonly path: List<AreaId>,
  pub readonly lock: Lock = :undecided,
  // A touch that stops a moving area isn't meant for the button that happened to be there.
  pub readonly may_be_tap: Bool,
  // The last finger to land leads. The others are followed so that they can take over.
  fingers: List<Finger>,
  travel_x: Wander = 0,
  travel_y: Wander = 0,
}
  claim every later in 0..@fingers.size {
    every earlier in 0..later { @fingers[earlier].id != @fingers[later].id }
  }

// How far an undecided gesture has gone, which is within the slop at the largest scale.
type Wander = Int where -100 * slop_points <= it <= 100 * slop_points

pub fn Gesture.new(path: [AreaId], id: Int, time: Time, point: Point, may_be_tap: Bool) -> Gesture {
  Gesture { path, may_be_tap, fingers: [Finger { id, trail: Trail.new(time, point) }] }
}

pub spec fn Gesture.has_any_finger(self) -> Bool { not @fingers.is_empty() }

pub spec fn Gesture.has_finger(self, id: Int) -> Bool {
  any finger in @fingers { finger.id == id }
}

// Says whether the finger is the newest one that's down.
pub spec fn Gesture.is_led_by(self, id: Int) -> Bool { @fingers.last()?.id == id }

pub spec fn Gesture.is_at(self, id: Int, point: Point) -> Bool {
  any finger in @fingers { finger.id == id and finger.trail.point() == point }
}

// Returns a finger's move to `point` as a change of offset. Only the leading finger's counts.
pub spec fn Gesture.step_to(self, id: Int, point: Point, axis: Axis) -> Int {
  leader = @fingers.last() else return 0
  if leader.id != id { return 0 }
  from = leader.trail.point()
  if axis == :horizontal { Int(from.x) - point.x } else { Int(from.y) - point.y }
}

// Returns how much of that should scroll. A gesture's first 8 points don't.
pub spec fn Gesture.scroll_for(self, id: Int, point: Point, axis: Axis, scale: Scale) -> Int {
  step = @step_to(id, point, axis)
  if @lock != :undecided { return step }
  limit = 8 * scale / 100
  wander = if axis == :horizontal { @travel_x } else { @travel_y }
  travel = wander.clamp(-limit, limit) + step
  travel.sign() * max(travel.abs() - limit, 0)
}

pub fn Gesture.add_finger(edit self, id: Int, time: Time, point: Point) fails Problem {
  claim if fails { identical(self, old self) }

  if @fingers.any(finger => finger.id == id) { fail :finger_is_down }
  @fingers.push(Finger { id, trail: Trail.new(time, point) })
  @may_be_tap = false
}

// Notes where a finger is now, and returns how far that should shift the content.
pub fn Gesture.move_finger(edit self, id: Int, time: Time, point: Point) -> Step fails Problem {
  claim if fails { identical(self, old self) }

  at = @fingers.find_where(finger => finger.id == id) else fail :no_such_finger
  from = @fingers[at].trail.point()
  @fingers[at].trail.add(time, point)
  if at < @fingers.size - 1 { return Step {} }
  Step { x: Int(from.x) - point.x, y: Int(from.y) - point.y }
}

// One movement of a finger, as a change of offset.
pub data Step { x: StepSize = 0, y: StepSize = 0 }

type StepSize = Int where -(1 << 32) < it < 1 << 32

// Locks the gesture once it has left the slop, and returns the part of `step` that scrolls. That
// leaves out the slop, or the content would jump as it starts.
pub fn Gesture.steer(
  edit self,
  step: Step,
  scale: Scale,
  horizontal: Lane,
  vertical: Lane,
) -> Shift {
  claim if old @lock != :undecided {
    @lock == old @lock and result.x == step.x and result.y == step.y
  }

  if @lock != :undecided { return Shift { x: step.x, y: step.y } }

  // The slop may have shrunk with the scale, and what's now outside it mustn't scroll all at once.
  limit = slop(scale)
  travel = Shift {
    x: @travel_x.clamp(-limit, limit) + step.x,
    y: @travel_y.clamp(-limit, limit) + step.y,
  }

  @travel_x = travel.x.clamp(-limit, limit)
  @travel_y = travel.y.clamp(-limit, limit)
  beyond = Shift { x: travel.x - @travel_x, y: travel.y - @travel_y }
  if beyond == Shift {} { return beyond }

  decision = decide(@path, travel, horizontal, vertical)
  @lock = decision.lock
  @may_be_tap = false
  @path.remove_range(0, decision.owner else @path.size)
  beyond
}

// Returns what the leading finger would throw along an axis of the lock, if it lifted at `time`.
pub spec fn Gesture.throw_along(self, axis: Axis, time: Time, scale: Scale) -> Throw {
  leader = @fingers.last() else return Throw.none_at(time)
  Velocity { x, y } = leader.trail.velocity(time)
  match @lock {
    :undecided => Throw.none_at(time)
    :horizontal => Velocity { x }.throws(time, scale).0
    :vertical => Velocity { y }.throws(time, scale).1
    :both => {
      (across, down) = Velocity { x, y }.throws(time, scale)
      if axis == :horizontal { across } else { down }
    }
  }
}

// Forgets a finger. If it was the last, this returns its velocity along the axes of the lock.
pub fn Gesture.lift_finger(edit self, id: Int, time: Time) -> Velocity? fails Problem {
  claim if fails { identical(self, old self) }

  at = @fingers.find_where(finger => finger.id == id) else fail :no_such_finger
  velocity = @fingers.remove(at).trail.velocity(time)
  if not @fingers.is_empty() { return none }
  Velocity {
    x: if allows(@lock, :horizontal) { velocity.x } else { 0.0 },
    y: if allows(@lock, :vertical) { velocity.y } else { 0.0 },
  }
}

// Drops the areas that no longer exist, so that those around them carry on.
pub fn Gesture.keep_areas(edit self, paths: Paths) { @path.retain(area => paths.has(area)) }

// What the library makes of a gesture so far.
pub data Touch {
  lock: Lock,
  // The area that the gesture scrolls first. It's none while the gesture is undecided, or if
  // nothing under the finger scrolls that way, and the toolkit may then use the gesture itself.
  owner: AreaId?,
  // When this is false, cancel any press on a button under the finger.
  may_be_tap: Bool,
}

pub fn Gesture.describe(self, horizontal: Lane, vertical: Lane) -> Touch {
  owner = @path.first_where(area => {
    (allows(@lock, :horizontal) and horizontal.can_scroll(area))
      or (allows(@lock, :vertical) and vertical.can_scroll(area))
  })

  Touch { lock: @lock, owner, may_be_tap: @may_be_tap }
}
