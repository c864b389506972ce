// Keeps a run of the wheel's turns with one area, so that a list that slides under the pointer
// doesn't steal them.

import ./curve { Time }
import ./lane { AreaId, Axis, Lane, Paths }

// The claims spell out these two times, which are promised to users, so that a slip in a constant
// fails a proof and doesn't change the promise with it.

// A longer pause between two turns, in microseconds, ends a run.
const longest_pause = 500_000

// A turn may arrive this far out of order. If it's any earlier, one of the two times was wild.
const longest_delay = 500_000

// What's remembered of the last turn.
pub type Wheel {
  pub readonly time: Time = 0,
  pub readonly axis: Axis = :vertical,
  // The outermost area whose goal it moved, or else the owner of the run that it carried on.
  pub readonly owner: AreaId? = none,
}

pub fn Wheel.new() -> Wheel { Wheel {} }

// Says whether a turn at `time` is too far before the last one to count as at the same time.
pub fn Wheel.is_set_back_by(self, time: Time) -> Bool {
  claim result == (@time - time > 500_000)

  time < @time - longest_delay
}

// Returns the areas of `path` that a turn is offered to.
pub spec fn Wheel.offered(self, path: [AreaId], axis: Axis, time: Int) -> [AreaId] {
  is_same_run = axis == @axis and (time - @time).abs() <= 500_000
  if is_same_run and @owner is some(owner) and path.find(owner) is some(at) {
    path[at..]
  } else {
    path
  }
}

// Returns the owner's place in `path`, if a turn there carries on its run.
fn Wheel.find_owner(self, path: [AreaId], axis: Axis, time: Time) -> Size? {
  if axis != @axis or time - @time > longest_pause or @is_set_back_by(time) { return none }
  path.find(try @owner)
}

// Gives a turn over the first area of `path` to `lane`, which is the one along `axis`. Returns the
// innermost area that took any of it.
pub fn Wheel.turn(
  edit self,
  edit lane: Lane,
  path: [AreaId],
  axis: Axis,
  time: Time,
  distance: Int,
) -> AreaId? {
  claim @time == if 0 <= old @time - time <= 500_000 { old @time } else { time }
  claim lane.has_shared_turn(
    old lane,
    (old self).offered(path, axis, time),
    distance,
    @time,
    result,
  )

  now = if @is_set_back_by(time) { time } else { max(time, @time) }
  start = @find_owner(path, axis, time)
  takers = lane.turn(path[(start else 0)..], distance, now)
  if takers is not none or start is none { @owner = takers?.outermost }
  (@time, @axis) = (now, axis)
  takers?.innermost
}

// Forgets an owner that no longer exists, since a new area may get its id.
pub fn Wheel.keep_areas(edit self, paths: Paths) {
  if @owner is some(owner) and not paths.has(owner) { @owner = none }
}
