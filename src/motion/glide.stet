// The wheel's motion. It goes straight to a goal, and has nothing to pass on.

part of motion

pub data Glide {
  curve: Curve,
  // The wheel's goal.
  stop: Length,
  // Whether an edit has sent it on to a new end, which the reader never asked for.
  is_sent_on: Bool,
}

pub fn Motion.is_sent_on(self) -> Bool { self is :gliding(glide) and glide.is_sent_on }

// Returns the motion that takes a track from `offset`, where it was last shown, to the wheel's
// goal.
pub fn Motion.wheeled_to(self, goal: Length, offset: Offset, time: Time) -> Motion {
  claim if result is :gliding(glide) {
    glide.stop == goal and goes_straight(glide.curve, offset, goal)
  } else {
    result is :still and goal == offset
  }

  claim result.ends_by(time + brisk_time)

  if goal == offset { return :still }

  // A glide carries on from where it has got to since the last frame, or else turns that come
  // between frames would hold it back. But none of that may show if the wheel has turned back.
  reached = if self is :gliding(Glide { curve, stop, .. }) {
    (stop - curve.at(time).remaining()).clamp(min(offset, goal), max(offset, goal))
  } else {
    offset
  }

  curve = Curve.brisk(time, goal - reached)
  :gliding(Glide { curve, stop: goal, is_sent_on: @is_sent_on() and goal > offset })
}

// Returns the same motion, unless it's a glide that's waiting for a later time than `time`. That
// sets off at `time` instead.
pub fn Motion.brought_forward(self, offset: Offset, time: Time) -> Motion {
  match self {
    :gliding(glide) if glide.curve.start > time =>
      :gliding(Glide { ..glide, curve: Curve.brisk(time, glide.stop - offset) })
    // It may have got its time from a glide that it took over.
    :chasing(Chase { curve: some(curve), stop }) if curve.start > time =>
      :chasing(Chase { curve: Curve.brisk(time, stop - offset), stop })
    else => self
  }
}

// If it can't go just as far as it had left, it starts afresh toward the nearest resting point.
fn Glide.carried_on(self, layout: Layout, upset: Upset) -> Motion {
  stop = layout.nearest_resting_point(upset.aim(@stop))
  if upset.is_as_far(stop, @stop) { return :gliding(Glide { ..self, stop }) }
  if stop == upset.offset { return :still }
  :gliding(Glide { ..self, curve: Curve.brisk(@curve.now, stop - upset.offset), stop })
}
