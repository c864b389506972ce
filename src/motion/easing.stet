// A track's way back to a resting point, after a stretch, a drag, an edit or a fling that ran out
// of room. It isn't a finger's motion, so none of it ever goes to a parent.

part of motion

pub data Easing {
  curve: Curve,
  stop: Length,
  // Whether it set off at a fling's speed. If so, it can't take a child's fling until it's over.
  is_bounce: Bool,
}

// Returns the motion of a track that bounces off the nearest resting point.
pub fn sprung(layout: Layout, offset: Offset, throw: Throw) -> Motion {
  claim result.is_sound(layout, offset) and result is :still | :easing(_)
  claim if result is :still { layout.is_resting_point(offset) }
  claim result.ends_by(throw.start + spring_time)
  claim result.drive() != :throw and if throw.distance == 0 { result.drive() == :idle }

  spring_to(layout.nearest_resting_point(offset), layout, offset, throw)
}

fn spring_to(stop: Length, layout: Layout, offset: Offset, throw: Throw) -> Motion {
  room = if layout.can_scroll() { layout.viewport } else { 0 }
  curve = Curve.spring(throw, stop - offset, room)
  if stop == offset and not curve.is_thrown() { return :still }
  :easing(Easing { curve, stop, is_bounce: curve.is_thrown() })
}

// Returns the motion that goes on to the resting point that's nearest to `aim`, after an edit.
fn Easing.moved_to(self, aim: Int, layout: Layout, upset: Upset) -> Motion {
  proved require upset.is_complete(layout) and (aim - upset.offset).abs() <= max_distance

  stop = layout.nearest_resting_point(aim)

  // An area whose content now fits mustn't go on swinging out.
  may_keep_curve = layout.can_scroll() or @curve.is_direct()
  if upset.is_as_far(stop, @stop) and may_keep_curve { return :easing(Easing { ..self, stop }) }

  // It keeps its pace toward a stop that's still ahead, and springs back to one that isn't.
  rest = @curve.rest(aim - upset.offset)
  if is_beyond(stop, upset.offset, rest.distance) {
    return :easing(Easing { ..self, curve: Curve.along(rest, stop - upset.offset), stop })
  }

  :easing(spring) = spring_to(stop, layout, upset.offset, rest) else return :still
  :easing(Easing { ..spring, is_bounce: @is_bounce })
}
