// Keeps a marked track at its end. This is the one account of following.
//
// The toolkit's mark, `Track.follows_end`, moves nothing by itself. When a marked track is edited,
// its `Standing` just before the edit decides what happens. If it was away from its end, the mark
// makes no difference. Otherwise `Motion.sent_to_end` takes it to the new one.
//
// A track is *following* while that takes it there and only going back would stop it. A finger just
// pauses it, and a forward turn passes it by. It can follow in three ways:
// - By itself, in a `Chase`.
// - Under a finger, in a `Hold` whose release is `:follow`.
// - Thrown forward, in a `Fling` that has `is_following`.
//
// A fling or a glide that's bound for the end from further back is sent on too, but isn't
// following, so a finger still stops it.
//
// There are three questions to ask:
// - `is_following` is for touches, throws and turns, which only stop it if they go back.
// - `standing` is for edits. It also says whether any other track is at its end or bound there.
// - `is_set_to_follow` is only for claims. It also counts a chase that the end has moved away from.

part of motion

// Where a track stands toward its end, whether or not it's marked.
pub type Standing =
  // Left alone, it would rest short of its end.
  | away
  // It would rest at its end, but it's still coming from further back and isn't following.
  | bound
  // It would rest at its end, and it has got there or is following.
  | joined

pub fn Motion.standing(self, layout: Layout, offset: Offset) -> Standing {
  end = layout.max_offset()
  if @destination(layout, offset) != end { return :away }
  if offset >= end or @is_following(layout) { :joined } else { :bound }
}

// Says whether the track is following, in any of the three ways.
pub fn Motion.is_following(self, layout: Layout) -> Bool {
  match self {
    :held(hold) => hold.release == :follow
    :flung(fling) => fling.is_following
    :chasing(chase) => chase.stop == layout.max_offset()
    :still | :displaced | :easing(_) | :gliding(_) => false
  }
}

// A track that goes straight to its end, with nothing else moving it.
pub data Chase {
  // Edits have no time, so if the track was at rest, this is none until the next frame.
  curve: Curve?,
  // This is the end, unless the mark has come off and the end has then moved. Such a chase finishes
  // its trip, but isn't following.
  stop: Length,
}

// Returns the motion of a track that sets off after `stop` at `start`, or else at the next frame.
pub fn chase_to(stop: Length, offset: Offset, start: Time?) -> Motion {
  if stop == offset { return :still }
  :chasing(Chase { curve: start.map(time => Curve.brisk(time, stop - offset)), stop })
}

// Returns the motion of a track that's thrown forward while it's following, which it goes on doing.
// It keeps the throw only if that would overrun the end.
pub fn thrown_while_following(layout: Layout, offset: Offset, throw: Throw) -> Motion {
  end = layout.max_offset()
  if edge_passed(layout, offset, throw.distance) is none {
    return chase_to(end, offset, throw.start)
  }

  curve = Curve.along(throw, throw.distance)
  :flung(Fling { curve, stop: end, finish: :overrun, is_following: true })
}

// Returns the motion that takes a marked track to the end that an edit has left.
fn Motion.sent_to_end(self, layout: Layout, upset: Upset) -> Motion {
  proved require @has_sound_curve(upset.old_offset) and upset.is_complete(layout)

  end = layout.max_offset()
  match self {
    :still | :displaced => chase_to(end, upset.offset, none)
    :held(hold) => {
      kept = hold.carried_on(layout, upset)
      :held(if upset.offset < end { Hold { ..kept, release: :follow } } else { kept })
    }
    :easing(easing) if upset.is_as_far(end, easing.stop) => easing.moved_to(end, layout, upset)
    :easing(easing) => chase_to(end, upset.offset, easing.curve.now)
    :flung(fling) => fling.sent_to_end(layout, upset)
    :gliding(glide) => glide.sent_to_end(layout, upset)
    :chasing(chase) => chase.moved_to(end, upset)
  }
}

// A chase that's under way sets off again from the last frame. Waiting for the next would stall a
// track whose content grows before each one.
fn Chase.moved_to(self, stop: Length, upset: Upset) -> Motion {
  proved require upset.offset <= max_length

  if upset.is_as_far(stop, @stop) { return :chasing(Chase { ..self, stop }) }
  chase_to(stop, upset.offset, @curve?.now)
}

// A fling keeps its curve if that still gets it there. Stretching it adds nothing to what it could
// pass on.
fn Fling.sent_to_end(self, layout: Layout, upset: Upset) -> Motion {
  proved require @has_sound_curve() and upset.is_complete(layout)

  end = layout.max_offset()
  is_following = upset.standing == :joined
  match @finish {
    :overrun if edge_passed(layout, upset.offset, @curve.remaining()) == end =>
      :flung(Fling { ..self, stop: end, is_following })
    :land(_) if upset.is_as_far(end, @stop) => :flung(Fling { ..self, stop: end })
    else => if stretched_to(end, upset.offset, @curve) is some(curve) {
      :flung(Fling { curve, stop: end, finish: :land(@unspent()), is_following })
    } else {
      chase_to(end, upset.offset, @curve.now)
    }
  }
}

// The wheel keeps a track that it was bringing from further back, so a finger still stops it.
fn Glide.sent_to_end(self, layout: Layout, upset: Upset) -> Motion {
  proved require upset.is_complete(layout)

  end = layout.max_offset()
  if upset.is_as_far(end, @stop) { return :gliding(Glide { ..self, stop: end }) }
  if upset.standing == :bound and stretched_to(end, upset.offset, @curve) is some(curve) {
    return :gliding(Glide { curve, stop: end, is_sent_on: true })
  }

  chase_to(end, upset.offset, @curve.now)
}

// With fewer microseconds left than this, a fling or a glide would jump to a new end.
const shortest_stretch = 100_000

// Returns a curve that goes on to a new end in the time that `curve` has left. It's none if that's
// too short, or the track is already there or past it, and a chase then takes over.
fn stretched_to(end: Length, offset: Offset, curve: Curve) -> Curve? {
  if offset >= end or curve.end() - curve.now < shortest_stretch { return none }
  curve.stretched(end - offset)
}

// ---- What the claims say. Nothing below this line is ever run.

// Says whether the track is following, or is in a chase that's only finishing its trip. A later
// edit could put the end at that one's stop, so the claims about who may start to follow count it
// too.
pub spec fn Motion.is_set_to_follow(self) -> Bool {
  match self {
    :held(hold) => hold.release == :follow
    :flung(fling) => fling.is_following
    :chasing(_) => true
    :still | :displaced | :easing(_) | :gliding(_) => false
  }
}
