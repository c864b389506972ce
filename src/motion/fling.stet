// A track that's still going the way that a finger threw it.

part of motion

pub data Fling {
  curve: Curve,
  stop: Length,
  finish: Finish,
  // Whether it only hurries a track that was following its end anyway. If so, its stop is that end.
  is_following: Bool = false,
}

// What happens at a fling's stop.
pub type Finish =
  // The stop is an edge, and the curve would go past it. What's left of it there will be passed on.
  | overrun
  // The curve ends at the stop. Snapping or following may have put that beyond the finger's throw,
  // so this keeps how much of the throw is left.
  | land(Distance)

// Returns how much is left of what the finger threw, which is the most that could be passed on.
fn Fling.unspent(self) -> Int {
  match @finish {
    :overrun => @curve.remaining()
    :land(unspent) => unspent
  }
}

// Returns a track's motion once it has been thrown. Only the `unspent` part of the throw is the
// finger's own, and only that may overrun an edge, since that's what a parent gets. It's all of a
// new throw, but may be less of one that's thrown again after an edit.
pub fn thrown(layout: Layout, offset: Offset, throw: Throw, unspent: Distance) -> Motion {
  claim result.is_sound(layout, offset) and result is not :held(_)
  claim if result is :still { layout.is_resting_point(offset) }
  claim result.ends_by(throw.start + throw.duration + spring_time)
  claim if unspent == throw.distance { result.carries(layout, offset, throw) }
  claim is_between(result.unspent(), 0, unspent)

  if throw.distance == 0 { return sprung(layout, offset, throw) }
  own = Throw { ..throw, distance: no_further(throw.distance, unspent) }
  if edge_passed(layout, offset, own.distance) is some(edge) {
    return :flung(Fling { curve: Curve.along(own, own.distance), stop: edge, finish: :overrun })
  }

  stop = choose_stop(layout, offset, throw)
  if not is_beyond(stop, offset, throw.distance) { return spring_to(stop, layout, offset, throw) }
  :flung(Fling { curve: Curve.along(throw, stop - offset), stop, finish: :land(unspent) })
}

// Returns the edge at which a track would run out of room to go `distance`, if it would.
fn edge_passed(layout: Layout, offset: Offset, distance: Distance) -> Length? {
  edge = if distance > 0 { layout.max_offset() } else { 0 }
  if is_beyond(offset + distance, edge, distance) { edge } else { none }
}

// A fling stops as near as it can to where it would have. But a flick always reaches a snap point
// ahead, unless that's more than a viewport too far, so that a short one turns a page.
fn choose_stop(layout: Layout, offset: Offset, throw: Throw) -> Length {
  proved require throw.distance != 0
  claim is_best_stop(result, layout, offset, throw)

  landing = offset + throw.distance
  neighbors = layout.neighbors_of(landing)
  nearest = neighbors.nearest()
  if not throw.is_flick() or is_beyond(nearest, offset, throw.distance) { return nearest }

  ahead = if throw.distance > 0 { neighbors.after } else { neighbors.before }
  if (ahead - landing).abs() <= layout.viewport { ahead } else { nearest }
}

// It keeps its curve if it will finish as it would have. Otherwise the rest is thrown again.
fn Fling.carried_on(self, layout: Layout, upset: Upset) -> Motion {
  proved require @has_sound_curve() and upset.is_complete(layout)

  match @finish {
    :overrun => {
      left = @curve.remaining()
      if edge_passed(layout, upset.offset, left) is some(edge) {
        return :flung(Fling { curve: @curve, stop: edge, finish: :overrun })
      }

      thrown(layout, upset.offset, @curve.rest(left), unspent: left)
    }
    :land(unspent) => {
      aim = upset.aim(@stop)
      stop = layout.nearest_resting_point(aim)
      if upset.is_as_far(stop, @stop) {
        return :flung(Fling { curve: @curve, stop, finish: @finish })
      }

      thrown(layout, upset.offset, @curve.rest(aim - upset.offset), unspent)
    }
  }
}

// ---- What the claims say. Nothing below this line is ever run.

// A fling never swings away from its stop. Only snapping ever changes the shape of its curve.
spec fn Fling.has_sound_curve(self) -> Bool {
  @curve.is_direct() and if @finish is :overrun or @is_following { @curve.is_free() }
}

// Says whether the motion takes a track from `offset` as near as it can get to where `throw` would
// land.
pub spec fn Motion.carries(self, layout: Layout, offset: Int, throw: Throw) -> Bool {
  landing = offset + throw.distance
  match self {
    :still => is_best_stop(offset, layout, offset, throw)
    :held(_) | :displaced | :gliding(_) | :chasing(_) => false
    :easing(Easing { curve, stop, .. }) | :flung(Fling { curve, stop, finish: :land(_), .. }) =>
      curve.now == throw.start and is_best_stop(stop, layout, offset, throw)
    // It has all of the throw to pass on, and it does so at the last place where it could rest.
    :flung(Fling { curve, stop, finish: :overrun, .. }) => curve.is_whole(throw)
      and is_beyond(landing, stop, throw.distance)
      and every other: Length {
        if layout.is_resting_point(other) { not is_beyond(other, stop, throw.distance) }
      }
  }
}

// It's a resting point, and no other is nearer to where the throw would land, unless taking that
// would keep a flick from going ahead.
spec fn is_best_stop(stop: Int, layout: Layout, offset: Int, throw: Throw) -> Bool {
  landing = offset + throw.distance
  is_flicked_ahead = throw.is_flick() and is_beyond(stop, offset, throw.distance)
  layout.is_resting_point(stop) and every other: Length {
    if layout.is_resting_point(other) and is_nearer(other, stop, landing) {
      is_flicked_ahead and not is_beyond(other, offset, throw.distance)
    }
  }
}
