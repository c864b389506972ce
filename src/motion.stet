// Decides where a track goes when it's thrown, let go, wheeled or edited.

part motion/easing, motion/following, motion/glide, motion/hold

import ./content { Length }
import ./curve { Curve, Throw, Time, brisk_time, spring_time }
import ./layout { Layout, Offset, Viewport, is_nearer }
import ./signed { Distance, is_between, is_beyond, no_further }
import ./stretch { Position, offset_at, position_near }
import ./upset { Upset }

// How much of a fling is left in a motion, from least to most.
pub type Drive =
  // There's none. The track is at most easing back to where it can rest.
  | idle
  // The fling has run out of room, and the track is swinging back.
  | bounce
  // The track is still going the way that it was thrown.
  | throw

// A curve, and the offset at which the track will rest.
pub data Flight {
  curve: Curve,
  stop: Length,
  // What a settling fling has left of the finger's throw. Snapping or following may have put its
  // stop beyond that.
  unspent: Distance = 0,
  // Whether it's a fling that only hurries a track that was following its end anyway.
  is_following: Bool = false,
}

pub type Motion =
  | still
  | held(Hold)
  // An edit has left the track where it can't stay. Edits have no time, so it waits for a frame.
  | displaced
  | easing(Easing)
  // The curve would go past its stop, and what's left of it there will be passed on.
  | coasting(Flight)
  // The curve ends at its stop.
  | settling(Flight)
  | gliding(Glide)
  | chasing(Chase)

pub fn Motion.is_moving(self) -> Bool { self is not :still | :held(_) }

// Returns where a track that's at `offset` would rest if it were left alone.
pub fn Motion.destination(self, layout: Layout, offset: Offset) -> Int {
  match self {
    :still => offset
    :held(hold) => match hold.release {
      :stay => offset
      :settle => layout.nearest_resting_point(offset)
      :follow => layout.max_offset()
    }
    :displaced => layout.nearest_resting_point(offset)
    :easing(easing) => easing.stop
    :chasing(chase) => chase.stop
    :gliding(glide) => glide.stop
    :coasting(flight) | :settling(flight) => flight.stop
  }
}

// Returns the curve that the frames are taking the track along.
pub fn Motion.curve(self) -> Curve? {
  match self {
    :still | :held(_) | :displaced => none
    :easing(easing) => easing.curve
    :chasing(chase) => chase.curve
    :gliding(glide) => glide.curve
    :coasting(flight) | :settling(flight) => flight.curve
  }
}

// Says whether an edit has set the track moving, and no frame has yet given it a time to start.
pub spec fn Motion.awaits_frame(self) -> Bool { @is_moving() and @curve() is none }

// Returns how far a track has to go, if neither a fling nor the wheel is taking it there. A fling
// that's too weak to undo a stretch doesn't count as one.
pub fn Motion.way_back(self, layout: Layout, offset: Offset) -> Distance? {
  match self {
    :easing(Easing { stop, .. }) | :chasing(Chase { stop, .. }) => stop - offset
    :settling(Flight { stop, .. }) if stop == layout.nearest_in_bounds(offset) => stop - offset
    :still | :held(_) | :displaced | :coasting(_) | :settling(_) | :gliding(_) => none
  }
}

pub spec fn Motion.is_disturbed(self) -> Bool { self is :held(hold) and hold.release != :stay }

pub spec fn Motion.drive(self) -> Drive {
  match self {
    :still | :held(_) | :displaced | :gliding(_) | :chasing(_) => :idle
    :easing(easing) => if easing.is_bounce { :bounce } else { :idle }
    :coasting(_) | :settling(_) => :throw
  }
}

// Returns how much is left of what the finger threw, which is the most that could be passed on.
pub fn Motion.unspent(self) -> Int {
  match self {
    :coasting(flight) => flight.curve.remaining()
    :settling(flight) => flight.unspent
    else => 0
  }
}

pub spec fn Motion.is_no_livelier_than(self, earlier: Motion) -> Bool {
  Int(@drive()) <= Int(earlier.drive()) and is_between(@unspent(), 0, earlier.unspent())
}

// Says whether a finger, the wheel or a fling has the track at `time`, so that it can't take a
// fling from a child. Its own curve may have ended since the last frame.
pub fn Motion.is_busy_at(self, time: Time) -> Bool {
  match self {
    :still | :displaced | :chasing(_) => false
    :held(_) | :coasting(_) => true
    :easing(easing) => easing.is_bounce and not easing.curve.at(time).has_arrived()
    :settling(flight) => not flight.curve.at(time).has_arrived()
    :gliding(Glide { curve, .. }) => time < curve.start or curve.at(time).remaining() != 0
  }
}

// Says whether the motion leaves the track somewhere that it may rest, and whether a held track
// shows where the finger has put it.
pub spec fn Motion.is_sound(self, layout: Layout, offset: Int) -> Bool {
  match self {
    :still => layout.is_in_bounds(offset)
    :held(hold) => hold.slack <= min(layout.viewport, layout.stretch_at(hold.position).abs())
      and offset == offset_at(layout, hold.position, hold.slack)
      and (hold.release != :stay or layout.is_in_bounds(offset))
    :displaced => true
    :easing(easing) => layout.is_resting_point(easing.stop)
    :coasting(flight) => layout.is_resting_point(flight.stop) and flight.curve.is_free()
    :settling(flight) => layout.is_resting_point(flight.stop)
      and if flight.is_following { flight.curve.is_free() }
    :gliding(glide) =>
      layout.is_resting_point(glide.stop) and goes_straight(glide.curve, offset, glide.stop)
    :chasing(chase) => layout.is_resting_point(chase.stop)
      and if chase.curve is some(curve) { goes_straight(curve, offset, chase.stop) }
  }
}

// Says whether all that's left of a curve lies between `offset` and its stop.
pub spec fn goes_straight(curve: Curve, offset: Int, stop: Int) -> Bool {
  curve.is_free() and is_between(stop - curve.remaining(), offset, stop)
}

// Says whether the motion is over by `limit`, along with any that it passes on.
pub spec fn Motion.ends_by(self, limit: Int) -> Bool {
  curve = @curve() else return not @is_moving()
  curve.end() + (if self is :coasting(_) { spring_time } else { 0 }) <= limit
}

// The same, given a frame at `now`, which sets off a track that's waiting for one.
pub spec fn Motion.is_due_by(self, limit: Int, now: Int) -> Bool {
  if @awaits_frame() { now + spring_time <= limit } else { @ends_by(limit) }
}

// Says whether the motion ends at most one spring later than a curve that `earlier` had.
pub spec fn Motion.is_barely_later_than(self, earlier: Motion) -> Bool {
  if earlier.curve() is some(curve) { @ends_by(curve.end() + spring_time) }
}

// Says whether the motion takes a track from `offset` as near as it can get to where `throw` would
// land.
pub spec fn Motion.carries(self, layout: Layout, offset: Int, throw: Throw) -> Bool {
  landing = offset + throw.distance
  match self {
    :still => is_best_stop(offset, layout, offset, throw)
    :held(_) | :displaced | :gliding(_) | :chasing(_) => false
    :easing(Easing { curve, stop, .. }) | :settling(Flight { curve, stop, .. }) =>
      curve.now == throw.start and is_best_stop(stop, layout, offset, throw)
    // It has all of the throw to pass on, and it does so at the last place where it could rest.
    :coasting(Flight { curve, stop, .. }) => curve.is_whole(throw)
      and is_beyond(landing, stop, throw.distance)
      and every other: Length {
        if layout.is_resting_point(other) { not is_beyond(other, stop, throw.distance) }
      }
  }
}

// It's a resting point, and no other is nearer to where the throw would land, unless taking that
// would keep a flick from going ahead.
spec fn is_best_stop(stop: Int, layout: Layout, offset: Int, throw: Throw) -> Bool {
  landing = offset + throw.distance
  is_flicked_ahead = throw.is_flick() and is_beyond(stop, offset, throw.distance)
  layout.is_resting_point(stop) and every other: Length {
    if layout.is_resting_point(other) and is_nearer(other, stop, landing) {
      is_flicked_ahead and not is_beyond(other, offset, throw.distance)
    }
  }
}

// Returns a track's motion once it has been thrown.
pub fn thrown(layout: Layout, offset: Offset, throw: Throw) -> Motion {
  claim result.is_sound(layout, offset) and result is not :held(_)
  claim if result is :still { layout.is_resting_point(offset) }
  claim result.ends_by(throw.start + throw.duration + spring_time)
  claim result.carries(layout, offset, throw) and is_between(result.unspent(), 0, throw.distance)

  if throw.distance == 0 { return sprung(layout, offset, throw) }
  if edge_passed(layout, offset, throw.distance) is some(edge) {
    return :coasting(Flight { curve: Curve.along(throw, throw.distance), stop: edge })
  }

  head_for(choose_stop(layout, offset, throw), layout, offset, throw, throw.distance)
}

// The same, for a track that's following its end and is thrown forward. It goes on following.
pub fn hurried(layout: Layout, offset: Offset, throw: Throw) -> Motion {
  end = layout.max_offset()
  if edge_passed(layout, offset, throw.distance) is none {
    return chase_to(end, offset, throw.start)
  }

  :coasting(Flight { curve: Curve.along(throw, throw.distance), stop: end, is_following: true })
}

// Throws a track by the `rest` of a fling that an edit has kept from its stop. Only what the finger
// threw may run past an edge, since that's what a parent gets.
fn rethrown(layout: Layout, offset: Offset, rest: Throw, unspent: Distance) -> Motion {
  own = Throw { ..rest, distance: no_further(rest.distance, unspent) }
  if rest.distance == 0 or edge_passed(layout, offset, own.distance) is not none {
    return thrown(layout, offset, own)
  }

  head_for(choose_stop(layout, offset, rest), layout, offset, rest, unspent)
}

// Returns the edge at which a track would run out of room to go `distance`, if it would.
fn edge_passed(layout: Layout, offset: Offset, distance: Distance) -> Length? {
  edge = if distance > 0 { layout.max_offset() } else { 0 }
  if is_beyond(offset + distance, edge, distance) { edge } else { none }
}

// Follows a throw to a stop that's ahead, or springs back to one that isn't.
fn head_for(
  stop: Length,
  layout: Layout,
  offset: Offset,
  throw: Throw,
  unspent: Distance,
) -> Motion {
  if not is_beyond(stop, offset, throw.distance) { return spring_to(stop, layout, offset, throw) }
  :settling(Flight { curve: Curve.along(throw, stop - offset), stop, unspent })
}

// A fling stops as near as it can to where it would have. But a flick always reaches a snap point
// ahead, unless that's more than a viewport too far, so that a short one turns a page.
fn choose_stop(layout: Layout, offset: Offset, throw: Throw) -> Length {
  proved require throw.distance != 0
  claim is_best_stop(result, layout, offset, throw)

  landing = offset + throw.distance
  neighbors = layout.neighbors_of(landing)
  nearest = neighbors.nearest()
  if not throw.is_flick() or is_beyond(nearest, offset, throw.distance) { return nearest }

  ahead = if throw.distance > 0 { neighbors.after } else { neighbors.before }
  if (ahead - landing).abs() <= layout.viewport { ahead } else { nearest }
}

// Returns the motion that carries on after an edit. A flight keeps its curve where it can, so the
// edit doesn't show in later frames either.
pub fn Motion.after_edit(self, layout: Layout, upset: Upset) -> Motion {
  proved require if self is :coasting(flight) { flight.curve.is_free() }
  proved require if self is :settling(flight) and flight.is_following { flight.curve.is_free() }

  proved require if self is :gliding(Glide { stop, .. }) | :chasing(Chase { stop, .. }) {
    if @curve() is some(curve) { goes_straight(curve, upset.old_offset, stop) }
  }

  proved require upset.offset == layout.nearest_in_reach(upset.offset)
  claim result.is_sound(layout, upset.offset)
  claim (result is :held(_)) == (self is :held(_)) and if @is_disturbed() { result.is_disturbed() }
  claim result.is_barely_later_than(self) and result.is_no_livelier_than(self)
  claim if @is_moving() { result.is_moving() or layout.is_resting_point(upset.offset) }
  claim if upset.seeks_end() {
    result.destination(layout, upset.offset) == layout.max_offset()
  }

  claim if result.is_set_to_follow() { upset.seeks_end() or @is_set_to_follow() }

  if upset.seeks_end() and @sent_to_end(layout, upset) is some(motion) { return motion }
  match self {
    :still => if upset.needs_settling(layout) { :displaced } else { :still }
    :held(hold) => :held(hold.carried_on(layout, upset))
    :displaced => :displaced
    :easing(easing) => easing.carried_on(layout, upset)
    :coasting(Flight { curve, .. }) => {
      fresh = thrown(layout, upset.offset, curve.rest(curve.remaining()))
      if fresh is :coasting(flight) {
        :coasting(Flight { ..flight, curve, is_following: upset.standing == :joined })
      } else {
        fresh
      }
    }
    :settling(flight) => {
      Flight { curve, stop, unspent, .. } = flight
      nearest = layout.nearest_resting_point(upset.aim(stop))
      if upset.is_as_far(nearest, stop) {
        is_following = flight.is_following and upset.seeks_end()
        return :settling(Flight { ..flight, stop: nearest, is_following })
      }

      rethrown(layout, upset.offset, curve.rest(upset.aim(stop) - upset.offset), unspent)
    }
    :gliding(glide) => glide.carried_on(layout, upset)
    :chasing(chase) => chase.moved_to(layout.nearest_resting_point(upset.aim(chase.stop)), upset)
  }
}

// Returns the motion that takes a track to the end that an edit has left. It's none if the track
// will get there as it is.
fn Motion.sent_to_end(self, layout: Layout, upset: Upset) -> Motion? {
  proved require if self is :coasting(flight) { flight.curve.is_free() }
  proved require upset.offset == layout.nearest_in_reach(upset.offset)

  end = layout.max_offset()
  match self {
    :held(hold) => if upset.offset < end {
      :held(Hold { ..hold.carried_on(layout, upset), release: :follow })
    } else {
      none
    }
    :still | :displaced => chase_to(end, upset.offset, none)
    :easing(easing) => if upset.is_as_far(end, easing.stop) {
      easing.carried_on(layout, upset)
    } else {
      chase_to(end, upset.offset, easing.curve.now)
    }
    :chasing(chase) => chase.moved_to(end, upset)
    :coasting(Flight { curve, .. }) => {
      runs_out = edge_passed(layout, upset.offset, curve.remaining()) == end
      if runs_out { none } else { @redirected(curve, layout, upset) }
    }
    :gliding(glide) => glide.sent_to_end(end, upset)
    :settling(flight) => if upset.is_as_far(end, flight.stop) {
      none
    } else {
      @redirected(flight.curve, layout, upset)
    }
  }
}

// Takes a track that's on `curve` straight to a new end. A fling keeps it for as long
// as it would have, so that a finger still stops it, unless it was following already.
fn Motion.redirected(self, curve: Curve, layout: Layout, upset: Upset) -> Motion {
  proved require if self is :coasting(flight) { flight.curve.is_free() }
  proved require upset.offset == layout.nearest_in_reach(upset.offset)

  end = layout.max_offset()
  if stretched_to(end, upset.offset, curve) is some(stretched) {
    is_following = upset.standing == :joined
    return :settling(Flight { curve: stretched, stop: end, unspent: @unspent(), is_following })
  }

  chase_to(end, upset.offset, curve.now)
}
