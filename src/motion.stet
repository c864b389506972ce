// What a track is doing. Each kind of motion has a part of its own, which says what it holds, how
// it starts and how it takes an edit. motion/following.stet has all that the mark does to them.

part motion/easing, motion/fling, motion/following, motion/glide, motion/hold

import ./content { Length, max_length }
import ./curve { Curve, Throw, Time, brisk_time, spring_time }
import ./layout { Layout, Offset, Viewport, is_nearer }
import ./signed { Distance, is_between, is_beyond, max_distance, no_further }
import ./stretch { Position, offset_at, position_near }
import ./upset { Upset }

pub type Motion =
  | still
  | held(Hold)
  // An edit has left the track where it can't stay. Edits have no time, so it waits for a frame.
  | displaced
  // It's easing or bouncing back to where it can rest.
  | easing(Easing)
  | flung(Fling)
  // The wheel is taking it to a goal.
  | gliding(Glide)
  // It's going after an end that an edit has moved.
  | chasing(Chase)

pub fn Motion.is_moving(self) -> Bool { self is not :still | :held(_) }

// Returns where a track that's at `offset` would rest if it were left alone.
pub fn Motion.destination(self, layout: Layout, offset: Offset) -> Int {
  match self {
    :still => offset
    :held(hold) => match hold.release {
      :stay => offset
      :settle => layout.nearest_resting_point(offset)
      :follow => layout.max_offset()
    }
    :displaced => layout.nearest_resting_point(offset)
    :easing(easing) => easing.stop
    :flung(fling) => fling.stop
    :gliding(glide) => glide.stop
    :chasing(chase) => chase.stop
  }
}

// Returns how far a track has to go, if neither a fling nor the wheel is taking it there. A fling
// that's too weak to undo a stretch doesn't count as one.
pub fn Motion.way_back(self, layout: Layout, offset: Offset) -> Distance? {
  match self {
    :easing(Easing { stop, .. }) | :chasing(Chase { stop, .. }) => stop - offset
    :flung(Fling { stop, finish: :land(_), .. }) if stop == layout.nearest_in_bounds(offset) =>
      stop - offset
    :still | :held(_) | :displaced | :flung(_) | :gliding(_) => none
  }
}

// Says whether a finger, the wheel or a fling has the track at `time`, so that it can't take a
// fling from a child. Its own curve may have ended since the last frame.
pub fn Motion.is_busy_at(self, time: Time) -> Bool {
  match self {
    :still | :displaced | :chasing(_) => false
    :held(_) => true
    :easing(easing) => easing.is_bounce and not easing.curve.at(time).has_arrived()
    :flung(fling) => fling.finish is :overrun or not fling.curve.at(time).has_arrived()
    :gliding(Glide { curve, .. }) => time < curve.start or curve.at(time).remaining() != 0
  }
}

// Returns the track's motion after an edit. Either way it keeps its curve where it can, so the edit
// doesn't show in later frames.
pub fn Motion.after_edit(self, layout: Layout, upset: Upset) -> Motion {
  proved require @has_sound_curve(upset.old_offset) and upset.is_complete(layout)
  claim result.is_sound(layout, upset.offset)
  claim (result is :held(_)) == (self is :held(_)) and if @is_disturbed() { result.is_disturbed() }
  claim result.is_barely_later_than(self) and result.is_no_livelier_than(self)
  claim if @is_moving() { result.is_moving() or layout.is_resting_point(upset.offset) }
  claim if upset.seeks_end() {
    result.destination(layout, upset.offset) == layout.max_offset()
  }

  claim if result.is_set_to_follow() { upset.seeks_end() or @is_set_to_follow() }

  if upset.seeks_end() { @sent_to_end(layout, upset) } else { @carried_on(layout, upset) }
}

// Goes on with what the track was doing, as near as the new layout allows.
fn Motion.carried_on(self, layout: Layout, upset: Upset) -> Motion {
  proved require @has_sound_curve(upset.old_offset) and upset.is_complete(layout)

  match self {
    :still => if upset.needs_settling(layout) { :displaced } else { :still }
    :held(hold) => :held(hold.carried_on(layout, upset))
    :displaced => :displaced
    :easing(easing) => easing.moved_to(upset.aim(easing.stop), layout, upset)
    :flung(fling) => fling.carried_on(layout, upset)
    :gliding(glide) => glide.carried_on(layout, upset)
    :chasing(chase) => chase.moved_to(layout.nearest_resting_point(upset.aim(chase.stop)), upset)
  }
}

// ---- What the claims say. Nothing below this line is ever run.

// Says whether the motion leaves the track somewhere that it may rest, and whether a held track
// shows where the finger has put it.
pub spec fn Motion.is_sound(self, layout: Layout, offset: Int) -> Bool {
  @has_sound_curve(offset) and match self {
    :still => layout.is_in_bounds(offset)
    :held(hold) => hold.slack <= min(layout.viewport, layout.stretch_at(hold.position).abs())
      and offset == offset_at(layout, hold.position, hold.slack)
      and (hold.release != :stay or layout.is_in_bounds(offset))
    :displaced => true
    :easing(easing) => layout.is_resting_point(easing.stop)
    :flung(fling) => layout.is_resting_point(fling.stop)
      and if fling.is_following { fling.stop == layout.max_offset() }
    :gliding(glide) => layout.is_resting_point(glide.stop)
    :chasing(chase) => layout.is_resting_point(chase.stop)
  }
}

// The part of that which doesn't depend on the layout, and so still holds partway through an edit.
pub spec fn Motion.has_sound_curve(self, offset: Int) -> Bool {
  match self {
    :still | :held(_) | :displaced | :easing(_) => true
    :flung(fling) => fling.has_sound_curve()
    :gliding(glide) => goes_straight(glide.curve, offset, glide.stop)
    :chasing(chase) => if chase.curve is some(curve) { goes_straight(curve, offset, chase.stop) }
  }
}

// Says whether all that's left of a curve lies between `offset` and its stop.
pub spec fn goes_straight(curve: Curve, offset: Int, stop: Int) -> Bool {
  curve.is_free() and is_between(stop - curve.remaining(), offset, stop)
}

pub spec fn Motion.is_disturbed(self) -> Bool { self is :held(hold) and hold.release != :stay }

pub spec fn Motion.overruns(self) -> Bool { self is :flung(fling) and fling.finish is :overrun }

// Says whether it's easing back, or is a fling whose curve ends at its stop.
pub spec fn Motion.is_settling(self) -> Bool { self is :easing(_) | :flung(_) and not @overruns() }

// How much of a fling is left in a motion, from least to most.
pub type Drive =
  // There's none. The track is at most easing back to where it can rest.
  | idle
  // The fling has run out of room, and the track is swinging back.
  | bounce
  // The track is still going the way that it was thrown.
  | throw

pub spec fn Motion.drive(self) -> Drive {
  match self {
    :still | :held(_) | :displaced | :gliding(_) | :chasing(_) => :idle
    :easing(easing) => if easing.is_bounce { :bounce } else { :idle }
    :flung(_) => :throw
  }
}

// Returns how much is left of what the finger threw, which is the most that could be passed on.
pub spec fn Motion.unspent(self) -> Int {
  if self is :flung(fling) { fling.unspent() } else { 0 }
}

pub spec fn Motion.is_no_livelier_than(self, earlier: Motion) -> Bool {
  Int(@drive()) <= Int(earlier.drive()) and is_between(@unspent(), 0, earlier.unspent())
}

// Returns the curve that the frames are taking the track along.
pub spec fn Motion.curve(self) -> Curve? {
  match self {
    :still | :held(_) | :displaced => none
    :easing(easing) => easing.curve
    :flung(fling) => fling.curve
    :gliding(glide) => glide.curve
    :chasing(chase) => chase.curve
  }
}

// Says whether an edit has set the track moving, and no frame has yet given it a time to start.
pub spec fn Motion.awaits_frame(self) -> Bool { @is_moving() and @curve() is none }

// Says whether the motion is over by `limit`, along with any that it passes on.
pub spec fn Motion.ends_by(self, limit: Int) -> Bool {
  curve = @curve() else return not @is_moving()
  curve.end() + (if @overruns() { spring_time } else { 0 }) <= limit
}

// The same, given a frame at `now`, which sets off a track that's waiting for one.
pub spec fn Motion.is_due_by(self, limit: Int, now: Int) -> Bool {
  if @awaits_frame() { now + spring_time <= limit } else { @ends_by(limit) }
}

// Says whether the motion ends at most one spring later than a curve that `earlier` had.
pub spec fn Motion.is_barely_later_than(self, earlier: Motion) -> Bool {
  if earlier.curve() is some(curve) { @ends_by(curve.end() + spring_time) }
}
