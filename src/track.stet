// One area's scrolling along one axis. This file has its state, and moves it on for each frame. Its
// parts have what edits, drags, flings and the wheel do to it.

part track/drags, track/edits, track/flings, track/turns

import ./content { Content, Item, Length }
import ./curve { Curve, Throw, Time, free_curve_closes_in, longest_fling, spring_time }
import ./layout { Layout, Neighbors, Offset, Viewport }
import ./motion {
  Chase, Easing, Fling, Glide, Hold, Motion, Release, Standing, chase_to, sprung, thrown,
  thrown_while_following,
}
import ./problem { Problem }
import ./signed { Distance, is_between, is_beyond, no_further }
import ./stretch { max_position, max_pull, offset_at }
import ./upset { Upset }

pub type Track {
  pub readonly layout: Layout,
  pub readonly offset: Offset = 0,
  pub readonly motion: Motion = :still,
  // The mark. If the track is at its end, an edit sends it on to the new one.
  pub follows_end: Bool = false,
}
  claim @offset == @layout.nearest_in_reach(@offset)
  claim @motion.is_sound(@layout, @offset)

pub fn Track.new() -> Track {
  Track { layout: Layout { content: Content.new(), viewport: 0 } }
}

pub fn Track.count(self) -> Size { @layout.content.count() }

pub fn Track.can_scroll(self) -> Bool {
  claim result == (@layout.content.length() > @layout.viewport)

  @layout.can_scroll()
}

fn Track.stretch(self) -> Int { @layout.stretch_at(@offset) }

// Returns the pixel of the viewport at which an item starts.
pub fn Track.pixel_of(self, index: Int) -> Int {
  require 0 <= index <= @count()

  @layout.content.start_of(index) - @offset
}

// Returns where it would rest if it were left alone.
pub fn Track.destination(self) -> Int { @motion.destination(@layout, @offset) }

fn Track.standing(self) -> Standing {
  // Edits and their claims both ask this, so it has a claim of its own.
  claim (result != :away) == @is_at_end()
  claim (result == :joined)
    == (@is_at_end() and (@stretch() > 0 or @offset == @destination() or @is_following()))

  @motion.standing(@layout, @offset)
}

pub fn Track.is_following(self) -> Bool { @motion.is_following(@layout) }

pub fn Track.jump_to(edit self, offset: Int) {
  @offset = @layout.nearest_in_bounds(offset)
  @motion = if @motion is :held(hold) {
    :held(Hold { position: @offset, release: if hold.release == :stay { :stay } else { :settle } })
  } else {
    :still
  }
}

// Moves the track on to `now`. If it runs out of room, it returns the motion that it couldn't use.
pub fn Track.advance(edit self, now: Time) -> Throw? {
  spec before = old self

  claim identical(@layout, before.layout)
  claim if before.motion.is_moving() { @is_on_course() } else { identical(self, before) }
  claim @motion.is_no_livelier_than(before.motion) and @has_glided_from(before)
  claim before.motion.overruns() or @destination() == before.destination()
  claim if before.motion.is_settling() { @motion.is_settling() or @offset == before.destination() }

  claim @is_current(now) and (result is none or before.motion.overruns())
  claim if result is some(unused) {
    is_between(unused.distance, 0, before.motion.unspent()) and @motion.unspent() == 0
  }

  claim every limit: Int {
    if before.motion.is_due_by(limit, now) {
      @motion.ends_by(limit) and if result is some(unused) { unused.ends_by(limit) }
    }
  }

  match @motion {
    :flung(fling) => match fling.finish {
      :overrun => return @coast(fling, now)
      :land(unspent) => @land(fling, unspent, now)
    }
    :easing(easing) => @ease(easing, now)
    :gliding(Glide { curve, stop, .. }) | :chasing(Chase { curve: some(curve), stop }) =>
      @roll(curve, stop, now)
    :chasing(Chase { curve: none, stop }) => @motion = chase_to(stop, @offset, now)
    :displaced => @bounce(Throw.none_at(now), now)
    :still | :held(_) => {}
  }

  none
}

fn Track.ease(edit self, easing: Easing, now: Time) {
  proved require @motion == :easing(easing)

  curve = easing.curve.at(now)
  @offset = @layout.nearest_in_reach(easing.stop - curve.remaining())
  @motion = if curve.has_arrived() { :still } else { :easing(Easing { ..easing, curve }) }
}

// Moves a glide or a chase on, straight toward its stop.
fn Track.roll(edit self, curve: Curve, stop: Length, now: Time) {
  proved require @motion is :gliding(_) | :chasing(_)
  proved require @motion.curve() == curve and @destination() == stop

  proof free_curve_closes_in(curve, now)
  later = curve.at(now)
  @offset = stop - later.remaining()
  @motion = match @motion {
    _ if @offset == stop => :still
    :gliding(glide) => :gliding(Glide { ..glide, curve: later })
    else => :chasing(Chase { curve: later, stop })
  }
}

// ---- What the claims say. Nothing below this line is ever run.

pub spec fn Track.is_at_end(self) -> Bool { @destination() == @layout.max_offset() }

// Says whether the track has come to a proper rest, or is on its way to one.
pub spec fn Track.is_on_course(self) -> Bool {
  opaque

  claim if result { @motion is not :held(_) }

  @motion.is_moving() or (@motion is :still and @layout.is_resting_point(@offset))
}

// Says whether the track is moving, or will settle once the finger that has it lifts.
pub spec fn Track.owes_rest(self) -> Bool { @motion.is_moving() or @motion.is_disturbed() }

// Says whether the track still owes any rest that `earlier` did, or else has come to a proper one.
pub spec fn Track.keeps_course_from(self, earlier: Track) -> Bool {
  if earlier.owes_rest() { @owes_rest() or @is_on_course() }
}

// Says whether a frame at `now` has nothing more to do for the track.
pub spec fn Track.is_current(self, now: Time) -> Bool {
  if @motion.curve() is some(curve) { now < curve.end() } else { not @motion.is_moving() }
}

// Says whether a frame at `now` could have made this track from `earlier`. If it has changed, it
// wasn't under a finger, and it's either still moving or has come to a proper rest. A frame never
// sets a track to follow.
pub spec fn Track.is_frame_after(self, earlier: Track, now: Time) -> Bool {
  @is_current(now)
    and (earlier.motion.is_set_to_follow() or not @motion.is_set_to_follow())
    and (identical(self, earlier) or (earlier.motion is not :held(_) and @is_on_course()))
}

// Says whether any glide that `earlier` had has kept its goal, and gone only toward it. So has any
// chase.
pub spec fn Track.has_glided_from(self, earlier: Track) -> Bool {
  match earlier.motion {
    :gliding(_) => @is_gliding_or_still()
      and @goal() == earlier.goal()
      and (if earlier.motion.is_sent_on() { @turns_back_from_view() })
      and is_between(@offset, earlier.offset, @goal())
    :chasing(chase) =>
      @motion is :chasing(_) | :still and is_between(@offset, earlier.offset, chase.stop)
    else => true
  }
}
