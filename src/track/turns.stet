// Moves a track's goal for the turns of the wheel.

part of track

// Returns where the wheel is still taking the track, or else where it was last shown, within
// bounds.
pub fn Track.goal(self) -> Length {
  if @motion is :gliding(glide) { glide.stop } else { @layout.nearest_in_bounds(@offset) }
}

// Returns where a turn the way of `direction`'s sign counts from. The reader never asked for a goal
// that an edit has sent on, so going back doesn't have to undo that first.
pub fn Track.origin(self, direction: Int) -> Length {
  if direction < 0 and @motion.is_sent_on() { @layout.nearest_in_bounds(@offset) } else { @goal() }
}

// Moves the goal for a turn of the wheel, and returns what goes beyond the track's end. If there's
// no resting point within `distance`, it goes to the next one only if it `may_leap`.
pub fn Track.turn(edit self, distance: Int, time: Time, may_leap: Bool) -> Int {
  spec earlier = old self
  spec target = earlier.origin(distance) + distance

  claim result
    == if earlier.can_turn(distance) {
      target - target.clamp(0, @layout.max_offset())
    } else {
      distance
    }

  claim @is_turned_from(earlier, distance, time)
  claim if earlier.can_turn(distance) { @has_used(earlier, distance) }
  claim if may_leap {
    (@origin(distance) != earlier.origin(distance)) == earlier.can_turn(distance)
  } else {
    is_between(@origin(distance), earlier.origin(distance), target)
  }

  claim result == 0 or not @can_turn(distance)
  claim if @layout.is_free() { @origin(distance) + result == target }

  // A goal that's short of the end would stop the following, which only going back should do.
  if distance > 0 and @is_following() { return distance }

  from = @origin(distance)
  share = distance.clamp(-from, @layout.max_offset() - from)
  if share == 0 { return distance }

  Neighbors { goal: wanted, before, after } = @layout.neighbors_of(from + share)
  (near, far) = if share > 0 { (before, after) } else { (after, before) }
  within = if far == wanted { far } else { near }
  if is_beyond(within, from, share) {
    @motion = @motion.wheeled_to(within, @offset, time)
  } else if may_leap {
    @motion = @motion.wheeled_to(far, @offset, time)
  }

  distance - share
}

// Sets off a glide at `time`, if it was waiting for a later one.
pub fn Track.bring_forward(edit self, time: Time) {
  claim @is_brought_forward_from(old self, time)

  @motion = @motion.brought_forward(@offset, time)
}

// ---- What the claims say. Nothing below this line is ever run.

// The 200_000 here is the 0.2 seconds that's promised to users. It's spelled out so that a slip in
// `brisk_time` fails a proof, and doesn't change the promise with it.

// Says whether its origin is short of the end that `direction`'s sign points to. One that's
// following its end counts as being there.
pub spec fn Track.can_turn(self, direction: Int) -> Bool {
  is_beyond(if direction > 0 { @layout.max_offset() } else { 0 }, @origin(direction), direction)
    and not (direction > 0 and @is_following())
}

// Says whether the wheel has the track, or else it's at rest. Either way, it can't bounce.
spec fn Track.is_gliding_or_still(self) -> Bool { @motion is :gliding(_) | :still }

// Says whether a turn has left the track alone, or else sent it to a resting point ahead. That's
// within `distance`, or else it's the very next.
pub spec fn Track.is_turned_from(self, earlier: Track, distance: Int, time: Int) -> Bool {
  identical(self, earlier)
    or (earlier.can_turn(distance)
      and identical(@layout, earlier.layout)
      and @offset == earlier.offset
      and @is_gliding_or_still()
      and @is_on_course()
      and @origin(distance) == @goal()
      and @motion.ends_by(time + 200_000)
      and @layout.is_resting_point(@goal())
      and is_beyond(@goal(), earlier.origin(distance), distance)
      and (is_between(@goal(), earlier.origin(distance), earlier.origin(distance) + distance)
        or @is_next_after(earlier.origin(distance))))
}

// Says whether there's no resting point between `from` and its goal.
spec fn Track.is_next_after(self, from: Int) -> Bool {
  every point: Length {
    if @layout.is_resting_point(point) { not min(from, @goal()) < point < max(from, @goal()) }
  }
}

// Says whether its goal has got at least as far as every resting point that was within `distance`.
pub spec fn Track.has_used(self, earlier: Track, distance: Int) -> Bool {
  every point: Length {
    if @layout.is_resting_point(point)
        and is_between(point, earlier.origin(distance), earlier.origin(distance) + distance) {
      is_between(point, earlier.origin(distance), @origin(distance))
    }
  }
}

// Says whether a glide that was waiting for a later time will now rest within 0.2 seconds of
// `time`, at the same goal. Any other track is left alone.
pub spec fn Track.is_brought_forward_from(self, earlier: Track, time: Int) -> Bool {
  if earlier.motion is :gliding(_) | :chasing(_)
      and earlier.motion.curve() is some(curve)
      and curve.start > time {
    @motion is :gliding(_) | :chasing(_)
      and (@motion is :gliding(_)) == (earlier.motion is :gliding(_))
      and @motion.ends_by(time + 200_000)
      and @destination() == earlier.destination()
      and @offset == earlier.offset
  } else {
    identical(self, earlier)
  }
}

// A turn of at most a viewport skips no pixel that shows at any resting point.
pub proof fn turn_skips_nothing(before: Track, after: Track, distance: Int, time: Int, pixel: Int) {
  spec layout = before.layout
  spec (from, to) = (before.origin(distance), after.origin(distance))
  spec (first, last) = (min(from, to), max(from, to))

  require after.is_turned_from(before, distance, time), distance.abs() <= layout.viewport
  require first + layout.viewport <= pixel < last

  claim every offset: Length { not layout.shows_at_rest(pixel, offset) }
}
