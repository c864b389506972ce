// Throws a track, and moves it along the curve of a fling or a bounce.

part of track

pub fn Track.fling(edit self, throw: Throw) {
  claim @is_on_course() and @motion.ends_by(throw.start + throw.duration + spring_time)
  claim @offset == old @offset and identical(@layout, old @layout)
  claim @has_taken(throw, (old self).is_following())
  claim is_between(@motion.unspent(), 0, throw.distance)
  claim (old self).is_following() or not @motion.is_set_to_follow()

  @motion = if @is_following() and throw.distance >= 0 {
    thrown_while_following(@layout, @offset, throw)
  } else {
    thrown(@layout, @offset, throw, unspent: throw.distance)
  }
}

// Spends a throw that has nowhere to go on a stretch and a spring back, and moves on to `now`.
pub fn Track.bounce(edit self, throw: Throw, now: Time) {
  claim @is_on_course() and @is_current(now) and @motion.ends_by(throw.start + spring_time)
  claim identical(@layout, old @layout) and @motion.unspent() == 0

  @motion = sprung(@layout, @offset, throw)
  if @motion is :easing(easing) { @ease(easing, now) }
}

fn Track.land(edit self, fling: Fling, unspent: Distance, now: Time) {
  proved require @motion == :flung(fling) and fling.finish == :land(unspent)

  curve = fling.curve.at(now)
  offset = @layout.nearest_in_reach(fling.stop - curve.remaining())
  left = no_further(unspent - (offset - @offset), unspent)
  @offset = offset
  @motion = if curve.has_arrived() {
    :still
  } else {
    :flung(Fling { ..fling, curve, finish: :land(left) })
  }
}

// Moves on a fling that will overrun an edge. Once it's there, this returns what's left.
fn Track.coast(edit self, fling: Fling, now: Time) -> Throw? {
  proved require @motion == :flung(fling) and fling.finish is :overrun

  direction = fling.curve.remaining()
  landing = @offset + direction
  curve = fling.curve.at(now)
  proof free_curve_closes_in(fling.curve, now)
  if curve.now < curve.end() and is_beyond(fling.stop, landing - curve.remaining(), direction) {
    @offset = @layout.nearest_in_reach(landing - curve.remaining())
    @motion = :flung(Fling { ..fling, curve })
    return none
  }

  // The next area takes over from the very moment of arrival, which is usually between two frames.
  stop = fling.stop
  arrival = fling.curve.first_where(now, then => {
    not is_beyond(stop, landing - then.remaining(), direction)
  })

  proof free_curve_closes_in(fling.curve, arrival.now)
  if is_beyond(stop, @offset, direction) { @offset = stop }
  @bounce(Throw.none_at(arrival.now), now)
  arrival.rest(arrival.remaining())
}

// ---- What the claims say. Nothing below this line is ever run.

// Says whether it's carrying a throw. One that was following its end does so still if it's thrown
// forward, and keeps the throw only if that would take it further.
pub spec fn Track.has_taken(self, throw: Throw, was_following: Bool) -> Bool {
  if not was_following or throw.distance < 0 { return @motion.carries(@layout, @offset, throw) }
  @standing() == :joined
    and if throw.distance <= max(@layout.max_offset() - @offset, 0) {
      @motion.drive() == :idle
    } else {
      @motion.carries(@layout, @offset, throw)
    }
}

// Says whether the track was let go at `time`, or else thrown so that it will rest in good time.
pub spec fn Track.is_released_from(self, earlier: Track, time: Time) -> Bool {
  @is_let_go_from(earlier, time) or (@is_on_course() and @motion.ends_by(time + longest_fling))
}
