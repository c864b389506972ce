// The curves on which an area moves by itself. Each position is worked out from the time alone, so
// the frame rate has no effect on where a fling goes.

import ./signed { Distance, max_distance }

// Times are in microseconds. This one is 146,000 years.
export const max_time = 1 << 62

pub const longest_throw = 3_000_000
pub const spring_time = 400_000

// How long the wheel takes to reach its goal, and following to reach the end.
pub const brisk_time = 200_000

// A throw along one axis that lasts this long is going at 300 points a second or more.
pub const straight_flick_duration = 550_000

// A fling is at rest within this many microseconds, with its bounce.
export const longest_fling = 3_400_000

pub type Time = Int where 0 <= it <= max_time
pub type Span = Int where 0 <= it <= longest_throw
type Kick = Int where -3 * max_distance <= it <= 3 * max_distance

// Motion that no area has used yet. Left alone, it slows to a stop along a cubic curve, so it
// starts at three times its mean speed. What's left of a throw at any time is another throw.
pub data Throw {
  start: Time,
  duration: Span,
  distance: Distance,
  // With this long left, it's going at 300 points a second along its own axis.
  flick_duration: Span = straight_flick_duration,
}

// Says whether it's fast enough that the finger meant to go this way.
pub fn Throw.is_flick(self) -> Bool { @duration >= @flick_duration }

pub fn Throw.none_at(start: Time) -> Throw { Throw { start, duration: 0, distance: 0 } }

// Says whether it's over by `limit`, even if it ends with a bounce.
pub spec fn Throw.ends_by(self, limit: Int) -> Bool { @start + @duration + spring_time <= limit }

// A cubic curve that covers `distance` and ends at rest. Its kick is how far it would go in its
// duration if it kept its first speed.
pub type Curve {
  pub readonly start: Time,
  pub readonly duration: Span,
  // The latest time that has been shown.
  pub readonly now: Time,
  distance: Distance,
  kick: Kick,
  flick_duration: Span,
}
  claim @start <= @now <= @end()

// Follows a throw, but stops after `distance`, which goes the same way.
pub fn Curve.along(throw: Throw, distance: Distance) -> Curve {
  claim if distance == throw.distance { result.remaining() == distance or result.remaining() == 0 }

  Throw { start, duration, distance: natural, flick_duration } = throw
  if distance.abs() > natural.abs() {
    // The more of the way that it has to be pulled, the brisker that is, or a page would crawl
    // over.
    pulling_time = max(duration * natural.abs() / distance.abs(), spring_time)
    reach = min(natural.abs() * pulling_time / max(duration, 1), distance.abs())
    return Curve {
      start,
      now: start,
      duration: pulling_time,
      distance,
      kick: 3 * reach * distance.sign(),
      flick_duration,
    }
  }

  // Braking harder keeps the first speed, so there's no jolt when the finger lifts.
  braking_time = if natural == 0 { 0 } else { duration * distance.abs() / natural.abs() }
  curve = Curve {
    start,
    now: start,
    duration: braking_time,
    distance,
    kick: 3 * distance,
    flick_duration,
  }

  proof free_curve_starts_whole(curve)
  curve
}

// Sets off at a throw's speed, and is pulled back to stop at `distance`. It swings out by no more
// than a quarter of `room`.
pub fn Curve.spring(throw: Throw, distance: Distance, room: Distance) -> Curve {
  require room >= 0

  // A curve's swing is 4/27 of its kick.
  limit = room * 27 / 16
  kick = (3 * throw.distance * spring_time / max(throw.duration, 1)).clamp(-limit, limit)
  Throw { start, flick_duration, .. } = throw
  Curve { start, now: start, duration: spring_time, distance, kick, flick_duration }
}

// Goes straight to a goal, for the wheel or for following the end. It sets off at full speed, so
// the next turn or row never stalls it.
pub fn Curve.brisk(start: Time, distance: Distance) -> Curve {
  claim result.remaining() == distance

  Curve {
    start,
    now: start,
    duration: brisk_time,
    distance,
    kick: 3 * distance,
    flick_duration: straight_flick_duration,
  }
}

// Returns a curve that covers `distance` in the time that this one has left.
pub fn Curve.stretched(self, distance: Distance) -> Curve {
  require @now < @end()
  claim result.remaining() == distance

  duration = @end() - @now
  curve = Curve { ..self, start: @now, duration, distance, kick: 3 * distance }
  proof free_curve_starts_whole(curve)
  curve
}

pub fn Curve.end(self) -> Int { @start + @duration }

// Says whether it slows as a throw does when it's left alone.
pub spec fn Curve.is_free(self) -> Bool { @kick == 3 * @distance }

// Says whether it's the start of `throw`, with nothing added or taken away.
pub spec fn Curve.is_whole(self, throw: Throw) -> Bool {
  @is_free() and @now == @start and throw == @rest(@distance)
}

// Says whether it carries a finger's speed, and isn't just returning from a standstill.
pub fn Curve.is_thrown(self) -> Bool { @kick != 0 }

// Says whether it goes straight to its end, with no swing away from it or past it.
pub fn Curve.is_direct(self) -> Bool { min(3 * @distance, 0) <= @kick <= max(3 * @distance, 0) }

// Moves on to `time`. A curve never goes back, or past its end.
pub fn Curve.at(self, time: Time) -> Curve { Curve { ..self, now: time.clamp(@now, @end()) } }

// Returns how far there is still to go.
pub fn Curve.remaining(self) -> Int {
  claim if @now == @end() { result == 0 }
  claim result.abs() <= if @is_free() { max_distance } else { 6 * max_distance }

  if @now == @end() { return 0 }
  done = @now - @start
  left = @duration - done

  // With u for the part of the time that's done, this is (1 - u)² ((1 - u) distance + u lag).
  // Rounding `line` to pixels first would let the content step back by one.
  lag = 3 * @distance - @kick
  line = i128(@distance) * left + i128(lag) * done
  scaled = fraction_of(line, left * left, @duration * @duration)

  spec bound = if @is_free() { max_distance } else { 6 * max_distance }
  prove -bound * @duration <= line <= bound * @duration

  Int(scaled / @duration)
}

proof fn free_curve_starts_whole(curve: Curve) {
  require curve.is_free(), curve.now == curve.start
  claim curve.duration == 0 or curve.remaining() == curve.distance

  if curve.duration > 0 {
    prove curve.remaining() == cubic(curve.distance, curve.duration, curve.duration)
  }
}

// A free curve never turns back, or goes past its end.
pub proof fn free_curve_closes_in(curve: Curve, time: Time) {
  require curve.is_free()
  claim min(curve.remaining(), 0) <= curve.at(time).remaining() <= max(curve.remaining(), 0)

  later = curve.at(time)
  if later.now < later.end() {
    (left, less) = (curve.end() - curve.now, later.end() - later.now)
    prove curve.remaining() == cubic(curve.distance, left, curve.duration)
    prove later.remaining() == cubic(curve.distance, less, curve.duration)
    cubic_shrinks(curve.distance, left, less, curve.duration)
  }
}

// Returns how much of a free curve's distance remains when it has `left` to run.
spec fn cubic(distance: Int, left: Int, duration: Int) -> Int {
  require duration > 0

  distance * left * (left * left) / (duration * duration) / duration
}

proof fn cubic_shrinks(distance: Int, left: Int, less: Int, duration: Int) {
  require 0 <= less <= left, duration > 0

  spec (before, after) = (cubic(distance, left, duration), cubic(distance, less, duration))

  claim min(before, 0) <= after <= max(before, 0)

  prove 0 <= less * (less * less) <= left * (left * left)
}

fn fraction_of(amount: i128, part: Int, whole: Int) -> i128 {
  require -(1 << 70) < amount < 1 << 70, 0 <= part <= whole, 0 < whole < 1 << 50
  claim min(amount, 0) <= result <= max(amount, 0)

  amount * part / whole
}

// The curve spends its last moments within a pixel of its end, and those need no frames.
pub fn Curve.has_arrived(self) -> Bool { @remaining() == 0 and 2 * (@now - @start) >= @duration }

// Returns the rest of the curve's time, as a throw that has `distance` to cover.
pub fn Curve.rest(self, distance: Distance) -> Throw {
  Throw { start: @now, duration: @end() - @now, distance, flick_duration: @flick_duration }
}

// Returns the curve as it was when `has_passed` first held, which it has to by `time`.
pub fn Curve.first_where(self, time: Time, has_passed: pure fn(Curve) -> Bool) -> Curve {
  claim result.start == @start and result.duration == @duration and result.now <= @at(time).now
  claim result == @at(result.now)

  var low = @now, high = @at(time).now
  while low < high {
    middle = low + (high - low) / 2
    if has_passed(@at(middle)) { high = middle } else { low = middle + 1 }
  }

  @at(high)
}
