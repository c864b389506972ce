// Estimates how fast a finger was moving when it lifted.

import ./curve { Span, Throw, Time, longest_throw, straight_flick_duration }

// A place in the window, in pixels. It mustn't be relative to content that scrolls.
pub data Point { x: i32, y: i32 }

// How many pixels there are in 100 points. Speeds and thresholds are in points, so that scrolling
// feels the same on any screen.
pub type Scale = Int where 1 <= it <= 10_000

// Only this many microseconds of movement count toward the speed.
const window = 70_000

// A finger that hasn't moved for this long has stopped.
const pause = 50_000

// Samples that span less than this were delivered in a burst, and say nothing about speed.
const shortest_span = 4000

// These are in points a second.
const min_speed = 50.0
const max_speed = 8000.0

type Sample { time: Time, point: Point }

// Where one finger has been lately.
pub type Trail { latest: Sample, earlier: Deque<Sample> }

pub fn Trail.new(time: Time, point: Point) -> Trail {
  Trail { latest: Sample { time, point }, earlier: Deque() }
}

pub fn Trail.point(self) -> Point { @latest.point }

fn Trail.has_paused(self, now: Time) -> Bool { now - @latest.time > pause }

// A lift usually repeats the last point a little later. That would look like braking, so only
// movement is recorded. After a pause, the trail starts afresh.
pub fn Trail.add(edit self, time: Time, point: Point) {
  if point == @latest.point { return }
  if @has_paused(time) {
    @earlier.clear()
  } else if time > @latest.time {
    @earlier.push_back(@latest)
  }

  @latest = Sample { time: max(time, @latest.time), point }
  while @earlier.first() is some(oldest) and @latest.time - oldest.time > window {
    @earlier.pop_front()
  }
}

// In pixels a second.
pub data Velocity { x: F64 = 0.0, y: F64 = 0.0 }

// Returns the slope of the least-squares line through the recent samples, which evens out jitter.
pub fn Trail.velocity(self, now: Time) -> Velocity {
  oldest = @earlier.first() else return Velocity {}
  if @has_paused(now) or @latest.time - oldest.time < shortest_span { return Velocity {} }

  // Everything is measured from the latest sample, which therefore adds nothing to the sums.
  var sum_t = 0.0, sum_tt = 0.0, sum_x = 0.0, sum_tx = 0.0, sum_y = 0.0, sum_ty = 0.0
  for sample in @earlier {
    t = F64(sample.time - @latest.time) / 1_000_000.0
    x = F64(sample.point.x) - F64(@latest.point.x)
    y = F64(sample.point.y) - F64(@latest.point.y)
    sum_t += t
    sum_tt += t * t
    sum_x += x
    sum_tx += t * x
    sum_y += y
    sum_ty += t * y
  }

  count = F64(@earlier.size + 1)
  spread = count * sum_tt - sum_t * sum_t
  Velocity {
    x: (count * sum_tx - sum_t * sum_x) / spread,
    y: (count * sum_ty - sum_t * sum_y) / spread,
  }
}

// Returns the horizontal and vertical throws that a finger gives the offsets, which go the opposite
// way to it. They last equally long, so a diagonal fling goes straight.
pub fn Velocity.throws(self, start: Time, scale: Scale) -> (Throw, Throw) {
  claim result.0.start == start and result.1.start == start

  pixel_speed = (@x * @x + @y * @y).sqrt()
  speed = pixel_speed * 100.0 / F64(scale)
  if speed < min_speed { return (Throw.none_at(start), Throw.none_at(start)) }

  // A throw at 1,000 points a second lasts one second, and one four times as fast lasts two.
  capped = min(speed, max_speed)
  seconds = (capped / 1000.0).sqrt()
  duration: Span = (seconds * 1_000_000.0).round().to_int_clamped(0, longest_throw)
  reach = -seconds / 3.0 * capped / speed
  (
    Throw {
      start,
      duration,
      distance: to_pixels(@x * reach),
      flick_duration: flick_duration_for(@x / pixel_speed),
    },
    Throw {
      start,
      duration,
      distance: to_pixels(@y * reach),
      flick_duration: flick_duration_for(@y / pixel_speed),
    },
  )
}

// A throw's speed goes with the square of the time that's left. So along an axis that has a quarter
// of the speed, it has to last twice as long to be a flick.
fn flick_duration_for(share: F64) -> Span {
  (F64(straight_flick_duration) / share.abs().sqrt()).round().to_int_clamped(0, longest_throw)
}

// The fastest throw at the largest scale goes about 750,000 pixels.
fn to_pixels(distance: F64) -> Int { distance.round().to_int_clamped(-1_000_000, 1_000_000) }
