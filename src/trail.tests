// Makes a trail from times in milliseconds, and places along the vertical axis.
fn trail_of(samples: [(Int, Int)]) -> Trail {
  var trail = Trail.new(0, Point { x: 0, y: 0 })
  for (ms, y) in samples { trail.add(ms * 1000, Point { x: 0, y: i32(y) }) }
  trail
}

fn Trail.speed_at(self, ms: Int) -> Int { to_pixels(@velocity(ms * 1000).y) }

test "a steady finger's speed is found at any report rate" {
  step = each(1, 8, 16, 32)
  expect trail_of(List.filled_by(320 / step + 1, n => (n * step, n * step * -2))).speed_at(320)
    == -2000
}

test "jitter in the points hardly matters" {
  trail = trail_of(List.filled_by(21, n => (n * 8, n * 8 + [0, 2, -2][n % 3])))
  expect 970 < trail.speed_at(160) < 1030
}

test "only recent movement counts" {
  expect trail_of([(50, 900), (200, 1000), (230, 970), (260, 940)]).speed_at(260) == -1000
}

test "a lift at the last point doesn't brake, but a pause before it stops the fling" {
  trail = trail_of([(10, 10), (20, 20), (45, 20)])
  expect trail.speed_at(70) == 1000 and trail.speed_at(71) == 0
}

test "a tap, a burst and repeated or backward times give no wild speed" {
  expect trail_of([]).speed_at(0) == 0
  expect trail_of([(500, 1), (501, 9)]).speed_at(501) == 0
  expect trail_of([(10, 5), (10, 8), (3, 10)]).speed_at(3) == 1000
}

fn vertical_throw(y: F64, scale: Scale) -> (Int, Int) {
  (_, throw) = Velocity { y }.throws(0, scale)
  (throw.distance, throw.duration / 1000)
}

test vertical_throw {
  49.0, 100      => (0, 0)
  1000.0, 100    => (-333, 1000)
  -4000.0, 100   => (2667, 2000)
  -8000.0, 200   => (5333, 2000)
  -1.0e12, 100   => (7542, 2828)
  1.0e12, 10_000 => (-754_247, 2828)
}

test "a diagonal throw keeps its direction, even above the top speed" {
  (x, y) = Velocity { x: 30_000.0, y: -40_000.0 }.throws(0, 100)
  expect (x.distance, y.distance) == (-4525, 6034) and x.duration == y.duration
}

test "what a finger did before a pause has no effect on its speed" (
  moves: List<(u8, i8)>,
  cut: u8,
  wait: u8,
) {
  resumed = Int(cut) % max(moves.size, 1)
  var whole = Trail.new(0, Point { x: 0, y: 0 }), tail = copy whole, time = 0, y = 0
  for index, (gap, step) in moves {
    time += if index == resumed { 50_001 + 100 * Int(wait) } else { 100 * Int(gap) }
    y += if step == 0 { 1 } else { step }
    point = Point { x: 0, y: i32(y) }
    whole.add(time, point)
    if index == resumed { tail = Trail.new(time, point) } else { tail.add(time, point) }
    if index >= resumed { expect whole.velocity(time) == tail.velocity(time) }
  }
}

test "a gap of just 50 ms isn't a pause" { expect trail_of([(50, 50)]).speed_at(50) == 1000 }
