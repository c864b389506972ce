// This sets off at 3 pixels a millisecond.
const throw = Throw { start: 5_000_000, duration: 1_000_000, distance: 1000 }

fn Curve.after_ms(self, ms: Int) -> Int { @distance - @at(@start + ms * 1000).remaining() }

test "a free curve slows to a stop" {
  curve = Curve.along(throw, 1000)
  expect [0, 10, 500, 900, 1000, 9000].map(ms => curve.after_ms(ms))
    == [0, 30, 875, 999, 1000, 1000]
}

test "a curve to a nearer or a farther point sets off at the throw's speed" {
  // By 10 ms, the farther one has sped up by a fraction of a pixel, which rounds toward its end.
  (distance, first_step) = each((400, 30), (1500, 31))
  curve = Curve.along(throw, distance)
  expect curve.after_ms(10) == first_step and curve.at(max_time).has_arrived()
}

test "a curve along a throw never turns back or overshoots" (
  natural: u16,
  distance: u16,
  duration: Span,
) {
  curve = Curve.along(Throw { start: 0, duration, distance: natural }, distance)
  steps = List.filled_by(301, frame => curve.after_ms(frame * 10))
  expect steps.is_sorted() and steps[0] >= 0 and steps[300] == distance
}

test "a spring swings out and comes back, by at most a quarter of the viewport" {
  gentle = Curve.spring(throw, 0, 1000)
  expect [0, 1, 133, 400].map(ms => gentle.after_ms(ms)) == [0, 2, 177, 0]
  expect Curve.spring(throw, 0, 200).after_ms(133) == 49
  expect not gentle.has_arrived()
}

test "time never runs backward for a curve" {
  halfway = Curve.along(throw, 1000).at(5_500_000)
  expect halfway.at(0).remaining() == 125
}

test "the rest of a curve goes the same way as a new throw" {
  halfway = Curve.along(throw, 1000).first_where(max_time, curve => curve.remaining() < 125)
  expect halfway.now == 5_500_001
  expect Curve.along(halfway.rest(125), 125).at(5_750_000).remaining()
    == halfway.at(5_750_000).remaining()
}

test "the longest curve doesn't overflow" {
  far = Throw { start: max_time - longest_throw, duration: longest_throw, distance: -max_distance }
  expect Curve.along(far, -max_distance).after_ms(1500) == -max_distance / 8 * 7
}

test "a light flick turns a page briskly" {
  flick = Throw { start: 0, duration: 700_000, distance: 110 }
  expect Curve.along(flick, 300).duration == spring_time
}
