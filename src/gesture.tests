import ./content { Item }
import ./track { Track }

fn lane_of(areas: [AreaId]) -> Lane {
  var track = Track.new()
  track.splice(0, 0, [Item { size: 100 }])
  Lane { tracks: Map.of(areas, area => (area, track)) }
}

// The finger is on area 1, which is inside area 2. The lists say which areas scroll each way.
fn decided(x: Int, y: Int, across: List<AreaId>, down: List<AreaId>) -> (Lock, Size?) {
  decision = decide([1, 2], Shift { x, y }, lane_of(across), lane_of(down))
  (decision.lock, decision.owner)
}

test "a carousel in a page takes sideways gestures, and the page takes the rest" {
  expect decided(10, 9, [1], [2]) == (:horizontal, 0)
  expect decided(10, each(10, -30), [1], [2]) == (:vertical, 1)
}

test "a diagonal goes both ways only if the innermost area does" {
  expect decided(10, 6, [1], [1]) == (:both, 0)
  expect decided(10, 5, [1], [1]) == (:horizontal, 0)
  expect decided(10, 6, [2], [2]) == (:both, 1)
  expect decided(10, 6, [1, 2], [2]) == (:horizontal, 0)
}

test "a plain list takes a diagonal, but leaves a sideways swipe to the toolkit" {
  expect decided(10, 6, [], [1]) == (:vertical, 0)
  expect decided(10, 5, [], [1]) == (:horizontal, none)
  expect decided(6, 10, [], []) == (:vertical, none)
}
