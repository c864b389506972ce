import ./content { Item, Snap }

// Makes five items of 100 pixels in a viewport of 200, with a snap point on just one.
fn snapping_at(index: Int, snap: Snap) -> Layout {
  var content = Content.new()
  items = List.filled_by(5, at => Item { size: 100, snap: if at == index { snap } else { :free } })
  _ = content.splice(0, 0, items)
  Layout { content, viewport: 200 }
}

fn only_point(index: Int, snap: Snap) -> Length? { snapping_at(index, snap).snap_point(index) }

test only_point {
  2, :start  => 200
  2, :center => 150
  2, :end    => 100
  0, :center => 0
  4, :start  => 300
  2, :free   => none
}

test "without snap points, any offset within bounds will do" {
  layout = snapping_at(0, :free)
  expect [-1, 123, 301].map(offset => layout.nearest_resting_point(offset)) == [0, 123, 300]
}

test "the nearest snap point wins, even when the items give them out of order" {
  var layout = Layout { content: Content.new(), viewport: 200 }
  _ = layout.content.splice(0, 0, List.filled(5, Item { size: 100, snap: :start }))
  _ = layout.content.splice(3, 3, [Item { size: 10, snap: :end }])
  expect [106, 155, 156, 254].map(at => layout.nearest_resting_point(at)) == [110, 110, 200, 200]
  expect layout.neighbors_of(111) == Neighbors { goal: 111, before: 110, after: 200 }
}

test "an empty item that snaps starts a section" {
  var layout = snapping_at(0, :free)
  _ = layout.content.splice(3, 3, [Item { size: 0, snap: :center }])
  expect [77, 150, 151, 251].map(at => layout.nearest_resting_point(at)) == [77, 100, 200, 300]
}

test "the items near an offset give the same neighbors as all of them" (
  drawn: List<(u8, Snap)>,
  height: u8,
) {
  var layout = Layout { content: Content.new(), viewport: Int(height) % 12 }
  items = drawn.first_items(20).map(((size, snap)) => Item { size: size % 20, snap })
  _ = layout.content.splice(0, 0, items)
  for offset in 0..=layout.max_offset() {
    expect layout.neighbors_of(offset) == layout.neighbors_from(0, offset)
  }
}

test "an empty item that snaps at the very start isn't passed over" {
  var layout = Layout { content: Content.new(), viewport: 4 }
  items = [Item { size: 0, snap: :end }, Item { size: 3 }, Item { size: 2, snap: :center }]
  _ = layout.content.splice(0, 0, items)
  expect layout.neighbors_of(0) == Neighbors { goal: 0, before: 0, after: 0 }
}
