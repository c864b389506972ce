import ./content { Item, Snap }

// Makes five items of 100 pixels in a viewport of 200, with a snap point on just one.
fn snapping_at(index: Int, snap: Snap) -> Layout {
  var content = Content.new()
  items = List.filled_by(5, at => Item { size: 100, snap: if at == index { snap } else { :free } })
  _ = content.splice(0, 0, items)
  Layout { content, viewport: 200 }
}

fn only_point(index: Int, snap: Snap) -> Int { snapping_at(index, snap).nearest_resting_point(7) }

test only_point {
  2, :start  => 200
  2, :center => 150
  2, :end    => 100
  0, :center => 0
  4, :start  => 300
  2, :free   => 7
}

test "without snap points, any offset within bounds will do" {
  layout = snapping_at(0, :free)
  expect [-1, 123, 301].map(offset => layout.nearest_resting_point(offset)) == [0, 123, 300]
}

test "the nearest snap point wins, even when the items give them out of order" {
  var layout = snapping_at(2, :start)
  _ = layout.content.splice(3, 3, [Item { size: 10, snap: :end }])
  expect [0, 154, 155, 999].map(at => layout.nearest_resting_point(at)) == [110, 110, 200, 200]
  expect layout.nearest_snap_point(0, 111, 300) == 200
  expect layout.nearest_snap_point(0, 111, 199) is none
}
