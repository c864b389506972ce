import ./src/content { Snap }

const page: AreaId = 1
const list: AreaId = 2
const carousel: AreaId = 3

fn Scroller.add_filled(edit self, area: AreaId, parent: AreaId?, axes: Axes, snap: Snap = :free) {
  @add_area(area, parent, axes)
  for axis in Axis.all {
    if not axes.has(axis) { continue }
    @set_viewport(area, axis, 300)
    @insert_items(area, axis, 0, List.filled(10, Item { size: 100, snap }))
  }
}

// Makes a page that holds a list, which holds a carousel. Each has 700 pixels to scroll.
fn nested() -> Scroller {
  var scroller = Scroller.new()
  scroller.add_filled(page, none, :vertical)
  scroller.add_filled(list, page, :vertical)
  scroller.add_filled(carousel, list, :horizontal, :start)
  scroller
}

test "each kind of edit above the visible item holds its place" {
  var scroller = nested()
  scroller.jump_to(list, :vertical, 250)
  scroller.insert_items(list, :vertical, 0, [Item { size: 33 }])
  expect scroller.offset(list).y == 283
  scroller.set_item(list, :vertical, 0, Item { size: 50 })
  expect scroller.offset(list).y == 300
  scroller.remove_items(list, :vertical, 0, 2)
  expect scroller.offset(list) == AreaOffset { area: list, x: 0, y: 150 }
  expect scroller.offset(page).y == 0
}

test "removing an area removes those inside it, and frees their ids" {
  var scroller = nested()
  scroller.remove_area(list)
  expect scroller.offset(each(list, carousel)) fails :no_such_area
  expect scroller.offset(page) succeeds
  scroller.add_area(carousel, page, :vertical)
  expect scroller.jump_to(carousel, :horizontal, 0) fails :wrong_axis
}

test "bad areas and edits are refused" {
  var scroller = nested()
  expect scroller.add_area(list, none, :both) fails :area_exists
  expect scroller.add_area(9, 9, :both) fails :no_such_area
  expect scroller.remove_area(9) fails :no_such_area
  expect scroller.set_viewport(9, :vertical, 1) fails :no_such_area
  expect scroller.set_viewport(list, :horizontal, 1) fails :wrong_axis
  expect scroller.set_viewport(list, :vertical, -1) fails :negative_size
  expect scroller.set_viewport(list, :vertical, Int.max_value()) fails :too_long
  expect scroller.remove_items(
    list,
    :vertical,
    1,
    each(-1, 10, Int.max_value()),
  ) fails :no_such_item
  expect scroller.set_item(list, :vertical, each(-1, 10), Item { size: 1 }) fails :no_such_item
}

test "frames run until an area that an edit left out of bounds is back" {
  var scroller = nested()
  expect not scroller.frame(0).needs_another
  scroller.jump_to(list, :vertical, 700)
  scroller.remove_items(list, :vertical, 9, 1)
  expect scroller.frame(9_000_000).needs_another and scroller.offset(list).y == 700
  frame = scroller.frame(9_400_000)
  expect not frame.needs_another
  expect frame.offsets.map(offset => (offset.area, offset.y))
    == [(page, 0), (list, 600), (carousel, 0)]
  expect scroller.frame(each(-1, Int.max_value())) fails :bad_time
}
