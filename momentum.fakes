// What the tests in tests/ need to know of a Scroller, and a toolkit would keep track of itself.

pub fn item_count(scroller: Scroller, area: AreaId, axis: Axis) -> Size {
  scroller.track(area, axis)?.count() else panic("the area has that axis")
}

pub fn max_offset(scroller: Scroller, area: AreaId, axis: Axis) -> Int {
  scroller.track(area, axis)?.layout.max_offset() else panic("the area has that axis")
}
