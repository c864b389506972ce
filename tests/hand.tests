// The windows that the tests of each subject start from, and a hand to drive them with.

import ../momentum { AreaOffset, Axes, Scroller, item_count, max_offset }
import ../src/content { Item, Snap }
import ../src/gesture { Touch }
import ../src/lane { AreaId, Axis }
import ../src/trail { Point }

pub const page: AreaId = 1
pub const list: AreaId = 2
pub const carousel: AreaId = 3

pub const hour_ms = 3_600_000

// A window, with a clock and one finger.
pub data Hand {
  scroller: Scroller = Scroller.new(),
  time: Int = 0,
  point: Point = Point { x: 0, y: 0 },
}

// ---- Windows

pub fn rows(count: Size, size: Int, snap: Snap = :free) -> List<Item> {
  List.filled(count, Item { size, snap })
}

// In a page, these leave 9400 pixels to scroll.
pub const long_page: List<Item> = rows(200, 50)

// Adds an area that has the same items and viewport along each of its axes.
pub fn Hand.add(
  edit self,
  area: AreaId,
  parent: AreaId?,
  axes: Axes = :vertical,
  items: [Item] = rows(10, 100),
  viewport: Int = 300,
) {
  @scroller.add_area(area, parent, axes)
  for axis in Axis.all {
    if axes != :both and axes.name != axis.name { continue }
    @scroller.set_viewport(area, axis, viewport)
    @append(items, area, axis)
  }
}

// Makes a window with a list, which by default has 4400 pixels to scroll. If there are `outer`
// items, it's inside a page of those, whose viewport is 600.
pub fn window(
  items: [Item] = rows(100, 50),
  viewport: Int = 600,
  at: Int = 0,
  is_marked: Bool = false,
  outer: [Item] = [],
) -> Hand {
  var hand = Hand {}
  if not outer.is_empty() { hand.add(page, none, :vertical, outer, 600) }
  hand.add(list, if outer.is_empty() { none } else { page }, :vertical, items, viewport)
  hand.scroller.jump_to(list, :vertical, at)
  hand.scroller.set_follows_end(list, :vertical, is_marked)
  hand
}

// The list is marked, and by default at its end.
pub fn chat(at: Int = 4400, outer: [Item] = []) -> Hand {
  window(at: at, is_marked: true, outer: outer)
}

// The list has 200 pixels to scroll, and by default its page has 4400.
pub fn short_list(at: Int = 0, outer: [Item] = rows(100, 50)) -> Hand {
  window(rows(10, 50), viewport: 300, at: at, outer: outer)
}

// Makes a window with just a carousel, which has ten items that snap in a viewport of 400.
pub fn pager(size: Int = 400, at: Int = 0, is_marked: Bool = false) -> Hand {
  var hand = Hand {}
  hand.add(carousel, none, :horizontal, rows(10, size, :start), 400)
  hand.scroller.jump_to(carousel, :horizontal, at)
  hand.scroller.set_follows_end(carousel, :horizontal, is_marked)
  hand
}

// Makes a page that holds a list, which holds a carousel. Each has 700 pixels to scroll.
pub fn nested() -> Hand {
  var hand = Hand {}
  hand.add(page, none)
  hand.add(list, page)
  hand.add(carousel, list, :horizontal, rows(10, 100, :start))
  hand
}

pub fn Hand.append(edit self, items: [Item], area: AreaId = list, axis: Axis = :vertical) {
  @scroller.insert_items(area, axis, item_count(@scroller, area, axis), items)
}

// ---- What a window shows

// Returns the offsets of the page, the list and the carousel, with 0 for any that isn't there.
pub fn Hand.view(self) -> (Int, Int, Int) {
  (@offset_of(page).y, @offset_of(list).y, @offset_of(carousel).x)
}

fn Hand.offset_of(self, area: AreaId) -> AreaOffset {
  @scroller.offset(area) catch :no_such_area { AreaOffset { area, x: 0, y: 0 } }
}

// These three are the list's.
pub fn Hand.offset(self) -> Int { @offset_of(list).y }

pub fn Hand.count(self) -> Size { item_count(@scroller, list, :vertical) }

pub fn Hand.end(self) -> Int { max_offset(@scroller, list, :vertical) }

// ---- Frames

// Runs one frame, `ms` from now. By default, that's late enough for any fling to have ended.
pub fn Hand.wait(edit self, ms: Int = 3400) {
  @time += ms * 1000
  _ = @scroller.frame(@time)
}

// Runs `count` frames, 16 ms apart, and returns the view at each.
pub fn Hand.frames(edit self, count: Int) -> ignorable List<(Int, Int, Int)> {
  var views = List<(Int, Int, Int)>()
  for _ in 0..count {
    @wait(16)
    views.push(@view())
  }

  views
}

// Returns the list's offset at each frame, 10 ms apart, until no other is needed.
pub fn Hand.play(edit self) -> ignorable List<Int> {
  var offsets = List<Int>()
  loop {
    @time += 10_000
    frame = @scroller.frame(@time)
    offsets.push(@offset())
    if not frame.needs_another { return offsets }
  }
}

// ---- The finger

pub fn Hand.press(edit self, area: AreaId) -> ignorable Touch {
  @scroller.touch_down(1, area, @time, @point)
}

// Each step takes 10 ms.
pub fn Hand.slide(edit self, x: Int, y: Int, steps: Int = 1) -> ignorable Touch {
  @time += 10_000
  @point = Point { x: i32(@point.x + x), y: i32(@point.y + y) }
  touch = @scroller.touch_move(1, @time, @point)
  if steps > 1 { @slide(x, y, steps - 1) } else { touch }
}

pub fn Hand.lift(edit self) -> ignorable Touch { @scroller.touch_up(1, @time) }

// A flick with this step is as fast as any can be. It throws 7542 pixels.
pub const top_speed = 80

// Lands a finger, moves it up by `step` every 10 ms, and lifts it at once. The first 8 pixels don't
// scroll, so `flick(10, 2)` drags by 12. A step of 10 throws 333 pixels, in a second.
pub fn Hand.flick(edit self, step: Int, times: Int = 1, area: AreaId = list) {
  @press(area)
  @slide(0, -step, times)
  @lift()
}

// Lands a finger on the list, and lifts it 100 ms later without having moved.
pub fn Hand.rest_finger(edit self) {
  @press(list)
  @time += 100_000
  @lift()
}

// Puts a finger on the list, and drags it to an offset that's within bounds.
pub fn Hand.drag_to(edit self, offset: Int) {
  distance = offset - @offset()
  @press(list)
  @slide(0, -9)
  @slide(0, 1 - distance)
  expect @offset() == offset
}

// Returns where the list rests if it's released at `offset`, at a speed in pixels a second.
pub fn Hand.rest_from(self, offset: Int, speed: Int = 0) -> Int {
  var hand = copy self
  hand.drag_to(offset - 2 * speed / 100)
  hand.wait(100)
  hand.slide(0, -speed / 100, 2)
  hand.lift()
  hand.wait()
  hand.offset()
}

// ---- The wheel

// Turns the wheel, `ms` after whatever the hand last did, and with no frame in between.
pub fn Hand.turn(
  edit self,
  distance: Int,
  ms: Int = 0,
  over: AreaId = list,
  axis: Axis = :vertical,
) -> ignorable AreaId? {
  @time += ms * 1000
  @scroller.turn_wheel(over, axis, @time, distance)
}

pub fn Hand.rest_after_turn(edit self, distance: Int) -> Int {
  @turn(distance)
  @wait(200)
  expect not @scroller.frame(@time).needs_another
  @offset()
}
