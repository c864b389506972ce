// Calls with a bad id, size, index or time.

import ../src/content { Item, max_length }
import ../src/curve { max_time }
import ./hand { list, nested, rows, window }

test "bad areas and edits are refused" {
  var scroller = nested().scroller
  expect scroller.add_area(list, none, :both) fails :area_exists
  expect scroller.add_area(9, 9, :both) fails :no_such_area
  expect scroller.remove_area(9) fails :no_such_area
  expect scroller.set_viewport(9, :vertical, 1) fails :no_such_area
  expect scroller.set_viewport(list, :horizontal, 1) fails :wrong_axis
  expect scroller.insert_items(list, :horizontal, 0, []) fails :wrong_axis
  expect scroller.remove_items(9, :vertical, 0, 0) fails :no_such_area
  expect scroller.set_item(list, :horizontal, 0, Item { size: 1 }) fails :wrong_axis
  expect scroller.set_viewport(list, :vertical, -1) fails :negative_size
  expect scroller.set_viewport(list, :vertical, Int.max_value()) fails :too_long
  expect scroller.remove_items(
    list,
    :vertical,
    1,
    each(-1, 10, Int.max_value()),
  ) fails :no_such_item
  expect scroller.set_item(list, :vertical, each(-1, 10), Item { size: 1 }) fails :no_such_item
}

test "a bad batch of sizes is refused whole, and an empty one changes nothing" {
  var scroller = window().scroller
  scroller.jump_to(list, :vertical, 1020)
  before = copy scroller
  two = rows(2, 60)
  expect scroller.set_items(9, :vertical, 0, []) fails :no_such_area
  expect scroller.set_items(list, :horizontal, 0, []) fails :wrong_axis
  for index in [-1, 99, Int.max_value(), Int.min_value()] {
    expect scroller.set_items(list, :vertical, index, two) fails :no_such_item
  }

  expect scroller.set_items(list, :vertical, each(-1, 101), []) fails :no_such_item
  expect scroller.set_items(list, :vertical, 0, rows(1, 60) + rows(1, -1)) fails :negative_size
  for size in [max_length / 2, Int.max_value()] {
    expect scroller.set_items(list, :vertical, 0, rows(2, size)) fails :too_long
  }

  for index in 0..=100 { scroller.set_items(list, :vertical, index, []) }
  expect scroller == before
}

test "a bad mark is refused, and a good one moves nothing" {
  var hand = window(at: 1000)
  before = copy hand.scroller
  expect hand.scroller.set_follows_end(9, :vertical, true) fails :no_such_area
  expect hand.scroller.set_follows_end(list, :horizontal, true) fails :wrong_axis
  expect hand.scroller == before
  hand.scroller.set_follows_end(list, :vertical, true)
  expect hand.play() == [1000]
}

test "bad touches are refused" {
  var hand = nested()
  expect hand.slide(1, 1) fails :no_such_finger
  expect hand.press(9) fails :no_such_area
  hand.press(list)
  expect hand.press(list) fails :finger_is_down
  expect hand.scroller.touch_down(2, list, -1, hand.point) fails :bad_time
  expect hand.scroller.touch_move(2, 0, hand.point) fails :no_such_finger
  expect hand.scroller.touch_move(1, max_time + 1, hand.point) fails :bad_time
  expect hand.scroller.touch_cancel(-1) fails :bad_time
  expect hand.scroller.touch_up(2, 0) fails :no_such_finger
  expect hand.scroller.touch_up(1, -1) fails :bad_time
}

test "a bad turn is refused, and neither that nor a turn of 0 changes anything" {
  var hand = window()
  hand.turn(120)
  if each(false, true) { hand.press(list) }
  before = copy hand.scroller
  distance = each(0, 120)
  expect hand.turn(distance, over: 9) fails :no_such_area
  for time in [-1, max_time + 1] {
    expect hand.scroller.turn_wheel(list, :vertical, time, distance) fails :bad_time
  }

  expect hand.turn(0, ms: 100) is none and hand.scroller == before
}
