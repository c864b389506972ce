// Which area gets a turn of the wheel, and turns whose times are out of order.

import ../src/content { max_length }
import ./hand { Hand, carousel, hour_ms, list, long_page, nested, page, rows, short_list, window }

test "the page gets what goes beyond the list's end, and keeps the wheel for 500 ms" {
  var hand = short_list()
  for taker in [list, list, page] { expect hand.turn(120, ms: 100) == taker }
  hand.wait(200)
  expect hand.view() == (160, 200, 0)
  (pause, view) = each((500, (40, 200, 0)), (501, (160, 80, 0)))
  hand.turn(-120, ms: pause - 200)
  hand.wait(200)
  expect hand.view() == view
}

test "the largest turn fills every area, however long they are" {
  var hand = Hand {}
  for area in 0..5 {
    hand.add(
      u64(area),
      if area == 0 { none } else { u64(area - 1) },
      :vertical,
      rows(1, max_length),
      0,
    )
  }

  expect hand.scroller.turn_wheel(4, :vertical, 0, Int.max_value()) == 4
  expect hand.scroller.frame(200_000).offsets.all(offset => offset.y == max_length)
}

test "a turn passes over areas that don't scroll along its axis" {
  var hand = short_list()
  hand.add(carousel, page, :horizontal)
  expect hand.turn(120, axis: :horizontal) is none
  expect hand.turn(120, over: carousel) == page
  hand.wait(200)
  expect hand.view() == (120, 0, 0)
}

test "a list's end can be read before its page turns" {
  var hand = short_list(at: 150, outer: rows(5, 600, :start))
  expect hand.turn(120) == list
  hand.wait(300)
  expect hand.view() == (0, 200, 0)
  expect hand.turn(120) == page
  hand.wait(200)
  expect hand.view() == (600, 200, 0)
}

test "a list that slides under the pointer doesn't steal the wheel" {
  var hand = short_list()
  hand.turn(120, over: page)
  expect hand.turn(120, ms: 100) == page
  hand.wait(200)
  expect hand.view() == (240, 0, 0)
}

test "a turn that's outside the owner starts afresh" {
  var hand = short_list()
  hand.add(9, page, :vertical, rows(10, 50), 300)
  hand.turn(120)
  expect hand.turn(120, ms: 100, over: 9) == 9
  hand.wait(200)
  expect hand.view() == (0, 120, 0) and hand.scroller.offset(9).y == 120
}

test "a run goes on through turns that no area takes" {
  var hand = short_list()
  hand.turn(9000, over: page)
  for _ in 0..3 { expect hand.turn(120, ms: 400) is none }
  expect hand.turn(120, ms: 501) == list
}

test "a turn along the other axis ends a run, even if no area takes it" {
  var hand = short_list()
  hand.turn(120, over: page)
  expect hand.turn(120, ms: 10, axis: :horizontal) is none
  expect hand.turn(120, ms: 10) == list
}

test "neither a jump nor a touch ends a run of the wheel" {
  var hand = short_list(outer: long_page)
  hand.turn(120, over: page)
  hand.time += 100_000
  hand.scroller.jump_to(page, :vertical, 1000)
  hand.press(list)
  hand.lift()
  (pause, taker, view) = each((500, page, (1120, 0, 0)), (501, list, (1000, 120, 0)))
  expect hand.turn(120, ms: pause - 100) == taker
  hand.play()
  expect hand.view() == view
}

test "a new area doesn't inherit the wheel from a removed one with its id" {
  var hand = short_list()
  hand.turn(120, over: page)
  hand.scroller.remove_area(page)
  hand.add(page, none, :vertical, rows(100, 50), 600)
  hand.add(list, page, :vertical, rows(10, 50), 300)
  expect hand.turn(120) == list
}

test "a time up to 500 ms before the last turn's counts as the same time" {
  var plain = short_list()
  plain.turn(120, ms: 9000, over: page)
  var early = copy plain
  plain.turn(120)
  expect early.scroller.turn_wheel(list, :vertical, each(8_500_000, 8_999_999), 120) == page
  expect early.scroller == plain.scroller and early.turn(120, ms: 500) == page
}

test "a turn that's any earlier starts afresh, and the next run counts from it" {
  var hand = short_list()
  hand.turn(120, ms: 9000, over: page)
  hand.time = each(0, 8_499_999)
  expect hand.turn(120) == list
  expect hand.turn(120, over: page) == page and hand.turn(120, ms: 501) == list
}

test "the wheel recovers from a turn that's stamped an hour ahead" {
  var hand = window()
  hand.turn(120, ms: hour_ms)
  hand.time = 0
  hand.turn(120, ms: 1000)
  expect not hand.scroller.frame(1_200_000).needs_another and hand.offset() == 240
}

test "a turn that's just 500 ms early glides from the last turn's time" {
  var hand = window()
  hand.turn(120, ms: 1000)
  hand.turn(120, ms: -500)
  expect hand.scroller.frame(1_000_000).needs_another and hand.offset() == 0
  expect not hand.scroller.frame(1_200_000).needs_another and hand.offset() == 240
}

test "a glide with a wild time recovers too, though its area takes none of the next turn" {
  var hand = nested()
  hand.turn(700, ms: hour_ms)
  hand.turn(100, over: carousel, axis: :horizontal)
  hand.time = 0
  expect hand.turn(120, ms: 1000) == page
  expect hand.scroller.frame(1_000_000).needs_another and hand.view() == (0, 0, 0)
  expect not hand.scroller.frame(1_200_000).needs_another and hand.view() == (120, 700, 100)
}
