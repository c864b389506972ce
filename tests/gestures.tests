// Taps, locks, owners and fingers.

import ../momentum { AreaOffset }
import ../src/gesture { Touch }
import ../src/trail { Point }
import ./hand { carousel, list, nested, page }

test "a touch that stays within the slop is a tap" {
  var hand = nested()
  hand.press(carousel)
  hand.slide(-4, -4, 2)
  expect hand.lift() == Touch { lock: :undecided, owner: none, may_be_tap: true }
  hand.wait()
  expect hand.view() == (0, 0, 0)
}

test "a touch is a tap unless it stops something, along either axis" {
  var hand = nested()
  hand.flick(10, 10)
  (area, may_be_tap) = each((carousel, false), (page, true))
  expect hand.press(area).may_be_tap == may_be_tap
}

test "a vertical drag on the carousel scrolls the list, however far it then strays" {
  var hand = nested()
  hand.press(carousel)
  expect hand.slide(-2, -10) == Touch { lock: :vertical, owner: list, may_be_tap: false }
  hand.slide(-50, -10, 9)
  expect hand.view() == (0, 92, 0)
  hand.lift()
  hand.wait()
  expect hand.view() == (0, 92 + 333, 0)
}

test "a sideways fling snaps the carousel, and leaves the list alone" {
  var hand = nested()
  hand.press(carousel)
  expect hand.slide(-10, -4, 10).owner == carousel
  hand.lift()
  hand.wait()
  expect hand.view() == (0, 0, 400)
}

test "the page keeps a gesture that began where the list had no room" {
  var hand = nested()
  hand.scroller.jump_to(page, :vertical, 100)
  hand.press(list)
  expect hand.slide(0, 58).owner == page
  hand.slide(0, -30)
  expect hand.view() == (80, 0, 0)
}

test "a carousel that's caught stays put through a vertical gesture, and then snaps" {
  var hand = nested()
  hand.press(carousel)
  hand.slide(-10, 0, 10)
  hand.lift()
  hand.wait(100)
  expect not hand.press(carousel).may_be_tap
  hand.slide(0, -58)
  hand.wait()
  expect hand.view() == (0, 50, 182)
  hand.lift()
  hand.wait()
  expect hand.view() == (0, 50, 200)
}

test "a diagonal fling moves both ways in an area that can" {
  var hand = nested()
  hand.add(9, none, :both)
  hand.press(9)
  expect hand.slide(-6, -8, 10).lock == :both
  hand.lift()
  hand.wait()
  expect hand.scroller.offset(9) == AreaOffset { area: 9, x: 52 + 200, y: 72 + 267 }
}

test "the slop grows with the screen's scale" {
  var hand = nested()
  hand.scroller.set_scale(200)
  hand.press(list)
  expect hand.slide(0, -16).lock == :undecided and hand.slide(0, -1).lock == :vertical
  expect hand.scroller.set_scale(each(0, 10_001)) fails :bad_scale
}

test "the content doesn't jump when the slop shrinks under a finger" {
  var hand = nested()
  hand.scroller.set_scale(300)
  hand.press(list)
  hand.slide(0, -24)
  hand.scroller.set_scale(100)
  expect hand.slide(0, 1).lock == :undecided and hand.view() == (0, 0, 0)
  expect hand.slide(0, -3).lock == :vertical and hand.view() == (0, 2, 0)
}

test "the newest finger leads, and the first takes over again without a jump" {
  var hand = nested()
  hand.press(list)
  hand.slide(0, -28)
  _ = hand.scroller.touch_down(2, page, hand.time, Point { x: 500, y: 500 })
  hand.slide(0, -100)
  _ = hand.scroller.touch_move(2, hand.time, Point { x: 500, y: 495 })
  _ = hand.scroller.touch_up(2, hand.time)
  hand.slide(0, -1)
  expect hand.view() == (0, 26, 0)
}

test "a second finger can't turn a vertical gesture sideways" {
  var hand = nested()
  hand.press(carousel)
  hand.slide(0, -28)
  expect hand.scroller.touch_down(2, carousel, hand.time, hand.point).lock == :vertical
  expect hand.scroller.touch_move(2, hand.time, Point { x: -90, y: -29 }).lock == :vertical
  expect hand.scroller.touch_up(2, hand.time).lock == :vertical
  expect hand.slide(-90, -1).lock == :vertical and hand.view() == (0, 22, 0)
}

test "removing an area doesn't unlock a gesture" {
  var hand = nested()
  hand.add(8, none, :both)
  hand.add(9, 8, :both)
  hand.press(9)
  hand.slide(0, -28)
  hand.scroller.remove_area(each(9, carousel))
  expect hand.slide(-90, -1).lock == :vertical
  expect hand.scroller.frame(hand.time).offsets.all(offset => offset.x == 0)
}

test "the page carries on when the list under the finger is removed" {
  var hand = nested()
  hand.press(list)
  hand.slide(0, -28)
  hand.scroller.remove_area(list)
  hand.add(list, page)
  expect hand.slide(0, -5).owner == page and hand.view() == (5, 0, 0)
}
