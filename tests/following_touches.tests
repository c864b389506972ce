// Taps, drags and jumps on a marked area.

import ../src/content { Snap }
import ./hand { carousel, chat, list, long_page, page, pager, rows, window }

test "a chat waits under a finger, and follows when it lifts" {
  var hand = chat()
  hand.press(list)
  pull = each(0, 100)
  hand.slide(0, -pull)
  held = hand.offset()
  size = each(10, 2000)
  hand.append(rows(1, size))
  expect hand.play() == [held]
  hand.wait(100)
  if each(false, true) { hand.lift() } else { hand.scroller.touch_cancel(hand.time) }
  expect hand.play().last() == 4400 + size
}

test "a tap or a sideways swipe only pauses the following" {
  var hand = chat()
  hand.add(carousel, list, :horizontal)
  hand.append(rows(1, 2000))
  hand.frames(each(0, 3))
  held = hand.offset()
  expect hand.press(carousel).may_be_tap
  hand.slide(each(0, -50), 0)
  _ = hand.scroller.touch_down(2, list, hand.time, hand.point)
  expect hand.play() == [held]
  _ = hand.scroller.touch_up(2, hand.time)
  hand.lift()
  expect hand.play().last() == 6400
}

test "a touch on a chat that's following may be a tap, and only pauses it" {
  var hand = chat()
  hand.append(rows(1, 200))
  hand.frames(each(0, 1, 3))
  held = hand.offset()
  expect hand.press(list).may_be_tap
  hand.append(rows(1, 100))
  hand.wait(16)
  expect hand.offset() == held and hand.lift().may_be_tap
  expect hand.play().last() == 4700
}

test "every touch during a stream may be a tap, even on an area inside the chat" {
  var hand = chat()
  hand.add(carousel, list, :horizontal)
  area = each(list, carousel)
  for line in 0..200 {
    hand.append(rows(1, 20))
    hand.frames(line % 7)
    expect hand.press(area).may_be_tap and hand.lift().may_be_tap
  }

  expect hand.play().last() == 8400
}

test "a touch on a chat that's following isn't a tap if it stops the page" {
  var hand = chat(outer: long_page)
  hand.flick(10, 5, page)
  hand.append(rows(1, 200))
  hand.wait(16)
  expect not hand.press(list).may_be_tap
}

test "a touch that stops a chat's fling or glide isn't a tap, even once a row has sent it on" {
  var hand = chat(at: each(1000, 4300))
  if each(false, true) { hand.flick(10, 5) } else { hand.turn(120) }
  hand.append(rows(each(0, 1), 2000))
  hand.wait(16)
  expect not hand.press(list).may_be_tap
}

test "a touch isn't a tap if it stops a chat that's no longer bound for its end" {
  var hand = chat()
  hand.append(rows(1, 200))
  hand.scroller.set_follows_end(list, :vertical, false)
  hand.append(rows(1, 200))
  expect not hand.press(list).may_be_tap
}

test "a drag back by a pixel stops the following, before or after the row comes" {
  var hand = chat()
  is_row_first = each(false, true)
  hand.press(list)
  if is_row_first { hand.append(rows(1, 80)) }
  hand.slide(0, 9)
  if not is_row_first { hand.append(rows(1, 80)) }
  hand.wait(100)
  hand.lift()
  expect hand.play() == [4399]
}

test "a drag forward doesn't stop the following, and one back to the end resumes it" {
  var hand = chat()
  hand.press(list)
  if each(false, true) { hand.slide(0, 58) } else { hand.append(rows(1, 2000)) }
  hand.slide(0, -50)
  hand.append(rows(1, 80))
  hand.wait(100)
  hand.lift()
  expect hand.play().last() == hand.end()
}

test "a jump stops the following, even under a finger" {
  var hand = chat()
  hand.append(rows(1, 80))
  if each(false, true) { hand.press(list) }
  hand.scroller.jump_to(list, :vertical, 4479)
  hand.scroller.touch_cancel(0)
  expect hand.play() == [4479]
}

test "a held pager is at its end if it would snap back there" {
  var hand = pager(at: 3600, is_marked: true)
  (pull, rest) = each((199, 4000), (200, 3200))
  hand.press(carousel)
  hand.slide(8 + pull, 0)
  hand.append(rows(1, 400, :start), carousel, :horizontal)
  hand.wait(100)
  hand.lift()
  hand.play()
  expect hand.view() == (0, 0, rest)
}

type Urge = wait | append | insert_above | trim | press | drag | lift | flick | turn | inner_flick

test "a chat that's following keeps to its end through all that doesn't take it back" (
  snap: Snap,
  first_row: u8,
  does_page_fit: Bool,
  steps: List<(Urge, u8)>,
) {
  var hand = window(rows(100, 50, snap), at: 4400, is_marked: true, outer: long_page)
  var is_down = false
  hand.add(carousel, list, :vertical, rows(10, 50), 300)
  if does_page_fit { hand.scroller.set_viewport(page, :vertical, 10_000) }
  hand.append(rows(1, first_row, snap))
  for (urge, drawn) in steps.first_items(30) {
    amount = [10, 4, 30, 1][drawn % 4]
    count = hand.count()
    if is_down and urge is :press | :lift | :flick | :inner_flick {
      hand.lift()
      is_down = false
    }

    match urge {
      :wait => hand.wait(4 * amount)
      :append => hand.append(rows(1, 50 * amount, snap))
      :insert_above => hand.scroller.insert_items(list, :vertical, 0, rows(1, amount, snap))
      :trim => hand.scroller.remove_items(list, :vertical, count - 1, 1)
      :press => {
        hand.press(list)
        is_down = true
      }
      :drag => if is_down { hand.slide(0, -amount, 3) }
      :lift => {}
      :flick => hand.flick(amount, 5)
      :turn => { hand.turn(12 * amount) }
      :inner_flick => hand.flick(amount, 5, carousel)
    }

    // If it's still following, even a long row and a touch leave it bound for its end.
    var alone = copy hand
    alone.scroller.touch_cancel(alone.time)
    alone.append(rows(1, 3000, snap))
    alone.rest_finger()
    alone.wait()
    expect alone.offset() == alone.end()
  }
}
