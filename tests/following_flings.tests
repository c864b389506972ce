// Flings in a marked area, or in one inside it.

import ../src/content { Item }
import ./hand { chat, list, long_page, page, rows, short_list, top_speed, window }

test "a fling that's bound for the end goes on to the new one, and one that falls short doesn't" {
  (lifted_at, rest) = each((4066, 4399), (4067, 6400), (4200, 6400))
  var hand = chat(at: lifted_at - 12, outer: long_page)
  hand.flick(10, 2)
  hand.frames(each(0, 10))
  hand.append(rows(1, 2000))
  expect hand.play().is_sorted() and hand.view() == (0, rest, 0)
}

test "a fling that reaches the new end by itself is the same with the mark as without" {
  var marked = chat(at: 4300 - 12, outer: long_page)
  marked.flick(10, 2)
  var plain = copy marked
  plain.scroller.set_follows_end(list, :vertical, false)
  marked.append(rows(1, 80))
  plain.append(rows(1, 80))
  expect marked.play() == plain.play() and marked.view() == (153, 4480, 0)
}

test "a fling or a glide that's nearly over doesn't jump to a far end" {
  var hand = chat()
  if each(false, true) {
    hand.scroller.jump_to(list, :vertical, 4067 - 12)
    hand.flick(10, 2)
    hand.wait(850)
  } else {
    hand.scroller.jump_to(list, :vertical, 0)
    hand.turn(4400)
    hand.wait(180)
  }

  hand.append(rows(1, 2000))
  offsets = hand.play()
  expect offsets.size >= 10 and offsets.is_sorted() and offsets.last() == 6400
}

test "a chat that's bouncing off its end follows a new row" {
  var hand = chat()
  hand.flick(top_speed)
  hand.wait(50)
  expect hand.offset() > 4420
  size = each(10, 2000)
  hand.append(rows(1, size))
  expect hand.play().last() == 4400 + size
}

test "a chat keeps up with a stream once a fling or the wheel has brought it there" {
  var hand = chat(at: 4200 - 12)
  hand.flick(10, 2)
  if each(false, true) { hand.turn(600) }
  for line in 1..=200 {
    hand.append(rows(1, 20))
    hand.wait(16)
    expect 0 <= 4400 + 20 * line - hand.offset() <= 600
  }

  expect hand.play().last() == 8400
}

test "a finger still stops a fling toward the end, though a row has arrived" {
  var hand = chat(at: 4200 - 12)
  hand.flick(10, 2)
  hand.append(rows(1, 2000))
  hand.wait(100)
  hand.press(list)
  hand.lift()
  caught = hand.offset()
  expect hand.play() == [caught]
}

test "a finger still stops a chat that was only flung toward its end from further back" {
  var hand = chat(at: 4000)
  hand.flick(12, 8)
  hand.wait(16)
  hand.append(rows(1, 500))
  hand.wait(16)
  caught = hand.offset()
  hand.rest_finger()
  expect hand.play() == [caught] and caught < 4400
}

test "a fling forward doesn't stop the following, and one back does" {
  var hand = chat(outer: long_page)
  (size, way, view) = each((2000, 1, (0, 6400, 0)), (80, 1, (265, 4480, 0)), (80, -1, (0, 4055, 0)))
  hand.append(rows(1, size))
  hand.flick(10 * way, 2)
  hand.play()
  expect hand.view() == view
}

test "a chat that's following goes on doing so after a forward flick and then another touch" {
  var hand = chat()
  hand.append(rows(1, 200))
  hand.wait(16)
  hand.flick(10, 5)
  hand.wait(16)
  hand.append(rows(1, 500))
  hand.wait(16)
  if each(true, false) { hand.flick(4, 5) } else { hand.rest_finger() }
  expect hand.play().last() == 5100
  hand.append(rows(1, 50))
  expect hand.play().last() == 5150
}

test "what following added to a fling never goes to the page" {
  var hand = chat(at: 4067 - 12, outer: long_page)
  hand.flick(10, 2)
  hand.append(rows(1, 2000))
  hand.wait(16)
  hand.scroller.remove_items(list, :vertical, 100, 1)
  expect hand.play().is_sorted() and hand.view() == (0, 4400, 0)
}

test "what following added to a fling doesn't go to the page once the mark is off" {
  var hand = chat(at: 4000, outer: long_page)
  hand.flick(12, 8)
  hand.wait(16)
  hand.append(rows(1, 5000))
  hand.wait(16)
  hand.scroller.set_follows_end(list, :vertical, false)
  hand.wait(16)
  size = each(0, 2000)
  if size == 0 {
    hand.scroller.remove_items(list, :vertical, 100, 1)
  } else {
    hand.scroller.set_item(list, :vertical, 100, Item { size })
  }

  hand.play()
  expect hand.view() == (0, 4400 + size, 0)
}

test "what the finger threw still goes to the page, though following added to it for a moment" {
  is_edited = each(false, true)
  var hand = window(at: 4000, is_marked: is_edited, outer: long_page)
  hand.flick(12, 8)
  if is_edited {
    hand.append(rows(1, 500))
    hand.wait(16)
    hand.scroller.set_follows_end(list, :vertical, false)
    hand.scroller.remove_items(list, :vertical, 100, 1)
  }

  hand.play()
  expect hand.view() == (126, 4400, 0)
}

test "an inner area's fling scrolls a chat back, and doesn't stop it short going forward" {
  var hand = short_list()
  hand.scroller.jump_to(page, :vertical, 4400)
  hand.scroller.set_follows_end(page, :vertical, true)
  (from, way, view) = each((200, 1, (6400, 200, 0)), (0, -1, (4067, 0, 0)))
  hand.scroller.jump_to(list, :vertical, from - 12 * way)
  hand.flick(10 * way, 2)
  hand.append(rows(1, 2000), page)
  if each(false, true) { hand.play() } else { hand.wait() }
  expect hand.view() == view
}

test "an inner area's fling takes a chat to its end, unless a row comes before it's passed on" {
  var hand = short_list()
  hand.scroller.jump_to(page, :vertical, 4200)
  hand.scroller.set_follows_end(page, :vertical, true)
  hand.scroller.jump_to(list, :vertical, 100)
  hand.flick(10, 10)
  (has_early_row, rest, later_rest) = each((false, 4400, 4450), (true, 4525, 4525))
  if has_early_row { hand.append(rows(1, 500), page) }
  hand.play()
  expect hand.view() == (rest, 200, 0)
  hand.append(rows(1, 50), page)
  hand.play()
  expect hand.view() == (later_rest, 200, 0)
}
