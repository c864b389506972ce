import ./tests/hand { chat, hour_ms, list, long_page, page, rows, short_list, top_speed, window }

test "a chat that the wheel is taking to its end follows, and one that it's taking back doesn't" {
  var hand = chat()
  (from, distance, rest) = each((4300, 120, 4480), (4400, -120, 4280))
  hand.scroller.jump_to(list, :vertical, from)
  hand.turn(distance)
  hand.append(rows(1, 80))
  expect hand.play().last() == rest
}

test "a turn back stops the following, and counts from what was last shown" {
  var hand = chat()
  hand.append(rows(1, 2000))
  hand.frames(each(0, 3))
  shown = hand.offset()
  hand.turn(-1)
  hand.append(rows(1, 80))
  expect hand.play().last() == shown - 1
}

test "a turn back counts from what was last shown when a row arrives between two turns" {
  var hand = chat(at: 4300)
  hand.turn(120)
  hand.append(rows(1, 80))
  hand.frames(each(0, 3))
  shown = hand.offset()
  hand.turn(-120)
  expect hand.play().last() == shown - 120
}

test "a fling that's bound for the end goes on to the new one, and one that falls short doesn't" {
  (lifted_at, rest) = each((4066, 4399), (4067, 6400), (4200, 6400))
  var hand = chat(at: lifted_at - 12, outer: long_page)
  hand.flick(10, 2)
  hand.frames(each(0, 10))
  hand.append(rows(1, 2000))
  expect hand.play().is_sorted() and hand.view() == (0, rest, 0)
}

test "a fling that reaches the new end by itself is the same with the mark as without" {
  var marked = chat(at: 4300 - 12, outer: long_page)
  marked.flick(10, 2)
  var plain = copy marked
  plain.scroller.set_follows_end(list, :vertical, false)
  marked.append(rows(1, 80))
  plain.append(rows(1, 80))
  expect marked.play() == plain.play() and marked.view() == (153, 4480, 0)
}

test "what following added to a fling never goes to the page" {
  var hand = chat(at: 4067 - 12, outer: long_page)
  hand.flick(10, 2)
  hand.append(rows(1, 2000))
  hand.wait(16)
  hand.scroller.remove_items(list, :vertical, 100, 1)
  expect hand.play().is_sorted() and hand.view() == (0, 4400, 0)
}

test "a finger still stops a fling toward the end, though a row has arrived" {
  var hand = chat(at: 4200 - 12)
  hand.flick(10, 2)
  hand.append(rows(1, 2000))
  hand.wait(100)
  hand.press(list)
  hand.lift()
  caught = hand.offset()
  expect hand.play() == [caught]
}

test "a fling or a glide that's nearly over doesn't jump to a far end" {
  var hand = chat()
  if each(false, true) {
    hand.scroller.jump_to(list, :vertical, 4067 - 12)
    hand.flick(10, 2)
    hand.wait(850)
  } else {
    hand.scroller.jump_to(list, :vertical, 0)
    hand.turn(4400)
    hand.wait(180)
  }

  hand.append(rows(1, 2000))
  offsets = hand.play()
  expect offsets.size >= 10 and offsets.is_sorted() and offsets.last() == 6400
}

test "a chat that's bouncing off its end follows a new row" {
  var hand = chat()
  hand.flick(top_speed)
  hand.wait(50)
  expect hand.offset() > 4420
  size = each(10, 2000)
  hand.append(rows(1, size))
  expect hand.play().last() == 4400 + size
}

test "a chat keeps up with a stream once a fling or the wheel has brought it there" {
  var hand = chat(at: 4200 - 12)
  hand.flick(10, 2)
  if each(false, true) { hand.turn(600) }
  for line in 1..=200 {
    hand.append(rows(1, 20))
    hand.wait(16)
    expect 0 <= 4400 + 20 * line - hand.offset() <= 600
  }

  expect hand.play().last() == 8400
}

test "a forward turn doesn't stop the following, and goes to the page as it would at the end" {
  var hand = chat(outer: long_page)
  hand.append(rows(1, 2000))
  hand.frames(each(0, 3, 30))
  expect hand.turn(120) == page
  expect hand.play().is_sorted() and hand.view() == (120, 6400, 0)
}

test "a fling forward doesn't stop the following, and one back does" {
  var hand = chat(outer: long_page)
  (size, way, view) = each((2000, 1, (0, 6400, 0)), (80, 1, (265, 4480, 0)), (80, -1, (0, 4055, 0)))
  hand.append(rows(1, size))
  hand.flick(10 * way, 2)
  hand.play()
  expect hand.view() == view
}

test "an inner area's fling scrolls a chat back, and doesn't stop it short going forward" {
  var hand = short_list()
  hand.scroller.jump_to(page, :vertical, 4400)
  hand.scroller.set_follows_end(page, :vertical, true)
  (from, way, view) = each((200, 1, (6400, 200, 0)), (0, -1, (4067, 0, 0)))
  hand.scroller.jump_to(list, :vertical, from - 12 * way)
  hand.flick(10 * way, 2)
  hand.append(rows(1, 2000), page)
  if each(false, true) { hand.play() } else { hand.wait() }
  expect hand.view() == view
}

test "a chat recovers from a wild turn, though following has taken over its glide" {
  var hand = chat(at: 4390)
  hand.turn(120, ms: hour_ms)
  hand.scroller.remove_items(list, :vertical, 99, 1)
  hand.append(rows(1, 80))
  hand.time = 0
  hand.turn(120, ms: 1000)
  expect not hand.scroller.frame(1_200_000).needs_another and hand.offset() == 4430
}

test "what following added to a fling doesn't go to the page once the mark is off" {
  var hand = chat(at: 4000, outer: long_page)
  hand.flick(12, 8)
  hand.wait(16)
  hand.append(rows(1, 5000))
  hand.wait(16)
  hand.scroller.set_follows_end(list, :vertical, false)
  hand.wait(16)
  size = each(0, 2000)
  if size == 0 {
    hand.scroller.remove_items(list, :vertical, 100, 1)
  } else {
    hand.scroller.set_item(list, :vertical, 100, Item { size })
  }

  hand.play()
  expect hand.view() == (0, 4400 + size, 0)
}

test "what the finger threw still goes to the page, though following added to it for a moment" {
  is_edited = each(false, true)
  var hand = window(at: 4000, is_marked: is_edited, outer: long_page)
  hand.flick(12, 8)
  if is_edited {
    hand.append(rows(1, 500))
    hand.wait(16)
    hand.scroller.set_follows_end(list, :vertical, false)
    hand.scroller.remove_items(list, :vertical, 100, 1)
  }

  hand.play()
  expect hand.view() == (126, 4400, 0)
}

test "a chat that's following goes on doing so after a forward flick and then another touch" {
  var hand = chat()
  hand.append(rows(1, 200))
  hand.wait(16)
  hand.flick(10, 5)
  hand.wait(16)
  hand.append(rows(1, 500))
  hand.wait(16)
  if each(true, false) { hand.flick(4, 5) } else { hand.rest_finger() }
  expect hand.play().last() == 5100
  hand.append(rows(1, 50))
  expect hand.play().last() == 5150
}

test "a finger still stops a chat that was only flung toward its end from further back" {
  var hand = chat(at: 4000)
  hand.flick(12, 8)
  hand.wait(16)
  hand.append(rows(1, 500))
  hand.wait(16)
  caught = hand.offset()
  hand.rest_finger()
  expect hand.play() == [caught] and caught < 4400
}

test "a turn back counts from what was last shown, once a row has sent the glide on" {
  var hand = chat(at: 4300)
  hand.turn(120)
  hand.wait(16)
  var unedited = copy hand
  hand.append(rows(1, 2000))
  hand.wait(16)
  expect hand.offset() == 4820
  hand.turn(-120)
  offsets = hand.play()
  expect offsets.all(offset => offset <= 4820) and offsets.last() == 4700

  unedited.turn(-120)
  expect unedited.play().last() == 4280
}

type Carrier = nothing | glide | fling | fling_while_following | bounce
type Interlude = wait | append | insert_above | turn_forward | unmark

test "once an edit has sent a chat on, a turn back counts from what it last showed" (
  carrier: Carrier,
  frames: u8,
  row: u16,
  steps: List<Interlude>,
  distance: u8,
) {
  var hand = chat()
  if carrier is :glide | :fling { hand.scroller.jump_to(list, :vertical, 4200) }
  if carrier == :fling_while_following { hand.append(rows(1, 200)) }
  if carrier == :glide { hand.turn(240) } else if carrier != :nothing { hand.flick(10, 5) }
  hand.frames(frames % 16)
  hand.append(rows(1, 1 + Int(row)))
  var is_marked = true
  for step in steps.first_items(6) {
    // A forward turn takes over from anything but following, and later turns add up with it.
    starts_own_glide = carrier == :fling or not is_marked
    match step {
      :wait => hand.wait(16)
      :append => hand.append(rows(1, 500))
      :insert_above => hand.scroller.insert_items(list, :vertical, 0, rows(1, 37))
      :turn_forward => if not starts_own_glide { hand.turn(120) }
      :unmark => {
        is_marked = false
        hand.scroller.set_follows_end(list, :vertical, false)
      }
    }
  }

  shown = hand.offset()
  from = min(shown, hand.end())
  hand.turn(-1 - Int(distance))
  offsets = hand.play()
  expect offsets.all(offset => offset <= shown) and offsets.last() == from - 1 - distance
}

test "a turn back counts from what was shown, though the mark is off and a turn has added more" {
  var hand = chat(at: 4300)
  hand.turn(120)
  hand.append(rows(1, 2000))
  hand.scroller.set_follows_end(list, :vertical, false)
  hand.append(rows(1, 2000))
  hand.turn(120)
  var onward = copy hand
  expect onward.play().last() == 6520
  hand.turn(-120)
  hand.turn(-120)
  expect hand.play().last() == 4060
}

test "a turn takes over from a fling that a row has sent on, and the next adds up with it" {
  var hand = chat(at: 4200 - 12)
  hand.flick(10, 2)
  hand.append(rows(1, 2000))
  hand.turn(240)
  hand.turn(-120)
  expect hand.play().last() == 4320
}

test "quick turns still add up after an edit that leaves the end where it was" {
  var hand = chat(at: 4000)
  hand.turn(400)
  hand.wait(16)
  hand.scroller.insert_items(list, :vertical, 0, rows(2, 50))
  hand.turn(-120)
  expect hand.play().last() == 4380
}

test "a chat that's gliding back from a bounce follows a new row, even through a touch" {
  var hand = chat()
  hand.flick(top_speed)
  hand.wait(50)
  for distance in [-120, 120] { hand.turn(distance) }
  hand.append(rows(1, 2000))
  hand.rest_finger()
  expect hand.play().last() == 6400
}

test "a finger stops a chat that the wheel was taking to its end from further back" {
  var hand = chat(at: 4300)
  hand.turn(120)
  hand.wait(16)
  hand.append(rows(1, 2000))
  hand.wait(16)
  expect hand.offset() == 4820 and not hand.press(list).may_be_tap
  hand.time += 100_000
  hand.lift()
  expect hand.play().last() == 4820
  hand.append(rows(1, 50))
  expect hand.play().last() == 4820
}

test "an inner area's fling takes a chat to its end, unless a row comes before it's passed on" {
  var hand = short_list()
  hand.scroller.jump_to(page, :vertical, 4200)
  hand.scroller.set_follows_end(page, :vertical, true)
  hand.scroller.jump_to(list, :vertical, 100)
  hand.flick(10, 10)
  (has_early_row, rest, later_rest) = each((false, 4400, 4450), (true, 4525, 4525))
  if has_early_row { hand.append(rows(1, 500), page) }
  hand.play()
  expect hand.view() == (rest, 200, 0)
  hand.append(rows(1, 50), page)
  hand.play()
  expect hand.view() == (later_rest, 200, 0)
}

test "a turn back goes to the page if the chat is still at 0, and doesn't stop the following" {
  var hand = window(rows(5, 50), is_marked: true, outer: long_page)
  hand.scroller.jump_to(page, :vertical, 1000)
  hand.append(rows(1, 2000))
  expect hand.turn(-120) == page
  hand.play()
  expect hand.view() == (880, 1650, 0)
}
