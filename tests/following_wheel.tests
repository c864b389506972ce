// Turns of the wheel over a marked area.

import ./hand { chat, hour_ms, list, long_page, page, rows, top_speed, window }

test "a chat that the wheel is taking to its end follows, and one that it's taking back doesn't" {
  var hand = chat()
  (from, distance, rest) = each((4300, 120, 4480), (4400, -120, 4280))
  hand.scroller.jump_to(list, :vertical, from)
  hand.turn(distance)
  hand.append(rows(1, 80))
  expect hand.play().last() == rest
}

test "a finger stops a chat that the wheel was taking to its end from further back" {
  var hand = chat(at: 4300)
  hand.turn(120)
  hand.wait(16)
  hand.append(rows(1, 2000))
  hand.wait(16)
  expect hand.offset() == 4820 and not hand.press(list).may_be_tap
  hand.time += 100_000
  hand.lift()
  expect hand.play().last() == 4820
  hand.append(rows(1, 50))
  expect hand.play().last() == 4820
}

test "a forward turn doesn't stop the following, and goes to the page as it would at the end" {
  var hand = chat(outer: long_page)
  hand.append(rows(1, 2000))
  hand.frames(each(0, 3, 30))
  expect hand.turn(120) == page
  expect hand.play().is_sorted() and hand.view() == (120, 6400, 0)
}

test "a chat that's gliding back from a bounce follows a new row, even through a touch" {
  var hand = chat()
  hand.flick(top_speed)
  hand.wait(50)
  for distance in [-120, 120] { hand.turn(distance) }
  hand.append(rows(1, 2000))
  hand.rest_finger()
  expect hand.play().last() == 6400
}

test "a chat recovers from a wild turn, though following has taken over its glide" {
  var hand = chat(at: 4390)
  hand.turn(120, ms: hour_ms)
  hand.scroller.remove_items(list, :vertical, 99, 1)
  hand.append(rows(1, 80))
  hand.time = 0
  hand.turn(120, ms: 1000)
  expect not hand.scroller.frame(1_200_000).needs_another and hand.offset() == 4430
}

test "a turn back stops the following, and counts from what was last shown" {
  var hand = chat()
  hand.append(rows(1, 2000))
  hand.frames(each(0, 3))
  shown = hand.offset()
  hand.turn(-1)
  hand.append(rows(1, 80))
  expect hand.play().last() == shown - 1
}

test "a turn back counts from what was last shown when a row arrives between two turns" {
  var hand = chat(at: 4300)
  hand.turn(120)
  hand.append(rows(1, 80))
  hand.frames(each(0, 3))
  shown = hand.offset()
  hand.turn(-120)
  expect hand.play().last() == shown - 120
}

test "a turn back counts from what was last shown, once a row has sent the glide on" {
  var hand = chat(at: 4300)
  hand.turn(120)
  hand.wait(16)
  var unedited = copy hand
  hand.append(rows(1, 2000))
  hand.wait(16)
  expect hand.offset() == 4820
  hand.turn(-120)
  offsets = hand.play()
  expect offsets.all(offset => offset <= 4820) and offsets.last() == 4700

  unedited.turn(-120)
  expect unedited.play().last() == 4280
}

type Carrier = nothing | glide | fling | fling_while_following | bounce
type Interlude = wait | append | insert_above | turn_forward | unmark

test "once an edit has sent a chat on, a turn back counts from what it last showed" (
  carrier: Carrier,
  frames: u8,
  row: u16,
  steps: List<Interlude>,
  distance: u8,
) {
  var hand = chat()
  if carrier is :glide | :fling { hand.scroller.jump_to(list, :vertical, 4200) }
  if carrier == :fling_while_following { hand.append(rows(1, 200)) }
  if carrier == :glide { hand.turn(240) } else if carrier != :nothing { hand.flick(10, 5) }
  hand.frames(frames % 16)
  hand.append(rows(1, 1 + Int(row)))
  var is_marked = true
  for step in steps.first_items(6) {
    // A forward turn takes over from anything but following, and later turns add up with it.
    starts_own_glide = carrier == :fling or not is_marked
    match step {
      :wait => hand.wait(16)
      :append => hand.append(rows(1, 500))
      :insert_above => hand.scroller.insert_items(list, :vertical, 0, rows(1, 37))
      :turn_forward => if not starts_own_glide { hand.turn(120) }
      :unmark => {
        is_marked = false
        hand.scroller.set_follows_end(list, :vertical, false)
      }
    }
  }

  shown = hand.offset()
  from = min(shown, hand.end())
  hand.turn(-1 - Int(distance))
  offsets = hand.play()
  expect offsets.all(offset => offset <= shown) and offsets.last() == from - 1 - distance
}

test "a turn back counts from what was shown, though the mark is off and a turn has added more" {
  var hand = chat(at: 4300)
  hand.turn(120)
  hand.append(rows(1, 2000))
  hand.scroller.set_follows_end(list, :vertical, false)
  hand.append(rows(1, 2000))
  hand.turn(120)
  var onward = copy hand
  expect onward.play().last() == 6520
  hand.turn(-120)
  hand.turn(-120)
  expect hand.play().last() == 4060
}

test "a turn takes over from a fling that a row has sent on, and the next adds up with it" {
  var hand = chat(at: 4200 - 12)
  hand.flick(10, 2)
  hand.append(rows(1, 2000))
  hand.turn(240)
  hand.turn(-120)
  expect hand.play().last() == 4320
}

test "quick turns still add up after an edit that leaves the end where it was" {
  var hand = chat(at: 4000)
  hand.turn(400)
  hand.wait(16)
  hand.scroller.insert_items(list, :vertical, 0, rows(2, 50))
  hand.turn(-120)
  expect hand.play().last() == 4380
}

test "a turn back goes to the page if the chat is still at 0, and doesn't stop the following" {
  var hand = window(rows(5, 50), is_marked: true, outer: long_page)
  hand.scroller.jump_to(page, :vertical, 1000)
  hand.append(rows(1, 2000))
  expect hand.turn(-120) == page
  hand.play()
  expect hand.view() == (880, 1650, 0)
}
