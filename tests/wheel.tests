// One area's glide, and what edits, flings and touches do to it.

import ../src/content { Item, Snap }
import ./hand { carousel, list, page, pager, rows, short_list, top_speed, window }

test "a turn of the wheel glides, and rests within 0.2 seconds" {
  var hand = window()
  expect hand.turn(120) == list and hand.offset() == 0
  expect hand.scroller.frame(50_000).needs_another and 0 < hand.offset() < 120
  expect not hand.scroller.frame(200_000).needs_another and hand.offset() == 120
}

test "quick turns add up, with or without frames between them" {
  var hand = window()
  frame_after = each(none, some(0), some(8000))
  for _ in 0..10 {
    hand.turn(120, ms: 16)
    if frame_after is some(delay) { _ = hand.scroller.frame(hand.time + delay) }
  }

  expect not hand.scroller.frame(hand.time + 200_000).needs_another and hand.offset() == 1200
}

test "a list keeps moving while the wheel keeps turning" {
  var hand = window()
  distance = each(1, 120)
  for turn in 0..10 {
    before = hand.offset()
    hand.turn(distance, ms: 16)
    hand.wait(0)
    expect if turn == 0 { hand.offset() == 0 } else { hand.offset() > before }
  }
}

test "a glide is over as soon as it shows its goal, so the next touch is a tap" {
  var hand = window()
  hand.turn(1)
  expect hand.play() == [1] and hand.press(list).may_be_tap
}

test "turning back as far rests where it began" {
  var hand = window(at: 1000)
  has_frames = each(false, true)
  for distance in [120, 120, 120, -120, -120, -120] {
    hand.turn(distance, ms: 10)
    if has_frames { hand.wait(0) }
  }

  expect hand.play().last() == 1000
}

test "the largest turns stop at the ends, and one with nowhere to go needs no frame" {
  var hand = window()
  expect hand.turn(-120) is none and not hand.scroller.frame(0).needs_another
  hand.turn(Int.max_value())
  down = hand.play()
  expect down.is_sorted() and down.last() == 4400
  hand.turn(Int.min_value())
  up = hand.play()
  expect up.reversed().is_sorted() and up.last() == 0
}

test "a turn goes to the furthest snap point within its distance, or else to the next" {
  var hand = window(rows(100, 70, :start))
  (from, distance, rest) =
    each((0, 10, 70), (0, 120, 70), (0, 600, 560), (100, 10, 140), (100, -10, 70))
  hand.scroller.jump_to(list, :vertical, from)
  expect hand.rest_after_turn(distance) == rest
}

test "each quick notch turns a page" {
  var hand = pager()
  for _ in 0..3 { hand.turn(120, ms: 10, over: carousel, axis: :horizontal) }
  hand.wait(200)
  expect hand.view() == (0, 0, 1200)
}

test "the wheel stops at the end of a tall item, and scrolls freely within one" {
  var hand = window(rows(5, 2000, :start), at: 1350)
  for rest in [1400, 2000, 2120] {
    expect hand.rest_after_turn(120) == rest
    hand.wait(800)
  }
}

test "wheeling by at most a viewport at a time shows every pixel that any snap point does" (
  drawn: List<(u8, Snap)>,
  height: u8,
  step: u8,
  is_backward: Bool,
) {
  viewport = 1 + Int(height) % 12
  items = drawn.first_items(8).map(((size, snap)) => Item { size: size % 20, snap })
  var hand = window(items, viewport)
  limit = items.sum(item => item.size) - viewport
  if limit <= 0 { return }

  snap_points = List.filled_by(limit + 1, offset => hand.rest_from(offset))
  distance = (1 + Int(step) % viewport) * if is_backward { -1 } else { 1 }
  if is_backward { hand.scroller.jump_to(list, :vertical, limit) }
  var rests: List<Int> = [hand.offset()]
  for _ in 0..limit { rests.push(hand.rest_after_turn(distance)) }

  expect rests.all(rest => snap_points.has(rest))
  for point in snap_points {
    for pixel in point..point + viewport {
      expect rests.any(rest => rest <= pixel < rest + viewport)
    }
  }
}

test "a glide keeps my place through an insertion, and goes on for what it had left" {
  var hand = window(at: 1000, outer: rows(100, 50))
  hand.turn(600)
  hand.wait(50)
  before = hand.offset()
  hand.scroller.insert_items(list, :vertical, 0, rows(3, 50))
  expect hand.offset() == before + 150
  hand.play()
  expect hand.view() == (0, 1750, 0)
}

test "a glide that an edit cuts short passes nothing on" {
  var hand = window(at: 1000, outer: rows(100, 50))
  hand.turn(600)
  hand.scroller.remove_items(list, :vertical, 36, 64)
  expect hand.play().is_sorted() and hand.view() == (0, 1200, 0)
}

test "a turn drops a fling, and counts from where it was last shown" {
  var hand = window()
  hand.flick(top_speed)
  hand.wait(160)
  shown = hand.offset()
  expect 1000 < shown < 2000
  hand.time += 15_000
  expect hand.rest_after_turn(-120) == shown - 120
}

test "an area that takes none of a turn carries on with its fling" {
  var plain = short_list(at: 150, outer: rows(20, 600, :start))
  plain.flick(40, 2, page)
  var turned = copy plain
  expect turned.turn(each(20, 120)) == list
  for _ in 0..20 {
    plain.wait(100)
    turned.wait(100)
    expect turned.view().0 == plain.view().0
  }

  expect turned.view().0 > 600
}

test "a fling bounces off a parent that's gliding, but not one that has arrived" {
  var hand = window(viewport: 300, outer: rows(100, 50))
  (from, has_bounced) = each((4500, true), (0, false))
  hand.scroller.jump_to(list, :vertical, from)
  hand.flick(top_speed)
  hand.turn(120, over: page)
  var choppy = copy hand
  expect hand.play().any(offset => offset > 4700) == has_bounced
  expect hand.view() == (if has_bounced { 120 } else { 120 + 72 + 7542 - 4700 }, 4700, 0)
  choppy.wait()
  expect choppy.view() == hand.view()
}

test "a finger stops a glide where it was last shown, and the wheel does nothing under it" {
  var hand = window()
  hand.add(9, none)
  hand.turn(120)
  hand.wait(50)
  shown = hand.offset()
  hand.time += 10_000
  expect not hand.press(list).may_be_tap
  before = copy hand.scroller
  expect hand.turn(120, over: each(list, 9)) is none and hand.scroller == before
  hand.lift()
  expect hand.play() == [shown]
}

test "a list that's caught in a glide snaps when the finger lifts" {
  var hand = window(rows(100, 70, :start))
  hand.turn(600)
  hand.wait(50)
  hand.press(list)
  expect hand.offset() == 324
  hand.lift()
  expect hand.play().last() == 350
}

test "a jump stops a glide, and the next turn counts from there" {
  var hand = window()
  hand.turn(120)
  hand.scroller.jump_to(list, :vertical, 2000)
  expect hand.play() == [2000] and hand.rest_after_turn(120) == 2120
}
