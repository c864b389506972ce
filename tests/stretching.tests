// A finger on an area that's stretched past an edge.

import ../src/content { Item }
import ../src/trail { Point }
import ./hand { list, nested, page, rows, top_speed, window }

test "a slow pull stretches as far when the content is edited after every move" {
  var plain = nested()
  plain.press(page)
  plain.slide(0, 108)
  var edited = copy plain
  for _ in 0..201 {
    plain.slide(0, 1)
    edited.slide(0, 1)
    edited.scroller.insert_items(page, :vertical, 10, [Item { size: 5 }])
  }

  expect plain.view() == (-100, 0, 0) and edited.view() == (-100, 0, 0)
}

test "a list that shrinks under a finger follows it back, pixel for pixel" {
  var hand = window(viewport: 300)
  hand.drag_to(990)
  hand.scroller.remove_items(list, :vertical, 20, 80)
  expect hand.offset() == 990
  for (step, offset) in [(100, 890), (190, 700), (210, 490)] {
    hand.slide(0, step)
    expect hand.offset() == offset
  }
}

test "a list that shrinks to fit under a finger that hasn't moved yet follows it back too" {
  var hand = window(viewport: 300, at: 200, outer: rows(each(0, 200), 50))
  hand.press(list)
  hand.scroller.remove_items(list, :vertical, 5, 95)
  hand.slide(each(0, 100), 8 + 120)
  expect hand.view() == (0, 80, 0)
  hand.slide(0, 120)
  expect hand.offset() == 0
}

type Shrink = remove_rows | resize_row | resize_rows | grow_viewport

test "whatever edit stretches a held list further, a drag undoes all of it at the finger's speed" (
  shrink: Shrink,
  is_at_top: Bool,
  pull: u8,
  steps: List<u8>,
) {
  var hand = window(rows(20, 50), viewport: 300)
  (edge, row, outward) = if is_at_top { (0, 0, -1) } else { (700, 19, 1) }
  hand.drag_to(edge)
  hand.slide(0, -outward * pull)
  match shrink {
    :grow_viewport if not is_at_top => hand.scroller.set_viewport(list, :vertical, 350)
    :resize_row => hand.scroller.set_item(list, :vertical, row, Item { size: 0 })
    :resize_rows => hand.scroller.set_items(list, :vertical, row, rows(1, 0))
    else => hand.scroller.remove_items(list, :vertical, row, 1)
  }

  for step in [1] + steps.first_items(6).map(step => Int(step) % 100) {
    before = hand.offset()
    hand.slide(0, outward * step)
    expect hand.offset() == before - outward * step
    if 0 < hand.offset() < 650 { continue }

    // From anywhere on the way, going out again resists, and that much retraces as any stretch
    // does.
    var turned = copy hand
    turned.slide(0, -outward * 40)
    expect 0 < outward * (turned.offset() - hand.offset()) <= 20
    turned.slide(0, outward * 50)
    expect turned.offset() == hand.offset() - outward * 10
  }
}

test "a list that's caught easing back from an edit follows the finger, pixel for pixel" {
  var hand = window(viewport: 300, at: 990)
  hand.scroller.remove_items(list, :vertical, 20, 80)
  hand.frames(3)
  caught = hand.offset()
  expect 700 < caught < 990
  hand.press(list)
  hand.slide(0, 208)
  expect hand.offset() == caught - 200
}

test "a list that's caught easing back after it has shrunk to fit follows the finger too" {
  var hand = window(viewport: 300, at: 200, outer: rows(each(0, 200), 50))
  hand.scroller.remove_items(list, :vertical, 5, 95)
  hand.frames(3)
  caught = hand.offset()
  hand.press(list)
  hand.slide(0, 8 + 120)
  expect hand.view() == (0, caught - 120, 0)
}

type Stretcher = bounce | lifted_finger | other_finger

test "whatever made the stretch that a finger lands on, only dragging further out resists" {
  var hand = window(rows(20, 50), viewport: 300)
  (edge, outward) = each((0, -1), (700, 1))
  hand.scroller.jump_to(list, :vertical, edge)
  stretcher = each(Stretcher.all)
  if stretcher == :bounce {
    hand.scroller.jump_to(list, :vertical, edge - 100 * outward)
    hand.flick(outward * top_speed)
  } else {
    _ = hand.scroller.touch_down(2, list, 0, hand.point)
    _ = hand.scroller.touch_move(2, 0, Point { x: 0, y: i32(-900 * outward) })
    if stretcher == :lifted_finger { hand.scroller.touch_cancel(0) }
  }

  hand.wait(100)
  caught = hand.offset()
  expect outward * (caught - edge) > 50
  hand.press(list)
  slop = if stretcher == :other_finger { 0 } else { 8 }
  var pulled = copy hand
  hand.slide(0, outward * (slop + 40))
  expect hand.offset() == caught - outward * 40
  pulled.slide(0, -outward * (slop + 40))
  expect 0 < outward * (pulled.offset() - caught) < 20
}

test "a caught stretch is still undone pixel for pixel after the viewport changes" {
  var hand = window(rows(20, 50), viewport: 150)
  _ = hand.scroller.touch_down(2, list, 0, hand.point)
  _ = hand.scroller.touch_move(2, 0, Point { x: 0, y: 38 })
  hand.press(list)
  hand.scroller.set_viewport(list, :vertical, 301)
  for offset in -13..=0 {
    expect hand.offset() == offset
    hand.slide(0, -1)
  }
}
