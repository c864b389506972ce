// How hard a release throws, and what a fling passes on to the areas around it.

import ../momentum { AreaOffset }
import ../src/content { Item, Snap }
import ../src/lane { Axis }
import ./hand { Hand, list, long_page, nested, page, rows, window }

// In points for each move of 10 ms, so 3 is 300 points a second. Half of those drawn are slow.
type Pace { points: u8, is_slow: Bool, is_backward: Bool }

fn Pace.speed(self) -> Int {
  Int(@points) % if @is_slow { 6 } else { 50 }
}

fn Pace.way(self) -> Int {
  if @is_backward { -1 } else { 1 }
}

test "a canceled gesture doesn't fling" {
  var hand = nested()
  hand.press(list)
  hand.slide(0, -10, 10)
  hand.scroller.touch_cancel(hand.time)
  hand.wait()
  expect hand.view() == (0, 92, 0)
  expect hand.lift() fails :no_such_finger
}

test "a finger that has stopped doesn't fling, though it slips by a pixel as it lifts" {
  var hand = nested()
  hand.press(list)
  hand.slide(0, -40, 5)
  hand.wait(45)
  hand.slide(0, -1)
  hand.lift()
  hand.wait()
  expect hand.view() == (0, 193, 0)
}

test "a flick's speed counts from where its finger landed, whether it's the first or not" {
  var hand = Hand { ..nested(), time: 5_000_000 }
  has_other = each(false, true)
  if has_other { _ = hand.scroller.touch_down(2, list, 0, hand.point) }
  hand.press(list)
  if has_other { _ = hand.scroller.touch_up(2, hand.time) }
  hand.slide(0, -10)
  hand.lift()
  hand.wait()
  expect hand.view() == (0, 2 + 333, 0)
}

// Otherwise one move with a wild time would keep the frames going until then.
test "a fling starts at the time of its lift, even if a move had a later one" {
  var hand = Hand { ..nested(), time: 9_000_000_000 }
  hand.press(list)
  hand.slide(0, -10, 10)
  hand.time = 0
  hand.lift()
  expect not hand.scroller.frame(1_000_000).needs_another and hand.view() == (0, 92 + 333, 0)
}

test "two fingers that swipe together fling when the last lifts, whichever that is" {
  var hand = window()
  hand.press(list)
  expect not hand.scroller.touch_down(2, list, hand.time, hand.point).may_be_tap
  for _ in 0..10 {
    hand.slide(0, -10)
    _ = hand.scroller.touch_move(2, hand.time, hand.point)
  }

  (first, last) = each((1, 2), (2, 1))
  _ = hand.scroller.touch_up(first, hand.time)
  expect not hand.scroller.frame(hand.time).needs_another and hand.offset() == 92
  _ = hand.scroller.touch_up(last, hand.time)
  expect hand.play().last() == 425
}

test "a fling on a dense screen is the same in points, and as long" {
  var plain = nested(), dense = nested()
  dense.scroller.set_scale(200)
  plain.press(list)
  dense.press(list)
  plain.slide(0, -5, 10)
  dense.slide(0, -10, 10)
  plain.lift()
  dense.lift()
  for _ in 0..8 {
    plain.wait(100)
    dense.wait(100)
    expect (dense.view().1 - 2 * plain.view().1).abs() <= 1
  }

  expect plain.view() == (0, 42 + 118, 0) and dense.view() == (0, 84 + 236, 0)
}

test "a flick down a grid of pages doesn't turn one sideways for a slight drift" {
  var hand = nested()
  hand.add(9, none, :both, rows(10, 100, :start))
  hand.scroller.jump_to(9, :horizontal, 300)
  hand.press(9)
  expect hand.slide(-9, -9).lock == :both
  hand.slide(0, -10, 8)
  hand.slide(each(-2, 2), -10)
  hand.slide(0, -10, 3)
  hand.lift()
  hand.wait()
  expect hand.scroller.offset(9) == AreaOffset { area: 9, x: 300, y: 500 }
}

test "a flick turns a page along just those axes where it's fast enough" (
  across: Pace,
  down: Pace,
  zoom: u8,
  is_passed_on: Bool,
) {
  // The pages are so large that no throw gets halfway to the next.
  size = 100_000
  pixels = 1 + Int(zoom) % 3
  var hand = nested()
  hand.scroller.set_scale(100 * pixels)
  hand.scroller.add_area(8, none, :both)
  hand.add(9, 8, :both)
  for (axis, pace) in [(Axis.horizontal, across), (Axis.vertical, down)] {
    hand.scroller.set_viewport(8, axis, size)
    hand.scroller.insert_items(8, axis, 0, List.filled(3, Item { size, snap: :start }))
    hand.scroller.jump_to(8, axis, size)
    hand.scroller.jump_to(9, axis, 700 * pace.way())
  }

  hand.press(if is_passed_on { 9 } else { 8 })
  expect hand.slide(-30 * across.way(), -30 * down.way()).lock == :both
  hand.slide(-pixels * across.speed() * across.way(), -pixels * down.speed() * down.way(), 10)
  hand.lift()
  hand.wait()
  AreaOffset { x, y, .. } = hand.scroller.offset(8)
  for (offset, pace) in [(x, across), (y, down)] {
    expect offset == size + if pace.speed() > 3 { size * pace.way() } else { 0 }
  }
}

test "a list that shrinks to fit during a fling doesn't bounce" {
  var hand = nested()
  hand.add(9, none)
  hand.flick(each(20, -20), 2, 9)
  hand.wait(16)
  hand.scroller.remove_items(9, :vertical, 2, 8)
  var last = hand.scroller.offset(9).y
  for _ in 0..30 {
    hand.wait(16)
    expect hand.scroller.offset(9).y.abs() <= last.abs()
    last = hand.scroller.offset(9).y
  }

  expect last == 0
}

test "a parent that's edited while it eases back still takes over a fling" {
  var hand = nested()
  hand.scroller.jump_to(page, :vertical, 700)
  hand.scroller.jump_to(list, :vertical, 150)
  hand.press(list)
  hand.slide(0, 20, 5)
  hand.scroller.set_viewport(page, :vertical, 310)
  hand.lift()
  hand.scroller.set_viewport(page, :vertical, 320)
  hand.wait()
  expect hand.view() == (0, 0, 0)
}

test "removing the page that a flick is bound for passes on just what's left of the flick" {
  var hand = window(rows(2, 600, :start), outer: long_page)
  hand.flick(4, 5)
  hand.frames(each(1, 0, 2, 10))
  used = hand.offset() - 12
  hand.scroller.remove_items(list, :vertical, 1, 1)
  hand.play()
  expect hand.view() == (max(84 - used, 0), 0, 0)
}

type Meddling = wait | mark | unmark | insert | remove | resize | set_viewport

// Does one thing to the list, at a place that counts back from its end.
fn Hand.meddle(edit self, meddling: Meddling, place: u8, item: Item) {
  count = @count()
  index = count - place % (count + 1)
  match meddling {
    :wait => @wait([0, 16, 16, 100][place % 4])
    :mark | :unmark => @scroller.set_follows_end(list, :vertical, meddling == :mark)
    :insert => @scroller.insert_items(list, :vertical, index, [item])
    :remove => @scroller.remove_items(list, :vertical, index, min(count - index, 2))
    :resize => @scroller.set_items(list, :vertical, index, List.filled(count - index, item))
    :set_viewport => @scroller.set_viewport(list, :vertical, item.size)
  }
}

fn drawn_item(size: u8, snap: Snap) -> Item { Item { size: [600, 50, 2000, 0][size % 4], snap } }

test "a list and its page never get more between them than was thrown, whatever changes" (
  drawn: List<(u8, Snap)>,
  follows_end: Bool,
  pace: Pace,
  steps: List<(Meddling, u8, u8, Snap)>,
) {
  items = rows(2, 600, :start) + drawn.first_items(3).map(((size, snap)) => drawn_item(size, snap))
  at = if pace.is_backward { 600 } else { 0 }
  var hand = window(items, at: at, is_marked: follows_end, outer: long_page)
  hand.scroller.jump_to(page, :vertical, 4500)
  step = (2 + pace.speed()) * pace.way()

  // The same flick on the page itself shows what it's worth.
  var alone = copy hand
  alone.flick(step, 5, page)
  lifted_at = alone.view().0
  alone.wait()
  var unused = (alone.view().0 - lifted_at).abs()

  hand.flick(step, 5)
  for (meddling, place, size, snap) in steps.first_items(12) {
    before = hand.offset()
    hand.meddle(meddling, place, drawn_item(size, snap))
    if meddling == :wait and hand.view().0 == 4500 {
      unused -= max(pace.way() * (hand.offset() - before), 0)
    }
  }

  // With nothing left to scroll, the list passes on all that it can.
  hand.scroller.set_follows_end(list, :vertical, false)
  hand.scroller.remove_items(list, :vertical, 0, hand.count())
  hand.play()
  expect 0 <= pace.way() * (hand.view().0 - 4500) <= max(unused, 0)
}
