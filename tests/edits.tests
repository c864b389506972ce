// Holding the reader's place through edits, and easing back from where they leave an area.

import ../momentum { AreaOffset }
import ../src/content { Item, max_length }
import ./hand { carousel, list, nested, page, pager, rows, window }

test "removing an area removes those inside it, and frees their ids" {
  var scroller = nested().scroller
  scroller.remove_area(list)
  expect scroller.offset(each(list, carousel)) fails :no_such_area
  expect scroller.offset(page) succeeds
  scroller.add_area(carousel, page, :vertical)
  expect scroller.jump_to(carousel, :horizontal, 0) fails :wrong_axis
}

test "each kind of edit above the visible item holds its place" {
  var scroller = nested().scroller
  scroller.jump_to(list, :vertical, 250)
  scroller.insert_items(list, :vertical, 0, [Item { size: 33 }])
  expect scroller.offset(list).y == 283
  scroller.set_item(list, :vertical, 0, Item { size: 50 })
  expect scroller.offset(list).y == 300
  scroller.remove_items(list, :vertical, 0, 2)
  expect scroller.offset(list) == AreaOffset { area: list, x: 0, y: 150 }
  expect scroller.offset(page).y == 0
}

test "resizing many rows holds the one being read, or the next if that shrinks out of view" {
  var hand = window(at: 1020)
  (size, offset) = each((60, 1220), (10, 180))
  hand.scroller.set_items(list, :vertical, 0, rows(100, size))
  expect hand.offset() == offset and not hand.scroller.frame(0).needs_another
}

test "only the length that a batch ends up with can be too long" {
  huge = max_length - 1000
  var hand = window(rows(1, 0) + rows(1, huge) + rows(10, 100))
  hand.scroller.jump_to(list, :vertical, huge - 30)
  hand.scroller.set_items(list, :vertical, 0, rows(1, huge) + rows(1, 0))
  expect hand.offset() == huge - 30
}

test "a drag and a fling carry on through a batch of sizes" {
  var hand = window()
  hand.drag_to(1020)
  hand.scroller.set_items(list, :vertical, 0, rows(100, 60))
  hand.wait(100)
  hand.slide(0, -10, 2)
  expect hand.offset() == 1240
  hand.lift()
  hand.scroller.set_items(list, :vertical, 0, rows(100, 70))
  hand.wait()
  expect hand.offset() == 1440 + 333
}

test "frames run until an area that an edit left out of bounds is back" {
  var scroller = nested().scroller
  expect not scroller.frame(0).needs_another
  scroller.jump_to(list, :vertical, 700)
  scroller.remove_items(list, :vertical, 9, 1)
  expect scroller.frame(9_000_000).needs_another and scroller.offset(list).y == 700
  frame = scroller.frame(9_400_000)
  expect not frame.needs_another
  expect frame.offsets.map(offset => (offset.area, offset.y))
    == [(page, 0), (list, 600), (carousel, 0)]
  expect scroller.frame(each(-1, Int.max_value())) fails :bad_time
}

test "dismissing two cards in a row doesn't skip the third" {
  var hand = pager(size: 300)
  hand.scroller.remove_items(carousel, :horizontal, 0, 1)
  hand.frames(each(1, 10))
  hand.scroller.remove_items(carousel, :horizontal, 0, 1)
  expect hand.frames(30).all(view => view.2 <= 0)
  expect hand.play() == [0] and hand.view() == (0, 0, 0)
}

test "a pull to refresh rests at the top, though all that it showed is taken away" {
  var hand = window()
  hand.press(list)
  hand.slide(0, 400)
  hand.wait(100)
  hand.lift()
  hand.wait(16)
  if each(false, true) {
    for viewport in [0, 600] { hand.scroller.set_viewport(list, :vertical, viewport) }
  } else {
    hand.scroller.remove_items(list, :vertical, 0, 20)
  }

  expect hand.play().last() == 0
}

test "a list whose end is trimmed twice rests at its end" {
  var hand = window(at: 4400)
  hand.scroller.remove_items(list, :vertical, 92, 8)
  hand.wait(16)
  hand.scroller.remove_items(list, :vertical, 84, 8)
  expect hand.play().last() == 3600
}

test "editing a list while it eases back doesn't scroll the page" {
  var hand = nested()
  hand.scroller.remove_items(list, :vertical, 2, 8)
  hand.scroller.remove_items(list, :vertical, 0, 1)
  hand.wait(16)
  hand.scroller.insert_items(list, :vertical, 0, [Item { size: 100 }])
  hand.scroller.insert_items(list, :vertical, 0, [Item { size: 50 }])
  hand.wait(16)
  hand.wait()
  expect hand.view() == (0, 0, 0)
}

test "emptying a list while it snaps from a standstill doesn't scroll the page" {
  var hand = nested()
  hand.add(9, page, :vertical, rows(10, 100, :start))
  hand.press(9)
  hand.slide(0, -68)
  hand.wait(100)
  hand.lift()
  hand.scroller.remove_items(9, :vertical, 0, 10)
  hand.wait()
  expect hand.view() == (0, 0, 0)
}
