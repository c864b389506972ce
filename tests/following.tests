// A marked area keeps to its end through edits.

import ../momentum { AreaOffset }
import ../src/content { Item }
import ../src/lane { Axis }
import ./hand { carousel, chat, list, nested, pager, rows, window }

test "a chat at its end follows a new row, and never goes past it" {
  var hand = chat()
  hand.time = 9_000_000
  hand.append(rows(1, 80))
  expect hand.offset() == 4400
  offsets = hand.play()
  expect offsets[0] == 4400 and offsets.is_sorted() and offsets.last() == 4480
  expect 10 < offsets.size <= 21
}

test "a chat stays at its end as the keyboard opens and closes" {
  var hand = chat()
  for (viewport, rest) in [(300, 4700), (600, 4400)] {
    hand.scroller.set_viewport(list, :vertical, viewport)
    expect hand.play().last() == rest
  }
}

test "a chat keeps up with a stream of lines, or a reply that keeps growing" {
  var hand = chat()
  is_one_reply = each(false, true)
  for line in 1..=200 {
    if is_one_reply {
      hand.scroller.set_item(list, :vertical, 99, Item { size: 50 + 20 * line })
    } else {
      hand.append(rows(1, 20))
    }

    hand.wait(16)
    expect 0 <= 4400 + 20 * line - hand.offset() <= 100
  }

  expect hand.play().last() == 8400
}

test "a chat rests at its end after every kind of edit, even before it has caught up" {
  var hand = chat()
  hand.append(rows(1, each(0, 900)))
  hand.frames(each(0, 3))
  hand.scroller.remove_items(list, :vertical, 100, 1)
  hand.scroller.insert_items(list, :vertical, each(0, 95), rows(2, 50))
  hand.scroller.set_items(list, :vertical, 0, rows(102, 60, each(:free, :center)))
  expect hand.play().last() == 102 * 60 - 600
}

test "older messages that load above don't show in any frame of a chat" {
  var plain = chat()
  plain.append(rows(1, each(0, 80)))
  plain.frames(each(0, 3))
  var edited = copy plain
  edited.scroller.insert_items(list, :vertical, 0, rows(2, 37))
  expect edited.play().map(offset => offset - 74) == plain.play()
}

test "a chat that's empty or fits is at its end, and the page around it never moves" {
  var hand = window([], is_marked: true, outer: rows(100, 50))
  hand.append(rows(5, 50))
  expect hand.play() == [0]
  hand.append(rows(10, 50))
  expect hand.frames(30).all(view => view.0 == 0)
  expect hand.play() == [150]
}

test "a marked pager turns to a new last page" {
  var hand = pager(at: 3600, is_marked: true)
  hand.append(rows(1, 400, :start), carousel, :horizontal)
  hand.play()
  expect hand.view() == (0, 0, 4000)
}

test "a chat whose mark was taken off stays where it is" {
  var hand = chat()
  hand.scroller.set_follows_end(list, :vertical, false)
  hand.append(rows(1, 80))
  expect hand.play() == [4400]
}

test "taking the mark off lets a chat finish its trip, but follow no further" {
  var hand = chat()
  hand.append(rows(1, 80))
  hand.frames(each(0, 3))
  hand.scroller.set_follows_end(list, :vertical, false)
  hand.append(rows(1, 80))
  expect hand.play().last() == 4480
}

test "a mark is for one axis" {
  var hand = nested()
  hand.add(9, none, :both)
  hand.scroller.set_follows_end(9, :vertical, true)
  for axis in Axis.all {
    hand.scroller.jump_to(9, axis, 700)
    hand.append(rows(1, 80), 9, axis)
  }

  hand.play()
  expect hand.scroller.offset(9) == AreaOffset { area: 9, x: 700, y: 780 }
}

test "scrolling back by a pixel stops the following, and returning to the end resumes it" {
  var hand = chat(at: 4399)
  hand.append(rows(1, 80))
  expect hand.play() == [4399]
  hand.scroller.jump_to(list, :vertical, 4480)
  hand.append(rows(1, 80))
  expect hand.play().last() == 4560
}

test "a chat that's emptied and filled again goes to its end, but not one that's resized at once" {
  var emptied = chat(at: 1000)
  var resized = copy emptied
  emptied.scroller.remove_items(list, :vertical, 0, 100)
  emptied.append(rows(100, 50))
  resized.scroller.set_items(list, :vertical, 0, rows(100, 50))
  expect emptied.play().last() == 4400 and resized.play().last() == 1000
}

test "a marked pager turns to its last page if a new viewport puts it at its end for a moment" {
  var hand = pager(at: 3200, is_marked: true)
  (stays_marked, rest) = each((true, 7200), (false, 6400))
  hand.scroller.set_follows_end(carousel, :horizontal, stays_marked)
  hand.scroller.set_viewport(carousel, :horizontal, 800)
  hand.scroller.set_items(carousel, :horizontal, 0, rows(10, 800, :start))
  hand.scroller.set_follows_end(carousel, :horizontal, true)
  hand.play()
  expect hand.view() == (0, 0, rest)
}
