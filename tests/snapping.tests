// Where an area may rest.

import ../src/content { Item, Snap }
import ./hand { carousel, long_page, pager, rows, top_speed, window }

fn rows_with_header_and_footer() -> List<Item> {
  rows(1, 120) + rows(20, 100, :start) + rows(1, 900)
}

test "a list that snaps opens on its free header, and can rest on that or its footer" {
  var hand = window(rows_with_header_and_footer())
  expect not hand.scroller.frame(0).needs_another and hand.offset() == 0
  expect [50, 60, 70, 2200].map(offset => hand.rest_from(offset)) == [0, 0, 120, 2200]
  for (way, rest) in [(1, 2420), (-1, 0)] {
    hand.flick(way * top_speed)
    hand.wait()
    expect hand.offset() == rest
  }
}

test "a list can rest anywhere within a tall item that snaps" {
  var hand = window(rows(5, 2000, each(:start, :center, :end)))
  expect not hand.scroller.frame(0).needs_another and hand.offset() == 0
  expect [500, 1600, 1700, 1800].map(offset => hand.rest_from(offset)) == [500, 1400, 1400, 2000]
}

test "a list scrolls freely within a long section, and snaps between sections" {
  section = rows(1, 40, :start) + rows(30, 50)
  items = section + section + section
  hand = window(items)
  free = window(items.map(item => Item { size: item.size }))
  expect hand.rest_from(100, speed: 1000) == 433 and free.rest_from(100, speed: 1000) == 433
  expect hand.rest_from(1200) == 940 and hand.rest_from(1300) == 1540
  expect hand.rest_from(970, speed: 400) == 1540
}

test "a pager rests only on whole pages" {
  var hand = pager()
  (offset, rest) = each((150, 0), (250, 400))
  hand.press(carousel)
  hand.slide(-8 - offset, 0)
  hand.wait(100)
  hand.lift()
  hand.wait()
  expect hand.view() == (0, 0, rest)
}

test "a fling passes to the page only once the list has shown its footer" {
  var hand = window(rows_with_header_and_footer(), outer: long_page)
  hand.flick(top_speed)
  expect hand.frames(220).all(view => view.0 == 0 or view.1 == 2420)
  expect hand.view() == (72 + 7542 - 2420, 2420, 0)
}

test "all that snaps, and all of a list that snaps at starts, can be read at rest" (
  drawn: List<(u8, Snap)>,
  height: u8,
  has_only_starts: Bool,
) {
  viewport = 1 + Int(height) % 12
  items = drawn.first_items(8).map(((size, snap)) => Item {
    size: size % 20,
    snap: if has_only_starts and snap != :free { :start } else { snap },
  })

  hand = window(items, viewport)
  limit = items.sum(item => item.size) - viewport
  if limit <= 0 { return }

  rests = List.filled_by(limit + 1, offset => hand.rest_from(offset))
  var start = 0
  for item in items {
    for pixel in start..start + item.size {
      is_shown = rests.any(rest => rest <= pixel < rest + viewport)
      expect is_shown or (item.snap == :free and not has_only_starts)
    }

    start += item.size
  }
}
