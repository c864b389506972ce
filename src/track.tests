import ./content { Snap }

fn rows(count: Size, size: Int = 100, snap: Snap = :free) -> List<Item> {
  List.filled(count, Item { size, snap })
}

// Makes a track with a viewport of 300 pixels.
fn track_at(offset: Int, items: [Item] = rows(10)) -> Track {
  var track = Track.new()
  track.set_viewport(300)
  track.splice(0, 0, items)
  track.jump_to(offset)
  track
}

test "new content starts at its top, and a jump stays in bounds" {
  var track = Track.new()
  track.splice(0, 0, rows(10))
  expect track.offset == 0
  expect track_at(-5).offset == 0 and track_at(9999).offset == 700
}

test "inserting above the visible item leaves it on its pixel" {
  var track = track_at(250)
  track.splice(each(0, 1, 2), 2, rows(3, 37))
  expect track.pixel_of(track.count() - 8) == -50
}

test "the place is held at the very top too" {
  var track = track_at(0)
  track.splice(0, 0, rows(2))
  expect track.offset == 200
}

test "a change after the visible item's start moves nothing" {
  var track = track_at(250)
  track.splice(each(2, 3), each(3, 4), rows(1, 180))
  expect track.offset == 250
}

test "an empty item at the top of the view isn't the visible one" {
  var track = track_at(0, rows(1, 0) + rows(10))
  track.splice(1, 1, rows(1, 40))
  expect track.pixel_of(2) == 0
}

test "when the visible item goes, the next one holds the place" {
  var track = track_at(250)
  track.splice(2, 3, rows(each(0, 1), 20))
  expect track.pixel_of(track.count() - 7) == 50
}

test "when all that's visible goes, what follows it is shown" {
  var track = track_at(250, rows(20))
  track.splice(1, 8, [])
  expect track.pixel_of(1) == 0
  track.splice(0, 13, [])
  expect track.offset == 0
}
