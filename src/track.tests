import ./content { Snap }

fn rows(count: Size, size: Int = 100, snap: Snap = :free) -> List<Item> {
  List.filled(count, Item { size, snap })
}

// Makes a track with a viewport of 300 pixels.
fn track_at(offset: Int, items: [Item] = rows(10)) -> Track {
  var track = Track.new()
  track.set_viewport(300)
  track.splice(0, 0, items)
  track.jump_to(offset)
  track
}

test "new content starts at its top, and a jump stays in bounds" {
  var track = Track.new()
  track.splice(0, 0, rows(10))
  expect track.offset == 0
  expect track_at(-5).offset == 0 and track_at(9999).offset == 700
}

test "inserting above the visible item leaves it on its pixel" {
  var track = track_at(250)
  track.splice(each(0, 1, 2), 2, rows(3, 37))
  expect track.pixel_of(track.count() - 8) == -50
}

test "the place is held at the very top too" {
  var track = track_at(0)
  track.splice(0, 0, rows(2))
  expect track.offset == 200
}

test "a change after the visible item's start moves nothing" {
  var track = track_at(250)
  track.splice(each(2, 3), each(3, 4), rows(1, 180))
  expect track.offset == 250
}

test "an empty item at the top of the view isn't the visible one" {
  var track = track_at(0, rows(1, 0) + rows(10))
  track.splice(1, 1, rows(1, 40))
  expect track.pixel_of(2) == 0
}

test "when the visible item goes, the next one holds the place" {
  var track = track_at(250)
  track.splice(2, 3, rows(each(0, 1), 20))
  expect track.pixel_of(track.count() - 7) == 50
}

test "when all that's visible goes, what follows it is shown" {
  var track = track_at(250, rows(20))
  track.splice(1, 8, [])
  expect track.pixel_of(1) == 0
  track.splice(0, 13, [])
  expect track.offset == 0
}

fn throw_of(distance: Int, duration: Int = 1_000_000) -> Throw {
  Throw { start: 0, duration, distance }
}

// Returns the offset at each frame, until the track stops.
fn Track.play(edit self, from_ms: Int = 0) -> List<Int> {
  var offsets = List<Int>(), now = from_ms * 1000
  while @motion.is_moving() {
    now += 16_000
    if @advance(now) is some(unused) { @bounce(unused, now) }
    offsets.push(@offset)
  }

  offsets
}

fn rest_after(offset: Int, items: [Item], throw: Throw) -> Int {
  var track = track_at(offset, items)
  track.fling(throw)
  _ = track.play()
  track.offset
}

test "a free fling coasts for its whole distance" {
  var track = track_at(100)
  track.fling(throw_of(333))
  offsets = track.play()
  expect offsets.is_sorted() and offsets.first() == 116 and offsets.last() == 433
}

test "a fling rests on the snap point that's nearest to where it would have" {
  items = rows(10, 100, :start)
  expect rest_after(100, items, throw_of(333)) == 400
  expect rest_after(100, items, throw_of(360)) == 500
  expect rest_after(500, items, throw_of(-333)) == 200
}

test "a short flick turns a page, and a slow release goes back" {
  pages = rows(5, 300, :start)
  expect rest_after(310, pages, throw_of(60, 600_000)) == 600
  expect rest_after(290, pages, throw_of(-60, 600_000)) == 0
  expect rest_after(310, pages, throw_of(20, 400_000)) == 300
  expect rest_after(460, pages, throw_of(0, 0)) == 600
}

test "a flick doesn't leap to a snap point that's far away" {
  // The only snap points are 0 and 500.
  pages = rows(1, 299, :start) + rows(1, 1, :end) + rows(1, 200) + rows(1, 300, :start)
  expect rest_after(10, pages, throw_of(190, 600_000)) == 500
  expect rest_after(10, pages, throw_of(189, 600_000)) == 0
  expect rest_after(490, pages, throw_of(-190, 600_000)) == 0
  expect rest_after(490, pages, throw_of(-189, 600_000)) == 500
  expect rest_after(10, rows(3, 5000, :start), throw_of(60, 600_000)) == 70
}

test "a fling that runs out of room gives back the rest, from the moment that it arrived" {
  var track = track_at(0, rows(1, 300 + 875))
  track.fling(throw_of(1000))
  expect track.advance(400_000) is none
  expect track.advance(each(500_000, 9_000_000))
    == Throw { start: 498_671, duration: 501_329, distance: 125 }
  expect track.offset == 875 and track.motion is :still
}

test "a fling bounces off the content's end, and not off the last item that snaps" {
  var track = track_at(0, rows(3, 100, :start) + rows(10))
  track.fling(throw_of(1800))
  offsets = track.play()
  expect offsets.max() is some(peak) and 1000 < peak <= 1075 and offsets.last() == 1000
}

test "an insertion above doesn't show in any later frame of a fling" {
  var plain = track_at(200, rows(10, 100, each(:free, :start, :center)))
  plain.fling(throw_of(each(333, 2000)))
  _ = plain.advance(100_000)
  var edited = copy plain
  edited.splice(0, 0, rows(2, 37))
  expect edited.play(100).map(offset => offset - 74) == plain.play(100)
}

test "a fling toward the end carries on into content that arrives in time" {
  var track = track_at(600)
  track.fling(throw_of(1000))
  _ = track.advance(16_000)
  track.splice(10, 10, rows(20))
  expect track.play(16).last() == 1600
}

test "a fling whose snap point is taken away finds another" {
  var track = track_at(0, rows(10, 100, :start))
  track.fling(throw_of(500))
  _ = track.advance(16_000)
  track.splice(3, 6, rows(1, 260, :start))
  expect track.play(16).last() == 560
}

test "a short list holds the place, and then eases back into bounds" {
  var track = track_at(0, rows(2))
  track.splice(0, 0, rows(1, 50))
  expect track.pixel_of(1) == 0
  offsets = track.play(60_000)
  expect offsets[0] == 50
    and offsets.size > 20
    and offsets.reversed().is_sorted()
    and track.offset == 0
}

test "only a change in view sends a resting track to a snap point" {
  var track = track_at(0, rows(10, 100, :center))
  track.splice(0, 0, rows(1, 30))
  track.splice(11, 11, rows(1))
  track.splice(2, 3, rows(1, 100, :center))
  track.set_viewport(300)
  expect track.motion is :still and track.offset == 30
  track.set_viewport(280)
  expect track.play().last() == 40
}

test "a drag stops at an edge unless it may stretch, and a stretch retraces exactly" {
  var track = track_at(50)
  expect track.drag(-80, :within_bounds) == -30 and track.offset == 0
  expect track.drag(-301, :past_edge) == 0 and track.offset == -100
  expect track.drag(-5, each(:back_to_edge, :within_bounds)) == -5
  expect track.drag(311, :back_to_edge) == 10 and track.offset == 0
}

test "a stretch springs back when it's let go, and can be caught on the way" {
  var track = track_at(700)
  _ = track.drag(301, :past_edge)
  track.let_go(0)
  _ = track.advance(200_000)
  track.hold()
  expect track.offset == 750 and track.advance(900_000) is none and track.offset == 750
  expect track.drag(1, :past_edge) == 0 and track.offset == 750
  track.let_go(1_000_000)
  expect track.play(1000).last() == 700
}

test "content that's inserted during a pull holds the place, and takes up the stretch" {
  var track = track_at(0)
  _ = track.drag(-301, :past_edge)
  track.splice(0, 0, rows(2))
  expect track.pixel_of(2) == 100
  expect track.drag(-10, :within_bounds) == 0 and track.pixel_of(2) == 110
}

test "a touch that doesn't move a track doesn't snap it" {
  var track = track_at(130, rows(10, 100, :start))
  track.hold()
  track.let_go(0)
  expect track.motion is :still
  _ = track.drag(1, :within_bounds)
  track.let_go(0)
  expect track.play().last() == 100
}

test "a track that was dragged still snaps after a jump under the finger" {
  var track = track_at(100, rows(10, 100, :start))
  _ = track.drag(1, :within_bounds)
  track.jump_to(330)
  track.let_go(0)
  expect track.play().last() == 300
}

test "only a change in view makes a track snap when a resting finger lifts" {
  var track = track_at(130, rows(10, 100, :start))
  track.hold()
  (index, rest) = each((0, 140), (2, 100), (9, 130))
  track.splice(index, index + 1, rows(1, 110, :start))
  track.let_go(0)
  _ = track.play()
  expect track.offset == rest
}

test "a change that starts at the viewport's far edge is out of view" {
  var track = track_at(100, rows(2, 200, :start) + rows(6, 100, :start))
  track.splice(2, 2, rows(1))
  expect track.motion is :still
}

test "when exactly the visible items go, what follows them is shown" {
  var track = track_at(100, rows(20))
  track.splice(1, 4, [])
  expect track.pixel_of(1) == 0
}

fn small_items(drawn: [(u8, Snap)]) -> List<Item> {
  drawn.map(((size, snap)) => Item { size: [0, 0, 1, 37, 100, 451][size % 6], snap })
}

test "resizing many items leaves what resizing each in turn would, unless that loses the place" (
  pairs: List<((u8, Snap), (u8, Snap))>,
  skipped: (u8, u8),
  position: u16,
) {
  var batch = track_at(0, small_items(pairs.map(pair => pair.0)))
  _ = batch.drag(Int(position) % (batch.layout.max_offset() + 800) - 400, :past_edge)
  from = min(Int(skipped.0) % 3, pairs.size)
  to = max(pairs.size - skipped.1 % 3, from)
  items = small_items(pairs[from..to].map(pair => pair.1))

  before = copy batch
  var in_turn = copy batch
  batch.resize(from, items)
  for at, item in items { in_turn.splice(from + at, from + at + 1, [item]) }
  expect batch.layout == in_turn.layout
  if batch.offset == in_turn.offset { return }

  (index, pixel) = before.reading() else panic("only keeping the place can make them differ")
  expect before.offset < 0 and index >= 2 and batch.layout.content.size_of(index) > 0
  expect batch.pixel_of(index) == pixel
}

test "empty items that grow during a pull at the start leave the one being read on its pixel" {
  var track = track_at(0, rows(2, 0) + rows(10))
  _ = track.drag(-301, :past_edge)
  track.resize(0, rows(2, 30))
  expect track.pixel_of(2) == 100
}

test "a batch sends a resting track to a snap point only if something in view changes size" {
  var track = track_at(230, rows(10, 100, :start))
  track.resize(1, rows(1, 110, :start) + rows(4, 100, :start) + rows(1, 120, :start))
  expect track.motion is :still and track.offset == 240
  track.resize(3, rows(1, 90, :start) + rows(1, 110, :start))
  expect track.play().last() == 210
}

// Turns the wheel, and returns what the track couldn't use.
fn Track.turn_at(edit self, ms: Int, distance: Int) -> ignorable Int {
  @turn(distance, ms * 1000, may_leap: true)
}

test "a turn glides straight to its goal, and gives back what goes beyond the end" {
  var track = track_at(500)
  expect track.turn_at(0, 320) == 120 and track.offset == 500 and track.goal() == 700
  offsets = track.play()
  expect offsets.is_sorted() and offsets.size <= 13 and offsets[0] == 545 and offsets.last() == 700
}

test "a turn that can't reach a snap point leaves the track alone, unless it may leap" {
  var track = track_at(100, rows(10, 100, :start))
  track.fling(throw_of(333))
  before = copy track
  expect track.turn(99, 0, may_leap: false) == 0 and track == before
  expect track.turn(99, 0, may_leap: true) == 0 and track.goal() == 200
  expect track.turn(-199, 0, may_leap: false) == 0 and track.motion is :still
}

test "a long turn reaches an end where no item lines up" {
  var track = track_at(400, rows(1, 150) + rows(10, 100, :center) + rows(1, 150))
  (distance, goal) = each((9000, 1000), (-9000, 0))
  track.turn_at(0, distance)
  expect track.goal() == goal
}

test "turning back between frames shows nothing beyond the new goal" {
  var track = track_at(300)
  track.turn_at(0, 300)
  (distance, goal) = each((-290, 310), (-400, 200))
  track.turn_at(100, distance)
  offsets = track.play(100)
  expect offsets.all(offset => min(300, goal) <= offset <= max(300, goal))
    and offsets.last() == goal
}

test "a turn takes a stretched track back without a bounce, and one outward leaves it easing" {
  var track = track_at(700)
  _ = track.drag(301, :past_edge)
  track.let_go(0)
  before = copy track
  expect track.turn_at(0, 120) == 120 and track == before
  track.turn_at(0, -120)
  offsets = track.play()
  expect offsets[0] < 800 and offsets.reversed().is_sorted() and offsets.last() == 580
}

test "an insertion above doesn't show in any later frame of a glide" {
  var plain = track_at(200, rows(10, 100, each(:free, :start, :center)))
  plain.turn_at(0, 300)
  _ = plain.advance(50_000)
  var edited = copy plain
  edited.splice(0, 0, rows(2, 37))
  expect edited.play(50).map(offset => offset - 74) == plain.play(50)
}

test "a glide whose snap point is taken away finds the nearest" {
  var track = track_at(0, rows(10, 100, :start))
  track.turn_at(0, 500)
  _ = track.advance(16_000)
  track.splice(3, 6, rows(1, 260, :start))
  offsets = track.play(16)
  expect offsets.is_sorted() and offsets.last() == 560
}

test "a glide that an edit leaves out of bounds comes back smoothly, however late that is" {
  var track = track_at(0)
  track.turn_at(0, 600)
  _ = track.advance(150_000)
  track.splice(7, 10, [])
  offsets = track.play(150)
  expect offsets.size > 8 and offsets.reversed().is_sorted() and offsets.last() == 400
}

type Return = let_go | bounce | toss_back | trim | trim_while_marked

// Makes a track that's stretched past one edge, and on its way back.
fn returning_track(items: [Item], cause: Return, outward: Int, pull: Int) -> Track {
  var track = track_at(outward * Int.max_value(), rows(1, pull) + items + rows(3) + rows(1, pull))
  match cause {
    :bounce => track.bounce(throw_of(outward * 3 * pull), 50_000)
    :let_go | :toss_back => {
      _ = track.drag(outward * 3 * pull, :past_edge)
      track.let_go(0)
      if cause == :toss_back { track.fling(throw_of(-outward * 3, 250_000)) }
    }
    :trim | :trim_while_marked => {
      track.follows_end = cause == :trim_while_marked
      index = if outward > 0 { track.count() - 1 } else { 0 }
      track.splice(index, index + 1, [])
      track.follows_end = false
    }
  }

  track
}

type Loss = remove | shrink | shrink_many | hide_viewport

// Takes content from near one edge, or hides it all for a moment.
fn Track.lose(edit self, loss: Loss, outward: Int, skipped: Int, count: Int) {
  near = min(skipped, @count())
  far = min(near + if loss == :shrink { 1 } else { count }, @count())
  (from, to) = if outward > 0 { (@count() - far, @count() - near) } else { (near, far) }
  smaller = List.filled_by(to - from, at => Item {
    size: @layout.content.size_of(from + at) / 4 * (count % 2),
    snap: @layout.content.snap_of(from + at),
  })

  match loss {
    :remove => @splice(from, to, [])
    :shrink => @splice(from, to, smaller)
    :shrink_many => @resize(from, smaller)
    :hide_viewport => {
      for viewport in [0, 300] { @set_viewport(viewport) }
    }
  }
}

test "a track that's returning to an edge rests there, whatever it loses on the way" (
  drawn: List<(u8, Snap)>,
  cause: Return,
  is_at_top: Bool,
  pull: u8,
  losses: List<(Loss, u8, u8, u8)>,
) {
  outward = if is_at_top { -1 } else { 1 }
  var track = returning_track(small_items(drawn), cause, outward, 20 + Int(pull)), ms = 50
  for (loss, frames, skipped, count) in losses.first_items(4) {
    for _ in 0..frames % 4 {
      ms += 16
      _ = track.advance(ms * 1000)
    }

    track.lose(loss, outward, skipped % 3, count % 9)
  }

  _ = track.play(ms)
  expect track.offset == if is_at_top { 0 } else { track.layout.max_offset() }
}

test "a removal never sends a track that's snapping past the row that it was bound for" (
  sizes: List<u8>,
  position: u16,
  first: u8,
  count: u8,
) {
  items = sizes.map(size => Item { size: 20 + Int(size), snap: :start }) + rows(9, 100, :start)
  var track = track_at(0, items)
  _ = track.drag(1 + Int(position) % (track.layout.max_offset() - 100), :within_bounds)
  track.let_go(0)
  _ = track.advance(16_000)
  row = track.layout.content.find_item(track.destination()) else panic("it's bound for a row")
  from = max(row - first % 3, 0)
  to = min(from + count % 9, track.count())
  track.splice(from, to, [])

  left_at = track.layout.nearest_resting_point(track.offset)
  bound_for = track.layout.content.start_of(if row < to { from } else { row - (to - from) })
  _ = track.play(16)
  expect min(left_at, bound_for) <= track.offset <= max(left_at, bound_for)
}
