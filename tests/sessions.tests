// Plays random sessions through the exports alone, and checks the rules against plain lists.

import random
import ../momentum { Axes, Scroller }
import ../src/content { Item, Snap }
import ../src/gesture { Lock, Touch }
import ../src/curve { longest_fling }
import ../src/lane { AreaId, Axis }
import ../src/trail { Point }
import ./plain { Finger, Grip, Run, Strip, find_strip, fling_distances, share }

data Area { id: AreaId, parent: AreaId? }

type Session {
  rng: random.Rng,
  may_snap: Bool,
  scroller: Scroller = Scroller.new(),
  // The areas that exist, in the order that they were added.
  areas: List<Area> = [],
  strips: List<Strip> = [],
  time: Int = 0,
  scale: Int = 100,
  // It's none when no finger is down.
  grip: Grip? = none,
  run: Run = Run {},
}

// There are so few ids that one is soon used again after its area is removed.
const id_count = 6

fn Session.new(seed: u64, may_snap: Bool = true) -> Session {
  var session = Session { rng: random.new(seed), may_snap }
  session.set_scale()
  for _ in 0..4 { session.add_area() }
  session
}

fn Session.has_area(self, id: AreaId) -> Bool { @areas.any(area => area.id == id) }

fn Session.any_area(edit self) -> AreaId { @areas[@rng.below(@areas.size)].id }

// Returns an area and those around it, from the inside out.
fn Session.path_of(self, id: AreaId) -> List<AreaId> {
  area = @areas.first_where(area => area.id == id) else panic("the area exists")
  if area.parent is some(parent) { [id] + @path_of(parent) } else { [id] }
}

fn Session.add_area(edit self) {
  unused = List.filled_by(id_count, id => u64(id)).filter(id => not @has_area(id))
  id = @rng.choice(unused) else return
  parent = if @areas.is_empty() or @rng.below(8) == 0 { none } else { some(@any_area()) }
  axes = [Axes.horizontal, :vertical, :both, :both][@rng.below(4)]
  others = @offsets()
  @scroller.add_area(id, parent, axes)
  @areas.push(Area { id, parent })
  may_snap = @may_snap and @rng.below(2) == 0
  for axis in Axis.all {
    if axes != :both and axes.name != axis.name { continue }
    @strips.push(Strip { area: id, axis, may_snap })
    @set_viewport(@strips.size - 1)
    for _ in 0..@rng.below(5) { @insert(@strips.size - 1) }
  }

  expect @offsets()[..others.size] == others
}

fn Session.remove_area(edit self) {
  id = @any_area()
  gone = @areas.map(area => area.id).filter(other => @path_of(other).has(id))
  var kept = List<Int>()
  for at, strip in @strips {
    if not gone.has(strip.area) { kept.push(@offset(at)) }
  }

  @scroller.remove_area(id)
  @areas.retain(area => not gone.has(area.id))
  @strips.retain(strip => not gone.has(strip.area))
  if gone.any(area => area == @run.owner) { @run.owner = none }
  if edit @grip is some(grip) {
    grip.held.retain(area => not gone.has(area))
    grip.path.retain(area => not gone.has(area))
  }

  expect @offsets() == kept
  for other in gone { expect @scroller.offset(other) fails :no_such_area }
  while @areas.size < 2 { @add_area() }
}

fn Session.change_areas(edit self) {
  if @rng.below(3) == 0 { @remove_area() } else { @add_area() }
}

fn Session.set_scale(edit self) {
  @scale = [50, 100, 175, 300][@rng.below(4)]
  @scroller.set_scale(@scale)
}

fn Session.offset(self, at: Int) -> Int {
  offset = @scroller.offset(@strips[at].area)
  if @strips[at].axis == :horizontal { offset.x } else { offset.y }
}

fn Session.offsets(self) -> List<Int> { List.filled_by(@strips.size, at => @offset(at)) }

fn Session.any_item(edit self, at: Int) -> Item {
  snap = if @strips[at].may_snap { Snap.all[@rng.below(4)] } else { Snap.free }
  Item { size: [0, 1, 37, 100, 100, 451][@rng.below(6)], snap }
}

fn Session.set_viewport(edit self, at: Int) {
  @strips[at].set_viewport([0, 150, 301, 301][@rng.below(4)])
  @scroller.set_viewport(@strips[at].area, @strips[at].axis, @strips[at].viewport)
}

fn Session.insert(edit self, at: Int) {
  before = copy @strips[at]
  offset = @offset(at)
  index = @rng.below(before.items.size + 1)
  items = List.filled_by(@rng.below(6), _ => @any_item(at))
  @scroller.insert_items(before.area, before.axis, index, items)
  @strips[at].items.replace_range(index, index, items)

  visible = before.first_visible(offset) else return
  moved_to = if index <= visible { visible + items.size } else { visible }
  expect @strips[at].start_of(moved_to) - @offset(at) == before.start_of(visible) - offset
}

fn Session.resize(edit self, at: Int) {
  before = copy @strips[at]
  offset = @offset(at)
  index = @rng.below(before.items.size + 1)
  items = List.filled_by(@rng.below(before.items.size - index + 1), _ => @any_item(at))
  @scroller.set_items(before.area, before.axis, index, items)
  @strips[at].items.replace_range(index, index + items.size, items)

  visible = before.first_visible(offset) else return
  pixel = before.start_of(visible) - offset
  if @strips[at].items[visible].size > max(-pixel, 0) {
    expect @strips[at].start_of(visible) - @offset(at) == pixel
  }
}

type Edit = set_viewport | jump | remove | set_item | resize | insert

fn Session.any_edit(edit self) -> Edit { Edit.all.get(@rng.below(7)) else :insert }

fn Session.edit_something(edit self) {
  at = @rng.below(@strips.size)
  @make_edit(at, @any_edit())
}

fn Session.make_edit(edit self, at: Int, kind: Edit) {
  Strip { area, axis, items, .. } = copy @strips[at]
  others = @offsets()
  old_stretch = @strips[at].past_edge(others[at])
  match kind {
    :set_viewport => @set_viewport(at)
    :jump => {
      @scroller.jump_to(area, axis, @rng.below(2000))
      @strips[at].position = others[at]  // A jump leaves no pull.
      @strips[at].goal = none
    }
    :remove if items.size > 0 => {
      index = @rng.below(items.size)
      count = @rng.below(items.size - index) + 1
      @scroller.remove_items(area, axis, index, count)
      @strips[at].items.remove_range(index, index + count)
    }
    :set_item if items.size > 0 => {
      index = @rng.below(items.size)
      @strips[at].items[index] = @any_item(at)
      @scroller.set_item(area, axis, index, @strips[at].items[index])
    }
    :resize => @resize(at)
    else => @insert(at)
  }

  @strips[at].follow_edit(others[at], old_stretch, @offset(at))
  @strips[at].deadline = max(@time, @run.time) + 200_000

  // If it's still on its way, the next frame that moves it sets this again.
  @strips[at].owes_snap = false
  for other, offset in @offsets() { expect other == at or offset == others[other] }
}

fn Session.mark(edit self, at: Int, follows_end: Bool) {
  before = @offsets()
  @scroller.set_follows_end(@strips[at].area, @strips[at].axis, follows_end)
  @strips[at].follows_end = follows_end
  expect @offsets() == before
}

fn Session.mark_something(edit self) {
  at = @rng.below(@strips.size)
  @mark(at, @rng.below(4) > 0)
}

// Says whether an area rests at its end if it's left alone, even by the flings of those inside it.
fn Session.would_rest_at_end(self, at: Int) -> Bool {
  var later = copy self
  later.scroller.touch_cancel(@time)
  for area in @areas {
    if area.parent == @strips[at].area { later.scroller.remove_area(area.id) }
  }

  _ = later.scroller.frame(@time)
  expect not later.scroller.frame(@time + longest_fling).needs_another
  later.offset(at) == @strips[at].limit()
}

// Makes an edit, and compares it with the same one on an area that isn't marked.
fn Session.edit_with_twin(edit self) {
  (at, kind) = (@rng.below(@strips.size), @any_edit())
  is_marked = @strips[at].follows_end
  must_follow = is_marked and kind != :jump and @would_rest_at_end(at)
  var twin = copy self
  twin.mark(at, false)
  twin.make_edit(at, kind)
  twin.mark(at, is_marked)

  @make_edit(at, kind)
  expect @offsets() == twin.offsets()
  expect if must_follow { @would_rest_at_end(at) } else { @scroller == twin.scroller }
}

fn Session.note_moves(edit self, before: [Int]) {
  for at, offset in @offsets() {
    if offset != before[at] { @strips[at].owes_snap = true }
  }
}

fn Session.is_held(self, at: Int) -> Bool {
  @grip is some(grip) and grip.held.has(@strips[at].area)
}

fn Session.expect_touch(self, touch: Touch) {
  grip = @grip else panic("a finger is down")
  expect touch == Touch { lock: grip.lock, owner: grip.owner(@strips), may_be_tap: grip.may_be_tap }
}

// Puts down another finger, anywhere, unless three are down already.
fn Session.press(edit self) {
  fingers = @grip?.fingers else []
  id = @rng.choice([1, 2, 3].filter(id => not fingers.any(finger => finger.id == id))) else return
  finger = Finger { id, point: Point { x: i32(@rng.below(999)), y: i32(@rng.below(999)) } }
  area = @any_area()
  before = @offsets()
  touch = @scroller.touch_down(id, area, @time, finger.point)
  if edit @grip is some(grip) {
    grip.fingers.push(finger)
    grip.may_be_tap = false
  } else {
    // Whether it caught anything moving can't be seen from outside.
    path = @path_of(area)
    @grip = Grip { fingers: [finger], held: path, path, may_be_tap: touch.may_be_tap }
  }

  for at, edit strip in @strips {
    strip.catch_at(before[at])
    strip.slack = strip.past_edge(before[at]).abs()
    if @grip?.held.has(strip.area) == true { strip.goal = none }
  }

  @expect_touch(touch)
  expect @offsets() == before
}

// Moves one of the fingers, by its place among them.
fn Session.slide(edit self, which: Int, x: Int, y: Int) {
  before = @offsets()
  edit grip = @grip else panic("a finger is down")
  Finger { id, point: from } = grip.fingers[which]
  point = Point { x: i32(from.x + x), y: i32(from.y + y) }
  grip.fingers[which].point = point
  step = if which == grip.fingers.size - 1 { (-x, -y) } else { (0, 0) }
  (across, down) = grip.steer(step, @scale, @strips)
  share(edit @strips, grip.chain(:horizontal, @strips), across)
  share(edit @strips, grip.chain(:vertical, @strips), down)

  @time += 10_000
  @expect_touch(@scroller.touch_move(id, @time, point))
  for at, offset in @offsets() {
    // Content only ever goes the finger's way, along the lock, and no further than the finger.
    axis = @strips[at].axis
    wanted = if axis == :horizontal { step.0 } else { step.1 }
    allowed = if @grip?.goes_along(axis) == true { wanted } else { 0 }
    expect min(allowed, 0) <= offset - before[at] <= max(allowed, 0)
    expect offset == if @is_held(at) { @strips[at].shown() } else { before[at] }
  }

  @note_moves(before)
}

fn Session.finger_count(self) -> Int { @grip?.fingers.size else 0 }

fn Session.swipe(edit self) {
  if @grip is none { @press() }
  which = max(@finger_count() - 1 - [0, 0, 1, 2][@rng.below(4)], 0)
  reach = [3, 20, 90][@rng.below(3)]
  (x, y) = (@rng.below(2 * reach + 1) - reach, @rng.below(2 * reach + 1) - reach)
  for _ in 0..@rng.below(8) { @slide(which, x, y) }
}

// Lifts any one finger.
fn Session.lift(edit self) {
  if @grip is none { return }
  before = @offsets()
  which = @rng.below(@finger_count())
  edit grip = @grip else return
  finger = grip.fingers.remove(which)
  @expect_touch(@scroller.touch_up(finger.id, @time))
  if @finger_count() == 0 { @grip = none }
  expect @offsets() == before
}

fn Session.end_gesture(edit self) {
  before = @offsets()
  if @rng.below(8) == 0 {
    @scroller.touch_cancel(@time)
    @grip = none
  }

  while @grip is not none { @lift() }
  expect @offsets() == before
}

fn Session.any_distance(edit self) -> Int {
  [0, 1, 10, 120, 120, 120, 700, 9000][@rng.below(8)] * [1, 1, -1][@rng.below(3)]
}

// Turns the wheel, and checks it against the plain rules. Those can't tell when a fling takes over
// an area whose glide has just ended, so there mustn't be one.
fn Session.turn(edit self) {
  before = @offsets()
  @time += [0, 0, 1000, 16_000, 250_000, 500_000, 500_001][@rng.below(7)]
  errors = [-30_000, -30_000, -30_000, -500_000, -500_001, 3_600_000_000]
  time = max(@time + (errors.get(@rng.below(16)) else 0), 0)
  axis = if @rng.below(5) == 0 { Axis.all[@rng.below(2)] } else { @run.axis }
  (area, distance) = (@any_area(), @any_distance())
  moved = if distance == 0 or @grip is not none {
    List<AreaId>()
  } else {
    @run.turn(edit @strips, before, @path_of(area), axis, time, distance)
  }

  expect @scroller.turn_wheel(area, axis, time, distance) == moved.first()
  expect @offsets() == before
}

// Turns the wheel, whatever else is going on.
fn Session.spin(edit self) {
  before = @offsets()
  (area, axis) = (@any_area(), Axis.all[@rng.below(2)])
  if @scroller.turn_wheel(area, axis, @time, @any_distance()) is some(taker) {
    expect @grip is none and @path_of(area).has(taker)
  }

  expect @offsets() == before
}

// Returns whether another frame is needed.
fn Session.frame(edit self, step: Int) -> Bool {
  before = @offsets()
  @time += step
  frame = @scroller.frame(@time)
  @note_moves(before)
  for at, offset in @offsets() { expect offset == before[at] or not @is_held(at) }

  // An area whose content fits only ever eases back to its start.
  for at, offset in @offsets() {
    expect @strips[at].limit() > 0 or min(before[at], 0) <= offset <= max(before[at], 0)
  }

  // A glide goes straight to its goal, and gets there in time.
  for at, offset in @offsets() {
    goal = @strips[at].goal else continue
    expect min(before[at], goal) <= offset <= max(before[at], goal)
    expect offset == goal or (frame.needs_another and @time < @strips[at].deadline)
    @strips[at].aim(goal, offset)
  }

  expect frame.offsets == @areas.map(area => @scroller.offset(area.id))
  for shown in frame.offsets {
    expect shown.x == 0 or find_strip(@strips, shown.area, :horizontal) is not none
    expect shown.y == 0 or find_strip(@strips, shown.area, :vertical) is not none
  }

  frame.needs_another
}

fn Session.come_to_rest(edit self) {
  @end_gesture()
  @time = max(@time, @run.time)
  deadline = @time + longest_fling
  while @frame(50_000) { expect @time < deadline }

  resting = @offsets()
  expect not @frame(1_000_000) and @offsets() == resting
  for at, strip in @strips {
    expect 0 <= resting[at] <= strip.limit()
    expect not strip.owes_snap or strip.nearest_rest(resting[at]) == resting[at]
  }
}

test "the rules hold through touches, turns, frames and edits in any order" (seed: u64) {
  var session = Session.new(seed)
  for _ in 0..100 {
    match session.rng.below(20) {
      0..=3 => session.swipe()
      4 => session.press()
      5 | 6 => session.lift()
      7 => session.end_gesture()
      8..=10 => session.edit_with_twin()
      11 | 12 => {
        _ = session.frame([0, 16_000, 200_000][session.rng.below(3)])
      }
      13 => session.change_areas()
      14 if session.rng.below(3) == 0 => session.set_scale()
      16 | 17 => session.spin()
      18 | 19 => session.mark_something()
      else => session.come_to_rest()
    }
  }

  session.come_to_rest()
}

test "each turn moves the goals that the plain rules do, and the frames take them there" (
  seed: u64,
  may_snap: Bool,
) {
  var session = Session.new(seed, may_snap)
  for _ in 0..90 {
    match session.rng.below(16) {
      0..=7 => session.turn()
      8..=11 => {
        _ = session.frame([0, 16_000, 16_000, 200_000][session.rng.below(4)])
      }
      12 | 13 => session.edit_something()
      14 => session.change_areas()
      else => {
        session.swipe()
        session.turn()
        session.scroller.touch_cancel(session.time)
        session.grip = none
      }
    }
  }

  session.come_to_rest()
}

test "where the wheel leaves things doesn't depend on the frame rate" (seed: u64, may_snap: Bool) {
  var smooth = Session.new(seed, may_snap)
  smooth.come_to_rest()
  var choppy = copy smooth
  for _ in 0..30 {
    smooth.turn()
    choppy.turn()
    _ = smooth.frame(8000)
    choppy.time += 8000
  }

  // The last turn may have been stamped ahead of the clock.
  wait = max(smooth.run.time - smooth.time, 0) + 200_000
  expect not smooth.frame(wait) and not choppy.frame(wait)
  expect smooth.offsets() == choppy.offsets()
}

test "a locked gesture moves nothing the other way, up to its last frame" (seed: u64) {
  var session = Session.new(seed)
  for _ in 0..8 {
    session.edit_something()
    session.come_to_rest()
    before = session.offsets()
    for _ in 0..3 {
      session.swipe()
      if session.rng.below(3) == 0 { session.press() }
      _ = session.frame(8000)
    }

    lock = session.grip?.lock
    session.come_to_rest()
    for at, offset in session.offsets() {
      is_locked_out = lock
        == if session.strips[at].axis == :horizontal { :vertical } else { :horizontal }
      if is_locked_out or lock == :undecided { expect offset == before[at] }
    }
  }
}

test "where a fling rests doesn't depend on the frame rate" (seed: u64) {
  var smooth = Session.new(seed)
  for _ in 0..8 {
    smooth.come_to_rest()
    smooth.swipe()
    smooth.end_gesture()
    var choppy = copy smooth
    while smooth.frame(16_000) {}
    while choppy.frame(700_000) {}
    expect smooth.offsets() == choppy.offsets()
  }
}

test "with nothing to snap to, a fling ends where a drag of its distance would" (seed: u64) {
  var session = Session.new(seed, may_snap: false)
  for _ in 0..8 {
    session.edit_something()
    session.set_scale()
    session.come_to_rest()
    session.press()
    expect session.grip?.may_be_tap == true

    // Each move takes 10 ms.
    reach = [3, 20, 120][session.rng.below(3)]
    (x, y) = (session.rng.below(2 * reach + 1) - reach, session.rng.below(2 * reach + 1) - reach)
    for _ in 0..2 + session.rng.below(9) { session.slide(0, x, y) }

    grip = copy session.grip else panic("a finger is down")
    (across, down) = fling_distances(
      if grip.goes_along(:horizontal) { -100 * x } else { 0 },
      if grip.goes_along(:vertical) { -100 * y } else { 0 },
      session.scale,
    )

    var expected = copy session.strips
    share(edit expected, grip.chain(:horizontal, expected), across)
    share(edit expected, grip.chain(:vertical, expected), down)
    session.lift()
    session.come_to_rest()
    expect session.offsets() == expected.map(strip => strip.position.clamp(0, strip.limit()))
  }
}

test "the rules hold when viewports grow to fit their content during a fling" (seed: u64) {
  var session = Session.new(seed)
  for _ in 0..4 {
    session.swipe()
    session.end_gesture()
    for _ in 0..session.rng.below(6) { _ = session.frame(30_000) }

    var grown = copy session
    for edit strip in grown.strips {
      if session.rng.below(3) == 0 { continue }
      strip.viewport = strip.start_of(strip.items.size)
      strip.owes_snap = false
      grown.scroller.set_viewport(strip.area, strip.axis, strip.viewport)
    }

    grown.come_to_rest()
  }
}

test "an area that's let go without a fling rests on the nearest snap point" (seed: u64) {
  var session = Session.new(seed)
  for _ in 0..8 {
    session.edit_something()
    session.come_to_rest()
    before = session.offsets()
    session.swipe()
    dragged = session.offsets()
    _ = session.frame(100_000)
    session.come_to_rest()
    for at, strip in session.strips {
      if dragged[at] != before[at] { expect session.offset(at) == strip.nearest_rest(dragged[at]) }
    }
  }
}

test "marked areas at their ends stay there, and the others don't notice, whatever changes" (
  seed: u64,
) {
  var marked = Session.new(seed)
  for at, strip in copy marked.strips {
    offset = marked.rng.below(2) * strip.limit()
    marked.scroller.jump_to(strip.area, strip.axis, offset)
  }

  marked.come_to_rest()
  var plain = copy marked
  is_chat = List.filled_by(marked.strips.size, at => marked.would_rest_at_end(at) and at % 3 > 0)
  for at, follows_end in is_chat { marked.mark(at, follows_end) }
  for _ in 0..40 {
    (at, kind) = (marked.rng.below(marked.strips.size), marked.any_edit())
    plain.rng = marked.rng
    if kind != :jump {
      marked.make_edit(at, kind)
      plain.make_edit(at, kind)
    }

    if marked.rng.below(2) == 0 { continue }
    before = marked.offsets()
    step = [0, 16_000, 16_000, 200_000][marked.rng.below(4)]
    _ = marked.frame(step)
    _ = plain.frame(step)
    for other, offset in marked.offsets() {
      end = marked.strips[other].limit()
      if is_chat[other] {
        expect min(before[other], end) <= offset <= max(before[other], end)
      } else {
        expect offset == plain.offset(other)
      }
    }
  }

  _ = marked.frame(0)
  _ = marked.frame(200_000)
  for at, strip in marked.strips { expect not is_chat[at] or marked.offset(at) == strip.limit() }
}
