// The rules of NOTES.md, written slowly and plainly for the random sessions to check against. They
// share only types with the library.

import ../src/content { Item }
import ../src/gesture { Lock }
import ../src/lane { AreaId, Axis }
import ../src/trail { Point }

// What the toolkit knows of one area along one axis.
pub data Strip {
  area: AreaId,
  axis: Axis,
  may_snap: Bool,
  viewport: Int = 0,
  items: List<Item> = [],
  // Where the finger has put the content, before any resistance at an edge.
  position: Int = 0,
  // How much of the stretch a finger landed on or an edit left, and a drag hasn't yet undone.
  slack: Int = 0,
  // Whether a drag or a frame has moved it, with no jump since, or an edit after it stopped.
  owes_snap: Bool = false,
  // Where the wheel is still taking it, and the time by which it has to be there.
  goal: Int? = none,
  deadline: Int = 0,
  follows_end: Bool = false,
}

pub fn Strip.start_of(self, index: Int) -> Int { @items[..index].sum(item => item.size) }

pub fn Strip.limit(self) -> Int { max(@start_of(@items.size) - @viewport, 0) }

// Returns where the area can rest, as the first and last offsets of each run.
fn Strip.resting_places(self) -> List<(Int, Int)> {
  var places: List<(Int, Int)> = [(0, 0), (@limit(), @limit())]
  for index, item in @items {
    spare = item.size - @viewport
    inset = match item.snap {
      :free => continue
      :start => 0
      :center => spare.floor_div(2)
      :end => spare
    }

    point = (@start_of(index) + inset).clamp(0, @limit())
    places.push((point, point))
  }

  var start = 0
  for size in @section_sizes() {
    if size >= @viewport { places.push((start, start + size - @viewport)) }
    start += size
  }

  places
}

fn Strip.section_sizes(self) -> List<Int> {
  var sizes: List<Int> = [0]
  for item in @items {
    if item.snap != :free { sizes.push(0) }
    sizes[sizes.size - 1] += item.size
  }

  sizes
}

pub fn Strip.nearest_rest(self, offset: Int) -> Int {
  points = @resting_places().map(((first, last)) => offset.clamp(first, last))
  points.min_by(point => ((point - offset).abs(), point)) else panic("an area has ends")
}

pub fn Strip.first_visible(self, offset: Int) -> Int? {
  for index in 0..@items.size {
    top = max(@start_of(index), offset)
    if top < min(@start_of(index + 1), offset + @viewport) { return index }
  }

  none
}

// Returns the offset that its position gives, once the edge has resisted.
pub fn Strip.shown(self) -> Int {
  edge = @position.clamp(0, @limit())
  pull = @position - edge
  edge + (@viewport + 1) * pull / (pull.abs() + 2 * (@viewport + 1))
}

// Gives it the least pull that shows `offset`.
pub fn Strip.catch_at(edit self, offset: Int) {
  edge = offset.clamp(0, @limit())
  @position = edge + (offset - edge).sign() * @least_pull((offset - edge).abs())
}

// The pull that stands for its slack depends on the viewport, and isn't the finger's to keep.
pub fn Strip.set_viewport(edit self, viewport: Int) {
  way = @past_edge(@position).sign()
  @position -= way * @least_pull(@slack)
  @viewport = viewport
  @position += way * @least_pull(min(@slack, viewport))
}

// Takes an edit that has moved it from `old_offset` to `offset`.
pub fn Strip.follow_edit(edit self, old_offset: Int, old_stretch: Int, offset: Int) {
  if @goal is some(goal) { @aim(@nearest_rest(offset + goal - old_offset), offset) }

  // A finger keeps its pull if that still gives the right stretch.
  @position += offset - old_offset
  if @shown() != offset { @catch_at(offset) }

  stretch = @past_edge(offset)
  is_further_out = stretch > max(old_stretch, 0) or stretch < min(old_stretch, 0)
  if is_further_out or stretch.abs() < @slack {
    @catch_at(offset)
    @slack = stretch.abs()
  }
}

fn Strip.least_pull(self, stretch: Int) -> Int {
  (2 * (@viewport + 1) * stretch).ceil_div(@viewport + 1 - stretch)
}

pub fn Strip.past_edge(self, offset: Int) -> Int { offset - offset.clamp(0, @limit()) }

// Takes one pixel of a drag. Going back through slack shows the whole pixel.
fn Strip.nudge(edit self, way: Int) {
  if @slack > 0 and @past_edge(@position) == -way * @least_pull(@slack) {
    @catch_at(@shown() + way)
    @slack -= 1
  } else {
    @position += way
  }
}

fn Strip.can_drag(self) -> Bool { @limit() > 0 or @slack > 0 }

fn Strip.has_room(self, direction: Int) -> Bool {
  @can_drag() and if direction > 0 { @position < @limit() } else { @position > 0 }
}

pub fn Strip.aim(edit self, goal: Int, offset: Int) {
  @goal = if goal == offset { none } else { goal }
}

// Returns the furthest snap point ahead of `from` that's within the distance.
fn Strip.furthest_within(self, from: Int, distance: Int) -> Int? {
  points = @resting_places().map(((first, last)) => (from + distance).clamp(first, last))
  ahead = points.filter(point => 0 < (point - from) * distance.sign() <= distance.abs())
  ahead.max_by(point => (point - from).abs())
}

fn Strip.next_ahead(self, from: Int, way: Int) -> Int? {
  points = @resting_places().map(((first, last)) => (from + way).clamp(first, last))
  points.filter(point => (point - from) * way > 0).min_by(point => (point - from).abs())
}

// The wheel's last turn.
pub data Run { time: Int = 0, axis: Axis = :vertical, owner: AreaId? = none }

// Takes a turn over the first area of `path`, and returns the areas whose goals it moves.
pub fn Run.turn(
  edit self,
  edit strips: List<Strip>,
  offsets: [Int],
  path: [AreaId],
  axis: Axis,
  time: Int,
  distance: Int,
) -> List<AreaId> {
  is_wild = @time - time > 500_000
  now = if is_wild { time } else { max(time, @time) }
  if is_wild {
    @owner = none
    for edit strip in strips { strip.deadline = min(strip.deadline, now + 200_000) }
  }

  goes_on = axis == @axis and now - @time <= 500_000 and path.any(area => area == @owner)
  var offered = copy path, left = distance, moved = List<AreaId>()
  while goes_on and offered.first() != @owner { offered.remove(0) }
  for area in offered {
    at = find_strip(strips, area, axis) else continue
    edit strip = strips[at]
    from = strip.goal else offsets[at].clamp(0, strip.limit())
    next = if moved.is_empty() { strip.next_ahead(from, left.sign()) } else { none }
    if (strip.furthest_within(from, left) else next) is some(goal) {
      strip.aim(goal, offsets[at])
      strip.deadline = now + 200_000
      moved.push(area)
    }

    left = strip.past_edge(from + left)
  }

  self = Run { time: now, axis, owner: moved.last() else if goes_on { @owner } else { none } }
  moved
}

pub fn find_strip(strips: [Strip], area: AreaId, axis: Axis) -> Int? {
  strips.find_where(strip => strip.area == area and strip.axis == axis)
}

fn scrolls(strips: [Strip], area: AreaId, axis: Axis) -> Bool {
  find_strip(strips, area, axis) is some(at) and strips[at].limit() > 0
}

fn drags(strips: [Strip], area: AreaId, axis: Axis) -> Bool {
  find_strip(strips, area, axis) is some(at) and strips[at].can_drag()
}

pub data Finger { id: Int, point: Point }

// A gesture. Its last finger leads, and its path starts at the owner once it's locked.
pub data Grip {
  fingers: List<Finger>,
  // The area that was first touched, and those around it.
  held: List<AreaId>,
  path: List<AreaId>,
  may_be_tap: Bool,
  lock: Lock = :undecided,
  travel: (Int, Int) = (0, 0),
}

pub fn Grip.goes_along(self, axis: Axis) -> Bool { @lock == :both or @lock.name == axis.name }

pub fn Grip.owner(self, strips: [Strip]) -> AreaId? {
  @path.first_where(area => Axis.all.any(axis => @goes_along(axis) and scrolls(strips, area, axis)))
}

// Returns the places in `strips` of those that the gesture may move along an axis, innermost first.
pub fn Grip.chain(self, axis: Axis, strips: [Strip]) -> List<Int> {
  if not @goes_along(axis) { return [] }
  @path.filter_map(area => find_strip(strips, area, axis).map(at => Int(at)))
}

// Hands out a drag a pixel at a time.
pub fn share(edit strips: List<Strip>, chain: [Int], amount: Int) {
  way = amount.sign()
  for _ in 0..amount.abs() {
    stretched = chain.first_where(at => {
      if way > 0 { strips[at].position < 0 } else { strips[at].position > strips[at].limit() }
    })

    with_room = chain.first_where(at => strips[at].has_room(way))
    outermost = chain.last_where(at => strips[at].limit() > 0)
    taker = stretched else with_room else outermost else return
    strips[taker].nudge(way)
  }
}

// Takes the leading finger's movement as a change of offset, and returns how much of it scrolls.
pub fn Grip.steer(edit self, step: (Int, Int), scale: Int, strips: [Strip]) -> (Int, Int) {
  if @lock != :undecided { return step }
  slop = 8 * scale / 100
  (x, y) = (@travel.0.clamp(-slop, slop) + step.0, @travel.1.clamp(-slop, slop) + step.1)
  @travel = (x, y)
  if max(x.abs(), y.abs()) <= slop { return (0, 0) }

  @may_be_tap = false
  @lock = @choose_lock(strips)
  owner = match @lock {
    :horizontal => @choose_owner(:horizontal, x, strips)
    :vertical => @choose_owner(:vertical, y, strips)
    else => @innermost_to_drag(strips)
  }

  while not @path.is_empty() and @path.first() != owner { @path.remove(0) }
  (x.sign() * max(x.abs() - slop, 0), y.sign() * max(y.abs() - slop, 0))
}

fn Grip.choose_lock(self, strips: [Strip]) -> Lock {
  (x, y) = (@travel.0.abs(), @travel.1.abs())
  furthest: Lock = if x > y { :horizontal } else { :vertical }
  if x >= 2 * y or y >= 2 * x { return furthest }

  across = @path.find_where(area => drags(strips, area, :horizontal))
  down = @path.find_where(area => drags(strips, area, :vertical))
  match (across, down) {
    (some(a), some(b)) if a == b => :both
    (some(_), none) => :horizontal
    (none, some(_)) => :vertical
    else => furthest
  }
}

fn Grip.choose_owner(self, axis: Axis, direction: Int, strips: [Strip]) -> AreaId? {
  for area in @path {
    if find_strip(strips, area, axis) is some(at) and strips[at].has_room(direction) { return area }
  }

  @innermost_to_drag(strips)
}

fn Grip.innermost_to_drag(self, strips: [Strip]) -> AreaId? {
  @path.first_where(area => Axis.all.any(axis => @goes_along(axis) and drags(strips, area, axis)))
}

// Returns how far a fling goes along each axis, for a speed in pixels a second. At 1,000 points a
// second it lasts a second, and its mean speed is a third of its first.
pub fn fling_distances(x: Int, y: Int, scale: Int) -> (Int, Int) {
  speed = F64(x * x + y * y).sqrt() * 100.0 / F64(scale)
  if speed < 50.0 { return (0, 0) }
  first_speed = min(speed, 8000.0)
  points = first_speed / 3.0 * (first_speed / 1000.0).sqrt()
  (to_pixels(points * F64(x) / speed), to_pixels(points * F64(y) / speed))
}

fn to_pixels(distance: F64) -> Int { distance.round().to_int() else panic("a fling is short") }
