// Content seen through a viewport. An offset is how far into the content the viewport starts.

import ./content { Content, Length, max_length }

// This is far beyond any real screen, and keeps products of sizes inside an Int.
export const max_viewport = 1 << 24

pub type Viewport = Int where 0 <= it <= max_viewport
pub type Offset = Int where -max_viewport <= it <= max_length

pub data Layout { content: Content, viewport: Viewport }

pub fn Layout.max_offset(self) -> Length { max(@content.length() - @viewport, 0) }

// An area whose content fits its viewport doesn't scroll or bounce.
pub fn Layout.can_scroll(self) -> Bool { @max_offset() > 0 }

pub fn Layout.is_in_bounds(self, offset: Int) -> Bool { 0 <= offset <= @max_offset() }

pub fn Layout.nearest_in_bounds(self, offset: Int) -> Length { offset.clamp(0, @max_offset()) }

// Returns how far out of bounds an offset is. That's below zero before the content's start.
pub fn Layout.stretch_at(self, offset: Int) -> Int { offset - @nearest_in_bounds(offset) }

// An area can be stretched past either edge, but by no more than its viewport.
pub fn Layout.nearest_in_reach(self, offset: Int) -> Offset {
  offset.clamp(-@viewport, @max_offset() + @viewport)
}

// Returns the offset that lines an item up with the viewport, or as near to that as the bounds
// allow.
fn Layout.snap_point(self, index: Int) -> Length? {
  require 0 <= index < @content.count()

  start = @content.start_of(index)
  end = @content.start_of(index + 1)
  match @content.snap_of(index) {
    :free => none
    :start => @nearest_in_bounds(start)
    :center => @nearest_in_bounds((start + end - @viewport) / 2)
    :end => @nearest_in_bounds(end - @viewport)
  }
}

// Says whether an item is lined up, going by where it is on the screen.
spec fn Layout.is_lined_up(self, index: Int, offset: Int) -> Bool {
  before = @content.start_of(index) - offset
  after = offset + @viewport - @content.start_of(index + 1)
  match @content.snap_of(index) {
    :free => false
    :start => before == 0
    :center => 0 <= before - after <= 1
    :end => after == 0
  }
}

// Says whether one section fills the viewport. Each item that snaps starts a new section.
spec fn Layout.is_in_one_section(self, offset: Int) -> Bool {
  every index in 0..@content.count() {
    @content.snap_of(index) == :free or not offset < @content.start_of(index) < offset + @viewport
  }
}

// Says whether a fling may end here: within bounds, and on a snap point if there are any. If
// nothing snaps, the content is all one section.
pub spec fn Layout.is_resting_point(self, offset: Int) -> Bool {
  last = max(@content.length() - @viewport, 0)
  0 <= offset <= last
    and (offset == 0
      or offset == last
      or @is_in_one_section(offset)
      or any index in 0..@content.count() { @is_lined_up(index, offset) })
}

pub spec fn Layout.is_free(self) -> Bool {
  every index in 0..@content.count() { @content.snap_of(index) == :free }
}

// The resting points on either side of a goal, with no other between them.
pub data Neighbors { goal: Length, before: Length, after: Length } where before <= goal <= after

// A tie goes to the smaller offset.
pub fn Neighbors.nearest(self) -> Length {
  if @goal - @before <= @after - @goal { @before } else { @after }
}

// Takes account of the resting points `first..=last`, if there are any.
fn Neighbors.narrow(edit self, first: Length, last: Int) {
  if first > last { return }
  point = @goal.clamp(first, last)
  if @before < point <= @goal { @before = point }
  if @goal <= point < @after { @after = point }
}

spec fn Neighbors.excludes(self, offset: Int) -> Bool { not @before < offset < @after }

// Returns the resting points around `offset`, or around the nearest edge if it's out of bounds.
pub fn Layout.neighbors_of(self, offset: Int) -> Neighbors {
  claim result.goal == @nearest_in_bounds(offset)
  claim @is_resting_point(result.before) and @is_resting_point(result.after)
  claim every other: Length {
    if @is_resting_point(other) { result.excludes(other) }
  }

  // There's a resting point in any two viewports, so the items before those don't matter.
  goal = @nearest_in_bounds(offset)
  reach = @viewport + 1
  proof resting_point_is_near(self, max(goal - reach, 0))
  first = if goal < 2 * reach { none } else { @content.find_item(goal - 2 * reach) }
  @neighbors_from(first else 0, goal)
}

// The same, but it may miss resting points up to the start of the item `first`.
fn Layout.neighbors_from(self, first: Size, goal: Length) -> Neighbors {
  require first <= @content.count(), goal <= @max_offset()
  claim result.goal == goal
  claim @is_resting_point(result.before) and @is_resting_point(result.after)
  claim every other: Length {
    if other > @content.start_of(first) and @is_resting_point(other) { result.excludes(other) }
  }

  var found = Neighbors { goal, before: 0, after: @max_offset() }
  var section_start = @content.start_of(first)
  for index in first..@content.count() {
    invariant @is_resting_point(found.before) and @is_resting_point(found.after)
    invariant every done in 0..index {
      @content.snap_of(done) == :free or @content.start_of(done) <= section_start
    }

    invariant every done in first..index {
      if @snap_point(done) is some(other) { found.excludes(other) }
    }

    invariant every other in @content.start_of(first)..section_start {
      if @is_in_one_section(other) { found.excludes(other) }
    }

    start = @content.start_of(index)
    found.narrow(section_start, start - @viewport)

    // No item snaps more than a viewport before its start, so the rest are all too far on.
    if start - @viewport >= found.after { return found }
    point = @snap_point(index) else continue
    found.narrow(point, point)
    section_start = start
  }

  found.narrow(section_start, @content.length() - @viewport)
  found
}

// Either one section fills the viewport, or an item that snaps starts in view.
proof fn resting_point_is_near(layout: Layout, offset: Int) {
  require layout.is_in_bounds(offset)
  claim any point: Length {
    layout.is_resting_point(point) and (point - offset).abs() <= layout.viewport
  }

  prove layout.is_resting_point(offset) or any index in 0..layout.content.count() {
    start = layout.content.start_of(index)
    offset < start < offset + layout.viewport
      and if layout.content.size_of(index) >= layout.viewport {
        layout.is_resting_point(start)
      } else {
        layout.snap_point(index) is some(point)
          and layout.is_resting_point(point)
          and (point - offset).abs() <= layout.viewport
      }
  }
}

pub fn Layout.nearest_resting_point(self, offset: Int) -> Length {
  claim @is_resting_point(result)
  claim (result == offset) == @is_resting_point(offset)
  claim every other: Length {
    if @is_resting_point(other) { not is_nearer(other, result, offset) }
  }

  @neighbors_of(offset).nearest()
}

// Says whether `point` is nearer to `goal` than `rival` is, or as near and smaller.
pub spec fn is_nearer(point: Int, rival: Int, goal: Int) -> Bool {
  lead = (rival - goal).abs() - (point - goal).abs()
  lead > 0 or (lead == 0 and point < rival)
}

pub spec fn Layout.shows_at_rest(self, pixel: Int, offset: Int) -> Bool {
  @is_resting_point(offset) and offset <= pixel < offset + @viewport
}

// All of an item that snaps can be read with the finger lifted.
pub proof fn snapping_item_can_be_read(layout: Layout, index: Int, pixel: Int) {
  require layout.viewport > 0
  require 0 <= index < layout.content.count(), layout.content.snap_of(index) != :free
  require layout.content.start_of(index) <= pixel < layout.content.start_of(index + 1)
  claim any offset: Int { layout.shows_at_rest(pixel, offset) }

  // A tall item shows the pixel as it fills the viewport, and a short one when it's lined up.
  last = layout.content.start_of(index + 1) - layout.viewport
  if last >= layout.content.start_of(index) {
    prove layout.shows_at_rest(pixel, min(pixel, last))
  } else {
    prove layout.snap_point(index) is some(point) and layout.shows_at_rest(pixel, point)
  }
}

// So can all of a list whose items only snap at their starts.
pub proof fn whole_list_can_be_read(layout: Layout, pixel: Int) {
  require layout.viewport > 0, 0 <= pixel < layout.content.length()
  require every index in 0..layout.content.count() {
    layout.content.snap_of(index) is :free | :start
  }

  claim any offset: Int { layout.shows_at_rest(pixel, offset) }

  // Either the area can rest with the pixel last in view, or a section starts in that view.
  first = max(pixel + 1 - layout.viewport, 0)
  prove layout.shows_at_rest(pixel, first) or any index in 0..layout.content.count() {
    layout.shows_at_rest(pixel, min(layout.content.start_of(index), layout.max_offset()))
  }
}
