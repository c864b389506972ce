// Content seen through a viewport. An offset is how far into the content the viewport starts.

import ./content { Change, Content, Length, max_length }

// This is far beyond any real screen, and keeps products of sizes inside an Int.
export const max_viewport = 1 << 24

pub type Viewport = Int where 0 <= it <= max_viewport
pub type Offset = Int where -max_viewport <= it <= max_length

pub data Layout { content: Content, viewport: Viewport }

pub fn Layout.max_offset(self) -> Length { max(@content.length() - @viewport, 0) }

// An area whose content fits its viewport doesn't scroll or bounce.
pub fn Layout.can_scroll(self) -> Bool { @max_offset() > 0 }

pub fn Layout.is_in_bounds(self, offset: Int) -> Bool { 0 <= offset <= @max_offset() }

pub fn Layout.nearest_in_bounds(self, offset: Int) -> Length { offset.clamp(0, @max_offset()) }

// An area can be stretched past either edge, but by no more than its viewport.
pub fn Layout.nearest_in_reach(self, offset: Int) -> Offset {
  offset.clamp(-@viewport, @max_offset() + @viewport)
}

// Says whether a change that has been made is wholly before the first item that shows at `offset`.
fn Layout.is_above_view(self, change: Change, offset: Offset) -> Bool {
  change.old_end <= max(offset, 0) and change.new_end < @content.length()
}

// Says whether a change that has been made moved anything that shows at `offset`.
pub fn Layout.is_in_view(self, change: Change, offset: Offset) -> Bool {
  change.new_end != change.old_end
    and change.start < offset + @viewport
    and not @is_above_view(change, offset)
}

// Returns the offset that holds the reader's place, after a change has been made.
pub fn Layout.offset_after(self, change: Change, offset: Offset) -> Offset {
  shifted = @nearest_in_reach(offset + change.new_end - change.old_end)
  if @is_above_view(change, offset) { return shifted }

  // The first visible item still starts where it did, or there never was one.
  top = max(offset, 0)
  if top < change.new_end or change.old_end <= top { return @nearest_in_reach(offset) }

  // That item has left the view, so the next visible one holds the place.
  if change.old_end < offset + @viewport and change.new_end < @content.length() { return shifted }

  // Nothing that was in view is left, so show what comes next.
  @nearest_in_bounds(change.new_end)
}

// Returns the offset that lines an item up with the viewport, or as near to that as the bounds
// allow.
fn Layout.snap_point(self, index: Int) -> Length? {
  require 0 <= index < @content.count()

  start = @content.start_of(index)
  end = @content.start_of(index + 1)
  match @content.snap_of(index) {
    :free => none
    :start => @nearest_in_bounds(start)
    :center => @nearest_in_bounds((start + end - @viewport) / 2)
    :end => @nearest_in_bounds(end - @viewport)
  }
}

// Says whether an item is lined up, going by where it is on the screen. An item that's too near an
// edge to get there counts once the area is at that edge.
spec fn Layout.is_lined_up(self, index: Int, offset: Int) -> Bool {
  before = @content.start_of(index) - offset
  after = offset + @viewport - @content.start_of(index + 1)
  error = match @content.snap_of(index) {
    :free => return false
    :start => before
    :center => (before - after).floor_div(2)
    :end => -after
  }

  error == 0 or (error < 0 and offset == 0) or (error > 0 and offset == @max_offset())
}

// Says whether a fling may end here: within bounds, and on a snap point if there are any.
pub spec fn Layout.is_resting_point(self, offset: Int) -> Bool {
  0 <= offset <= max(@content.length() - @viewport, 0)
    and ((every index in 0..@content.count() { @content.snap_of(index) == :free })
      or any index in 0..@content.count() { @is_lined_up(index, offset) })
}

// Returns the snap point in `low..=high` that's nearest to `goal`. A tie goes to the earlier item.
pub fn Layout.nearest_snap_point(self, goal: Length, low: Int, high: Int) -> Length? {
  claim if result is some(point) { low <= point <= high and @is_resting_point(point) }
  claim if result is some(point) {
    any index in 0..@content.count() { @snap_point(index) == point }
  }

  claim every index in 0..@content.count() {
    if @snap_point(index) is some(other) and low <= other <= high {
      result is some(point) and (point - goal).abs() <= (other - goal).abs()
    }
  }

  var nearest: Length? = none
  for index in 0..@content.count() {
    point = @snap_point(index) else continue
    if not low <= point <= high { continue }
    if nearest is some(best) and (best - goal).abs() <= (point - goal).abs() { continue }
    nearest = point
  }

  nearest
}

pub fn Layout.nearest_resting_point(self, offset: Int) -> Length {
  claim @is_resting_point(result)
  claim (result == offset) == @is_resting_point(offset)
  claim every other: Length {
    if @is_resting_point(other) { (result - offset).abs() <= (other - offset).abs() }
  }

  goal = @nearest_in_bounds(offset)
  @nearest_snap_point(goal, 0, max_length) else goal
}

spec fn Layout.shows_at_rest(self, pixel: Int, offset: Int) -> Bool {
  @is_resting_point(offset) and offset <= pixel < offset + @viewport
}

// All of an item that snaps can be read with the finger lifted.
pub proof fn snapping_item_can_be_read(layout: Layout, index: Int, pixel: Int) {
  require layout.viewport > 0
  require 0 <= index < layout.content.count(), layout.content.snap_of(index) != :free
  require layout.content.start_of(index) <= pixel < layout.content.start_of(index + 1)
  claim any offset: Int { layout.shows_at_rest(pixel, offset) }
}

// So can all of a list whose items only snap at their starts.
pub proof fn whole_list_can_be_read(layout: Layout, pixel: Int) {
  require layout.viewport > 0, 0 <= pixel < layout.content.length()
  require every index in 0..layout.content.count() {
    layout.content.snap_of(index) is :free | :start
  }

  claim any offset: Int { layout.shows_at_rest(pixel, offset) }
}
