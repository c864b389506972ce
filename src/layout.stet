// Content seen through a viewport. An offset is how far into the content the viewport starts.

import ./content { Change, Content, Length, max_length }

// This is far beyond any real screen, and keeps products of sizes inside an Int.
export const max_viewport = 1 << 24

pub type Viewport = Int where 0 <= it <= max_viewport
pub type Offset = Int where -max_viewport <= it <= max_length

pub data Layout { content: Content, viewport: Viewport }

pub fn Layout.max_offset(self) -> Length { max(@content.length() - @viewport, 0) }

pub fn Layout.is_in_bounds(self, offset: Int) -> Bool { 0 <= offset <= @max_offset() }

pub fn Layout.nearest_in_bounds(self, offset: Int) -> Length { offset.clamp(0, @max_offset()) }

// An area can be stretched past either edge, but by no more than its viewport.
pub fn Layout.nearest_in_reach(self, offset: Int) -> Offset {
  offset.clamp(-@viewport, @max_offset() + @viewport)
}

// Returns the offset that holds the reader's place. The layout has already been changed.
pub fn Layout.offset_after(self, change: Change, offset: Offset) -> Offset {
  top = max(offset, 0)
  is_followed_in_view = change.old_end < offset + @viewport and change.new_end < @content.length()
  if change.old_end <= top and change.new_end < @content.length() {
    // The change is above the first visible item.
    @nearest_in_reach(offset + change.new_end - change.old_end)
  } else if top < change.new_end or change.old_end <= top {
    // The first visible item still starts where it did.
    @nearest_in_reach(offset)
  } else if is_followed_in_view {
    // That item has left the view, so the next one holds the place.
    @nearest_in_reach(offset + change.new_end - change.old_end)
  } else {
    // Nothing that was in view is left, so show what comes next.
    @nearest_in_bounds(change.new_end)
  }
}
