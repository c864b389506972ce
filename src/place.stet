// Holds the reader's place through changes to the content. It goes by the changes alone, so it can
// follow many that were made at once.

import ./content { Change, max_length }
import ./layout { Viewport, max_viewport }

pub type InterimOffset = Int where -max_viewport <= it <= 2 * max_length

pub data Place {
  offset: InterimOffset,
  viewport: Viewport,
  // Whether any change so far has moved something that showed.
  has_seen_change: Bool = false,
}

pub fn Place.follow(edit self, change: Change) {
  if @is_in_view(change) { @has_seen_change = true }
  @offset = @offset_after(change)
}

// Says whether a change is wholly before the first item that shows.
fn Place.is_above_view(self, change: Change) -> Bool {
  change.old_end <= max(@offset, 0) and change.new_end < change.length
}

fn Place.is_in_view(self, change: Change) -> Bool {
  change.new_end != change.old_end
    and change.start < @offset + @viewport
    and not @is_above_view(change)
}

fn Place.offset_after(self, change: Change) -> InterimOffset {
  max_offset = max(change.length - @viewport, 0)
  reach = max_offset + @viewport
  shifted = (@offset + change.new_end - change.old_end).clamp(-@viewport, reach)
  if @is_above_view(change) { return shifted }

  // The first visible item still starts where it did, or there never was one.
  top = max(@offset, 0)
  if top < change.new_end or change.old_end <= top { return min(@offset, reach) }

  // That item has left the view, so the next visible one holds the place.
  if change.old_end < @offset + @viewport and change.new_end < change.length { return shifted }

  // Nothing that was in view is left, so show what comes next.
  min(change.new_end, max_offset)
}
