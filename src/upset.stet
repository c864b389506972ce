// Works out what an edit does to a track: which offset holds the reader's place, whether the view
// has changed, and where any motion should now aim. It goes by the changes alone, so it can take
// many that were made at once.

import ./content { Change, Length, max_length }
import ./layout { Layout, Offset, Viewport, max_viewport }
import ./motion { Standing }
import ./signed { Distance, no_further }

pub type InterimOffset = Int where -max_viewport <= it <= 2 * max_length

// What an edit did to a track's view.
pub data Upset {
  old_offset: Offset,
  old_stretch: Int,
  offset: InterimOffset,
  // Whether it moved anything that showed.
  is_in_view: Bool = false,
  // Where the track stood toward its end. One that isn't marked counts as away from it.
  standing: Standing,
  // How far the track still has to go, if it's only easing back to where it can rest.
  way_back: Distance?,
}

// Says whether the mark sends the track on to its new end.
pub fn Upset.seeks_end(self) -> Bool { @standing != :away }

// Adds one change to the edit.
pub fn Upset.add_change(edit self, change: Change, viewport: Viewport) {
  if @shows(change, viewport) { @is_in_view = true }
  offset = @offset_after(change, viewport)

  // Content that's gone needn't be eased past, so the way back leads to the same content as before.
  if @way_back is some(way) and change.new_end < change.old_end and not @is_above_view(change) {
    stop = @offset + way
    moved = max(min(stop, change.new_end), stop + change.new_end - change.old_end)
    @way_back = no_further(moved - offset, way)
  }

  @offset = offset
}

// Adds a change of viewport, which may cut a stretch short but moves no content.
pub fn Upset.add_viewport(edit self, layout: Layout) {
  offset = layout.nearest_in_reach(@offset)
  if @way_back is some(way) { @way_back = no_further(@offset + way - offset, way) }
  @offset = offset
  @is_in_view = true
}

// Says whether a change is wholly before the first item that shows.
fn Upset.is_above_view(self, change: Change) -> Bool {
  change.old_end <= max(@offset, 0) and change.new_end < change.length
}

fn Upset.shows(self, change: Change, viewport: Viewport) -> Bool {
  change.new_end != change.old_end
    and change.start < @offset + viewport
    and not @is_above_view(change)
}

fn Upset.offset_after(self, change: Change, viewport: Viewport) -> InterimOffset {
  max_offset = max(change.length - viewport, 0)
  reach = max_offset + viewport
  shifted = (@offset + change.new_end - change.old_end).clamp(-viewport, reach)
  if @is_above_view(change) { return shifted }

  // The first visible item still starts where it did, or there never was one.
  top = max(@offset, 0)
  if top < change.new_end or change.old_end <= top { return min(@offset, reach) }

  // That item has left the view, so the next visible one holds the place.
  if change.old_end < @offset + viewport and change.new_end < change.length { return shifted }

  // Nothing that was in view is left, so show what comes next.
  min(change.new_end, max_offset)
}

// Returns where a motion that was bound for `stop` should go now, unless the mark sends it to the
// end. That's as far as it had left, less any content that the edit took from its way back.
pub fn Upset.aim(self, stop: Length) -> Int { @offset + (@way_back else (stop - @old_offset)) }

// Says whether `stop` is as far from the track now as `old_stop` was before the edit. If so, a
// motion can keep its curve, and the edit doesn't show in later frames either.
pub fn Upset.is_as_far(self, stop: Length, old_stop: Length) -> Bool {
  stop - @offset == old_stop - @old_offset
}

// An area at rest goes to a snap point only if its view has changed, so that nothing moves for an
// edit that the reader can't see.
pub fn Upset.needs_settling(self, layout: Layout) -> Bool {
  not layout.is_in_bounds(@offset)
    or (@is_in_view and layout.nearest_resting_point(@offset) != @offset)
}

// Says whether all of the edit has been added, which leaves the offset within the layout's reach.
pub spec fn Upset.is_complete(self, layout: Layout) -> Bool {
  @offset == layout.nearest_in_reach(@offset)
}
