// The resistance past an area's edge. A *position* is where the content would be if there were
// none.

import ./content { max_length }
import ./layout { Layout, Offset, Viewport }

// This is enough pull to stretch the largest viewport as far as it goes.
pub const max_pull = 1 << 50

pub const max_position = max_length + max_pull

pub type Position = Int where -max_position <= it <= max_position

// Content follows the finger at half speed at first, and then ever more slowly, so that it never
// moves by more than the viewport.
fn stretch_for(pull: Int, viewport: Viewport) -> Int {
  require 0 <= pull <= 2 * max_position
  claim 0 <= result <= viewport

  limit = viewport + 1
  Int(i128(limit) * pull / (pull + 2 * limit))
}

// Returns the least pull that gives this stretch.
fn pull_for(stretch: Int, viewport: Viewport) -> Int {
  require 0 <= stretch <= viewport
  claim 0 <= result <= max_pull
  claim stretch_for(result, viewport) == stretch

  limit = viewport + 1
  (2 * limit * stretch).ceil_div(limit - stretch)
}

pub fn offset_at(layout: Layout, position: Position) -> Offset {
  claim result == layout.nearest_in_reach(result)
  claim if layout.is_in_bounds(position) { result == position }

  edge = layout.nearest_in_bounds(position)
  stretch = stretch_for((position - edge).abs(), layout.viewport)
  if position < edge { edge - stretch } else { edge + stretch }
}

pub fn position_at(layout: Layout, offset: Offset) -> Position {
  proved require offset == layout.nearest_in_reach(offset)
  claim if layout.is_in_bounds(offset) { result == offset }
  claim offset_at(layout, result) == offset

  edge = layout.nearest_in_bounds(offset)
  pull = pull_for((offset - edge).abs(), layout.viewport)
  if offset < edge { edge - pull } else { edge + pull }
}

// Several pulls give each stretch. This returns `wanted` if it's one of those that give `offset`.
// Always taking the least would throw away the moves of a slow finger, which each add under a
// pixel.
pub fn position_near(layout: Layout, offset: Offset, wanted: Int) -> Position {
  proved require offset == layout.nearest_in_reach(offset)
  claim offset_at(layout, result) == offset

  if Position.of(wanted) is some(position) and offset_at(layout, position) == offset {
    return position
  }

  position_at(layout, offset)
}
