// The resistance past an area's edge. A *position* is where the content would be if there were
// none. *Slack* is the first part of a stretch, if an edit made it or a finger landed on it, and
// meets no resistance.

import ./content { max_length }
import ./layout { Layout, Offset, Viewport }

// This is enough pull to stretch the largest viewport as far as it goes.
pub const max_pull = 1 << 50

pub const max_position = max_length + max_pull

pub type Position = Int where -max_position <= it <= max_position

// Content follows the finger at half speed at first, and then ever more slowly, so that it never
// moves by more than the viewport.
fn stretch_for(pull: Int, viewport: Viewport) -> Int {
  require 0 <= pull <= 2 * max_position
  claim 0 <= result <= viewport

  limit = viewport + 1
  Int(i128(limit) * pull / (pull + 2 * limit))
}

// Returns the least pull that gives this stretch.
fn pull_for(stretch: Int, viewport: Viewport) -> Int {
  require 0 <= stretch <= viewport
  claim 0 <= result <= max_pull
  claim stretch_for(result, viewport) == stretch

  limit = viewport + 1
  (2 * limit * stretch).ceil_div(limit - stretch)
}

// Returns how much less pull a stretch takes, if it has slack.
fn pull_saved_by(slack: Viewport, viewport: Viewport) -> Int {
  require slack <= viewport
  claim result >= 0

  pull_for(slack, viewport) - slack
}

pub fn offset_at(layout: Layout, position: Position, slack: Viewport) -> Offset {
  proved require slack <= layout.viewport and slack <= layout.stretch_at(position).abs()
  claim result == layout.nearest_in_reach(result)
  claim layout.stretch_at(result).abs() >= slack
  claim (result == position) == (layout.stretch_at(position).abs() == slack)

  edge = layout.nearest_in_bounds(position)
  pull = (position - edge).abs() + pull_saved_by(slack, layout.viewport)
  stretch = stretch_for(pull, layout.viewport)
  if position < edge { edge - stretch } else { edge + stretch }
}

fn position_at(layout: Layout, offset: Offset, slack: Viewport) -> Position {
  proved require offset == layout.nearest_in_reach(offset)
  proved require slack <= layout.stretch_at(offset).abs()
  claim if layout.is_in_bounds(offset) { result == offset }
  claim slack <= layout.stretch_at(result).abs() and offset_at(layout, result, slack) == offset

  edge = layout.nearest_in_bounds(offset)
  pull = pull_for((offset - edge).abs(), layout.viewport) - pull_saved_by(slack, layout.viewport)
  if offset < edge { edge - pull } else { edge + pull }
}

// Several pulls give each stretch. This returns `wanted` if it's one of those that give `offset`.
// Always taking the least would throw away the moves of a slow finger, which each add under a
// pixel.
pub fn position_near(layout: Layout, offset: Offset, slack: Viewport, wanted: Int) -> Position {
  proved require offset == layout.nearest_in_reach(offset)
  proved require slack <= layout.stretch_at(offset).abs()
  claim slack <= layout.stretch_at(result).abs() and offset_at(layout, result, slack) == offset

  if Position.of(wanted) is some(position)
      and slack <= layout.stretch_at(position).abs()
      and offset_at(layout, position, slack) == offset {
    return position
  }

  position_at(layout, offset, slack)
}
