// One area's scrolling along one axis.

import ./content { Content, Item }
import ./layout { Layout, Offset, Viewport }
import ./problem { Problem }

pub type Track { pub readonly layout: Layout, pub readonly offset: Offset = 0 }
  claim @offset == @layout.nearest_in_reach(@offset)

pub fn Track.new() -> Track {
  Track { layout: Layout { content: Content.new(), viewport: 0 } }
}

pub fn Track.count(self) -> Size { @layout.content.count() }

// Returns the pixel of the viewport at which an item starts.
pub fn Track.pixel_of(self, index: Int) -> Int {
  require 0 <= index <= @count()

  @layout.content.start_of(index) - @offset
}

// Says whether the item is the first one that shows.
pub spec fn Track.is_reading(self, index: Int) -> Bool {
  0 <= index < @count()
    and @layout.content.start_of(index) <= max(@offset, 0)
    and max(@offset, 0) < @layout.content.start_of(index + 1)
    and @pixel_of(index) < @layout.viewport
}

pub fn Track.set_viewport(edit self, viewport: Viewport) {
  @layout.viewport = viewport
  @offset = @layout.nearest_in_reach(@offset)
}

pub fn Track.jump_to(edit self, offset: Int) { @offset = @layout.nearest_in_bounds(offset) }

// Replaces the items `from..to` with `items`, and holds the reader's place.
pub fn Track.splice(edit self, from: Int, to: Int, items: [Item]) fails Problem {
  spec before = old self

  claim if fails { identical(self, before) }
  claim succeeds == before.layout.content.can_splice(from, to, items)

  // The item that's being read stays on its pixel, whatever changes above or below it.
  claim if succeeds {
    every index in 0..before.count() {
      if before.is_reading(index) {
        (if to <= index {
          @pixel_of(index + items.size - (to - from)) == before.pixel_of(index)
        }) and if index < from { @pixel_of(index) == before.pixel_of(index) }
      }
    }
  }

  change = @layout.content.splice(from, to, items)
  @offset = @layout.offset_after(change, @offset)
}
