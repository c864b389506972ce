// The items of a scroll area, laid end to end along one axis. All lengths are in pixels.

import ./problem { Problem }

// This is far beyond any real content, and keeps sums of positions well inside an Int.
export const max_length = 1 << 40

pub type Length = Int where 0 <= it <= max_length

// Which part of an item a fling lines up with the same part of the viewport. An item that snaps
// starts a section, which takes in the `free` items after it. An area can also rest at its two
// ends, and wherever one section fills the viewport.
pub type Snap = free | start | center | end

// A row or a column of an area's content. Its size is in pixels, and includes any gap after it.
pub data Item { size: Int, snap: Snap = :free }

// Partway through resizing many items, the content may be longer than it can end up.
pub type InterimLength = Int where 0 <= it <= 2 * max_length

// What an edit did: the span `start..old_end` became `start..new_end`, and the content's length
// became `length`.
pub data Change { start: Length, old_end: InterimLength, new_end: Length, length: InterimLength }
  where start <= old_end and start <= new_end

// Storing where an item ends, in place of its size, makes its position one lookup.
type Row { mark: Length, snap: Snap }

// The rows before `split` are measured from the content's start, and the rest back from its end.
// An edit at the split changes no other row, so a pass that resizes each in turn takes linear time.
pub type Content { rows: List<Row>, split: Size, total: Length }
  claim @split <= @rows.size and every row in @rows { row.mark <= @total }
  claim @total == if @rows.is_empty() { 0 } else { @end_of(@rows.size - 1) }
  claim every later in 0..@rows.size {
    every earlier in 0..later { @end_of(earlier) <= @end_of(later) }
  }

pub fn Content.new() -> Content { Content { rows: [], split: 0, total: 0 } }

pub fn Content.count(self) -> Size { @rows.size }

pub fn Content.length(self) -> Length { @total }

// Returns where an item starts. The index after the last item's gives the content's length.
pub fn Content.start_of(self, index: Int) -> Length {
  require 0 <= index <= @count()

  if index == 0 { 0 } else { @end_of(index - 1) }
}

fn Content.end_of(self, index: Int) -> Int {
  require 0 <= index < @rows.size

  if index < @split { @rows[index].mark } else { @total - @rows[index].mark }
}

pub fn Content.size_of(self, index: Int) -> Int {
  require 0 <= index < @count()

  @start_of(index + 1) - @start_of(index)
}

// Returns the index of the item that covers a pixel of the content.
pub fn Content.find_item(self, pixel: Length) -> Size? {
  claim (result is none) == (pixel >= @length())
  claim if result is some(index) {
    index < @count() and @start_of(index) <= pixel < @start_of(index + 1)
  }

  if pixel >= @length() { return none }
  var low = 0, high = Int(@count())
  while high - low > 1 {
    middle = low + (high - low) / 2
    if @start_of(middle) <= pixel { low = middle } else { high = middle }
  }

  low
}

fn Content.move_split(edit self, split: Size) {
  require split <= @rows.size
  spec before = old self

  claim @split == split and @total == before.total and @rows.size == before.rows.size
  claim every index in 0..@rows.size {
    @end_of(index) == before.end_of(index) and @rows[index].snap == before.rows[index].snap
  }

  for index in min(@split, split)..max(@split, split) {
    @rows[index].mark = @total - @rows[index].mark
  }

  @split = split
}

pub fn Content.snap_of(self, index: Int) -> Snap {
  require 0 <= index < @count()

  @rows[index].snap
}

// Says whether the item at `index` takes up `item`'s size, and snaps as it does.
spec fn Content.has_item(self, index: Int, item: Item) -> Bool {
  0 <= index < @count()
    and @start_of(index + 1) - @start_of(index) == item.size
    and @snap_of(index) == item.snap
}

// Says whether the item at `index` has the size and the way to snap of `before`'s at `old_index`.
spec fn Content.has_kept(self, index: Int, before: Content, old_index: Int) -> Bool {
  0 <= old_index < before.count() and @has_item(index, Item {
    size: before.start_of(old_index + 1) - before.start_of(old_index),
    snap: before.snap_of(old_index),
  })
}

// Says whether this is `before`, with `items` in place of its items `from..to`.
pub spec fn Content.is_spliced(self, before: Content, from: Int, to: Int, items: [Item]) -> Bool {
  growth = items.size - (to - from)
  @count() == before.count() + growth
    and (every index in 0..from { @has_kept(index, before, index) })
    and (every index, item in items { @has_item(from + index, item) })
    and every index in to..before.count() { @has_kept(index + growth, before, index) }
}

// Replaces the items `from..to` with `items`.
pub fn Content.splice(edit self, from: Int, to: Int, items: [Item]) -> Change fails Problem {
  spec before = old self

  claim if fails { identical(self, before) }
  claim succeeds == before.can_splice(from, to, items)
  claim if succeeds { @is_spliced(before, from, to, items) }
  claim if succeeds {
    result.start == before.start_of(from)
      and result.old_end == before.start_of(to)
      and result.length == @length()
      and @count() == before.count() + items.size - (to - from)
      and @length() == before.length() + result.new_end - result.old_end
      and (every index in 0..=from { @start_of(index) == before.start_of(index) })
      and every index in to..=before.count() {
        @start_of(index + items.size - (to - from))
          == before.start_of(index) + result.new_end - result.old_end
      }
  }

  if not 0 <= from <= to <= @rows.size { fail :no_such_item }
  start = @start_of(from)
  old_end = @start_of(to)
  added = lay_out(items, start)
  new_end = added.last()?.mark else start
  growth = new_end - old_end
  if @length() + growth > max_length { fail :too_long }

  @move_split(to)
  @split = from + added.size
  @total += growth
  @rows.replace_range(from, to, added)
  Change { start, old_end, new_end, length: @total }
}

// Replaces as many items as there are in `items`, from `from` on. Returns the changes that it would
// have made by replacing one at a time.
pub fn Content.resize(edit self, from: Int, items: [Item]) -> List<Change> fails Problem {
  spec before = old self

  claim if fails { identical(self, before) }
  claim succeeds == before.can_splice(from, from + items.size, items)
  claim if succeeds { @is_spliced(before, from, from + items.size, items) }
  claim if succeeds {
    result.size == items.size and if result.last() is some(last) { last.length == @length() }
  }

  if not 0 <= from <= @count() - items.size { fail :no_such_item }

  // How much content there was from each item's start on.
  tails = List.filled_by(items.size + 1, at => @length() - @start_of(from + at))
  _ = @splice(from, from + items.size, items)
  List.filled_by(items.size, at => {
    (start, new_end) = (@start_of(from + at), @start_of(from + at + 1))
    old_size = tails[at] - tails[at + 1]
    Change { start, old_end: start + old_size, new_end, length: new_end + tails[at + 1] }
  })
}

pub spec fn Content.can_splice(self, from: Int, to: Int, items: [Item]) -> Bool {
  0 <= from <= to <= @count()
    and (every item in items { item.size >= 0 })
    and @length() - (@start_of(to) - @start_of(from)) + items.sum(item => item.size) <= max_length
}

fn lay_out(items: [Item], start: Length) -> List<Row> fails Problem {
  claim if succeeds {
    result.size == items.size and every index, row in result {
      row.snap == items[index].snap
        and row.mark == items[index].size + if index == 0 { start } else { result[index - 1].mark }
    }
  }

  var rows = List<Row>(), end: Length = start
  for item in items {
    if item.size < 0 { fail :negative_size }
    if item.size > max_length - end { fail :too_long }
    end += item.size
    rows.push(Row { mark: end, snap: item.snap })
  }

  rows
}
