// Changes a track's content or viewport, and holds the reader's place.

part of track

pub fn Track.set_viewport(edit self, viewport: Viewport) {
  claim @is_edit_of(old self)

  if viewport == @layout.viewport { return }
  var upset = @start_edit()
  @layout.viewport = viewport
  upset.add_viewport(@layout)
  (@offset, @motion) = (upset.offset, @motion.after_edit(@layout, upset))
}

// Replaces the items `from..to` with `items`, and holds the reader's place.
pub fn Track.splice(edit self, from: Int, to: Int, items: [Item]) fails Problem {
  spec before = old self

  claim if fails { identical(self, before) }
  claim succeeds == before.layout.content.can_splice(from, to, items)
  claim if succeeds { @is_spliced(before, from, to, items) }
  claim @is_edit_of(before)

  // No removal keeps it from the edge that it's returning to.
  claim if items.is_empty() { @keeps_edge_of(before) }

  // An edit that leaves the stretch as it was loses none of the finger's pull.
  claim if before.motion is :held(hold) and hold.position.abs() <= max_pull {
    if before.stretch() != 0 and @stretch() == before.stretch() {
      @position() - @offset == hold.position - before.offset
    }
  }

  var upset = @start_edit()
  change = @layout.content.splice(from, to, items)
  upset.add_change(change, @layout.viewport)
  (@offset, @motion) = (upset.offset, @motion.after_edit(@layout, upset))
}

// Gives the items from `from` on new sizes and ways to snap. It holds the reader's place as a
// splice of each in turn would, but works out the motion that carries on only once.
pub fn Track.resize(edit self, from: Int, items: [Item]) fails Problem {
  spec before = old self

  claim if fails or items.is_empty() { identical(self, before) }
  claim succeeds == before.layout.content.can_splice(from, from + items.size, items)
  claim if succeeds { @is_resized(before, from, items) }
  claim @is_edit_of(before)

  if items.is_empty() and 0 <= from <= @count() { return }
  var upset = @start_edit()
  reading = @reading()
  changes = @layout.content.resize(from, items)
  for change in changes {
    invariant upset.offset >= -@layout.viewport
    invariant if @motion is :gliding(_) { upset.way_back is none }

    upset.add_change(change, @layout.viewport)
  }

  // In a stretch at the start, an empty item that grew would take the place from the one being
  // read.
  if reading is some((index, pixel)) and @layout.content.size_of(index) > max(-pixel, 0) {
    upset.offset = @layout.content.start_of(index) - pixel
  }

  (@offset, @motion) = (upset.offset, @motion.after_edit(@layout, upset))
}

fn Track.start_edit(self) -> Upset {
  Upset {
    old_offset: @offset,
    old_stretch: @stretch(),
    offset: @offset,
    standing: if @follows_end { @standing() } else { :away },
    way_back: @motion.way_back(@layout, @offset),
  }
}

// Returns the first item that shows, and the pixel at which it starts.
fn Track.reading(self) -> (Size, Int)? {
  claim every index in 0..@count() { @is_reading(index) == (result?.0 == index) }

  index = try @layout.content.find_item(max(@offset, 0))
  if @pixel_of(index) < @layout.viewport { (index, @pixel_of(index)) } else { none }
}

// ---- What the claims say. Nothing below this line is ever run.

// Says whether the track keeps the rules that hold for every kind of edit. Scroller claims these of
// all its methods, and each edit claims them here so that those proofs needn't look inside it.
spec fn Track.is_edit_of(self, earlier: Track) -> Bool {
  (if earlier.motion.is_moving() { @is_on_course() })
    and @keeps_course_from(earlier)
    and @motion.is_no_livelier_than(earlier.motion)
    and @motion.is_barely_later_than(earlier.motion)
    and (@motion is :held(_)) == (earlier.motion is :held(_))
    and @hides_no_pull_since(earlier)
    and @keeps_glide_of(earlier)
    and @keeps_end_of(earlier)
    and @keeps_following_of(earlier)
    and @turns_back_from_view_since(earlier)
    and if @motion.is_set_to_follow() {
      earlier.motion.is_set_to_follow() or earlier.is_marked_at_end()
    }
}

// Says whether the item is the first one that shows.
pub spec fn Track.is_reading(self, index: Int) -> Bool {
  0 <= index < @count()
    and @layout.content.start_of(index) <= max(@offset, 0)
    and max(@offset, 0) < @layout.content.start_of(index + 1)
    and @pixel_of(index) < @layout.viewport
}

// Says whether this is `before`, with `items` in place of its items `from..to`, and with the item
// that was being read still on its pixel if the change was above or below it.
pub spec fn Track.is_spliced(self, before: Track, from: Int, to: Int, items: [Item]) -> Bool {
  0 <= from <= to <= before.count()
    and @layout.content.is_spliced(before.layout.content, from, to, items)
    and @layout.viewport == before.layout.viewport
    and every index in 0..before.count() {
      if before.is_reading(index) {
        (if to <= index {
          @pixel_of(index + items.size - (to - from)) == before.pixel_of(index)
        }) and if index < from { @pixel_of(index) == before.pixel_of(index) }
      }
    }
}

// Says whether this is `before`, with `items` in place of as many from `from` on, and with the item
// that was being read still on its pixel unless it has shrunk out of view.
pub spec fn Track.is_resized(self, before: Track, from: Int, items: [Item]) -> Bool {
  opaque

  @layout.content.is_spliced(before.layout.content, from, from + items.size, items)
    and @layout.viewport == before.layout.viewport
    and every index in 0..before.count() {
      size = @layout.content.size_of(index)
      if before.is_reading(index) and size > 0 and before.pixel_of(index) + size > 0 {
        @pixel_of(index) == before.pixel_of(index)
      }
    }
}

pub spec fn Track.is_marked_at_end(self) -> Bool {
  @follows_end and @destination() == max(@layout.content.length() - @layout.viewport, 0)
}

// Says whether the track is at its end, if `earlier` was marked and at its own. If that was at
// rest, this is too, or else the next frame will set it off.
pub spec fn Track.keeps_end_of(self, earlier: Track) -> Bool {
  if earlier.is_marked_at_end() {
    @destination() == max(@layout.content.length() - @layout.viewport, 0) and match earlier.motion {
      :still | :chasing(Chase { curve: none, .. }) =>
        @motion is :still | :chasing(Chase { curve: none, .. })
      :chasing(_) => @motion is :still | :chasing(Chase { curve: some(_), .. })
      else => true
    }
  }
}

// Says whether a marked track is still following, or at its very end, if `earlier` was.
pub spec fn Track.keeps_following_of(self, earlier: Track) -> Bool {
  if earlier.is_marked_at_end() and earlier.standing() == :joined { @standing() == :joined }
}

// Says whether a turn back will count from what the track shows, if `earlier` was marked and at its
// end, and that end has moved.
pub spec fn Track.turns_back_from_view_since(self, earlier: Track) -> Bool {
  has_end_moved = @destination() - @offset != earlier.destination() - earlier.offset
  if earlier.is_marked_at_end() and has_end_moved { @turns_back_from_view() }
}

spec fn Track.turns_back_from_view(self) -> Bool {
  @origin(-1) == @layout.nearest_in_bounds(@offset)
}

// Says whether the track is bound for the same edge, if `earlier` was on its way back from a
// stretch past one. The wheel, or a fling that has more to pass on, has its own rules.
pub spec fn Track.keeps_edge_of(self, earlier: Track) -> Bool {
  if earlier.motion is :displaced | :chasing(_) or earlier.motion.is_settling() {
    (if earlier.offset < 0 and earlier.destination() == 0 { @destination() == 0 })
      and if earlier.offset > earlier.layout.max_offset() and earlier.is_at_end() { @is_at_end() }
  }
}

// Says whether any glide that `earlier` had is bound for the resting point that's nearest to the
// distance that it had left, unless it's taking a marked track to its end.
pub spec fn Track.keeps_glide_of(self, earlier: Track) -> Bool {
  if earlier.motion is :gliding(_) and not earlier.is_marked_at_end() {
    @is_gliding_or_still()
      and @goal() == @layout.nearest_resting_point(@offset + earlier.goal() - earlier.offset)
  }
}

// Says whether a held track that's further out of bounds than it was shows all of its pull.
pub spec fn Track.hides_no_pull_since(self, earlier: Track) -> Bool {
  if @motion is :held(hold) and @stretch().abs() > earlier.stretch().abs() {
    hold.position == @offset
  }
}
