// All the scrolling along one axis. The two axes share no state, so code that's given one lane
// can't move an area along the other.

import ./glide { Distance, Throw, Time }
import ./track { Room, Track }

pub type Axis = horizontal | vertical

// The toolkit chooses each area's id. A widget's address will do.
pub type AreaId = u64

// Each area's path is its own id, and then those of the areas around it, from the inside out.
pub type Paths = Map<AreaId, List<AreaId>>

// It has a track for each area that scrolls along its axis, with parents before their children.
pub data Lane { tracks: Map<AreaId, Track> = Map() }

pub fn Lane.offset(self, area: AreaId) -> Int { @tracks.get(area)?.offset else 0 }

pub spec fn Lane.shows(self, area: AreaId, offset: Int) -> Bool {
  if @tracks.get(area) is some(track) { offset == track.offset } else { offset == 0 }
}

pub fn Lane.is_moving(self) -> Bool { @tracks.any((_, track) => track.motion.is_moving()) }

pub spec fn Lane.is_within(self, paths: Paths) -> Bool {
  every area, _ in @tracks { paths.has(area) }
}

// Says whether it has the same tracks as `before`, with the same content and viewports.
pub spec fn Lane.has_layouts_of(self, before: Lane) -> Bool {
  (every area, _ in before.tracks { @tracks.has(area) }) and every area, track in @tracks {
    before.tracks.get(area) is some(earlier) and identical(track.layout, earlier.layout)
  }
}

pub spec fn Lane.has_tracks_of(self, before: Lane) -> Bool {
  every area: AreaId { identical(@tracks.get(area), before.tracks.get(area)) }
}

pub spec fn Lane.keeps_course_from(self, before: Lane) -> Bool {
  every area, track in @tracks {
    if before.tracks.get(area) is some(earlier) { track.keeps_course_from(earlier) }
  }
}

pub spec fn Lane.keeps_holds_of(self, before: Lane) -> Bool {
  every area, track in @tracks {
    if before.tracks.get(area) is some(earlier) and earlier.motion is :held(_) {
      track.motion is :held(_)
    }
  }
}

pub spec fn Lane.is_untouched(self) -> Bool {
  every _, track in @tracks { track.motion is not :held(_) }
}

pub spec fn Lane.is_at_rest(self) -> Bool {
  every _, track in @tracks {
    track.motion is :still and track.layout.is_in_bounds(track.offset)
  }
}

pub spec fn Lane.ends_by(self, limit: Int) -> Bool {
  every _, track in @tracks { track.motion.ends_by(limit) }
}

pub spec fn Lane.is_frame_after(self, before: Lane, now: Time) -> Bool {
  (every area, _ in before.tracks { @tracks.has(area) }) and every area, track in @tracks {
    before.tracks.get(area) is some(earlier) and track.is_frame_after(earlier, now)
  }
}

// The same, for a frame that hasn't reached every track yet.
spec fn Lane.is_partway_after(self, before: Lane, now: Time) -> Bool {
  (every area, _ in before.tracks { @tracks.has(area) }) and every area, track in @tracks {
    before.tracks.get(area) is some(earlier)
      and (identical(track, earlier) or track.is_frame_after(earlier, now))
  }
}

// Moves every track on to `now`.
pub fn Lane.advance(edit self, paths: Paths, now: Time) {
  proved require @is_within(paths)
  spec before = old self

  claim @is_frame_after(before, now)
  claim before.is_moving() or @has_tracks_of(before)
  claim every limit: Int {
    if before.ends_by(limit) { @ends_by(limit) }
  }

  // Children go first, so that a parent that's springing back takes over a fling from wherever it
  // was at that moment.
  areas = @tracks.keys()
  for at, area in reverse areas {
    invariant @is_partway_after(before, now)
    invariant every done in areas[at..] {
      @tracks.get(done) is some(track) and track.is_current(now)
    }

    if @tracks[area].advance(now) is some(unused) { @pass_on(area, paths[area], unused, now) }
  }
}

spec fn Lane.is_loose(self, area: AreaId) -> Bool {
  @tracks.get(area) is some(track) and track.motion is not :held(_)
}

// Gives what `source` couldn't use of a fling to the areas around it, each in turn. The last one to
// have it bounces.
fn Lane.pass_on(edit self, source: AreaId, path: [AreaId], spill: Throw, now: Time) {
  spec before = old self

  proved require @is_loose(source)
  claim @is_partway_after(before, now)
  claim every limit: Int {
    if before.ends_by(limit) and spill.ends_by(limit) { @ends_by(limit) }
  }

  var unused = spill, last = source
  for area in path {
    invariant @is_partway_after(before, now) and @is_loose(last)
    invariant every limit: Int {
      if before.ends_by(limit) and spill.ends_by(limit) {
        @ends_by(limit) and unused.ends_by(limit)
      }
    }

    edit track = @tracks.get(area) else continue
    if area == source or not track.can_scroll() { continue }
    if track.motion.is_busy() { break }

    // It isn't coasting, so it has nothing of its own to pass on.
    _ = track.advance(unused.start)
    track.fling(unused)
    unused = track.advance(now) else return
    last = area
  }

  @tracks[last].bounce(unused, now)
}

pub fn Lane.can_scroll(self, area: AreaId) -> Bool { @tracks.get(area)?.can_scroll() else false }

// Returns the place in `path` of the area that should own a drag the way of `direction`'s sign.
// That's the innermost with room to go that way, or else the innermost that scrolls at all.
pub fn Lane.find_owner(self, path: [AreaId], direction: Int) -> Size? {
  claim if result is some(at) { at < path.size and @can_scroll(path[at]) }
  claim (result is none) == path.all(area => not @can_scroll(area))

  path.find_where(area => @tracks.get(area)?.has_room(direction) else false)
    else path.find_where(area => @can_scroll(area))
}

pub fn Lane.is_moving_in(self, path: [AreaId]) -> Bool {
  path.any(area => @tracks.get(area)?.motion.is_moving() else false)
}

pub spec fn Lane.is_holding(self, path: [AreaId]) -> Bool {
  every area in path {
    if @tracks.get(area) is some(track) { track.motion is :held(_) }
  }
}

// Says whether a finger has stopped the tracks of `path`, and left all the others alone.
pub spec fn Lane.is_caught_from(self, before: Lane, path: [AreaId]) -> Bool {
  every area, track in @tracks {
    before.tracks.get(area) is some(earlier)
      and if path.has(area) { track.is_caught_from(earlier) } else { identical(track, earlier) }
  }
}

pub fn Lane.hold(edit self, path: [AreaId]) {
  claim @is_holding(path) and @is_caught_from(old self, path)

  for at, area in path {
    invariant @is_caught_from(old self, path[..at])

    if edit @tracks.get(area) is some(track) { track.hold() }
  }
}

spec fn Lane.total_position(self) -> Int { @tracks.values().sum(track => track.position()) }

// Says whether the only tracks that have changed are in `path`, and will settle when they're let
// go.
pub spec fn Lane.is_dragged_from(self, before: Lane, path: [AreaId]) -> Bool {
  @has_layouts_of(before) and every area, track in @tracks {
    identical(track, before.tracks[area]) or (path.has(area) and track.motion.is_disturbed())
  }
}

// Shares out a finger's movement. It undoes any stretch, then scrolls each area from the inside
// out, and then stretches the outermost. Returns what none of them could use.
pub fn Lane.drag(edit self, path: [AreaId], amount: Distance) -> ignorable Distance {
  claim @is_dragged_from(old self, path)

  // No motion is lost or used twice.
  claim @total_position() + result == (old self).total_position() + amount

  unstretched = @drag_each(path, amount, :back_to_edge)
  left = @drag_each(path, unstretched, :within_bounds)
  outermost = path.find_last_where(area => @can_scroll(area)) else return left
  @drag_each(path[outermost..outermost + 1], left, :past_edge)
}

fn Lane.drag_each(edit self, path: [AreaId], amount: Distance, room: Room) -> Distance {
  claim @is_dragged_from(old self, path)
  claim @total_position() + result == (old self).total_position() + amount

  var left = amount
  for area in path {
    invariant @is_dragged_from(old self, path)
    invariant @total_position() + left == (old self).total_position() + amount

    if edit @tracks.get(area) is some(track) { left = track.drag(left, room) }
  }

  left
}

pub spec fn Lane.is_let_go_from(self, before: Lane, time: Time) -> Bool {
  (every area, _ in before.tracks { @tracks.has(area) }) and every area, track in @tracks {
    before.tracks.get(area) is some(earlier) and track.is_let_go_from(earlier, time)
  }
}

pub fn Lane.let_go(edit self, time: Time) {
  claim @is_let_go_from(old self, time)

  for _, edit track in @tracks { track.let_go(time) }
}

pub spec fn Lane.is_released_from(self, before: Lane, time: Time) -> Bool {
  (every area, _ in before.tracks { @tracks.has(area) }) and every area, track in @tracks {
    before.tracks.get(area) is some(earlier) and track.is_released_from(earlier, time)
  }
}

// Lets go of every track, and gives the throw to the innermost area of `path` that can scroll.
pub fn Lane.release(edit self, path: [AreaId], throw: Throw) {
  claim @is_released_from(old self, throw.start)
  claim if throw.distance == 0 { @is_let_go_from(old self, throw.start) }

  @let_go(throw.start)
  if throw.distance == 0 { return }
  at = path.find_where(area => @can_scroll(area)) else return
  @tracks[path[at]].fling(throw)
}
