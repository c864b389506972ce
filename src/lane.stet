// All the scrolling along one axis. The two axes share no state, so code that's given one lane
// can't move an area along the other.

import ./curve { Throw, Time }
import ./signed { Distance, is_between, is_beyond }
import ./stretch { max_pull }
import ./track { Room, Track }

pub type Axis = horizontal | vertical

// The toolkit chooses each area's id. A widget's address will do.
pub type AreaId = u64

// Each area's path is its own id, and then those of the areas around it, from the inside out.
pub type Paths = Map<AreaId, List<AreaId>>

// It has a track for each area that scrolls along its axis, with parents before their children.
pub data Lane { tracks: Map<AreaId, Track> = Map() }

pub fn Lane.offset(self, area: AreaId) -> Int { @tracks.get(area)?.offset else 0 }

pub spec fn Lane.shows(self, area: AreaId, offset: Int) -> Bool {
  if @tracks.get(area) is some(track) { offset == track.offset } else { offset == 0 }
}

pub fn Lane.is_moving(self) -> Bool { @tracks.any((_, track) => track.motion.is_moving()) }

pub spec fn Lane.is_within(self, paths: Paths) -> Bool {
  every area, _ in @tracks { paths.has(area) }
}

// Says whether it has the same tracks as `before`, with the same content and viewports.
pub spec fn Lane.has_layouts_of(self, before: Lane) -> Bool {
  (every area, _ in before.tracks { @tracks.has(area) }) and every area, track in @tracks {
    before.tracks.get(area) is some(earlier) and identical(track.layout, earlier.layout)
  }
}

pub spec fn Lane.has_tracks_of(self, before: Lane) -> Bool {
  every area: AreaId { identical(@tracks.get(area), before.tracks.get(area)) }
}

pub spec fn Lane.keeps_course_from(self, before: Lane) -> Bool {
  every area, track in @tracks {
    if before.tracks.get(area) is some(earlier) { track.keeps_course_from(earlier) }
  }
}

pub spec fn Lane.keeps_holds_of(self, before: Lane) -> Bool {
  every area, track in @tracks {
    if before.tracks.get(area) is some(earlier) and earlier.motion is :held(_) {
      track.motion is :held(_)
    }
  }
}

pub spec fn Lane.keeps_glides_of(self, before: Lane) -> Bool {
  every area, track in @tracks {
    if before.tracks.get(area) is some(earlier) { track.keeps_glide_of(earlier) }
  }
}

pub spec fn Lane.keeps_ends_of(self, before: Lane) -> Bool {
  every area, track in @tracks {
    if before.tracks.get(area) is some(earlier) { track.keeps_end_of(earlier) }
  }
}

pub spec fn Lane.keeps_following_of(self, before: Lane) -> Bool {
  every area, track in @tracks {
    if before.tracks.get(area) is some(earlier) { track.keeps_following_of(earlier) }
  }
}

pub spec fn Lane.turns_back_from_view_since(self, before: Lane) -> Bool {
  every area, track in @tracks {
    if before.tracks.get(area) is some(earlier) { track.turns_back_from_view_since(earlier) }
  }
}

pub spec fn Lane.follows_only_from_ends_of(self, before: Lane) -> Bool {
  every area, track in @tracks {
    if track.motion.is_set_to_follow() {
      before.tracks.get(area) is some(earlier)
        and (earlier.motion.is_set_to_follow() or earlier.is_marked_at_end())
    }
  }
}

pub spec fn Lane.has_marks_of(self, before: Lane) -> Bool {
  every area, track in @tracks {
    track.follows_end == (before.tracks.get(area)?.follows_end else false)
  }
}

pub spec fn Lane.hides_no_pull_since(self, before: Lane) -> Bool {
  every area, track in @tracks {
    if before.tracks.get(area) is some(earlier) { track.hides_no_pull_since(earlier) }
  }
}

pub spec fn Lane.is_untouched(self) -> Bool {
  every _, track in @tracks { track.motion is not :held(_) }
}

pub spec fn Lane.is_at_rest(self) -> Bool {
  every _, track in @tracks {
    track.motion is :still and track.layout.is_in_bounds(track.offset)
  }
}

pub spec fn Lane.ends_by(self, limit: Int) -> Bool {
  every _, track in @tracks { track.motion.ends_by(limit) }
}

pub spec fn Lane.is_due_by(self, limit: Int, now: Int) -> Bool {
  every _, track in @tracks { track.motion.is_due_by(limit, now) }
}

pub spec fn Lane.is_barely_later_than(self, before: Lane) -> Bool {
  every area, track in @tracks {
    if before.tracks.get(area) is some(earlier) {
      track.motion.is_barely_later_than(earlier.motion)
    }
  }
}

pub spec fn Lane.is_no_livelier_than(self, before: Lane) -> Bool {
  every area, track in @tracks {
    track.motion.is_no_livelier_than(before.tracks.get(area)?.motion else :still)
  }
}

pub spec fn Lane.has_throw(self) -> Bool {
  any _, track in @tracks { track.motion.drive() == :throw }
}

// Says whether no track has more than `limit` left of a finger's throw.
pub spec fn Lane.has_unspent_within(self, limit: Int) -> Bool {
  every _, track in @tracks { track.motion.unspent().abs() <= limit }
}

// Says whether each track has only carried on with its own motion, and taken none from another.
pub spec fn Lane.is_unprompted_since(self, before: Lane) -> Bool {
  @is_no_livelier_than(before) and every area, track in @tracks {
    before.tracks.get(area) is some(earlier)
      and (earlier.motion.is_moving() or identical(track, earlier))
      and track.has_glided_from(earlier)
      and track.destination() == earlier.destination()
  }
}

pub spec fn Lane.is_frame_after(self, before: Lane, now: Time) -> Bool {
  (every area, _ in before.tracks { @tracks.has(area) }) and every area, track in @tracks {
    before.tracks.get(area) is some(earlier) and track.is_frame_after(earlier, now)
  }
}

// The same, for a frame that hasn't reached every track yet.
spec fn Lane.is_partway_after(self, before: Lane, now: Time) -> Bool {
  (every area, _ in before.tracks { @tracks.has(area) }) and every area, track in @tracks {
    before.tracks.get(area) is some(earlier)
      and (identical(track, earlier) or track.is_frame_after(earlier, now))
  }
}

// Moves every track on to `now`.
pub fn Lane.advance(edit self, paths: Paths, now: Time) {
  proved require @is_within(paths)
  spec before = old self

  claim @is_frame_after(before, now)
  claim before.is_moving() or @has_tracks_of(before)
  claim before.has_throw() or @is_unprompted_since(before)
  claim every limit: Int {
    if before.is_due_by(limit, now) { @ends_by(limit) }
  }

  claim every limit: Int {
    if before.has_unspent_within(limit) { @has_unspent_within(limit) }
  }

  // Children go first, so that a parent that's springing back takes over a fling from wherever it
  // was at that moment.
  areas = @tracks.keys()
  for at, area in reverse areas {
    invariant @is_partway_after(before, now)

    // Only a fling can set another track off.
    invariant before.has_throw() or @is_unprompted_since(before)
    invariant every limit: Int {
      if before.is_due_by(limit, now) { @is_due_by(limit, now) }
    }

    invariant every done in areas[at..] {
      @tracks.get(done) is some(track) and track.is_current(now)
    }

    if @tracks[area].advance(now) is some(unused) { @pass_on(area, paths[area], unused, now) }
  }
}

spec fn Lane.is_loose(self, area: AreaId) -> Bool {
  @tracks.get(area) is some(track) and track.motion is not :held(_)
}

// Gives what `source` couldn't use of a fling to the areas around it, each in turn. The last one to
// have it bounces.
fn Lane.pass_on(edit self, source: AreaId, path: [AreaId], spill: Throw, now: Time) {
  spec before = old self

  proved require @is_loose(source)
  claim @is_partway_after(before, now)
  claim every limit: Int {
    if before.is_due_by(limit, now) and spill.ends_by(limit) { @is_due_by(limit, now) }
  }

  claim every limit: Int {
    if before.has_unspent_within(limit) and spill.distance.abs() <= limit {
      @has_unspent_within(limit)
    }
  }

  var unused = spill, last = source
  for area in path {
    invariant @is_partway_after(before, now) and @is_loose(last)
    invariant every limit: Int {
      if before.is_due_by(limit, now) and spill.ends_by(limit) {
        @is_due_by(limit, now) and unused.ends_by(limit)
      }
    }

    invariant is_between(unused.distance, 0, spill.distance)
    invariant every limit: Int {
      if before.has_unspent_within(limit) and spill.distance.abs() <= limit {
        @has_unspent_within(limit)
      }
    }

    edit track = @tracks.get(area) else continue
    if area == source or not track.can_scroll() { continue }
    if track.motion.is_busy_at(unused.start) { break }

    // It isn't busy with a fling, so it has nothing of its own to pass on.
    _ = track.advance(unused.start)
    track.fling(unused)
    unused = track.advance(now) else return
    last = area
  }

  @tracks[last].bounce(unused, now)
}

pub fn Lane.can_scroll(self, area: AreaId) -> Bool {
  claim result == (@tracks.get(area) is some(track) and track.can_scroll())

  @tracks.get(area)?.can_scroll() else false
}

pub fn Lane.can_drag(self, area: AreaId) -> Bool { @tracks.get(area)?.can_drag() else false }

// Returns the place in `path` of the area that should own a drag the way of `direction`'s sign.
// That's the innermost with room to go that way, or else the innermost that can be dragged at all.
pub fn Lane.find_owner(self, path: [AreaId], direction: Int) -> Size? {
  claim if result is some(at) { at < path.size and @can_drag(path[at]) }
  claim (result is none) == path.all(area => not @can_drag(area))

  path.find_where(area => @tracks.get(area)?.has_room(direction) else false)
    else path.find_where(area => @can_drag(area))
}

pub fn Lane.has_motion_to_stop(self, path: [AreaId]) -> Bool {
  path.any(area => @tracks.get(area)?.has_motion_to_stop() else false)
}

// Says whether a finger has stopped the tracks of `path`, and left all the others alone.
pub spec fn Lane.is_caught_from(self, before: Lane, path: [AreaId]) -> Bool {
  every area, track in @tracks {
    before.tracks.get(area) is some(earlier)
      and if path.has(area) { track.is_caught_from(earlier) } else { identical(track, earlier) }
  }
}

pub fn Lane.hold(edit self, path: [AreaId]) {
  claim @is_caught_from(old self, path)

  for at, area in path {
    invariant @is_caught_from(old self, path[..at])

    if edit @tracks.get(area) is some(track) { track.hold() }
  }
}

// Says whether the tracks that were held have been caught afresh, and all the others left alone.
pub spec fn Lane.is_held_again_from(self, before: Lane) -> Bool {
  every area, track in @tracks {
    before.tracks.get(area) is some(earlier)
      and if earlier.motion is :held(_) {
        track.is_caught_from(earlier)
      } else {
        identical(track, earlier)
      }
  }
}

// Hands the held tracks to a later finger, which lands on any stretch that they have.
pub fn Lane.hold_again(edit self) {
  claim @is_held_again_from(old self)

  for _, edit track in @tracks {
    if track.motion is :held(_) { track.hold() }
  }
}

spec fn Lane.total_position(self) -> Int { @tracks.values().sum(track => track.position()) }

// Says whether the only tracks that have changed are in `path`, and were dragged within `room`.
spec fn Lane.is_dragged_from(
  self,
  before: Lane,
  path: [AreaId],
  direction: Int,
  room: Room,
) -> Bool {
  @has_layouts_of(before) and every area, track in @tracks {
    earlier = before.tracks[area]
    if path.has(area) {
      track.is_dragged_from(earlier, direction, room)
    } else {
      identical(track, earlier)
    }
  }
}

spec fn Lane.can_take(self, area: AreaId, direction: Int, room: Room) -> Bool {
  @tracks.get(area) is some(track) and track.can_take(direction, room)
}

// Says whether `amount` of a finger's movement has been shared among the areas of `path`.
pub spec fn Lane.has_shared(self, before: Lane, path: [AreaId], amount: Int) -> Bool {
  @has_used_all(before, path, amount)
    and @is_dragged_from(before, path, amount, :past_edge)
    and @is_shared_in_order(before, path, amount)
}

// Says whether each track has gone only the way of `step`, and no further.
pub spec fn Lane.has_followed(self, before: Lane, step: Int) -> Bool {
  every area, track in @tracks {
    before.tracks.get(area) is some(earlier)
      and min(step, 0) <= track.position() - earlier.position() <= max(step, 0)
  }
}

// Says whether the areas of `path` have taken all of `amount` between them. They needn't if none of
// them scrolls, or if one has been pulled by over 2^50 pixels.
spec fn Lane.has_used_all(self, before: Lane, path: [AreaId], amount: Int) -> Bool {
  @total_position() == before.total_position() + amount
    or (every area in path { not @can_scroll(area) })
    or any area in path {
      @tracks.get(area) is some(track) and track.pull().abs() >= max_pull
    }
}

// Says whether the areas of `path` got a drag in their proper order.
spec fn Lane.is_shared_in_order(self, before: Lane, path: [AreaId], direction: Int) -> Bool {
  @has_layouts_of(before) and every area, track in @tracks {
    earlier = before.tracks[area]
    has_scrolled = track.scrolled() != earlier.scrolled()
    has_stretched = track.pull() != earlier.pull() and is_beyond(track.pull(), 0, direction)

    // An area scrolls only once every stretch is undone, and those inside it are at their ends.
    (if has_scrolled {
      every at, other in path {
        not @can_take(other, direction, :back_to_edge)
          and (path[..at + 1].has(area) or not @can_take(other, direction, :within_bounds))
      }
    })
      // It stretches only once they're all at their ends, and if it's the outermost that scrolls.
      and if has_stretched {
        (every other in path { not @can_take(other, direction, :within_bounds) })
          and path.find_last_where(other => @can_scroll(other)) is some(at)
          and path[at] == area
      }
  }
}

// Shares out a finger's movement. It undoes any stretch, then scrolls each area from the inside
// out, and then stretches the outermost. Returns what none of them could use.
pub fn Lane.drag(edit self, path: [AreaId], amount: Distance) -> ignorable Distance {
  spec before = old self

  // No motion is lost or used twice.
  claim @total_position() + result == before.total_position() + amount
  claim @has_used_all(before, path, amount) and @has_followed(before, amount)

  claim @is_dragged_from(before, path, amount, :past_edge)
  claim @is_shared_in_order(before, path, amount)

  unstretched = @drag_each(path, amount, :back_to_edge)
  left = @drag_each(path, unstretched, :within_bounds)
  outermost = path.find_last_where(area => @can_scroll(area)) else return left
  @drag_each(path[outermost..outermost + 1], left, :past_edge)
}

// Says whether each track that has changed comes after none in `path` that could have taken more.
spec fn Lane.is_filled_in_turn(
  self,
  before: Lane,
  path: [AreaId],
  direction: Int,
  room: Room,
) -> Bool {
  every at, inner in path {
    if @can_take(inner, direction, room) {
      every area, track in @tracks {
        path[..at + 1].has(area) or identical(before.tracks.get(area), some(track))
      }
    }
  }
}

fn Lane.drag_each(edit self, path: [AreaId], amount: Distance, room: Room) -> Distance {
  spec before = old self

  claim @total_position() + result == before.total_position() + amount
  claim min(amount, 0) <= result <= max(amount, 0) and @has_followed(before, amount - result)
  claim @is_dragged_from(before, path, amount, room)
  claim @is_filled_in_turn(before, path, amount, room)
  claim result == 0 or every area in path { not @can_take(area, amount, room) }

  var left = amount
  for at, area in path {
    invariant @total_position() + left == before.total_position() + amount
    invariant min(amount, 0) <= left <= max(amount, 0) and @has_followed(before, amount - left)
    invariant @is_dragged_from(before, path[..at], amount, room)
    invariant @is_filled_in_turn(before, path[..at], amount, room)
    invariant left == 0 or every done in path[..at] { not @can_take(done, amount, room) }

    if edit @tracks.get(area) is some(track) { left = track.drag(left, room) }
  }

  left
}

pub spec fn Lane.is_let_go_from(self, before: Lane, time: Time) -> Bool {
  (every area, _ in before.tracks { @tracks.has(area) }) and every area, track in @tracks {
    before.tracks.get(area) is some(earlier) and track.is_let_go_from(earlier, time)
  }
}

pub fn Lane.let_go(edit self, time: Time) {
  claim @is_let_go_from(old self, time)

  for _, edit track in @tracks { track.let_go(time) }
}

pub spec fn Lane.is_released_from(self, before: Lane, time: Time) -> Bool {
  (every area, _ in before.tracks { @tracks.has(area) }) and every area, track in @tracks {
    before.tracks.get(area) is some(earlier) and track.is_released_from(earlier, time)
  }
}

// Says whether the innermost area of `path` that scrolls has the throw, and the others are let go.
pub spec fn Lane.has_thrown(self, before: Lane, path: [AreaId], throw: Throw) -> Bool {
  every area, track in @tracks {
    before.tracks.get(area) is some(earlier)
      and if throw.distance != 0 and path.first_where(inner => before.can_scroll(inner)) == area {
        track.offset == earlier.offset
          and track.has_taken(throw, earlier.is_following())
          and is_between(track.motion.unspent(), 0, throw.distance)
      } else {
        track.is_let_go_from(earlier, throw.start)
      }
  }
}

// Lets go of every track, and gives the throw to the innermost area of `path` that can scroll.
pub fn Lane.release(edit self, path: [AreaId], throw: Throw) {
  claim @is_released_from(old self, throw.start)
  claim @has_thrown(old self, path, throw)
  claim if throw.distance == 0 { @is_let_go_from(old self, throw.start) }

  @let_go(throw.start)
  if throw.distance == 0 { return }
  at = path.find_where(area => @can_scroll(area)) else return
  @tracks[path[at]].fling(throw)
}

// The innermost and the outermost of the areas whose goals a turn of the wheel moved.
pub data Takers { innermost: AreaId, outermost: AreaId }

spec fn Lane.total_origin(self, direction: Int) -> Int {
  @tracks.values().sum(track => track.origin(direction))
}

spec fn Lane.can_turn(self, area: AreaId, direction: Int) -> Bool {
  @tracks.get(area) is some(track) and track.can_turn(direction)
}

spec fn Lane.is_free(self, path: [AreaId]) -> Bool {
  every area in path {
    if @tracks.get(area) is some(track) { track.layout.is_free() }
  }
}

// Says whether the only tracks that have changed are in `path`, and were turned by up to
// `distance`.
spec fn Lane.is_turned_from(self, before: Lane, path: [AreaId], distance: Int, time: Int) -> Bool {
  @has_layouts_of(before) and every area, track in @tracks {
    earlier = before.tracks[area]
    if path.has(area) {
      track.is_turned_from(earlier, distance, time)
    } else {
      identical(track, earlier)
    }
  }
}

// Says whether each track that has changed comes after none in `path` that could have gone further.
spec fn Lane.is_turned_in_order(self, before: Lane, path: [AreaId], direction: Int) -> Bool {
  every at, inner in path {
    if @can_turn(inner, direction) {
      every area, track in @tracks {
        path[..at + 1].has(area) or identical(before.tracks.get(area), some(track))
      }
    }
  }
}

// Says whether `taker` is the innermost area of `path` that had room, and has used the turn.
spec fn Lane.is_first_taker(
  self,
  before: Lane,
  path: [AreaId],
  distance: Int,
  taker: AreaId?,
) -> Bool {
  taker == path.first_where(area => before.can_turn(area, distance))
    and if taker is some(area) {
      @tracks.get(area) is some(track)
        and before.tracks.get(area) is some(earlier)
        and track.origin(distance) != earlier.origin(distance)
        and track.has_used(earlier, distance)
    } else {
      @has_tracks_of(before)
    }
}

// Says whether a turn has been shared among the areas of `path`. Where nothing snaps, they take
// exactly its distance between them, or else as much as brings them all to their ends.
pub spec fn Lane.has_shared_turn(
  self,
  before: Lane,
  path: [AreaId],
  distance: Int,
  time: Int,
  taker: AreaId?,
) -> Bool {
  taken = @total_origin(distance) - before.total_origin(distance)
  @is_turned_from(before, path, distance, time)
    and @is_turned_in_order(before, path, distance)
    and @is_first_taker(before, path, distance, taker)
    and if before.is_free(path) {
      is_between(taken, 0, distance)
        and (taken == distance or every area in path { not @can_turn(area, distance) })
    }
}

// Offers a turn of the wheel to the areas of `path`, from the inside out.
pub fn Lane.turn(edit self, path: [AreaId], distance: Int, time: Time) -> Takers? {
  spec before = old self

  claim @has_shared_turn(before, path, distance, time, result?.innermost)

  var left = distance, takers: Takers? = none
  for at, area in path {
    invariant is_between(left, 0, distance) and (takers is not none or left == distance)
    invariant @is_turned_from(before, path[..at], distance, time)
    invariant @is_turned_in_order(before, path[..at], distance)
    invariant @is_first_taker(before, path[..at], distance, takers?.innermost)
    invariant left == 0 or every done in path[..at] { not @can_turn(done, distance) }
    invariant if before.is_free(path) {
      @total_origin(distance) + left == before.total_origin(distance) + distance
    }

    edit track = @tracks.get(area) else continue
    from = track.origin(distance)

    // What's left over from a list's last turn mustn't turn the page before its end has been read.
    left = track.turn(left, time, may_leap: takers is none)
    if track.origin(distance) != from {
      takers = Takers { innermost: takers?.innermost else area, outermost: area }
    }
  }

  takers
}

pub spec fn Lane.is_brought_forward_from(self, before: Lane, time: Int) -> Bool {
  @has_layouts_of(before)
    and every area, track in @tracks { track.is_brought_forward_from(before.tracks[area], time) }
}

// Sets off at `time` each glide that was waiting for a later one.
pub fn Lane.bring_forward(edit self, time: Time) {
  claim @is_brought_forward_from(old self, time)

  for _, edit track in @tracks { track.bring_forward(time) }
}
