// A track under a finger, from when that lands until it lets go.

part of track

// A track that has shrunk to fit doesn't scroll, but a finger that has it can still drag it back.
pub fn Track.can_drag(self) -> Bool { @can_scroll() or (@motion is :held(hold) and hold.slack > 0) }

// Says whether it can go the way of `direction`'s sign without stretching.
pub fn Track.has_room(self, direction: Int) -> Bool {
  @can_drag()
    and is_beyond(if direction > 0 { @layout.max_offset() } else { 0 }, @offset, direction)
}

// Says whether a landing finger would stop anything. Following only pauses.
pub fn Track.has_motion_to_stop(self) -> Bool {
  @motion.is_moving() and not (@motion is :chasing(_) and @is_following())
}

// Stops the track under a finger, exactly where it was last shown.
pub fn Track.hold(edit self) {
  claim @is_caught_from(old self)

  @motion = :held(@fresh_hold())
}

fn Track.fresh_hold(self) -> Hold {
  release: Release = match @motion {
    :held(hold) => hold.release
    :still => :stay
    else => if @is_following() { :follow } else { :settle }
  }

  Hold { position: @offset, slack: @stretch().abs(), release }
}

fn Track.as_held(self) -> Hold {
  if @motion is :held(hold) { hold } else { @fresh_hold() }
}

// Returns where the finger has put the content, before any resistance at an edge.
pub fn Track.position(self) -> Int { @as_held().position }

// How far a drag may take a track.
pub type Room = back_to_edge | within_bounds | past_edge

// Moves the track by as much of `amount` as there's room for, and returns the rest.
pub fn Track.drag(edit self, amount: Distance, room: Room) -> Distance {
  claim @position() + result == (old self).position() + amount
  claim min(amount, 0) <= result <= max(amount, 0)
  claim @is_dragged_from(old self, amount, room)
  claim result == 0 or not @can_take(amount, room)

  from = @position()
  edge = @layout.nearest_in_bounds(from)
  (low, high) = match room {
    :back_to_edge => (edge, edge)
    :within_bounds => (0, @layout.max_offset())
    :past_edge => (-max_position, max_position)
  }

  position = (from + amount).clamp(min(low, from), max(high, from))
  if position != from {
    // Slack that has been undone is gone, so going out again resists.
    pull_left = if from > edge { position - edge } else { edge - position }
    slack = pull_left.clamp(0, @as_held().slack)
    release: Release = if @is_following() and position > from { :follow } else { :settle }
    hold = Hold { position, slack, release }
    (@offset, @motion) = (offset_at(@layout, position, slack), :held(hold))
  }

  amount - (position - from)
}

// Lets go of the track, if it's held. It follows its end, or springs to the nearest resting point.
pub fn Track.let_go(edit self, time: Time) {
  claim @is_let_go_from(old self, time)

  :held(hold) = @motion else return
  @motion = match hold.release {
    :stay => :still
    :settle => sprung(@layout, @offset, Throw.none_at(time))
    :follow => chase_to(@layout.max_offset(), @offset, time)
  }
}

// ---- What the claims say. Nothing below this line is ever run.

// A track that's caught hides no pull, so a drag undoes any stretch pixel for pixel. If it was
// following its end, it only pauses.
pub spec fn Track.is_caught_from(self, earlier: Track) -> Bool {
  @motion is :held(hold)
    and (hold.release != :stay) == earlier.owes_rest()
    and (hold.release == :follow) == earlier.is_following()
    and hold.position == @offset
    and @offset == earlier.offset
    and identical(@layout, earlier.layout)
}

// A position has two parts: how far the track is scrolled, and how far it's pulled past an edge.
pub spec fn Track.scrolled(self) -> Int { @layout.nearest_in_bounds(@position()) }

pub spec fn Track.pull(self) -> Int { @position() - @scrolled() }

// Says whether a drag the way of `direction`'s sign could take it any further.
pub spec fn Track.can_take(self, direction: Int, room: Room) -> Bool {
  limit = match room {
    :back_to_edge => @scrolled()
    :within_bounds => if direction > 0 { @layout.max_offset() } else { 0 }
    :past_edge => if direction > 0 { max_position } else { -max_position }
  }

  is_beyond(limit, @position(), direction)
}

// Says whether it has gone only the way of `direction`'s sign, and no further than `room` allows.
// A stretch that hides no pull has to be undone pixel for pixel. Only going back stops it
// following.
pub spec fn Track.is_dragged_from(self, earlier: Track, direction: Int, room: Room) -> Bool {
  identical(self, earlier)
    or (@motion.is_disturbed()
      and identical(@layout, earlier.layout)
      and is_beyond(@position(), earlier.position(), direction)
      and @is_following() == (earlier.is_following() and direction > 0)
      and (room == :past_edge or not is_beyond(@pull(), 0, direction))
      and (earlier.position() != earlier.offset
        or is_beyond(@pull(), 0, direction)
        or @position() == @offset)
      and (room != :back_to_edge or @scrolled() == earlier.scrolled()))
}

// Letting go moves nothing by itself, and starts no fling. It only sets off a track that had been
// disturbed.
pub spec fn Track.is_let_go_from(self, earlier: Track, time: Time) -> Bool {
  :held(hold) = earlier.motion else return identical(self, earlier)
  @offset == earlier.offset
    and @motion.ends_by(time + spring_time)
    and @motion.drive() == :idle
    and @destination() == earlier.destination()
    and @motion.is_set_to_follow() == (hold.release == :follow and @offset != @layout.max_offset())
    and if hold.release == :stay { @motion is :still } else { @is_on_course() }
}
