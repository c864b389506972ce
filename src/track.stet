// One area's scrolling along one axis.

import ./content { Content, Item, Length }
import ./curve { Throw, Time, free_curve_closes_in, longest_fling, spring_time }
import ./layout { Layout, Neighbors, Offset, Viewport }
import ./motion { Flight, Hold, Motion, chase, hurried, sprung, thrown }
import ./problem { Problem }
import ./signed { Distance, is_between, is_beyond, no_further }
import ./stretch { max_position, max_pull, offset_at }
import ./upset { Upset }

pub type Track {
  pub readonly layout: Layout,
  pub readonly offset: Offset = 0,
  pub readonly motion: Motion = :still,
  // The mark. If the track is at its end, an edit sends it on to the new one.
  pub follows_end: Bool = false,
}
  claim @offset == @layout.nearest_in_reach(@offset)
  claim @motion.is_sound(@layout, @offset)

pub fn Track.new() -> Track {
  Track { layout: Layout { content: Content.new(), viewport: 0 } }
}

pub fn Track.count(self) -> Size { @layout.content.count() }

pub fn Track.can_scroll(self) -> Bool {
  claim result == (@layout.content.length() > @layout.viewport)

  @layout.can_scroll()
}

// A track that has shrunk to fit doesn't scroll, but a finger that has it can still drag it back.
pub fn Track.can_drag(self) -> Bool { @can_scroll() or (@motion is :held(hold) and hold.slack > 0) }

// Says whether it can go the way of `direction`'s sign without stretching.
pub fn Track.has_room(self, direction: Int) -> Bool {
  @can_drag()
    and is_beyond(if direction > 0 { @layout.max_offset() } else { 0 }, @offset, direction)
}

fn Track.stretch(self) -> Int { @layout.stretch_at(@offset) }

// Returns the pixel of the viewport at which an item starts.
pub fn Track.pixel_of(self, index: Int) -> Int {
  require 0 <= index <= @count()

  @layout.content.start_of(index) - @offset
}

// Says whether the item is the first one that shows.
pub spec fn Track.is_reading(self, index: Int) -> Bool {
  0 <= index < @count()
    and @layout.content.start_of(index) <= max(@offset, 0)
    and max(@offset, 0) < @layout.content.start_of(index + 1)
    and @pixel_of(index) < @layout.viewport
}

// Returns the first item that shows, and the pixel at which it starts.
fn Track.reading(self) -> (Size, Int)? {
  claim every index in 0..@count() { @is_reading(index) == (result?.0 == index) }

  index = try @layout.content.find_item(max(@offset, 0))
  if @pixel_of(index) < @layout.viewport { (index, @pixel_of(index)) } else { none }
}

// Returns where it would rest if it were left alone.
pub fn Track.destination(self) -> Int { @motion.destination(@layout, @offset) }

pub fn Track.is_at_end(self) -> Bool { @destination() == @layout.max_offset() }

pub spec fn Track.is_marked_at_end(self) -> Bool {
  @follows_end and @destination() == max(@layout.content.length() - @layout.viewport, 0)
}

// Says whether the track is at its end, if `earlier` was marked and at its own. If that was at
// rest, this is too, or else the next frame will set it off.
pub spec fn Track.keeps_end_of(self, earlier: Track) -> Bool {
  if earlier.is_marked_at_end() {
    @destination() == max(@layout.content.length() - @layout.viewport, 0) and match earlier.motion {
      :still | :behind(_) => @motion is :still | :behind(_)
      :following(_) => @motion is :still | :following(_)
      else => true
    }
  }
}

// Says whether a marked track is still following, or at its very end, if `earlier` was. If its end
// has moved, a turn back will count from what it shows.
pub spec fn Track.keeps_following_of(self, earlier: Track) -> Bool {
  if earlier.is_marked_at_end() {
    (if earlier.has_joined_end() { @has_joined_end() })
      and if @destination() - @offset != earlier.destination() - earlier.offset {
        @turns_back_from_view()
      }
  }
}

spec fn Track.turns_back_from_view(self) -> Bool {
  @origin(-1) == @layout.nearest_in_bounds(@offset)
}

// Says whether the track is bound for the same edge, if `earlier` was on its way back from a
// stretch past one. The wheel, or a fling that has more to pass on, has its own rules.
pub spec fn Track.keeps_edge_of(self, earlier: Track) -> Bool {
  if earlier.motion is :displaced | :settling(_) | :behind(_) | :following(_) {
    (if earlier.offset < 0 and earlier.destination() == 0 { @destination() == 0 })
      and if earlier.offset > earlier.layout.max_offset() and earlier.is_at_end() { @is_at_end() }
  }
}

pub fn Track.is_following(self) -> Bool { @motion.is_following(@layout) }

// Says whether it has got to its end, or is following it. Being bound there isn't enough.
fn Track.has_joined_end(self) -> Bool { @offset >= @layout.max_offset() or @is_following() }

// Says whether a landing finger would stop anything. Following only pauses.
pub fn Track.has_motion_to_stop(self) -> Bool {
  @motion.is_moving() and not (@motion is :behind(_) | :following(_) and @is_following())
}

fn Track.start_edit(self) -> Upset {
  Upset {
    old_offset: @offset,
    old_stretch: @stretch(),
    offset: @offset,
    seeks_end: @follows_end and @is_at_end(),
    had_joined_end: @has_joined_end(),
    way_back: @motion.way_back(@layout, @offset),
  }
}

pub fn Track.set_viewport(edit self, viewport: Viewport) {
  claim if (old @motion).is_moving() { @is_on_course() }
  claim @keeps_following_of(old self)

  if viewport == @layout.viewport { return }
  var upset = @start_edit()
  @layout.viewport = viewport
  upset.add_viewport(@layout)
  (@offset, @motion) = (upset.offset, @motion.after_edit(@layout, upset))
}

pub fn Track.jump_to(edit self, offset: Int) {
  @offset = @layout.nearest_in_bounds(offset)
  @motion = if @motion is :held(hold) {
    :held(Hold { position: @offset, is_disturbed: hold.is_disturbed })
  } else {
    :still
  }
}

// Replaces the items `from..to` with `items`, and holds the reader's place.
pub fn Track.splice(edit self, from: Int, to: Int, items: [Item]) fails Problem {
  spec before = old self

  claim if fails { identical(self, before) }
  claim succeeds == before.layout.content.can_splice(from, to, items)
  claim if succeeds { @is_spliced(before, from, to, items) }

  // No edit stops a fling from coming to a proper rest.
  claim if before.motion.is_moving() { @is_on_course() }

  claim @keeps_following_of(before)

  // No removal keeps it from the edge that it's returning to.
  claim if items.is_empty() { @keeps_edge_of(before) }

  // An edit that leaves the stretch as it was loses none of the finger's pull.
  claim if before.motion is :held(hold) and hold.position.abs() <= max_pull {
    if before.stretch() != 0 and @stretch() == before.stretch() {
      @position() - @offset == hold.position - before.offset
    }
  }

  var upset = @start_edit()
  change = @layout.content.splice(from, to, items)
  upset.add_change(change, @layout.viewport)
  (@offset, @motion) = (upset.offset, @motion.after_edit(@layout, upset))
}

// Says whether this is `before`, with `items` in place of its items `from..to`, and with the item
// that was being read still on its pixel if the change was above or below it.
pub spec fn Track.is_spliced(self, before: Track, from: Int, to: Int, items: [Item]) -> Bool {
  0 <= from <= to <= before.count()
    and @layout.content.is_spliced(before.layout.content, from, to, items)
    and @layout.viewport == before.layout.viewport
    and every index in 0..before.count() {
      if before.is_reading(index) {
        (if to <= index {
          @pixel_of(index + items.size - (to - from)) == before.pixel_of(index)
        }) and if index < from { @pixel_of(index) == before.pixel_of(index) }
      }
    }
}

// Gives the items from `from` on new sizes and ways to snap. It holds the reader's place as a
// splice of each in turn would, but works out the motion that carries on only once.
pub fn Track.resize(edit self, from: Int, items: [Item]) fails Problem {
  spec before = old self

  claim if fails or items.is_empty() { identical(self, before) }
  claim succeeds == before.layout.content.can_splice(from, from + items.size, items)
  claim if succeeds { @is_resized(before, from, items) }
  claim @keeps_glide_of(before) and @keeps_end_of(before) and @keeps_following_of(before)
  claim if before.motion.is_moving() { @is_on_course() }
  claim @motion.is_no_livelier_than(before.motion) and @motion.is_barely_later_than(before.motion)
  claim @keeps_course_from(before) and @hides_no_pull_since(before)
  claim (@motion is :held(_)) == (before.motion is :held(_))
  claim if @motion.is_set_to_follow() {
    before.motion.is_set_to_follow() or before.is_marked_at_end()
  }

  if items.is_empty() and 0 <= from <= @count() { return }
  var upset = @start_edit()
  reading = @reading()
  changes = @layout.content.resize(from, items)
  for change in changes {
    invariant upset.offset >= -@layout.viewport

    upset.add_change(change, @layout.viewport)
  }

  // In a stretch at the start, an empty item that grew would take the place from the one being
  // read.
  if reading is some((index, pixel)) and @layout.content.size_of(index) > max(-pixel, 0) {
    upset.offset = @layout.content.start_of(index) - pixel
  }

  (@offset, @motion) = (upset.offset, @motion.after_edit(@layout, upset))
}

// Says whether this is `before`, with `items` in place of as many from `from` on, and with the item
// that was being read still on its pixel unless it has shrunk out of view.
pub spec fn Track.is_resized(self, before: Track, from: Int, items: [Item]) -> Bool {
  opaque

  @layout.content.is_spliced(before.layout.content, from, from + items.size, items)
    and @layout.viewport == before.layout.viewport
    and every index in 0..before.count() {
      size = @layout.content.size_of(index)
      if before.is_reading(index) and size > 0 and before.pixel_of(index) + size > 0 {
        @pixel_of(index) == before.pixel_of(index)
      }
    }
}

// Says whether the track has come to a proper rest, or is on its way to one.
pub spec fn Track.is_on_course(self) -> Bool {
  opaque

  claim if result { @motion is not :held(_) }

  @motion.is_moving() or (@motion is :still and @layout.is_resting_point(@offset))
}

// Says whether the track is moving, or will settle once the finger that has it lifts.
pub spec fn Track.owes_rest(self) -> Bool { @motion.is_moving() or @motion.is_disturbed() }

// Says whether the track still owes any rest that `earlier` did, or else has come to a proper one.
pub spec fn Track.keeps_course_from(self, earlier: Track) -> Bool {
  if earlier.owes_rest() { @owes_rest() or @is_on_course() }
}

// Says whether a frame at `now` has nothing more to do for the track.
pub spec fn Track.is_current(self, now: Time) -> Bool {
  match @motion {
    :displaced | :behind(_) => false
    :coasting(flight) | :settling(flight) | :wheeling(flight) | :following(flight) =>
      now < flight.curve.end()
    else => true
  }
}

// Says whether a frame at `now` could have made this track from `earlier`. If it has changed, it
// wasn't under a finger, and it's either still moving or has come to a proper rest. A frame never
// sets a track to follow.
pub spec fn Track.is_frame_after(self, earlier: Track, now: Time) -> Bool {
  @is_current(now)
    and (earlier.motion.is_set_to_follow() or not @motion.is_set_to_follow())
    and (identical(self, earlier) or (earlier.motion is not :held(_) and @is_on_course()))
}

pub fn Track.fling(edit self, throw: Throw) {
  claim @is_on_course() and @motion.ends_by(throw.start + throw.duration + spring_time)
  claim @offset == old @offset and identical(@layout, old @layout)
  claim @has_taken(throw, (old self).is_following())
  claim is_between(@motion.unspent(), 0, throw.distance)
  claim (old self).is_following() or not @motion.is_set_to_follow()

  @motion = if @is_following() and throw.distance >= 0 {
    hurried(@layout, @offset, throw)
  } else {
    thrown(@layout, @offset, throw)
  }
}

// Says whether it's carrying a throw. One that was following its end does so still if it's thrown
// forward, and keeps the throw only if that would take it further.
pub spec fn Track.has_taken(self, throw: Throw, was_following: Bool) -> Bool {
  if not was_following or throw.distance < 0 { return @motion.carries(@layout, @offset, throw) }
  @is_at_end()
    and @has_joined_end()
    and if throw.distance <= max(@layout.max_offset() - @offset, 0) {
      @motion.drive() == :idle
    } else {
      @motion.carries(@layout, @offset, throw)
    }
}

// Spends a throw that has nowhere to go on a stretch and a spring back, and moves on to `now`.
pub fn Track.bounce(edit self, throw: Throw, now: Time) {
  claim @is_on_course() and @is_current(now) and @motion.ends_by(throw.start + spring_time)
  claim identical(@layout, old @layout) and @motion.unspent() == 0

  @motion = sprung(@layout, @offset, throw)
  if @motion is :settling(flight) { @settle(flight, now) }
}

// Moves the track on to `now`. If it runs out of room, it returns the motion that it couldn't use.
pub fn Track.advance(edit self, now: Time) -> Throw? {
  spec before = old self

  claim identical(@layout, before.layout)
  claim if before.motion.is_moving() { @is_on_course() } else { identical(self, before) }
  claim @motion.is_no_livelier_than(before.motion) and @has_glided_from(before)
  claim before.motion is :coasting(_) or @destination() == before.destination()
  claim if before.motion is :settling(flight) {
    flight.stop == if @motion is :settling(later) { later.stop } else { @offset }
  }

  claim @is_current(now) and (result is none or before.motion is :coasting(_))
  claim if result is some(unused) {
    is_between(unused.distance, 0, before.motion.unspent()) and @motion.unspent() == 0
  }

  claim every limit: Int {
    if before.motion.is_due_by(limit, now) {
      @motion.ends_by(limit) and if result is some(unused) { unused.ends_by(limit) }
    }
  }

  match @motion {
    :coasting(flight) => return @coast(flight, now)
    :settling(flight) => @settle(flight, now)
    :wheeling(flight) | :following(flight) => @roll(flight, now)
    :behind(stop) => @motion = chase(stop, @offset, now)
    :displaced => @bounce(Throw.none_at(now), now)
    :still | :held(_) => {}
  }

  none
}

fn Track.settle(edit self, flight: Flight, now: Time) {
  proved require @motion == :settling(flight)

  curve = flight.curve.at(now)
  offset = @layout.nearest_in_reach(flight.stop - curve.remaining())
  unspent = no_further(flight.unspent - (offset - @offset), flight.unspent)
  @offset = offset
  @motion = if curve.has_arrived() {
    :still
  } else {
    :settling(Flight { ..flight, curve, unspent })
  }
}

fn Track.roll(edit self, flight: Flight, now: Time) {
  proved require @motion == :wheeling(flight) or @motion == :following(flight)

  proof free_curve_closes_in(flight.curve, now)
  later = Flight { ..flight, curve: flight.curve.at(now) }
  @offset = flight.stop - later.curve.remaining()
  @motion = match @motion {
    _ if @offset == flight.stop => :still
    :wheeling(_) => :wheeling(later)
    else => :following(later)
  }
}

fn Track.coast(edit self, flight: Flight, now: Time) -> Throw? {
  proved require @motion == :coasting(flight)

  direction = flight.curve.remaining()
  landing = @offset + direction
  curve = flight.curve.at(now)
  proof free_curve_closes_in(flight.curve, now)
  if curve.now < curve.end() and is_beyond(flight.stop, landing - curve.remaining(), direction) {
    @offset = @layout.nearest_in_reach(landing - curve.remaining())
    @motion = :coasting(Flight { ..flight, curve })
    return none
  }

  // The next area takes over from the very moment of arrival, which is usually between two frames.
  stop = flight.stop
  arrival = flight.curve.first_where(now, then => {
    not is_beyond(stop, landing - then.remaining(), direction)
  })

  proof free_curve_closes_in(flight.curve, arrival.now)
  if is_beyond(stop, @offset, direction) { @offset = stop }
  @bounce(Throw.none_at(arrival.now), now)
  arrival.rest(arrival.remaining())
}

// Stops the track under a finger, exactly where it was last shown.
pub fn Track.hold(edit self) {
  claim @is_caught_from(old self)

  @motion = :held(@fresh_hold())
}

// A track that's caught hides no pull, so a drag undoes any stretch pixel for pixel. If it was
// following its end, it only pauses.
pub spec fn Track.is_caught_from(self, earlier: Track) -> Bool {
  @motion is :held(hold)
    and hold.is_disturbed == earlier.owes_rest()
    and hold.is_following == earlier.is_following()
    and hold.position == @offset
    and @offset == earlier.offset
    and identical(@layout, earlier.layout)
}

fn Track.fresh_hold(self) -> Hold {
  is_disturbed = if @motion is :held(hold) { hold.is_disturbed } else { @motion.is_moving() }
  Hold { position: @offset, slack: @stretch().abs(), is_disturbed, is_following: @is_following() }
}

fn Track.as_held(self) -> Hold {
  if @motion is :held(hold) { hold } else { @fresh_hold() }
}

// Returns where the finger has put the content, before any resistance at an edge.
pub fn Track.position(self) -> Int { @as_held().position }

// A position has two parts: how far the track is scrolled, and how far it's pulled past an edge.
pub spec fn Track.scrolled(self) -> Int { @layout.nearest_in_bounds(@position()) }

pub spec fn Track.pull(self) -> Int { @position() - @scrolled() }

// Says whether a held track that's further out of bounds than it was shows all of its pull.
pub spec fn Track.hides_no_pull_since(self, earlier: Track) -> Bool {
  if @motion is :held(hold) and @stretch().abs() > earlier.stretch().abs() {
    hold.position == @offset
  }
}

// Says whether a drag the way of `direction`'s sign could take it any further.
pub spec fn Track.can_take(self, direction: Int, room: Room) -> Bool {
  limit = match room {
    :back_to_edge => @scrolled()
    :within_bounds => if direction > 0 { @layout.max_offset() } else { 0 }
    :past_edge => if direction > 0 { max_position } else { -max_position }
  }

  is_beyond(limit, @position(), direction)
}

// Says whether it has gone only the way of `direction`'s sign, and no further than `room` allows.
// A stretch that hides no pull has to be undone pixel for pixel. Only going back stops it
// following.
pub spec fn Track.is_dragged_from(self, earlier: Track, direction: Int, room: Room) -> Bool {
  identical(self, earlier)
    or (@motion.is_disturbed()
      and identical(@layout, earlier.layout)
      and is_beyond(@position(), earlier.position(), direction)
      and @is_following() == (earlier.is_following() and direction > 0)
      and (room == :past_edge or not is_beyond(@pull(), 0, direction))
      and (earlier.position() != earlier.offset
        or is_beyond(@pull(), 0, direction)
        or @position() == @offset)
      and (room != :back_to_edge or @scrolled() == earlier.scrolled()))
}

// How far a drag may take a track.
pub type Room = back_to_edge | within_bounds | past_edge

// Moves the track by as much of `amount` as there's room for, and returns the rest.
pub fn Track.drag(edit self, amount: Distance, room: Room) -> Distance {
  claim @position() + result == (old self).position() + amount
  claim min(amount, 0) <= result <= max(amount, 0)
  claim @is_dragged_from(old self, amount, room)
  claim result == 0 or not @can_take(amount, room)

  from = @position()
  edge = @layout.nearest_in_bounds(from)
  (low, high) = match room {
    :back_to_edge => (edge, edge)
    :within_bounds => (0, @layout.max_offset())
    :past_edge => (-max_position, max_position)
  }

  position = (from + amount).clamp(min(low, from), max(high, from))
  if position != from {
    // Slack that has been undone is gone, so going out again resists.
    pull_left = if from > edge { position - edge } else { edge - position }
    slack = pull_left.clamp(0, @as_held().slack)
    is_following = @is_following() and position > from
    hold = Hold { position, slack, is_disturbed: true, is_following }
    (@offset, @motion) = (offset_at(@layout, position, slack), :held(hold))
  }

  amount - (position - from)
}

// Lets go of the track, if it's held. It follows its end, or springs to the nearest resting point.
pub fn Track.let_go(edit self, time: Time) {
  claim @is_let_go_from(old self, time)

  :held(hold) = @motion else return
  @motion = if hold.is_following {
    chase(@layout.max_offset(), @offset, time)
  } else if hold.is_disturbed {
    sprung(@layout, @offset, Throw.none_at(time))
  } else {
    :still
  }
}

// Letting go moves nothing by itself, and starts no fling. It only sets off a track that had been
// disturbed.
pub spec fn Track.is_let_go_from(self, earlier: Track, time: Time) -> Bool {
  :held(hold) = earlier.motion else return identical(self, earlier)
  @offset == earlier.offset
    and @motion.ends_by(time + spring_time)
    and @motion.drive() == :idle
    and @destination() == earlier.destination()
    and @motion.is_set_to_follow() == (hold.is_following and @offset != @layout.max_offset())
    and if hold.is_disturbed { @is_on_course() } else { @motion is :still }
}

// Says whether the track was let go at `time`, or else thrown so that it will rest in good time.
pub spec fn Track.is_released_from(self, earlier: Track, time: Time) -> Bool {
  @is_let_go_from(earlier, time) or (@is_on_course() and @motion.ends_by(time + longest_fling))
}

// Returns where the wheel is still taking the track, or else where it was last shown, within
// bounds.
pub fn Track.goal(self) -> Length {
  if @motion is :wheeling(flight) { flight.stop } else { @layout.nearest_in_bounds(@offset) }
}

// Returns where a turn the way of `direction`'s sign counts from. The reader never asked for a goal
// that an edit has sent on, so going back doesn't have to undo that first.
pub fn Track.origin(self, direction: Int) -> Length {
  if direction < 0 and @motion.is_sent_on() { @layout.nearest_in_bounds(@offset) } else { @goal() }
}

// Says whether its origin is short of the end that `direction`'s sign points to. One that's
// following its end counts as being there.
pub spec fn Track.can_turn(self, direction: Int) -> Bool {
  is_beyond(if direction > 0 { @layout.max_offset() } else { 0 }, @origin(direction), direction)
    and not (direction > 0 and @is_following())
}

// Says whether the wheel has the track, or else it's at rest. Either way, it can't bounce.
spec fn Track.is_gliding_or_still(self) -> Bool { @motion is :wheeling(_) | :still }

// Says whether a turn has left the track alone, or else sent it to a resting point ahead. That's
// within `distance`, or else it's the very next.
pub spec fn Track.is_turned_from(self, earlier: Track, distance: Int, time: Int) -> Bool {
  identical(self, earlier)
    or (earlier.can_turn(distance)
      and identical(@layout, earlier.layout)
      and @offset == earlier.offset
      and @is_gliding_or_still()
      and @is_on_course()
      and @origin(distance) == @goal()
      and @motion.ends_by(time + 200_000)
      and @layout.is_resting_point(@goal())
      and is_beyond(@goal(), earlier.origin(distance), distance)
      and (is_between(@goal(), earlier.origin(distance), earlier.origin(distance) + distance)
        or @is_next_after(earlier.origin(distance))))
}

// Says whether there's no resting point between `from` and its goal.
spec fn Track.is_next_after(self, from: Int) -> Bool {
  every point: Length {
    if @layout.is_resting_point(point) { not min(from, @goal()) < point < max(from, @goal()) }
  }
}

// Says whether its goal has got at least as far as every resting point that was within `distance`.
pub spec fn Track.has_used(self, earlier: Track, distance: Int) -> Bool {
  every point: Length {
    if @layout.is_resting_point(point)
        and is_between(point, earlier.origin(distance), earlier.origin(distance) + distance) {
      is_between(point, earlier.origin(distance), @origin(distance))
    }
  }
}

// Says whether any glide that `earlier` had has kept its goal, and gone only toward it. So has one
// that was following.
pub spec fn Track.has_glided_from(self, earlier: Track) -> Bool {
  match earlier.motion {
    :wheeling(_) => @is_gliding_or_still()
      and @goal() == earlier.goal()
      and (if earlier.motion.is_sent_on() { @turns_back_from_view() })
      and is_between(@offset, earlier.offset, @goal())
    :behind(stop) | :following(Flight { stop, .. }) =>
      @motion is :behind(_) | :following(_) | :still and is_between(@offset, earlier.offset, stop)
    else => true
  }
}

// Says whether any glide that `earlier` had is bound for the resting point that's nearest to the
// distance that it had left, unless it's taking a marked track to its end.
pub spec fn Track.keeps_glide_of(self, earlier: Track) -> Bool {
  if earlier.motion is :wheeling(_) and not earlier.is_marked_at_end() {
    @is_gliding_or_still()
      and @goal() == @layout.nearest_resting_point(@offset + earlier.goal() - earlier.offset)
  }
}

// Moves the goal for a turn of the wheel, and returns what goes beyond the track's end. If there's
// no resting point within `distance`, it goes to the next one only if it `may_leap`.
pub fn Track.turn(edit self, distance: Int, time: Time, may_leap: Bool) -> Int {
  spec earlier = old self
  spec target = earlier.origin(distance) + distance

  claim result
    == if earlier.can_turn(distance) {
      target - target.clamp(0, @layout.max_offset())
    } else {
      distance
    }

  claim @is_turned_from(earlier, distance, time)
  claim if earlier.can_turn(distance) { @has_used(earlier, distance) }
  claim if may_leap {
    (@origin(distance) != earlier.origin(distance)) == earlier.can_turn(distance)
  } else {
    is_between(@origin(distance), earlier.origin(distance), target)
  }

  claim result == 0 or not @can_turn(distance)
  claim if @layout.is_free() { @origin(distance) + result == target }

  // A goal that's short of the end would stop the following, which only going back should do.
  if distance > 0 and @is_following() { return distance }

  from = @origin(distance)
  share = distance.clamp(-from, @layout.max_offset() - from)
  if share == 0 { return distance }

  Neighbors { goal: wanted, before, after } = @layout.neighbors_of(from + share)
  (near, far) = if share > 0 { (before, after) } else { (after, before) }
  within = if far == wanted { far } else { near }
  if is_beyond(within, from, share) {
    @motion = @motion.wheeled_to(within, @offset, time)
  } else if may_leap {
    @motion = @motion.wheeled_to(far, @offset, time)
  }

  distance - share
}

// Says whether a glide that was waiting for a later time will now rest within 0.2 seconds of
// `time`, at the same goal. Any other track is left alone.
pub spec fn Track.is_brought_forward_from(self, earlier: Track, time: Int) -> Bool {
  if earlier.motion is :wheeling(flight) | :following(flight) and flight.curve.start > time {
    @motion is :wheeling(_) | :following(_)
      and (@motion is :wheeling(_)) == (earlier.motion is :wheeling(_))
      and @motion.ends_by(time + 200_000)
      and @destination() == flight.stop
      and @offset == earlier.offset
  } else {
    identical(self, earlier)
  }
}

// Sets off a glide at `time`, if it was waiting for a later one.
pub fn Track.bring_forward(edit self, time: Time) {
  claim @is_brought_forward_from(old self, time)

  @motion = @motion.brought_forward(@offset, time)
}

// A turn of at most a viewport skips no pixel that shows at any resting point.
pub proof fn turn_skips_nothing(before: Track, after: Track, distance: Int, time: Int, pixel: Int) {
  spec layout = before.layout
  spec (from, to) = (before.origin(distance), after.origin(distance))
  spec (first, last) = (min(from, to), max(from, to))

  require after.is_turned_from(before, distance, time), distance.abs() <= layout.viewport
  require first + layout.viewport <= pixel < last

  claim every offset: Length { not layout.shows_at_rest(pixel, offset) }
}
