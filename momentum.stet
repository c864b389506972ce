// Scrolling with momentum, for a toolkit that's written in C. The toolkit describes its scroll
// areas to a Scroller, and paints each one at the offset that it's given. Lengths are in device
// pixels.

import ./src/content { Item }
import ./src/gesture { Gesture, Lock, Touch, allows }
import ./src/curve { Time, max_time }
import ./src/lane { AreaId, Axis, Lane, Paths }
import ./src/layout { Viewport, max_viewport }
import ./src/problem { Problem }
import ./src/track { Track }
import ./src/trail { Point, Scale }
import ./src/wheel { Wheel }

// A panic would end the toolkit's process.
must not panic

pub type Axes = horizontal | vertical | both

fn Axes.has(self, axis: Axis) -> Bool {
  match self {
    :horizontal => axis == :horizontal
    :vertical => axis == :vertical
    :both => true
  }
}

// How far an area is scrolled. Paint its content at (-x, -y). While it's stretched, an offset is
// below zero or past the end of the content.
pub data AreaOffset { area: AreaId, x: Int, y: Int }

// What to paint. It has every area's offset, in the order that they were added.
pub data Frame { offsets: List<AreaOffset>, needs_another: Bool }

// The scroll areas of one window.
pub type Scroller {
  paths: Paths = Map(),
  horizontal: Lane = Lane {},
  vertical: Lane = Lane {},
  gesture: Gesture? = none,
  wheel: Wheel = Wheel.new(),
  scale: Scale = 100,
}
  claim @horizontal.is_within(@paths) and @vertical.is_within(@paths)
  // Nothing is left stuck under a finger that has gone.
  claim if @gesture is none { @horizontal.is_untouched() and @vertical.is_untouched() }
  // A gesture ends with its last finger.
  claim if @gesture is some(gesture) { gesture.has_any_finger() }
  // Once a gesture is locked, no call changes the lock until the gesture ends.
  claim every pub method {
    (old self).lock() == :undecided or @gesture is none or @lock() == (old self).lock()
  }
  // No other call adds or forgets a finger, so a gesture can't start afresh under the same ones.
  claim every pub method except [touch_down, touch_up, touch_cancel] {
    every finger: Int { @is_down(finger) == (old self).is_down(finger) }
  }
  // Edits, turns and frames leave the gesture alone.
  claim every pub method except [touch_down, touch_move, touch_up, touch_cancel, remove_area] {
    identical(@gesture, old @gesture)
  }
  // An area that's moving or has been dragged only ever stops within bounds, and on a snap point if
  // there are any, whatever calls come first.
  claim every pub method except [jump_to] {
    @horizontal.keeps_course_from(old @horizontal) and @vertical.keeps_course_from(old @vertical)
  }
  // An edit puts off the end of a fling or a glide by at most one spring.
  claim every pub method except [touch_up, turn_wheel, frame] {
    @horizontal.is_barely_later_than(old @horizontal)
      and @vertical.is_barely_later_than(old @vertical)
  }
  // Only a release starts a fling. No edit makes one out of an area that's just easing back, or
  // adds to what one could pass on.
  claim every pub method except [touch_up, frame] {
    @horizontal.is_no_livelier_than(old @horizontal)
      and @vertical.is_no_livelier_than(old @vertical)
  }
  // A stretch that grows with no move of the finger hides no pull, so dragging back undoes it pixel
  // for pixel.
  claim every pub method except [touch_move] {
    @horizontal.hides_no_pull_since(old @horizontal)
      and @vertical.hides_no_pull_since(old @vertical)
  }
  // What a gesture holds stays held until it ends, so no frame can move it.
  claim every pub method {
    if @gesture is not none {
      @horizontal.keeps_holds_of(old @horizontal) and @vertical.keeps_holds_of(old @vertical)
    }
  }
  // After an edit, a glide rests as near as it can to the distance that it had left, unless it's
  // taking a marked area to its end.
  claim every pub method except [jump_to, touch_down, touch_move, touch_up, turn_wheel, frame] {
    @horizontal.keeps_glides_of(old @horizontal) and @vertical.keeps_glides_of(old @vertical)
  }
  // No edit takes a marked area from its end. `frame` has its own claim for that.
  claim every pub method except [jump_to, touch_down, touch_move, touch_up, turn_wheel, frame] {
    @horizontal.keeps_ends_of(old @horizontal) and @vertical.keeps_ends_of(old @vertical)
  }
  // No edit stops a marked area from following.
  claim every pub method except [jump_to, touch_down, touch_move, touch_up, turn_wheel, frame] {
    @horizontal.keeps_following_of(old @horizontal) and @vertical.keeps_following_of(old @vertical)
  }
  // Once an edit has moved the end that a marked area is bound for, a turn back counts from what
  // the area shows.
  claim every pub method except [jump_to, touch_down, touch_move, touch_up, turn_wheel, frame] {
    @horizontal.turns_back_from_view_since(old @horizontal)
      and @vertical.turns_back_from_view_since(old @vertical)
  }
  // Only a marked area that's at its end ever starts to follow.
  claim every pub method {
    @horizontal.follows_only_from_ends_of(old @horizontal)
      and @vertical.follows_only_from_ends_of(old @vertical)
  }
  // Areas start unmarked, and only the toolkit changes that.
  claim every pub method except [set_follows_end] {
    @horizontal.has_marks_of(old @horizontal) and @vertical.has_marks_of(old @vertical)
  }
  // Only a turn, or removing its owner, ends or extends a run of the wheel.
  claim every pub method except [turn_wheel, remove_area] { identical(@wheel, old @wheel) }
  // The screen's scale stays as it was set.
  claim every pub method except [set_scale] { @scale == old @scale }
  // Touches, turns and frames never change the areas or what's in them.
  claim every pub method except [
    add_area,
    remove_area,
    set_viewport,
    insert_items,
    remove_items,
    set_item,
    set_items,
  ] {
    identical(@paths, old @paths)
      and @horizontal.has_layouts_of(old @horizontal)
      and @vertical.has_layouts_of(old @vertical)
  }

// Says whether nothing has changed since `before`, apart from one area's track along one axis.
spec fn Scroller.differs_only_in(self, before: Scroller, area: AreaId, axis: Axis) -> Bool {
  identical(@paths, before.paths) and identical(@gesture, before.gesture) and every other: AreaId {
    every way: Axis {
      (other == area and way == axis) or identical(@track(other, way), before.track(other, way))
    }
  }
}

spec fn Scroller.lock(self) -> Lock { @gesture?.lock else :undecided }

spec fn Scroller.is_down(self, finger: Int) -> Bool {
  @gesture is some(gesture) and gesture.has_finger(finger)
}

export fn Scroller.new() -> Scroller { Scroller {} }

// Sets the screen's scale in percent, so that scrolling feels the same on any screen. It starts as
// 100, which suits about 96 pixels an inch.
export fn Scroller.set_scale(edit self, percent: Int) fails Problem {
  claim if fails { identical(self, old self) }
  claim succeeds == (1 <= percent <= 10_000)
  claim if succeeds {
    @scale == percent and identical(self, Scroller { ..old self, scale: @scale })
  }

  @scale = Scale.of(percent) else fail :bad_scale
}

// Adds an empty area that scrolls along `axes`, inside `parent` if there is one.
export fn Scroller.add_area(edit self, area: AreaId, parent: AreaId?, axes: Axes) fails Problem {
  spec before = old self

  claim if fails { identical(self, before) }
  claim succeeds
    == (not before.paths.has(area) and if parent is some(outer) { before.paths.has(outer) })
  claim if succeeds {
    @paths.get(area) is some(path)
      and path == [area] + (if parent is some(outer) { before.paths[outer] } else { [] })
      and (@horizontal.tracks.has(area) == (axes != :vertical))
      and (@vertical.tracks.has(area) == (axes != :horizontal))
  }

  claim every other: AreaId { other == area or @has_same_area(before, other) }

  if @paths.has(area) { fail :area_exists }
  var path: List<AreaId> = [area]
  if parent is some(outer) { path.extend(@paths.get(outer) else fail :no_such_area) }

  @paths[area] = path
  if axes.has(:horizontal) { @horizontal.tracks[area] = Track.new() }
  if axes.has(:vertical) { @vertical.tracks[area] = Track.new() }
}

// Removes an area, and all the areas inside it.
export fn Scroller.remove_area(edit self, area: AreaId) fails Problem {
  spec before = old self

  claim if fails { identical(self, before) }
  claim succeeds == before.paths.has(area)
  claim if succeeds {
    every other, path in before.paths {
      if path.has(area) { not @paths.has(other) } else { @has_same_area(before, other) }
    }
  }

  // A gesture carries on with the areas that are left.
  claim if succeeds and before.gesture is some(earlier) {
    @gesture is some(gesture) and gesture.path == earlier.path.filter(other => @paths.has(other))
  }

  if not @paths.has(area) { fail :no_such_area }
  @paths.retain((_, path) => not path.has(area))
  @horizontal.tracks.retain((id, _) => @paths.has(id))
  @vertical.tracks.retain((id, _) => @paths.has(id))
  if edit @gesture is some(gesture) { gesture.keep_areas(@paths) }
  @wheel.keep_areas(@paths)
}

spec fn Scroller.has_same_area(self, before: Scroller, area: AreaId) -> Bool {
  @paths.get(area) == before.paths.get(area)
    and every axis: Axis { identical(@track(area, axis), before.track(area, axis)) }
}

// Sets how much of an area's content can be seen at once.
export fn Scroller.set_viewport(edit self, area: AreaId, axis: Axis, size: Int) fails Problem {
  claim if fails { identical(self, old self) }
  claim @differs_only_in(old self, area, axis)
  claim succeeds == ((old self).track(area, axis) is not none and 0 <= size <= max_viewport)

  // The content stays on its pixels, unless that would take it more than a viewport out of bounds.
  claim if succeeds {
    (old self).track(area, axis) is some(before)
      and @track(area, axis) is some(after)
      and after.layout.viewport == size
      and identical(after.layout.content, before.layout.content)
      and after.offset == after.layout.nearest_in_reach(before.offset)
  }

  edit track = @track(area, axis) else fail @why_no_track(area)
  if size < 0 { fail :negative_size }
  track.set_viewport(Viewport.of(size) else fail :too_long)
}

// Inserts items before the one at `index`, or at the end if `index` is the number of items.
export fn Scroller.insert_items(edit self, area: AreaId, axis: Axis, index: Int, items: [Item])
    fails Problem {
  claim if fails { identical(self, old self) }
  claim @differs_only_in(old self, area, axis)
  claim succeeds
    == ((old self).track(area, axis) is some(before)
      and before.layout.content.can_splice(index, index, items))

  // The new items take up their sizes, and all the others keep their sizes and their ways to snap.
  claim if succeeds { @is_spliced(old self, area, axis, index, index, items) }

  // The first item that shows stays on exactly the same pixel.
  claim if succeeds {
    (old self).track(area, axis) is some(before)
      and @track(area, axis) is some(after)
      and every item in 0..before.count() {
        if before.is_reading(item) {
          after.pixel_of(if index <= item { item + items.size } else { item })
            == before.pixel_of(item)
        }
      }
  }

  // It doesn't drift off afterward either, if the area was at rest and its viewport was full. That
  // includes an area under a finger that hasn't moved it.
  claim if succeeds {
    (old self).track(area, axis) is some(before)
      and @track(area, axis) is some(after)
      and if not before.owes_rest() and before.layout.content.length() >= before.layout.viewport {
        every item in index..before.count() {
          if before.is_reading(item) { not after.owes_rest() }
        }
      }
  }

  edit track = @track(area, axis) else fail @why_no_track(area)
  track.splice(index, index, items)
}

// Removes `count` items, starting with the one at `index`.
export fn Scroller.remove_items(edit self, area: AreaId, axis: Axis, index: Int, count: Int)
    fails Problem {
  claim if fails { identical(self, old self) }
  claim @differs_only_in(old self, area, axis)
  claim succeeds
    == ((old self).track(area, axis) is some(before)
      and 0 <= index <= index + count <= before.count())
  claim if succeeds { @is_spliced(old self, area, axis, index, index + count, []) }

  // An area that's easing or bouncing back to an edge is still bound for that edge.
  claim if succeeds {
    (old self).track(area, axis) is some(before)
      and @track(area, axis) is some(after)
      and after.keeps_edge_of(before)
  }

  edit track = @track(area, axis) else fail @why_no_track(area)
  track.splice(index, index.checked_add(count) else fail :no_such_item, [])
}

// Gives the item at `index` a new size or a new way to snap.
export fn Scroller.set_item(edit self, area: AreaId, axis: Axis, index: Int, item: Item)
    fails Problem {
  claim if fails { identical(self, old self) }
  claim @differs_only_in(old self, area, axis)
  claim succeeds
    == ((old self).track(area, axis) is some(before)
      and before.layout.content.can_splice(index, index + 1, [item]))
  claim if succeeds { @is_spliced(old self, area, axis, index, index + 1, [item]) }

  // If it's the item that's being read, its start stays put unless it has shrunk out of view.
  claim if succeeds {
    (old self).track(area, axis) is some(before)
      and @track(area, axis) is some(after)
      and if before.is_reading(index) and before.pixel_of(index) + item.size > 0 and item.size > 0 {
        after.pixel_of(index) == before.pixel_of(index)
      }
  }

  edit track = @track(area, axis) else fail @why_no_track(area)
  if not 0 <= index < track.count() { fail :no_such_item }
  track.splice(index, index + 1, [item])
}

// Gives as many items as there are in `items`, from the one at `index` on, their new sizes and ways
// to snap, as set_item on each in turn would. Unlike that, it's quick even during a fling.
export fn Scroller.set_items(edit self, area: AreaId, axis: Axis, index: Int, items: [Item])
    fails Problem {
  claim if fails or items.is_empty() { identical(self, old self) }
  claim @differs_only_in(old self, area, axis)
  claim succeeds
    == ((old self).track(area, axis) is some(before)
      and before.layout.content.can_splice(index, index + items.size, items))

  // The item that's being read stays on exactly the same pixel, unless it has shrunk out of view.
  claim if succeeds {
    (old self).track(area, axis) is some(before)
      and @track(area, axis) is some(after)
      and after.is_resized(before, index, items)
  }

  edit track = @track(area, axis) else fail @why_no_track(area)
  track.resize(index, items)
}

// Says whether one track has `items` in place of `from..to`, with the reader's place held.
spec fn Scroller.is_spliced(
  self,
  before: Scroller,
  area: AreaId,
  axis: Axis,
  from: Int,
  to: Int,
  items: [Item],
) -> Bool {
  before.track(area, axis) is some(earlier)
    and @track(area, axis) is some(track)
    and track.is_spliced(earlier, from, to, items)
}

// Moves an area at once, as a scroll bar does, to `offset` or the nearest edge. It ends any fling
// or glide there, and doesn't snap.
export fn Scroller.jump_to(edit self, area: AreaId, axis: Axis, offset: Int) fails Problem {
  claim if fails { identical(self, old self) }
  claim @differs_only_in(old self, area, axis)
  claim succeeds == ((old self).track(area, axis) is not none)
  claim if @track(area, axis) is some(after) {
    after.offset == offset.clamp(0, after.layout.max_offset()) and not after.motion.is_moving()
  }

  edit track = @track(area, axis) else fail @why_no_track(area)
  track.jump_to(offset)
}

// Marks an area as following its end along one axis, as a chat or a log does, or takes the mark
// off. While a marked area is at its end or on its way there, any change to its content or viewport
// sends it on to the new end. The call itself moves nothing.
export fn Scroller.set_follows_end(edit self, area: AreaId, axis: Axis, follows_end: Bool)
    fails Problem {
  claim if fails { identical(self, old self) }
  claim @differs_only_in(old self, area, axis)
  claim succeeds == ((old self).track(area, axis) is not none)
  claim if succeeds {
    (old self).track(area, axis) is some(before)
      and @track(area, axis) is some(after)
      and after.follows_end == follows_end
      and identical(after.layout, before.layout)
      and after.offset == before.offset
      and after.motion == before.motion
  }

  edit track = @track(area, axis) else fail @why_no_track(area)
  track.follows_end = follows_end
}

// A finger has landed on `area`, which is the innermost one under it. That stops the area and those
// around it. If other fingers are down, this one takes over their gesture, wherever it has landed.
export fn Scroller.touch_down(
  edit self,
  finger: Int,
  area: AreaId,
  time: Int,
  point: Point,
) -> Touch fails Problem {
  claim if fails { identical(self, old self) }
  claim succeeds == (0 <= time <= max_time and @paths.has(area) and not (old self).is_down(finger))

  claim if succeeds {
    every other: Int {
      @is_down(other) == (other == finger or (old self).is_down(other))
    }
  }

  claim if succeeds {
    @gesture is some(gesture)
      and gesture.is_led_by(finger)
      and gesture.is_at(finger, point)
      and gesture.path == ((old @gesture)?.path else @paths[area])
  }

  // Only a lone finger that stops nothing can be a tap. Pausing an area that's following is fine.
  claim if succeeds {
    result.may_be_tap == (old @gesture is none and not (old self).has_motion_to_stop(area))
  }

  // A first finger holds the areas under it along both axes, so no frame can move them. It moves
  // nothing, and stops nothing else. A later finger doesn't stop anything. Either way, any stretch
  // that's now held will be undone pixel for pixel.
  claim if succeeds {
    every axis: Axis {
      if old @gesture is none {
        @lane(axis).is_caught_from((old self).lane(axis), @paths[area])
      } else {
        @lane(axis).is_held_again_from((old self).lane(axis))
      }
    }
  }

  now = Time.of(time) else fail :bad_time
  path = @paths.get(area) else fail :no_such_area
  if edit @gesture is some(gesture) {
    gesture.add_finger(finger, now, point)
    @horizontal.hold_again()
    @vertical.hold_again()
    return gesture.describe(@horizontal, @vertical)
  }

  is_catch = @horizontal.has_motion_to_stop(path) or @vertical.has_motion_to_stop(path)
  gesture = Gesture.new(path, finger, now, point, may_be_tap: not is_catch)
  @gesture = gesture
  @horizontal.hold(path)
  @vertical.hold(path)
  gesture.describe(@horizontal, @vertical)
}

// Says whether an area, or one around it, is moving in any way other than just following its end.
spec fn Scroller.has_motion_to_stop(self, area: AreaId) -> Bool {
  @paths.get(area) is some(path) and any outer in path {
    any axis: Axis {
      @track(outer, axis) is some(track)
        and track.motion.is_moving()
        and not (track.motion is :chasing(_) and track.is_at_end())
    }
  }
}

// A finger has moved.
export fn Scroller.touch_move(edit self, finger: Int, time: Int, point: Point) -> Touch
    fails Problem {
  spec before = old self

  claim if fails { identical(self, before) }
  claim succeeds == (0 <= time <= max_time and before.is_down(finger))
  claim terminates

  // A lock never changes, and nothing at all changes along an axis that it leaves out.
  claim if succeeds {
    result.lock == @lock() and (before.lock() == :undecided or @lock() == before.lock())
  }

  claim if @lock() is :undecided | :vertical { identical(@horizontal, before.horizontal) }
  claim if @lock() is :undecided | :horizontal { identical(@vertical, before.vertical) }

  // Along the lock, the owner and the areas around it share just what the leading finger has moved.
  claim if succeeds {
    before.gesture is some(earlier)
      and @gesture is some(gesture)
      and gesture.is_at(finger, point)
      and every axis: Axis {
        if allows(gesture.lock, axis) {
          amount = earlier.scroll_for(finger, point, axis, @scale)
          @lane(axis).has_shared(before.lane(axis), gesture.path, amount)
        }
      }
  }

  // So no area ever goes against the finger, or further than it.
  claim if before.gesture is some(earlier) {
    every axis: Axis {
      @lane(axis).has_followed(before.lane(axis), earlier.step_to(finger, point, axis))
    }
  }

  // It locks as soon as there's something to scroll. That drops the areas inside the owner, and
  // leaves one that can be dragged that way if there was any.
  claim if succeeds {
    before.gesture is some(earlier)
      and @gesture is some(gesture)
      and if earlier.lock != :undecided
          or every axis: Axis { earlier.scroll_for(finger, point, axis, @scale) == 0 } {
            gesture.lock == earlier.lock and gesture.path == earlier.path
          } else {
            gesture.lock != :undecided
              and gesture.path == earlier.path.last_items(gesture.path.size)
              and every axis: Axis {
                if allows(gesture.lock, axis)
                    and earlier.path.any(area => before.lane(axis).can_drag(area)) {
                  gesture.path.first() is some(owner) and before.lane(axis).can_drag(owner)
                }
              }
          }
  }

  now = Time.of(time) else fail :bad_time
  edit gesture = @gesture else fail :no_such_finger
  step = gesture.move_finger(finger, now, point)
  shift = gesture.steer(step, @scale, @horizontal, @vertical)
  if allows(gesture.lock, :horizontal) { @horizontal.drag(gesture.path, shift.x) }
  if allows(gesture.lock, :vertical) { @vertical.drag(gesture.path, shift.y) }
  gesture.describe(@horizontal, @vertical)
}

// A finger has lifted from where it last was. If it's the last one, the gesture ends with a fling.
export fn Scroller.touch_up(edit self, finger: Int, time: Int) -> Touch fails Problem {
  spec before = old self

  claim if fails { identical(self, before) }
  claim succeeds == (0 <= time <= max_time and before.is_down(finger))

  // The gesture goes on for as long as any other finger is down.
  claim if succeeds {
    every other: Int {
      @is_down(other) == (other != finger and before.is_down(other))
    }
  }

  // When the gesture ends, all that it disturbed is bound for a resting point, within
  // longest_fling. Along an axis that the lock leaves out, it throws nothing.
  claim if succeeds {
    every axis: Axis {
      if @gesture is not none {
        identical(@lane(axis), before.lane(axis))
      } else if allows(before.lock(), axis) {
        @lane(axis).is_released_from(before.lane(axis), time)
      } else {
        @lane(axis).is_let_go_from(before.lane(axis), time)
      }
    }
  }

  // Along the lock, the owner gets the throw that the last finger's speed is worth on this screen.
  claim if succeeds and @gesture is none {
    before.gesture is some(gesture) and every axis: Axis {
      if allows(gesture.lock, axis) {
        throw = gesture.throw_along(axis, time, @scale)
        @lane(axis).has_thrown(before.lane(axis), gesture.path, throw)
      }
    }
  }

  now = Time.of(time) else fail :bad_time
  edit gesture = @gesture else fail :no_such_finger
  lifted = gesture.lift_finger(finger, now)
  touch = gesture.describe(@horizontal, @vertical)
  velocity = lifted else return touch

  (across, down) = velocity.throws(now, @scale)
  if allows(gesture.lock, :horizontal) {
    @horizontal.release(gesture.path, across)
  } else {
    @horizontal.let_go(now)
  }

  if allows(gesture.lock, :vertical) {
    @vertical.release(gesture.path, down)
  } else {
    @vertical.let_go(now)
  }

  @gesture = none
  touch
}

// Ends any gesture without a fling, as when the window loses the touch.
export fn Scroller.touch_cancel(edit self, time: Int) fails Problem {
  claim if fails { identical(self, old self) }
  claim succeeds == (0 <= time <= max_time)
  claim if succeeds { @gesture is none }
  claim if succeeds {
    every axis: Axis { @lane(axis).is_let_go_from((old self).lane(axis), time) }
  }

  now = Time.of(time) else fail :bad_time
  @horizontal.let_go(now)
  @vertical.let_go(now)
  @gesture = none
}

// The wheel has turned over `area`, which is the innermost one under the pointer. `distance` is in
// pixels, and is positive toward the end. Returns the innermost area that took any of it, which
// the next frames glide along. While a finger is down, a turn changes nothing.
export fn Scroller.turn_wheel(
  edit self,
  area: AreaId,
  axis: Axis,
  time: Int,
  distance: Int,
) -> AreaId? fails Problem {
  // The claims spell out the 500 ms, so that a slip in src/wheel.stet's constants can't pass.
  spec lead = (old @wheel).time - time

  claim if fails { identical(self, old self) }
  claim succeeds == (0 <= time <= max_time and @paths.has(area))
  claim if distance == 0 or old @gesture is not none {
    identical(self, old self) and if succeeds { result is none }
  }

  // The areas that it's offered to share it from the inside out. Each that takes any is bound for a
  // resting point, within 0.2 seconds. Nothing else changes, unless it's over 500 ms before the
  // last turn, and then each glide that was waiting for a later time sets off first.
  claim if succeeds and distance != 0 and @gesture is none {
    offered = (old @wheel).offered(@paths[area], axis, time)
    @wheel.time == (if 0 <= lead <= 500_000 { (old @wheel).time } else { time })
      and if lead <= 500_000 {
        @lane(axis).has_shared_turn((old self).lane(axis), offered, distance, @wheel.time, result)
      } else {
        any recovered: Lane {
          recovered.is_brought_forward_from((old self).lane(axis), time)
            and @lane(axis).has_shared_turn(recovered, offered, distance, time, result)
        }
      }
  }

  claim every other: Axis {
    other == axis
      or if succeeds and distance != 0 and @gesture is none and lead > 500_000 {
        @lane(other).is_brought_forward_from((old self).lane(other), time)
      } else {
        identical(@lane(other), (old self).lane(other))
      }
  }

  now = Time.of(time) else fail :bad_time
  path = @paths.get(area) else fail :no_such_area
  if distance == 0 or @gesture is not none { return none }

  // A glide that a wild time began would keep the frames going until then, and this turn may not
  // reach its area.
  if @wheel.is_set_back_by(now) {
    @horizontal.bring_forward(now)
    @vertical.bring_forward(now)
  }

  @wheel.turn(edit @lane(axis), path, axis, now, distance)
}

// Moves everything on to `time`, in microseconds on the same clock as the touches. Ask for a frame
// after any call that changes the Scroller, and keep asking while `needs_another` is true. Drop the
// Frame when you've painted it.
export fn Scroller.frame(edit self, time: Int) -> Frame fails Problem {
  spec before = old self

  claim if fails { identical(self, before) }
  claim succeeds == (0 <= time <= max_time)
  claim terminates

  // Whatever this frame stops is within bounds, and on a snap point if there are any.
  claim if succeeds {
    every axis: Axis { @lane(axis).is_frame_after(before.lane(axis), time) }
  }

  // Motion along one axis never sets anything off along the other.
  claim every axis: Axis {
    before.lane(axis).is_moving() or @lane(axis).has_tracks_of(before.lane(axis))
  }

  // Without a fling, no area sets off another or changes where it's bound, and each that's gliding
  // or following goes straight there.
  claim every axis: Axis {
    before.lane(axis).has_throw() or @lane(axis).is_unprompted_since(before.lane(axis))
  }

  // No area is passed more than a fling had left of the finger's throw.
  claim every axis: Axis {
    every limit: Int {
      if before.lane(axis).has_unspent_within(limit) { @lane(axis).has_unspent_within(limit) }
    }
  }

  // It asks for another frame exactly when something is moving.
  claim if succeeds {
    result.needs_another == (@horizontal.is_moving() or @vertical.is_moving())
  }

  // So when the frames stop and no finger is down, no area is left stretched.
  claim if succeeds and not result.needs_another and @gesture is none {
    @horizontal.is_at_rest() and @vertical.is_at_rest()
  }

  // The offsets that it returns are the ones that those claims are about.
  claim if succeeds {
    result.offsets.size == @paths.size
      and every at, shown in result.offsets { shown.area == @paths.keys()[at] and @shows(shown) }
  }

  // Frames never put off the time by which all motion ends, and after that they aren't needed. An
  // area that an edit has displaced is back within one spring of this frame.
  claim every limit: Int {
    if succeeds and before.is_due_by(limit, time) {
      @ends_by(limit) and (time < limit or not result.needs_another)
    }
  }

  now = Time.of(time) else fail :bad_time
  @horizontal.advance(@paths, now)
  @vertical.advance(@paths, now)
  Frame {
    offsets: @paths.map((area, _) => @offset_of(area)),
    needs_another: @horizontal.is_moving() or @vertical.is_moving(),
  }
}

spec fn Scroller.ends_by(self, limit: Int) -> Bool {
  @horizontal.ends_by(limit) and @vertical.ends_by(limit)
}

spec fn Scroller.is_due_by(self, limit: Int, now: Int) -> Bool {
  @horizontal.is_due_by(limit, now) and @vertical.is_due_by(limit, now)
}

// Returns an area's offset now, for layout that happens between frames.
export fn Scroller.offset(self, area: AreaId) -> AreaOffset fails Problem {
  claim succeeds == @paths.has(area)
  claim if succeeds { result.area == area and @shows(result) }

  if not @paths.has(area) { fail :no_such_area }
  @offset_of(area)
}

spec fn Scroller.shows(self, shown: AreaOffset) -> Bool {
  @horizontal.shows(shown.area, shown.x) and @vertical.shows(shown.area, shown.y)
}

fn Scroller.offset_of(self, area: AreaId) -> AreaOffset {
  AreaOffset { area, x: @horizontal.offset(area), y: @vertical.offset(area) }
}

fn Scroller.lane(self, axis: Axis) -> edit Lane {
  match axis {
    :horizontal => @horizontal
    :vertical => @vertical
  }
}

fn Scroller.track(self, area: AreaId, axis: Axis) -> edit Track? { @lane(axis).tracks.get(area) }

fn Scroller.why_no_track(self, area: AreaId) -> Problem {
  if @paths.has(area) { :wrong_axis } else { :no_such_area }
}
