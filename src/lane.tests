import ./content { Item, Snap }

const inner: AreaId = 1
const middle: AreaId = 2
const outer: AreaId = 3

const paths: Paths =
  Map.of_pairs([(outer, [outer]), (middle, [middle, outer]), (inner, [inner, middle, outer])])

// Makes three nested tracks, each with room to scroll by the given number of 100-pixel items.
fn nested(rooms: [Size; 3], outer_snap: Snap = :free) -> Lane {
  var lane = Lane {}
  for index, area in reverse paths[inner] {
    var track = Track.new()
    track.set_viewport(300)
    snap: Snap = if area == outer { outer_snap } else { :free }
    track.splice(0, 0, List.filled(rooms[index] + 3, Item { size: 100, snap }))
    lane.tracks[area] = track
  }

  lane
}

fn Lane.offsets(self) -> List<Int> { paths[inner].map(area => @offset(area)) }

fn Lane.fling(edit self, area: AreaId, distance: Int) {
  @tracks[area].fling(Throw { start: 0, duration: 1_000_000, distance })
}

// Returns the offsets at each frame, until the lane stops.
fn Lane.play(edit self, step: Int = 16_000) -> List<List<Int>> {
  require step >= 1000, @tracks.all((area, _) => paths.has(area))

  var frames = List<List<Int>>()
  while @is_moving() {
    @advance(paths, (frames.size + 1) * step)
    frames.push(@offsets())
  }

  frames
}

test "a fling's unused distance goes to each parent in turn, at any frame rate" {
  var lane = nested([2, 3, 20])
  lane.fling(inner, 1000)
  expect lane.play(each(1000, 16_000, 5_000_000)).last() == [200, 300, 500]
}

test "a fling keeps its speed as it passes to a parent" {
  var split = nested([2, 3, 20]), whole = nested([20, 0, 0])
  split.fling(inner, 1000)
  whole.fling(inner, 1000)
  parts = split.play()

  // Each of the two handovers rounds what's left to a whole pixel.
  for index, frame in whole.play().first_items(50) {
    expect (parts[index].sum() - frame[0]).abs() <= 2
  }
}

test "only the outermost area that can scroll bounces" {
  var lane = nested([2, 1, 0])
  lane.fling(inner, 1000)
  frames = lane.play()
  expect frames.all(frame => frame[0] <= 200 and frame[2] == 0)
    and frames.any(frame => frame[1] > 150)
  expect frames.last() == [200, 100, 0]
}

test "a parent snaps after taking over, and an area with no room is passed by" {
  var lane = nested([2, 0, 20], :start)
  lane.fling(inner, 1030)
  expect lane.play().last() == [200, 0, 800]
}

test "a child doesn't take over a parent that has a fling of its own" {
  var lane = nested([2, 20, 20])
  lane.fling(inner, -500)
  lane.fling(middle, 1000)
  frames = lane.play()
  expect frames.any(frame => frame[0] < 0) and frames.last() == [0, 1000, 0]
}

test "a drag fills each area from the inside out, and then stretches the outermost that scrolls" {
  var lane = nested([2, 3, 0])
  expect lane.drag(paths[inner], 250) == 0 and lane.offsets() == [200, 50, 0]
  expect lane.drag(paths[inner], 250 + 301) == 0 and lane.offsets() == [200, 400, 0]
  expect lane.drag(paths[inner], -301 - 20) == 0 and lane.offsets() == [180, 300, 0]
}

test "areas whose content fits don't stretch" {
  var lane = nested([0, 0, 0])
  expect lane.drag(paths[inner], 50) == 50 and lane.offsets() == [0, 0, 0]
  expect lane.find_owner(paths[inner], 1) is none
}

test "the innermost area with room owns a drag, or else the innermost that scrolls" {
  var lane = nested([0, 3, 3])
  expect lane.find_owner(paths[inner], each(1, -1)) == 1
  lane.tracks[outer].jump_to(10)
  expect lane.find_owner(paths[inner], -1) == 2
}

test "a flick inside an area that's at its end goes to the parent" {
  var lane = nested([2, 0, 20], :start)
  lane.drag(paths[inner], 210)
  lane.release(paths[inner], Throw { start: 0, duration: 600_000, distance: 30 })
  expect lane.play().last() == [200, 0, 100]
}

test "a child's fling doesn't move a parent that's under a finger" {
  var lane = nested([2, 20, 20])
  lane.fling(inner, 1000)
  lane.hold(paths[middle])
  expect lane.play().last() == [200, 0, 0]
}

test "a parent that's springing back takes over a fling alike at any frame rate" {
  var lane = nested([2, 20, 0])
  lane.tracks[inner].jump_to(200)
  _ = lane.tracks[middle].drag(-301, :past_edge)
  lane.release(paths[inner], Throw { start: 0, duration: 1_000_000, distance: 500 })
  expect lane.play(each(1000, 16_000, 5_000_000)).last() == [200, 400, 0]
}

test "a child doesn't take over a parent whose own fling is bound for an edge" {
  var lane = nested([2, 5, 20])
  lane.fling(inner, -500)
  lane.fling(middle, 1000)
  expect lane.play().last() == [0, 500, 500]
}

test "a parent that an edit has just displaced takes over a fling" {
  var lane = nested([2, 20, 0])
  lane.tracks[middle].jump_to(2000)
  lane.tracks[middle].splice(22, 23, [])
  lane.fling(inner, -500)
  expect lane.play().last() == [0, 1500, 0]
}

test "a parent whose own fling is over takes a child's, though no frame came between" {
  var lane = nested([9, 20, 0])
  lane.fling(inner, 1000)
  lane.tracks[middle].fling(Throw { start: 0, duration: 300_000, distance: 10 })
  expect lane.play(each(16_000, 700_000)).last() == [900, 110, 0]
}

test "two flings rest alike at any frame rate, if the parent's stays within bounds" (
  distance: u8,
  centiseconds: u8,
  room: u8,
) {
  var smooth = nested([Int(room) % 10, 40, 0])
  smooth.fling(inner, 1000)
  smooth.tracks[middle].fling(Throw {
    start: 0,
    duration: 10_000 * (10 + Int(centiseconds) % 100),
    distance,
  })

  var choppy = copy smooth
  expect smooth.play(1000).last() == choppy.play(each(16_000, 250_000, 5_000_000)).last()
}
