// All the scrolling along one axis. The two axes share no state, so code that's given one lane
// can't move an area along the other.

import ./glide { Throw, Time }
import ./track { Track }

// The toolkit chooses each area's id. A widget's address will do.
pub type AreaId = u64

// Each area's path is its own id, and then those of the areas around it, from the inside out.
pub type Paths = Map<AreaId, List<AreaId>>

// It has a track for each area that scrolls along its axis.
pub data Lane { tracks: Map<AreaId, Track> = Map() }

pub fn Lane.offset(self, area: AreaId) -> Int { @tracks.get(area)?.offset else 0 }

pub fn Lane.is_moving(self) -> Bool { @tracks.any((_, track) => track.motion.is_moving()) }

pub spec fn Lane.is_within(self, paths: Paths) -> Bool {
  every area, _ in @tracks { paths.has(area) }
}

pub spec fn Lane.ends_by(self, limit: Int) -> Bool {
  every _, track in @tracks { track.motion.ends_by(limit) }
}

pub spec fn Lane.is_frame_after(self, before: Lane, now: Time) -> Bool {
  (every area, _ in before.tracks { @tracks.has(area) }) and every area, track in @tracks {
    before.tracks.get(area) is some(earlier) and track.is_frame_after(earlier, now)
  }
}

// Moves every track on to `now`.
pub fn Lane.advance(edit self, paths: Paths, now: Time) {
  proved require @is_within(paths)
  spec before = old self

  claim @is_frame_after(before, now)
  claim every limit: Int {
    if before.ends_by(limit) { @ends_by(limit) }
  }

  var spills = List<Spill>()
  for area, edit track in @tracks {
    invariant every other, _ in before.tracks { @tracks.has(other) }
    invariant every other, later in @tracks {
      before.tracks.get(other) is some(earlier)
        and if _rest.has(other) {
          identical(later, earlier)
        } else {
          later.is_frame_after(earlier, now)
        }
    }

    invariant every limit: Int {
      if before.ends_by(limit) {
        @ends_by(limit) and every spill in spills { spill.unused.ends_by(limit) }
      }
    }

    invariant every spill in spills { before.tracks.has(spill.source) }

    if track.advance(now) is some(unused) { spills.push(Spill { source: area, unused }) }
  }

  for spill in spills {
    invariant @is_frame_after(before, now)
    invariant every limit: Int {
      if before.ends_by(limit) { @ends_by(limit) }
    }

    @pass_on(spill, paths[spill.source], now)
  }
}

// What an area couldn't use of a fling.
type Spill { source: AreaId, unused: Throw }

// Gives a spill to the areas around its source, each in turn. The last one to have it bounces.
fn Lane.pass_on(edit self, spill: Spill, path: [AreaId], now: Time) {
  spec before = old self

  proved require @tracks.has(spill.source), @is_frame_after(self, now)
  claim @is_frame_after(before, now)
  claim every limit: Int {
    if before.ends_by(limit) and spill.unused.ends_by(limit) { @ends_by(limit) }
  }

  var unused = spill.unused, last = spill.source
  for area in path {
    invariant @is_frame_after(before, now) and @tracks.has(last)
    invariant every limit: Int {
      if before.ends_by(limit) and spill.unused.ends_by(limit) {
        @ends_by(limit) and unused.ends_by(limit)
      }
    }

    edit track = @tracks.get(area) else continue
    if area == spill.source or not track.can_scroll() { continue }
    if track.motion.is_busy() { break }
    track.fling(unused)
    unused = track.advance(now) else return
    last = area
  }

  @tracks[last].bounce(unused, now)
}
