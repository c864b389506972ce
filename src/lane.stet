// All the scrolling along one axis. The two axes share no state, so code that's given one lane
// can't move an area along the other.

import ./track { Track }

// The toolkit chooses each area's id. A widget's address will do.
pub type AreaId = u64

// It has a track for each area that scrolls along its axis.
pub data Lane { tracks: Map<AreaId, Track> = Map() }

pub fn Lane.offset(self, area: AreaId) -> Int { @tracks.get(area)?.offset else 0 }
