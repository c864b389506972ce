// Distances that have a sign, and comparisons that work whichever way something is going.

// This spans any content, with its stretch at both ends.
pub const max_distance = 1 << 41

pub type Distance = Int where -max_distance <= it <= max_distance

// Returns as much of `distance` as goes the way of `limit`, and no further.
pub fn no_further(distance: Int, limit: Distance) -> Distance {
  distance.clamp(min(limit, 0), max(limit, 0))
}

// Says whether `position` is past `mark`, for something that's going the way of `direction`'s sign.
pub fn is_beyond(position: Int, mark: Int, direction: Int) -> Bool {
  (direction > 0 and position > mark) or (direction < 0 and position < mark)
}

pub spec fn is_between(position: Int, from: Int, to: Int) -> Bool {
  min(from, to) <= position <= max(from, to)
}
