// The virtual leader, which all of the movers follow.

// The fraction is the part of a unit that's been covered beyond the place. Keeping it apart lets
// the leader go slowly along a span that's too long for a float to count.
pub type Leader { pub readonly place: Int = 0, fraction: F64 = 0.0 } where place >= 0

pub fn Leader.new(place: Int = 0) -> Leader {
  proved require place >= 0

  Leader { place }
}

// Moves forward by this distance, but not past the bound. It never moves back.
pub fn Leader.advance(edit self, distance: F64, bound: Int) {
  if bound <= @place { return }
  room = bound - @place
  ahead = @fraction + distance
  whole = ahead.to_int_clamped(0, room)
  @place += whole
  @fraction = if whole < room { ahead - F64(whole) } else { 0.0 }
}

// How far the leader may get ahead of the slowest mover. The others wait there if that one jams,
// which leaves the rest of the limit for them to come to a halt in.
pub fn leash(max_mismatch: Int) -> Int { max_mismatch.ceil_div(2) }
