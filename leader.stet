// The virtual leader, which all of the movers follow.

import ./way { Way }

pub type Leader {
  pub readonly place: Int,

  // The way to its destination, or the way that it came if it's there.
  pub readonly way: Way = :out,

  // The part of a unit that's been covered beyond the place. Keeping it apart lets the leader go
  // slowly along a span that's too long for a float to count.
  fraction: F64 = 0.0,
} where place >= 0

pub fn Leader.new(place: Int) -> Leader {
  proved require place >= 0

  Leader { place }
}

// Its place, as a number that grows as it goes forward.
pub fn Leader.progress(self) -> i128 { @way.along(@place) }

// How far ahead of it a place is, which is negative if that's behind it.
pub fn Leader.distance_to(self, place: Int) -> Int {
  proved require place >= 0

  if @way == :out { place - @place } else { @place - place }
}

pub fn Leader.place_ahead(self, distance: Int) -> Int {
  proved require 0 <= distance <= if @way == :out { Int.max_value() - @place } else { @place }

  if @way == :out { @place + distance } else { @place - distance }
}

// Moves forward by this distance, but not past the bound. It never moves back.
pub fn Leader.advance(edit self, distance: F64, bound: Int) {
  room = @distance_to(max(bound, 0))
  if room <= 0 { return }
  ahead = @fraction + distance
  whole = ahead.to_int_clamped(0, room)
  @place = @place_ahead(whole)
  @fraction = if whole < room { ahead - F64(whole) } else { 0.0 }
}

pub fn Leader.turn(edit self) { self = Leader { place: @place, way: @way.opposite() } }

// How far the leader may get ahead of the slowest mover. The others wait there if that one jams,
// which leaves the rest of the limit for them to come to a halt in.
pub fn leash(max_mismatch: Int) -> Int { max_mismatch.ceil_div(2) }
