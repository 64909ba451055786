// The exact arithmetic that relates one mover's positions to the leader's.
//
// The leader goes from 0 to the span, which is the longest of the movers' travels. So each place on
// its way gives every mover a whole-number target, and no unit of any travel is skipped.

part proofs/track

import ./rules
import ./way { Way }

pub type Track { pub readonly start: Int, pub readonly travel: Int, pub readonly span: Int }
  where 0 <= span and -span <= travel <= span and fits(start, travel)

// The places of the leader, from first to last, at which a position is a mover's target. For the
// longest travel that's one place, and for a tenth of it, ten. A position that's outside the travel
// gives places outside the span, and these may not fit in an Int.
pub data Stretch { first: i128, last: i128 }

// Whether any limit or place can be added to this, or taken from it, without overflow.
pub fn has_headroom(place: i128) -> Bool {
  Int.max_value() - i128.max_value() < place < i128.max_value() - Int.max_value()
}

// How far the stretch is short of a place, which is negative if it's beyond it.
pub fn Stretch.distance_to(self, place: i128) -> i128 {
  proved require place - @first >= i128.min_value()
  proved require place - @last <= i128.max_value()

  if place < @first { place - @first } else if place > @last { place - @last } else { 0 }
}

// A distance as a part of a travel, so that those of different movers can be compared exactly.
pub data Gap { units: u64, out_of: Int } where out_of >= 1

pub fn Gap.is_wider_than(self, other: Gap) -> Bool {
  i128(@units) * other.out_of > i128(other.units) * @out_of
}

// Whether both the length of a travel and its end fit in an Int.
pub fn fits(start: Int, travel: Int) -> Bool {
  travel > Int.min_value() and Int.min_value() <= i128(start) + travel <= Int.max_value()
}

pub fn Track.new(start: Int, travel: Int, span: Int) -> Track {
  require 0 <= span and -span <= travel <= span and fits(start, travel)

  Track { start, travel, span }
}

// How far the mover goes for each unit that the leader does.
pub fn Track.share(self) -> F64 {
  if @travel == 0 { 0.0 } else { F64(@travel.abs()) / F64(@span) }
}

// How far the mover has to go to close a gap between its stretch and a place. Any gap takes a unit.
pub fn Track.units_to_close(self, gap: i128) -> F64 {
  (F64(gap).abs() * @share()).ceil().copysign(F64(gap))
}

// About how far the mover can go by itself before it passes a limit on the mismatch.
pub fn Track.leeway(self, max_mismatch: Int) -> F64 {
  if @travel == 0 { F64(max_mismatch) } else { F64(max_mismatch) * @share() + 1.0 }
}

// Where the mover should be when the leader is at this place. It's rounded toward the start, so no
// mover is sent to its end before the others are.
pub fn Track.target(self, leader: Int) -> Int {
  require 0 <= leader <= @span

  claim rules.is_target(self, leader, result) and @covered(result) == rules.due(self, leader)

  if @travel == 0 { return @start }
  if leader == @span { return @start + @travel }  // This saves most steps a slow division.
  @start + Int(i128(@travel) * leader / @span)
}

// How far a position is from the target for a place. With no travel, its units count as the span's.
pub fn Track.gap(self, position: Int, leader: Int) -> Gap {
  require 0 <= leader <= @span

  claim result.units == rules.units_off(self, position, leader)

  units = u64((i128(position) - @target(leader)).abs())
  Gap { units, out_of: if @travel == 0 { max(@span, 1) } else { @travel.abs() } }
}

// Whether forward is toward lower positions. It never is for a mover that has no travel.
fn Track.descends(self, way: Way) -> Bool {
  if way == :out { @travel < 0 } else { @travel > 0 }
}

// Turns a drive toward higher positions into a forward one, or back again.
pub fn Track.orient(self, drive: F64, way: Way) -> F64 {
  if @descends(way) { -drive } else { drive }
}

// How far forward it is from one position to another.
pub fn Track.distance(self, from: Int, to: Int, way: Way) -> i128 {
  if @descends(way) { i128(from) - to } else { i128(to) - from }
}

// A mover that has no travel has no progress to compare, so it has no stretch.
pub fn Track.stretch(self, position: Int) -> Stretch? {
  claim (result is none) == (@travel == 0)
  claim if result is some(stretch) { has_headroom(stretch.first) and has_headroom(stretch.last) }
  claim if result is some(stretch) {
    @is_first_place(stretch.first, @covered(position))
      and @is_first_place(stretch.last + 1, @covered(position) + 1)
  }

  if @travel == 0 { return none }
  covered = @distance(@start, position, :out)
  Stretch { first: @first_place(covered), last: @first_place(covered + 1) - 1 }
}

// The same stretch, in places that grow going this way.
pub fn Track.stretch_along(self, position: Int, way: Way) -> Stretch? {
  stretch = try @stretch(position)
  if way == :out { stretch } else { Stretch { first: -stretch.last, last: -stretch.first } }
}

// The first place of the leader at which the target is this far from the start.
fn Track.first_place(self, covered: i128) -> i128 {
  proved require @travel != 0 and -(1 << 64) < covered <= 1 << 64

  claim @is_first_place(result, covered)

  if @travel.abs() == @span { return covered }  // This saves the longest a slow division.
  -(-covered * @span).floor_div(@travel.abs())
}

// The claims are written in these terms, which are never compiled.

pub spec fn Track.length(self) -> Int { max(@travel, -@travel) }

// How much of its travel a mover at this position has covered.
pub spec fn Track.covered(self, position: Int) -> Int {
  if @travel < 0 { @start - position } else { position - @start }
}

pub spec fn Track.is_first_place(self, place: Int, covered: Int) -> Bool {
  (place - 1) * @length() < covered * @span <= place * @length()
}
