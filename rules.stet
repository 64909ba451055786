// What the claims mean, in exact arithmetic. None of this is compiled, and it calls
// none of the code that it judges.

import ./safety { Pair, Reading, Stop }
import ./setup { Mover, Settings }
import ./track { Track }
import ./way { Way }

// Whether nothing in these readings calls for a stop.
pub spec fn is_safe(
  tracks: [Track],
  readings: [Reading],
  now: MonotonicTime,
  max_mismatch: Int,
  stale_after: Duration,
) -> Bool {
  are_together(tracks, readings, max_mismatch) and every mover, reading in readings {
    is_fresh(reading, now, stale_after) and not has_drifted(tracks[mover], reading, max_mismatch)
  }
}

// Whether the readings really show what the reason says.
pub spec fn is_true(
  reason: Stop,
  tracks: [Track],
  readings: [Reading],
  now: MonotonicTime,
  max_mismatch: Int,
  stale_after: Duration,
  way: Way,
) -> Bool {
  if readings.size != tracks.size { return reason == :wrong_count }
  match reason {
    :mismatch(pair) => {
      outward = if way == :out { pair } else { Pair { ahead: pair.behind, behind: pair.ahead } }
      are_apart(outward, tracks, readings, max_mismatch)
    }
    :drifted(at) => at < tracks.size and has_drifted(tracks[at], readings[at], max_mismatch)
    :stale(at) => at < tracks.size and not is_fresh(readings[at], now, stale_after)
    :wrong_count | :time_went_back | :requested => false
  }
}

// Whether this is the mover that the reason blames. In a mismatch, that's the one that's behind.
pub spec fn blames(reason: Stop, named: Size?) -> Bool {
  match reason {
    :mismatch(pair) => named == pair.behind
    :drifted(at) | :stale(at) => named == at
    :wrong_count | :time_went_back | :requested => named is none
  }
}

spec fn is_fresh(reading: Reading, now: MonotonicTime, stale_after: Duration) -> Bool {
  -stale_after <= now - reading.taken <= stale_after
}

spec fn has_drifted(track: Track, reading: Reading, limit: Int) -> Bool {
  track.travel == 0 and not (-limit <= reading.position - track.start <= limit)
}

pub spec fn are_together(tracks: [Track], readings: [Reading], limit: Int) -> Bool {
  readings.size == tracks.size and every a in 0..tracks.size {
    every b in 0..tracks.size {
      is_within(tracks[a], readings[a].position, tracks[b], readings[b].position, limit)
    }
  }
}

pub spec fn are_apart(pair: Pair, tracks: [Track], readings: [Reading], limit: Int) -> Bool {
  Pair { ahead: a, behind: b } = pair
  max(a, b) < min(tracks.size, readings.size)
    and is_beyond(tracks[a], readings[a].position, tracks[b], readings[b].position, limit)
}

// Whether no mover is further ahead of another than this, and some mover is about this far ahead.
pub spec fn is_mismatch(mismatch: Int, tracks: [Track], readings: [Reading]) -> Bool {
  are_together(tracks, readings, mismatch)
    and (mismatch == 0 or any pair: Pair { are_apart(pair, tracks, readings, mismatch - 1) })
}

// A mover's progress is covered / length * span. This says that a's is more than the limit ahead of
// b's, with the fractions multiplied out.
pub spec fn is_beyond(a: Track, at_a: Int, b: Track, at_b: Int, limit: Int) -> Bool {
  lead = a.covered(at_a) * a.span * b.length() - b.covered(at_b) * b.span * a.length()
  a.travel != 0 and b.travel != 0 and lead > limit * a.length() * b.length()
}

// This says that with one more unit, b would be less than the limit behind a. If both have the
// longest travel, that's just that a is no more than the limit ahead.
pub spec fn is_within(a: Track, at_a: Int, b: Track, at_b: Int, limit: Int) -> Bool {
  lead = a.covered(at_a) * a.span * b.length() - (b.covered(at_b) + 1) * b.span * a.length()
  a.travel == 0 or b.travel == 0 or lead < limit * a.length() * b.length()
}

pub spec fn is_allowed(movers: [Mover], settings: Settings) -> Bool {
  are_good_settings(settings)
    and is_on_way(settings.beginning, movers)
    and every mover in movers { is_good_mover(mover) }
}

// Whether a place is from 0 to the longest travel.
spec fn is_on_way(place: Int, movers: [Mover]) -> Bool {
  place == 0 or any mover in movers { 0 < place <= max(mover.travel, -mover.travel) }
}

pub spec fn are_good_settings(settings: Settings) -> Bool {
  settings.max_mismatch >= 1
    and 1e-30 <= settings.top_pace <= 1e30
    and settings.stale_after >= 0s
    and settings.response > 0s
    and settings.tolerance >= 0
    and settings.settle >= 0s
    and settings.ramp >= 0s
}

pub spec fn is_good_mover(mover: Mover) -> Bool {
  -mover.travel <= Int.max_value()
    and Int.min_value() <= mover.start + mover.travel <= Int.max_value()
    and -1.0 <= mover.load <= 1.0
    and if mover.strength is some(strength) { 1e-30 <= strength <= 1e30 }
}

// Whether the tracks are the ones that were asked for, and the span is the longest travel.
pub spec fn are_tracks_of(tracks: [Track], movers: [Mover], span: Int) -> Bool {
  tracks.size == movers.size
    and (span == 0 or any track in tracks { track.length() == span })
    and every at, track in tracks {
      track.start == movers[at].start and track.travel == movers[at].travel and track.span == span
    }
}

// Whether going this way from one place leads to another, or stays there.
pub spec fn leads(way: Way, from: Int, to: Int) -> Bool {
  if way == :out { from <= to } else { from >= to }
}

// Whether a place is one of two others, or between them.
pub spec fn is_between(place: Int, a: Int, b: Int) -> Bool { min(a, b) <= place <= max(a, b) }

// How a mover's position changes if the leader goes the whole span this way.
spec fn travel_going(track: Track, way: Way) -> Int {
  if way == :out { track.travel } else { -track.travel }
}

// How far a mover at this position has to go forward to be at another.
pub spec fn lag(track: Track, position: Int, target: Int, way: Way) -> Int {
  if travel_going(track, way) < 0 { position - target } else { target - position }
}

// Whether this is full forward drive, or full drive either way if there's no travel.
pub spec fn is_full(track: Track, drive: F64, way: Way) -> Bool {
  travel = travel_going(track, way)
  (travel >= 0 and drive >= 1.0) or (travel <= 0 and drive <= -1.0)
}

pub spec fn is_forward(track: Track, drive: F64, way: Way) -> Bool {
  if travel_going(track, way) < 0 { drive < 0.0 } else { drive > 0.0 }
}

// Whether a drive is the one before, or has gone from that toward the mover's load or toward 0.
pub spec fn is_no_harder(drive: F64, before: F64, load: F64) -> Bool {
  (drive <= before or drive <= load or drive <= 0.0)
    and (drive >= before or drive >= load or drive >= 0.0)
}

// The most that a drive may change in this time. A time that has gone back counts as none.
pub spec fn most_change(elapsed: Duration, ramp: Duration) -> F64 {
  F64(max(elapsed.micros(), 0)) / F64(ramp.micros())
}

// Whether a drive has changed no faster than the ramp allows, but for a float's rounding.
pub spec fn is_gentle(drive: F64, before: F64, elapsed: Duration, ramp: Duration) -> Bool {
  opaque

  most = most_change(elapsed, ramp)
  before - most <= drive <= before + most and if elapsed == 0s { drive == before }
}

// Whether a drive is falling toward 0 by all that the ramp allows.
pub spec fn is_falling(drive: F64, before: F64, elapsed: Duration, ramp: Duration) -> Bool {
  opaque

  most = most_change(elapsed, ramp)
  0.0 < drive == before - most or 0.0 > drive == before + most
}

// Whether a drive has gone gently toward the one that's wanted, and is only harder than that if
// it's falling as fast as it may.
pub spec fn is_ramped(
  drive: F64,
  wanted: F64,
  before: F64,
  elapsed: Duration,
  ramp: Duration,
) -> Bool {
  is_gentle(drive, before, elapsed, ramp)
    and (wanted <= drive <= before or before <= drive <= wanted)
    and if (drive > 0.0 and drive > wanted) or (drive < 0.0 and drive < wanted) {
      is_falling(drive, before, elapsed, ramp)
    }
}

// A job is never driven back, and isn't driven at all once it's at its target for the destination.
pub spec fn suits_job(track: Track, position: Int, drive: F64, destination: Int) -> Bool {
  drive == 0.0 or (is_forward(track, drive, :out) and not has_reached(track, position, destination))
}

// Whether a mover leads no other by more than nine tenths of the limit.
pub spec fn is_clear_of_limit(
  mover: Int,
  tracks: [Track],
  readings: [Reading],
  limit: Int,
  way: Way,
) -> Bool {
  0 <= mover < tracks.size == readings.size and every other, track in tracks {
    at = readings[mover].position
    other_at = readings[other].position
    if way == :out {
      is_within(tracks[mover], at, track, other_at, 9 * limit / 10)
    } else {
      is_within(track, other_at, tracks[mover], at, 9 * limit / 10)
    }
  }
}

// Whether each mover, with one more unit, would be less than half of the limit behind the leader.
// For the longest travel, that's just that it's no more than that behind. The half is rounded up.
// On the way back, no mover needs that unit.
pub spec fn is_on_leash(
  leader: Int,
  tracks: [Track],
  readings: [Reading],
  limit: Int,
  way: Way,
) -> Bool {
  half = (limit + 1) / 2
  readings.size == tracks.size and every at, track in tracks {
    track.travel == 0
      or if way == :out {
        is_short_of_next(leader - half, track, readings[at].position)
      } else {
        track.covered(readings[at].position) * track.span <= (leader + half) * track.length()
      }
  }
}

// Whether a place of the leader is less than the progress that one more unit would give a mover.
pub spec fn is_short_of_next(place: Int, track: Track, position: Int) -> Bool {
  place * track.length() < (track.covered(position) + 1) * track.span
}

// A target is inside the travel and less than a unit short of the leader's progress. At the
// leader's end, it's the mover's end.
pub spec fn is_target(track: Track, leader: Int, target: Int) -> Bool {
  covered = track.covered(target)
  if leader == track.span { return target == track.start + track.travel }
  0 <= covered <= track.length()
    and covered * track.span <= leader * track.length() < (covered + 1) * track.span
}

// How much of its travel a mover should have covered when the leader is at this place.
pub spec fn due(track: Track, place: Int) -> Int {
  if track.travel == 0 { 0 } else { place * track.length() / track.span }
}

pub spec fn has_reached(track: Track, position: Int, place: Int) -> Bool {
  track.covered(position) >= due(track, place)
}

pub spec fn is_near(track: Track, position: Int, place: Int, tolerance: Int) -> Bool {
  -tolerance <= track.covered(position) - due(track, place) <= tolerance
}

// Whether a is at least as far from its target for a place as b is, in units of the longest travel.
// The fractions are multiplied out.
pub spec fn is_as_far_off(a: Track, at_a: Int, b: Track, at_b: Int, place: Int) -> Bool {
  (a_above, a_below) = distance_off(a, at_a, place)
  (b_above, b_below) = distance_off(b, at_b, place)
  a_above * b_below >= b_above * a_below
}

// The top and bottom of that distance as a fraction. A mover with no travel counts in its own
// units.
spec fn distance_off(track: Track, position: Int, place: Int) -> (Int, Int) {
  off = units_off(track, position, place)
  if track.travel == 0 { (off, 1) } else { (off * track.span, track.length()) }
}

pub spec fn units_off(track: Track, position: Int, place: Int) -> Int {
  beyond = track.covered(position) - due(track, place)
  max(beyond, -beyond)
}
