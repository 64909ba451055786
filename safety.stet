// Decides from one set of readings whether the movers have to stop.

part proofs/safety

import ./rules
import ./track { Track, has_headroom }
import ./way { Way }

// A mover's measured position, and the time of the measurement itself. If it's stamped when it's
// fetched from a cache, a sensor that has died will still look fresh.
pub data Reading { position: Int, taken: MonotonicTime }

// Why the group has stopped. A mover is named by its index.
pub type Stop =
  | mismatch(Pair)
  | drifted(Size)  // A mover that has no travel is further from its place than the limit.
  | stale(Size)
  | wrong_count  // There wasn't exactly one reading for each mover.
  | time_went_back
  | requested

pub data Pair { ahead: Size, behind: Size }

// The one that's ahead on the way out is behind on the way back.
fn Pair.along(self, way: Way) -> Pair {
  if way == :out { self } else { Pair { ahead: @behind, behind: @ahead } }
}

Stop is Shown {
  fn text(self) -> Text {
    match self {
      :mismatch(pair) => "mover {pair.ahead} is too far ahead of mover {pair.behind}"
      :drifted(mover) => "mover {mover} should stand still, and has moved too far"
      :stale(mover) => "the reading of mover {mover} is stale"
      :wrong_count => "there has to be one reading for each mover"
      :time_went_back => "the time is earlier than it was in the last step"
      :requested => "a stop was requested"
    }
  }
}

// In a mismatch, it's the one that's behind.
pub fn Stop.culprit(self) -> Size? {
  match self {
    :mismatch(pair) => pair.behind
    :drifted(mover) | :stale(mover) => mover
    :wrong_count | :time_went_back | :requested => none
  }
}

// The two movers that are furthest apart, and the places of the leader that they stand for. Each
// gets the benefit of its rounding, so the front may even be less than the rear.
pub data Spread { pair: Pair, front: i128, rear: i128 }
  where has_headroom(front) and has_headroom(rear)

pub fn Spread.mismatch(self) -> Int {
  proved require @front <= @rear + Int.max_value()

  if @front > @rear { Int(@front - @rear) } else { 0 }
}

// Returns the spread as it is on the way out, or none if no mover has a travel.
pub fn measure_spread(tracks: [Track], readings: [Reading]) -> Spread? {
  require readings.size == tracks.size

  claim (result is none) == tracks.all(track => track.travel == 0)
  claim if result is some(spread) { is_spread_of(spread, tracks, readings, tracks.size) }

  var widest: Spread? = none
  for mover, track in tracks {
    invariant (widest is none) == every earlier in 0..mover { tracks[earlier].travel == 0 }
    invariant if widest is some(so_far) { is_spread_of(so_far, tracks, readings, mover) }

    stretch = track.stretch(readings[mover].position) else continue
    var spread = widest else Spread {
      pair: Pair { ahead: mover, behind: mover },
      front: stretch.first,
      rear: stretch.last,
    }

    if stretch.first > spread.front {
      spread.front = stretch.first
      spread.pair.ahead = mover
    }

    if stretch.last < spread.rear {
      spread.rear = stretch.last
      spread.pair.behind = mover
    }

    widest = spread
  }

  widest
}

// The same, in places that grow going this way.
pub fn measure_along(tracks: [Track], readings: [Reading], way: Way) -> Spread? {
  require readings.size == tracks.size

  spread = try measure_spread(tracks, readings)
  if way == :out { return spread }
  Spread { pair: spread.pair.along(way), front: -spread.rear, rear: -spread.front }
}

// Whether a mover at this position is inside the spread, and the spread is no wider than a limit
// could be.
pub spec fn Spread.holds(self, track: Track, position: Int, way: Way) -> Bool {
  stretch = track.stretch_along(position, way) else return true
  stretch.first <= @front <= @rear + Int.max_value() and stretch.last >= @rear
}

// Whether a mover at this position leads the rear by no more than nine tenths of the limit.
pub spec fn is_clear(track: Track, position: Int, spread: Spread?, limit: Int, way: Way) -> Bool {
  widest = spread else return true
  stretch = track.stretch_along(position, way) else return true
  stretch.first <= widest.rear + 9 * limit / 10
}

pub spec fn is_narrow(tracks: [Track], readings: [Reading], limit: Int) -> Bool {
  readings.size == tracks.size
    and if measure_spread(tracks, readings) is some(spread) { spread.front <= spread.rear + limit }
}

pub spec fn is_width(width: Int, tracks: [Track], readings: [Reading]) -> Bool {
  if readings.size != tracks.size { return false }
  spread = measure_spread(tracks, readings) else return width == 0
  width == max(0, spread.front - spread.rear)
}

// Whether this is the spread of the first so many movers.
pub spec fn is_spread_of(spread: Spread, tracks: [Track], readings: [Reading], count: Int) -> Bool {
  Pair { ahead, behind } = spread.pair
  if not (max(ahead, behind) < count <= min(tracks.size, readings.size)) { return false }
  front = tracks[ahead].stretch(readings[ahead].position) else return false
  rear = tracks[behind].stretch(readings[behind].position) else return false

  front.first == spread.front and rear.last == spread.rear and every mover in 0..count {
    if tracks[mover].stretch(readings[mover].position) is some(stretch) {
      stretch.first <= spread.front and stretch.last >= spread.rear
    }
  }
}

// A reading may be a little newer than `now`, if the caller looked at the clock first. But one
// that's dated far ahead would pass for fresh long after its sensor had died.
fn is_stale(reading: Reading, now: MonotonicTime, stale_after: Duration) -> Bool {
  (now - reading.taken).abs() > stale_after
}

fn find_mismatch(tracks: [Track], readings: [Reading], limit: Int) -> Pair? {
  require readings.size == tracks.size

  claim if result is none { rules.are_together(tracks, readings, limit) }
  claim if result is none { is_narrow(tracks, readings, limit) }
  claim if result is some(pair) { rules.are_apart(pair, tracks, readings, limit) }

  spread = measure_spread(tracks, readings) else return none
  if spread.front > spread.rear + limit {
    spec a = spread.pair.ahead
    spec b = spread.pair.behind
    proof wide_gap(tracks[a], readings[a].position, tracks[b], readings[b].position, limit)
    return spread.pair
  }

  prove every a in 0..tracks.size {
    every b in 0..tracks.size {
      rules.is_within(tracks[a], readings[a].position, tracks[b], readings[b].position, limit)
    }
  } by {
    narrow_gap(tracks[a], readings[a].position, tracks[b], readings[b].position, limit)
  }

  none
}

pub fn find_stop(
  tracks: [Track],
  readings: [Reading],
  now: MonotonicTime,
  max_mismatch: Int,
  stale_after: Duration,
  way: Way,
) -> Stop? {
  claim if result is none {
    rules.is_safe(tracks, readings, now, max_mismatch, stale_after)
  }

  claim if result is none { is_narrow(tracks, readings, max_mismatch) }
  claim if result is some(reason) {
    rules.is_true(reason, tracks, readings, now, max_mismatch, stale_after, way)
  }

  if readings.size != tracks.size { return :wrong_count }

  // This comes before the mismatch, which a stale reading may well have caused.
  if readings.find_where(reading => is_stale(reading, now, stale_after)) is some(mover) {
    return :stale(mover)
  }

  if find_mismatch(tracks, readings, max_mismatch) is some(pair) {
    return :mismatch(pair.along(way))
  }

  for mover, track in tracks {
    drift = track.distance(track.start, readings[mover].position, way).abs()
    if track.travel == 0 and drift > max_mismatch { return :drifted(mover) }
  }

  none
}
