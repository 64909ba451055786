// These tie a gap between stretches, which the code tests, to the gap in exact progress.

part of safety

proof fn wide_gap(a: Track, at_a: Int, b: Track, at_b: Int, limit: Int) {
  claim if a.stretch(at_a) is some(ahead) and b.stretch(at_b) is some(behind) {
    if ahead.first > behind.last + limit { rules.is_beyond(a, at_a, b, at_b, limit) }
  }

  if a.stretch(at_a) is some(ahead) and b.stretch(at_b) is some(behind) {
    prove a.covered(at_a) * a.span * b.length() > (ahead.first - 1) * a.length() * b.length()
  }
}

proof fn narrow_gap(a: Track, at_a: Int, b: Track, at_b: Int, limit: Int) {
  claim if a.stretch(at_a) is some(ahead) and b.stretch(at_b) is some(behind) {
    if ahead.first <= behind.last + limit { rules.is_within(a, at_a, b, at_b, limit) }
  }

  if a.stretch(at_a) is some(ahead) and b.stretch(at_b) is some(behind) {
    prove a.covered(at_a) * a.span * b.length() <= ahead.first * a.length() * b.length()
  }
}

// A leader that's within half of the limit of the rear is within that of every mover.
pub proof fn leash_from_rear(
  tracks: [Track],
  readings: [Reading],
  leader: Int,
  limit: Int,
  way: Way,
) {
  claim if readings.size == tracks.size {
    rules.is_on_leash(leader, tracks, readings, limit, way)
      or (measure_spread(tracks, readings) is some(spread)
        and if way == :out {
          leader > spread.rear + (limit + 1) / 2
        } else {
          leader < spread.front - (limit + 1) / 2
        })
  }
}

// A mover that's clear of the limit ahead of the rear is clear of it ahead of every mover.
pub proof fn clear_of_rear(mover: Int, tracks: [Track], readings: [Reading], limit: Int, way: Way) {
  claim if 0 <= mover < tracks.size == readings.size {
    spread = measure_along(tracks, readings, way)
    rules.is_clear_of_limit(mover, tracks, readings, limit, way)
      or not is_clear(tracks[mover], readings[mover].position, spread, limit, way)
  }

  if 0 <= mover < tracks.size == readings.size {
    (a, at_a) = (tracks[mover], readings[mover].position)
    most = 9 * limit / 10
    prove every other, b in tracks {
      at_b = readings[other].position
      if is_clear(a, at_a, measure_along(tracks, readings, way), limit, way) {
        if way == :out {
          rules.is_within(a, at_a, b, at_b, most)
        } else {
          rules.is_within(b, at_b, a, at_a, most)
        }
      }
    } by {
      // On the way out it's this mover that leads, and on the way back it's the other.
      narrow_gap(a, at_a, tracks[other], readings[other].position, most)
      narrow_gap(tracks[other], readings[other].position, a, at_a, most)
    }
  }
}

// The width of the spread is the mismatch in exact progress.
pub proof fn spread_is_mismatch(tracks: [Track], readings: [Reading], width: Int) {
  claim if is_width(width, tracks, readings) { rules.is_mismatch(width, tracks, readings) }

  if is_width(width, tracks, readings) and measure_spread(tracks, readings) is some(spread) {
    prove every a in 0..tracks.size {
      every b in 0..tracks.size {
        rules.is_within(tracks[a], readings[a].position, tracks[b], readings[b].position, width)
      }
    } by {
      narrow_gap(tracks[a], readings[a].position, tracks[b], readings[b].position, width)
    }

    Pair { ahead, behind } = spread.pair
    wide_gap(
      tracks[ahead],
      readings[ahead].position,
      tracks[behind],
      readings[behind].position,
      width - 1,
    )
  }
}
