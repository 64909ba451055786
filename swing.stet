// Notices a motor that's swinging back and forth, and measures its strength by the swing.
//
// A motor that's stronger than it's taken to be is corrected too hard, and with late readings each
// correction then overshoots by more than the last. The fit only learns from a motor that's
// following, so it could never put that right.

import ./flicker { width_for_swing }
import ./tick { Tick }

// In response times, how long a stroke of such a swing lasts. A quicker one is noise. A slower one
// comes of friction, or of corrections that are too soft.
const quickest = 0.22
const slowest = 3.0

// It takes two such strokes in a row to make a swing, and more until they cover this part of a
// response time at full drive, since short ones may be chance. But this many are always enough.
const least_length = 0.1
const most_strokes = 10

// In response times, about how long a drive takes to show in a motor that's swinging. Without this,
// a swing that's growing would make it seem weaker than it is, and one that's dying stronger.
const usual_delay = 0.3

// A run in one direction. Its drive times its seconds is how far it would have gone with a strength
// of 1.
data Stroke { length: F64 = 0.0, drive_seconds: F64 = 0.0, seconds: F64 = 0.0 }

// Several of those, added up.
data Strokes { count: Int = 0, length: F64 = 0.0, drive_seconds: F64 = 0.0 }
  where 0 <= count < most_strokes

const unseen_start = Stroke { seconds: F64.infinity() }

pub type Swing {
  // How far a reading may go back without the motor having turned.
  flicker: F64,

  // The present stroke, whose sign is 1 if it goes forward, or 0 until the motor first moves.
  stroke: Stroke = unseen_start,
  sign: F64 = 0.0,

  // How far the reading has come back from the furthest point of that.
  come_back: F64 = 0.0,

  // The strokes just before it that could be part of a swing.
  earlier: Strokes = Strokes {},

  // The size of the drive that the readings now show.
  push: F64 = 0.0,
}

pub fn Swing.new(tolerance: F64) -> Swing { Swing { flicker: width_for_swing(tolerance) } }

// Call this in a stop, when the motor may be moved unseen.
pub fn Swing.restart(edit self) { self = Swing { flicker: @flicker } }

// Call this when the other way becomes forward.
pub fn Swing.turn(edit self) { @sign = -@sign }

// Takes a step in which the motor had this drive beyond its load. If that completes a swing, it
// returns the strength that the swing shows.
pub fn Swing.observe(edit self, moved: F64, drive: F64, strength: F64, tick: Tick) -> F64? {
  @push = tick.average(@push, drive.abs() * tick.elapsed, usual_delay)
  @stroke.drive_seconds += @push * tick.elapsed
  @stroke.seconds += tick.elapsed

  if @sign == 0.0 and moved != 0.0 { @sign = moved / moved.abs() }
  gained = moved * @sign - @come_back
  @stroke.length += max(gained, 0.0)
  @come_back = max(-gained, 0.0)
  if @come_back <= @flicker { return none }

  @sign = -@sign
  ended = replace(edit @stroke, Stroke { length: @come_back })
  @come_back = 0.0
  @count_stroke(ended, strength, tick)
}

fn Swing.count_stroke(edit self, stroke: Stroke, strength: F64, tick: Tick) -> F64? {
  earlier = replace(edit @earlier, Strokes {})
  if not (quickest <= stroke.seconds / tick.response <= slowest) { return none }

  count = earlier.count + 1
  length = earlier.length + stroke.length
  drive_seconds = earlier.drive_seconds + stroke.drive_seconds
  is_long = length >= least_length * strength * tick.response
  if (count >= 2 and is_long) or count == most_strokes { return length / drive_seconds }

  @earlier = Strokes { count, length, drive_seconds }
  none
}
