// Extra drive for a mover that friction is holding off its target.
//
// An error of a unit or two gives a correction that's far too small to overcome friction, so the
// last units of a move could take minutes. A nudge grows until the mover gives, and is then dropped
// at once, so that the mover inches and doesn't leap.

import ./flicker { Flicker, width_for_nudge }
import ./tick { Tick }

// In response times, how long a mover has to stand still to count as stuck.
const patience = 1.5

// A nudge starts to grow by the drive that would cover this many units in a response time.
const first_units = 8.0

// The most that a nudge grows in a response time.
const most_growth = 0.05

pub type Nudge {
  pub readonly drive: F64 = 0.0,
  seconds_stuck: F64 = 0.0,
  leeway: F64,
  flicker: Flicker,

  // The time that it has been held for, which the nudge makes up when it next grows.
  seconds_held: F64 = 0.0,
}

pub fn Nudge.new(leeway: F64, tolerance: F64) -> Nudge {
  Nudge { leeway, flicker: Flicker.new(width_for_nudge(tolerance)) }
}

pub fn Nudge.reset(edit self) {
  @drive = 0.0
  @seconds_stuck = 0.0
  @seconds_held = 0.0
}

// Call this when the reading has changed.
pub fn Nudge.observe(edit self, change: F64) {
  if @flicker.observe(change) { @reset() }
}

// Takes a step in which the motor is held. The nudge mustn't grow then, but it's kept, since one on
// the edge of the tolerance may be held and released with every flicker.
// Only a response time of that is made up, or one that has long been at rest would get a kick.
pub fn Nudge.wait(edit self, tick: Tick) {
  @seconds_held = min(@seconds_held + tick.elapsed, tick.response)
}

// Gives up as much as it can of a change that eases the motor off.
pub fn Nudge.ease(edit self, change: F64) {
  @drive = (@drive + change).clamp(min(@drive, 0.0), max(@drive, 0.0))
}

// Takes a step in which the mover should go at this speed.
pub fn Nudge.grow(edit self, speed: F64, strength: F64, tick: Tick) {
  if speed * @drive < 0.0 {
    @reset()
    return
  }

  seconds = tick.elapsed + replace(edit @seconds_held, 0.0)
  @seconds_stuck += seconds
  if @seconds_stuck <= patience * tick.response { return }

  // The faster it grows, the further the mover goes when it gives, so its leeway caps that too.
  drive_per_unit = 1.0 / (strength * tick.response)
  growth = max(@drive.abs(), first_units * drive_per_unit) * seconds
  most = min(@leeway * drive_per_unit, most_growth) * tick.elapsed
  @drive = (@drive + min(growth, most).copysign(speed) / tick.response).clamp(-1.0, 1.0)
}
