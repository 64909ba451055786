// Extra drive for a mover that friction is holding off its target.
//
// An error of a unit or two gives a correction that's far too small to overcome friction, so the
// last units of a move could take minutes. A nudge grows until the mover gives, and is then dropped
// at once, so that the mover inches and doesn't leap.

import ./tick { Tick }

// In response times, how long a mover has to stand still to count as stuck.
const patience = 1.5

// A nudge starts to grow by the drive that would cover this many units in a response time.
const first_units = 8.0

// The most that a nudge grows in a response time.
const most_growth = 0.05

pub type Nudge { pub readonly drive: F64 = 0.0, seconds_stuck: F64 = 0.0, leeway: F64 }

pub fn Nudge.new(leeway: F64) -> Nudge { Nudge { leeway } }

pub fn Nudge.reset(edit self) {
  @drive = 0.0
  @seconds_stuck = 0.0
}

// Takes a step in which the mover should go at this speed. Reset the nudge first if it has moved.
pub fn Nudge.grow(edit self, speed: F64, strength: F64, tick: Tick) {
  if speed * @drive < 0.0 {
    @reset()
    return
  }

  @seconds_stuck += tick.elapsed
  if @seconds_stuck <= patience * tick.response { return }

  // The faster it grows, the further the mover goes when it gives, so its leeway caps that too.
  drive_per_unit = 1.0 / (strength * tick.response)
  growth = min(max(@drive.abs(), first_units * drive_per_unit), @leeway * drive_per_unit)
  @drive += min(growth, most_growth).copysign(speed) * tick.elapsed / tick.response
  @drive = @drive.clamp(-1.0, 1.0)
}
