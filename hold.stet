// Keeps a motor's drive steady while the group is in place, and eases off one that stands still.
//
// The readings can't tell a blocked motor from a heavy one. So its drive is taken away slowly, and
// if it slips, it's taken to be heavy and gets back what holds it.

import ./tick { Tick }

// In response times, how long a motor has to stand still before it's eased off.
const patience = 2.0

// In response times. Easing takes up to 44, from a drive that's as far from the load as can be.
const easing_memory = 14.0

// How near to its learned load a motor is eased. It's little nearer than the 0.1 that's promised,
// since that load may be a bit too light to hold it.
const margin = 0.09

// What a motor gets back for each unit that it slips, on top of the drive that would cover a unit
// in a response time. With all of it back at once, one that's both blocked and heavy would strain.
const given_back = 0.1

pub type Hold {
  // The drive that it's held with. It's none if it isn't held, or has just moved.
  pub readonly drive: F64? = none,

  seconds_still: F64 = 0.0,

  // The drive that easing has taken away, and that a slip could bring back.
  taken: F64 = 0.0,

  has_slipped: Bool = false,

  // The drive that it got back in its last slip. This outlasts a release, or a motor that slips out
  // of the tolerance would be brought back and dropped again forever.
  needed: F64? = none,
}

pub fn Hold.new() -> Hold { Hold {} }

pub fn Hold.keep(edit self, drive: F64) { @drive = drive }

// Call this when the group is no longer in place.
pub fn Hold.release(edit self) { self = Hold { needed: @needed } }

// Call this when the reading has changed. It returns the drive that the motor gets back.
pub fn Hold.observe(edit self, moved: F64, drive_per_unit: F64) -> F64 {
  held = @drive.take() else return 0.0
  @seconds_still = 0.0

  // Only a move in the direction of the easing is a slip.
  if moved * @taken >= 0.0 {
    @taken = 0.0
    return 0.0
  }

  back = min(moved.abs() * (given_back + drive_per_unit), @taken.abs()).copysign(@taken)
  @taken -= back
  @has_slipped = true
  @needed = held + back
  back
}

// Takes a step in which the motor has stood still off its target, and returns its next drive.
pub fn Hold.ease(edit self, held: F64, load: F64, tick: Tick) -> F64 {
  claim result.is_nan() or result == held or held <= result <= load or load <= result <= held

  @seconds_still += tick.elapsed
  if @has_slipped or @seconds_still <= patience * tick.response { return held }

  least = min(load - margin, @needed else load)
  most = max(load + margin, @needed else load)
  nearer = tick.average(held, load * tick.elapsed, easing_memory)
  drive = if held > most {
    nearer.clamp(most, held)
  } else if held < least {
    nearer.clamp(held, least)
  } else {
    held
  }

  @taken += held - drive
  drive
}
