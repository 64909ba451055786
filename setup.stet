// What the user asks for, and the checks on it.

import ./rules
import ./track

pub type Kind =
  | motor  // It can be driven both ways, and has to be slowed down before its destination.
  | job    // It can neither go back nor overrun its end, like a file that's being copied.

pub data Mover {
  // How far to go, in the mover's own units. It may be negative, or 0 to stand still.
  travel: Int,
  start: Int = 0,
  kind: Kind = :motor,

  // A rough guess at its speed under full drive with no load, in its own units per second. It's
  // safer too high than too low. With no guess, it's taken to be four times the top pace.
  strength: F64? = none,

  // A guess at the drive that it takes before it moves at all, from -1 to 1. A column that would
  // sink when its brake comes off needs this, or it sinks until its load has been learned.
  load: F64 = 0.0,
}

pub data Settings {
  // The hard limit on the difference between any two movers' progress, in units of the longest
  // travel.
  max_mismatch: Int,

  // The fastest that the leader may go, in units of the longest travel per second.
  top_pace: F64,

  // The oldest that a reading may be.
  stale_after: Duration = 250ms,

  // About how long a correction should take. Make it at least twice the time that a change of drive
  // takes to show in the readings.
  response: Duration = 100ms,

  // How near to its target a mover has to be to have arrived, in its own units.
  tolerance: Int = 0,

  // How long all of the movers have to stay that near, so that none is only passing through.
  settle: Duration = 0s,

  // The leader's first place, from 0 to the longest travel, for movers that are already partway.
  beginning: Int = 0,

  // The least time in which a motor's drive may change by 1, unless the group stops. With 0 there's
  // no limit.
  ramp: Duration = 0s,
}

pub type SetupError =
  | bad_max_mismatch
  | bad_top_pace
  | bad_stale_after
  | bad_response
  | bad_tolerance
  | bad_settle
  | bad_beginning
  | bad_ramp
  | bad_travel(Size)
  | bad_strength(Size)
  | bad_load(Size)

SetupError is Shown {
  fn text(self) -> Text {
    match self {
      :bad_max_mismatch => "max_mismatch has to be at least 1"
      :bad_top_pace => "top_pace has to be from 1e-30 to 1e30"
      :bad_stale_after => "stale_after can't be negative"
      :bad_response => "response has to be more than 0"
      :bad_tolerance => "tolerance can't be negative"
      :bad_settle => "settle can't be negative"
      :bad_beginning => "beginning has to be from 0 to the longest travel"
      :bad_ramp => "ramp can't be negative"
      :bad_travel(mover) => "the travel or the end of mover {mover} doesn't fit in an Int"
      :bad_strength(mover) => "the strength of mover {mover} has to be from 1e-30 to 1e30"
      :bad_load(mover) => "the load of mover {mover} has to be from -1 to 1"
    }
  }
}

// The range is far wider than any real speed, and keeps the control's floats from overflowing.
fn is_speed(speed: F64) -> Bool { 1e-30 <= speed <= 1e30 }

pub fn Settings.check(self) fails SetupError {
  // Under a limit of 0, whichever mover first gained a unit would stop them all.
  if @max_mismatch < 1 { fail :bad_max_mismatch }
  if not is_speed(@top_pace) { fail :bad_top_pace }
  if @stale_after < 0s { fail :bad_stale_after }
  if @response <= 0s { fail :bad_response }
  if @tolerance < 0 { fail :bad_tolerance }
  if @settle < 0s { fail :bad_settle }
  if @ramp < 0s { fail :bad_ramp }
}

pub fn Settings.has_ramp(self) -> Bool { @ramp > 0s }

pub fn Mover.guessed_strength(self, settings: Settings) -> F64 {
  @strength else (4.0 * settings.top_pace)
}

// Returns the longest travel.
pub fn check_movers(movers: [Mover]) -> Int fails SetupError {
  claim succeeds == every mover in movers { rules.is_good_mover(mover) }
  claim if succeeds {
    result >= 0 and every mover in movers {
      track.fits(mover.start, mover.travel) and -result <= mover.travel <= result
    }
  }

  claim if succeeds {
    result == 0 or any mover in movers { max(mover.travel, -mover.travel) == result }
  }

  var span = 0
  for index, mover in movers {
    if not track.fits(mover.start, mover.travel) { fail :bad_travel(index) }
    if mover.strength is some(strength) and not is_speed(strength) { fail :bad_strength(index) }
    if not (-1.0 <= mover.load <= 1.0) { fail :bad_load(index) }
    span = max(span, mover.travel.abs())
  }

  span
}
