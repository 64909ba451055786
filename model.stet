// What's been learned of one mover, whichever kind it is.
//
// A mover is taken to go at strength * (drive - load). The load stands for weight, friction and
// whatever else the strength doesn't explain.

import ./strength { Fit, Sample }
import ./tick { Tick }

// In response times. It's slower than the correction, so that the two don't fight.
const load_memory = 2.0

// In response times, how long the strength that's in use takes to follow the fit.
const strength_memory = 4.0

// A motor that swings is taken to be this many times as strong as it seemed to be. Much more would
// make it overshoot as it eases in.
const swing_margin = 1.1

pub type Model {
  pub readonly strength: F64,

  // The present load, which follows a jam all the way up to full drive.
  pub load: F64,

  // The drive without the nudge, or a held motor's correction, which mustn't be learned as load.
  pub plain_drive: F64 = 0.0,

  // Its share of the leader's pace in the last step.
  pub planned_speed: F64 = 0.0,

  pub readonly fit: Fit,
}

pub fn Model.new(strength: F64, load: F64) -> Model {
  Model { strength, load, fit: Fit.new(strength, load) }
}

// The load while the mover was following, which leaves out the friction of standing still, and most
// of a jam.
pub fn Model.usual_load(self) -> F64 { @fit.load }

// How fast it's thought to go at full drive, under its present load.
pub fn Model.top_speed(self) -> F64 { @strength * (1.0 - @load) }

pub fn Model.drive_for(self, speed: F64) -> F64 { @load + speed / @strength }

// Learns from how far the mover went under the last drive. That's the drive that it really got, so
// the load doesn't wind up while the mover is at its limit.
pub fn Model.learn_load(edit self, moved: F64, tick: Tick) {
  unexplained = @plain_drive * tick.elapsed - moved / @strength
  @load = tick.average(@load, unexplained, load_memory)
}

// Takes the strength that a swing has shown.
pub fn Model.learn_from_swing(edit self, shown: F64) {
  if shown > @strength { @fit.raise(swing_margin * shown) }
}

// Learns from how far the mover went under this drive, which includes any nudge.
pub inline fn Model.learn_strength(edit self, drive: F64, moved: F64, tick: Tick) {
  @fit.add(Sample { drive, moved, planned_speed: @planned_speed }, tick)

  // The fit can vary widely while it has seen little, so the strength follows it gradually, unless
  // the motor itself is swinging. The load takes up the difference, so that the drive doesn't jump.
  wanted = @fit.strength().clamp(@strength / 2.0, @strength * 2.0)
  followed = tick.average(@strength, wanted * tick.elapsed, strength_memory)
  strength = max(followed, @fit.least_strength())
  @load = (@load + @fit.recent_speed() * (1.0 / @strength - 1.0 / strength)).clamp(-1.0, 1.0)
  @strength = strength
}

// A jam raises the load to full drive, and is likely to be cleared during a stop. So the mover will
// start again from its usual load.
pub fn Model.halt(edit self) {
  @plain_drive = 0.0
  @load = @usual_load()
}

// Makes the other way forward. A mover's strength may differ that way, and a jam may have spoiled
// what was learned of it, so it's learned afresh. Only what a swing has shown is kept.
pub fn Model.turn(edit self, given_load: F64) {
  // With only its given load, a heavy column would drop. But its present load may be a jam, and its
  // lasting one may have been lifted off, so it keeps only as much as both of them show.
  kept_load = @fit.lasting_load.clamp(min(given_load, @load), max(given_load, @load))

  @fit.restart(-kept_load)
  @strength = @fit.strength()
  @load = @usual_load()
  @plain_drive = -@plain_drive
  @planned_speed = 0.0
}

pub spec fn Model.is_at_rest(self) -> Bool { identical(@load, @fit.load) }
