// Limits a job's drive to what would be safe if it were making progress as usual.
//
// A job that has stalled may recover in any step, and a small one could then pass the limit before
// a reading showed it. It can't be driven back, so the group could never go on.

import ./tick { Tick, longest_delay }

// README.md lets a job be this many times as strong as it was, and its guess a little less far off.
const most_error = 5.0

// In response times of making progress, how soon a change of rate is believed.
const memory = 4.0

pub type Throttle {
  // How far it can go by itself before the mismatch passes the limit.
  leeway: F64,

  guess: F64,

  // The speed for each unit of drive that it has lately shown. A stall doesn't wear this down,
  // but slow progress does, so a job whose guess is far too high isn't kept slow.
  rate: F64,

  since_progress: Wait = Wait {},
}

// The drive times the seconds is how far a job would have gone with a strength of 1.
data Wait { moved: F64 = 0.0, drive_seconds: F64 = 0.0, seconds: F64 = 0.0 }

pub fn Throttle.new(leeway: F64, guess: F64) -> Throttle { Throttle { leeway, guess, rate: guess } }

// Takes a step in which the job had this drive beyond its load.
pub fn Throttle.observe(edit self, moved: F64, drive: F64, strength: F64, tick: Tick) {
  edit wait = @since_progress
  wait.moved += moved
  wait.drive_seconds += max(drive, 0.0) * tick.elapsed
  wait.seconds += tick.elapsed
  if wait.moved <= 0.0 { return }

  // Progress that shows after the drive has fallen makes it seem endlessly strong, so the rate only
  // rises at once as far as it was expected to be.
  change = 1.0 + min(wait.seconds / tick.response, 1.0) / memory
  most = max(max(@guess, strength), min(@rate * change, most_error * @guess))
  @rate = max(min(wait.moved / wait.drive_seconds, most), @rate / change)
  wait = Wait {}
}

// The most drive that it may have beyond its load, given its share of the pace and the age of its
// reading in seconds.
pub fn Throttle.ceiling(self, speed: F64, age: F64, tick: Tick) -> F64 {
  seconds_unseen = longest_delay * tick.response + max(age, 0.0)
  (speed + @leeway / (most_error * seconds_unseen)) / @rate
}
