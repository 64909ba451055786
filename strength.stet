// Learns a mover's strength, by fitting a line to the drives that it has had and the speeds that
// they gave: drive = load + slope * speed. So the steeper the slope, the weaker the mover. A plain
// ratio of speed to drive would take a heavy load for weakness, and the corrections would then be
// so hard that they'd shake the mover.
//
// The fit is a Kalman filter. Speeds are counted in first guesses of the strength, so that the
// slope starts at 1 in any units.

import ./tick { Tick }

// The strength may turn out to be from 8 times the first guess to 1/32 of it.
const least_slope = 1.0 / 8.0
const most_slope = 32.0

// The variances before anything has been seen.
const first_load_variance = 0.1
const first_slope_variance = 16.0

// Standard deviations over one response time, of the change in the load and of the error in a
// drive. The slope is taken to stay the same. A long run at one speed can't tell it from the load,
// so it would wander off if it were allowed to drift too.
const load_drift = 0.005
const drive_noise = 0.03

// In response times, how far back the averages look. This hides inertia and the rounding of
// readings.
const smoothing = 2.0

// In response times. A jam is learned as load for one or two before it's recognized.
const long_memory = 10.0

// If a mover covers fewer units than this in a response time, its speed is mostly rounding.
const least_units = 4.0

// What a mover did in one step.
pub data Sample { drive: F64, moved: F64, planned_speed: F64 }

pub type Fit {
  guess: F64,
  pub readonly load: F64,

  // A slow average of the load, which the start of a jam hardly changes.
  pub readonly lasting_load: F64,

  slope: F64 = 1.0,

  // It's lowered for good when a swing shows that the mover can be stronger than this allows.
  slope_limit: F64 = most_slope,

  load_variance: F64 = first_load_variance,
  slope_variance: F64 = first_slope_variance,
  covariance: F64 = 0.0,

  // These are moving averages.
  drive: F64 = 0.0,
  speed: F64 = 0.0,
  planned_speed: F64 = 0.0,

  // The averages start from 0, and this is how far they've filled up since, from 0 to 1.
  filled: F64 = 0.0,
}

pub fn Fit.new(guess: F64, load: F64) -> Fit { Fit { guess, load, lasting_load: load } }

// The speed that each unit of drive adds.
pub fn Fit.strength(self) -> F64 { @guess / @slope }

pub fn Fit.least_strength(self) -> F64 { @guess / @slope_limit }

// Learns afresh from this strength, and never again takes the mover to be weaker. A line that was
// too steep will have made up for that with its load, so that goes back to the lasting one.
pub fn Fit.raise(edit self, strength: F64) {
  @slope_limit = (@guess / strength).clamp(least_slope, @slope_limit)
  @slope = @slope_limit
  @load = @lasting_load
  @load_variance = first_load_variance
  @slope_variance = first_slope_variance
  @covariance = 0.0
}

// Forgets all but what any swing has shown.
pub fn Fit.restart(edit self, load: F64) {
  slope = min(1.0, @slope_limit)
  self = Fit { ..Fit.new(@guess, load), slope, slope_limit: @slope_limit }
}

pub fn Fit.add(edit self, sample: Sample, tick: Tick) {
  @drive = tick.average(@drive, sample.drive * tick.elapsed, smoothing)
  @speed = tick.average(@speed, sample.moved, smoothing)
  @planned_speed = tick.average(@planned_speed, sample.planned_speed * tick.elapsed, smoothing)
  @filled = tick.average(@filled, tick.elapsed, smoothing)

  // A mover that's jammed, stuck or catching up is off the line, and would spoil it.
  is_following = sample.drive < 1.0 and (@speed - @planned_speed).abs() < 0.5 * @planned_speed
  if not is_following or @planned_speed * tick.response < least_units { return }

  weight = tick.elapsed / tick.response
  speed = @speed / @guess
  surprise = @drive - @load * @filled - @slope * speed
  @forget(weight, surprise)
  @correct(weight, surprise, speed)
  @lasting_load = tick.average(@lasting_load, @load * tick.elapsed, long_memory)
}

// A surprise is put down mostly to a change of load. When a load is added the speed falls as the
// drive rises, and a line through that would make the mover seem endlessly strong.
fn Fit.forget(edit self, weight: F64, surprise: F64) {
  @load_variance += weight * (load_drift.powi(2) + surprise.powi(2) / 2.0)
}

fn Fit.correct(edit self, weight: F64, surprise: F64, speed: F64) {
  load_part = @load_variance * @filled + @covariance * speed
  slope_part = @covariance * @filled + @slope_variance * speed
  gain = weight / (weight * (load_part * @filled + slope_part * speed) + drive_noise.powi(2))

  @load = (@load + gain * load_part * surprise).clamp(-1.0, 1.0)
  @slope = (@slope + gain * slope_part * surprise).clamp(least_slope, @slope_limit)
  @load_variance -= gain * load_part * load_part
  @covariance -= gain * load_part * slope_part
  @slope_variance -= gain * slope_part * slope_part
}

// The average speed of the last few response times.
pub fn Fit.recent_speed(self) -> F64 { @speed }
