// Rigs that nobody chose by hand. A seed always draws the same one.

import lockstep { Kind, Mover, Settings }
import random
import ./numbers { between, whole }
import ./rig { Motor, Rig, Sensor }

pub type Kinds = motors | jobs | mixed
pub type Travels = similar | any_length | few_units
pub type Ramp = no_ramp | half_advised | advised | five_responses

// Late readings are up to 55 ms old, and each mover's have their own age. With the inertia, a
// change of drive then takes up to 100 ms to show, so the response is twice that, as README.md
// asks. The group is given a top pace that's `haste` times the one that the machine is built for.
pub fn draw_rig(
  seed: u64,
  kinds: Kinds,
  are_late: Bool,
  travels: Travels,
  haste: F64 = 1.0,
  tolerance: Int = 0,
  ramp: Ramp = :no_ramp,
) -> Rig {
  var rng = random.new(seed), motors = List<Motor>(), movers = List<Mover>()
  top_pace = between(edit rng, 500.0, 10_000.0)
  for index in 0..2 + rng.below(4) {
    is_job = kinds == :jobs or (kinds == :mixed and rng.below(2) == 0)
    share = if index == 0 { 1.0 } else { draw_share(edit rng, travels, top_pace) }
    (motor, mover) = draw_mover(edit rng, if is_job { :job } else { :motor }, top_pace, share)
    late = Sensor { interval: 1 + rng.below(3), delay: rng.below(4) }
    motors.push(if are_late { Motor { ..motor, sensor: late } } else { motor })
    movers.push(mover)
  }

  response = if are_late { 200ms } else { 100ms }
  max_mismatch = whole(top_pace * response.float_seconds() * between(edit rng, 5.0, 10.0))
  var settings = Settings { max_mismatch, top_pace: haste * top_pace, response, tolerance }
  settings.ramp = match ramp {
    :no_ramp => 0s
    :half_advised => advised_ramp(motors, max_mismatch, response) / 2
    :advised => advised_ramp(motors, max_mismatch, response)
    :five_responses => 5 * response
  }

  Rig.with_movers(motors, movers, settings)
}

// A travel as a part of the longest, which takes five seconds at the top pace.
fn draw_share(edit rng: random.Rng, travels: Travels, top_pace: F64) -> F64 {
  match travels {
    :similar => F64(0.3).pow(rng.float())
    :any_length => F64(0.001).pow(rng.float())
    :few_units => between(edit rng, 1.0, 20.0) / (5.0 * top_pace)
  }
}

// Returns a machine and what its user would say of it, which is only roughly right. `share` is its
// part of the longest travel.
fn draw_mover(edit rng: random.Rng, kind: Kind, top_pace: F64, share: F64) -> (Motor, Mover) {
  travel = (if rng.below(2) == 0 { 1 } else { -1 }) * whole(5.0 * top_pace * share)

  // It's either geared down to suit its travel, or as fast as if it had the longest.
  pace = if rng.below(2) == 0 { top_pace * share } else { top_pace }
  strength = pace * between(edit rng, 0.6, 6.0)
  mover = Mover { travel, kind, strength: 4.0 * pace }
  if kind == :job {
    job = Motor { travel, strength, inertia: 0s, noise: 0.3, is_copy_job: true, position: 0.0 }
    return (job, mover)
  }

  weight = between(edit rng, 0.0, 0.3)
  friction = between(edit rng, 0.0, 0.2)
  motor = Motor { travel, strength, weight, friction, inertia: 1ms * rng.below(40) }
  (motor, Mover { ..mover, load: weight + friction * between(edit rng, -1.0, 1.0) })
}

// The longest that README.md advises. The first mover has the longest travel.
fn advised_ramp(motors: [Motor], max_mismatch: Int, response: Duration) -> Duration {
  var seconds = response.float_seconds()
  for motor in motors.filter(motor => not motor.is_copy_job) {
    own_limit = F64(max_mismatch) * F64(motor.travel.abs()) / F64(motors[0].travel.abs())
    seconds = min(seconds, own_limit / motor.strength)
  }

  Duration.from_float_seconds(seconds) else panic("it's a short time")
}
