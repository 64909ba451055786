// Whole moves, from the start to the end of the travels.

import lockstep { Settings }
import random
import ./support/drawn_rigs { Kinds, draw_rig }
import ./support/lift { columns, lift }
import ./support/numbers { between, whole }
import ./support/ordeals { Trouble, expect_to_arrive }
import ./support/rig { Motor, Rig }

test "unequal columns go up or down level" {
  var rig = Rig.new(columns(each(8000, -8000)), lift)
  expect rig.run_for(6s).status == :moving
  expect rig.worst_mismatch < 200.0
  expect rig.motors.all(motor => motor.position.abs() > 5000.0)
}

test "a fast, sticky motor that's a few units off its end inches onto it" {
  position = each(-3.0, 4.0)
  motor = Motor { travel: 0, strength: 100_000.0, friction: 0.2, position }
  var rig = Rig.new([motor], Settings { max_mismatch: 5000, top_pace: 25_000.0 })
  expect rig.run_for(15s).status == :arrived
}

test "any reasonable machine arrives, whatever trouble it has" (seed: u64, trouble: Trouble) {
  var rng = random.new(seed)
  top_pace = between(edit rng, 500.0, 10_000.0)
  var motors = List<Motor>()
  for _ in 0..1 + rng.below(5) {
    share = if motors.is_empty() { 1.0 } else { between(edit rng, 0.3, 1.0) }
    direction = if rng.below(2) == 0 { 1 } else { -1 }
    motors.push(Motor {
      travel: direction * whole(5.0 * top_pace * share),
      strength: top_pace * between(edit rng, 0.6, 6.0),
      weight: between(edit rng, 0.0, 0.3),
      friction: between(edit rng, 0.0, 0.2),
      inertia: 1ms * rng.below(40),
    })
  }

  max_mismatch = whole(top_pace * between(edit rng, 0.5, 1.0))
  var rig = Rig.new(motors, Settings { max_mismatch, top_pace })
  expect_to_arrive(edit rig, trouble, 90s)
}

test "motors and jobs arrive, even if their readings are late and uneven" (
  seed: u64,
  kinds: Kinds,
  are_late: Bool,
  trouble: Trouble,
) {
  var rig = draw_rig(seed, kinds, are_late, :similar)
  expect_to_arrive(edit rig, trouble, if kinds == :jobs { 20s } else { 5m })
}
