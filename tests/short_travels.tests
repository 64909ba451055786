// Movers that have few units to go, so that each unit is a large part of the limit.

import lockstep { Mover, Settings }
import ./support/drawn_rigs { Kinds, draw_rig }
import ./support/lift { columns, lift }
import ./support/ordeals { Trouble, expect_to_arrive, run_with_trouble }
import ./support/rig { Motor, Rig }

test "movers that cover only a few units a second still arrive in good time" {
  motors = columns(60).map(motor => Motor { ..motor, strength: motor.strength / 100.0 })
  var rig = Rig.new(motors, Settings { max_mismatch: 4, top_pace: 10.0 })
  expect rig.run_for(10s).status == :arrived
}

test "a limit of a single unit can be kept" {
  motors = columns(30).map(motor => Motor { ..motor, strength: motor.strength / 200.0 })
  var rig = Rig.with_loads(motors, Settings { max_mismatch: 1, top_pace: 3.0 })
  expect rig.run_for(60s).status == :arrived
}

test "a column that's given its load doesn't sink at the start" {
  motors = [
    Motor { travel: each(4000, -4000), strength: 3000.0 },
    Motor { travel: each(400, -400), strength: 5000.0, weight: 0.4 },
  ]

  var unaware = Rig.new(motors, lift)
  expect unaware.run_for(30s).status is :stopped(:mismatch(_))

  var aware = Rig.with_loads(motors, lift)
  expect aware.run_for(30s).status == :arrived
}

test "a strong, short column isn't dropped when it gets a little ahead of a stuck one" {
  motors = [
    Motor { travel: 28_000, strength: 30_000.0, weight: 0.07, friction: 0.18, inertia: 34ms },
    Motor { travel: 50, strength: 30_000.0, weight: 0.22, friction: 0.004, inertia: 28ms },
    Motor { travel: -630, strength: 10_000.0, weight: 0.2, friction: 0.12, inertia: 35ms },
  ]

  settings = Settings { max_mismatch: each(2800, 2900, 3000), top_pace: 5600.0 }
  var rig = Rig.with_loads(motors, settings)
  expect rig.run_for(60s).status == :arrived
}

test "a mover whose every unit is more than the limit doesn't take one too early" {
  sign = each(1, -1)
  long = Motor { travel: 2600, strength: 2400.0 }
  short = each(
    Motor { travel: 3 * sign, strength: 1000.0, inertia: 0s, is_copy_job: true, position: 0.0 },
    Motor { travel: 5 * sign, strength: 1000.0 },
    Motor { travel: 5 * sign, strength: 5.0, friction: 0.1 },
  )

  movers = [long.mover(), Mover { ..short.mover(), strength: 2.0 * short.strength }]
  var rig = Rig.with_movers([long, short], movers, Settings { max_mismatch: 300, top_pace: 500.0 })
  expect rig.run_for(30s).status == :arrived
}

test "a motor that takes several response times to cover a unit doesn't chatter on its edge" {
  motors = [
    Motor { travel: 4000, strength: 1850.0 },
    Motor { travel: 5, strength: 3.7, weight: 0.23, friction: 0.12, inertia: 0s },
  ]

  movers = [Mover { travel: 4000 }, Mover { travel: 5, strength: 4.0, load: 0.23 }]
  var rig = Rig.with_movers(motors, movers, Settings { max_mismatch: 700, top_pace: 800.0 })
  expect rig.run_for(15s).status == :arrived
}

// A sticky motor that's far too strong for its travel takes seconds to inch over each unit.
test "motors and jobs arrive, even if some travels are a thousandth of the longest" (
  seed: u64,
  kinds: Kinds,
  are_late: Bool,
  trouble: Trouble,
) {
  var rig = draw_rig(seed, kinds, are_late, :any_length)
  expect_to_arrive(edit rig, trouble, if kinds == :jobs { 20s } else { 10m })
}

test "jobs arrive, even if a single unit of theirs is more than the limit" (
  seed: u64,
  are_late: Bool,
  trouble: Trouble,
) {
  var rig = draw_rig(seed, :jobs, are_late, :few_units)
  expect_to_arrive(edit rig, trouble, 30s)
}

// A motor can coast or creep through a unit unseen, so these can't all arrive. See README.md.
test "motors of a few units seldom stop, and only if a unit is more than a third of the limit" {
  set_time_limit(120s)
  var stops = 0
  for seed in 0..500 {
    var rig = draw_rig(u64(seed), :motors, are_late: false, travels: :few_units)
    step = run_with_trouble(edit rig, Trouble.all[seed % 3], 20m)
    if step.status == :arrived { continue }

    :stopped(:mismatch(pair)) = step.status else panic("seed {seed} ended as {step.status}")
    shortest = min(rig.motors[pair.ahead].travel.abs(), rig.motors[pair.behind].travel.abs())
    expect 3 * rig.group.span > shortest * rig.settings.max_mismatch
    stops += 1
  }

  expect stops <= 5
}
