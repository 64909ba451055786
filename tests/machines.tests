// Whole moves of simulated machines.

import lockstep { Mover, Settings }
import ./support/lift { columns, lift }
import ./support/rig { Motor, Rig, Sensor }

test "unequal columns go up or down level" {
  var rig = Rig.new(columns(each(8000, -8000)), lift)
  expect rig.run_for(6s).status == :moving
  expect rig.worst_mismatch < 200.0
  expect rig.motors.all(motor => motor.position.abs() > 5000.0)
}

test "columns whose readings are late keep level with the leader, and don't run ahead of it" {
  late = Sensor { delay: 4 }
  var rig = Rig.new(columns(80_000).map(motor => Motor { ..motor, sensor: late }), lift)
  step = rig.run_for(10s)
  expect step.pace == 1000.0

  // They go 45 units in the time that a reading takes.
  expect rig.motors.all(motor => motor.position.is_near(F64(step.leader), 10.0))
}

test "the pace rises gently to the top pace, and nothing holds it back" {
  var rig = Rig.new(columns(8000), lift)
  expect 400.0 < rig.run_for(500ms).pace < 600.0
  step = rig.run_for(3s)
  expect step.pace == 1000.0 and step.holding_back is none
}

test "the pace settles just under what the weakest can do, and that mover is named" {
  var rig = Rig.new(columns(80_000), lift)
  rig.motors[1].weight = 0.7  // This leaves it 600 units a second.
  _ = rig.run_for(10s)
  for _ in 0..200 {
    step = rig.tick()
    expect 500.0 < step.pace < 600.0 and step.holding_back == 1
  }

  rig.motors[1].weight = 0.3
  expect rig.run_for(3s).pace == 1000.0
  expect rig.worst_mismatch < 200.0
}

test "the others wait for a jammed mover, and all go on when it's freed" {
  var rig = Rig.new(columns(8000), lift)
  _ = rig.run_for(3s)
  rig.motors[0].is_jammed = true
  waiting = rig.run_for(3s)
  expect waiting.status == :moving and waiting.pace == 0.0 and waiting.holding_back == 0
  expect waiting.commands[0].drive == 1.0
  expect rig.run_for(60s).leader == waiting.leader

  rig.motors[0].is_jammed = false
  expect rig.run_for(30s).status == :arrived
  expect rig.worst_mismatch < 300.0
}

test "copy jobs of very different sizes and unsteady speeds finish together" {
  jobs = [(4_000_000_000, 9e7), (700_000_000, 2e8), (30_000_000, 5e7), (0, 1e8)]
  motors = jobs.map(((travel, strength)) => {
    Motor { travel, strength, inertia: 0s, noise: 0.3, is_copy_job: true, position: 0.0 }
  })

  var rig = Rig.new(motors, Settings { max_mismatch: 200_000_000, top_pace: 1e8 }, period: 100ms)

  // The slowest would take 44 s by itself.
  expect rig.run_for(55s).status == :arrived
  expect rig.motors.all(motor => motor.reading() == motor.travel)
  expect rig.worst_mismatch < 1e8
}

test "jobs that may go as fast as they can are paced by the slowest" {
  motors = [(1_000_000, 50_000.0), (10_000, 200_000.0)].map(((travel, strength)) => {
    Motor { travel, strength, inertia: 0s, is_copy_job: true, position: 0.0 }
  })

  settings = Settings { max_mismatch: 50_000, top_pace: 1e12 }
  movers = motors.map(job => Mover { travel: job.travel, kind: :job, strength: job.strength })
  var rig = Rig.with_movers(motors, movers, settings)
  step = rig.run_for(10s)
  expect step.status == :moving and 40_000.0 < step.pace < 50_000.0 and step.holding_back == 0
  expect rig.run_for(15s).status == :arrived
}

// A large file and a small one on a fast link, stepped once a second with the default response.
fn slowly_stepped_jobs() -> Rig {
  motors = [(1_000_000, 20_000.0), (50_000, 30_000.0)].map(((travel, strength)) => {
    Motor { travel, strength, inertia: 0s, is_copy_job: true, position: 0.0 }
  })

  Rig.new(motors, Settings { max_mismatch: 50_000, top_pace: 8000.0, stale_after: 2s }, period: 1s)
}

test "a slowly stepped job that starts a little behind doesn't overshoot" {
  var rig = slowly_stepped_jobs()
  rig.motors[0].position = 30_000.0
  expect rig.run_for(5m).status == :arrived
}

test "a slowly stepped job that's behind doesn't overshoot when the group resumes" {
  var rig = slowly_stepped_jobs()
  _ = rig.run_for(30s)
  rig.motors[1].is_jammed = true
  _ = rig.run_for(10s)
  rig.stop_and_resume()
  expect rig.run_for(5m).status == :arrived
}

test "each mover's strength and load are learned, going up or down" {
  var rig = Rig.new(columns(each(8000, -8000)), lift)
  expect rig.run_for(30s).status == :arrived
  for index, learned in rig.group.learned() {
    motor = rig.motors[index]
    expect 0.8 < learned.strength / motor.strength < 1.2
    expect learned.load.is_near(motor.weight + motor.friction * F64(motor.travel.sign()), 0.05)
  }
}

test "the next move is more level for starting from the learned strengths" {
  motors = [Motor { travel: 8000, strength: 1500.0 }, Motor { travel: 8000, strength: 9000.0 }]
  var first = Rig.new(motors, lift)
  _ = first.run_for(30s)
  movers = first.group.learned().map(learned => Mover { travel: 8000, strength: learned.strength })
  var second = Rig.with_movers(motors, movers, lift)
  _ = second.run_for(30s)
  expect second.worst_mismatch < first.worst_mismatch / 3.0
}

test "a fast, sticky motor that's a few units off its end inches onto it" {
  position = each(-3.0, 4.0)
  motor = Motor { travel: 0, strength: 100_000.0, friction: 0.2, position }
  var rig = Rig.new([motor], Settings { max_mismatch: 5000, top_pace: 25_000.0 })
  expect rig.run_for(15s).status == :arrived
}

test "a load that comes and goes isn't taken for a change of strength" {
  var rig = Rig.new(columns(20_000), lift)
  for extra in [0.0, 0.3, 0.0, 0.3, 0.0] {
    rig.motors[2].weight = 0.2 + extra
    expect rig.run_for(3s).status == :moving
    expect 0.7 < rig.group.learned()[2].strength / 5000.0 < 1.4
  }

  expect rig.run_for(10s).status == :arrived
}

test "movers that cover only a few units a second still arrive in good time" {
  motors = columns(60).map(motor => Motor { ..motor, strength: motor.strength / 100.0 })
  var rig = Rig.new(motors, Settings { max_mismatch: 4, top_pace: 10.0 })
  expect rig.run_for(10s).status == :arrived
}

test "a column that's given its load doesn't sink at the start" {
  motors = [
    Motor { travel: each(4000, -4000), strength: 3000.0 },
    Motor { travel: each(400, -400), strength: 5000.0, weight: 0.4 },
  ]

  var unaware = Rig.new(motors, lift)
  expect unaware.run_for(30s).status is :stopped(:mismatch(_))

  var aware = Rig.with_loads(motors, lift)
  expect aware.run_for(30s).status == :arrived
}

test "a strong, short column isn't dropped when it gets a little ahead of a stuck one" {
  motors = [
    Motor { travel: 28_000, strength: 30_000.0, weight: 0.07, friction: 0.18, inertia: 34ms },
    Motor { travel: 50, strength: 30_000.0, weight: 0.22, friction: 0.004, inertia: 28ms },
    Motor { travel: -630, strength: 10_000.0, weight: 0.2, friction: 0.12, inertia: 35ms },
  ]

  settings = Settings { max_mismatch: each(2800, 2900, 3000), top_pace: 5600.0 }
  var rig = Rig.with_loads(motors, settings)
  expect rig.run_for(60s).status == :arrived
}

test "a mover whose every unit is more than the limit doesn't take one too early" {
  sign = each(1, -1)
  long = Motor { travel: 2600, strength: 2400.0 }
  short = each(
    Motor { travel: 3 * sign, strength: 1000.0, inertia: 0s, is_copy_job: true, position: 0.0 },
    Motor { travel: 5 * sign, strength: 1000.0 },
    Motor { travel: 5 * sign, strength: 5.0, friction: 0.1 },
  )

  movers = [long.mover(), Mover { ..short.mover(), strength: 2.0 * short.strength }]
  var rig = Rig.with_movers([long, short], movers, Settings { max_mismatch: 300, top_pace: 500.0 })
  expect rig.run_for(30s).status == :arrived
}

test "a motor that takes several response times to cover a unit doesn't chatter on its edge" {
  motors = [
    Motor { travel: 4000, strength: 1850.0 },
    Motor { travel: 5, strength: 3.7, weight: 0.23, friction: 0.12, inertia: 0s },
  ]

  movers = [Mover { travel: 4000 }, Mover { travel: 5, strength: 4.0, load: 0.23 }]
  var rig = Rig.with_movers(motors, movers, Settings { max_mismatch: 700, top_pace: 800.0 })
  expect rig.run_for(15s).status == :arrived
}

test "an hour at one pace doesn't unsettle what's been learned" {
  set_time_limit(120s)
  var rig = Rig.new(columns(3_700_000), lift, period: 20ms)
  expect rig.run_for(1h).pace == 1000.0
  expect rig.run_for(3m).status == :arrived
  expect rig.worst_mismatch < 200.0
  for index, learned in rig.group.learned() {
    expect 0.7 < learned.strength / rig.motors[index].strength < 1.4
  }
}

test "a limit of a single unit can be kept" {
  motors = columns(30).map(motor => Motor { ..motor, strength: motor.strength / 200.0 })
  var rig = Rig.with_loads(motors, Settings { max_mismatch: 1, top_pace: 3.0 })
  expect rig.run_for(60s).status == :arrived
}

test "a job goes on to its exact end, though a motor stays short of its own" {
  sign = each(1, -1)
  job = Motor { travel: 8000, strength: 3000.0, inertia: 0s, is_copy_job: true, position: 0.0 }
  motor = Motor { travel: 4000 * sign, strength: 2000.0, end_stop: F64(3985 * sign) + 0.5 }
  var rig = Rig.new([job, motor], Settings { ..lift, tolerance: 20 })
  expect rig.run_for(30s).status == :arrived
  step = rig.hold_for(3s)
  expect step.status == :arrived and step.commands[0].drive == 0.0
  expect rig.motors.map(mover => mover.reading()) == [8000, 3985 * sign]
}
