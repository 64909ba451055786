// How fast the leader goes, and when it waits.

import lockstep { Group, Mover, Settings }
import ./support/drawn_rigs { Kinds, draw_rig }
import ./support/lift { columns, lift }
import ./support/rig { Motor, Rig }
import ./support/steps { step_at, targets, tight, two_movers }

test "the pace rises gently to the top pace, and nothing holds it back" {
  var rig = Rig.new(columns(8000), lift)
  expect 400.0 < rig.run_for(500ms).pace < 600.0
  step = rig.run_for(3s)
  expect step.pace == 1000.0 and step.holding_back is none
}

test "the pace settles just under what the weakest can do, and that mover is named" {
  var rig = Rig.new(columns(80_000), lift)
  rig.motors[1].weight = 0.7  // This leaves it 600 units a second.
  _ = rig.run_for(10s)
  for _ in 0..200 {
    step = rig.tick()
    expect 500.0 < step.pace < 600.0 and step.holding_back == 1
  }

  rig.motors[1].weight = 0.3
  expect rig.run_for(3s).pace == 1000.0
  expect rig.worst_mismatch < 200.0
}

test "the others wait for a jammed mover, and all go on when it's freed" {
  var rig = Rig.new(columns(8000), lift)
  _ = rig.run_for(3s)
  rig.motors[0].is_jammed = true
  waiting = rig.run_for(3s)
  expect waiting.status == :moving and waiting.pace == 0.0 and waiting.holding_back == 0
  expect waiting.commands[0].drive == 1.0
  expect rig.run_for(60s).leader == waiting.leader

  rig.motors[0].is_jammed = false
  expect rig.run_for(30s).status == :arrived
  expect rig.worst_mismatch < 300.0
}

test "the leader waits half the limit ahead of a mover that doesn't follow" {
  var group = two_movers()
  for tick in 0..500 { expect step_at(edit group, 10ms * tick, [0, 0]).leader <= 5 }
}

test "the pace falls over the second half of the leash, and the laggard is named" {
  mighty = Mover { travel: 1_000_000, strength: 1e9 }
  var group = Group.new([mighty, mighty], Settings { max_mismatch: 400, top_pace: 1000.0 })
  var step = step_at(edit group, 0s, [0, 0])
  for tick in 1..200 { step = step_at(edit group, 10ms * tick, targets(step)) }

  // They're too strong to need full drive, so only the lag counts.
  (lag, pace) = each((101, 1000.0), (151, 500.0), (191, 100.0), (200, 0.0))
  next = step_at(edit group, 2s, [step.leader, step.leader - lag])
  expect next.pace.is_near(pace, 1e-6)
  expect next.holding_back == if pace < 1000.0 { some(1) } else { none }
}

test "the leader waits while a lagging mover is at full drive, though its leash is slack" {
  weak = Mover { travel: 1000, strength: 100.0 }
  var group = Group.new([Mover { travel: 1000 }, weak], Settings { ..tight, max_mismatch: 900 })
  _ = step_at(edit group, -10ms, [0, -50])
  for tick in 0..100 {
    step = step_at(edit group, 10ms * tick, [0, -50])
    expect step.commands[1].drive == 1.0 and step.holding_back == 1
    expect step.leader == 0 and step.pace == 0.0 and step.mismatch == 50
  }

  // It was at full drive until this step, so the leader sets off in the next.
  expect step_at(edit group, 1s, [0, 0]).pace == 0.0
  expect step_at(edit group, 1010ms, [0, 0]).pace > 0.0
}

test "the leader waits while a mover that should stand still is at full drive, either way" {
  standing = Mover { travel: 0, strength: 10.0 }
  var group = Group.new([Mover { travel: 1000 }, standing], tight)
  sign = each(1, -1)
  _ = step_at(edit group, 0s, [0, 5 * sign])
  for tick in 1..100 {
    step = step_at(edit group, 10ms * tick, [0, 5 * sign])
    expect step.commands[1].drive == F64(-sign)
    expect step.leader == 0 and step.pace == 0.0 and step.holding_back == 1
  }
}

test "a mover that seems too weak to move is still led at a crawl" {
  var group = Group.new([Mover { travel: 100, load: 1.0 }], tight)
  _ = step_at(edit group, 0s, [0])
  step = step_at(edit group, 20ms, [0])
  expect step.pace == 1.0 and step.holding_back == 0
}

// The pace in each step of a move in which the movers keep up.
fn paces(movers: [Mover]) -> List<F64> {
  var group = Group.new(movers, Settings { max_mismatch: 400, top_pace: 1000.0 })
  var step = step_at(edit group, 0s, movers.map(mover => mover.start)), seen = List<F64>()
  while step.leader < group.span {
    step = step_at(edit group, 10ms * (seen.size + 1), targets(step))
    seen.push(step.pace)
  }

  seen
}

test "the group eases in to its end only if a motor has a travel" {
  job = Mover { travel: 5000, kind: :job, strength: 1e9 }
  motor = Mover { ..job, kind: :motor }
  expect paces([job, Mover { ..motor, travel: 0 }]).last() == 1000.0

  // It slows no faster than it speeds up, and ends at about two units in a response time.
  eased = paces([job, Mover { ..motor, travel: each(500, -500) }])
  expect (eased.last() else 0.0).is_near(22.5, 1e-6)
  for tick in 1..eased.size { expect (eased[tick] - eased[tick - 1]).abs() < 25.0 }
}

test "jobs that may go as fast as they can are paced by the slowest" {
  motors = [(1_000_000, 50_000.0), (10_000, 200_000.0)].map(((travel, strength)) => {
    Motor { travel, strength, inertia: 0s, is_copy_job: true, position: 0.0 }
  })

  settings = Settings { max_mismatch: 50_000, top_pace: 1e12 }
  movers = motors.map(job => Mover { travel: job.travel, kind: :job, strength: job.strength })
  var rig = Rig.with_movers(motors, movers, settings)
  step = rig.run_for(10s)
  expect step.status == :moving and 40_000.0 < step.pace < 50_000.0 and step.holding_back == 0
  expect rig.run_for(15s).status == :arrived
}

type Exponent = Int where 1 <= it <= 20

test "a top pace that no mover can reach is never planned, and they still arrive" (
  seed: u64,
  kinds: Kinds,
  are_late: Bool,
  exponent: Exponent,
) {
  var rig = draw_rig(seed, kinds, are_late, :similar, haste: F64(10.0).pow(F64(exponent)))
  loop {
    step = rig.tick()

    // A load that helps can double a mover's speed. The first mover has the longest travel.
    expect step.pace <= 2.0 * rig.group.learned()[0].strength
    if step.status == :arrived { break }
    expect step.status == :moving and rig.time < 10m
  }
}
