// Jobs, which can neither go back nor overrun their ends. Their stalls are in stalling.tests.

import lockstep { Group, Mover, Settings }
import ./support/bench { Bench }
import ./support/desk { column, job, new_desk, usual }
import ./support/lift { lift }
import ./support/rig { Motor, Rig }
import ./support/steps { step_at, tight }

test "copy jobs of very different sizes and unsteady speeds finish together" {
  jobs = [(4_000_000_000, 9e7), (700_000_000, 2e8), (30_000_000, 5e7), (0, 1e8)]
  motors = jobs.map(((travel, strength)) => {
    Motor { travel, strength, inertia: 0s, noise: 0.3, is_copy_job: true, position: 0.0 }
  })

  var rig = Rig.new(motors, Settings { max_mismatch: 200_000_000, top_pace: 1e8 }, period: 100ms)

  // The slowest would take 44 s by itself.
  expect rig.run_for(55s).status == :arrived
  expect rig.motors.all(motor => motor.reading() == motor.travel)
  expect rig.worst_mismatch < 1e8
}

test "a job that's done gets no drive" {
  travel = each(100, -100)
  var group = Group.new([Mover { travel, kind: :job }], tight), position = 0
  for tick in 0..300 {
    command = step_at(edit group, 10ms * tick, [position]).commands[0]
    if position == travel { expect command.drive == 0.0 }
    position = command.target else panic("it has stopped")
  }

  expect position == travel
}

test "a job goes on to its exact end, though a motor stays short of its own" {
  sign = each(1, -1)
  file = Motor { travel: 8000, strength: 3000.0, inertia: 0s, is_copy_job: true, position: 0.0 }
  motor = Motor { travel: 4000 * sign, strength: 2000.0, end_stop: F64(3985 * sign) + 0.5 }
  var rig = Rig.new([file, motor], Settings { ..lift, tolerance: 20 })
  expect rig.run_for(30s).status == :arrived
  step = rig.hold_for(3s)
  expect step.status == :arrived and step.commands[0].drive == 0.0
  expect rig.motors.map(mover => mover.reading()) == [8000, 3985 * sign]
}

// A large file and a small one on a fast link, stepped once a second with the default response.
fn slowly_stepped_jobs() -> Rig {
  motors = [(1_000_000, 20_000.0), (50_000, 30_000.0)].map(((travel, strength)) => {
    Motor { travel, strength, inertia: 0s, is_copy_job: true, position: 0.0 }
  })

  Rig.new(motors, Settings { max_mismatch: 50_000, top_pace: 8000.0, stale_after: 2s }, period: 1s)
}

test "a slowly stepped job that starts a little behind doesn't overshoot" {
  var rig = slowly_stepped_jobs()
  rig.motors[0].position = 30_000.0
  expect rig.run_for(5m).status == :arrived
}

test "a slowly stepped job that's behind doesn't overshoot when the group resumes" {
  var rig = slowly_stepped_jobs()
  _ = rig.run_for(30s)
  rig.motors[1].is_jammed = true
  _ = rig.run_for(10s)
  rig.stop_and_resume()
  expect rig.run_for(5m).status == :arrived
}

test "jobs can be sent on, but not back" {
  var desk = new_desk(movers: [job, job])
  expect desk.run_to(1500ms).leader == 381
  var twin = copy desk
  expect desk.group.send(380) fails :job_cannot_go_back
  expect desk.group.destination == 1000 and desk.tick() == twin.tick()

  desk.group.send(600)
  step = desk.run_to(5s)
  expect step.status == :arrived and desk.positions().all(reading => 600 <= reading < 610)
  expect step.commands.all(command => command.drive == 0.0)
}

// Mover 1 is a job.
fn sent_to_600(first: Mover, positions: [F64]) -> Bench {
  var desk = new_desk(Settings { ..usual, beginning: 600 }, [first, job])
  desk.move_to(positions)
  desk.group.send(600)
  desk
}

test "a job that has overrun its target has arrived" {
  var desk = sent_to_600(job, [600.0, 603.0])
  step = desk.tick()
  expect step.status == :arrived and step.commands.all(command => command.drive == 0.0)
}

test "a job that has overrun its target waits for one that's short" {
  var desk = sent_to_600(job, [599.0, 603.0])
  step = desk.tick()
  expect step.status == :moving and step.holding_back == 0 and step.commands[1].drive == 0.0
  expect desk.run_to(2s).status == :arrived
}

test "a job that has overrun its end hasn't arrived" {
  var desk = new_desk(Settings { ..usual, beginning: 1000 }, [job, job])
  desk.move_to([1000.0, 1003.0])
  step = desk.tick()
  expect step.status == :moving and step.holding_back == 1
}

test "a job that has overrun its target doesn't keep a motor from its own" {
  var desk = sent_to_600(column, [each(598.0, 600.0, 640.0), each(600.0, 603.0, 620.0, 645.0)])
  _ = desk.run_to(4s)

  // With no friction and no tolerance, it drifts off by a unit now and then, as it does by itself.
  var arrivals = 0
  for _ in 0..1000 {
    expect 599 <= desk.positions()[0] <= 601
    if desk.tick().status == :arrived { arrivals += 1 }
  }

  expect arrivals > 900
}

test "a motor isn't led into a stop when a job has overrun by more than the limit" {
  var desk = sent_to_600(column, [680.0, 680.0])
  step = desk.run_to(10s)
  expect step.status == :moving and step.holding_back == 0
  desk.group.send(1000)
  expect desk.run_to(20s).leader == 1000
}
