// Jobs that are sent to a place short of their ends.

import lockstep { Mover, Settings }
import ./support/bench { Bench }
import ./support/desk { column, job, new_desk, usual }

test "jobs can be sent on, but not back" {
  var desk = new_desk(movers: [job, job])
  expect desk.run_to(1500ms).leader == 381
  var twin = copy desk
  expect desk.group.send(380) fails :job_cannot_go_back
  expect desk.group.destination == 1000 and desk.tick() == twin.tick()

  desk.group.send(600)
  step = desk.run_to(5s)
  expect step.status == :arrived and desk.positions().all(reading => 600 <= reading < 610)
  expect step.commands.all(command => command.drive == 0.0)
}

// Mover 1 is a job.
fn sent_to_600(first: Mover, positions: [F64]) -> Bench {
  var desk = new_desk(Settings { ..usual, beginning: 600 }, [first, job])
  desk.move_to(positions)
  desk.group.send(600)
  desk
}

test "a job that has overrun its target has arrived" {
  var desk = sent_to_600(job, [600.0, 603.0])
  step = desk.tick()
  expect step.status == :arrived and step.commands.all(command => command.drive == 0.0)
}

test "a job that has overrun its target waits for one that's short" {
  var desk = sent_to_600(job, [599.0, 603.0])
  step = desk.tick()
  expect step.status == :moving and step.holding_back == 0 and step.commands[1].drive == 0.0
  expect desk.run_to(2s).status == :arrived
}

test "a job that has overrun its end hasn't arrived" {
  var desk = new_desk(Settings { ..usual, beginning: 1000 }, [job, job])
  desk.move_to([1000.0, 1003.0])
  step = desk.tick()
  expect step.status == :moving and step.holding_back == 1
}

test "a job that has overrun its target doesn't keep a motor from its own" {
  var desk = sent_to_600(column, [each(598.0, 600.0, 640.0), each(600.0, 603.0, 620.0, 645.0)])
  _ = desk.run_to(4s)

  // With no friction and no tolerance, it drifts off by a unit now and then, as it does by itself.
  var arrivals = 0
  for _ in 0..1000 {
    expect 599 <= desk.positions()[0] <= 601
    if desk.tick().status == :arrived { arrivals += 1 }
  }

  expect arrivals > 900
}

test "a motor isn't led into a stop when a job has overrun by more than the limit" {
  var desk = sent_to_600(column, [680.0, 680.0])
  step = desk.run_to(10s)
  expect step.status == :moving and step.holding_back == 0
  desk.group.send(1000)
  expect desk.run_to(20s).leader == 1000
}
