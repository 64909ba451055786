// Changing a motor's drive gently.

import lockstep { Group, Mover, Reading, Settings, Step }
import ./desk { Desk, targets, usual }

fn drives(step: Step) -> List<F64> { step.commands.map(command => command.drive) }

// Whether each drive has changed by this much from one step to the other.
fn has_changed_by(change: F64, before: Step, after: Step) -> Bool {
  every mover, command in after.commands {
    (command.drive - before.commands[mover].drive).is_near(change, 1e-9)
  }
}

// The most that any drive changes from one of these steps to the next.
fn sharpest_change(steps: [Step]) -> F64 {
  var sharpest = 0.0
  for at in 1..steps.size {
    for mover, command in steps[at].commands {
      sharpest = max(sharpest, (command.drive - steps[at - 1].commands[mover].drive).abs())
    }
  }

  sharpest
}

test "a move that's gentle already is the same as with no ramp" {
  var ramped = Desk.new(ramp: 200ms), plain = Desk.new()
  steps = plain.arrive(6s)
  expect sharpest_change(steps) <= 0.04 and ramped.arrive(6s) == steps
}

test "the drives are ramped through a turn, though the leader halts at once" {
  var desk = Desk.new(ramp: 200ms)
  last = desk.run_to(1500ms)
  expect last.leader == 381
  expect drives(last)[0].is_near(0.47, 0.005) and drives(last)[1].is_near(0.44, 0.005)

  desk.group.send(0)
  steps = desk.arrive(7s - desk.time)
  expect steps[0].leader == 381 and steps[0].pace == 0.0 and has_changed_by(-0.05, last, steps[0])
  expect sharpest_change(steps) <= 0.05 + 1e-9 and targets(steps[steps.size - 1]) == [0, 0]
}

test "a drive changes by more in a late step, and not at all in no time" {
  var desk = Desk.new(ramp: 200ms)
  _ = desk.run_to(1490ms)
  positions = desk.positions
  last = desk.tick()
  desk.group.send(0)

  (time, change) = each((1520ms, -0.1), (1500ms, 0.0))
  desk.time = time
  if time == 1500ms { desk.positions = positions }
  expect has_changed_by(change, last, desk.tick())
}

test "a blocked motor's drive comes down gradually as it's backed off an obstacle" {
  var desk = Desk { ..Desk.new(ramp: 200ms), ceiling: 500.0 }
  rising = List.filled_by(501, _ => desk.tick())
  expect rising[500].leader == 525 and drives(rising[500])[0] == 1.0

  desk.group.send(0)
  falling = desk.arrive(12s - desk.time)
  expect drives(falling[0])[0].is_near(0.95, 1e-9) and drives(falling[1])[0].is_near(0.9, 1e-9)
  expect targets(falling[falling.size - 1]) == [0, 0]
  expect sharpest_change(rising + falling) <= 0.05 + 1e-9
}

test "it goes from preset to preset with a longer ramp, whether or not it would sink" {
  var desk = Desk { ..Desk.new(ramp: 500ms), weight: each(0.0, 0.2) }, steps = List<Step>()
  for preset in [600, 200, 1000] {
    desk.group.send(preset)
    steps += desk.arrive(6s)
    expect targets(steps[steps.size - 1]) == [preset, preset]
  }

  expect sharpest_change(steps) <= 0.02 + 1e-9
}

const gentle = Settings { ..usual, ramp: 200ms }

fn loaded_desk() -> Desk {
  column = Mover { travel: 1000, load: 0.3 }
  Desk { group: Group.new([column, column], gentle), positions: [0.0, 0.0], weight: 0.3 }
}

test "a new group's first step gives each motor its load at once" {
  var desk = loaded_desk()
  expect drives(desk.tick()) == [0.3, 0.3]
}

test "jobs aren't ramped" {
  var ramped = Desk.new([:job, :job], ramp: 200ms), plain = Desk.new([:job, :job])
  ramped.group.send(600)
  plain.group.send(600)
  loop {
    step = plain.tick()
    expect ramped.tick() == step and plain.time < 6s
    if step.status == :arrived { break }
  }
}
