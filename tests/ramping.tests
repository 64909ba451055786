// Changing a motor's drive gently.

import lockstep { Group, Mover, Reading, Settings, Step }
import ./support/bench { Bench }
import ./support/desk { Place, Press, apply, blocked_desk, column, job, new_desk, usual }
import ./support/drawn_rigs { Travels, draw_rig }
import ./support/ordeals { Ordeal, Trouble, expect_to_arrive, go_through, send_and_pause }
import ./support/steps { clock_at, drives, step_at, targets }

const gentle = Settings { ..usual, ramp: 200ms }

// Whether each drive has changed by this much from one step to the other.
fn has_changed_by(change: F64, before: Step, after: Step) -> Bool {
  every mover, command in after.commands {
    (command.drive - before.commands[mover].drive).is_near(change, 1e-9)
  }
}

// The most that any drive changes from one of these steps to the next.
fn sharpest_change(steps: [Step]) -> F64 {
  var sharpest = 0.0
  for at in 1..steps.size {
    for mover, command in steps[at].commands {
      sharpest = max(sharpest, (command.drive - steps[at - 1].commands[mover].drive).abs())
    }
  }

  sharpest
}

test "a move that's gentle already is the same as with no ramp" {
  var ramped = new_desk(gentle), plain = new_desk()
  steps = plain.arrive_within(6s)
  expect sharpest_change(steps) <= 0.04 and ramped.arrive_within(6s) == steps
}

test "the drives are ramped through a turn, though the leader halts at once" {
  var desk = new_desk(gentle)
  last = desk.run_to(1500ms)
  expect last.leader == 381
  expect drives(last)[0].is_near(0.47, 0.005) and drives(last)[1].is_near(0.44, 0.005)

  desk.group.send(0)
  steps = desk.arrive_by(7s)
  expect steps[0].leader == 381 and steps[0].pace == 0.0 and has_changed_by(-0.05, last, steps[0])
  expect sharpest_change(steps) <= 0.05 + 1e-9 and targets(steps[steps.size - 1]) == [0, 0]
}

test "a drive changes by more in a late step, and not at all in no time" {
  var desk = new_desk(gentle)
  _ = desk.run_to(1490ms)
  bodies = desk.bodies
  last = desk.tick()
  desk.group.send(0)

  (time, change) = each((1520ms, -0.1), (1500ms, 0.0))
  desk.time = time
  if time == 1500ms { desk.bodies = bodies }
  expect has_changed_by(change, last, desk.tick())
}

test "a blocked motor's drive comes down gradually as it's backed off an obstacle" {
  var desk = blocked_desk(gentle)
  rising = List.filled_by(501, _ => desk.tick())
  expect rising[500].leader == 525 and drives(rising[500])[0] == 1.0

  desk.group.send(0)
  falling = desk.arrive_by(12s)
  expect drives(falling[0])[0].is_near(0.95, 1e-9) and drives(falling[1])[0].is_near(0.9, 1e-9)
  expect targets(falling[falling.size - 1]) == [0, 0]
  expect sharpest_change(rising + falling) <= 0.05 + 1e-9
}

test "it goes from preset to preset with a longer ramp, whether or not it would sink" {
  var desk = new_desk(Settings { ..usual, ramp: 500ms }, weight: each(0.0, 0.2))
  var steps = List<Step>()
  for preset in [600, 200, 1000] {
    desk.group.send(preset)
    steps += desk.arrive_within(6s)
    expect targets(steps[steps.size - 1]) == [preset, preset]
  }

  expect sharpest_change(steps) <= 0.02 + 1e-9
}

fn loaded_desk() -> Bench {
  loaded = Mover { ..column, load: 0.3 }
  new_desk(gentle, [loaded, loaded], weight: 0.3)
}

test "a new group's first step gives each motor its load at once" {
  var desk = loaded_desk()
  expect drives(desk.tick()) == [0.3, 0.3]
}

test "jobs aren't ramped" {
  var ramped = new_desk(gentle, [job, job]), plain = new_desk(movers: [job, job])
  ramped.group.send(600)
  plain.group.send(600)
  loop {
    step = plain.tick()
    expect ramped.tick() == step and plain.time < 6s
    if step.status == :arrived { break }
  }
}

test "a job's drive jumps, though the motor's beside it doesn't" {
  var desk = new_desk(gentle, [column, job])
  last = desk.run_to(1500ms)
  for edit body in desk.bodies { body.position += 24.0 }
  step = desk.tick()
  expect drives(step)[0].is_near(drives(last)[0] - 0.05, 1e-9)
  expect drives(step)[1] < drives(last)[1] - 0.2
}

type Cause = request | tilt | stale_reading | earlier_time

test "a stop isn't ramped, whatever its cause" {
  var desk = new_desk(gentle)
  expect drives(desk.run_to(1500ms)).all(drive => drive > 0.4)
  cause = each(Cause.all)
  if cause == :request { desk.group.stop() }
  now = clock_at(if cause == :earlier_time { 1s } else { 1510ms })
  taken = if cause == :stale_reading { now - 1s } else { now }
  positions = [385, if cause == :tilt { 450 } else { 385 }]
  step = desk.group.step(positions.map(position => Reading { position, taken }), now)
  expect step.status is :stopped(_) and drives(step) == [0.0, 0.0]
}

test "on resuming, a drive rises from 0 for the time since the last step of the stop" {
  var desk = loaded_desk()
  if each(true, false) { _ = desk.run_to(1500ms) }
  desk.group.stop()
  desk.time = 2s
  stopped = desk.try_tick()
  desk.group.resume()

  (time, change) = each((2010ms, 0.05), (2040ms, 0.2), (2s, 0.0), (1s, 0.0))
  desk.time = time
  first = desk.tick()
  expect has_changed_by(change, stopped, first) and has_changed_by(0.05, first, desk.tick())
  _ = desk.arrive_within(8s)
}

test "a stop that no step has passed on doesn't let a drive jump" {
  var desk = new_desk(gentle)
  last = desk.run_to(1500ms)
  desk.group.stop()
  desk.group.send(0)
  desk.group.resume()
  expect has_changed_by(-0.05, last, desk.tick())
}

test "a motor that's near the limit loses its forward drive as fast as the ramp allows" {
  var desk = new_desk(gentle), last = desk.run_to(1500ms)
  for _ in 0..10 {
    desk.move_to([370.0, 416.0])
    step = desk.tick()
    expect drives(step)[1].is_near(drives(last)[1] - 0.05, 1e-9)
    last = step
  }

  expect drives(last)[1] < 0.0
}

// A motor with no travel and a tolerance of 5.
fn lone_motor() -> Group {
  Group.new([Mover { travel: 0, strength: 200.0 }], Settings { ..gentle, tolerance: 5 })
}

test "the group doesn't arrive while the ramp keeps a motor at full drive" {
  sign = each(1, -1)
  var group = lone_motor()
  for tick in 0..200 { _ = step_at(edit group, 10ms * tick, [-9 * sign]) }
  expect drives(step_at(edit group, 2s, [-9 * sign])) == [F64(sign)]

  again = step_at(edit group, 2s, [0])
  expect drives(again) == [F64(sign)] and again.status == :moving and again.holding_back is none
  later = step_at(edit group, 2010ms, [0])
  expect drives(later)[0].abs() < 1.0 and later.status == :arrived
}

test "a held motor gets all of a correction in the end, and no more" {
  var group = lone_motor(), last = step_at(edit group, 0s, [0])
  _ = step_at(edit group, 10ms, [0])
  steps = List.filled_by(15, tick => step_at(edit group, 20ms + 10ms * tick, [-4]))
  expect sharpest_change([last] + steps) <= 0.05 + 1e-9

  var plain = Group.new([Mover { travel: 0, strength: 200.0 }], Settings { ..usual, tolerance: 5 })
  for tick in 0..2 { _ = step_at(edit plain, 10ms * tick, [0]) }
  corrected = step_at(edit plain, 20ms, [-4])
  expect drives(corrected)[0] > 0.2 and steps[10..].all(step => step == corrected)
}

test "the leader waits for a motor that's on its way to full drive, and names one that has it" {
  weak = Mover { travel: 1000, strength: 100.0 }
  var group =
    Group.new([weak, Mover { ..weak, load: 0.92 }], Settings { ..gentle, max_mismatch: 900 })
  _ = step_at(edit group, 0s, [-50, -50])
  for tick in 1..=30 {
    step = step_at(edit group, 10ms * tick, [-50, -50])
    expect step.leader == 0 and step.pace == 0.0
    expect step.holding_back == (drives(step).find(1.0) else 0)
  }
}

test "the desk rides out a jam that's freed, with either ramp that README.md advises for it" {
  settings = each(
    Settings { ..usual, ramp: 55ms },
    Settings { ..usual, ramp: 200ms, max_mismatch: 180, response: 200ms },
  )

  var desk = new_desk(settings, weight: each(0.0, 0.2))
  desk.bodies[0].ceiling = 100.0 * F64(each(1..10))
  expect drives(desk.run_to(10s))[0] == 1.0
  desk.bodies[0].ceiling = F64.infinity()
  _ = desk.arrive_within(12s)
}

type Wait = Int where 0 <= it <= 3
type Milliseconds = Int where 1 <= it <= 600

// The twin has no ramp, so it says what the drives would have been, until the ramp first cuts one.
test "no order of presses or timing of steps makes a drive jump, or ramps one needlessly" (
  ramp_ms: Milliseconds,
  beginning: Place,
  presses: List<(Press, Wait, u8)>,
) {
  var desk = new_desk(Settings { ..usual, beginning, ramp: 1ms * ramp_ms }, weight: 0.1)
  var twin = new_desk(Settings { ..usual, beginning }, weight: 0.1), are_alike = true
  var last = desk.tick()
  expect last == twin.tick()
  for (press, wait, step_count) in presses {
    apply(edit desk, press)
    apply(edit twin, press)
    for count in 0..Int(step_count) {
      elapsed_ms = if count == 0 { 7 * wait } else { 10 }
      desk.time += 1ms * (elapsed_ms - 10)
      twin.time = desk.time
      step = desk.try_tick()
      most = if step.status is :stopped(_) { 1.0 } else { F64(elapsed_ms) / F64(ramp_ms) }
      expect sharpest_change([last, step]) <= most + 1e-9
      if step.status is :stopped(_) { expect drives(step) == [0.0, 0.0] }
      if step.status == :arrived { expect drives(step).all(drive => drive.abs() < 1.0) }

      forward = F64((step.leader - last.leader).sign())
      expect forward == 0.0 or not (drives(last) + drives(step)).has(forward)

      if are_alike {
        plain = twin.try_tick()
        for mover, wanted in drives(plain) {
          before = drives(last)[mover]
          expect drives(step)[mover].is_near(wanted.clamp(before - most, before + most), 1e-9)
        }

        are_alike = sharpest_change([last, plain]) <= most
        if are_alike { expect step == plain }
      }

      last = step
    }
  }
}

test "with the advised ramp, motors and jobs arrive, whatever trouble they have" (
  seed: u64,
  has_jobs: Bool,
  are_late: Bool,
  has_short_travels: Bool,
  trouble: Trouble,
) {
  travels: Travels = if has_short_travels { :any_length } else { :similar }
  var rig =
    draw_rig(seed, if has_jobs { :mixed } else { :motors }, are_late, travels, ramp: :advised)
  expect_to_arrive(edit rig, trouble, 10m)
}

test "with the advised ramp, motors arrive however they're sent, blocked or stopped" (
  seed: u64,
  are_late: Bool,
  has_short_travels: Bool,
  ordeal: Ordeal,
) {
  travels: Travels = if has_short_travels { :any_length } else { :similar }
  go_through(draw_rig(seed, :motors, are_late, travels, ramp: :advised), ordeal)
}

test "with the advised ramp, a motor doesn't chatter for good on the edge of a coarse unit" {
  send_and_pause(draw_rig(each(17, 217, 645), :motors, false, :any_length, ramp: :advised))
}

// It's a jam that's freed that a longer ramp harms first. See README.md.
test "a ramp of five response times doesn't keep similar motors from turning or backing away" (
  seed: u64,
  are_late: Bool,
  has_obstacle: Bool,
  tries_first: Bool,
) {
  rig = draw_rig(seed, :motors, are_late, :similar, ramp: :five_responses)
  go_through(rig, if has_obstacle { :obstacle(tries_first) } else { :presses })
}
