// Holding the motors while the group is in place, and easing off one that's blocked.

import lockstep { Group, Mover, Settings }
import ./support/bench { Bench }
import ./support/desk { new_desk, usual }
import ./support/drawn_rigs { Kinds, draw_rig }
import ./support/numbers { between }
import ./support/rig { Rig }
import ./support/steps { drives, step_at, tight }

// Motor 0 can only cover this much of its travel.
fn with_end_stop(travel: Int, tolerance: Int, reach: F64) -> Bench {
  var desk = new_desk(Settings { ..usual, tolerance }, [Mover { travel }, Mover { travel }])
  if travel > 0 { desk.bodies[0].ceiling = reach } else { desk.bodies[0].floor = -reach }
  desk
}

const steps_in_a_minute = 6000

test "a motor that meets its end stop within the tolerance isn't pushed against it" {
  var desk = with_end_stop(each(1000, -1000), tolerance: 5, reach: 997.0)
  _ = desk.arrive_by(9s)
  for _ in 0..steps_in_a_minute {
    step = desk.tick()
    expect step.status == :arrived and step.commands.all(command => command.drive.abs() < 0.3)
  }
}

test "a motor that's already straining when the group arrives is eased off" {
  var desk = with_end_stop(1000, tolerance: 20, reach: 985.0)
  expect desk.arrive_by(9s).last() is some(first) and drives(first)[0].is_near(0.7, 0.05)
  for count in 1..=steps_in_a_minute {
    step = desk.tick()
    expect step.status == :arrived and step.commands.all(command => command.drive.abs() < 1.0)
    if count >= 500 {
      expect step.commands[0].drive.is_near(desk.group.learned()[0].load, 0.1)
    }
  }
}

test "a motor that's blocked outside the tolerance is a jam" {
  var desk = with_end_stop(1000, tolerance: 5, reach: 994.0)
  for _ in 0..steps_in_a_minute { _ = desk.tick() }
  step = desk.tick()
  expect step.status == :moving and step.commands[0].drive == 1.0 and step.holding_back == 0
}

test "motors that would sink are held up after they arrive" {
  var desk = new_desk(Settings { ..usual, tolerance: 5 }, weight: 0.2)
  _ = desk.arrive_by(9s)
  for _ in 0..steps_in_a_minute { expect desk.tick().status == :arrived }
}

test "a motor that's both blocked and heavier than it seemed gets back little more than it needs" {
  var desk = with_end_stop(1000, tolerance: 20, reach: 985.0)
  _ = desk.arrive_by(9s)
  weight = 0.3
  desk.set_weight(weight)
  expect desk.group.learned()[0].load < 0.2
  for count in 1..=steps_in_a_minute {
    step = desk.tick()
    expect step.status == :arrived
    if count >= 500 { expect weight < step.commands[0].drive < weight + 0.25 }
  }
}

test "a motor that's off its place within the tolerance gets no full drive, either way" {
  // One that's this weak wants far more than full drive for a unit.
  sign = each(1, -1)
  weak = Mover { travel: 0, strength: 1.0, load: each(0.0, 1.0, -1.0) }
  var group = Group.new([weak], Settings { ..tight, tolerance: 5 })
  for tick in 0..100 {
    step = step_at(edit group, 10ms * tick, [sign * (4 + tick / 50)])
    expect step.status == :arrived and step.commands[0].drive.abs() < 1.0
  }
}

test "a motor that has overshot gets no full drive in the step that brings the leader home" {
  weak = Mover { travel: 1, strength: 10.0 }
  var group = Group.new([weak], Settings { ..tight, tolerance: 5 })
  var step = step_at(edit group, 0s, [5]), drive_before = 0.0
  for tick in 1..100 {
    if step.leader == 1 { break }
    drive_before = step.commands[0].drive
    step = step_at(edit group, 10ms * tick, [5])
  }

  expect drive_before == -1.0 and step.status == :arrived and step.commands[0].drive > -1.0
}

test "a blocked motor's drive doesn't build up as its reading jitters" {
  var group = Group.new([Mover { travel: 0, strength: 800.0 }], Settings { ..tight, tolerance: 5 })
  steps_per_change = each(1, 7, 40)
  for tick in 0..6000 {
    step = step_at(edit group, 10ms * tick, [-3 - tick / steps_per_change % 2])
    expect step.commands[0].drive.abs() < 0.1
  }
}

test "a motor that leaves the tolerance is a jam again, and is held afresh when it's back" {
  var group =
    Group.new([Mover { travel: 0 }, Mover { travel: 0 }], Settings { ..tight, tolerance: 5 })
  for tick in 0..100 { _ = step_at(edit group, 10ms * tick, [-3, 0]) }
  for tick in 100..400 { _ = step_at(edit group, 10ms * tick, [-3, 6]) }
  expect drives(step_at(edit group, 4s, [-3, 6])) == [1.0, -1.0]

  step = step_at(edit group, 4010ms, [-3, 5])
  expect step.status == :arrived and step.commands.all(command => 0.9 < command.drive.abs() < 1.0)
}

// A motor with no travel that has been blocked outside the tolerance until 2 s, and has full drive.
fn strained(load: F64, position: Int) -> Group {
  motor = Mover { travel: 0, strength: 200.0, load }
  var group = Group.new([motor], Settings { ..tight, tolerance: 5 })
  for tick in 0..200 { _ = step_at(edit group, 10ms * tick, [position]) }
  group
}

// The drives of a lone mover whose reading stays the same, from one time until another.
fn Group.stand(edit self, position: Int, from: Duration, until: Duration) -> List<F64> {
  List.filled_by((until - from).ms() / 10, tick => {
    step_at(edit self, from + 10ms * tick, [position]).commands[0].drive
  })
}

test "easing takes no more than 50 response times, whatever the drive and the load" {
  sign = each(1, -1)
  load = each(-1.0, 0.0, 0.3, 1.0)
  var group = strained(load, -9 * sign)
  drives = group.stand(-5 * sign, 2s, 10s)
  expect drives[0] * F64(sign) > 0.9
  expect drives[500..].all(drive => drive.is_near(load, 0.1))
}

test "a motor that's exactly at its end isn't eased off" {
  var group = strained(0.0, -9)
  drives = group.stand(0, 2s, 60s)
  expect drives[0] > 0.5 and drives.all(drive => drive == drives[0])
}

test "a motor that slips as it's eased off gets drive back, and keeps it" {
  sign = each(1, -1)
  var group = strained(0.0, -9 * sign)
  easing = group.stand(-4 * sign, 2s, 3s).map(drive => drive * F64(sign))
  drives = group.stand(-5 * sign, 3s, 60s).map(drive => drive * F64(sign))
  expect easing[99] < easing[0] - 0.3
  expect drives[0] > easing[99] + 0.1 and drives.all(drive => drive == drives[0])
}

test "a motor that has slipped out of the tolerance isn't eased that far again, until a stop" {
  var group = strained(0.0, -9)
  slipped_at = group.stand(-5, 2s, 3s)[99]
  _ = group.stand(-6, 3s, 6s)
  drives = group.stand(-5, 6s, 20s)
  expect drives[0] > 0.9 and slipped_at + 0.1 < drives[1399] < slipped_at + 0.2

  group.stop()
  group.resume()
  _ = group.stand(-6, 20s, 23s)
  expect group.stand(-5, 23s, 30s)[500] < 0.1
}

test "a motor that gives way toward its end hasn't slipped, and is eased off again" {
  var group = strained(0.0, -9)
  _ = group.stand(-5, 2s, 3s)
  expect group.stand(-4, 3s, 10s)[500] < 0.1
}

test "a motor that has slipped is eased off afresh at another destination" {
  motor = Mover { travel: 100, strength: 200.0 }
  var group = Group.new([motor], Settings { ..tight, tolerance: 5, beginning: 50 })
  group.send(50)
  _ = group.stand(41, 0s, 2s)
  _ = group.stand(45, 2s, 3s)
  expect group.stand(46, 3s, 10s)[699] < 0.1
  _ = group.stand(41, 10s, 12s)
  _ = group.stand(46, 12s, 13s)
  expect group.stand(45, 13s, 20s)[699] > 0.5

  group.send(51)
  _ = group.stand(51, 20s, 21s)
  _ = group.stand(42, 21s, 23s)
  drives = group.stand(46, 23s, 30s)
  expect drives[0] > 0.9 and drives[500] < 0.1
}

type Tolerance = Int where 2 <= it <= 40

type Outcome = no_motor | jammed | eased_off

// Blocks the first motor half of the tolerance short of its end, and checks what follows.
fn meet_end_stop(take rig: Rig) -> Outcome {
  blocked = rig.motors.find_where(motor => not motor.is_copy_job) else return :no_motor
  travel = rig.motors[blocked].travel
  rig.motors[blocked].end_stop = F64(travel - travel.sign() * (rig.settings.tolerance / 2)) + 0.5

  // If it reaches full drive before the leader is at its end, the leader waits, and that's a jam.
  first = rig.run_for(5m)
  if first.leader < rig.group.span {
    expect first.status == :moving and first.holding_back == blocked
    expect first.commands[blocked].drive == F64(travel.sign())
    return :jammed
  }

  expect first.status == :arrived
  step = rig.hold_for(100 * rig.settings.response)
  expect step.status == :arrived
  expect step.commands[blocked].drive.is_near(rig.group.learned()[blocked].load, 0.1)
  expect rig.motors.all(motor => not motor.is_copy_job or motor.reading() == motor.travel)
  :eased_off
}

test "a motor that meets an end stop is eased off, and the jobs still finish" (
  seed: u64,
  has_jobs: Bool,
  are_late: Bool,
  tolerance: Tolerance,
) {
  kinds: Kinds = if has_jobs { :mixed } else { :motors }
  _ = meet_end_stop(draw_rig(seed, kinds, are_late, :similar, tolerance: tolerance))
}

test "an end stop within the tolerance is a jam if it keeps the leader from its end" {
  expect meet_end_stop(draw_rig(64, :mixed, false, :similar, tolerance: 22)) == :jammed
}

fn load_after_arriving(take rig: Rig, has_friction: Bool) {
  for edit motor in rig.motors {
    if not has_friction { motor.friction = 0.0 }
  }

  expect rig.run_for(5m).status == :arrived

  // This is never learned, so they're eased off to less than holds them.
  extra = between(edit rig.rng, 0.1, 0.35)
  for edit motor in rig.motors { motor.weight += extra }
  _ = rig.hold_for(2m)
  for _ in 0..1000 { expect rig.tick().status == :arrived }
}

test "columns that are loaded after they arrive are held up, and come to rest" (
  seed: u64,
  are_late: Bool,
  has_friction: Bool,
  tolerance: Tolerance,
) {
  load_after_arriving(
    draw_rig(seed, :motors, are_late, :similar, tolerance: tolerance),
    has_friction,
  )
}

test "with the advised ramp, a held motor is eased off an end stop, and a loaded one is held up" (
  seed: u64,
  are_late: Bool,
  has_friction: Bool,
  tolerance: Tolerance,
) {
  set_time_limit(120s)
  rig = draw_rig(seed, :motors, are_late, :similar, tolerance: tolerance, ramp: :advised)
  _ = meet_end_stop(rig)
  load_after_arriving(rig, has_friction)
}
