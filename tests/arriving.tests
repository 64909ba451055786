// What two simple motors do once they've arrived.

import lockstep { Mover, Settings }
import ./support/bench { Bench }
import ./support/desk { new_desk, usual }
import ./support/steps { drives }

// Motor 0 can only cover this much of its travel.
fn with_end_stop(travel: Int, tolerance: Int, reach: F64) -> Bench {
  var desk = new_desk(Settings { ..usual, tolerance }, [Mover { travel }, Mover { travel }])
  if travel > 0 { desk.bodies[0].ceiling = reach } else { desk.bodies[0].floor = -reach }
  desk
}

const steps_in_a_minute = 6000

test "a motor that meets its end stop within the tolerance isn't pushed against it" {
  var desk = with_end_stop(each(1000, -1000), tolerance: 5, reach: 997.0)
  _ = desk.arrive_by(9s)
  for _ in 0..steps_in_a_minute {
    step = desk.tick()
    expect step.status == :arrived and step.commands.all(command => command.drive.abs() < 0.3)
  }
}

test "a motor that's already straining when the group arrives is eased off" {
  var desk = with_end_stop(1000, tolerance: 20, reach: 985.0)
  expect desk.arrive_by(9s).last() is some(first) and drives(first)[0].is_near(0.7, 0.05)
  for count in 1..=steps_in_a_minute {
    step = desk.tick()
    expect step.status == :arrived and step.commands.all(command => command.drive.abs() < 1.0)
    if count >= 500 {
      expect step.commands[0].drive.is_near(desk.group.learned()[0].load, 0.1)
    }
  }
}

test "a motor that's blocked outside the tolerance is a jam" {
  var desk = with_end_stop(1000, tolerance: 5, reach: 994.0)
  for _ in 0..steps_in_a_minute { _ = desk.tick() }
  step = desk.tick()
  expect step.status == :moving and step.commands[0].drive == 1.0 and step.holding_back == 0
}

test "motors that would sink are held up after they arrive" {
  var desk = new_desk(Settings { ..usual, tolerance: 5 }, weight: 0.2)
  _ = desk.arrive_by(9s)
  for _ in 0..steps_in_a_minute { expect desk.tick().status == :arrived }
}

test "a motor that's both blocked and heavier than it seemed gets back little more than it needs" {
  var desk = with_end_stop(1000, tolerance: 20, reach: 985.0)
  _ = desk.arrive_by(9s)
  weight = 0.3
  desk.set_weight(weight)
  expect desk.group.learned()[0].load < 0.2
  for count in 1..=steps_in_a_minute {
    step = desk.tick()
    expect step.status == :arrived
    if count >= 500 { expect weight < step.commands[0].drive < weight + 0.25 }
  }
}
