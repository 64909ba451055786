// What's learned of each mover's strength and load.

import lockstep { Mover }
import ./support/lift { columns, lift }
import ./support/rig { Motor, Rig }

test "each mover's strength and load are learned, going up or down" {
  var rig = Rig.new(columns(each(8000, -8000)), lift)
  expect rig.run_for(30s).status == :arrived
  for index, learned in rig.group.learned() {
    motor = rig.motors[index]
    expect 0.8 < learned.strength / motor.strength < 1.2
    expect learned.load.is_near(motor.weight + motor.friction * F64(motor.travel.sign()), 0.05)
  }
}

test "the next move is more level for starting from the learned strengths" {
  motors = [Motor { travel: 8000, strength: 1500.0 }, Motor { travel: 8000, strength: 9000.0 }]
  var first = Rig.new(motors, lift)
  _ = first.run_for(30s)
  movers = first.group.learned().map(learned => Mover { travel: 8000, strength: learned.strength })
  var second = Rig.with_movers(motors, movers, lift)
  _ = second.run_for(30s)
  expect second.worst_mismatch < first.worst_mismatch / 3.0
}

test "a load that comes and goes isn't taken for a change of strength" {
  var rig = Rig.new(columns(20_000), lift)
  for extra in [0.0, 0.3, 0.0, 0.3, 0.0] {
    rig.motors[2].weight = 0.2 + extra
    expect rig.run_for(3s).status == :moving
    expect 0.7 < rig.group.learned()[2].strength / 5000.0 < 1.4
  }

  expect rig.run_for(10s).status == :arrived
}

test "an hour at one pace doesn't unsettle what's been learned" {
  set_time_limit(120s)
  var rig = Rig.new(columns(3_700_000), lift, period: 20ms)
  expect rig.run_for(1h).pace == 1000.0
  expect rig.run_for(3m).status == :arrived
  expect rig.worst_mismatch < 200.0
  for index, learned in rig.group.learned() {
    expect 0.7 < learned.strength / rig.motors[index].strength < 1.4
  }
}
