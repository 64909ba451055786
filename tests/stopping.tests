// What stops a group, and how it carries on afterward.

import lockstep { Command, Group, Mover, Pair, Reading, SetupError, Step, Stop }
import ./support/desk { column, usual }
import ./support/drawn_rigs { Kinds, draw_rig }
import ./support/lift { columns, lift }
import ./support/ordeals { move_in_stop }
import ./support/rig { Rig }
import ./support/steps { clock_at, step_at, targets, two_movers }

fn Step.halts(self, count: Int) -> Bool {
  @pace == 0.0 and @commands == List.filled(count, Command { drive: 0.0, target: none })
}

fn Step.explanation(self) -> Text {
  :stopped(reason) = @status else panic("it hasn't stopped")
  "{reason}"
}

test "a mismatch halts every mover in the same step" {
  var group = two_movers()
  expect step_at(edit group, 0s, [10, 0]).status == :moving
  step = step_at(edit group, 10ms, [11, 0])
  expect step.status == :stopped(:mismatch(Pair { ahead: 0, behind: 1 })) and step.halts(2)
  expect step.holding_back == 1
}

test "a stale reading halts every mover in the same step" {
  var group = two_movers()
  readings = [
    Reading { position: 0, taken: clock_at(251ms) },
    Reading { position: 0, taken: clock_at(0s) },
  ]
  step = group.step(readings, clock_at(251ms))
  expect step.status == :stopped(:stale(1)) and step.halts(2)
}

test "a missing reading halts every mover, including the one that it's for" {
  var group = two_movers()
  step = step_at(edit group, 0s, [0])
  expect step.status == :stopped(:wrong_count) and step.halts(2)
}

test "time that goes back is a stop" {
  var group = two_movers()
  expect step_at(edit group, 1s, [0, 0]).status == :moving
  expect step_at(edit group, 1s, [0, 0]).status == :moving
  expect step_at(edit group, 999ms, [0, 0]).status == :stopped(:time_went_back)
}

// The third motor should stand still at 7.
fn with_standing_motor() -> Group {
  Group.new([column, column, Mover { start: 7, travel: 0 }], usual)
}

test "a mover that should stand still stops the group if it moves too far" {
  var group = with_standing_motor()
  expect step_at(edit group, 0s, [0, 0, 57]).status == :moving
  step = step_at(edit group, 10ms, [0, 0, 58])
  expect step.explanation() == "mover 2 should stand still, and has moved too far"
  expect step.holding_back == 2 and step.halts(3)
  expect step_at(edit group, 20ms, [0, 0, 7]) == step

  group.resume()
  resumed = step_at(edit group, 30ms, [0, 0, 7])
  expect resumed.status == :moving and targets(resumed) == [0, 0, 7]
}

// Why a second step at this time stops, and who is named. Each reading is a position and its stamp.
fn second_step(time: Duration, stamped: [(Int, Duration)]) -> (Text, Size?) {
  var group = with_standing_motor()
  _ = step_at(edit group, 1s, [0, 0, 7])
  readings = stamped.map(((position, stamp)) => Reading { position, taken: clock_at(stamp) })
  step = group.step(readings, clock_at(time))
  (step.explanation(), step.holding_back)
}

test "of several reasons to stop, it gives the time, the count, a stale reading, then a mismatch" {
  expect second_step(990ms, [(51, 990ms), (0, 990ms)])
    == ("the time is earlier than it was in the last step", none)
  expect second_step(1010ms, [(51, 0s), (0, 0s)])
    == ("there has to be one reading for each mover", none)
  expect second_step(1010ms, [(51, 1010ms), (0, 1010ms), (58, 1261ms)])
    == ("the reading of mover 2 is stale", some(2))
  expect second_step(1010ms, [(51, 1010ms), (0, 1010ms), (58, 1010ms)])
    == ("mover 0 is too far ahead of mover 1", some(1))
}

test "a mover that runs away stops them all" {
  var rig = Rig.new(columns(8000), lift)
  _ = rig.run_for(3s)
  rig.motors[2].weight = 2.0
  step = rig.run_for(3s)
  expect step.status is :stopped(:mismatch(pair)) and pair.behind == 2
  expect step.commands.all(command => command.drive == 0.0)
}

test "a stop and a refusal name the mover" {
  expect "{Stop.mismatch(Pair { ahead: 2, behind: 0 })}" == "mover 2 is too far ahead of mover 0"
  expect "{Stop.stale(1)}" == "the reading of mover 1 is stale"
  expect "{SetupError.bad_settle}" == "settle can't be negative"
  expect "{SetupError.bad_ramp}" == "ramp can't be negative"
  expect "{SetupError.bad_load(3)}" == "the load of mover 3 has to be from -1 to 1"
}

test "a stop lasts until the user resumes, and the leader doesn't make up the lost time" {
  var group = two_movers()
  _ = step_at(edit group, 0s, [0, 0])
  group.stop()
  step = step_at(edit group, 10ms, [0, 0])
  expect step.status == :stopped(:requested) and step.halts(2)
  expect step_at(edit group, 1h, [0, 0]) == step

  group.resume()
  resumed = step_at(edit group, 2h, [0, 0])
  expect resumed.status == :moving and resumed.leader == 0
}

test "a stop partway keeps the leader's place and what's been learned" {
  var group = two_movers(), positions: List<Int> = [0, 0]
  for tick in 0..100 {
    positions = targets(step_at(edit group, 10ms * tick, positions))
  }

  learned = group.learned()
  expect 0 < positions[0] < 100

  group.stop()
  expect step_at(edit group, 1s, positions).leader == positions[0]
  group.resume()
  expect targets(step_at(edit group, 2s, positions)) == positions
  expect group.learned() == learned
}

test "resuming a group that hasn't stopped doesn't hide time that goes back" {
  var group = two_movers()
  _ = step_at(edit group, 1s, [0, 0])
  group.resume()
  expect step_at(edit group, 0s, [0, 0]).status == :stopped(:time_went_back)
}

test "resuming doesn't forgive a mismatch" {
  var group = two_movers()
  step = step_at(edit group, 0s, [11, 0])
  group.stop()
  expect step_at(edit group, 10ms, [0, 0]) == step
  group.resume()
  expect step_at(edit group, 20ms, [11, 0]) == step
}

test "the pace rises gently again after a stop, even if no step was taken in it" {
  var rig = Rig.new(columns(8000), lift)
  expect rig.run_for(3s).pace == 1000.0
  rig.group.stop()
  rig.group.resume()
  expect rig.run_for(100ms).pace < 100.0
}

test "a mover that's freed during a stop doesn't lurch when the group resumes" {
  var rig = Rig.new(columns(8000), lift)
  _ = rig.run_for(3s)
  rig.motors[0].is_jammed = true
  expect rig.run_for(3s).commands[0].drive == 1.0
  rig.group.stop()

  // The user may put the brakes on, and take no step until it's time to go on.
  if each(true, false) { _ = rig.tick() }

  rig.motors[0].is_jammed = false
  rig.motors[0].position = rig.motors[1].position
  rig.group.resume()
  expect rig.tick().commands[0].drive < 0.5
  expect rig.run_for(30s).status == :arrived
}

test "a table that has sunk or been raised during a stop comes back level" {
  var rig = Rig.new(columns(each(8000, -8000)), lift)
  _ = rig.run_for(3s)

  // The larger of these leave it outside its travel.
  distance = each(-9000.0, -2000.0, 2000.0, 9000.0)
  for edit motor in rig.motors { motor.position += distance }
  rig.stop_and_resume()
  expect rig.run_for(30s).status == :arrived
}

test "movers that are together arrive, wherever a stop has left them" (
  seed: u64,
  kinds: Kinds,
  are_late: Bool,
) {
  move_in_stop(draw_rig(seed, kinds, are_late, :similar), kinds)
}

test "with half of the advised ramp, movers arrive wherever a stop has left them" (
  seed: u64,
  kinds: Kinds,
  are_late: Bool,
) {
  move_in_stop(draw_rig(seed, kinds, are_late, :similar, ramp: :half_advised), kinds)
}
