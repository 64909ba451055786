// What a drawn rig is put through. All but `run_with_trouble` expect it to arrive in the end.

import lockstep { Step }
import ./drawn_rigs { Kinds }
import ./numbers { between }
import ./rig { Rig }
import ./steps { targets }

pub type Trouble = no_trouble | jam | extra_load

// The first mover has its trouble for a second and a half, and then they get this long to finish.
pub fn run_with_trouble(edit rig: Rig, trouble: Trouble, time_allowed: Duration) -> Step {
  _ = rig.run_for(2s)
  first = rig.motors[0]
  rig.motors[0].is_jammed = trouble == :jam
  if trouble == :extra_load {
    // A weight would pull a job toward a lower end by itself.
    rig.motors[0].weight += if first.is_copy_job and first.travel < 0 { -0.3 } else { 0.3 }
  }

  _ = rig.run_for(1500ms)
  rig.motors[0].is_jammed = false
  rig.motors[0].weight = first.weight
  rig.run_for(time_allowed)
}

pub fn expect_to_arrive(edit rig: Rig, trouble: Trouble, time_allowed: Duration) {
  step = run_with_trouble(edit rig, trouble, time_allowed)
  expect step.status == :arrived
  expect targets(step) == rig.motors.map(motor => motor.travel)
}

// Stops the group, moves all of its movers to some other progress, and resumes it.
pub fn move_in_stop(take rig: Rig, kinds: Kinds) {
  _ = rig.run_for(3s)

  // Only motors can be outside their travels.
  progress = between(edit rig.rng, 0.0, 1.0)
  beyond = if kinds == :motors { between(edit rig.rng, -1.0, 1.0) } else { 0.0 }
  for edit motor in rig.motors { motor.position = F64(motor.travel) * (progress + beyond) }
  rig.stop_and_resume()
  expect rig.run_for(10m).status == :arrived
}

// Puts an obstacle in front of one motor, and sends the group back to 0.
pub fn back_away(take rig: Rig, tries_first: Bool) {
  _ = rig.run_for(10ms * rig.rng.below(300))
  blocked = rig.rng.below(rig.motors.size)
  rig.motors[blocked].end_stop = rig.motors[blocked].position
  leader = rig.hold_for(10ms * rig.rng.below(400)).leader
  if tries_first {
    rig.group.send(max(leader - 1, 0))
    _ = rig.hold_for(2s)
  }

  rig.group.send(0)
  expect rig.run_for(10m).status == :arrived
}

// Sends the motors up and down, and jams one in about half of those moves.
pub fn send_with_jams(take rig: Rig) {
  var is_going_out = true
  for _ in 0..6 {
    // A jam is freed just as the group is sent on. A strong motor with a short travel would leap if
    // it kept its drive, which README.md warns of, so one of those only jams before a turn.
    turns = rig.rng.below(3) > 0
    jammed = if turns { rig.rng.below(rig.motors.size) } else { 0 }
    _ = rig.hold_for(10ms * rig.rng.below(400))
    rig.motors[jammed].is_jammed = rig.rng.below(2) == 0
    leader = rig.hold_for(10ms * rig.rng.below(300)).leader
    rig.motors[jammed].is_jammed = false

    if turns { is_going_out = not is_going_out }
    room = if is_going_out { rig.group.span - leader } else { leader }
    if room == 0 { break }
    distance = 1 + rig.rng.below(room)
    rig.group.send(if is_going_out { leader + distance } else { leader - distance })
  }

  expect rig.run_for(10m).status == :arrived
}

// Sends the motors down and up by turns, and pauses about half of those moves.
pub fn send_and_pause(take rig: Rig) {
  var leader = 0
  for move in 0..6 {
    (least, most) = if move % 2 == 0 { (0, leader) } else { (leader, rig.group.span) }
    rig.group.send(least + rig.rng.below(most - least + 1))
    leader = rig.hold_for(10ms * rig.rng.below(400)).leader
    if rig.rng.below(2) == 0 {
      rig.group.pause()
      step = rig.run_for(10m)
      expect step.status == :arrived
      leader = step.leader
    }
  }

  expect rig.run_for(10m).status == :arrived
}

pub type Ordeal = obstacle(Bool) | jams | presses | stop

pub fn go_through(take rig: Rig, ordeal: Ordeal) {
  match ordeal {
    :obstacle(tries_first) => back_away(rig, tries_first)
    :jams => send_with_jams(rig)
    :presses => send_and_pause(rig)
    :stop => {
      _ = rig.run_for(3s)
      rig.stop_and_resume()
      expect rig.run_for(10m).status == :arrived
    }
  }
}
