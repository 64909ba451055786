// Keeps several unequal movers at matching progress.
//
// Make one Group for the whole range, `send` it to a place, and call `step` with fresh readings at
// a steady rate. The package reads no clock and touches no device, so nothing is stopped while
// `step` isn't being called.
//
// This file has the seven calls, each with its claims: `new`, `step`, `send`, `pause`, `stop`,
// `resume` and `learned`. Their helpers are in step.stet, laggards.stet and course.stet, and the
// terms of the claims are defined in terms.stet and rules.stet.

pub module

// A panic in a step would leave the movers running, so no reading may overflow anything.
must only panic explicitly

part course, laggards, step, terms, proofs/lockstep

import ./aim { Guide }
import ./drive
import ./leader { Leader, leash }
import ./pace as pacing
import ./ramp
import ./rules
import ./safety { Spread }
import ./servo { Servo }
import ./setup
import ./tick { Cadence, Tick }
import ./track { Gap, Track, further_still, gaps_are_in_order }

pub type Mover = setup.Mover
pub type Kind = setup.Kind
pub type Settings = setup.Settings
pub type SetupError = setup.SetupError
pub type Reading = safety.Reading
pub type Stop = safety.Stop
pub type Pair = safety.Pair
pub type Drive = drive.Drive

pub data Command {
  // How hard to drive it, from -1 to 1. A positive drive is toward higher positions.
  drive: Drive,

  // Where the mover should be now. In a stop it's none, which means to halt where it is.
  target: Int?,
}

pub type Status = moving | arrived | stopped(Stop)

pub type SendError = bad_destination | job_cannot_go_back

SendError is Shown {
  fn text(self) -> Text {
    match self {
      :bad_destination => "a destination has to be from 0 to the longest travel"
      :job_cannot_go_back => "a group that has a job can't be sent back"
    }
  }
}

pub data Step {
  status: Status,

  // There's always one for each mover, in order, even in a stop.
  commands: List<Command>,

  // How fast the leader is going, in units of the longest travel per second. It's 0 while it waits.
  pace: F64,

  // The index of the mover that the group is slowed for, is waiting for, or has been stopped by.
  holding_back: Size?,

  // The leader's place, from 0 to the longest travel.
  leader: Int,

  // The largest difference in progress, in units of the longest travel. It's none in a stop.
  mismatch: Int?,
}

// A mover goes at about strength * (drive - load) of its own units a second. Either figure can be
// far off, even after a move with no trouble, so see README.md before using them as guesses.
pub data Learned { strength: F64, load: F64 }

pub type Group {
  settings: Settings,
  tracks: List<Track>,
  servos: List<Servo>,

  // The longest travel. The leader's places go from 0 to this.
  pub readonly span: Int,

  // The place that the leader is going to, or is at. It's the span at first.
  pub readonly destination: Int,

  // Only motors have to be slowed before the destination.
  needs_landing: Bool,

  has_jobs: Bool,

  leader: Leader,
  stop_reason: Stop? = none,

  // A stop forgets these three.
  planned_pace: F64 = 0.0,
  last_step: LastStep? = none,
  is_paused: Bool = false,  // A change of destination clears this too.

  // These two outlast a stop.
  cadence: Cadence = Cadence.new(),
  last_commands: LastCommands? = none,
}
  claim @settings.max_mismatch >= 1 and @settings.tolerance >= 0
  claim @servos.size == @tracks.size and @leader.place <= @span and 0 <= @destination <= @span
  claim rules.leads(@leader.way, @leader.place, @destination)
  claim @has_jobs == any servo in @servos { servo.kind() == :job }
  claim if @has_jobs { @leader.way == :out }
  claim every track in @tracks { track.span == @span }
  claim if @last_step is some(last) { last.readings.size == @tracks.size }
  claim if @last_commands is some(last) {
    @settings.ramp > 0s and last.commands.size == @tracks.size
  }
  claim if @last_commands is some(last) and @last_step is not none {
    every mover, command in last.commands { command.drive == @last_drive(mover) }
  }
  claim if @was_in_place() {
    @leader.place == @destination and every servo in @servos {
      if servo is :motor(motor) { motor.is_held(is_ramped: @settings.ramp > 0s) }
    }
  }

  // No call changes the plan, or moves the leader away from the destination or past it. Only
  // `resume` ends a stop.
  claim every pub method {
    @has_plan_of(old self)
      and rules.is_between(@leader.place, (old self).leader.place, (old self).destination)
  }
  claim every pub method except [resume] {
    if (old self).stop_reason is some(reason) { @stop_reason == reason }
  }

  claim every pub method except [send, pause] {
    @destination == (old self).destination and @leader.way == (old self).leader.way
  }

  claim every pub method except [step] { identical(@last_commands, old @last_commands) }

  // However it was stopped, it has nothing left of its last step, its pace or the drives that it
  // wanted to lurch off with, and no pause from before the stop keeps another from working.
  claim if @stop_reason is not none {
    @last_step is none and @is_at_rest() and if @is_paused { @destination == @leader.place }
  }

// What the next step needs of this one. A stop forgets it, so that starts the wait to settle again.
data LastStep {
  time: MonotonicTime,
  readings: List<Reading>,
  pace: F64,

  // Whether the group has been sent the other way since.
  has_turned: Bool = false,

  // The time of the step that brought the group into place, if it's in place at this destination.
  in_place_since: MonotonicTime?,
}

// What the ramp goes by, even if the step was a stop. It's only kept if there is a ramp.
data LastCommands { time: MonotonicTime, commands: List<Command> }

pub fn Group.new(movers: [Mover], settings: Settings) -> Group fails SetupError {
  claim succeeds == rules.is_allowed(movers, settings)
  claim if succeeds {
    identical(result.settings, settings)
      and result.stop_reason is none
      and result.last_step is none
      and result.last_commands is none
      and result.leader.place == settings.beginning
      and result.leader.way == :out
      and result.destination == result.span
      and not result.is_paused
      and rules.are_tracks_of(result.tracks, movers, result.span)
      and every at, mover in movers { result.servos[at].kind() == mover.kind }
  }

  settings.check()
  span = setup.check_movers(movers)
  if not (0 <= settings.beginning <= span) { fail :bad_beginning }

  tracks = movers.map(mover => Track.new(mover.start, mover.travel, span))
  servos = List.filled_by(movers.size, index => {
    mover = movers[index]
    load = tracks[index].orient(mover.load, :out)
    leeway = tracks[index].leeway(settings.max_mismatch)
    Servo.new(mover.guessed_strength(settings), load, mover.kind, leeway, F64(settings.tolerance))
  })

  needs_landing = movers.any(mover => mover.kind == :motor and mover.travel != 0)
  has_jobs = servos.any(servo => servo.kind() == :job)
  leader = Leader.new(settings.beginning)
  Group { settings, tracks, servos, span, destination: span, needs_landing, has_jobs, leader }
}

// Takes one reading for each mover, in order, and returns what they should all do until the next
// step. Bad readings stop the group and don't fail the call, which would leave the movers running.
pub fn Group.step(edit self, readings: [Reading], now: MonotonicTime) -> Step {
  spec before = old self
  spec way = before.leader.way

  claim @has_plan_of(before) and result.commands.size == @tracks.size
  claim if result.status is not :stopped(_) {
    @is_paused == before.is_paused and @is_standing() == (result.pace == 0.0)
  }

  claim result.leader == @leader.place
    and rules.is_between(result.leader, before.leader.place, @destination)

  // It stops whenever it should, and only for a true reason.
  claim result.status is :stopped(_)
    or (before.stop_reason is none
      and @stop_reason is none
      and rules.is_safe(@tracks, readings, now, @settings.max_mismatch, @settings.stale_after))
  claim if result.status is :stopped(reason) {
    @stop_reason == reason and before.has_cause(reason, readings, now)
  }

  // A time that's earlier than the last step's is a stop too.
  claim if result.status is not :stopped(_) {
    (if before.last_step is some(last) { last.time <= now })
      and @last_step is some(kept)
      and kept.time == now
      and kept.readings == readings
  }

  // The mismatch that's reported is the one in the readings.
  claim (result.mismatch is none) == (result.status is :stopped(_))
  claim if result.mismatch is some(mismatch) {
    0 <= mismatch <= @settings.max_mismatch and rules.is_mismatch(mismatch, @tracks, readings)
  } by {
    safety.spread_is_mismatch(@tracks, readings, result.mismatch else 0)
  }

  // A stop is for every mover.
  claim if result.status is :stopped(_) {
    result.leader == before.leader.place
      and result.pace == 0.0
      and every command in result.commands { command.drive == 0.0 and command.target is none }
  }

  // Short of a stop, no motor's drive changes faster than the ramp allows, whatever has been called
  // since the last step.
  claim if @settings.ramp > 0s {
    @last_commands is some(kept) and kept.time == now and identical(kept.commands, result.commands)
  }

  claim if result.status is not :stopped(_) and before.last_commands is some(last) {
    every mover, command in result.commands {
      if @servos[mover].kind() == :motor {
        rules.is_gentle(command.drive, last.commands[mover].drive, now - last.time, @settings.ramp)
      }
    }
  }

  // The leader waits for a mover that has full drive from this step, or had it from the last.
  claim every mover, command in result.commands {
    rules.is_full(@tracks[mover], command.drive, way) == @has_full_drive(mover)
  }

  claim every mover in 0..@tracks.size {
    if before.has_full_drive(mover) or @has_full_drive(mover) {
      result.leader == before.leader.place and result.pace == 0.0
    }
  }

  // A stop forgets the drives, so the leader waits in the first step after one too. It also
  // stands for a step when it's turned.
  claim if before.last_step?.has_turned != false { result.leader == before.leader.place }

  // Full drive is only ever toward a mover's target, or is being taken away, so none can hold the
  // leader for good.
  claim every mover, command in result.commands {
    if rules.is_full(@tracks[mover], command.drive, way)
        and not before.ramps_down(mover, command.drive, now) {
      command.target is some(target)
        and mover < readings.size
        and if command.drive > 0.0 {
          readings[mover].position < target
        } else {
          readings[mover].position > target
        }
    }
  }

  // No drive sends a job back or past its target, or pushes on a mover that's near the limit for
  // longer than the ramp takes.
  claim if result.status is not :stopped(_) {
    every mover, command in result.commands {
      if @servos[mover].kind() == :job {
        rules.suits_job(@tracks[mover], readings[mover].position, command.drive, @destination)
      }
    }
  }

  claim every mover, command in result.commands {
    if rules.is_forward(@tracks[mover], command.drive, way) {
      rules.is_clear_of_limit(mover, @tracks, readings, @settings.max_mismatch, way)
        or before.ramps_down(mover, command.drive, now)
    }
  } by {
    safety.clear_of_rear(mover, @tracks, readings, @settings.max_mismatch, way)
  }

  // The group names the mover that stopped it, or one that it's waiting for.
  claim if result.status is :stopped(reason) { rules.blames(reason, result.holding_back) }
  claim if @was_in_place() { result.holding_back is none }
  claim if result.status == :moving and result.leader == @destination and not @was_in_place() {
    result.holding_back is some(named)
      and (@has_full_drive(named) or @is_furthest_out(named, readings, @tracks.size))
  }

  // While a mover strains, one that doesn't is never blamed.
  claim if not @was_in_place() and any mover in 0..@tracks.size { @has_full_drive(mover) } {
    result.holding_back is some(named) and @has_full_drive(named)
  }

  // The leader never advances to more than half of the limit ahead of any mover.
  claim if result.leader != before.leader.place {
    rules.is_on_leash(result.leader, @tracks, readings, @settings.max_mismatch, way)
  }

  // The targets are in step with the leader, and end exactly where they were asked to.
  claim if result.status is not :stopped(_) {
    every mover, command in result.commands {
      command.target is some(target) and rules.is_target(@tracks[mover], result.leader, target)
    }
  }

  // This ties the claims below to the readings.
  claim @was_in_place()
    == (result.status is not :stopped(_)
      and result.leader == @destination
      and every mover in 0..@tracks.size { @is_there(mover, readings[mover].position) })

  // It has arrived once it has been in place for long enough. The wait starts in the step that
  // brings it into place, or in the first after a stop.
  claim if @was_in_place() {
    @last_step?.in_place_since
      == if before.was_in_place() { before.last_step?.in_place_since } else { some(now) }
  }

  claim (result.status == :arrived)
    == (@was_in_place()
      and @last_step?.in_place_since is some(since)
      and now - since >= @settings.settle
      and every mover, command in result.commands {
        @servos[mover].kind() == :job or -1.0 < command.drive < 1.0
      })

  // A group that's in place only holds its motors. One that can't move isn't pushed ever harder.
  claim if @was_in_place() {
    every mover, command in result.commands {
      if @servos[mover].kind() == :motor {
        -1.0 < command.drive < 1.0 or before.ramps_down(mover, command.drive, now)
      }
    }
  }

  claim if before.was_in_place() and @was_in_place() {
    every mover in 0..@tracks.size { @is_steady(before, mover, readings[mover].position) }
  } by {
    before.ramp_starts_from_last_drives()
  }

  claim every mover, command in result.commands { command.drive == @last_drive(mover) }

  // However arriving is defined, the user is never told of it while a motor has full drive.
  claim if result.status == :arrived {
    every mover, command in result.commands {
      @servos[mover].kind() == :job or command.drive.abs() < 1.0
    }
  }

  // The stages below are in step.stet.
  if (@stop_reason else @find_stop(readings, now)) is some(reason) { return @halt(reason, now) }

  last_step = @last_step.take()
  survey = @survey(readings, now, last_step)
  if last_step is some(last) { @observe(last.readings, survey) }
  headway = @lead(survey)

  // This has to follow the leader's advance, which may be what has brought the group into place.
  in_place_since = @hold_or_release(survey, last_step?.in_place_since)

  // This comes last, so that a step in which it changes no drive is the same as with no ramp.
  @ramp_motors(survey)

  step = @report(survey, headway, in_place_since)
  @remember(step.commands, now)
  @last_step = LastStep { time: now, readings, pace: step.pace, in_place_since }
  step
}

// Gives the leader another destination, from 0 to the span. It doesn't end a stop.
pub fn Group.send(edit self, destination: Int) fails SendError {
  spec before = old self
  spec is_outside = destination < 0 or destination > before.span
  spec undoes_job = destination < before.leader.place
    and any servo in before.servos { servo.kind() == :job }

  claim if is_outside {
    fails :bad_destination
  } else if undoes_job {
    fails :job_cannot_go_back
  } else {
    succeeds
  }

  claim if succeeds { @destination == destination }
  claim if @destination != before.destination { not @is_paused }
  claim if fails or destination == before.destination { identical(self, before) }
  claim @leader.place == before.leader.place
  claim if destination == @leader.place { @leader.way == before.leader.way }
  claim @was_in_place() == (before.was_in_place() and @destination == before.destination)
  claim @remembers_step_of(before)

  // A turn halts the leader.
  claim if @leader.way != before.leader.way {
    @planned_pace == 0.0 and @last_step?.has_turned != false
  }

  if not (0 <= destination <= @span) { fail :bad_destination }
  if destination < @leader.place and @has_jobs { fail :job_cannot_go_back }
  @redirect(destination)
}

// Brings the destination in to the nearest place that the leader can ease in to. It ends neither a
// stop nor a jam.
pub fn Group.pause(edit self) {
  spec before = old self

  claim @leader.place == before.leader.place and @leader.way == before.leader.way
  claim rules.is_between(@destination, @leader.place, before.destination)
  claim @was_in_place() == before.was_in_place()
  claim @remembers_step_of(before)
  claim @is_paused and if before.is_paused { identical(self, before) }
  claim if not before.is_paused and before.is_standing() { @destination == @leader.place }

  if @is_paused { return }
  @redirect(@leader.place_ahead(@easing_distance()))
  @is_paused = true
}

// Makes the steps from now on stop every mover. An earlier reason for stopping is kept.
pub fn Group.stop(edit self) {
  claim @stop_reason == ((old @stop_reason) else :requested)
  claim identical(@leader, old @leader) and @last_step is none

  @come_to_rest(@stop_reason else :requested)
}

// Carries on after a stop. If the cause is still there, the next step stops again.
pub fn Group.resume(edit self) {
  claim identical(self, Group { ..old self, stop_reason: none })
  claim if (old @stop_reason) is none { identical(self, old self) } else { @last_step is none }

  @stop_reason = none
}

// What's known so far of each mover, in order, for the way that's now forward.
pub fn Group.learned(self) -> List<Learned> {
  List.filled_by(@tracks.size, mover => Learned {
    strength: @servos[mover].model().strength,
    load: @tracks[mover].orient(@servos[mover].model().usual_load(), @leader.way),
  })
}
