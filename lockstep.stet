// Keeps several unequal movers at matching progress.
//
// Make one Group for the whole range, `send` it to a place, and call `step` with fresh readings at
// a steady rate. The package reads no clock and touches no device, so nothing is stopped while
// `step` isn't being called.

pub module

// A panic in a step would leave the movers running, so no reading may overflow anything.
must only panic explicitly

import ./leader { Leader, leash }
import ./pace as pacing
import ./ramp
import ./rules
import ./safety { Spread }
import ./servo { Aim, Servo }
import ./setup
import ./tick { Tick }
import ./track { Gap, Track, further_still, gaps_are_in_order }

pub type Mover = setup.Mover
pub type Kind = setup.Kind
pub type Settings = setup.Settings
pub type SetupError = setup.SetupError
pub type Reading = safety.Reading
pub type Stop = safety.Stop
pub type Pair = safety.Pair
pub type Drive = servo.Drive

pub data Command {
  // How hard to drive it, from -1 to 1. A positive drive is toward higher positions.
  drive: Drive,

  // Where the mover should be now. In a stop it's none, which means to halt where it is.
  target: Int?,
}

pub type Status = moving | arrived | stopped(Stop)

pub type SendError = bad_destination | job_cannot_go_back

SendError is Shown {
  fn text(self) -> Text {
    match self {
      :bad_destination => "a destination has to be from 0 to the longest travel"
      :job_cannot_go_back => "a group that has a job can't be sent back"
    }
  }
}

pub data Step {
  status: Status,

  // There's always one for each mover, in order, even in a stop.
  commands: List<Command>,

  // How fast the leader is going, in units of the longest travel per second. It's 0 while it waits.
  pace: F64,

  // The index of the mover that the group is slowed for, is waiting for, or has been stopped by.
  holding_back: Size?,

  // The leader's place, from 0 to the longest travel.
  leader: Int,

  // The largest difference in progress, in units of the longest travel. It's none in a stop.
  mismatch: Int?,
}

// A mover goes at about strength * (drive - load) of its own units a second. To start the next move
// from here, pass these as that Mover's guesses.
pub data Learned { strength: F64, load: F64 }

pub type Group {
  settings: Settings,
  tracks: List<Track>,
  servos: List<Servo>,

  // The longest travel. The leader's places go from 0 to this.
  pub readonly span: Int,

  // The place that the leader is going to, or is at. It's the span at first.
  pub readonly destination: Int,

  // Only motors have to be slowed before the destination.
  needs_landing: Bool,

  has_jobs: Bool,

  leader: Leader,
  planned_pace: F64 = 0.0,
  last_step: LastStep? = none,
  stop_reason: Stop? = none,

  // This is only kept if there's a ramp. Unlike `last_step`, it covers stops and outlasts them.
  last_commands: LastCommands? = none,

  // Whether it has been paused since it was last stopped or sent elsewhere.
  is_paused: Bool = false,

  // The latest time between two steps that wasn't 0. It's kept through a stop.
  last_interval: Duration = 0s,

  // The shorter of the last two of those. A pause goes by this, or after one late step it could let
  // the leader go all the way to its old destination.
  usual_interval: Duration = 0s,
}
  claim @settings.max_mismatch >= 1 and @settings.tolerance >= 0
  claim @servos.size == @tracks.size and @leader.place <= @span and 0 <= @destination <= @span
  claim rules.leads(@leader.way, @leader.place, @destination)
  claim @has_jobs == any servo in @servos { servo.kind == :job }
  claim if @has_jobs { @leader.way == :out }
  claim every track in @tracks { track.span == @span }
  claim if @last_step is some(last) { last.readings.size == @tracks.size }
  claim if @last_commands is some(last) {
    @settings.ramp > 0s and last.commands.size == @tracks.size
  }
  claim if @last_commands is some(last) and @stop_reason is none and @last_step is not none {
    every mover, command in last.commands { command.drive == @last_drive(mover) }
  }
  claim if @was_in_place() {
    @leader.place == @destination and every servo in @servos {
      servo.kind == :job or servo.is_held(is_ramped: @last_commands is not none)
    }
  }

  // No call changes the plan, or moves the leader away from the destination or past it. Only
  // `resume` ends a stop.
  claim every pub method {
    @has_plan_of(old self)
      and rules.is_between(@leader.place, (old self).leader.place, (old self).destination)
  }
  claim every pub method except [resume] {
    if (old self).stop_reason is some(reason) { @stop_reason == reason }
  }

  claim every pub method except [send, pause] {
    @destination == (old self).destination and @leader.way == (old self).leader.way
  }

  claim every pub method except [step] { identical(@last_commands, old @last_commands) }

  // However it was stopped, it has nothing left of its pace or of the drives that it wanted to
  // lurch off with, and no pause from before the stop keeps another from working.
  claim if @stop_reason is not none {
    @is_at_rest() and if @is_paused { @destination == @leader.place }
  }

// Resuming forgets all of this, so any stop starts the wait to settle again.
data LastStep {
  time: MonotonicTime,
  readings: List<Reading>,
  pace: F64,

  // Whether the group has been sent the other way since.
  has_turned: Bool = false,

  // The time of the step that brought the group into place, if it's in place at this destination.
  in_place_since: MonotonicTime?,
}

data LastCommands { time: MonotonicTime, commands: List<Command> }

pub fn Group.new(movers: [Mover], settings: Settings) -> Group fails SetupError {
  claim succeeds == rules.is_allowed(movers, settings)
  claim if succeeds {
    identical(result.settings, settings)
      and result.stop_reason is none
      and result.last_step is none
      and result.last_commands is none
      and result.leader.place == settings.beginning
      and result.leader.way == :out
      and result.destination == result.span
      and not result.is_paused
      and rules.are_tracks_of(result.tracks, movers, result.span)
      and every at, mover in movers { result.servos[at].kind == mover.kind }
  }

  settings.check()
  span = setup.check_movers(movers)
  if not (0 <= settings.beginning <= span) { fail :bad_beginning }

  tracks = movers.map(mover => Track.new(mover.start, mover.travel, span))
  servos = List.filled_by(movers.size, index => {
    mover = movers[index]
    load = tracks[index].orient(mover.load, :out)
    leeway = tracks[index].leeway(settings.max_mismatch)
    Servo.new(mover.guessed_strength(settings), load, mover.kind, leeway, F64(settings.tolerance))
  })

  needs_landing = movers.any(mover => mover.kind == :motor and mover.travel != 0)
  has_jobs = servos.any(servo => servo.kind == :job)
  leader = Leader.new(settings.beginning)
  Group { settings, tracks, servos, span, destination: span, needs_landing, has_jobs, leader }
}

// Takes one reading for each mover, in order, and returns what they should all do until the next
// step. Bad readings stop the group and don't fail the call, which would leave the movers running.
pub fn Group.step(edit self, readings: [Reading], now: MonotonicTime) -> Step {
  spec before = old self
  spec way = before.leader.way

  claim @has_plan_of(before) and result.commands.size == @tracks.size
  claim if result.status is not :stopped(_) {
    @is_paused == before.is_paused and @is_standing() == (result.pace == 0.0)
  }

  claim result.leader == @leader.place
    and rules.is_between(result.leader, before.leader.place, @destination)

  // It stops whenever it should, and only for a true reason.
  claim result.status is :stopped(_)
    or (before.stop_reason is none
      and @stop_reason is none
      and rules.is_safe(@tracks, readings, now, @settings.max_mismatch, @settings.stale_after))
  claim if result.status is :stopped(reason) {
    @stop_reason == reason and before.has_cause(reason, readings, now)
  }

  // A time that's earlier than the last step's is a stop too.
  claim if result.status is not :stopped(_) {
    (if before.last_step is some(last) { last.time <= now })
      and @last_step is some(kept)
      and kept.time == now
      and kept.readings == readings
  }

  // The mismatch that's reported is the one in the readings.
  claim (result.mismatch is none) == (result.status is :stopped(_))
  claim if result.mismatch is some(mismatch) {
    0 <= mismatch <= @settings.max_mismatch and rules.is_mismatch(mismatch, @tracks, readings)
  } by {
    safety.spread_is_mismatch(@tracks, readings, result.mismatch else 0)
  }

  // A stop is for every mover.
  claim if result.status is :stopped(_) {
    result.leader == before.leader.place
      and result.pace == 0.0
      and every command in result.commands { command.drive == 0.0 and command.target is none }
  }

  // Short of a stop, no motor's drive changes faster than the ramp allows, whatever has been called
  // since the last step.
  claim if @settings.ramp > 0s {
    @last_commands is some(kept) and kept.time == now and identical(kept.commands, result.commands)
  }

  claim if result.status is not :stopped(_) and before.last_commands is some(last) {
    every mover, command in result.commands {
      if @servos[mover].kind == :motor {
        rules.is_gentle(command.drive, last.commands[mover].drive, now - last.time, @settings.ramp)
      }
    }
  }

  // The leader waits for a mover that has full drive from this step, or had it from the last.
  claim every mover, command in result.commands {
    rules.is_full(@tracks[mover], command.drive, way) == @has_full_drive(mover)
  }

  claim every mover in 0..@tracks.size {
    if before.has_full_drive(mover) or @has_full_drive(mover) {
      result.leader == before.leader.place and result.pace == 0.0
    }
  }

  // A stop forgets the drives, so the leader waits in the first step after one too. It also
  // stands for a step when it's turned.
  claim if before.last_step?.has_turned != false { result.leader == before.leader.place }

  // Full drive is only ever toward a mover's target, or is being taken away, so none can hold the
  // leader for good.
  claim every mover, command in result.commands {
    if rules.is_full(@tracks[mover], command.drive, way)
        and not before.ramps_down(mover, command.drive, now) {
      command.target is some(target)
        and mover < readings.size
        and if command.drive > 0.0 {
          readings[mover].position < target
        } else {
          readings[mover].position > target
        }
    }
  }

  // No drive sends a job back or past its target, or pushes on a mover that's near the limit for
  // longer than the ramp takes.
  claim if result.status is not :stopped(_) {
    every mover, command in result.commands {
      if @servos[mover].kind == :job {
        rules.suits_job(@tracks[mover], readings[mover].position, command.drive, @destination)
      }
    }
  }

  claim every mover, command in result.commands {
    if rules.is_forward(@tracks[mover], command.drive, way) {
      rules.is_clear_of_limit(mover, @tracks, readings, @settings.max_mismatch, way)
        or before.ramps_down(mover, command.drive, now)
    }
  }

  // The group names the mover that stopped it, or one that it's waiting for.
  claim if result.status is :stopped(reason) { rules.blames(reason, result.holding_back) }
  claim if @was_in_place() { result.holding_back is none }
  claim if result.status == :moving and result.leader == @destination and not @was_in_place() {
    result.holding_back is some(named)
      and (@has_full_drive(named) or @is_furthest_out(named, readings, @tracks.size))
  }

  // While a mover strains, one that doesn't is never blamed.
  claim if not @was_in_place() and any mover in 0..@tracks.size { @has_full_drive(mover) } {
    result.holding_back is some(named) and @has_full_drive(named)
  }

  // The leader never advances to more than half of the limit ahead of any mover.
  claim if result.leader != before.leader.place {
    rules.is_on_leash(result.leader, @tracks, readings, @settings.max_mismatch, way)
  } by {
    safety.leash_from_rear(@tracks, readings, result.leader, @settings.max_mismatch, way)
  }

  // The targets are in step with the leader, and end exactly where they were asked to.
  claim if result.status is not :stopped(_) {
    every mover, command in result.commands {
      command.target is some(target) and rules.is_target(@tracks[mover], result.leader, target)
    }
  }

  // This ties the claims below to the readings.
  claim @was_in_place()
    == (result.status is not :stopped(_)
      and result.leader == @destination
      and every mover in 0..@tracks.size { @is_there(mover, readings[mover].position) })

  // It has arrived once it has been in place for long enough. The wait starts in the step that
  // brings it into place, or in the first after a stop.
  claim if @was_in_place() {
    @last_step?.in_place_since
      == if before.was_in_place() { before.last_step?.in_place_since } else { some(now) }
  }

  claim (result.status == :arrived)
    == (@was_in_place()
      and @last_step?.in_place_since is some(since)
      and now - since >= @settings.settle
      and every mover, command in result.commands {
        @servos[mover].kind == :job or -1.0 < command.drive < 1.0
      })

  // A group that's in place only holds its motors. One that can't move isn't pushed ever harder.
  claim if @was_in_place() {
    every mover, command in result.commands {
      if @servos[mover].kind == :motor {
        -1.0 < command.drive < 1.0 or before.ramps_down(mover, command.drive, now)
      }
    }
  }

  claim if before.was_in_place() and @was_in_place() {
    every mover in 0..@tracks.size { @is_steady(before, mover, readings[mover].position) }
  }

  claim every mover, command in result.commands { command.drive == @last_drive(mover) }

  // However arriving is defined, the user is never told of it while a motor has full drive.
  claim if result.status == :arrived {
    every mover, command in result.commands {
      @servos[mover].kind == :job or command.drive.abs() < 1.0
    }
  }

  if (@stop_reason else @find_stop(readings, now)) is some(reason) {
    halted = @halt(reason)
    @remember(halted.commands, now)
    return halted
  }

  last_step = @last_step.take()
  is_under_way = last_step is some(last) and not last.has_turned
  elapsed = now - (last_step?.time else now)
  tick = Tick.new(elapsed, @settings.response, @last_interval)
  if elapsed > 0s {
    @usual_interval = min(elapsed, @last_interval)
    @last_interval = elapsed
  }

  spread = safety.measure_along(@tracks, readings, @leader.way)
  was_straining = @find_straining()
  if last_step is some(last) { @observe(last.readings, readings, tick) }
  slowed_by = @plan_pace(readings, tick)
  if not is_under_way { @planned_pace = 0.0 }
  @steer(readings, now, spread, tick)

  bound = @leader_bound(spread)
  on_leash = if @leader.place == bound { spread?.pair.behind } else { none }
  held_by = @find_straining() else was_straining else on_leash
  can_advance = is_under_way and held_by is none and @leader.place != @destination
  if can_advance { @leader.advance(@planned_pace * tick.elapsed, bound) }
  pace = if can_advance { @planned_pace } else { 0.0 }

  is_led_home = @leader.place == @destination
  var holding_back = if is_led_home { @find_out_of_place(readings) } else { held_by else slowed_by }
  is_in_place = is_led_home and holding_back is none
  was_in_place_since = last_step?.in_place_since

  // This has to follow the leader's advance, which may be what has brought the group into place.
  if is_in_place {
    @hold_motors(readings, now, spread, tick)
  } else if was_in_place_since is not none {
    for edit servo in @servos { servo.release() }
  }

  prove every mover in 0..@tracks.size {
    @is_driven_rightly(mover, readings[mover].position, spread)
  }

  // This comes last, so that a step in which it changes no drive is the same as with no ramp.
  if @last_commands is not none { @ramp_motors(now, tick) }

  // A jam draws the others off their targets too, so it's the drive that tells which is at fault.
  // On the way, `held_by` has gone by that already, unless the ramp has changed it.
  if not is_in_place and (is_led_home or @last_commands is not none) {
    holding_back = @find_straining() else holding_back
  }

  prove every mover in 0..@tracks.size {
    @is_driven_rightly(mover, readings[mover].position, spread)
      or before.ramps_down(mover, @last_drive(mover), now)
  }

  prove if not is_in_place and any mover in 0..@tracks.size { @has_full_drive(mover) } {
    holding_back is some(named) and @has_full_drive(named)
  }

  prove if before.was_in_place() and is_in_place {
    every mover in 0..@tracks.size { @is_steady(before, mover, readings[mover].position) }
  }

  // Neither holding nor the ramp gives a mover full drive that it didn't have or wasn't to get, so
  // a leader that has advanced was right to.
  prove if can_advance {
    every mover in 0..@tracks.size {
      not before.has_full_drive(mover) and not @has_full_drive(mover)
    }
  }

  commands = List.filled_by(@tracks.size, mover => @command(mover))
  prove every mover, command in commands { identical(F64(command.drive), @last_drive(mover)) }
  @remember(commands, now)
  in_place_since = if is_in_place { some(was_in_place_since else now) } else { none }
  @last_step = LastStep { time: now, readings, pace, in_place_since }
  has_settled = in_place_since is some(since) and now - since >= @settings.settle
  Step {
    status: if has_settled and not @has_saturated_motor() { :arrived } else { :moving },
    commands,
    pace,
    holding_back,
    leader: @leader.place,
    mismatch: spread?.mismatch() else 0,
  }
}

// Gives the leader another destination, from 0 to the span. It doesn't end a stop.
pub fn Group.send(edit self, destination: Int) fails SendError {
  spec before = old self
  spec is_outside = destination < 0 or destination > before.span
  spec undoes_job = destination < before.leader.place
    and any servo in before.servos { servo.kind == :job }

  claim if is_outside {
    fails :bad_destination
  } else if undoes_job {
    fails :job_cannot_go_back
  } else {
    succeeds
  }

  claim if succeeds { @destination == destination }
  claim if @destination != before.destination { not @is_paused }
  claim if fails or destination == before.destination { identical(self, before) }
  claim @leader.place == before.leader.place
  claim if destination == @leader.place { @leader.way == before.leader.way }
  claim @was_in_place() == (before.was_in_place() and @destination == before.destination)
  claim @remembers_step_of(before)

  // A turn halts the leader.
  claim if @leader.way != before.leader.way {
    @planned_pace == 0.0 and @last_step?.has_turned != false
  }

  if not (0 <= destination <= @span) { fail :bad_destination }
  if destination < @leader.place and @has_jobs { fail :job_cannot_go_back }
  @redirect(destination)
}

// Brings the destination in to the nearest place that the leader can ease in to. It ends neither a
// stop nor a jam.
pub fn Group.pause(edit self) {
  spec before = old self

  claim @leader.place == before.leader.place and @leader.way == before.leader.way
  claim rules.is_between(@destination, @leader.place, before.destination)
  claim @was_in_place() == before.was_in_place()
  claim @remembers_step_of(before)
  claim @is_paused and if before.is_paused { identical(self, before) }
  claim if not before.is_paused and before.is_standing() { @destination == @leader.place }

  if @is_paused { return }
  @redirect(@leader.place_ahead(@easing_distance()))
  @is_paused = true
}

// Makes the steps from now on stop every mover. An earlier reason for stopping is kept.
pub fn Group.stop(edit self) {
  claim @stop_reason == ((old @stop_reason) else :requested)
  claim identical(@leader, old @leader) and identical(@last_step, old @last_step)

  @come_to_rest(@stop_reason else :requested)
}

// Carries on after a stop. If the cause is still there, the next step stops again.
pub fn Group.resume(edit self) {
  claim identical(self, Group { ..old self, stop_reason: none, last_step: @last_step })
  claim if (old @stop_reason) is none { identical(self, old self) } else { @last_step is none }

  if @stop_reason is none { return }
  @stop_reason = none
  @last_step = none
}

// What's known so far of each mover, in order, for the way that's now forward.
pub fn Group.learned(self) -> List<Learned> {
  List.filled_by(@tracks.size, mover => Learned {
    strength: @servos[mover].strength,
    load: @tracks[mover].orient(@servos[mover].usual_load(), @leader.way),
  })
}

// How much further the leader has to go to ease in, short of its present destination.
fn Group.easing_distance(self) -> Int {
  claim 0 <= result <= @leader.distance_to(@destination)
  claim if @is_standing() { result == 0 }

  last = @last_step else return 0
  is_moving = @stop_reason is none and not last.has_turned and last.pace > 0.0
  if not (is_moving and @needs_landing) { return 0 }

  tick = Tick.new(@usual_interval, @settings.response)
  distance = pacing.easing_distance(last.pace, @settings.top_pace, tick)
  distance.to_int_clamped(0, @leader.distance_to(@destination))
}

fn Group.redirect(edit self, destination: Int) {
  proved require 0 <= destination <= @span and if @has_jobs { destination >= @leader.place }

  claim every mover in 0..@tracks.size { @last_drive(mover) == (old self).last_drive(mover) }

  if destination == @destination { return }

  // A pace is still planned for jobs while the leader rests, and it mustn't set off with that.
  if @leader.place == @destination and @last_step?.pace == 0.0 { @planned_pace = 0.0 }
  @is_paused = false
  if edit @last_step is some(last) { last.in_place_since = none }
  for edit servo in @servos { servo.redirect() }
  if @leader.distance_to(destination) < 0 { @turn() }
  @destination = destination
}

// Halts the leader at once, since something may be trapped, and makes the other way forward.
fn Group.turn(edit self) {
  proved require not @has_jobs and not @was_in_place()

  claim every mover in 0..@tracks.size { @last_drive(mover) == (old self).last_drive(mover) }

  @destination = @leader.place
  @leader.turn()
  @planned_pace = 0.0
  if edit @last_step is some(last) { last.has_turned = true }
  for mover, track in @tracks {
    if track.travel != 0 { @servos[mover].turn() }
  }
}

fn Group.find_stop(self, readings: [Reading], now: MonotonicTime) -> Stop? {
  proved require @stop_reason is none

  claim if result is some(reason) {
    @has_cause(reason, readings, now)
  } else {
    rules.is_safe(@tracks, readings, now, @settings.max_mismatch, @settings.stale_after)
      and safety.is_narrow(@tracks, readings, @settings.max_mismatch)
      and if @last_step is some(last) { last.time <= now }
  }

  if @last_step is some(last) and now < last.time { return :time_went_back }
  safety.find_stop(
    @tracks, readings, now, @settings.max_mismatch, @settings.stale_after, @leader.way,
  )
}

fn Group.halt(edit self, reason: Stop) -> Step {
  claim identical(self, Group {
    ..old self,
    servos: @servos,
    planned_pace: 0.0,
    stop_reason: reason,
    is_paused: false,
  })

  claim @has_plan_of(old self) and @is_at_rest()
  claim result.status == :stopped(reason) and result.pace == 0.0 and result.leader == @leader.place
  claim result.commands.size == @tracks.size and result.mismatch is none
  claim rules.blames(reason, result.holding_back)
  claim every command in result.commands { command.drive == 0.0 and command.target is none }

  @come_to_rest(reason)
  Step {
    status: :stopped(reason),
    commands: List.filled(@tracks.size, Command { drive: 0.0, target: none }),
    pace: 0.0,
    holding_back: reason.culprit(),
    leader: @leader.place,
    mismatch: none,
  }
}

fn Group.come_to_rest(edit self, reason: Stop) {
  claim identical(self, Group {
    ..old self,
    servos: @servos,
    planned_pace: 0.0,
    stop_reason: reason,
    is_paused: false,
  })

  claim @has_plan_of(old self) and @is_at_rest()

  for edit servo in @servos { servo.halt() }
  @planned_pace = 0.0
  @stop_reason = reason
  @is_paused = false
}

fn Group.observe(edit self, last_readings: [Reading], readings: [Reading], tick: Tick) {
  proved require last_readings.size == readings.size == @tracks.size and @is_stepping()

  claim identical(self, Group { ..old self, servos: @servos }) and @has_plan_of(old self)
  claim every mover, servo in @servos {
    readings[mover].position != last_readings[mover].position
      or identical(servo.hold, (old self).servos[mover].hold)
  }

  for mover, track in @tracks {
    moved = track.distance(last_readings[mover].position, readings[mover].position, @leader.way)
    @servos[mover].observe(F64(moved), tick)
  }
}

// Returns the mover that the pace has been lowered for, if there is one.
fn Group.plan_pace(edit self, readings: [Reading], tick: Tick) -> Size? {
  proved require readings.size == @tracks.size and @is_stepping()

  claim identical(self, Group { ..old self, planned_pace: @planned_pace })

  top_pace = @settings.top_pace
  var wanted = top_pace, slowed_by: Size? = none
  if @needs_landing {
    wanted = pacing.cruise(top_pace, @leader.distance_to(@destination), tick)
  }

  for mover, track in @tracks {
    stretch = track.stretch_along(readings[mover].position, @leader.way) else continue

    // The first unit of lag doesn't count, since a mover is only ever led by being a unit behind.
    leash_used =
      F64(stretch.distance_to(@leader.progress()) - 1) / F64(leash(@settings.max_mismatch))
    fastest = @servos[mover].top_speed() / track.share()
    unloaded = @servos[mover].strength / track.share()
    bearable = pacing.bearable(top_pace, fastest, unloaded, leash_used)
    if bearable < wanted {
      wanted = bearable
      slowed_by = mover
    }
  }

  @planned_pace = pacing.next(@planned_pace, wanted, top_pace, tick)
  slowed_by
}

fn Group.steer(edit self, readings: [Reading], now: MonotonicTime, spread: Spread?, tick: Tick) {
  proved require readings.size == @tracks.size and @is_stepping()
  proved require if spread is some(widest) {
    max(widest.pair.ahead, widest.pair.behind) < @tracks.size and every mover, track in @tracks {
      widest.holds(track, readings[mover].position, @leader.way)
    }
  }

  claim identical(self, Group { ..old self, servos: @servos }) and @has_plan_of(old self)
  claim every mover in 0..@tracks.size { @is_steered(mover, readings[mover].position, spread) }
  claim every mover, servo in @servos { identical(servo.hold, (old self).servos[mover].hold) }

  is_in_place = @is_in_place(readings)

  // The slowest mover may be a motor that will go no further, and then a job mustn't wait for it.
  is_rear_held =
    is_in_place and spread is some(widest) and @servos[widest.pair.behind].kind == :motor

  for mover, track in @tracks {
    var aim = @aim(track, readings[mover], now, spread, @planned_pace)
    aim.is_in_place = is_in_place
    if is_rear_held and @servos[mover].kind == :job and aim.error <= 0.0 {
      aim.error = F64(aim.lag)
    }

    @servos[mover].steer(aim, tick)
  }
}

fn Group.hold_motors(
  edit self,
  readings: [Reading],
  now: MonotonicTime,
  spread: Spread?,
  tick: Tick,
) {
  proved require readings.size == @tracks.size and @is_stepping()
  proved require if spread is some(widest) {
    widest.pair.ahead < @tracks.size and every mover, track in @tracks {
      widest.holds(track, readings[mover].position, @leader.way)
    }
  }

  claim identical(self, Group { ..old self, servos: @servos }) and @has_plan_of(old self)
  claim every mover, servo in @servos {
    if servo.kind == :job {
      servo.drive == (old self).servos[mover].drive
    } else {
      servo.is_held_after((old self).servos[mover])
        and (servo.drive <= 0.0
          or safety.is_clear(
            @tracks[mover],
            readings[mover].position,
            spread,
            @settings.max_mismatch,
            @leader.way,
          ))
    }
  }

  for mover, track in @tracks {
    if @servos[mover].kind == :motor {
      @servos[mover].hold_still(@aim(track, readings[mover], now, spread, pace: 0.0), tick)
    }
  }
}

fn Group.ramp_motors(edit self, now: MonotonicTime, tick: Tick) {
  proved require @is_stepping()

  claim identical(self, Group { ..old self, servos: @servos }) and @has_plan_of(old self)
  claim every mover in 0..@tracks.size { @is_ramped(old self, mover, now) }

  last = @last_commands else return
  for mover, track in @tracks {
    invariant every done in 0..mover { @is_ramped(old self, done, now) }
    invariant every later in mover..@tracks.size {
      identical(@servos[later], (old self).servos[later])
    }

    if @servos[mover].kind == :motor {
      wanted = track.orient(@servos[mover].drive, @leader.way)
      drive = ramp.toward(wanted, last.commands[mover].drive, now - last.time, @settings.ramp)
      @servos[mover].ramp_to(track.orient(drive, @leader.way), @settings.ramp, tick)
    }
  }
}

fn Group.remember(edit self, commands: [Command], now: MonotonicTime) {
  proved require commands.size == @tracks.size
  proved require @stop_reason is not none or @last_step is none

  claim identical(self, Group { ..old self, last_commands: @last_commands })
  claim if @settings.ramp > 0s {
    @last_commands is some(kept) and kept.time == now and identical(kept.commands, commands)
  } else {
    @last_commands is none
  }

  if @settings.ramp > 0s { @last_commands = LastCommands { time: now, commands } }
}

// Whether a motor has full drive either way. One that's held only can if the ramp keeps it there.
fn Group.has_saturated_motor(self) -> Bool {
  claim result == any mover in 0..@tracks.size {
    @servos[mover].kind == :motor and not (-1.0 < @last_drive(mover) < 1.0)
  }

  @servos.any(servo => servo.kind == :motor and servo.drive.abs() >= 1.0)
}

// Corrects a mover against both the leader, which is going at this pace, and the others.
fn Group.aim(
  self,
  track: Track,
  reading: Reading,
  now: MonotonicTime,
  spread: Spread?,
  pace: F64,
) -> Aim {
  proved require track.span == @span
  proved require if spread is some(widest) {
    widest.pair.ahead < @tracks.size and widest.holds(track, reading.position, @leader.way)
  }

  claim result.lag == rules.lag(track, reading.position, track.target(@leader.place), @leader.way)
  claim if @leader.way == :out {
    result.is_done == rules.has_reached(track, reading.position, @destination)
  }

  claim result.is_near_limit
    or safety.is_clear(track, reading.position, spread, @settings.max_mismatch, @leader.way)

  way = @leader.way
  speed = pace * track.share()
  lag = track.distance(reading.position, track.target(@leader.place), way)
  age = (now - reading.taken).float_seconds()
  unseen = speed * age
  var aim = Aim {
    speed,
    error: F64(lag) - unseen,
    age,
    lag,
    is_at_goal: lag == 0,
    is_done: track.distance(reading.position, track.target(@destination), way) <= 0,
    allowance: 1.0,
    is_led_home: @leader.place == @destination,
  }

  if spread is some(widest) and track.stretch_along(reading.position, way) is some(stretch) {
    front = @front_to_follow(widest)
    goal = @goal(Spread { ..widest, front })
    if goal != @leader.progress() {
      gap = stretch.distance_to(goal)
      aim.error = track.units_to_close(gap) - unseen
      aim.is_at_goal = gap == 0
    }

    // It's drawn to the middle of the two extremes, and not to a mean, since the limit is on those.
    behind_front = F64(stretch.distance_to(front))
    ahead_of_rear = -stretch.distance_to(widest.rear)
    aim.error += (behind_front - F64(ahead_of_rear)) / 2.0 * track.share()

    // A mover may be just short of its next unit, and one unit of a short travel can pass the
    // limit. So this lead is from the end of its stretch.
    lead = stretch.last - widest.rear
    if lead > @settings.max_mismatch / 2 {
      aim.allowance = allowance(F64(lead) / F64(@settings.max_mismatch))
      aim.is_near_limit = 10 * ahead_of_rear >= 9 * i128(@settings.max_mismatch)
    }
  }

  aim
}

// A job can't come back, so one that has overrun the destination mustn't draw the others past it.
// But if it's more than the limit past, leaving it there would only lead them into a stop.
fn Group.front_to_follow(self, spread: Spread) -> i128 {
  proved require spread.pair.ahead < @servos.size

  has_overrun = @destination < spread.front <= i128(@destination) + @settings.max_mismatch
  if has_overrun and @may_overrun(spread.pair.ahead) { @destination } else { spread.front }
}

fn Group.may_overrun(self, mover: Size) -> Bool {
  proved require mover < @servos.size

  @destination < @span and @servos[mover].kind == :job
}

// The place that the movers are drawn to. It's the leader's, unless they've all been moved far from
// it, as they can be in a stop. Then it's a place on the way, a leash from the furthest of them. A
// harder pull would give them all full drive, and the strongest would leave the others behind.
fn Group.goal(self, spread: Spread) -> i128 {
  proved require spread.front <= spread.rear + Int.max_value()

  reach = leash(@settings.max_mismatch)
  least = spread.rear - max(reach - spread.mismatch(), 0)
  @leader.progress().clamp(least, spread.rear + reach)
}

// A mover's drive fades to what holds it, as its lead on the slowest goes from half of the limit to
// nine tenths. Unlike the corrections, this doesn't depend on having learned the mover well.
fn allowance(lead: F64) -> F64 { ((0.9 - lead) / 0.4).clamp(0.0, 1.0) }

fn Group.command(self, mover: Size) -> Command {
  proved require mover < @tracks.size

  claim rules.is_full(@tracks[mover], result.drive, @leader.way) == @has_full_drive(mover)

  track = @tracks[mover]
  Command {
    drive: track.orient(@servos[mover].drive, @leader.way),
    target: track.target(@leader.place),
  }
}

// The furthest that the leader may go, given where the slowest mover is.
fn Group.leader_bound(self, spread: Spread?) -> Int {
  claim rules.is_between(result, @leader.place, @destination)
  claim if spread is some(widest) and result != @leader.place {
    @leader.way.along(result) <= widest.rear + (@settings.max_mismatch + 1) / 2
  }

  rear = spread?.rear else return @destination
  way = @leader.way
  furthest = rear + leash(@settings.max_mismatch)
  Int(way.along(furthest.clamp(@leader.progress(), way.along(@destination))))
}

// A mover is straining if it has full forward drive. One that has no travel lags whichever way it's
// off its place, so either way counts for that.
fn Group.find_straining(self) -> Size? {
  claim if result is some(mover) {
    @has_full_drive(mover)
  } else {
    every mover in 0..@tracks.size { not @has_full_drive(mover) }
  }

  for mover, track in @tracks {
    drive = @servos[mover].drive
    if drive >= 1.0 or (track.travel == 0 and drive <= -1.0) { return mover }
  }

  none
}

fn Group.is_in_place(self, readings: [Reading]) -> Bool {
  proved require readings.size == @tracks.size

  @leader.place == @destination and @find_out_of_place(readings) is none
}

// Of the movers that are outside the tolerance, returns the one that's furthest from its target.
fn Group.find_out_of_place(self, readings: [Reading]) -> Size? {
  proved require readings.size == @tracks.size

  claim if result is some(mover) {
    @is_furthest_out(mover, readings, @tracks.size)
  } else {
    every mover in 0..@tracks.size { @is_there(mover, readings[mover].position) }
  }

  var furthest: Size? = none, widest = Gap { units: 0, out_of: 1 }
  for mover, track in @tracks {
    invariant if furthest is some(named) {
      @is_furthest_out(named, readings, mover)
        and widest == @tracks[named].gap(readings[named].position, @destination)
    } else {
      widest.units == 0 and every done in 0..mover { @is_there(done, readings[done].position) }
    }

    position = readings[mover].position
    lag = track.distance(position, track.target(@destination), @leader.way)
    if lag.abs() <= @settings.tolerance or (lag < 0 and @may_overrun(mover)) { continue }

    gap = track.gap(position, @destination)
    proof @compare_gaps(mover, furthest else mover, readings)
    if gap.is_wider_than(widest) { (furthest, widest) = (mover, gap) }
  }

  furthest
}

// The claims are written in these terms, which are never compiled.

// Whether it still has the movers and the settings that the other had.
pub spec fn Group.has_plan_of(self, other: Group) -> Bool {
  identical(@tracks, other.tracks)
    and identical(@settings, other.settings)
    and @span == other.span
    and @servos.size == other.servos.size
    and every mover, servo in @servos { servo.kind == other.servos[mover].kind }
}

// Whether it's partway through a step that isn't a stop.
spec fn Group.is_stepping(self) -> Bool { @stop_reason is none and @last_step is none }

pub spec fn Group.is_at_rest(self) -> Bool {
  @planned_pace == 0.0 and every servo in @servos { servo.is_at_rest() }
}

// Whether it was in place in its last step, and hasn't been stopped or sent elsewhere since.
pub spec fn Group.was_in_place(self) -> Bool {
  @stop_reason is none and @last_step?.in_place_since is not none
}

// Whether the leader waited in the last step, or has been stopped or turned since, or has yet to
// go.
pub spec fn Group.is_standing(self) -> Bool {
  last = @last_step else return true
  @stop_reason is not none or last.has_turned or last.pace == 0.0
}

// Whether the next step will know as much of the last one, and of any turn since, as the other's
// would.
pub spec fn Group.remembers_step_of(self, other: Group) -> Bool {
  has_drives = every mover in 0..@tracks.size { @last_drive(mover) == other.last_drive(mover) }
  theirs = other.last_step else return has_drives and @last_step is none
  has_drives
    and @last_step is some(last)
    and last.time == theirs.time
    and last.readings == theirs.readings
    and identical(last.pace, theirs.pace)
    and if theirs.has_turned { last.has_turned }
}

// Whether a mover at this position is near enough to its target for the destination. Short of the
// span, so is a job that has overrun it.
pub spec fn Group.is_there(self, mover: Int, position: Int) -> Bool {
  if not (0 <= mover < @tracks.size) { return false }
  track = @tracks[mover]
  rules.is_near(track, position, @destination, @settings.tolerance)
    or (@servos[mover].kind == :job
      and @destination < @span
      and rules.has_reached(track, position, @destination))
}

// Whether a mover is outside the tolerance, and none of the first so many that are is further off.
pub spec fn Group.is_furthest_out(self, mover: Int, readings: [Reading], count: Int) -> Bool {
  if not (0 <= mover < count <= min(@tracks.size, readings.size)) { return false }
  at = readings[mover].position
  not @is_there(mover, at) and every other in 0..count {
    other_at = readings[other].position
    @is_there(other, other_at)
      or rules.is_as_far_off(@tracks[mover], at, @tracks[other], other_at, @destination)
  }
}

// The mover that's furthest out so far stays so, unless the next is out too and has a wider gap.
proof fn Group.compare_gaps(self, next: Size, rival: Size, readings: [Reading]) {
  require rival <= next < @tracks.size == readings.size

  spec (a, at_a) = (@tracks[next], readings[next].position)
  spec (b, at_b) = (@tracks[rival], readings[rival].position)

  claim if @is_furthest_out(rival, readings, next) and not @is_there(next, at_a) {
    is_wider = a.gap(at_a, @destination).is_wider_than(b.gap(at_b, @destination))
    @is_furthest_out(if is_wider { next } else { rival }, readings, next + 1)
  }

  gaps_are_in_order(a, at_a, b, at_b, @destination)
  prove every done in 0..next {
    (c, at_c) = (@tracks[done], readings[done].position)
    rules.is_as_far_off(a, at_a, c, at_c, @destination)
      or not rules.is_as_far_off(a, at_a, b, at_b, @destination)
      or not rules.is_as_far_off(b, at_b, c, at_c, @destination)
  } by {
    further_still(a, at_a, b, at_b, @tracks[done], readings[done].position, @destination)
  }
}

// Whether a mover that's at this position is a job, has moved since the step before, or is a motor
// whose drive hasn't built up since, except as the ramp lets it catch up with what it's held with.
pub spec fn Group.is_steady(self, before: Group, mover: Int, position: Int) -> Bool {
  last = before.last_step else return false
  if not (0 <= mover < min(@servos.size, before.servos.size)) { return false }
  servo = @servos[mover]
  if servo.kind == :job or position != last.readings[mover].position { return true }

  earlier = before.servos[mover]
  held = servo.hold.drive else return false
  was_held = earlier.hold.drive else return false
  rules.is_no_harder(held, was_held, servo.usual_load())
    and min(earlier.drive, held) <= servo.drive <= max(earlier.drive, held)
    and if @settings.ramp == 0s { servo.drive == held and earlier.drive == was_held }
}

// Whether a mover is as it was in the other, but for what the ramp does to a motor's drive.
spec fn Group.is_ramped(self, other: Group, mover: Int, now: MonotonicTime) -> Bool {
  if not (0 <= mover < min(@servos.size, other.servos.size)) { return false }
  servo = @servos[mover]
  wanted = other.servos[mover]
  identical(servo.hold, wanted.hold)
    and identical(servo.usual_load(), wanted.usual_load())
    and if servo.kind == :motor and @last_commands is some(last) {
      before = last.commands[mover].drive
      rules.is_ramped(
        @last_drive(mover),
        other.last_drive(mover),
        before,
        now - last.time,
        @settings.ramp,
      )
    } else {
      identical(servo.drive, wanted.drive)
    }
}

// Whether a mover is a motor whose drive, if it got this one now, would be falling toward 0 as fast
// as the ramp allows.
pub spec fn Group.ramps_down(self, mover: Int, drive: F64, now: MonotonicTime) -> Bool {
  last = @last_commands else return false
  0 <= mover < min(@servos.size, last.commands.size)
    and @servos[mover].kind == :motor
    and rules.is_falling(drive, last.commands[mover].drive, now - last.time, @settings.ramp)
}

// The drive that a mover got in the last step, toward higher positions, or 0 after a stop.
pub spec fn Group.last_drive(self, mover: Int) -> F64 {
  if not (0 <= mover < min(@servos.size, @tracks.size)) { return 0.0 }
  @tracks[mover].orient(@servos[mover].drive, @leader.way)
}

// Whether a mover is straining. Full drive backward doesn't count, unless it has no travel.
pub spec fn Group.has_full_drive(self, mover: Int) -> Bool {
  0 <= mover < @tracks.size and rules.is_full(@tracks[mover], @last_drive(mover), @leader.way)
}

// Whether the drive of a mover at this position is inside the limits that a step claims.
spec fn Group.is_steered(self, mover: Int, position: Int, spread: Spread?) -> Bool {
  if not (0 <= mover < @tracks.size) { return false }
  track = @tracks[mover]
  drive = @servos[mover].drive
  lag = rules.lag(track, position, track.target(@leader.place), @leader.way)
  (drive < 1.0 or lag > 0)
    and (drive > -1.0 or lag < 0)
    and (drive <= 0.0
      or safety.is_clear(track, position, spread, @settings.max_mismatch, @leader.way))
    and if @servos[mover].kind == :job {
      drive == 0.0 or (drive > 0.0 and not rules.has_reached(track, position, @destination))
    }
}

// Whether the drive of a mover at this position is inside the limits that a step claims, now that
// the leader has moved and motors are held.
spec fn Group.is_driven_rightly(self, mover: Int, position: Int, spread: Spread?) -> Bool {
  if not (0 <= mover < @tracks.size) { return false }
  track = @tracks[mover]
  drive = @last_drive(mover)
  target = track.target(@leader.place)
  (if @has_full_drive(mover) {
    if drive > 0.0 { position < target } else { position > target }
  })
    and (if rules.is_forward(track, drive, @leader.way) {
      safety.is_clear(track, position, spread, @settings.max_mismatch, @leader.way)
    })
    and if @servos[mover].kind == :job { rules.suits_job(track, position, drive, @destination) }
}

pub spec fn Group.has_cause(self, reason: Stop, readings: [Reading], now: MonotonicTime) -> Bool {
  if @stop_reason is some(earlier) { return reason == earlier }
  if reason == :time_went_back { return @last_step is some(last) and now < last.time }
  rules.is_true(
    reason, @tracks, readings, now, @settings.max_mismatch, @settings.stale_after, @leader.way,
  )
}
