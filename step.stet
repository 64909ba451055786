// The stages of a step, in the order that `Group.step` takes them.

part of lockstep

// What a step that isn't a stop knows before it changes any drive.
data Survey {
  readings: [Reading],
  now: MonotonicTime,
  tick: Tick,
  spread: Spread?,

  // Whether every mover is within the tolerance of its target for the destination.
  are_all_near: Bool,

  // It isn't in the first step, or in the first after a stop or a turn.
  is_under_way: Bool,
}

// How fast the leader went in a step, and the mover that it waited for or was slowed for.
data Headway { pace: F64, held_back_by: Size? }

fn Group.find_stop(self, readings: [Reading], now: MonotonicTime) -> Stop? {
  proved require @stop_reason is none

  claim if result is some(reason) {
    @has_cause(reason, readings, now)
  } else {
    rules.is_safe(@tracks, readings, now, @settings.max_mismatch, @settings.stale_after)
      and safety.is_narrow(@tracks, readings, @settings.max_mismatch)
      and if @last_step is some(last) { last.time <= now }
  }

  if @last_step is some(last) and now < last.time { return :time_went_back }
  safety.find_stop(
    @tracks, readings, now, @settings.max_mismatch, @settings.stale_after, @leader.way,
  )
}

fn Group.halt(edit self, reason: Stop, now: MonotonicTime) -> Step {
  proved require @stop_reason is none or @stop_reason == reason

  claim identical(self, Group {
    ..old self,
    servos: @servos,
    stop_reason: reason,
    planned_pace: @planned_pace,
    last_step: none,
    is_paused: (old @is_paused) and (old @stop_reason) is not none,
    last_commands: @last_commands,
  })

  claim @has_plan_of(old self) and @is_at_rest() and @remembers_commands(result.commands, now)
  claim result.status == :stopped(reason) and result.pace == 0.0 and result.leader == @leader.place
  claim result.commands.size == @tracks.size and result.mismatch is none
  claim rules.blames(reason, result.holding_back)
  claim every command in result.commands { command.drive == 0.0 and command.target is none }

  if @stop_reason is none { @come_to_rest(reason) }
  commands = List.filled(@tracks.size, Command { drive: 0.0, target: none })
  @remember(commands, now)
  Step {
    status: :stopped(reason),
    commands,
    pace: 0.0,
    holding_back: reason.culprit(),
    leader: @leader.place,
    mismatch: none,
  }
}

fn Group.survey(
  edit self,
  readings: [Reading],
  now: MonotonicTime,
  last_step: LastStep?,
) -> Survey {
  proved require @is_stepping() and safety.is_narrow(@tracks, readings, @settings.max_mismatch)

  claim identical(self, Group { ..old self, cadence: @cadence }) and @is_surveyed(result)
  claim result.readings == readings and result.now == now
  claim result.is_under_way == (last_step?.has_turned == false)

  Survey {
    readings,
    now,
    tick: @cadence.next_tick(now - (last_step?.time else now), @settings.response),
    spread: safety.measure_along(@tracks, readings, @leader.way),
    are_all_near: @are_all_near(readings),
    is_under_way: last_step is some(last) and not last.has_turned,
  }
}

// Has each servo learn from how far its mover has gone since the last step.
fn Group.observe(edit self, last_readings: [Reading], survey: Survey) {
  proved require last_readings.size == survey.readings.size == @tracks.size and @is_stepping()

  claim identical(self, Group { ..old self, servos: @servos }) and @has_plan_of(old self)
  claim every mover, servo in @servos { identical(servo.drive(), (old self).servos[mover].drive()) }
  claim every mover, servo in @servos {
    survey.readings[mover].position != last_readings[mover].position
      or identical(servo.hold(), (old self).servos[mover].hold())
  }

  for mover, track in @tracks {
    moved =
      track.distance(last_readings[mover].position, survey.readings[mover].position, @leader.way)
    @servos[mover].observe(F64(moved), survey.tick)
  }
}

// Sets the pace and the drives, and then advances the leader unless it has to wait. The drives come
// first, since it waits for a mover that gets full drive in this step.
fn Group.lead(edit self, survey: Survey) -> Headway {
  proved require @is_surveyed(survey)
  proved require every mover in 0..@tracks.size {
    if survey.is_under_way and @was_sent_full_drive(mover) { @has_full_drive(mover) }
  }

  claim identical(self, Group {
    ..old self,
    servos: @servos,
    planned_pace: @planned_pace,
    leader: @leader,
  })

  claim @has_plan_of(old self) and @leader.way == old @leader.way and @is_surveyed(survey)
  claim rules.is_between(@leader.place, old @leader.place, @destination)
  claim every mover in 0..@tracks.size { @is_driven_rightly(mover, survey) }
  claim every mover, servo in @servos { identical(servo.hold(), (old self).servos[mover].hold()) }
  claim survey.is_under_way or (@leader.place == old @leader.place and result.pace == 0.0)
  claim every mover in 0..@tracks.size {
    if (old self).has_full_drive(mover) or @was_sent_full_drive(mover) or @has_full_drive(mover) {
      @leader.place == old @leader.place and result.pace == 0.0
    }
  }

  claim if @leader.place != old @leader.place {
    rules.is_on_leash(@leader.place, @tracks, survey.readings, @settings.max_mismatch, @leader.way)
  } by {
    safety.leash_from_rear(
      @tracks, survey.readings, @leader.place, @settings.max_mismatch, @leader.way,
    )
  }

  was_straining = @find_straining()
  slowed_by = @plan_pace(survey)
  @steer(survey)

  bound = @leader_bound(survey.spread)
  on_leash = if @leader.place == bound { survey.spread?.pair.behind } else { none }
  waits_for = @find_straining() else was_straining else on_leash
  can_advance = survey.is_under_way and waits_for is none and not @is_led_home()
  if can_advance { @leader.advance(@planned_pace * survey.tick.elapsed, bound) }
  Headway {
    pace: if can_advance { @planned_pace } else { 0.0 },
    held_back_by: waits_for else slowed_by,
  }
}

// Returns the mover that the pace has been lowered for, if there is one.
fn Group.plan_pace(edit self, survey: Survey) -> Size? {
  proved require survey.readings.size == @tracks.size and @is_stepping()

  claim identical(self, Group { ..old self, planned_pace: @planned_pace })

  top_pace = @settings.top_pace
  var wanted = top_pace, slowed_by: Size? = none
  if @needs_landing {
    wanted = pacing.cruise(top_pace, @leader.distance_to(@destination), survey.tick)
  }

  for mover, track in @tracks {
    stretch = track.stretch_along(survey.readings[mover].position, @leader.way) else continue

    // The first unit of lag doesn't count, since a mover is only ever led by being a unit behind.
    leash_used =
      F64(stretch.distance_to(@leader.progress()) - 1) / F64(leash(@settings.max_mismatch))
    fastest = @servos[mover].model().top_speed() / track.share()
    unloaded = @servos[mover].model().strength / track.share()
    bearable = pacing.bearable(top_pace, fastest, unloaded, leash_used)
    if bearable < wanted {
      wanted = bearable
      slowed_by = mover
    }
  }

  next_pace = pacing.next(@planned_pace, wanted, top_pace, survey.tick)
  @planned_pace = if survey.is_under_way { next_pace } else { 0.0 }
  slowed_by
}

fn Group.steer(edit self, survey: Survey) {
  proved require @is_surveyed(survey)

  claim identical(self, Group { ..old self, servos: @servos }) and @has_plan_of(old self)
  claim every mover in 0..@tracks.size { @is_driven_rightly(mover, survey) }
  claim every mover, servo in @servos { identical(servo.hold(), (old self).servos[mover].hold()) }

  // Only a mover that's beyond its target gets full drive backward.
  claim every mover, track in @tracks {
    @servos[mover].drive() > -1.0
      or rules.lag(track, survey.readings[mover].position, track.target(@leader.place), @leader.way)
        < 0
  }

  guide = @guide(survey, @planned_pace)
  for mover, track in @tracks {
    @servos[mover].steer(guide.aim(track, survey.readings[mover]), survey.tick)
  }
}

// What the movers are aimed by, if the leader is going at this pace.
fn Group.guide(self, survey: Survey, pace: F64) -> Guide {
  proved require @is_surveyed(survey)

  var guide = Guide {
    leader: @leader,
    destination: @destination,
    pace,
    max_mismatch: @settings.max_mismatch,
    now: survey.now,
    spread: survey.spread,
    are_all_near: survey.are_all_near,
  }

  if survey.spread?.pair is some(pair) {
    guide.may_front_overrun = @may_overrun(pair.ahead)
    guide.is_rear_held =
      @is_led_home() and survey.are_all_near and @servos[pair.behind].kind() == :motor
  }

  guide
}

// The furthest that the leader may go, given where the slowest mover is.
fn Group.leader_bound(self, spread: Spread?) -> Int {
  claim rules.is_between(result, @leader.place, @destination)
  claim if spread is some(widest) and result != @leader.place {
    @leader.way.along(result) <= widest.rear + (@settings.max_mismatch + 1) / 2
  }

  rear = spread?.rear else return @destination
  way = @leader.way
  furthest = rear + leash(@settings.max_mismatch)
  Int(way.along(furthest.clamp(@leader.progress(), way.along(@destination))))
}

// Holds the motors if the group is in place, and releases them if it has just left it. It takes and
// returns the time since which the group has been in place, if it has.
fn Group.hold_or_release(edit self, survey: Survey, since: MonotonicTime?) -> MonotonicTime? {
  proved require @is_surveyed(survey)
  proved require every mover in 0..@tracks.size { @is_driven_rightly(mover, survey) }

  claim identical(self, Group { ..old self, servos: @servos }) and @has_plan_of(old self)
  claim every mover in 0..@tracks.size {
    if result is none {
      @last_drive(mover) == (old self).last_drive(mover)
    } else {
      @is_held_after(old self, mover, survey)
    }
  }

  claim result
    == if @leader.place == @destination and survey.are_all_near {
      some(since else survey.now)
    } else {
      none
    }

  claim every mover in 0..@tracks.size { @is_driven_rightly(mover, survey) }

  // Holding gives no mover full drive, so a leader that has advanced was right to.
  claim every mover in 0..@tracks.size {
    if @has_full_drive(mover) { (old self).has_full_drive(mover) }
  }

  if @is_led_home() and survey.are_all_near {
    @hold_motors(survey)
    return since else survey.now
  }

  if since is not none { @release_motors() }
  none
}

fn Group.hold_motors(edit self, survey: Survey) {
  proved require @is_surveyed(survey)

  claim identical(self, Group { ..old self, servos: @servos }) and @has_plan_of(old self)
  claim every mover in 0..@tracks.size { @is_held_after(old self, mover, survey) }

  guide = @guide(survey, pace: 0.0)
  for mover, track in @tracks {
    if edit @servos[mover] is :motor(motor) {
      motor.hold_still(guide.aim(track, survey.readings[mover]), survey.tick)
    }
  }
}

fn Group.release_motors(edit self) {
  proved require @is_stepping()

  claim identical(self, Group { ..old self, servos: @servos }) and @has_plan_of(old self)
  claim every mover, servo in @servos { identical(servo.drive(), (old self).servos[mover].drive()) }

  for edit servo in @servos {
    if edit servo is :motor(motor) { motor.release() }
  }
}

fn Group.ramp_motors(edit self, survey: Survey) {
  proved require @is_stepping()
  proved require every mover in 0..@tracks.size { @is_driven_rightly(mover, survey) }

  claim identical(self, Group { ..old self, servos: @servos }) and @has_plan_of(old self)
  claim every mover in 0..@tracks.size { @is_ramped(old self, mover, survey.now) }

  claim every mover in 0..@tracks.size {
    @is_driven_rightly(mover, survey) or @ramps_down(mover, @last_drive(mover), survey.now)
  }

  claim every mover, servo in @servos {
    wanted = (old self).servos[mover].drive()
    if @sent_drive(mover) is some(sent) {
      min(sent, wanted) <= servo.drive() <= max(sent, wanted)
    } else {
      servo.drive() == wanted
    }
  }

  // Nor does the ramp give a mover full drive that it didn't have or wasn't to get.
  claim every mover in 0..@tracks.size {
    if @has_full_drive(mover) {
      (old self).has_full_drive(mover) or @was_sent_full_drive(mover)
    }
  }

  if not @settings.has_ramp() { return }
  last = @last_commands else return  // A new group's first step isn't ramped.
  elapsed = survey.now - last.time
  for mover, track in @tracks {
    // The movers before this one are ramped, and the rest are untouched.
    invariant every done in 0..mover { @is_ramped(old self, done, survey.now) }
    invariant every later in mover..@tracks.size {
      identical(@servos[later], (old self).servos[later])
    }

    if edit @servos[mover] is :motor(motor) {
      wanted = track.orient(motor.drive, @leader.way)
      drive = ramp.toward(wanted, last.commands[mover].drive, elapsed, @settings.ramp)
      motor.ramp_to(track.orient(drive, @leader.way), @settings.ramp, survey.tick)
    }
  }
}

fn Group.report(self, survey: Survey, headway: Headway, in_place_since: MonotonicTime?) -> Step {
  proved require @is_surveyed(survey)

  claim result.commands.size == @tracks.size
  claim every mover, command in result.commands {
    command.drive == @last_drive(mover) and identical(F64(command.drive), @last_drive(mover))
  }

  claim (result.status == :arrived)
    == (in_place_since is some(since)
      and survey.now - since >= @settings.settle
      and every mover, command in result.commands {
        @servos[mover].kind() == :job or -1.0 < command.drive < 1.0
      })

  Step {
    status: if @has_arrived(in_place_since, survey.now) { :arrived } else { :moving },
    commands: List.filled_by(@tracks.size, mover => @command(mover)),
    pace: headway.pace,
    holding_back: if in_place_since is none { @find_holding_back(survey, headway) } else { none },
    leader: @leader.place,
    mismatch: survey.spread?.mismatch() else 0,
  }
}

fn Group.has_arrived(self, in_place_since: MonotonicTime?, now: MonotonicTime) -> Bool {
  in_place_since is some(since) and now - since >= @settings.settle and not @has_saturated_motor()
}

fn Group.command(self, mover: Size) -> Command {
  proved require mover < @tracks.size

  claim rules.is_full(@tracks[mover], result.drive, @leader.way) == @has_full_drive(mover)

  track = @tracks[mover]
  Command {
    drive: track.orient(@servos[mover].drive(), @leader.way),
    target: track.target(@leader.place),
  }
}

fn Group.remember(edit self, commands: [Command], now: MonotonicTime) {
  proved require commands.size == @tracks.size
  proved require @last_step is none

  claim identical(self, Group { ..old self, last_commands: @last_commands })
  claim @remembers_commands(commands, now)

  if @settings.has_ramp() { @last_commands = LastCommands { time: now, commands } }
}
