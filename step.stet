// The stages of a step.

part of lockstep

fn Group.find_stop(self, readings: [Reading], now: MonotonicTime) -> Stop? {
  proved require @stop_reason is none

  claim if result is some(reason) {
    @has_cause(reason, readings, now)
  } else {
    rules.is_safe(@tracks, readings, now, @settings.max_mismatch, @settings.stale_after)
      and safety.is_narrow(@tracks, readings, @settings.max_mismatch)
      and if @last_step is some(last) { last.time <= now }
  }

  if @last_step is some(last) and now < last.time { return :time_went_back }
  safety.find_stop(
    @tracks, readings, now, @settings.max_mismatch, @settings.stale_after, @leader.way,
  )
}

fn Group.report_stop(edit self, reason: Stop, now: MonotonicTime) -> Step {
  proved require @stop_reason == reason

  claim identical(self, Group { ..old self, last_commands: @last_commands })
  claim @remembers_commands(result.commands, now)
  claim result.status == :stopped(reason) and result.pace == 0.0 and result.leader == @leader.place
  claim result.commands.size == @tracks.size and result.mismatch is none
  claim rules.blames(reason, result.holding_back)
  claim every command in result.commands { command.drive == 0.0 and command.target is none }

  commands = List.filled(@tracks.size, Command { drive: 0.0, target: none })
  @remember(commands, now)
  Step {
    status: :stopped(reason),
    commands,
    pace: 0.0,
    holding_back: reason.culprit(),
    leader: @leader.place,
    mismatch: none,
  }
}

fn Group.observe(edit self, last_readings: [Reading], readings: [Reading], tick: Tick) {
  proved require last_readings.size == readings.size == @tracks.size and @is_stepping()

  claim identical(self, Group { ..old self, servos: @servos }) and @has_plan_of(old self)
  claim every mover, servo in @servos {
    readings[mover].position != last_readings[mover].position
      or identical(servo.hold(), (old self).servos[mover].hold())
  }

  for mover, track in @tracks {
    moved = track.distance(last_readings[mover].position, readings[mover].position, @leader.way)
    @servos[mover].observe(F64(moved), tick)
  }
}

// Returns the mover that the pace has been lowered for, if there is one.
fn Group.plan_pace(edit self, readings: [Reading], tick: Tick) -> Size? {
  proved require readings.size == @tracks.size and @is_stepping()

  claim identical(self, Group { ..old self, planned_pace: @planned_pace })

  top_pace = @settings.top_pace
  var wanted = top_pace, slowed_by: Size? = none
  if @needs_landing {
    wanted = pacing.cruise(top_pace, @leader.distance_to(@destination), tick)
  }

  for mover, track in @tracks {
    stretch = track.stretch_along(readings[mover].position, @leader.way) else continue

    // The first unit of lag doesn't count, since a mover is only ever led by being a unit behind.
    leash_used =
      F64(stretch.distance_to(@leader.progress()) - 1) / F64(leash(@settings.max_mismatch))
    fastest = @servos[mover].model().top_speed() / track.share()
    unloaded = @servos[mover].model().strength / track.share()
    bearable = pacing.bearable(top_pace, fastest, unloaded, leash_used)
    if bearable < wanted {
      wanted = bearable
      slowed_by = mover
    }
  }

  @planned_pace = pacing.next(@planned_pace, wanted, top_pace, tick)
  slowed_by
}

fn Group.steer(edit self, readings: [Reading], now: MonotonicTime, spread: Spread?, tick: Tick) {
  proved require readings.size == @tracks.size and @is_stepping()
  proved require if spread is some(widest) {
    max(widest.pair.ahead, widest.pair.behind) < @tracks.size and every mover, track in @tracks {
      widest.holds(track, readings[mover].position, @leader.way)
    }
  }

  claim identical(self, Group { ..old self, servos: @servos }) and @has_plan_of(old self)
  claim every mover in 0..@tracks.size { @is_steered(mover, readings[mover].position, spread) }
  claim every mover, servo in @servos { identical(servo.hold(), (old self).servos[mover].hold()) }

  are_all_near = @leader.place == @destination and @find_out_of_place(readings) is none
  is_rear_held =
    are_all_near and spread is some(widest) and @servos[widest.pair.behind].kind() == :motor
  guide = Guide { ..@guide(now, spread, @planned_pace), are_all_near, is_rear_held }
  for mover, track in @tracks {
    @servos[mover].steer(guide.aim(track, readings[mover]), tick)
  }
}

fn Group.hold_motors(
  edit self,
  readings: [Reading],
  now: MonotonicTime,
  spread: Spread?,
  tick: Tick,
) {
  proved require readings.size == @tracks.size and @is_stepping()
  proved require if spread is some(widest) {
    widest.pair.ahead < @tracks.size and every mover, track in @tracks {
      widest.holds(track, readings[mover].position, @leader.way)
    }
  }

  claim identical(self, Group { ..old self, servos: @servos }) and @has_plan_of(old self)
  claim every mover, servo in @servos {
    if servo is :motor(motor) and (old self).servos[mover] is :motor(earlier) {
      motor.is_held_after(earlier)
        and (servo.drive() <= 0.0
          or safety.is_clear(
            @tracks[mover],
            readings[mover].position,
            spread,
            @settings.max_mismatch,
            @leader.way,
          ))
    } else {
      servo.drive() == (old self).servos[mover].drive()
    }
  }

  guide = @guide(now, spread, pace: 0.0)
  for mover, track in @tracks {
    if edit @servos[mover] is :motor(motor) {
      motor.hold_still(guide.aim(track, readings[mover]), tick)
    }
  }
}

fn Group.release_motors(edit self) {
  proved require @is_stepping()

  for edit servo in @servos {
    if edit servo is :motor(motor) { motor.release() }
  }
}

fn Group.ramp_motors(edit self, now: MonotonicTime, tick: Tick) {
  proved require @is_stepping()

  claim identical(self, Group { ..old self, servos: @servos }) and @has_plan_of(old self)
  claim every mover in 0..@tracks.size { @is_ramped(old self, mover, now) }

  last = @last_commands else return
  for mover, track in @tracks {
    invariant every done in 0..mover { @is_ramped(old self, done, now) }
    invariant every later in mover..@tracks.size {
      identical(@servos[later], (old self).servos[later])
    }

    if edit @servos[mover] is :motor(motor) {
      wanted = track.orient(motor.drive, @leader.way)
      drive = ramp.toward(wanted, last.commands[mover].drive, now - last.time, @settings.ramp)
      motor.ramp_to(track.orient(drive, @leader.way), @settings.ramp, tick)
    }
  }
}

fn Group.remember(edit self, commands: [Command], now: MonotonicTime) {
  proved require commands.size == @tracks.size
  proved require @last_step is none

  claim identical(self, Group { ..old self, last_commands: @last_commands })
  claim @remembers_commands(commands, now)

  if @settings.has_ramp() { @last_commands = LastCommands { time: now, commands } }
}

// Whether a motor has full drive either way. One that's held only can if the ramp keeps it there.
fn Group.has_saturated_motor(self) -> Bool {
  claim result == any mover in 0..@tracks.size {
    @servos[mover].kind() == :motor and not (-1.0 < @last_drive(mover) < 1.0)
  }

  @servos.any(servo => servo is :motor(motor) and motor.drive.abs() >= 1.0)
}

// What the movers are aimed by, if the leader is going at this pace.
fn Group.guide(self, now: MonotonicTime, spread: Spread?, pace: F64) -> Guide {
  proved require if spread is some(widest) { widest.pair.ahead < @servos.size }

  Guide {
    leader: @leader,
    destination: @destination,
    pace,
    max_mismatch: @settings.max_mismatch,
    now,
    spread,
    may_front_overrun: spread is some(widest) and @may_overrun(widest.pair.ahead),
  }
}

fn Group.may_overrun(self, mover: Size) -> Bool {
  proved require mover < @servos.size

  @destination < @span and @servos[mover].kind() == :job
}

fn Group.command(self, mover: Size) -> Command {
  proved require mover < @tracks.size

  claim rules.is_full(@tracks[mover], result.drive, @leader.way) == @has_full_drive(mover)

  track = @tracks[mover]
  Command {
    drive: track.orient(@servos[mover].drive(), @leader.way),
    target: track.target(@leader.place),
  }
}

// The furthest that the leader may go, given where the slowest mover is.
fn Group.leader_bound(self, spread: Spread?) -> Int {
  claim rules.is_between(result, @leader.place, @destination)
  claim if spread is some(widest) and result != @leader.place {
    @leader.way.along(result) <= widest.rear + (@settings.max_mismatch + 1) / 2
  }

  rear = spread?.rear else return @destination
  way = @leader.way
  furthest = rear + leash(@settings.max_mismatch)
  Int(way.along(furthest.clamp(@leader.progress(), way.along(@destination))))
}

// A mover is straining if it has full forward drive. One that has no travel lags whichever way it's
// off its place, so either way counts for that.
fn Group.find_straining(self) -> Size? {
  claim if result is some(mover) {
    @has_full_drive(mover)
  } else {
    every mover in 0..@tracks.size { not @has_full_drive(mover) }
  }

  for mover, track in @tracks {
    drive = @servos[mover].drive()
    if drive >= 1.0 or (track.travel == 0 and drive <= -1.0) { return mover }
  }

  none
}

// Of the movers that are outside the tolerance, returns the one that's furthest from its target.
fn Group.find_out_of_place(self, readings: [Reading]) -> Size? {
  proved require readings.size == @tracks.size

  claim if result is some(mover) {
    @is_furthest_out(mover, readings, @tracks.size)
  } else {
    every mover in 0..@tracks.size { @is_there(mover, readings[mover].position) }
  }

  var furthest: Size? = none, widest = Gap { units: 0, out_of: 1 }
  for mover, track in @tracks {
    invariant if furthest is some(named) {
      @is_furthest_out(named, readings, mover)
        and widest == @tracks[named].gap(readings[named].position, @destination)
    } else {
      widest.units == 0 and every done in 0..mover { @is_there(done, readings[done].position) }
    }

    position = readings[mover].position
    lag = track.distance(position, track.target(@destination), @leader.way)
    if lag.abs() <= @settings.tolerance or (lag < 0 and @may_overrun(mover)) { continue }

    gap = track.gap(position, @destination)
    proof @compare_gaps(mover, furthest else mover, readings)
    if gap.is_wider_than(widest) { (furthest, widest) = (mover, gap) }
  }

  furthest
}
