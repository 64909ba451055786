// The terms that a Group's claims are written in. None of this is compiled.

part of lockstep

// Whether it still has the movers and the settings that the other had.
pub spec fn Group.has_plan_of(self, other: Group) -> Bool {
  identical(@tracks, other.tracks)
    and identical(@settings, other.settings)
    and @span == other.span
    and @servos.size == other.servos.size
    and every mover, servo in @servos { servo.kind() == other.servos[mover].kind() }
}

// Whether it's partway through a step that isn't a stop.
spec fn Group.is_stepping(self) -> Bool { @stop_reason is none and @last_step is none }

// Whether it's partway through a step of which this is the survey.
spec fn Group.is_surveyed(self, survey: Survey) -> Bool {
  readings = survey.readings
  @is_stepping()
    and readings.size == @tracks.size
    and survey.spread == safety.measure_along(@tracks, readings, @leader.way)
    and safety.is_narrow(@tracks, readings, @settings.max_mismatch)
    and survey.are_all_near
      == every mover in 0..@tracks.size { @is_there(mover, readings[mover].position) }
}

pub spec fn Group.is_at_rest(self) -> Bool {
  @planned_pace == 0.0 and every servo in @servos { servo.is_at_rest() }
}

// Whether it was in place in its last step, and hasn't been stopped or sent elsewhere since.
pub spec fn Group.was_in_place(self) -> Bool { @last_step?.in_place_since is not none }

// Whether the leader waited in the last step, or has been stopped or turned since, or has yet to
// go.
pub spec fn Group.is_standing(self) -> Bool {
  last = @last_step else return true
  last.has_turned or last.pace == 0.0
}

// Whether the next step will know as much of the last one, and of any turn since, as the other's
// would.
pub spec fn Group.remembers_step_of(self, other: Group) -> Bool {
  has_drives = every mover in 0..@tracks.size { @last_drive(mover) == other.last_drive(mover) }
  theirs = other.last_step else return has_drives and @last_step is none
  has_drives
    and @last_step is some(last)
    and last.time == theirs.time
    and last.readings == theirs.readings
    and identical(last.pace, theirs.pace)
    and if theirs.has_turned { last.has_turned }
}

// Whether it has kept these commands for the ramp, just if there is one.
spec fn Group.remembers_commands(self, commands: [Command], now: MonotonicTime) -> Bool {
  kept = @last_commands else return @settings.ramp <= 0s
  @settings.ramp > 0s and kept.time == now and identical(kept.commands, commands)
}

// Whether a mover at this position is near enough to its target for the destination. Short of the
// span, so is a job that has overrun it.
pub spec fn Group.is_there(self, mover: Int, position: Int) -> Bool {
  if not (0 <= mover < @tracks.size) { return false }
  track = @tracks[mover]
  rules.is_near(track, position, @destination, @settings.tolerance)
    or (@servos[mover].kind() == :job
      and @destination < @span
      and rules.has_reached(track, position, @destination))
}

// Whether a mover is outside the tolerance, and none of the first so many that are is further off.
pub spec fn Group.is_furthest_out(self, mover: Int, readings: [Reading], count: Int) -> Bool {
  if not (0 <= mover < count <= min(@tracks.size, readings.size)) { return false }
  at = readings[mover].position
  not @is_there(mover, at) and every other in 0..count {
    other_at = readings[other].position
    @is_there(other, other_at)
      or rules.is_as_far_off(@tracks[mover], at, @tracks[other], other_at, @destination)
  }
}

// Whether a mover that's at this position is a job, has moved since the step before, or is a motor
// whose drive hasn't built up since, except as the ramp lets it catch up with what it's held with.
pub spec fn Group.is_steady(self, before: Group, mover: Int, position: Int) -> Bool {
  last = before.last_step else return false
  if not (0 <= mover < min(@servos.size, before.servos.size)) { return false }
  :motor(motor) = @servos[mover] else return true
  if position != last.readings[mover].position { return true }

  :motor(earlier) = before.servos[mover] else return false
  held = motor.hold.drive else return false
  was_held = earlier.hold.drive else return false
  rules.is_no_harder(held, was_held, motor.model.usual_load())
    and min(earlier.drive, held) <= motor.drive <= max(earlier.drive, held)
    and if @settings.ramp == 0s { motor.drive == held and earlier.drive == was_held }
}

// Whether a mover is as it was in the other, but for what the ramp does to a motor's drive.
spec fn Group.is_ramped(self, other: Group, mover: Int, now: MonotonicTime) -> Bool {
  if not (0 <= mover < min(@servos.size, other.servos.size)) { return false }
  servo = @servos[mover]
  wanted = other.servos[mover]
  identical(servo.hold(), wanted.hold())
    and identical(servo.model().usual_load(), wanted.model().usual_load())
    and if servo.kind() == :motor and @last_commands is some(last) {
      before = last.commands[mover].drive
      rules.is_ramped(
        @last_drive(mover),
        other.last_drive(mover),
        before,
        now - last.time,
        @settings.ramp,
      )
    } else {
      identical(servo.drive(), wanted.drive())
    }
}

// Whether a mover is a motor whose drive, if it got this one now, would be falling toward 0 as fast
// as the ramp allows.
pub spec fn Group.ramps_down(self, mover: Int, drive: F64, now: MonotonicTime) -> Bool {
  last = @last_commands else return false
  0 <= mover < min(@servos.size, last.commands.size)
    and @servos[mover].kind() == :motor
    and rules.is_falling(drive, last.commands[mover].drive, now - last.time, @settings.ramp)
}

// The drive that a mover got in the last step, toward higher positions, or 0 after a stop.
pub spec fn Group.last_drive(self, mover: Int) -> F64 {
  if not (0 <= mover < min(@servos.size, @tracks.size)) { return 0.0 }
  @tracks[mover].orient(@servos[mover].drive(), @leader.way)
}

// Whether a mover is straining. Full drive backward doesn't count, unless it has no travel.
pub spec fn Group.has_full_drive(self, mover: Int) -> Bool {
  0 <= mover < @tracks.size and rules.is_full(@tracks[mover], @last_drive(mover), @leader.way)
}

// The forward drive that the ramp starts from for a mover, if there's a ramp and has been a step.
spec fn Group.sent_drive(self, mover: Int) -> F64? {
  last = @last_commands else return none
  if not (0 <= mover < min(@tracks.size, last.commands.size)) { return none }
  @tracks[mover].orient(last.commands[mover].drive, @leader.way)
}

// Whether the ramp starts from full forward drive for a mover.
spec fn Group.was_sent_full_drive(self, mover: Int) -> Bool {
  last = @last_commands else return false
  0 <= mover < min(@tracks.size, last.commands.size)
    and rules.is_full(@tracks[mover], last.commands[mover].drive, @leader.way)
}

// Whether a mover's drive is inside the limits that a step claims.
spec fn Group.is_driven_rightly(self, mover: Int, survey: Survey) -> Bool {
  if not (0 <= mover < min(@tracks.size, survey.readings.size)) { return false }
  track = @tracks[mover]
  position = survey.readings[mover].position
  drive = @last_drive(mover)
  target = track.target(@leader.place)
  (if @has_full_drive(mover) {
    if drive > 0.0 { position < target } else { position > target }
  })
    and (if rules.is_forward(track, drive, @leader.way) { @is_clear(mover, survey) })
    and if @servos[mover].kind() == :job { rules.suits_job(track, position, drive, @destination) }
}

// Whether a mover leads the slowest by no more than nine tenths of the limit.
spec fn Group.is_clear(self, mover: Int, survey: Survey) -> Bool {
  if not (0 <= mover < min(@tracks.size, survey.readings.size)) { return false }
  position = survey.readings[mover].position
  safety.is_clear(@tracks[mover], position, survey.spread, @settings.max_mismatch, @leader.way)
}

// Whether a mover is a job with the drive that it had in the other, or a motor that's now held.
spec fn Group.is_held_after(self, other: Group, mover: Int, survey: Survey) -> Bool {
  if not (0 <= mover < min(@servos.size, other.servos.size)) { return false }
  if @servos[mover] is :motor(motor) and other.servos[mover] is :motor(earlier) {
    motor.is_held_after(earlier) and (motor.drive <= 0.0 or @is_clear(mover, survey))
  } else {
    @servos[mover].drive() == other.servos[mover].drive()
  }
}

pub spec fn Group.has_cause(self, reason: Stop, readings: [Reading], now: MonotonicTime) -> Bool {
  if @stop_reason is some(earlier) { return reason == earlier }
  if reason == :time_went_back { return @last_step is some(last) and now < last.time }
  rules.is_true(
    reason, @tracks, readings, now, @settings.max_mismatch, @settings.stale_after, @leader.way,
  )
}
