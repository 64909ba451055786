// What a step asks about its movers: which of them strain, which are out of place, and which one
// is holding the group back.

part of lockstep

// The mover to name when the group isn't in place. A jam draws the others off their targets too, so
// it's the drive that tells which is at fault.
fn Group.find_holding_back(self, survey: Survey, headway: Headway) -> Size? {
  proved require @is_surveyed(survey)

  claim if any mover in 0..@tracks.size { @has_full_drive(mover) } {
    result is some(named) and @has_full_drive(named)
  }

  claim if @leader.place == @destination and not survey.are_all_near {
    result is some(named)
      and (@has_full_drive(named) or @is_furthest_out(named, survey.readings, @tracks.size))
  }

  if @find_straining() is some(mover) { return mover }
  if @is_led_home() { @find_furthest_out(survey.readings) } else { headway.held_back_by }
}

fn Group.is_led_home(self) -> Bool { @leader.place == @destination }

// A mover is straining if it has full forward drive. One that has no travel lags whichever way it's
// off its place, so either way counts for that.
fn Group.find_straining(self) -> Size? {
  claim if result is some(mover) {
    @has_full_drive(mover)
  } else {
    every mover in 0..@tracks.size { not @has_full_drive(mover) }
  }

  for mover, track in @tracks {
    drive = @servos[mover].drive()
    if drive >= 1.0 or (track.travel == 0 and drive <= -1.0) { return mover }
  }

  none
}

// Whether a motor has full drive either way. One that's held only can if the ramp keeps it there.
fn Group.has_saturated_motor(self) -> Bool {
  claim result == any mover in 0..@tracks.size {
    @servos[mover].kind() == :motor and not (-1.0 < @last_drive(mover) < 1.0)
  }

  @servos.any(servo => servo is :motor(motor) and motor.drive.abs() >= 1.0)
}

// Whether a mover is within the tolerance of its target for the destination, or counts as that.
fn Group.is_near(self, mover: Size, position: Int) -> Bool {
  proved require mover < @tracks.size

  claim result == @is_there(mover, position)

  track = @tracks[mover]
  lag = track.distance(position, track.target(@destination), @leader.way)
  lag.abs() <= @settings.tolerance or (lag < 0 and @may_overrun(mover))
}

// A job can't come back, so short of the span it's left wherever it has overrun to.
fn Group.may_overrun(self, mover: Size) -> Bool {
  proved require mover < @servos.size

  @destination < @span and @servos[mover].kind() == :job
}

fn Group.are_all_near(self, readings: [Reading]) -> Bool {
  proved require readings.size == @tracks.size

  claim result == every mover in 0..@tracks.size { @is_there(mover, readings[mover].position) }

  for mover, reading in readings {
    if not @is_near(mover, reading.position) { return false }
  }

  true
}

// Of the movers that are outside the tolerance, returns the one that's furthest from its target.
fn Group.find_furthest_out(self, readings: [Reading]) -> Size? {
  proved require readings.size == @tracks.size

  claim if result is some(mover) {
    @is_furthest_out(mover, readings, @tracks.size)
  } else {
    every mover in 0..@tracks.size { @is_there(mover, readings[mover].position) }
  }

  var furthest: Size? = none, widest = Gap { units: 0, out_of: 1 }
  for mover, track in @tracks {
    invariant if furthest is some(named) {
      @is_furthest_out(named, readings, mover)
        and widest == @tracks[named].gap(readings[named].position, @destination)
    } else {
      widest.units == 0 and every done in 0..mover { @is_there(done, readings[done].position) }
    }

    position = readings[mover].position
    if @is_near(mover, position) { continue }

    gap = track.gap(position, @destination)
    proof @compare_gaps(mover, furthest else mover, readings)
    if gap.is_wider_than(widest) { (furthest, widest) = (mover, gap) }
  }

  furthest
}
