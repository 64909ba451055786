// What sending, pausing and stopping do to a Group.

part of lockstep

// How much further the leader has to go to ease in, short of its present destination.
fn Group.easing_distance(self) -> Int {
  claim 0 <= result <= @leader.distance_to(@destination)
  claim if @is_standing() { result == 0 }

  last = @last_step else return 0
  is_moving = not last.has_turned and last.pace > 0.0
  if not (is_moving and @needs_landing) { return 0 }

  tick = Tick.new(@cadence.usual_interval, @settings.response)
  distance = pacing.easing_distance(last.pace, @settings.top_pace, tick)
  distance.to_int_clamped(0, @leader.distance_to(@destination))
}

fn Group.redirect(edit self, destination: Int) {
  proved require 0 <= destination <= @span and if @has_jobs { destination >= @leader.place }

  claim every mover in 0..@tracks.size { @last_drive(mover) == (old self).last_drive(mover) }

  if destination == @destination { return }

  // A pace is still planned for jobs while the leader rests, and it mustn't set off with that.
  if @leader.place == @destination and @last_step?.pace == 0.0 { @planned_pace = 0.0 }
  @is_paused = false
  if edit @last_step is some(last) { last.in_place_since = none }
  for edit servo in @servos {
    if edit servo is :motor(motor) { motor.redirect() }
  }

  if @leader.distance_to(destination) < 0 { @turn() }
  @destination = destination
}

// Halts the leader at once, since something may be trapped, and makes the other way forward.
fn Group.turn(edit self) {
  proved require not @has_jobs and not @was_in_place()

  claim every mover in 0..@tracks.size { @last_drive(mover) == (old self).last_drive(mover) }

  @destination = @leader.place
  @leader.turn()
  @planned_pace = 0.0
  if edit @last_step is some(last) { last.has_turned = true }
  for mover, track in @tracks {
    // The movers before this one have been turned, and the rest are untouched.
    invariant @servos.size == @tracks.size
    invariant every done in 0..mover {
      @tracks[done].orient(@servos[done].drive(), @leader.way) == (old self).last_drive(done)
    }

    invariant every later in mover..@tracks.size {
      identical(@servos[later], (old self).servos[later])
    }

    if track.travel != 0 and edit @servos[mover] is :motor(motor) { motor.turn() }
  }
}

fn Group.come_to_rest(edit self, reason: Stop) {
  claim identical(self, Group {
    ..old self,
    servos: @servos,
    planned_pace: 0.0,
    stop_reason: reason,
    last_step: none,
    is_paused: false,
  })

  claim @has_plan_of(old self) and @is_at_rest()

  for edit servo in @servos { servo.halt() }
  @stop_reason = reason
  @planned_pace = 0.0
  @last_step = none
  @is_paused = false
}
