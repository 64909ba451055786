// Simulated machines for a Group to drive. They have the friction, inertia and late readings that
// the control's own picture of a mover leaves out.

import lockstep { Group, Mover, Reading, Settings, Step }
import random

pub data Motor {
  travel: Int,
  strength: F64,

  // The drive that it takes to hold the weight up. It pulls toward lower positions.
  weight: F64 = 0.0,

  friction: F64 = 0.0,
  inertia: Duration = 20ms,

  // How much the speed varies at random from step to step, as a fraction.
  noise: F64 = 0.0,

  is_jammed: Bool = false,

  // A position that it can't pass in its direction of travel, which is up if it has none.
  end_stop: F64? = none,

  // A copy job can neither go back nor run off the end of its file.
  is_copy_job: Bool = false,

  position: F64 = 0.5,
  speed: F64 = 0.0,
  sensor: Sensor = Sensor {},
}

pub data Sensor {
  // It measures once in so many steps, and repeats its last reading in between.
  interval: Int = 1,

  // How many steps a reading takes to be delivered.
  delay: Int = 0,

  // The one that was last delivered, and then those that are on their way.
  readings: Deque<Reading> = Deque(),
}

fn Sensor.deliver(edit self, measured: Reading, step_count: Int) -> Reading {
  is_new = step_count % @interval == 0
  @readings.push_back(if is_new { measured } else { @readings.last() else measured })
  if @readings.size > @delay + 1 { _ = @readings.pop_front() }
  @readings[0]
}

fn Motor.run(edit self, drive: F64, period: Duration, luck: F64) {
  force = drive - @weight
  free_speed = @strength * max(force.abs() - @friction, 0.0).copysign(force) * (1.0 + @noise * luck)
  @speed += (free_speed - @speed) * period.float_seconds() / (period + @inertia).float_seconds()
  if @is_jammed { @speed = 0.0 }
  if @is_copy_job {
    to_end = (F64(@travel) - @position) / period.float_seconds()
    @speed = @speed.clamp(min(to_end, 0.0), max(to_end, 0.0))
  }

  @position += @speed * period.float_seconds()
  if @end_stop is some(end_stop) and (@position > end_stop) == (@travel >= 0) {
    @position = end_stop
    @speed = 0.0
  }
}

fn whole_units(position: F64) -> Int { position.floor().to_int() else panic("the motor ran away") }

pub fn Motor.reading(self) -> Int { whole_units(@position) }

pub fn Motor.mover(self) -> Mover {
  Mover { travel: @travel, kind: if @is_copy_job { :job } else { :motor } }
}

pub data Rig {
  group: Group,
  settings: Settings,
  motors: List<Motor>,
  period: Duration,
  time: Duration = 0s,
  rng: random.Rng,

  // The largest difference in progress so far, from the motors' true positions.
  worst_mismatch: F64 = 0.0,
}

// The group is told each motor's travel and kind, and is given no guesses.
pub fn Rig.new(motors: [Motor], settings: Settings, period: Duration = 10ms) -> Rig {
  Rig.with_movers(motors, motors.map(motor => motor.mover()), settings, period)
}

// The group is also given each motor's weight as its load.
pub fn Rig.with_loads(motors: [Motor], settings: Settings) -> Rig {
  movers = motors.map(motor => Mover { ..motor.mover(), load: motor.weight })
  Rig.with_movers(motors, movers, settings)
}

// The movers are what the group is told of the motors.
pub fn Rig.with_movers(
  motors: [Motor],
  movers: [Mover],
  settings: Settings,
  period: Duration = 10ms,
) -> Rig {
  Rig { group: Group.new(movers, settings), settings, motors, period, rng: random.new(1) }
}

// Takes one step. The sensors measure half a period before it.
pub fn Rig.tick(edit self) -> Step {
  now = MonotonicTime.distant_past() + 1h + @time
  var readings = List<Reading>()
  for edit motor in @motors {
    position = whole_units(motor.position - motor.speed * (@period / 2).float_seconds())
    measured = Reading { position, taken: now - @period / 2 }
    readings.push(motor.sensor.deliver(measured, @time.micros() / @period.micros()))
  }

  step = @group.step(readings, now)
  for index, edit motor in @motors {
    motor.run(step.commands[index].drive, @period, 2.0 * @rng.float() - 1.0)
  }

  @time += @period
  @worst_mismatch = max(@worst_mismatch, @mismatch())
  step
}

fn Rig.mismatch(self) -> F64 {
  progress = @motors
    .filter(motor => motor.travel != 0)
    .map(motor => { motor.position / F64(motor.travel) * F64(@group.span) })

  (progress.max() else 0.0) - (progress.min() else 0.0)
}

// Returns the last step. It ends early if the group arrives or stops.
pub fn Rig.run_for(edit self, duration: Duration) -> Step {
  end = @time + duration
  loop {
    step = @tick()
    if @time >= end or step.status != :moving { return step }
  }
}

// Returns the last step. It goes on whatever the status is.
pub fn Rig.hold_for(edit self, duration: Duration) -> Step {
  end = @time + duration
  loop {
    step = @tick()
    if @time >= end { return step }
  }
}

// Stops the group and resumes it, with the brakes on for long enough that the sensors catch up.
pub fn Rig.stop_and_resume(edit self) {
  @group.stop()
  for edit motor in @motors { motor.is_jammed = true }
  for _ in 0..10 { _ = @tick() }
  for edit motor in @motors { motor.is_jammed = false }
  @group.resume()
}
