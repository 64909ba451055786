// Works out how hard to drive one mover, by the rules for its kind. Here and in those, everything
// is in the mover's own units, and is positive going forward.

import ./aim { Aim }
import ./drive { Drive, is_within_limits }
import ./hold { Hold }
import ./job { Job, suits_job }
import ./model { Model }
import ./motor { Motor }
import ./setup { Kind }
import ./tick { Tick }

// Only a motor is ever held, ramped or turned, so those are Motor's methods alone.
pub type Servo = motor(Motor) | job(Job)

// `leeway` is how far the mover can go by itself before the mismatch passes the limit.
pub fn Servo.new(strength: F64, load: F64, kind: Kind, leeway: F64, tolerance: F64) -> Servo {
  match kind {
    :motor => :motor(Motor.new(strength, load, leeway, tolerance))
    :job => :job(Job.new(strength, load, leeway, tolerance))
  }
}

pub fn Servo.kind(self) -> Kind {
  match self {
    :motor(_) => :motor
    :job(_) => :job
  }
}

pub fn Servo.drive(self) -> Drive {
  match self {
    :motor(motor) => motor.drive
    :job(job) => job.drive
  }
}

pub fn Servo.model(self) -> read Model {
  match self {
    :motor(motor) => motor.model
    :job(job) => job.model
  }
}

// Learns from how far the mover went under the last drive.
pub fn Servo.observe(edit self, moved: F64, tick: Tick) {
  claim @kind() == (old self).kind() and (moved != 0.0 or identical(@hold(), (old self).hold()))

  match edit self {
    :motor(motor) => motor.observe(moved, tick)
    :job(job) => job.observe(moved, tick)
  }
}

pub fn Servo.steer(edit self, aim: Aim, tick: Tick) {
  claim @kind() == (old self).kind() and identical(@hold(), (old self).hold())
  claim is_within_limits(@drive(), aim) and if @kind() == :job { suits_job(@drive(), aim) }

  match edit self {
    :motor(motor) => motor.steer(aim, tick)
    :job(job) => job.steer(aim, tick)
  }
}

pub fn Servo.halt(edit self) {
  match edit self {
    :motor(motor) => motor.halt()
    :job(job) => job.halt()
  }
}

pub spec fn Servo.hold(self) -> Hold? {
  :motor(motor) = self else return none
  motor.hold
}

pub spec fn Servo.is_at_rest(self) -> Bool {
  match self {
    :motor(motor) => motor.is_at_rest()
    :job(job) => job.is_at_rest()
  }
}
