// Drives a job, which can't be driven back, and so is never given more than is safe.

import ./aim { Aim }
import ./drive { Drive, is_within_limits, limit_drive }
import ./model { Model }
import ./nudge { Nudge }
import ./throttle { Throttle }
import ./tick { Tick }

pub type Job {
  pub readonly drive: Drive = 0.0,
  pub readonly model: Model,
  nudge: Nudge,

  // The drive that the user says it takes before it does anything.
  given_load: F64,

  throttle: Throttle,

  // Whether it wanted more drive in the last step than was safe.
  is_throttled: Bool = false,
}

pub fn Job.new(strength: F64, load: F64, leeway: F64, tolerance: F64) -> Job {
  Job {
    model: Model.new(strength, load),
    nudge: Nudge.new(leeway, tolerance),
    given_load: max(load, 0.0),
    throttle: Throttle.new(leeway, strength),
  }
}

pub fn Job.observe(edit self, moved: F64, group_tick: Tick) {
  tick = group_tick.for_mover(@model.strength)
  if moved != 0.0 or not @is_throttled { @model.learn_load(moved, tick) }
  if moved != 0.0 { @nudge.observe(moved) }
  @throttle.observe(moved, @drive - @given_load, @model.strength, tick)
  @model.learn_strength(@drive, moved, tick)
}

pub fn Job.steer(edit self, aim: Aim, group_tick: Tick) {
  claim suits_job(@drive, aim)

  // It mustn't wait for a motor that will go no further.
  error = if aim.is_rear_held and aim.error <= 0.0 { F64(aim.lag) } else { aim.error }
  tick = group_tick.for_mover(@model.strength)
  speed = aim.speed + tick.correction(error)
  wanted = @model.drive_for(speed)
  ceiling = @given_load + @throttle.ceiling(aim.speed, aim.age, tick)
  @is_throttled = wanted > ceiling
  @model.planned_speed = aim.speed
  @model.plain_drive = limit(min(wanted, ceiling), aim)

  // A job whose drive is being limited isn't stuck, and a nudge would only build up unseen.
  if aim.is_at_goal or @model.plain_drive != wanted {
    @nudge.reset()
  } else {
    @nudge.grow(speed, @model.strength, tick)
  }

  @drive = limit(min(wanted + @nudge.drive, ceiling), aim)
}

fn limit(wanted: F64, aim: Aim) -> Drive {
  claim suits_job(result, aim)

  if aim.is_done { 0.0 } else { limit_drive(wanted, least: 0.0, holding: 0.0, aim: aim) }
}

pub fn Job.halt(edit self) {
  @drive = 0.0
  @model.halt()
  @nudge.reset()
}

pub spec fn Job.is_at_rest(self) -> Bool {
  @drive == 0.0 and @nudge.drive == 0.0 and @model.is_at_rest()
}

pub spec fn suits_job(drive: F64, aim: Aim) -> Bool {
  is_within_limits(drive, aim) and drive >= 0.0 and (drive == 0.0 or not aim.is_done)
}
