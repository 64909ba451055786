// Drives a motor, which can go both ways. It has no ceiling like a job's, since it may take full
// drive to get through a jam. But it can swing, and has to be held once it's in place.

import ./aim { Aim }
import ./drive { Drive, almost_full, is_within_limits, limit_drive }
import ./hold { Hold }
import ./model { Model }
import ./nudge { Nudge }
import ./rules
import ./swing { Swing }
import ./tick { Tick, longest_delay }

// A motor that lagged before a turn is ahead after it. What it's drawn back toward may be the very
// obstacle that it should leave, so its drive isn't built up while the leader is catching up.
type HeadStart =
  | gone
  | kept
  | given_up  // The leader went no further, so it has to get back to its target after all.

pub type Motor {
  pub readonly drive: Drive = 0.0,
  pub readonly model: Model,
  nudge: Nudge,

  // The load that the user gave, which is taken to hold it in place.
  given_load: F64,

  swing: Swing,
  pub readonly hold: Hold,

  // The error with which it was last eased off. It's left to rest there while it's held.
  accepted_error: F64 = 0.0,

  head_start: HeadStart = :gone,

  // Whether it was within a unit of its target in the last step.
  is_by_target: Bool = false,
}

pub fn Motor.new(strength: F64, load: F64, leeway: F64, tolerance: F64) -> Motor {
  Motor {
    model: Model.new(strength, load),
    nudge: Nudge.new(leeway, tolerance),
    given_load: load,
    swing: Swing.new(tolerance),
    hold: Hold.new(),
  }
}

pub fn Motor.observe(edit self, moved: F64, group_tick: Tick) {
  claim moved != 0.0 or identical(@hold, old @hold)

  tick = group_tick.for_mover(@model.strength)
  if moved != 0.0 {
    @observe_move(moved, tick)
  } else if @head_start != :kept {
    @model.learn_load(moved, tick)
  }

  @watch_for_swing(moved, tick)
  @model.learn_strength(@drive, moved, tick)
}

// A move may be a stuck motor giving, or a held one slipping.
fn Motor.observe_move(edit self, moved: F64, tick: Tick) {
  @model.learn_load(moved, tick)
  @nudge.observe(moved)
  @model.load += @hold.observe(moved, drive_per_unit: 1.0 / (@model.strength * tick.response))
}

fn Motor.watch_for_swing(edit self, moved: F64, tick: Tick) {
  beyond_load = @drive - @model.usual_load()
  shown = @swing.observe(moved, beyond_load, @model.strength, tick) else return
  @model.learn_from_swing(shown)
}

pub fn Motor.steer(edit self, aim: Aim, group_tick: Tick) {
  claim identical(@hold, old @hold) and is_within_limits(@drive, aim)

  if aim.lag >= 0 { @head_start = :gone }
  if aim.is_led_home and @head_start == :kept { @head_start = :given_up }
  @is_by_target = -1 <= aim.lag <= 1

  tick = group_tick.for_mover(@model.strength)
  speed = aim.speed + tick.correction(aim.error)
  wanted = @model.drive_for(speed)
  @model.planned_speed = aim.speed
  @model.plain_drive = @limit(wanted, aim)

  // A motor whose drive is being limited isn't stuck, and a nudge would only build up unseen.
  if aim.is_at_goal or @model.plain_drive != wanted or @head_start == :kept {
    @nudge.reset()
  } else if aim.is_led_home and aim.are_all_near {
    @nudge.wait(tick)
  } else {
    @nudge.grow(speed, @model.strength, tick)
  }

  @drive = @limit(wanted + @nudge.drive, aim)
}

// Replaces the drive from `steer`, for a motor whose group is in place. It's only corrected when
// the group comes into place, and when its reading changes. In between, it can only be eased off.
pub fn Motor.hold_still(edit self, aim: Aim, group_tick: Tick) {
  claim @is_held_after(old self) and is_within_limits(@drive, aim)

  if @hold.drive is some(held) {
    eased = if aim.lag == 0 { held } else { @hold.ease(held, @model.usual_load(), group_tick) }
    @drive = @limit(eased, Aim { ..aim, lag: 0, allowance: 1.0 })
    if eased != held {
      @nudge.ease(@drive - held)
      @model.load = @drive - @nudge.drive
      @accepted_error = aim.error
    }
  } else {
    speed = group_tick.for_mover(@model.strength).correction(aim.error - @accepted_error)
    @drive = @limit(@model.drive_for(speed) + @nudge.drive, Aim { ..aim, lag: 0 })
  }

  @hold.keep(@drive)

  // If the correction were learned as load, a blocked motor's drive would rise whenever its reading
  // jittered.
  @model.plain_drive = @model.load
}

// Replaces the drive from `steer` or `hold_still` with the one that the ramp allows.
pub fn Motor.ramp_to(edit self, drive: Drive, ramp: Duration, group_tick: Tick) {
  claim identical(@hold, old @hold) and identical(@model.fit, old @model.fit)
  claim identical(@drive, drive)

  shortfall = @drive - drive
  @drive = drive
  if shortfall == 0.0 or @hold.drive is not none { return }

  // Drive that it didn't get mustn't be learned as load, or a long ramp would set it swinging. But
  // a motor that chatters on the edge of a coarse unit only settles by learning from each kick, so
  // by its target, what the ramp would soon make up counts as given.
  response = group_tick.for_mover(@model.strength).response
  soon = if @is_by_target { longest_delay * response / ramp.float_seconds() } else { 0.0 }
  @model.plain_drive -= shortfall - shortfall.clamp(-soon, soon)
}

// Call this when the group is no longer in place.
pub fn Motor.release(edit self) {
  @hold.release()
  @accepted_error = 0.0
}

// Call this when the destination changes. What it took to stay at one says little of another.
pub fn Motor.redirect(edit self) {
  if @hold.drive is not none { @nudge.reset() }
  @forget_hold()
  if @head_start == :given_up {
    @head_start = :kept
    @model.load = @model.usual_load()
  }
}

fn Motor.forget_hold(edit self) {
  @hold = Hold.new()
  @accepted_error = 0.0
}

fn Motor.limit(self, wanted: F64, aim: Aim) -> Drive {
  claim is_within_limits(result, aim)
  claim if aim.allowance == 1.0 {
    result == 0.0 or 0.0 < result <= wanted or wanted <= result < 0.0
  }

  least = if aim.lag < 0 { -1.0 } else { -almost_full }

  // If its drive faded to 0, a heavy column would drop, and a strong one could fall past the limit.
  holding = max(@given_load, least)
  limit_drive(wanted, least, holding, aim)
}

pub fn Motor.halt(edit self) {
  @drive = 0.0
  @model.halt()
  @swing.restart()
  @nudge.reset()
  @forget_hold()
}

// Makes the other way forward.
pub fn Motor.turn(edit self) {
  claim identical(F64(@drive), -(old @drive))

  @model.turn(@given_load)
  @drive = -@drive
  @given_load = -@given_load
  @swing.turn()
  @nudge.reset()
  @head_start = :kept
}

pub spec fn Motor.is_at_rest(self) -> Bool {
  @drive == 0.0 and @nudge.drive == 0.0 and @model.is_at_rest()
}

// A ramp may keep its drive from the one that it's held with for a while.
pub spec fn Motor.is_held(self, is_ramped: Bool) -> Bool {
  @hold.drive is some(held) and (is_ramped or identical(held, F64(@drive)))
}

// Whether it's held short of full drive, and no harder than before if it hasn't moved since.
pub spec fn Motor.is_held_after(self, before: Motor) -> Bool {
  -1.0 < @drive < 1.0
    and @is_held(is_ramped: false)
    and if before.hold.drive is some(held) { rules.is_no_harder(@drive, held, @model.usual_load()) }
}
