// Works out how hard to drive one mover. Everything here is in the mover's own units, and is
// positive going forward.

import ./aim { Aim }
import ./hold { Hold }
import ./model { Model }
import ./nudge { Nudge }
import ./rules
import ./setup { Kind }
import ./swing { Swing }
import ./throttle { Throttle }
import ./tick { Tick, longest_delay }

pub type Drive = F64 where -1.0 <= it <= 1.0

// The most that a mover gets either way, unless its target is that way. Full drive holds the
// leader, so if a mover that was on its target could have it, each would wait for the other
// forever. It's also the most that a motor gets while the group is in place.
const almost_full = 0.99

// A motor that lagged before a turn is ahead after it. What it's drawn back toward may be the very
// obstacle that it should leave, so its drive isn't built up while the leader is catching up.
type HeadStart =
  | gone
  | kept
  | given_up  // The leader went no further, so it has to get back to its target after all.

pub type Servo {
  pub readonly drive: Drive = 0.0,
  pub readonly model: Model,

  // The load that the user gave, which is taken to hold a motor in place.
  given_load: F64,

  // Whether it was within a unit of its target in the last step.
  is_by_target: Bool = false,

  // Whether it's a job that wanted more drive in the last step than was safe.
  is_throttled: Bool = false,

  swing: Swing,
  throttle: Throttle,
  nudge: Nudge,
  pub readonly hold: Hold,
  head_start: HeadStart = :gone,

  // The error with which it was last eased off. It's left to rest there while it's held.
  accepted_error: F64 = 0.0,

  pub readonly kind: Kind,
}

// `leeway` is how far the mover can go by itself before the mismatch passes the limit.
pub fn Servo.new(strength: F64, load: F64, kind: Kind, leeway: F64, tolerance: F64) -> Servo {
  Servo {
    model: Model.new(strength, load),
    given_load: load,
    swing: Swing.new(tolerance),
    throttle: Throttle.new(leeway, strength),
    nudge: Nudge.new(leeway, tolerance),
    hold: Hold.new(),
    kind,
  }
}

// Learns from how far the mover went under the last drive.
pub fn Servo.observe(edit self, moved: F64, group_tick: Tick) {
  claim @kind == old @kind and (moved != 0.0 or identical(@hold, old @hold))

  tick = group_tick.for_mover(@model.strength)
  may_build_up = @head_start != :kept and not @is_throttled
  if moved != 0.0 or may_build_up { @model.learn_load(moved, tick) }
  if moved != 0.0 {
    @nudge.observe(moved)
    @model.load += @hold.observe(moved, drive_per_unit: 1.0 / (@model.strength * tick.response))
  }

  if @kind == :job {
    @throttle.observe(moved, @drive - max(@given_load, 0.0), @model.strength, tick)
  } else if @swing.observe(moved, @drive - @model.usual_load(), @model.strength, tick)
      is some(shown) {
    @model.learn_from_swing(shown)
  }

  @model.learn_strength(@drive, moved, tick)
}

pub fn Servo.steer(edit self, aim: Aim, group_tick: Tick) {
  claim @kind == old @kind and identical(@hold, old @hold) and @may_have(@drive, aim)

  tick = group_tick.for_mover(@model.strength)
  if aim.lag >= 0 { @head_start = :gone }
  if aim.is_led_home and @head_start == :kept { @head_start = :given_up }

  @is_by_target = -1 <= aim.lag <= 1
  @model.planned_speed = aim.speed
  speed = aim.speed + tick.correction(aim.error)
  wanted = @model.drive_for(speed)
  ceiling = @ceiling(aim, tick)
  @is_throttled = wanted > ceiling
  @model.plain_drive = @limit(min(wanted, ceiling), aim)

  // A mover whose drive is being limited isn't stuck, and a nudge would only build up unseen.
  if aim.is_at_goal or @model.plain_drive != wanted or @head_start == :kept {
    @nudge.reset()
  } else if aim.is_led_home and aim.are_all_near and @kind == :motor {
    @nudge.wait(tick)
  } else {
    @nudge.grow(speed, @model.strength, tick)
  }

  @drive = @limit(min(wanted + @nudge.drive, ceiling), aim)
}

// A motor has none, since it may take full drive to get through a jam, and it can be driven back.
fn Servo.ceiling(self, aim: Aim, tick: Tick) -> F64 {
  if @kind == :motor { return F64.infinity() }
  max(@given_load, 0.0) + @throttle.ceiling(aim.speed, aim.age, tick)
}

// Replaces the drive from `steer`, for a motor whose group is in place. It's only corrected when
// the group comes into place, and when its reading changes. In between, it can only be eased off.
pub fn Servo.hold_still(edit self, aim: Aim, group_tick: Tick) {
  proved require @kind == :motor

  claim @kind == old @kind and @is_held_after(old self) and @may_have(@drive, aim)

  if @hold.drive is some(held) {
    eased = if aim.lag == 0 { held } else { @hold.ease(held, @model.usual_load(), group_tick) }
    @drive = @limit(eased, Aim { ..aim, lag: 0, allowance: 1.0 })
    if eased != held {
      @nudge.ease(@drive - held)
      @model.load = @drive - @nudge.drive
      @accepted_error = aim.error
    }
  } else {
    speed = group_tick.for_mover(@model.strength).correction(aim.error - @accepted_error)
    @drive = @limit(@model.drive_for(speed) + @nudge.drive, Aim { ..aim, lag: 0 })
  }

  @hold.keep(@drive)

  // If the correction were learned as load, a blocked motor's drive would rise whenever its reading
  // jittered.
  @model.plain_drive = @model.load
}

// Replaces the drive from `steer` or `hold_still` with the one that the ramp allows.
pub fn Servo.ramp_to(edit self, drive: Drive, ramp: Duration, group_tick: Tick) {
  claim @kind == old @kind
    and identical(@hold, old @hold)
    and identical(@model.usual_load(), (old self).model.usual_load())
  claim identical(@drive, drive)

  shortfall = @drive - drive
  @drive = drive
  if shortfall == 0.0 or @hold.drive is not none { return }

  // Drive that it didn't get mustn't be learned as load, or a long ramp would set it swinging. But
  // a motor that chatters on the edge of a coarse unit only settles by learning from each kick, so
  // by its target, what the ramp would soon make up counts as given.
  delay = if @is_by_target {
    longest_delay * group_tick.for_mover(@model.strength).response
  } else {
    0.0
  }

  soon = delay / ramp.float_seconds()
  @model.plain_drive -= shortfall - shortfall.clamp(-soon, soon)
}

// Call this when the group is no longer in place.
pub fn Servo.release(edit self) {
  @hold.release()
  @accepted_error = 0.0
}

// Call this when the destination changes. What it took to stay at one says little of another.
pub fn Servo.redirect(edit self) {
  if @hold.drive is not none { @nudge.reset() }
  @forget_hold()
  if @head_start == :given_up {
    @head_start = :kept
    @model.load = @model.usual_load()
  }
}

fn Servo.forget_hold(edit self) {
  @hold = Hold.new()
  @accepted_error = 0.0
}

fn Servo.limit(self, wanted: F64, aim: Aim) -> Drive {
  claim @may_have(result, aim)
  claim if aim.allowance == 1.0 {
    result == 0.0 or 0.0 < result <= wanted or wanted <= result < 0.0
  }

  if @kind == :job and aim.is_done { return 0.0 }
  least = if @kind == :job { 0.0 } else if aim.lag < 0 { -1.0 } else { -almost_full }
  most = if aim.is_near_limit { 0.0 } else if aim.lag > 0 { 1.0 } else { almost_full }
  var drive = wanted.clamp(least, most)

  // If it faded to 0, a heavy column would drop, and a strong one could fall past the limit.
  holding = if @kind == :job { 0.0 } else { max(@given_load, least) }
  if drive > holding and aim.allowance < 1.0 {
    drive = (drive - (drive - holding) * (1.0 - aim.allowance)).clamp(holding, drive)
  }

  Drive.of(drive) else panic("the ranges of the settings keep a drive from being NaN")
}

pub fn Servo.halt(edit self) {
  @drive = 0.0
  @model.halt()
  @swing.restart()
  @nudge.reset()
  @forget_hold()
}

// Makes the other way forward.
pub fn Servo.turn(edit self) {
  @model.turn(@given_load)
  @drive = -@drive
  @given_load = -@given_load
  @swing.turn()
  @nudge.reset()
  @head_start = :kept
}

pub spec fn Servo.is_at_rest(self) -> Bool {
  @drive == 0.0 and @nudge.drive == 0.0 and @model.is_at_rest()
}

// A ramp may keep its drive from the one that it's held with for a while.
pub spec fn Servo.is_held(self, is_ramped: Bool) -> Bool {
  @hold.drive is some(held) and (is_ramped or identical(held, F64(@drive)))
}

// Whether it's held short of full drive, and no harder than before if it hasn't moved since.
pub spec fn Servo.is_held_after(self, before: Servo) -> Bool {
  -1.0 < @drive < 1.0
    and @is_held(is_ramped: false)
    and if before.hold.drive is some(held) { rules.is_no_harder(@drive, held, @model.usual_load()) }
}

// The limits on a drive, which hold whatever has been learned.
pub spec fn Servo.may_have(self, drive: F64, aim: Aim) -> Bool {
  (drive < 1.0 or aim.lag > 0)
    and (drive > -1.0 or aim.lag < 0)
    and (if aim.is_near_limit { drive <= 0.0 })
    and if @kind == :job { drive >= 0.0 and (drive == 0.0 or not aim.is_done) }
}
