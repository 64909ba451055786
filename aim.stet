// Works out what the group wants of each mover, by correcting it against both the leader and the
// others. How much drive that takes is for its servo to say.

import ./leader { Leader, leash }
import ./rules
import ./safety { Reading, Spread }
import ./track { Track }

// What the group wants of a mover in this step.
pub data Aim {
  // Its share of the leader's pace.
  speed: F64,

  // The distance that it should make up, on the leader and on the others together.
  error: F64,

  // How old its reading is, in seconds.
  age: F64 = 0.0,

  // How far it's short of its target.
  lag: i128,

  // Whether it's where it should be for now. That's on its target, unless the leader is far away.
  is_at_goal: Bool = false,

  // Whether it has reached its target for the destination.
  is_done: Bool,

  // The part that it may keep, from 0 to 1, of any drive beyond what holds it in place.
  allowance: F64,

  // Whether it's so far ahead that it mustn't have any forward drive.
  is_near_limit: Bool = false,

  // Whether the leader is at the destination.
  is_led_home: Bool = false,

  // Whether every mover is within the tolerance of its target for the destination.
  are_all_near: Bool = false,

  // Whether the slowest mover is a motor that's being held, and so will go no further.
  is_rear_held: Bool = false,
}

// What all of the movers are aimed by in one step.
pub data Guide {
  leader: Leader,
  destination: Int,
  pace: F64,
  max_mismatch: Int,
  now: MonotonicTime,
  spread: Spread?,

  // Whether the mover in front is a job that may be left beyond the destination.
  may_front_overrun: Bool = false,

  are_all_near: Bool = false,
  is_rear_held: Bool = false,
}

pub fn Guide.aim(self, track: Track, reading: Reading) -> Aim {
  proved require @leader.place <= track.span and 0 <= @destination <= track.span
  proved require @max_mismatch >= 1
  proved require if @spread is some(widest) { widest.holds(track, reading.position, @leader.way) }

  claim result.lag == rules.lag(track, reading.position, track.target(@leader.place), @leader.way)
  claim if @leader.way == :out {
    result.is_done == rules.has_reached(track, reading.position, @destination)
  }

  claim result.is_near_limit
    or safety.is_clear(track, reading.position, @spread, @max_mismatch, @leader.way)

  way = @leader.way
  speed = @pace * track.share()
  lag = track.distance(reading.position, track.target(@leader.place), way)
  age = (@now - reading.taken).float_seconds()
  unseen = speed * age
  var aim = Aim {
    speed,
    error: F64(lag) - unseen,
    age,
    lag,
    is_at_goal: lag == 0,
    is_done: track.distance(reading.position, track.target(@destination), way) <= 0,
    allowance: 1.0,
    is_led_home: @leader.place == @destination,
    are_all_near: @are_all_near,
    is_rear_held: @is_rear_held,
  }

  if @spread is some(widest) and track.stretch_along(reading.position, way) is some(stretch) {
    front = @front_to_follow(widest)
    goal = @goal(Spread { ..widest, front })
    if goal != @leader.progress() {
      gap = stretch.distance_to(goal)
      aim.error = track.units_to_close(gap) - unseen
      aim.is_at_goal = gap == 0
    }

    // It's drawn to the middle of the two extremes, and not to a mean, since the limit is on those.
    behind_front = F64(stretch.distance_to(front))
    ahead_of_rear = -stretch.distance_to(widest.rear)
    aim.error += (behind_front - F64(ahead_of_rear)) / 2.0 * track.share()

    // A mover may be just short of its next unit, and one unit of a short travel can pass the
    // limit. So this lead is from the end of its stretch.
    lead = stretch.last - widest.rear
    if lead > @max_mismatch / 2 {
      aim.allowance = allowance(F64(lead) / F64(@max_mismatch))
      aim.is_near_limit = 10 * ahead_of_rear >= 9 * i128(@max_mismatch)
    }
  }

  aim
}

// A job can't come back, so one that has overrun the destination mustn't draw the others past it.
// But if it's more than the limit past, leaving it there would only lead them into a stop.
fn Guide.front_to_follow(self, spread: Spread) -> i128 {
  has_overrun = @destination < spread.front <= i128(@destination) + @max_mismatch
  if has_overrun and @may_front_overrun { @destination } else { spread.front }
}

// The place that the movers are drawn to. It's the leader's, unless they've all been moved far from
// it, as they can be in a stop. Then it's a place on the way, a leash from the furthest of them. A
// harder pull would give them all full drive, and the strongest would leave the others behind.
fn Guide.goal(self, spread: Spread) -> i128 {
  proved require @max_mismatch >= 1 and spread.front <= spread.rear + Int.max_value()

  reach = leash(@max_mismatch)
  least = spread.rear - max(reach - spread.mismatch(), 0)
  @leader.progress().clamp(least, spread.rear + reach)
}

// A mover's drive fades to what holds it, as its lead on the slowest goes from half of the limit to
// nine tenths. Unlike the corrections, this doesn't depend on having learned the mover well.
fn allowance(lead: F64) -> F64 { ((0.9 - lead) / 0.4).clamp(0.0, 1.0) }
