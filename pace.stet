// Plans the shared pace, in units of the longest travel per second.

import ./tick { Tick }

// In response times, how long it takes to reach the top pace from rest.
const rise_time = 10.0

// In response times. Near the destination the pace is the distance that's left over this time,
// which is slow enough for the movers to come in from behind and not overshoot.
const landing = 4.0

// The part of its top speed that the weakest mover is asked for. The rest is for its corrections.
const usable_speed = 0.9

// The part of the top pace, or of a mover's strength if that's less, that's planned however heavy
// its load seems. A mover that's never asked to move could never show that its load has eased.
const crawl = 0.01

// The pace to go at if no mover holds it down. It falls as the destination comes near, to about two
// units in a response time.
pub fn cruise(top_pace: F64, remaining: Int, tick: Tick) -> F64 {
  if remaining == 0 { return 0.0 }
  braking = (2.0 * acceleration(top_pace, tick) * F64(remaining)).sqrt()
  approach = (F64(remaining) / landing + 2.0) / tick.response
  min(top_pace, min(braking, approach))
}

// The least that has to remain for `cruise` to allow this pace. It's no more than the pace covers
// in five response times.
pub fn easing_distance(pace: F64, top_pace: F64, tick: Tick) -> F64 {
  braking = pace * pace / (2.0 * acceleration(top_pace, tick))
  approach = (pace * tick.response - 2.0) * landing

  // A float's rounding mustn't add a unit to a distance that's whole.
  (max(braking, approach) * (1.0 - 1e-12)).ceil()
}

// The pace that a mover can keep up with, given the fastest that it's thought to be able to go,
// with its load and without, and the part of the leash that it has fallen behind by. The second
// half of the leash slows it to 0.
pub fn bearable(top_pace: F64, fastest: F64, unloaded: F64, leash_used: F64) -> F64 {
  by_strength = max(usable_speed * fastest, crawl * min(top_pace, unloaded))
  by_lag = top_pace * max(2.0 * (1.0 - leash_used), 0.0)
  min(by_strength, by_lag)
}

// The pace falls at once, but rises gradually.
pub fn next(pace: F64, wanted: F64, top_pace: F64, tick: Tick) -> F64 {
  min(wanted, pace + acceleration(top_pace, tick) * tick.elapsed)
}

fn acceleration(top_pace: F64, tick: Tick) -> F64 { top_pace / (rise_time * tick.response) }
