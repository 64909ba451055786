// The timing of one step. The control measures all of its own times in response times, so the same
// tuning suits a motor that's stepped 1,000 times a second and a job that's stepped once.

// The times are in seconds.
pub data Tick {
  elapsed: F64,
  response: F64,

  // Whether it's known about how long a drive will last. It isn't until some time has passed.
  is_timed: Bool,
}

// In response times, the longest that README.md lets a change of drive take to show.
pub const longest_delay = 0.5

// A correction that's meant to be done in fewer steps than this overshoots.
const least_steps_per_response = 4.0

// A drive lasts until the next step. If this step is early, or the first after a stop, then the
// last interval between steps is a better guide to that than the time that has elapsed.
pub fn Tick.new(elapsed: Duration, response: Duration, last_interval: Duration = 0s) -> Tick {
  period = max(elapsed, last_interval).float_seconds()
  Tick {
    elapsed: elapsed.float_seconds(),
    response: max(response.float_seconds(), least_steps_per_response * period),
    is_timed: period > 0.0,
  }
}

// The speed that makes up a distance. With no idea of how long it will last, any could overshoot.
pub fn Tick.correction(self, distance: F64) -> F64 {
  if @is_timed { distance / @response } else { 0.0 }
}

// The same step for a mover that has this strength. A change of drive can't show in its readings
// before it has covered a unit, so a quicker correction would make it chatter on a unit's edge.
pub fn Tick.for_mover(self, strength: F64) -> Tick {
  Tick { ..self, response: max(@response, 1.0 / strength) }
}

// Updates a moving average that looks back over so many response times. It takes the total for
// this step, such as a distance for an average speed, so that a step may last no time at all.
pub fn Tick.average(self, average: F64, total: F64, responses: F64) -> F64 {
  average + (total - average * @elapsed) / (@elapsed + responses * @response)
}

// How far apart the steps have been. Steps that are at the same time don't count.
pub type Cadence {
  pub readonly last_interval: Duration = 0s,

  // The shorter of the last two. A pause goes by this, or after one late step it could let the
  // leader go all the way to its old destination.
  pub readonly usual_interval: Duration = 0s,
}

pub fn Cadence.new() -> Cadence { Cadence {} }

// Times a step that comes so long after the last.
pub fn Cadence.next_tick(edit self, elapsed: Duration, response: Duration) -> Tick {
  tick = Tick.new(elapsed, response, @last_interval)
  if elapsed > 0s {
    @usual_interval = min(elapsed, @last_interval)
    @last_interval = elapsed
  }

  tick
}
