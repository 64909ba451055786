// The timing of one step. The control measures all of its own times in response times, so the same
// tuning suits a motor that's stepped 1,000 times a second and a job that's stepped once.

// Both are in seconds.
pub data Tick { elapsed: F64, response: F64 }

// A correction that's meant to be done in fewer steps than this overshoots.
const least_steps_per_response = 4.0

pub fn Tick.new(elapsed: Duration, response: Duration) -> Tick {
  seconds = elapsed.float_seconds()
  Tick {
    elapsed: seconds,
    response: max(response.float_seconds(), least_steps_per_response * seconds),
  }
}

// The same step for a mover that has this strength. A change of drive can't show in its readings
// before it has covered a unit, so a quicker correction would make it chatter on a unit's edge.
pub fn Tick.for_mover(self, strength: F64) -> Tick {
  Tick { ..self, response: max(@response, 1.0 / strength) }
}

// Updates a moving average that looks back over so many response times. It takes the total for
// this step, such as a distance for an average speed, so that a step may last no time at all.
pub fn Tick.average(self, average: F64, total: F64, responses: F64) -> F64 {
  average + (total - average * @elapsed) / (@elapsed + responses * @response)
}
