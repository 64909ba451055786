// Two simple movers that are sent up and down. In every step of 10 ms, each moves by its rate times
// the drive beyond its weight.

import lockstep { Group, Kind, Mover, Reading, Settings, Step }
import ./steps { targets }

pub const usual = Settings { max_mismatch: 50, top_pace: 380.0 }

pub data Desk {
  group: Group,
  positions: List<F64>,
  weight: F64 = 0.0,

  // Mover 0 can't pass these.
  floor: F64 = -F64.infinity(),
  ceiling: F64 = F64.infinity(),

  // The time of the next step.
  time: Duration = 0s,
}

pub fn Desk.new(kinds: [Kind] = [:motor, :motor], beginning: Int = 0, ramp: Duration = 0s) -> Desk {
  movers = kinds.map(kind => Mover { travel: 1000, kind })
  group = Group.new(movers, Settings { ..usual, beginning, ramp })
  Desk { group, positions: [F64(beginning), F64(beginning)] }
}

pub fn Desk.readings(self) -> List<Int> { @positions.map(at => at.round().to_int_clamped()) }

// Takes a step that may be a stop.
pub fn Desk.try_tick(edit self) -> Step {
  now = MonotonicTime.distant_past() + @time
  step = @group.step(@readings().map(position => Reading { position, taken: now }), now)
  for index, rate in [8.0, 9.0] {
    @positions[index] += rate * (step.commands[index].drive - @weight)
  }

  @positions[0] = @positions[0].clamp(@floor, @ceiling)
  @time += 10ms
  step
}

pub fn Desk.tick(edit self) -> Step {
  step = @try_tick()
  if step.status is :stopped(reason) { panic("it stopped at {@time}, because {reason}") }
  step
}

// Returns the step at this time.
pub fn Desk.run_to(edit self, time: Duration) -> Step {
  while @time < time { _ = @tick() }
  @tick()
}

// Returns the steps up to the first that has arrived, and checks that one's leader and readings.
pub fn Desk.arrive(edit self, time_allowed: Duration) -> List<Step> {
  deadline = @time + time_allowed
  var steps = List<Step>()
  while @time <= deadline {
    readings = @readings()
    step = @tick()
    steps.push(step)
    if step.status == :arrived {
      expect step.leader == @group.destination and targets(step) == readings
      return steps
    }
  }

  panic("it didn't arrive in {time_allowed}")
}

pub type Place = Int where 0 <= it <= 1000
pub type Shove = Int where -60 <= it <= 60
pub type Press = send(Place) | pause | stop | resume | block | free | shove(Shove)

pub fn Desk.press(edit self, press: Press) {
  match press {
    :send(place) => @group.send(place)
    :pause => @group.pause()
    :stop => @group.stop()
    :resume => @group.resume()
    :block => (@floor, @ceiling) = (@positions[0], @positions[0])
    :free => (@floor, @ceiling) = (-F64.infinity(), F64.infinity())
    :shove(distance) => @positions[1] += F64(distance)
  }
}
