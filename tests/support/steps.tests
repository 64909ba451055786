// Taking a step with readings that a test chooses, and looking at what comes back.

import lockstep { Group, Mover, Reading, Settings, Step }

pub const tight = Settings { max_mismatch: 10, top_pace: 100.0 }

pub fn two_movers() -> Group {
  Group.new([Mover { travel: 100 }, Mover { travel: 100 }], tight)
}

// The clock's reading at this time of a test. It may be a little before the test's time 0.
pub fn clock_at(time: Duration) -> MonotonicTime { MonotonicTime.distant_past() + 1h + time }

// Takes a step with fresh readings.
pub fn step_at(edit group: Group, time: Duration, positions: [Int]) -> Step {
  now = clock_at(time)
  group.step(positions.map(position => Reading { position, taken: now }), now)
}

pub fn targets(step: Step) -> List<Int> { step.commands.filter_map(command => command.target) }

pub fn drives(step: Step) -> List<F64> { step.commands.map(command => command.drive) }
