// Movers whose true strength, lateness and faults a test chooses. A step is taken every 10 ms, and
// after it each mover goes its strength times its drive. Readings are the positions, rounded.

import lockstep { Group, Mover, Reading, Settings, Step }
import ./steps { clock_at, targets }

pub const period = 10ms

pub data Body {
  strength: F64,

  // The drive that it takes to hold the weight up, and what friction takes off the rest.
  weight: F64 = 0.0,
  friction: F64 = 0.0,

  inertia: Duration = 0s,

  // It can't pass these.
  floor: F64 = -F64.infinity(),
  ceiling: F64 = F64.infinity(),

  // What it reads wherever it is, if its sensor has stuck.
  stuck_reading: Int? = none,

  position: F64 = 0.0,
  speed: F64 = 0.0,
}

fn Body.run(edit self, drive: F64) {
  force = drive - @weight
  free_speed = @strength * max(force.abs() - @friction, 0.0).copysign(force)
  kept = @inertia.float_seconds() / (@inertia + period).float_seconds()
  @speed = free_speed + kept * (@speed - free_speed)
  @position = (@position + @speed * period.float_seconds()).clamp(@floor, @ceiling)
}

fn Body.reading(self) -> Int { @stuck_reading else @position.round().to_int_clamped() }

pub data Bench {
  group: Group,
  movers: List<Mover>,
  settings: Settings,
  bodies: List<Body>,

  // How many steps late the readings are.
  lateness: Int = 0,

  // Every reading is this much too high in one step of so many, beginning with the first.
  flicker: Int = 0,
  flicker_interval: Int = 1,

  // The ones that were last delivered, and then those that are on their way.
  readings: Deque<List<Reading>> = Deque(),

  // The time of the next step.
  time: Duration = 0s,
}

// The movers are what the group is told of the bodies.
pub fn Bench.new(bodies: [Body], movers: [Mover], settings: Settings, lateness: Int = 0) -> Bench {
  Bench { group: Group.new(movers, settings), movers, settings, bodies, lateness }
}

pub fn Bench.positions(self) -> List<Int> {
  @bodies.map(body => body.position.round().to_int_clamped())
}

pub fn Bench.move_to(edit self, positions: [F64]) {
  for index, edit body in @bodies { body.position = positions[index] }
}

pub fn Bench.set_weight(edit self, weight: F64) {
  for edit body in @bodies { body.weight = weight }
}

// Takes a step that may be a stop.
pub fn Bench.try_tick(edit self) -> Step {
  now = clock_at(@time)
  error = if @time.ms() / period.ms() % @flicker_interval == 0 { @flicker } else { 0 }
  @readings.push_back(@bodies.map(body => Reading { position: body.reading() + error, taken: now }))
  if @readings.size > @lateness + 1 { _ = @readings.pop_front() }

  step = @group.step(@readings[0], now)
  for index, edit body in @bodies { body.run(step.commands[index].drive) }
  @time += period
  step
}

// Takes a step, which mustn't be a stop.
pub fn Bench.tick(edit self) -> Step {
  step = @try_tick()
  if step.status is :stopped(reason) { panic("it stopped at {@time - period}, because {reason}") }
  step
}

// Returns the step at this time.
pub fn Bench.run_to(edit self, time: Duration) -> Step {
  while @time < time { _ = @tick() }
  @tick()
}

pub fn Bench.run_for(edit self, duration: Duration) { _ = @run_to(@time + duration) }

// Returns the steps up to the first that has arrived, which has to be by this time, and checks that
// one's leader and readings.
pub fn Bench.arrive_by(edit self, time: Duration) -> List<Step> {
  var steps = List<Step>()
  loop {
    expect @time <= time
    step = @tick()
    steps.push(step)
    if step.status != :arrived { continue }

    expect step.leader == @group.destination and targets(step).size == @bodies.size
    for index, target in targets(step) {
      beyond = @readings[0][index].position - target
      expect beyond.abs() <= @settings.tolerance or @is_allowed_overrun(@movers[index], beyond)
    }

    return steps
  }
}

// A job can't come back, so short of the span it may arrive beyond its target.
fn Bench.is_allowed_overrun(self, mover: Mover, beyond: Int) -> Bool {
  mover.kind == :job and @group.destination < @group.span and beyond.sign() == mover.travel.sign()
}

pub fn Bench.arrive_within(edit self, duration: Duration) -> List<Step> {
  @arrive_by(@time + duration)
}

pub fn Bench.stay_until(edit self, time: Duration) {
  while @time <= time { expect @tick().status == :arrived }
}

// Runs until the group has been `:arrived` for five seconds on end, from no later than this time.
pub fn Bench.rest_by(edit self, time: Duration) {
  var since = @time
  while @time - since < 5s {
    if @tick().status != :arrived { since = @time }
    expect since <= time
  }
}
