// What two simple motors do once they've arrived.

import lockstep { Group, Mover, Reading, Settings, Step }

// Each motor moves by its rate times the drive beyond its weight, in every step of 10 ms.
data Desk {
  group: Group,
  travel: Int,

  // How much of its travel motor 0 can cover.
  reach: F64,

  weight: F64 = 0.0,
  positions: List<F64> = [0.0, 0.0],
  now: MonotonicTime = MonotonicTime.distant_past(),
}

fn Desk.new(travel: Int, tolerance: Int, reach: F64 = F64.infinity()) -> Desk {
  settings = Settings { max_mismatch: 50, top_pace: 380.0, tolerance }
  Desk { group: Group.new([Mover { travel }, Mover { travel }], settings), travel, reach }
}

fn Desk.tick(edit self) -> Step {
  readings = @positions.map(at => Reading { position: at.round().to_int_clamped(), taken: @now })
  step = @group.step(readings, @now)
  for index, rate in [8.0, 9.0] {
    @positions[index] += rate * (step.commands[index].drive - @weight)
  }

  @positions[0] = if @travel > 0 { min(@positions[0], @reach) } else { max(@positions[0], -@reach) }
  @now += 10ms
  step
}

// Returns the first step that has arrived.
fn Desk.arrive(edit self) -> Step {
  for _ in 0..1000 {
    step = @tick()
    if step.status == :arrived { return step }
  }

  panic("it didn't arrive in 10 s")
}

const steps_in_a_minute = 6000

test "a motor that meets its end stop within the tolerance isn't pushed against it" {
  var desk = Desk.new(each(1000, -1000), tolerance: 5, reach: 997.0)
  _ = desk.arrive()
  for _ in 0..steps_in_a_minute {
    step = desk.tick()
    expect step.status == :arrived and step.commands.all(command => command.drive.abs() < 0.3)
  }
}

test "a motor that's already straining when the group arrives is eased off" {
  var desk = Desk.new(1000, tolerance: 20, reach: 985.0)
  expect desk.arrive().commands[0].drive.is_near(0.7, 0.05)
  for count in 1..=steps_in_a_minute {
    step = desk.tick()
    expect step.status == :arrived and step.commands.all(command => command.drive.abs() < 1.0)
    if count >= 500 {
      expect step.commands[0].drive.is_near(desk.group.learned()[0].load, 0.1)
    }
  }
}

test "a motor that's blocked outside the tolerance is a jam" {
  var desk = Desk.new(1000, tolerance: 5, reach: 994.0)
  for _ in 0..steps_in_a_minute { _ = desk.tick() }
  step = desk.tick()
  expect step.status == :moving and step.commands[0].drive == 1.0 and step.holding_back == 0
}

test "motors that would sink are held up after they arrive" {
  var desk = Desk { ..Desk.new(1000, tolerance: 5), weight: 0.2 }
  _ = desk.arrive()
  for _ in 0..steps_in_a_minute { expect desk.tick().status == :arrived }
}

test "a motor that's both blocked and heavier than it seemed gets back little more than it needs" {
  var desk = Desk.new(1000, tolerance: 20, reach: 985.0)
  _ = desk.arrive()
  desk.weight = 0.3
  expect desk.group.learned()[0].load < 0.2
  for count in 1..=steps_in_a_minute {
    step = desk.tick()
    expect step.status == :arrived
    if count >= 500 {
      expect desk.weight < step.commands[0].drive < desk.weight + 0.25
    }
  }
}
