// Hazards that README.md warns of. None of this is wanted, but if it changes, so must the warning.

import lockstep { Group, Mover, Settings, Status, Step }
import ./support/bench { Bench, Body }
import ./support/desk { column, new_desk, usual }
import ./support/steps { drives, step_at }

test "a sensor that sticks passes for a jam, and its motor runs away at full drive" {
  var desk = new_desk()
  _ = desk.run_to(1490ms)
  expect desk.positions()[0] == 378
  desk.bodies[0].stuck_reading = 378
  _ = desk.run_to(3990ms)
  while desk.time <= 10s {
    step = desk.tick()
    expect step.status == :moving and step.holding_back == 0 and drives(step)[0] == 1.0
  }

  expect desk.positions()[0] > 5000
}

test "motors that are all wired backward are never stopped" {
  var desk =
    Bench.new([Body { strength: -800.0 }, Body { strength: -800.0 }], [column, column], usual)
  step = desk.run_to(10s)
  expect step.status == :moving and drives(step) == [1.0, 1.0]
}

// The first two steps of a group whose job has done 19 of its 20 units.
fn one_short(tolerance: Int) -> [Step; 2] {
  settings = Settings { ..usual, max_mismatch: 190, beginning: 1000, tolerance }
  var group = Group.new([column, Mover { travel: 20, kind: :job }], settings)
  first = step_at(edit group, 0s, [1000, 19])
  [first, step_at(edit group, 10ms, [1000, 19])]
}

test "a tolerance lets a job arrive unfinished" {
  tolerant = one_short(tolerance: 3)
  expect tolerant.all(step => step.status == :arrived) and drives(tolerant[1])[1] > 0.0
  expect one_short(tolerance: 0).all(step => step.status == :moving and step.holding_back == 1)
}

// Job 0 is counted in bytes, and job 1 in files, of which it can do four a second.
fn bytes_and_files(guess: F64?) -> Bench {
  Bench.new(
    [Body { strength: 1e8, ceiling: 1e9 }, Body { strength: 4.0, ceiling: 20.0 }],
    [
      Mover { travel: 1_000_000_000, kind: :job },
      Mover { travel: 20, kind: :job, strength: guess },
    ],
    Settings { max_mismatch: 100_000_000, top_pace: 5e7 },
  )
}

test "a job of a few units doesn't get going if its guess is far too high" {
  var unguessed = bytes_and_files(none), guessed = bytes_and_files(4.0)
  for time in [60s, 30m] {
    expect unguessed.run_to(time) is Step { status: :moving, holding_back: some(1), .. }
    expect unguessed.positions()[1] == 0
  }

  _ = guessed.arrive_by(21s)
}

test "with a ramp of 200 ms but not 150, the desk stops when its stronger motor is freed" {
  ramp = each(150ms, 200ms)
  var desk = new_desk(Settings { ..usual, ramp })
  height = 45.0 * F64(each(1..=20))
  desk.bodies[1].ceiling = height
  while desk.bodies[1].position < height { _ = desk.tick() }
  desk.run_for(3s)
  desk.bodies[1].ceiling = F64.infinity()

  var status = Status.moving
  while status == :moving and desk.time < 20s { status = desk.try_tick().status }
  expect if ramp == 200ms { status is :stopped(:mismatch(_)) } else { status == :arrived }
}

test "what's learned from a slow move is far off, though nothing went wrong" {
  bodies = [Body { strength: 100.0 }, Body { strength: 120.0 }]
  var desk = Bench.new(bodies, [column, column], Settings { max_mismatch: 25, top_pace: 50.0 })
  _ = desk.arrive_by(30s)
  learned = desk.group.learned()
  expect learned[0].strength.is_near(519.0, 1.0) and learned[0].load.is_near(0.4, 0.01)
  expect learned[1].strength.is_near(592.0, 1.0) and learned[1].load.is_near(0.32, 0.01)
}
