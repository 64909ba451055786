import ./tests/support/steps { clock_at, drives, step_at, targets, tight }

// How a step is timed, among steps that are otherwise a second apart.
type Timing = on_time | repeated | early | resumed

test "a response counts as at least four steps, however one of them is timed" (
  kind: Kind,
  events: List<(Timing, i8)>,
) {
  movers = [Mover { travel: 100_000, kind }, Mover { travel: -50_000, kind }]
  var groups = [100ms, 4s].map(response => {
    Group.new(movers, Settings { max_mismatch: 5000, top_pace: 1000.0, response })
  })

  var time = 0s, aims: List<Int> = [0, 0]
  for index, (timing, offset) in events {
    first_wait = match timing {
      :early if index > 0 => 10ms
      :repeated => 0s
      else => 1s
    }

    for edit group in groups {
      if timing == :resumed { group.stop() }
      group.resume()
    }

    for wait in [first_wait, 1s] {
      time += wait
      positions = [aims[0] + offset, aims[1]]
      step = step_at(edit groups[0], time, positions)
      expect step == step_at(edit groups[1], time, positions)
      aims = targets(step)
    }
  }
}

// The drives in the first step that makes corrections.
fn first_drives(movers: [Mover], positions: [Int]) -> List<F64> {
  var group = Group.new(movers, Settings { ..tight, top_pace: 1.0 })
  _ = step_at(edit group, 0s, positions)
  drives(step_at(edit group, 10ms, positions))
}

test "the first step only holds the movers" {
  var group = Group.new([Mover { travel: 100, load: 0.2 }, Mover { travel: -100 }], tight)
  expect drives(step_at(edit group, 0s, [-2, -1])) == [0.2, 0.0]
}

const strong = Mover { travel: 100, strength: 1000.0 }

test "a mover is corrected against the leader, and against the others too" {
  alone = first_drives([strong, strong], [0, 0])[0]
  expect first_drives([strong, strong], [-2, -2])[0] > alone
  expect first_drives([strong, strong], [0, -4])[0] < alone
  expect first_drives([strong, strong], [0, 4])[0] > alone
}

test "a drive's sign is the way that the position should change" {
  drives = first_drives([strong, Mover { ..strong, travel: -100 }], [-2, 2])
  expect drives[0] > 0.0 and drives[1] == -drives[0]
}

test "a job that's ahead just waits, whichever way it goes" {
  sign = each(1, -1)
  motor = Mover { ..strong, travel: 100 * sign }
  drives = first_drives([motor, Mover { ..motor, kind: :job }], [4 * sign, 4 * sign])
  expect drives[0] * F64(sign) < 0.0 and drives[1] == 0.0
}

test "a job that's done gets no drive" {
  travel = each(100, -100)
  var group = Group.new([Mover { travel, kind: :job }], tight), position = 0
  for tick in 0..300 {
    command = step_at(edit group, 10ms * tick, [position]).commands[0]
    if position == travel { expect command.drive == 0.0 }
    position = command.target else panic("it has stopped")
  }

  expect position == travel
}

test "a mover is taken to have gone on at its share of the pace since its reading" {
  sign = each(1, -1)
  movers = [Mover { travel: 100_000 }, Mover { travel: 50_000 * sign }]
  var group = Group.new(movers, Settings { max_mismatch: 500, top_pace: 1000.0 })
  var positions: List<Int> = [0, 0]
  for tick in 0..200 {
    positions = targets(step_at(edit group, 10ms * tick, positions))
  }

  var twin = copy group
  fresh = step_at(edit twin, 2s, positions)
  age = each(40ms, -20ms)
  readings = [
    Reading { position: positions[0], taken: clock_at(2s) },
    Reading { position: positions[1], taken: clock_at(2s - age) },
  ]

  aged = group.step(readings, clock_at(2s))
  expect fresh.pace == 1000.0 and aged.commands[0] == fresh.commands[0]

  // It has that much less to make up in a response time.
  unseen = 500.0 * age.float_seconds() * F64(sign)
  saved = unseen / 0.1 / group.learned()[1].strength
  expect (fresh.commands[1].drive - aged.commands[1].drive).is_near(saved, 1e-9)
}

// The forward drive of a mover that wants all there is, and is this far ahead of the slowest. Both
// are behind the leader.
fn drive_at_lead(mover: Mover, lead: Int) -> F64 {
  var group = Group { ..Group.new([mover, mover], tight), planned_pace: 1e9 }
  readings = [lead - 50, -50].map(position => Reading { position, taken: clock_at(0s) })
  spread = safety.measure_spread(group.tracks, readings)
  group.steer(readings, clock_at(0s), spread, Tick.new(10ms, tight.response))
  group.command(0).drive
}

test "a mover that's near the limit gets no forward drive, even if it's behind the leader" {
  expect drive_at_lead(strong, 9) == 0.0
  expect first_drives([strong, strong], [-20, -29])[0] < 0.0
}

test "forward drive fades to the given load, and is cut at nine tenths of the limit" {
  loaded = Mover { travel: 100, load: 0.2 }
  for (lead, unloaded_drive, loaded_drive) in [(5, 1.0, 1.0), (7, 0.5, 0.6), (9, 0.0, 0.0)] {
    expect drive_at_lead(Mover { travel: 100 }, lead).is_near(unloaded_drive, 1e-9)
    expect drive_at_lead(loaded, lead).is_near(loaded_drive, 1e-9)

    // A job stays where it is with no drive.
    expect drive_at_lead(Mover { ..loaded, kind: :job }, lead).is_near(unloaded_drive, 1e-9)
  }
}
