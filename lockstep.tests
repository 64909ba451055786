import ./tests/support/steps { clock_at, drives, step_at, targets, tight, two_movers }

test "the leader waits half the limit ahead of a mover that doesn't follow" {
  var group = two_movers()
  for tick in 0..500 { expect step_at(edit group, 10ms * tick, [0, 0]).leader <= 5 }
}

test "the pace falls over the second half of the leash, and the laggard is named" {
  mighty = Mover { travel: 1_000_000, strength: 1e9 }
  var group = Group.new([mighty, mighty], Settings { max_mismatch: 400, top_pace: 1000.0 })
  var step = step_at(edit group, 0s, [0, 0])
  for tick in 1..200 { step = step_at(edit group, 10ms * tick, targets(step)) }

  // They're too strong to need full drive, so only the lag counts.
  (lag, pace) = each((101, 1000.0), (151, 500.0), (191, 100.0), (200, 0.0))
  next = step_at(edit group, 2s, [step.leader, step.leader - lag])
  expect next.pace.is_near(pace, 1e-6)
  expect next.holding_back == if pace < 1000.0 { some(1) } else { none }
}

test "the leader waits while a lagging mover is at full drive, though its leash is slack" {
  weak = Mover { travel: 1000, strength: 100.0 }
  var group = Group.new([Mover { travel: 1000 }, weak], Settings { ..tight, max_mismatch: 900 })
  _ = step_at(edit group, -10ms, [0, -50])
  for tick in 0..100 {
    step = step_at(edit group, 10ms * tick, [0, -50])
    expect step.commands[1].drive == 1.0 and step.holding_back == 1
    expect step.leader == 0 and step.pace == 0.0 and step.mismatch == 50
  }

  // It was at full drive until this step, so the leader sets off in the next.
  expect step_at(edit group, 1s, [0, 0]).pace == 0.0
  expect step_at(edit group, 1010ms, [0, 0]).pace > 0.0
}

test "the leader waits while a mover that should stand still is at full drive, either way" {
  standing = Mover { travel: 0, strength: 10.0 }
  var group = Group.new([Mover { travel: 1000 }, standing], tight)
  sign = each(1, -1)
  _ = step_at(edit group, 0s, [0, 5 * sign])
  for tick in 1..100 {
    step = step_at(edit group, 10ms * tick, [0, 5 * sign])
    expect step.commands[1].drive == F64(-sign)
    expect step.leader == 0 and step.pace == 0.0 and step.holding_back == 1
  }
}

test "a mover that seems too weak to move is still led at a crawl" {
  var group = Group.new([Mover { travel: 100, load: 1.0 }], tight)
  _ = step_at(edit group, 0s, [0])
  step = step_at(edit group, 20ms, [0])
  expect step.pace == 1.0 and step.holding_back == 0
}

// The pace in each step of a move in which the movers keep up.
fn paces(movers: [Mover]) -> List<F64> {
  var group = Group.new(movers, Settings { max_mismatch: 400, top_pace: 1000.0 })
  var step = step_at(edit group, 0s, movers.map(mover => mover.start)), seen = List<F64>()
  while step.leader < group.span {
    step = step_at(edit group, 10ms * (seen.size + 1), targets(step))
    seen.push(step.pace)
  }

  seen
}

test "the group eases in to its end only if a motor has a travel" {
  job = Mover { travel: 5000, kind: :job, strength: 1e9 }
  motor = Mover { ..job, kind: :motor }
  expect paces([job, Mover { ..motor, travel: 0 }]).last() == 1000.0

  // It slows no faster than it speeds up, and ends at about two units in a response time.
  eased = paces([job, Mover { ..motor, travel: each(500, -500) }])
  expect (eased.last() else 0.0).is_near(22.5, 1e-6)
  for tick in 1..eased.size { expect (eased[tick] - eased[tick - 1]).abs() < 25.0 }
}

// How a step is timed, among steps that are otherwise a second apart.
type Timing = on_time | repeated | early | resumed

test "a response counts as at least four steps, however one of them is timed" (
  kind: Kind,
  events: List<(Timing, i8)>,
) {
  movers = [Mover { travel: 100_000, kind }, Mover { travel: -50_000, kind }]
  var groups = [100ms, 4s].map(response => {
    Group.new(movers, Settings { max_mismatch: 5000, top_pace: 1000.0, response })
  })

  var time = 0s, aims: List<Int> = [0, 0]
  for index, (timing, offset) in events {
    first_wait = match timing {
      :early if index > 0 => 10ms
      :repeated => 0s
      else => 1s
    }

    for edit group in groups {
      if timing == :resumed { group.stop() }
      group.resume()
    }

    for wait in [first_wait, 1s] {
      time += wait
      positions = [aims[0] + offset, aims[1]]
      step = step_at(edit groups[0], time, positions)
      expect step == step_at(edit groups[1], time, positions)
      aims = targets(step)
    }
  }
}

// The drives in the first step that makes corrections.
fn first_drives(movers: [Mover], positions: [Int]) -> List<F64> {
  var group = Group.new(movers, Settings { ..tight, top_pace: 1.0 })
  _ = step_at(edit group, 0s, positions)
  drives(step_at(edit group, 10ms, positions))
}

test "the first step only holds the movers" {
  var group = Group.new([Mover { travel: 100, load: 0.2 }, Mover { travel: -100 }], tight)
  expect drives(step_at(edit group, 0s, [-2, -1])) == [0.2, 0.0]
}

const strong = Mover { travel: 100, strength: 1000.0 }

test "a mover is corrected against the leader, and against the others too" {
  alone = first_drives([strong, strong], [0, 0])[0]
  expect first_drives([strong, strong], [-2, -2])[0] > alone
  expect first_drives([strong, strong], [0, -4])[0] < alone
  expect first_drives([strong, strong], [0, 4])[0] > alone
}

test "a drive's sign is the way that the position should change" {
  drives = first_drives([strong, Mover { ..strong, travel: -100 }], [-2, 2])
  expect drives[0] > 0.0 and drives[1] == -drives[0]
}

test "a job that's ahead just waits, whichever way it goes" {
  sign = each(1, -1)
  motor = Mover { ..strong, travel: 100 * sign }
  drives = first_drives([motor, Mover { ..motor, kind: :job }], [4 * sign, 4 * sign])
  expect drives[0] * F64(sign) < 0.0 and drives[1] == 0.0
}

test "a job that's done gets no drive" {
  travel = each(100, -100)
  var group = Group.new([Mover { travel, kind: :job }], tight), position = 0
  for tick in 0..300 {
    command = step_at(edit group, 10ms * tick, [position]).commands[0]
    if position == travel { expect command.drive == 0.0 }
    position = command.target else panic("it has stopped")
  }

  expect position == travel
}

test "a mover is taken to have gone on at its share of the pace since its reading" {
  sign = each(1, -1)
  movers = [Mover { travel: 100_000 }, Mover { travel: 50_000 * sign }]
  var group = Group.new(movers, Settings { max_mismatch: 500, top_pace: 1000.0 })
  var positions: List<Int> = [0, 0]
  for tick in 0..200 {
    positions = targets(step_at(edit group, 10ms * tick, positions))
  }

  var twin = copy group
  fresh = step_at(edit twin, 2s, positions)
  age = each(40ms, -20ms)
  readings = [
    Reading { position: positions[0], taken: clock_at(2s) },
    Reading { position: positions[1], taken: clock_at(2s - age) },
  ]

  aged = group.step(readings, clock_at(2s))
  expect fresh.pace == 1000.0 and aged.commands[0] == fresh.commands[0]

  // It has that much less to make up in a response time.
  unseen = 500.0 * age.float_seconds() * F64(sign)
  saved = unseen / 0.1 / group.learned()[1].strength
  expect (fresh.commands[1].drive - aged.commands[1].drive).is_near(saved, 1e-9)
}

// The forward drive of a mover that wants all there is, and is this far ahead of the slowest. Both
// are behind the leader.
fn drive_at_lead(mover: Mover, lead: Int) -> F64 {
  var group = Group { ..Group.new([mover, mover], tight), planned_pace: 1e9 }
  readings = [lead - 50, -50].map(position => Reading { position, taken: clock_at(0s) })
  spread = safety.measure_spread(group.tracks, readings)
  group.steer(readings, clock_at(0s), spread, Tick.new(10ms, tight.response))
  group.command(0).drive
}

test "a mover that's near the limit gets no forward drive, even if it's behind the leader" {
  expect drive_at_lead(strong, 9) == 0.0
  expect first_drives([strong, strong], [-20, -29])[0] < 0.0
}

test "forward drive fades to the given load, and is cut at nine tenths of the limit" {
  loaded = Mover { travel: 100, load: 0.2 }
  for (lead, unloaded_drive, loaded_drive) in [(5, 1.0, 1.0), (7, 0.5, 0.6), (9, 0.0, 0.0)] {
    expect drive_at_lead(Mover { travel: 100 }, lead).is_near(unloaded_drive, 1e-9)
    expect drive_at_lead(loaded, lead).is_near(loaded_drive, 1e-9)

    // A job stays where it is with no drive.
    expect drive_at_lead(Mover { ..loaded, kind: :job }, lead).is_near(unloaded_drive, 1e-9)
  }
}
