// How much drive a mover gets on the way.

import lockstep { Group, Kind, Mover, Reading, Settings }
import ./support/lift { columns, lift }
import ./support/rig { Motor, Rig, Sensor }
import ./support/steps { clock_at, drives, step_at, targets, tight }

test "the first step only holds the movers" {
  var group = Group.new([Mover { travel: 100, load: 0.2 }, Mover { travel: -100 }], tight)
  expect drives(step_at(edit group, 0s, [-2, -1])) == [0.2, 0.0]
}

const strong = Mover { travel: 100, strength: 1000.0 }

// The drives in the first step that makes corrections.
fn first_drives(movers: [Mover], positions: [Int]) -> List<F64> {
  var group = Group.new(movers, Settings { ..tight, top_pace: 1.0 })
  _ = step_at(edit group, 0s, positions)
  drives(step_at(edit group, 10ms, positions))
}

test "a mover is corrected against the leader, and against the others too" {
  alone = first_drives([strong, strong], [0, 0])[0]
  expect first_drives([strong, strong], [-2, -2])[0] > alone
  expect first_drives([strong, strong], [0, -4])[0] < alone
  expect first_drives([strong, strong], [0, 4])[0] > alone
}

test "a drive's sign is the way that the position should change" {
  drives = first_drives([strong, Mover { ..strong, travel: -100 }], [-2, 2])
  expect drives[0] > 0.0 and drives[1] == -drives[0]
}

test "a job that's ahead just waits, whichever way it goes" {
  sign = each(1, -1)
  motor = Mover { ..strong, travel: 100 * sign }
  drives = first_drives([motor, Mover { ..motor, kind: :job }], [4 * sign, 4 * sign])
  expect drives[0] * F64(sign) < 0.0 and drives[1] == 0.0
}

test "a mover that's near the limit is driven back, even if it's behind the leader" {
  expect first_drives([strong, strong], [-20, -29])[0] < 0.0
}

test "a mover is taken to have gone on at its share of the pace since its reading" {
  sign = each(1, -1)
  movers = [Mover { travel: 100_000 }, Mover { travel: 50_000 * sign }]
  var group = Group.new(movers, Settings { max_mismatch: 500, top_pace: 1000.0 })
  var positions: List<Int> = [0, 0]
  for tick in 0..200 {
    positions = targets(step_at(edit group, 10ms * tick, positions))
  }

  var twin = copy group
  fresh = step_at(edit twin, 2s, positions)
  age = each(40ms, -20ms)
  readings = [
    Reading { position: positions[0], taken: clock_at(2s) },
    Reading { position: positions[1], taken: clock_at(2s - age) },
  ]

  aged = group.step(readings, clock_at(2s))
  expect fresh.pace == 1000.0 and aged.commands[0] == fresh.commands[0]

  // It has that much less to make up in a response time.
  unseen = 500.0 * age.float_seconds() * F64(sign)
  saved = unseen / 0.1 / group.learned()[1].strength
  expect (fresh.commands[1].drive - aged.commands[1].drive).is_near(saved, 1e-9)
}

test "columns whose readings are late keep level with the leader, and don't run ahead of it" {
  late = Sensor { delay: 4 }
  var rig = Rig.new(columns(80_000).map(motor => Motor { ..motor, sensor: late }), lift)
  step = rig.run_for(10s)
  expect step.pace == 1000.0

  // They go 45 units in the time that a reading takes.
  expect rig.motors.all(motor => motor.position.is_near(F64(step.leader), 10.0))
}

// How a step is timed, among steps that are otherwise a second apart.
type Timing = on_time | repeated | early | resumed

test "a response counts as at least four steps, however one of them is timed" (
  kind: Kind,
  events: List<(Timing, i8)>,
) {
  movers = [Mover { travel: 100_000, kind }, Mover { travel: -50_000, kind }]
  var groups = [100ms, 4s].map(response => {
    Group.new(movers, Settings { max_mismatch: 5000, top_pace: 1000.0, response })
  })

  var time = 0s, aims: List<Int> = [0, 0]
  for index, (timing, offset) in events {
    first_wait = match timing {
      :early if index > 0 => 10ms
      :repeated => 0s
      else => 1s
    }

    for edit group in groups {
      if timing == :resumed { group.stop() }
      group.resume()
    }

    for wait in [first_wait, 1s] {
      time += wait
      positions = [aims[0] + offset, aims[1]]
      step = step_at(edit groups[0], time, positions)
      expect step == step_at(edit groups[1], time, positions)
      aims = targets(step)
    }
  }
}
