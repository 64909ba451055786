// Setups, times and readings that are as wild as their types allow.

import lockstep { Group, Kind, Mover, Reading, Settings }
import random
import ./support/numbers { between, whole }
import ./support/steps { step_at, targets }

table Speed | value: F64 {
  least     | 1e-30
  slow      | 1.0
  fast      | 1e9
  most      | 1e30
}

table Wait | value: Duration {
  no_time  | 0s
  instant  | 1us
  short    | 10ms
  long     | 1000h
}

data WildMover { start: Int, travel: Int, kind: Kind, strength: Speed }
data WildStep { wait: Wait, positions: [Int?; 3], resumes: Bool, sent_to: Int?, pauses: Bool }

// Where a position is none, the mover is on its last target, so that some runs get a long way.
test "no setup or reading makes a step panic or give a number that isn't finite" (
  wild_movers: [WildMover; 3],
  max_mismatch: Int,
  top_pace: Speed,
  response: Wait,
  tolerance: Size,
  ramp: Wait,
  steps: List<WildStep>,
) {
  movers = wild_movers.map(wild => {
    Mover { start: wild.start, travel: wild.travel, kind: wild.kind, strength: wild.strength.value }
  })

  settings = Settings {
    max_mismatch,
    top_pace: top_pace.value,
    response: response.value,
    tolerance,
  }

  take_wild_steps(movers, settings, steps)
  take_wild_steps(movers, Settings { ..settings, ramp: max(ramp.value, 1us) }, steps)
}

fn take_wild_steps(movers: [Mover], settings: Settings, steps: [WildStep]) {
  var group = Group.new(movers, settings) catch _ { return }
  var now = MonotonicTime.distant_past(), aims = movers.map(mover => mover.start)
  for wild in steps {
    if wild.resumes { group.resume() }
    if wild.sent_to is some(place) {
      group.send(place) catch _ {}
    }

    if wild.pauses { group.pause() }
    for _ in 0..20 {
      now += wild.wait.value
      readings = List.filled_by(3, index => {
        Reading { position: wild.positions[index] else aims[index], taken: now }
      })

      step = group.step(readings, now)
      expect 0.0 <= step.pace <= settings.top_pace
      expect group.learned().all(learned => learned.strength.is_finite() and learned.strength > 0.0)
      expect group.learned().all(learned => learned.load.abs() <= 1.0)
      for index, command in step.commands {
        if command.target is some(target) { aims[index] = target }
      }
    }
  }
}

// Movers that keep up are the ones that are learned from, so this is where a float could overflow
// and make a step panic.
test "a long move of any size keeps its numbers finite, and the leader to its pace" (seed: u64) {
  var rng = random.new(seed)
  span = whole(F64(10.0).pow(between(edit rng, 2.0, 18.0)))
  period = 1us * whole(F64(10.0).pow(between(edit rng, 0.0, 9.0)))
  top_pace = F64(span) / period.float_seconds() / between(edit rng, 50.0, 500.0)
  movers = List.filled_by(3, index => Mover {
    travel: span / (1 + index * rng.below(1000)),
    kind: Kind.all[rng.below(2)],
    strength: min(top_pace * F64(10.0).pow(between(edit rng, -3.0, 20.0)), 1e30),
    load: between(edit rng, -1.0, 1.0),
  })

  response = period * (1 + rng.below(20))
  var group = Group.new(movers, Settings { max_mismatch: span, top_pace, response })
  var now = MonotonicTime.distant_past(), positions = movers.map(mover => mover.start), leader = 0
  for _ in 0..1000 {
    elapsed = period * rng.below(3)
    now += elapsed
    step = group.step(positions.map(position => Reading { position, taken: now }), now)
    expect step.status is not :stopped(_) and 0.0 <= step.pace <= top_pace
    expect group.learned().all(learned => learned.strength.is_finite() and learned.load.is_finite())

    // Its place is a whole number, and the end may cut its last advance short.
    surplus = F64(step.leader - leader) - step.pace * elapsed.float_seconds()
    rounding = 1.0 + 1e-12 * F64(span)
    expect surplus <= rounding and (surplus >= -rounding or step.leader == span)

    leader = step.leader
    positions = targets(step)
  }
}

test "holding a motor of any strength keeps its drive a number, and short of full" (
  strength: Speed,
  response: Wait,
  steps: List<(Wait, Int)>,
) {
  most = Int.max_value()
  settings = Settings {
    max_mismatch: most,
    top_pace: 1.0,
    response: max(response.value, 1us),
    tolerance: most,
  }

  var group = Group.new([Mover { travel: 0, strength: strength.value }], settings)
  var now = MonotonicTime.distant_past()
  for (wait, position) in steps {
    for _ in 0..20 {
      now += wait.value
      step = group.step([Reading { position: position / 2, taken: now }], now)
      expect step.status == :arrived and step.commands[0].drive.abs() < 1.0
    }
  }
}

test "movers that are together at the far ends of Int overflow nothing" {
  most = Int.max_value()
  settings = Settings { max_mismatch: most, top_pace: 100.0 }
  for (start, position) in [(Int.min_value(), most), (most - 1, Int.min_value())] {
    var group = Group.new([Mover { start, travel: 1 }], settings)
    expect step_at(edit group, 0s, [position]).status == :moving
    expect step_at(edit group, 10ms, [start]).status is not :stopped(_)
  }
}
