// Machines and readings that nobody chose by hand.

import lockstep { Group, Kind, Mover, Reading, Settings }
import random
import ./rig { Motor, Rig }

type Trouble = no_trouble | jam | extra_load

fn between(edit rng: random.Rng, low: F64, high: F64) -> F64 { low + (high - low) * rng.float() }

fn whole(number: F64) -> Int { number.to_int() else panic("it's a small number") }

test "any reasonable machine arrives, whatever trouble it has" (seed: u64, trouble: Trouble) {
  var rng = random.new(seed)
  top_pace = between(edit rng, 500.0, 10_000.0)
  var motors = List<Motor>()
  for _ in 0..1 + rng.below(5) {
    share = if motors.is_empty() { 1.0 } else { between(edit rng, 0.3, 1.0) }
    direction = if rng.below(2) == 0 { 1 } else { -1 }
    motors.push(Motor {
      travel: direction * whole(5.0 * top_pace * share),
      strength: top_pace * between(edit rng, 0.6, 6.0),
      weight: between(edit rng, 0.0, 0.3),
      friction: between(edit rng, 0.0, 0.2),
      inertia: 1ms * rng.below(40),
    })
  }

  max_mismatch = whole(top_pace * between(edit rng, 0.5, 1.0))
  var rig = Rig.new(motors, Settings { max_mismatch, top_pace })
  _ = rig.run_for(2s)
  rig.motors[0].is_jammed = trouble == :jam
  if trouble == :extra_load { rig.motors[0].weight += 0.3 }
  _ = rig.run_for(1500ms)
  rig.motors[0].is_jammed = false
  rig.motors[0].weight = motors[0].weight

  step = rig.run_for(90s)
  expect step.status == :arrived
  expect step.commands.filter_map(command => command.target) == motors.map(motor => motor.travel)
}

table Speed | value: F64 {
  least     | 1e-30
  slow      | 1.0
  fast      | 1e9
  most      | 1e30
}

table Wait | value: Duration {
  no_time  | 0s
  instant  | 1us
  short    | 10ms
  long     | 1000h
}

data WildMover { start: Int, travel: Int, kind: Kind, strength: Speed }
data WildStep { wait: Wait, positions: [Int?; 3], resumes: Bool }

// Where a position is none, the mover is on its last target, so that some runs get a long way.
test "no setup or reading makes a step panic or give a number that isn't finite" (
  wild_movers: [WildMover; 3],
  max_mismatch: Int,
  top_pace: Speed,
  response: Wait,
  steps: List<WildStep>,
) {
  movers = wild_movers.map(wild => {
    Mover { start: wild.start, travel: wild.travel, kind: wild.kind, strength: wild.strength.value }
  })

  settings = Settings { max_mismatch, top_pace: top_pace.value, response: response.value }
  var group = Group.new(movers, settings) catch _ { return }
  var now = MonotonicTime.distant_past(), targets = movers.map(mover => mover.start)
  for wild in steps {
    if wild.resumes { group.resume() }
    for _ in 0..20 {
      now += wild.wait.value
      readings = List.filled_by(3, index => {
        Reading { position: wild.positions[index] else targets[index], taken: now }
      })

      step = group.step(readings, now)
      expect 0.0 <= step.pace <= top_pace.value
      expect group.learned().all(learned => learned.strength.is_finite() and learned.strength > 0.0)
      expect group.learned().all(learned => learned.load.abs() <= 1.0)
      for index, command in step.commands {
        if command.target is some(target) { targets[index] = target }
      }
    }
  }
}
