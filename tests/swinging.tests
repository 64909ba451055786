// Motors that are stronger than they're taken to be.

import lockstep { Mover, Settings }
import random
import ./support/bench { Bench, Body }
import ./support/desk { column }
import ./support/numbers { between, draw_delay, scale_between }

const roomy = Settings { max_mismatch: 500, top_pace: 380.0, tolerance: 2, settle: 100ms }

fn strong_desk(settings: Settings) -> Bench {
  bodies = [Body { strength: 4000.0 }, Body { strength: 4500.0 }]
  Bench.new(bodies, [column, column], settings, lateness: 3)
}

test "motors that are three times as strong as their guess finish a short move" {
  var desk = strong_desk(roomy)
  desk.group.send(20)
  _ = desk.arrive_by(10s)
  desk.stay_until(20s)
}

test "motors that are three times as strong as their guess come back, whenever they're turned" {
  (max_mismatch, ramp) = each((500, 0s), (250, 0s), (250, 40ms))
  var desk = strong_desk(Settings { ..roomy, max_mismatch, ramp })
  _ = desk.run_to(100ms * each(1..=25))
  desk.group.send(0)
  _ = desk.arrive_by(15s)
}

test "a motor that binds at first and then runs free arrives" {
  settings = Settings { ..roomy, max_mismatch: 200, tolerance: 1, ramp: each(0s, 100ms) }
  bodies = [Body { strength: each(700.0, 400.0) }, Body { strength: 1800.0 }]
  var desk = Bench.new(bodies, [column, column], settings, lateness: 4)
  _ = desk.run_to(1990ms)
  desk.bodies[0].strength = 2000.0
  _ = desk.arrive_by(15s)
  desk.stay_until(25s)
}

// Up to four motors, each from a quarter of its guess to four times it, in units of any size. The
// limit, the tolerance and any ramp are as README.md advises.
fn draw_machine(edit rng: random.Rng, has_ramp: Bool) -> Bench {
  scale = scale_between(edit rng, 1.0, 1000.0)
  top_pace = 380.0 * scale
  (lateness, inertia) = draw_delay(edit rng)
  var bodies = List<Body>()
  for _ in 0..1 + rng.below(4) {
    bodies.push(Body {
      strength: 4.0 * top_pace * between(edit rng, 0.25, 4.0),
      weight: F64(rng.below(2)) * between(edit rng, 0.0, 0.3),
      friction: F64(rng.below(2)) * between(edit rng, 0.0, 0.2),
      inertia,
    })
  }

  strongest = bodies.map(body => body.strength).max() else panic("there's at least one")
  settings = Settings {
    max_mismatch: max(0.5 * top_pace, 0.1 * strongest).ceil().to_int_clamped(),
    top_pace,
    tolerance: (scale * between(edit rng, 2.0, 10.0)).to_int_clamped(),
    settle: 100ms,
    ramp: if has_ramp { 100ms } else { 0s },
  }

  travel = (1000.0 * scale).to_int_clamped()
  movers = bodies.map(body => Mover { travel, load: body.weight })
  Bench.new(bodies, movers, settings, lateness)
}

type MoveCount = Int where 1 <= it <= 5

test "motors come to rest, if no guess is more than four times off, however they're sent" (
  seed: u64,
  has_ramp: Bool,
  move_count: MoveCount,
) {
  var rng = random.new(seed), machine = draw_machine(edit rng, has_ramp)
  for _ in 0..move_count {
    place = F64(machine.group.span) * scale_between(edit rng, 0.005, 1.0)
    machine.group.send(place.to_int_clamped())
    machine.run_for(10ms * rng.below(150))
  }

  machine.rest_by(1m)
}

test "motors come to rest, though one has as little as a fifth of its strength for a while" (
  seed: u64,
  has_ramp: Bool,
  binds_from_start: Bool,
) {
  var rng = random.new(seed), machine = draw_machine(edit rng, has_ramp)
  if not binds_from_start { machine.run_for(10ms * rng.below(200)) }
  strength = machine.bodies[0].strength
  machine.bodies[0].strength /= between(edit rng, 1.0, 5.0)
  machine.run_for(10ms * rng.below(400))
  machine.bodies[0].strength = strength
  machine.rest_by(1m)
}

test "what a swing has shown outlasts a turn and a stop, so the motors don't swing again" {
  var desk = strong_desk(roomy)
  desk.group.send(20)
  desk.rest_by(10s)
  desk.group.stop()
  desk.group.send(0)
  desk.group.resume()
  for mover, learned in desk.group.learned() {
    expect 0.7 < learned.strength / desk.bodies[mover].strength < 1.5
  }

  for _ in 0..500 {
    expect desk.tick().commands.all(command => command.drive.abs() < 0.03)
  }
}
