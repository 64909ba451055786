// Sticky motors whose encoders flicker.

import lockstep { Mover, Settings }
import random
import ./support/bench { Bench, Body, period }
import ./support/numbers { between, draw_delay, scale_between }

// A meter in microns.
fn gantry(flicker: Int, flicker_interval: Int, settle: Duration = 0s) -> Bench {
  settings = Settings { max_mismatch: 190_000, top_pace: 380_000.0, tolerance: 10, settle }
  bodies = [800_000.0, 900_000.0].map(strength => Body { strength, friction: 0.1 })
  movers = bodies.map(_ => Mover { travel: 1_000_000 })
  Bench { ..Bench.new(bodies, movers, settings), flicker, flicker_interval }
}

test "a flicker doesn't hold up a short move" {
  var bench = gantry(1, each(10, 100))
  bench.group.send(5000)
  _ = bench.arrive_by(20s)
}

test "a flicker doesn't hold up a short move back" {
  var bench = gantry(1, each(10, 100))
  _ = bench.arrive_by(20s)
  bench.group.send(990_000)
  _ = bench.arrive_within(20s)
}

// Each motor stands just where the flicker takes its reading into the tolerance, or out of it.
test "a motor on the edge of the tolerance comes to rest, though it's only held in some steps" {
  (offset, flicker) = each((-11, 1), (-10, -1), (11, -1), (10, 1))
  var bench = gantry(flicker, each(2, 10, 40), settle: 500ms)
  bench.group.send(0)
  for edit body in bench.bodies { body.position = F64(offset) }
  bench.rest_by(30s)
}

// Up to three motors with fine units, whose readings flicker either way by up to half of the
// tolerance. That's wide enough that they don't hunt, as README.md advises.
fn draw_machine(edit rng: random.Rng) -> Bench {
  scale = scale_between(edit rng, 20.0, 10_000.0)
  (lateness, inertia) = draw_delay(edit rng)
  var bodies = List<Body>()
  for _ in 0..1 + rng.below(3) {
    bodies.push(Body {
      strength: scale * between(edit rng, 600.0, 2000.0),
      weight: F64(rng.below(2)) * between(edit rng, 0.0, 0.3),
      friction: between(edit rng, 0.0, 0.2),
      inertia,
    })
  }

  // The later a move shows, the further a motor slips when it gives.
  delay = (period * (lateness + 1) + inertia).float_seconds()
  tolerance = (2000.0 * scale * delay * delay * between(edit rng, 0.5, 1.0)).to_int_clamped()
  settings = Settings {
    max_mismatch: (190.0 * scale).to_int_clamped(),
    top_pace: 380.0 * scale,
    tolerance,
    settle: 100ms * rng.below(4),
  }

  travel = (1000.0 * scale).to_int_clamped()
  size = scale_between(edit rng, 1.0, F64(tolerance / 2)).to_int_clamped()
  movers = bodies.map(body => Mover { travel, load: body.weight })
  Bench {
    ..Bench.new(bodies, movers, settings, lateness),
    flicker: if rng.below(2) == 0 { size } else { -size },
    flicker_interval: scale_between(edit rng, 2.0, 100.0).to_int_clamped(),
  }
}

fn time_of_three_moves(take machine: Bench, take rng: random.Rng) -> Duration {
  for _ in 0..3 {
    place = F64(machine.group.span) * scale_between(edit rng, 0.001, 0.1)
    machine.group.send(place.to_int_clamped())
    _ = machine.arrive_within(1m)
  }

  machine.time
}

// How long a sticky motor takes is partly chance, so it's the totals that are compared.
test "sticky motors take about as long with a flicker as with none" {
  set_time_limit(120s)
  var flickering = 0s, steady = 0s
  for seed in 0..300 {
    var rng = random.new(u64(seed))
    machine = draw_machine(edit rng)
    flickering += time_of_three_moves(machine, rng)
    steady += time_of_three_moves(Bench { ..machine, flicker: 0 }, rng)
  }

  expect flickering.float_seconds() < 1.05 * steady.float_seconds()
}
