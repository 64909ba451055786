// Sticky motors whose encoders flicker.

import lockstep { Group, Mover, Settings }
import ./bench { Bench, Body }

// A meter in microns.
fn gantry(flicker: Int, flicker_interval: Int, settle: Duration = 0s) -> Bench {
  settings = Settings { max_mismatch: 190_000, top_pace: 380_000.0, tolerance: 10, settle }
  Bench {
    group: Group.new([Mover { travel: 1_000_000 }, Mover { travel: 1_000_000 }], settings),
    bodies: [800_000.0, 900_000.0].map(strength => Body { strength, friction: 0.1 }),
    flicker,
    flicker_interval,
  }
}

test "a flicker doesn't hold up a short move" {
  var bench = gantry(1, each(10, 100))
  bench.group.send(5000)
  bench.arrive_by(20s)
}

test "a flicker doesn't hold up a short move back" {
  var bench = gantry(1, each(10, 100))
  bench.arrive_by(20s)
  bench.group.send(990_000)
  bench.arrive_by(bench.time + 20s)
}
