// Copy jobs that make no progress for a while.

import lockstep { Group, Mover, Settings }
import ./bench { Bench, Body }

test "the group waits for a small job that stalls, names it, and then finishes" {
  travels: List<Int> = [1_000_000_000, each(10_000_000, 1_000_000)]
  strength = each(none, some(1e8))
  movers = travels.map(travel => Mover { travel, kind: :job, strength })
  var jobs = Bench {
    group: Group.new(movers, Settings { max_mismatch: 50_000_000, top_pace: 5e7 }),
    bodies: travels.map(travel => Body { strength: 1e8, ceiling: F64(travel) }),
  }

  (stall, deadline) = each((3s, 30s), (60s, 90s))
  _ = jobs.run_to(4990ms)
  jobs.bodies[1].strength = 0.0
  _ = jobs.run_to(7980ms)
  while jobs.time < 5s + stall {
    step = jobs.tick()
    expect step.status == :moving and step.holding_back == 1
  }

  jobs.bodies[1].strength = 1e8
  jobs.arrive_by(deadline)
  expect jobs.positions() == travels
}
