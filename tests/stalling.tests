// Copy jobs that make no progress for a while.

import lockstep { Mover, Settings, Step }
import random
import ./support/bench { Bench, Body }
import ./support/numbers { between, draw_delay, scale_between }
import ./support/steps { drives }

const large = Mover { travel: 1_000_000_000, kind: :job }

// They take 20 s at the top pace.
fn copy_jobs(movers: [Mover]) -> Bench {
  bodies = movers.map(mover => Body { strength: 1e8, ceiling: F64(mover.travel) })
  Bench.new(bodies, movers, Settings { max_mismatch: 50_000_000, top_pace: 5e7 })
}

test "the group waits for a small job that stalls, names it, and then finishes" {
  travels: List<Int> = [1_000_000_000, each(10_000_000, 1_000_000)]
  strength = each(none, some(1e8))
  var jobs = copy_jobs(travels.map(travel => Mover { travel, kind: :job, strength }))
  (stall, deadline) = each((3s, 30s), (60s, 90s))
  _ = jobs.run_to(4990ms)
  jobs.bodies[1].strength = 0.0
  _ = jobs.run_to(7980ms)
  while jobs.time < 5s + stall {
    step = jobs.tick()
    expect step.status == :moving and step.holding_back == 1
  }

  jobs.bodies[1].strength = 1e8
  _ = jobs.arrive_by(deadline)
  expect jobs.positions() == travels
}

test "a group that's paused in a stall arrives once that's over, and can be sent on" {
  var jobs = copy_jobs([large, Mover { travel: 10_000_000, kind: :job }])
  _ = jobs.run_to(4990ms)
  jobs.bodies[1].strength = 0.0
  leader = jobs.run_to(7s).leader
  jobs.group.pause()
  expect jobs.group.destination == leader
  expect jobs.run_to(7990ms) is Step { status: :moving, holding_back: some(1), .. }

  jobs.bodies[1].strength = 1e8
  expect jobs.arrive_by(9s).last() is some(step) and drives(step) == [0.0, 0.0]
  jobs.group.send(jobs.group.span)
  _ = jobs.arrive_by(25s)
  expect jobs.positions() == [1_000_000_000, 10_000_000]
}

test "a small job that's far slower than its guess, or than it was, still gets the drive it needs" {
  var jobs = copy_jobs([large, Mover { travel: 10_000_000, kind: :job }])
  _ = jobs.run_to(each(0s, 5s))
  jobs.bodies[1].strength = 2e6
  _ = jobs.arrive_by(26s)  // It takes up to 25.4 s with no limit on its drive.
}

test "a small job that needs some drive to make any progress finishes, if that's given as its load" {
  var jobs = copy_jobs([large, Mover { travel: 1_000_000, kind: :job, load: 0.2 }])
  jobs.bodies[1].friction = 0.2
  _ = jobs.arrive_by(22s)
}

// Up to four jobs, of any size down to a billionth of the first. Each is either as fast as if it
// were the largest or slowed to suit its size, and its guess is up to four times off.
fn draw_jobs(edit rng: random.Rng) -> Bench {
  top_pace = 2e8
  (lateness, inertia) = draw_delay(edit rng)
  var movers = List<Mover>(), bodies = List<Body>()
  for index in 0..2 + rng.below(3) {
    size = if index == 0 { 1e9 } else { scale_between(edit rng, 1.0, 1e9).round() }
    pace = if rng.below(2) == 0 { top_pace } else { top_pace * size / 1e9 }
    strength = pace * scale_between(edit rng, 1.0, 16.0)
    guess = strength * scale_between(edit rng, 0.25, 4.0)
    movers.push(Mover { travel: size.to_int_clamped(), kind: :job, strength: guess })
    bodies.push(Body { strength, inertia, ceiling: size })
  }

  max_mismatch = (top_pace * between(edit rng, 0.5, 1.0)).to_int_clamped()
  Bench.new(bodies, movers, Settings { max_mismatch, top_pace }, lateness)
}

type StallCount = Int where 1 <= it <= 4

test "jobs of any size finish, whichever of them stall, and whenever and for however long" (
  seed: u64,
  stall_count: StallCount,
) {
  var rng = random.new(seed), jobs = draw_jobs(edit rng)
  for _ in 0..stall_count {
    if rng.below(4) > 0 { jobs.run_for(10ms * rng.below(200)) }
    stalled = rng.below(jobs.bodies.size)
    body = jobs.bodies[stalled]
    jobs.bodies[stalled] = Body { ..body, strength: 0.0, speed: 0.0 }
    jobs.run_for(10ms * scale_between(edit rng, 1.0, 3000.0).to_int_clamped())
    jobs.bodies[stalled].strength = body.strength
  }

  _ = jobs.arrive_within(1m)
}

test "jobs of any size finish, though one has as little as a fifth of its rate for a while" (
  seed: u64,
) {
  var rng = random.new(seed), jobs = draw_jobs(edit rng)
  if rng.below(4) > 0 { jobs.run_for(10ms * rng.below(300)) }
  slowed = rng.below(jobs.bodies.size)
  strength = jobs.bodies[slowed].strength
  jobs.bodies[slowed].strength /= between(edit rng, 1.0, 5.0)
  jobs.run_for(10ms * rng.below(400))
  jobs.bodies[slowed].strength = strength
  _ = jobs.arrive_within(1m)
}
