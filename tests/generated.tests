// Machines and readings that nobody chose by hand.

import lockstep { Settings }
import random
import ./support/drawn_rigs { Kinds, Travels, draw_rig }
import ./support/numbers { between, whole }
import ./support/ordeals {
  Ordeal, Trouble, back_away, expect_to_arrive, go_through, run_with_trouble, send_and_pause,
  send_with_jams,
}
import ./support/rig { Motor, Rig }

test "any reasonable machine arrives, whatever trouble it has" (seed: u64, trouble: Trouble) {
  var rng = random.new(seed)
  top_pace = between(edit rng, 500.0, 10_000.0)
  var motors = List<Motor>()
  for _ in 0..1 + rng.below(5) {
    share = if motors.is_empty() { 1.0 } else { between(edit rng, 0.3, 1.0) }
    direction = if rng.below(2) == 0 { 1 } else { -1 }
    motors.push(Motor {
      travel: direction * whole(5.0 * top_pace * share),
      strength: top_pace * between(edit rng, 0.6, 6.0),
      weight: between(edit rng, 0.0, 0.3),
      friction: between(edit rng, 0.0, 0.2),
      inertia: 1ms * rng.below(40),
    })
  }

  max_mismatch = whole(top_pace * between(edit rng, 0.5, 1.0))
  var rig = Rig.new(motors, Settings { max_mismatch, top_pace })
  expect_to_arrive(edit rig, trouble, 90s)
}

test "motors and jobs arrive, even if their readings are late and uneven" (
  seed: u64,
  kinds: Kinds,
  are_late: Bool,
  trouble: Trouble,
) {
  var rig = draw_rig(seed, kinds, are_late, :similar)
  expect_to_arrive(edit rig, trouble, if kinds == :jobs { 20s } else { 5m })
}

// A sticky motor that's far too strong for its travel takes seconds to inch over each unit.
test "motors and jobs arrive, even if some travels are a thousandth of the longest" (
  seed: u64,
  kinds: Kinds,
  are_late: Bool,
  trouble: Trouble,
) {
  var rig = draw_rig(seed, kinds, are_late, :any_length)
  expect_to_arrive(edit rig, trouble, if kinds == :jobs { 20s } else { 10m })
}

test "motors back away from an obstacle, in one go or after a short try" (
  seed: u64,
  are_late: Bool,
  has_short_travels: Bool,
  tries_first: Bool,
) {
  travels: Travels = if has_short_travels { :any_length } else { :similar }
  back_away(draw_rig(seed, :motors, are_late, travels), tries_first)
}

test "motors arrive, however they've been sent up and down and jammed" (
  seed: u64,
  are_late: Bool,
  has_short_travels: Bool,
) {
  travels: Travels = if has_short_travels { :any_length } else { :similar }
  send_with_jams(draw_rig(seed, :motors, are_late, travels))
}

test "motors and jobs arrive at each place that they're sent on to or paused at" (
  seed: u64,
  kinds: Kinds,
  are_late: Bool,
  has_short_travels: Bool,
) {
  travels: Travels = if has_short_travels { :any_length } else { :similar }
  var rig = draw_rig(seed, kinds, are_late, travels), leader = 0
  for _ in 0..4 {
    rig.group.send(leader + rig.rng.below(rig.group.span - leader + 1))
    if rig.rng.below(2) == 0 {
      _ = rig.hold_for(10ms * rig.rng.below(200))
      rig.group.pause()
    }

    step = rig.run_for(10m)
    leader = step.leader
    expect step.status == :arrived and leader == rig.group.destination
  }
}

test "jobs arrive, even if a single unit of theirs is more than the limit" (
  seed: u64,
  are_late: Bool,
  trouble: Trouble,
) {
  var rig = draw_rig(seed, :jobs, are_late, :few_units)
  expect_to_arrive(edit rig, trouble, 30s)
}

// A motor can coast or creep through a unit unseen, so these can't all arrive. See NOTES.md.
test "motors of a few units seldom stop, and only if a unit is more than a third of the limit" {
  set_time_limit(120s)
  var stops = 0
  for seed in 0..500 {
    var rig = draw_rig(u64(seed), :motors, are_late: false, travels: :few_units)
    step = run_with_trouble(edit rig, Trouble.all[seed % 3], 20m)
    if step.status == :arrived { continue }

    :stopped(:mismatch(pair)) = step.status else panic("seed {seed} ended as {step.status}")
    shortest = min(rig.motors[pair.ahead].travel.abs(), rig.motors[pair.behind].travel.abs())
    expect 3 * rig.group.span > shortest * rig.settings.max_mismatch
    stops += 1
  }

  expect stops <= 5
}

test "with the advised ramp, motors and jobs arrive, whatever trouble they have" (
  seed: u64,
  has_jobs: Bool,
  are_late: Bool,
  has_short_travels: Bool,
  trouble: Trouble,
) {
  travels: Travels = if has_short_travels { :any_length } else { :similar }
  var rig =
    draw_rig(seed, if has_jobs { :mixed } else { :motors }, are_late, travels, ramp: :advised)
  expect_to_arrive(edit rig, trouble, 10m)
}

test "with the advised ramp, motors arrive however they're sent, blocked or stopped" (
  seed: u64,
  are_late: Bool,
  has_short_travels: Bool,
  ordeal: Ordeal,
) {
  travels: Travels = if has_short_travels { :any_length } else { :similar }
  go_through(draw_rig(seed, :motors, are_late, travels, ramp: :advised), ordeal)
}

test "with the advised ramp, a motor doesn't chatter for good on the edge of a coarse unit" {
  send_and_pause(draw_rig(each(17, 217, 645), :motors, false, :any_length, ramp: :advised))
}

// It's a jam that's freed that a longer ramp harms first. See README.md.
test "a ramp of five response times doesn't keep similar motors from turning or backing away" (
  seed: u64,
  are_late: Bool,
  has_obstacle: Bool,
  tries_first: Bool,
) {
  rig = draw_rig(seed, :motors, are_late, :similar, ramp: :five_responses)
  go_through(rig, if has_obstacle { :obstacle(tries_first) } else { :presses })
}
