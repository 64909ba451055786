// Making a group, and the setups that are refused.

import lockstep { Group, Learned, Mover, Settings }
import ./support/desk { column, usual }
import ./support/steps { step_at, targets, tight, two_movers }

test "a setup that can't work is refused" {
  expect Group.new([], Settings { ..tight, max_mismatch: 0 }) fails :bad_max_mismatch
  expect Group.new([], Settings { ..tight, stale_after: -1us }) fails :bad_stale_after
  expect Group.new([], Settings { ..tight, response: 0s }) fails :bad_response
  expect Group.new([], Settings { ..tight, tolerance: -1 }) fails :bad_tolerance
  expect Group.new([], Settings { ..tight, settle: -1ms }) fails :bad_settle
  expect Group.new([], Settings { ..tight, ramp: -1ms }) fails :bad_ramp

  top_pace = each(0.0, -1.0, F64.nan(), F64.infinity())
  expect Group.new([], Settings { ..tight, top_pace }) fails :bad_top_pace
  expect Group.new([Mover { travel: 1, strength: top_pace }], tight) fails :bad_strength(0)
  expect Group.new([Mover { travel: 1, load: each(1.1, F64.nan()) }], tight) fails :bad_load(0)

  good = Mover { travel: 1 }
  expect Group.new([good, Mover { ..good, strength: 0.0 }], tight) fails :bad_strength(1)
  expect Group.new([good, Mover { ..good, load: -1.1 }], tight) fails :bad_load(1)

  too_far = Mover { start: 1, travel: Int.max_value() }
  expect Group.new([Mover { travel: 1 }, too_far], tight) fails :bad_travel(1)
}

test "several things that are wrong with a setup are refused one at a time" {
  var settings = Settings { ..usual, max_mismatch: 0, ramp: -1ms, beginning: 1001 }
  var movers = [Mover { ..column, load: 2.0 }, Mover { ..column, strength: 0.0 }]
  expect Group.new(movers, settings) fails :bad_max_mismatch
  settings.max_mismatch = 50
  expect Group.new(movers, settings) fails :bad_ramp
  settings.ramp = 0s
  expect Group.new(movers, settings) fails :bad_load(0)
  movers[0] = column
  expect Group.new(movers, settings) fails :bad_strength(1)
  movers[1] = column
  expect Group.new(movers, settings) fails :bad_beginning
}

test "a beginning has to be from 0 to the span" {
  movers = [Mover { travel: 10 }, Mover { travel: -1000 }]
  expect Group.new(movers, Settings { ..tight, beginning: each(-1, 1001) }) fails :bad_beginning
  expect Group.new([], Settings { ..tight, beginning: 1 }) fails :bad_beginning

  var group = Group.new(movers, Settings { ..tight, beginning: 1000 })
  expect step_at(edit group, 0s, [10, -1000]).status == :arrived
}

test "the leader begins where it's told to, and the mismatch is still from the starts" {
  movers = [Mover { travel: 100 }, Mover { start: 20, travel: -50 }]
  var group = Group.new(movers, Settings { ..tight, beginning: 60 })
  step = step_at(edit group, 0s, [64, -10])
  expect step.leader == 60 and targets(step) == [60, -10] and step.mismatch == 3
}

test "a mover that's given no strength is taken to have four times the top pace" {
  expect two_movers().learned()[0] == Learned { strength: 400.0, load: 0.0 }
}
