// When a group says that it has arrived.

import lockstep { Group, Kind, Mover, Settings, Status, Step }
import ./support/desk { usual }
import ./support/steps { step_at, targets, tight, two_movers }

test "movers that keep up are led to exactly the requested positions" {
  movers = [
    Mover { travel: 101 },
    Mover { start: 40, travel: -67 },
    Mover { start: 5, travel: 3 },
    Mover { start: 9, travel: 0 },
  ]

  var group = Group.new(movers, tight), positions = movers.map(mover => mover.start)
  for tick in 0..1000 {
    positions = targets(step_at(edit group, 10ms * tick, positions))
  }

  expect positions == [101, -27, 8, 9]
  expect step_at(edit group, 10s, positions).status == :arrived
}

test "a group that has nowhere to go has arrived" {
  var still = Group.new([Mover { start: 7, travel: 0 }], tight), empty = Group.new([], tight)
  expect step_at(edit still, 0s, [7]).status == :arrived
  expect step_at(edit empty, 0s, []).status == :arrived
}

test "a group with no movers can only be sent to 0, and still has to settle" {
  var group = Group.new([], Settings { ..usual, settle: 100ms })
  expect group.send(0) succeeds
  expect group.send(1) fails :bad_destination
  group.pause()
  for time in [0s, 90ms, 100ms] {
    status: Status = if time == 100ms { :arrived } else { :moving }
    expect step_at(edit group, time, [])
      == Step { status, commands: [], pace: 0.0, holding_back: none, leader: 0, mismatch: 0 }
  }
}

test "a mover has arrived only while it's within the tolerance" {
  var group = Group.new([Mover { start: 7, travel: 0 }], Settings { ..tight, tolerance: 2 })
  expect step_at(edit group, 0s, [each(5, 9)]).status == :arrived
  expect step_at(edit group, 10ms, [each(4, 10)])
    is Step { status: :moving, holding_back: some(0), .. }
}

test "the mismatch is still reported when the leader is at its end" {
  var group = two_movers(), positions: List<Int> = [0, 0]
  for tick in 0..1000 {
    positions = targets(step_at(edit group, 10ms * tick, positions))
  }

  step = step_at(edit group, 10s, [102, 95])
  expect step.leader == 100 and step.status == :moving and step.mismatch == 7
}

fn standing(settings: Settings) -> Group { Group.new([Mover { travel: 0 }], settings) }

test "with no time to settle, the first step in place has arrived" {
  var group = standing(usual)
  expect step_at(edit group, 0s, [0]).status == :arrived
}

test "a step that isn't in place starts the wait again" {
  var group = standing(Settings { ..usual, settle: 100ms })
  for ms in 0..=220 by 10 {
    step = step_at(edit group, 1ms * ms, [if ms == 110 { 1 } else { 0 }])
    expect step.status == if ms is 100 | 220 { :arrived } else { :moving }
    expect step.holding_back == if ms == 110 { some(0) } else { none }
  }
}

test "a stop starts the wait again, even if no step is taken in it" {
  var group = standing(Settings { ..usual, settle: 100ms })
  for ms in 0..=50 by 10 { _ = step_at(edit group, 1ms * ms, [0]) }
  group.stop()
  group.resume()
  for ms in 1000..1100 by 10 { expect step_at(edit group, 1ms * ms, [0]).status == :moving }
  expect step_at(edit group, 1100ms, [0]).status == :arrived
}

type Event = step | stop | resume | stop_and_resume | lose_reading
type Offset = Int where -3 <= it <= 3
data Turn { event: Event, wait_ms: u8, offset: Offset }

// Whether the group has been in place in every step since one that's at least `settle` earlier. The
// history has the time of each step so far, and whether it was in place.
fn has_settled(history: [(Duration, Bool)], now: Duration, settle: Duration) -> Bool {
  for (time, was_in_place) in reverse history {
    if not was_in_place { return false }
    if now - time >= settle { return true }
  }

  false
}

test "arriving goes by all of the steps since, and settling changes nothing else" (
  kind: Kind,
  settle_ms: u8,
  turns: List<Turn>,
) {
  settle = 1ms * Int(settle_ms)
  movers = [Mover { travel: 2, kind }, Mover { travel: -1 }]
  var groups = [settle, 0s].map(wait => {
    Group.new(movers, Settings { ..usual, tolerance: 2, settle: wait })
  })

  var time = 0s, history = List<(Duration, Bool)>()
  for turn in turns {
    if turn.event is :stop | :stop_and_resume {
      for edit group in groups { group.stop() }
      history.push((time, false))
    }

    if turn.event is :resume | :stop_and_resume {
      for edit group in groups { group.resume() }
    }

    positions: List<Int> = if turn.event == :lose_reading { [2] } else { [2 + turn.offset, -1] }
    for _ in 0..3 {
      time += 1ms * Int(turn.wait_ms)
      step = step_at(edit groups[0], time, positions)
      at_once = step_at(edit groups[1], time, positions)
      is_in_place = step.status is not :stopped(_) and step.leader == 2 and turn.offset.abs() <= 2
      history.push((time, is_in_place))
      expect (step.status == :arrived) == has_settled(history, time, settle)
      expect at_once == if is_in_place { Step { ..step, status: :arrived } } else { step }
    }
  }
}

test "a change of destination starts the wait again, even if it's changed back" {
  settings = Settings { ..usual, settle: 100ms, beginning: 600 }
  var group = Group.new([Mover { travel: 1000 }], settings)
  group.send(600)
  for ms in 0..=50 by 10 { _ = step_at(edit group, 1ms * ms, [600]) }
  elsewhere = each(600, 700)
  group.send(elsewhere)
  group.send(600)

  settled_at = if elsewhere == 600 { 100 } else { 160 }
  for ms in 60..=200 by 10 {
    expect (step_at(edit group, 1ms * ms, [600]).status == :arrived) == (ms >= settled_at)
  }
}
