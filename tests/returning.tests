// Sending a group back the way that it came.

import lockstep { Group, Mover, Pair, Reading, Settings }
import ./support/desk { blocked_desk, new_desk, usual }
import ./support/drawn_rigs { Travels, draw_rig }
import ./support/ordeals { back_away, send_with_jams }
import ./support/steps { targets }

test "it goes from preset to preset, whether or not it would sink" {
  var desk = new_desk(weight: each(0.0, 0.2))
  for preset in [600, 200, 1000] {
    desk.group.send(preset)
    steps = desk.arrive_within(6s)
    expect targets(steps[steps.size - 1]) == [preset, preset]
    if preset == 200 {
      for at in 1..steps.size { expect 200 <= steps[at].leader <= steps[at - 1].leader }
    }
  }
}

test "a place gives the same targets, whichever way the leader came" {
  movers = [Mover { travel: 3000 }, Mover { start: 500, travel: -1500 }]
  var desk = new_desk(Settings { ..usual, beginning: 3000 }, movers)
  desk.move_to([3000.0, -1000.0])
  for (place, second_target) in [(1001, 0), (0, 500), (1001, 0)] {
    desk.group.send(place)
    expect desk.arrive_within(12s).last().map(step => targets(step)) == [place, second_target]
  }
}

test "sent the other way, it halts at once, and sets off as it did at the start" {
  var desk = new_desk(), fresh = new_desk()
  expect desk.run_to(1500ms).leader == 381
  desk.group.send(0)
  first = desk.tick()
  expect first.leader == 381 and first.pace == 0.0 and fresh.tick().pace == 0.0
  for _ in 0..50 { expect desk.tick().pace == fresh.tick().pace }
}

test "it backs away from an obstacle" {
  var desk = blocked_desk()
  jammed = desk.run_to(5s)
  expect jammed.leader == 525 and jammed.commands[0].drive == 1.0
  desk.group.send(0)
  _ = desk.run_to(5990ms)
  expect desk.arrive_within(6s).all(step => step.commands[0].drive < 1.0)
}

test "the leader waits for a mover that jams on the way back" {
  var desk = new_desk(Settings { ..usual, beginning: 1000 })
  desk.bodies[0].floor = 500.0
  desk.group.send(0)
  step = desk.run_to(5s)
  expect step.status == :moving and step.commands[0].drive == -1.0 and step.holding_back == 0
  expect step.pace == 0.0 and 475 <= step.leader <= 499
}

test "sending doesn't end a stop, and it resumes toward the latest destination" {
  var desk = new_desk()
  _ = desk.run_to(1500ms)
  desk.group.stop()
  desk.group.send(100)
  for _ in 0..10 {
    step = desk.try_tick()
    expect step.status == :stopped(:requested)
    expect step.commands.all(command => command.drive == 0.0)
  }

  desk.group.resume()
  expect desk.arrive_within(6s).last()?.leader == 100
}

test "the mover that's behind on the way back is blamed, until the leader is sent out again" {
  var desk = new_desk()
  desk.group.send(600)
  _ = desk.arrive_within(6s)
  desk.group.send(0)

  // Its own place is neither way.
  (next, behind) = each((0, 1), (600, 1), (601, 0))
  desk.group.send(next)
  desk.move_to([600.0, 651.0])
  step = desk.try_tick()
  expect step.status == :stopped(:mismatch(Pair { ahead: 1 - behind, behind }))
  expect step.holding_back == behind
}

type Sign = Int where -1 <= it <= 1
type Offset = Int where -30 <= it <= 30

// The other group is on its way out, so it follows the rules that don't depend on turning.
test "going back is just like going out from the other end" (
  signs: [Sign; 2],
  tolerance: u8,
  offsets: List<[Offset; 3]>,
) {
  travels: List<Int> = [200, 200 * signs[0], 200 * signs[1]]
  settings = Settings { ..usual, tolerance: Int(tolerance) / 8 }
  movers = travels.map(travel => Mover { travel, load: 0.1 })
  var back = Group.new(movers, Settings { ..settings, beginning: 200 })
  back.send(0)
  reversed = movers.map(mover => Mover { ..mover, start: mover.travel, travel: -mover.travel })
  var out = Group.new(reversed, settings)

  var now = MonotonicTime.distant_past(), aims = travels

  // A motor that's ahead just after a turn has a rule of its own, so they begin on their targets.
  on_targets = aims.map(position => Reading { position, taken: now })
  expect back.step(on_targets, now).commands == out.step(on_targets, now).commands

  for offset in offsets {
    for count in 0..60 {
      now += 10ms
      readings = List.filled_by(3, index => {
        Reading { position: aims[index] + (if count < 20 { offset[index] } else { 0 }), taken: now }
      })

      var step = back.step(readings, now)
      step.leader = 200 - step.leader
      expect step == out.step(readings, now) and back.learned() == out.learned()
      if step.status is not :stopped(_) { aims = targets(step) }
      back.resume()
      out.resume()
    }
  }
}

test "a motor isn't pushed hard into an obstacle that the group is backing away from" {
  var desk = blocked_desk()
  _ = desk.run_to(5s)
  if each(false, true) {
    // This leaves its target beyond the obstacle, so it's a jam again.
    desk.group.send(520)
    expect desk.run_to(8s).commands[0].drive == 1.0
  }

  if each(false, true) { desk.group.stop() }
  desk.group.send(0)
  desk.group.resume()
  for _ in 0..50 { expect desk.tick().commands[0].drive < 0.3 }
  _ = desk.arrive_within(6s)
}

test "a desk that would sink isn't dropped when it's turned" {
  var desk = new_desk(weight: 0.3)
  _ = desk.arrive_within(8s)
  for preset in [100, 900] {
    desk.group.send(preset)
    for _ in 0..100 {
      readings = desk.positions()
      step = desk.tick()
      expect readings.all(reading => (reading - step.leader).abs() <= 10)
    }

    _ = desk.arrive_within(8s)
  }
}

test "a load that has been lifted off isn't pushed against after a turn" {
  var desk = new_desk(weight: 0.4)
  _ = desk.arrive_within(10s)
  desk.set_weight(0.0)
  _ = desk.run_to(20s)
  desk.group.send(0)
  expect desk.tick().commands.all(command => command.drive < 0.1)
}

test "a jam isn't taken for a load after a turn, and the strength is learned afresh" {
  var desk = blocked_desk()
  _ = desk.run_to(each(1900ms, 2s, 5s))
  desk.group.send(0)
  learned = desk.group.learned()[0]
  expect learned.load.abs() < 0.1 and learned.strength == 4.0 * usual.top_pace
}

test "motors back away from an obstacle, in one go or after a short try" (
  seed: u64,
  are_late: Bool,
  has_short_travels: Bool,
  tries_first: Bool,
) {
  travels: Travels = if has_short_travels { :any_length } else { :similar }
  back_away(draw_rig(seed, :motors, are_late, travels), tries_first)
}

test "motors arrive, however they've been sent up and down and jammed" (
  seed: u64,
  are_late: Bool,
  has_short_travels: Bool,
) {
  travels: Travels = if has_short_travels { :any_length } else { :similar }
  send_with_jams(draw_rig(seed, :motors, are_late, travels))
}
