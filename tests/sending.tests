// Sending a group to places along its way.

import lockstep { Mover, SendError }
import ./support/desk { column, job, new_desk }
import ./support/drawn_rigs { Kinds, Travels, draw_rig }

test "it eases in to a destination just as it does to the end of a travel that long" {
  var sent = new_desk(), short = new_desk(movers: [Mover { travel: 600 }, Mover { travel: 600 }])
  expect sent.group.destination == 1000
  sent.group.send(600)
  expect sent.group.destination == 600 and sent.arrive_within(6s) == short.arrive_within(6s)
}

test "sent further, it keeps its pace" {
  var desk = new_desk(movers: [each(column, job), job])
  desk.group.send(700)
  expect desk.run_to(1500ms).pace == 380.0
  desk.group.send(1000)
  expect desk.tick().pace == 380.0
}

test "sent on after a rest, it sets off gently" {
  var desk = new_desk(movers: [each(column, job), job])
  desk.group.send(300)
  expect desk.run_to(5s).leader == 300
  desk.group.send(1000)
  expect 0.0 < desk.tick().pace < 4.0
}

test "the leader doesn't pass a destination that's too near to ease in to" {
  var desk = new_desk()
  expect desk.run_to(1500ms).leader == 381
  destination = each(381, 382, 390)
  desk.group.send(destination)
  expect desk.arrive_within(4s).all(step => step.leader <= destination)
}

test "a destination outside the span is refused, and changes nothing" {
  var desk = new_desk(movers: [each(column, job), job])
  _ = desk.run_to(1500ms)
  var twin = copy desk
  expect desk.group.send(each(-1, 1001, Int.min_value(), Int.max_value())) fails :bad_destination
  expect desk.group.destination == 1000
  for _ in 0..600 { expect desk.tick() == twin.tick() }
  expect "{SendError.bad_destination}" == "a destination has to be from 0 to the longest travel"
}

test "a button may send it to the same place in every step" {
  var desk = new_desk(weight: 0.2)
  desk.group.send(600)
  var twin = copy desk
  for _ in 0..800 {
    desk.group.send(600)
    expect desk.tick() == twin.tick()
  }
}

test "motors and jobs arrive at each place that they're sent on to or paused at" (
  seed: u64,
  kinds: Kinds,
  are_late: Bool,
  has_short_travels: Bool,
) {
  travels: Travels = if has_short_travels { :any_length } else { :similar }
  var rig = draw_rig(seed, kinds, are_late, travels), leader = 0
  for _ in 0..4 {
    rig.group.send(leader + rig.rng.below(rig.group.span - leader + 1))
    if rig.rng.below(2) == 0 {
      _ = rig.hold_for(10ms * rig.rng.below(200))
      rig.group.pause()
    }

    step = rig.run_for(10m)
    leader = step.leader
    expect step.status == :arrived and leader == rig.group.destination
  }
}
