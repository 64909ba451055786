// Sending a desk to places along its way.

import lockstep { Group, Kind, Mover, SendError }
import ./support/desk { Desk, usual }

test "it eases in to a destination just as it does to the end of a travel that long" {
  var sent = Desk.new(), short = Desk.new()
  expect sent.group.destination == 1000
  sent.group.send(600)
  short.group = Group.new([Mover { travel: 600 }, Mover { travel: 600 }], usual)
  expect sent.group.destination == 600 and sent.arrive(6s) == short.arrive(6s)
}

test "sent further, it keeps its pace" {
  var desk = Desk.new([each(Kind.all), :job])
  desk.group.send(700)
  expect desk.run_to(1500ms).pace == 380.0
  desk.group.send(1000)
  expect desk.tick().pace == 380.0
}

test "sent on after a rest, it sets off gently" {
  var desk = Desk.new([each(Kind.all), :job])
  desk.group.send(300)
  expect desk.run_to(5s).leader == 300
  desk.group.send(1000)
  expect 0.0 < desk.tick().pace < 4.0
}

test "the leader doesn't pass a destination that's too near to ease in to" {
  var desk = Desk.new()
  expect desk.run_to(1500ms).leader == 381
  destination = each(381, 382, 390)
  desk.group.send(destination)
  expect desk.arrive(4s).all(step => step.leader <= destination)
}

test "a destination outside the span is refused, and changes nothing" {
  var desk = Desk.new([each(Kind.all), :job])
  _ = desk.run_to(1500ms)
  var twin = copy desk
  expect desk.group.send(each(-1, 1001, Int.min_value(), Int.max_value())) fails :bad_destination
  expect desk.group.destination == 1000
  for _ in 0..600 { expect desk.tick() == twin.tick() }
  expect "{SendError.bad_destination}" == "a destination has to be from 0 to the longest travel"
}

test "a button may send it to the same place in every step" {
  var desk = Desk { ..Desk.new(), weight: 0.2 }
  desk.group.send(600)
  var twin = copy desk
  for _ in 0..800 {
    desk.group.send(600)
    expect desk.tick() == twin.tick()
  }
}
