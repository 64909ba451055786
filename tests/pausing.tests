// Letting go of a desk's button.

import lockstep { Group, Mover, Settings }
import ./support/desk { blocked_desk, job, new_desk, usual }
import ./support/steps { step_at }

test "it eases in to a place that's a little further, either way" {
  (beginning, end, place, furthest) = each((0, 1000, 381, 571), (1000, 0, 619, 429))
  var desk = new_desk(Settings { ..usual, beginning })
  desk.group.send(end)
  last = desk.run_to(1500ms)
  expect last.leader == place and last.pace == 380.0
  desk.group.pause()
  expect desk.group.destination == furthest

  var twin = copy desk, pace = last.pace
  for step in desk.arrive_within(4s) {
    expect 0.0 <= pace - step.pace <= 40.0 and step == twin.tick()
    pace = step.pace
    twin.group.pause()
  }
}

test "at any pace, it goes no further than it needs to or than five response times" {
  var desk = new_desk()
  for _ in 0..500 {
    step = desk.tick()
    var paused = copy desk
    paused.group.pause()
    distance = paused.group.destination - step.leader
    expect 0 <= distance <= (step.pace / 2.0).ceil().to_int_clamped()
    if step.pace == 0.0 or paused.group.destination == 1000 { continue }

    // The leader can keep its pace for a step, and couldn't with a unit less.
    var nearer = copy paused
    nearer.group.send(paused.group.destination - 1)
    expect paused.tick().pace > step.pace - 1e-6 and nearer.tick().pace < step.pace
  }
}

test "pressing against an obstacle again and again doesn't tilt it further" {
  var desk = blocked_desk()
  for _ in 0..10 {
    desk.group.send(1000)
    for count in 0..400 {
      if count == 300 { desk.group.pause() }
      _ = desk.tick()
      expect desk.bodies[1].position <= 550.0
    }
  }
}

test "a pause leaves a waiting leader where it is, and doesn't end the jam" {
  var desk = blocked_desk()
  _ = desk.run_to(5s)
  desk.group.pause()
  step = desk.run_to(10s)
  expect desk.group.destination == 525 and step.status == :moving
  expect step.holding_back == 0 and step.commands[0].drive == 1.0
}

type Halt = stop | stop_and_resume | turn

test "a leader that has just been halted is paused where it is, even if it was paused before" {
  var desk = new_desk()
  _ = desk.run_to(1500ms)
  if each(false, true) { desk.group.pause() }
  halt = each(Halt.all)
  if halt == :turn { desk.group.send(0) } else { desk.group.stop() }
  if halt == :stop_and_resume { desk.group.resume() }
  desk.group.pause()
  expect desk.group.destination == 381
  expect (desk.try_tick().status == :stopped(:requested)) == (halt == :stop)
}

test "a second pause does nothing, unless the group has been sent elsewhere since" {
  var desk = blocked_desk()
  _ = desk.run_to(1500ms)
  desk.group.pause()
  expect desk.run_to(5s).leader == 525
  (sent, paused) = each((571, 571), (572, 525))
  desk.group.send(sent)
  desk.group.pause()
  expect desk.group.destination == paused
}

test "jobs alone don't ease in, so they're paused where the leader is" {
  var desk = new_desk(movers: [job, job])
  _ = desk.run_to(1500ms)
  desk.group.pause()
  expect desk.group.destination == 381 and desk.run_to(3s).status == :arrived
}

// How far a pause lets the leader go, when a mover has kept up for 30 s and the last step is late.
fn easing_after(response: Duration, period: Duration, lateness: Duration) -> Int {
  mover = Mover { travel: 1_000_000, strength: 1e9 }
  var group = Group.new([mover], Settings { max_mismatch: 10_000, top_pace: 100.0, response })
  var position = 0
  for ms in 0..=30_000 by period.ms() {
    time = 1ms * ms + (if ms == 30_000 { lateness } else { 0s })
    position = step_at(edit group, time, [position]).leader
  }

  group.pause()
  group.destination - position
}

test easing_after {
  70ms, 10ms, 0s   => 35
  100ms, 500ms, 0s => 1000  // A response counts as at least four steps,
  100ms, 10ms, 2s  => 50    // but not as four times a single late one.
}
