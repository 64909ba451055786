// Machines and readings that nobody chose by hand.

import lockstep { Group, Kind, Mover, Reading, Settings, Step }
import random
import ./support/numbers { between, whole }
import ./support/rig { Motor, Rig, Sensor }
import ./support/steps { targets }

type Trouble = no_trouble | jam | extra_load

test "any reasonable machine arrives, whatever trouble it has" (seed: u64, trouble: Trouble) {
  var rng = random.new(seed)
  top_pace = between(edit rng, 500.0, 10_000.0)
  var motors = List<Motor>()
  for _ in 0..1 + rng.below(5) {
    share = if motors.is_empty() { 1.0 } else { between(edit rng, 0.3, 1.0) }
    direction = if rng.below(2) == 0 { 1 } else { -1 }
    motors.push(Motor {
      travel: direction * whole(5.0 * top_pace * share),
      strength: top_pace * between(edit rng, 0.6, 6.0),
      weight: between(edit rng, 0.0, 0.3),
      friction: between(edit rng, 0.0, 0.2),
      inertia: 1ms * rng.below(40),
    })
  }

  max_mismatch = whole(top_pace * between(edit rng, 0.5, 1.0))
  var rig = Rig.new(motors, Settings { max_mismatch, top_pace })
  expect_to_arrive(edit rig, trouble, 90s)
}

// The first mover has its trouble for a second and a half, and then they get this long to finish.
fn run_with_trouble(edit rig: Rig, trouble: Trouble, time_allowed: Duration) -> Step {
  _ = rig.run_for(2s)
  first = rig.motors[0]
  rig.motors[0].is_jammed = trouble == :jam
  if trouble == :extra_load {
    // A weight would pull a job toward a lower end by itself.
    rig.motors[0].weight += if first.is_copy_job and first.travel < 0 { -0.3 } else { 0.3 }
  }

  _ = rig.run_for(1500ms)
  rig.motors[0].is_jammed = false
  rig.motors[0].weight = first.weight
  rig.run_for(time_allowed)
}

fn expect_to_arrive(edit rig: Rig, trouble: Trouble, time_allowed: Duration) {
  step = run_with_trouble(edit rig, trouble, time_allowed)
  expect step.status == :arrived
  expect targets(step) == rig.motors.map(motor => motor.travel)
}

type Kinds = motors | jobs | mixed
type Travels = similar | any_length | few_units
type Ramp = no_ramp | half_advised | advised | five_responses

// A travel as a part of the longest, which takes five seconds at the top pace.
fn draw_share(edit rng: random.Rng, travels: Travels, top_pace: F64) -> F64 {
  match travels {
    :similar => F64(0.3).pow(rng.float())
    :any_length => F64(0.001).pow(rng.float())
    :few_units => between(edit rng, 1.0, 20.0) / (5.0 * top_pace)
  }
}

// Returns a machine and what its user would say of it, which is only roughly right. `share` is its
// part of the longest travel.
fn draw_mover(edit rng: random.Rng, kind: Kind, top_pace: F64, share: F64) -> (Motor, Mover) {
  travel = (if rng.below(2) == 0 { 1 } else { -1 }) * whole(5.0 * top_pace * share)

  // It's either geared down to suit its travel, or as fast as if it had the longest.
  pace = if rng.below(2) == 0 { top_pace * share } else { top_pace }
  strength = pace * between(edit rng, 0.6, 6.0)
  mover = Mover { travel, kind, strength: 4.0 * pace }
  if kind == :job {
    job = Motor { travel, strength, inertia: 0s, noise: 0.3, is_copy_job: true, position: 0.0 }
    return (job, mover)
  }

  weight = between(edit rng, 0.0, 0.3)
  friction = between(edit rng, 0.0, 0.2)
  motor = Motor { travel, strength, weight, friction, inertia: 1ms * rng.below(40) }
  (motor, Mover { ..mover, load: weight + friction * between(edit rng, -1.0, 1.0) })
}

// The longest that README.md advises. The first mover has the longest travel.
fn advised_ramp(motors: [Motor], max_mismatch: Int, response: Duration) -> Duration {
  var seconds = response.float_seconds()
  for motor in motors.filter(motor => not motor.is_copy_job) {
    own_limit = F64(max_mismatch) * F64(motor.travel.abs()) / F64(motors[0].travel.abs())
    seconds = min(seconds, own_limit / motor.strength)
  }

  Duration.from_float_seconds(seconds) else panic("it's a short time")
}

// Late readings are up to 55 ms old, and each mover's have their own age. With the inertia, a
// change of drive then takes up to 100 ms to show, so the response is twice that, as README.md
// asks. The group is given a top pace that's `haste` times the one that the machine is built for.
fn draw_rig(
  seed: u64,
  kinds: Kinds,
  are_late: Bool,
  travels: Travels,
  haste: F64 = 1.0,
  tolerance: Int = 0,
  ramp: Ramp = :no_ramp,
) -> Rig {
  var rng = random.new(seed), motors = List<Motor>(), movers = List<Mover>()
  top_pace = between(edit rng, 500.0, 10_000.0)
  for index in 0..2 + rng.below(4) {
    is_job = kinds == :jobs or (kinds == :mixed and rng.below(2) == 0)
    share = if index == 0 { 1.0 } else { draw_share(edit rng, travels, top_pace) }
    (motor, mover) = draw_mover(edit rng, if is_job { :job } else { :motor }, top_pace, share)
    late = Sensor { interval: 1 + rng.below(3), delay: rng.below(4) }
    motors.push(if are_late { Motor { ..motor, sensor: late } } else { motor })
    movers.push(mover)
  }

  response = if are_late { 200ms } else { 100ms }
  max_mismatch = whole(top_pace * response.float_seconds() * between(edit rng, 5.0, 10.0))
  var settings = Settings { max_mismatch, top_pace: haste * top_pace, response, tolerance }
  settings.ramp = match ramp {
    :no_ramp => 0s
    :half_advised => advised_ramp(motors, max_mismatch, response) / 2
    :advised => advised_ramp(motors, max_mismatch, response)
    :five_responses => 5 * response
  }

  Rig.with_movers(motors, movers, settings)
}

test "motors and jobs arrive, even if their readings are late and uneven" (
  seed: u64,
  kinds: Kinds,
  are_late: Bool,
  trouble: Trouble,
) {
  var rig = draw_rig(seed, kinds, are_late, :similar)
  expect_to_arrive(edit rig, trouble, if kinds == :jobs { 20s } else { 5m })
}

// A sticky motor that's far too strong for its travel takes seconds to inch over each unit.
test "motors and jobs arrive, even if some travels are a thousandth of the longest" (
  seed: u64,
  kinds: Kinds,
  are_late: Bool,
  trouble: Trouble,
) {
  var rig = draw_rig(seed, kinds, are_late, :any_length)
  expect_to_arrive(edit rig, trouble, if kinds == :jobs { 20s } else { 10m })
}

type Exponent = Int where 1 <= it <= 20

test "a top pace that no mover can reach is never planned, and they still arrive" (
  seed: u64,
  kinds: Kinds,
  are_late: Bool,
  exponent: Exponent,
) {
  var rig = draw_rig(seed, kinds, are_late, :similar, haste: F64(10.0).pow(F64(exponent)))
  loop {
    step = rig.tick()

    // A load that helps can double a mover's speed. The first mover has the longest travel.
    expect step.pace <= 2.0 * rig.group.learned()[0].strength
    if step.status == :arrived { break }
    expect step.status == :moving and rig.time < 10m
  }
}

test "movers that are together arrive, wherever a stop has left them" (
  seed: u64,
  kinds: Kinds,
  are_late: Bool,
) {
  move_in_stop(draw_rig(seed, kinds, are_late, :similar), kinds)
}

fn move_in_stop(take rig: Rig, kinds: Kinds) {
  _ = rig.run_for(3s)

  // Only motors can be outside their travels.
  progress = between(edit rig.rng, 0.0, 1.0)
  beyond = if kinds == :motors { between(edit rig.rng, -1.0, 1.0) } else { 0.0 }
  for edit motor in rig.motors { motor.position = F64(motor.travel) * (progress + beyond) }
  rig.stop_and_resume()
  expect rig.run_for(10m).status == :arrived
}

test "motors back away from an obstacle, in one go or after a short try" (
  seed: u64,
  are_late: Bool,
  has_short_travels: Bool,
  tries_first: Bool,
) {
  travels: Travels = if has_short_travels { :any_length } else { :similar }
  back_away(draw_rig(seed, :motors, are_late, travels), tries_first)
}

fn back_away(take rig: Rig, tries_first: Bool) {
  _ = rig.run_for(10ms * rig.rng.below(300))
  blocked = rig.rng.below(rig.motors.size)
  rig.motors[blocked].end_stop = rig.motors[blocked].position
  leader = rig.hold_for(10ms * rig.rng.below(400)).leader
  if tries_first {
    rig.group.send(max(leader - 1, 0))
    _ = rig.hold_for(2s)
  }

  rig.group.send(0)
  expect rig.run_for(10m).status == :arrived
}

test "motors arrive, however they've been sent up and down and jammed" (
  seed: u64,
  are_late: Bool,
  has_short_travels: Bool,
) {
  travels: Travels = if has_short_travels { :any_length } else { :similar }
  send_with_jams(draw_rig(seed, :motors, are_late, travels))
}

fn send_with_jams(take rig: Rig) {
  var is_going_out = true
  for _ in 0..6 {
    // A jam is freed just as the group is sent on. A strong motor with a short travel would leap if
    // it kept its drive, which README.md warns of, so one of those only jams before a turn.
    turns = rig.rng.below(3) > 0
    jammed = if turns { rig.rng.below(rig.motors.size) } else { 0 }
    _ = rig.hold_for(10ms * rig.rng.below(400))
    rig.motors[jammed].is_jammed = rig.rng.below(2) == 0
    leader = rig.hold_for(10ms * rig.rng.below(300)).leader
    rig.motors[jammed].is_jammed = false

    if turns { is_going_out = not is_going_out }
    room = if is_going_out { rig.group.span - leader } else { leader }
    if room == 0 { break }
    distance = 1 + rig.rng.below(room)
    rig.group.send(if is_going_out { leader + distance } else { leader - distance })
  }

  expect rig.run_for(10m).status == :arrived
}

test "motors and jobs arrive at each place that they're sent on to or paused at" (
  seed: u64,
  kinds: Kinds,
  are_late: Bool,
  has_short_travels: Bool,
) {
  travels: Travels = if has_short_travels { :any_length } else { :similar }
  var rig = draw_rig(seed, kinds, are_late, travels), leader = 0
  for _ in 0..4 {
    rig.group.send(leader + rig.rng.below(rig.group.span - leader + 1))
    if rig.rng.below(2) == 0 {
      _ = rig.hold_for(10ms * rig.rng.below(200))
      rig.group.pause()
    }

    step = rig.run_for(10m)
    leader = step.leader
    expect step.status == :arrived and leader == rig.group.destination
  }
}

type Tolerance = Int where 2 <= it <= 40

test "a motor that meets an end stop is eased off, and the jobs still finish" (
  seed: u64,
  has_jobs: Bool,
  are_late: Bool,
  tolerance: Tolerance,
) {
  kinds: Kinds = if has_jobs { :mixed } else { :motors }
  _ = meet_end_stop(draw_rig(seed, kinds, are_late, :similar, tolerance: tolerance))
}

test "an end stop within the tolerance is a jam if it keeps the leader from its end" {
  expect meet_end_stop(draw_rig(64, :mixed, false, :similar, tolerance: 22)) == :jammed
}

type Outcome = no_motor | jammed | eased_off

// Blocks the first motor half of the tolerance short of its end, and checks what follows.
fn meet_end_stop(take rig: Rig) -> Outcome {
  blocked = rig.motors.find_where(motor => not motor.is_copy_job) else return :no_motor
  travel = rig.motors[blocked].travel
  rig.motors[blocked].end_stop = F64(travel - travel.sign() * (rig.settings.tolerance / 2)) + 0.5

  // If it reaches full drive before the leader is at its end, the leader waits, and that's a jam.
  first = rig.run_for(5m)
  if first.leader < rig.group.span {
    expect first.status == :moving and first.holding_back == blocked
    expect first.commands[blocked].drive == F64(travel.sign())
    return :jammed
  }

  expect first.status == :arrived
  step = rig.hold_for(100 * rig.settings.response)
  expect step.status == :arrived
  expect step.commands[blocked].drive.is_near(rig.group.learned()[blocked].load, 0.1)
  expect rig.motors.all(motor => not motor.is_copy_job or motor.reading() == motor.travel)
  :eased_off
}

test "columns that are loaded after they arrive are held up, and come to rest" (
  seed: u64,
  are_late: Bool,
  has_friction: Bool,
  tolerance: Tolerance,
) {
  load_after_arriving(
    draw_rig(seed, :motors, are_late, :similar, tolerance: tolerance),
    has_friction,
  )
}

fn load_after_arriving(take rig: Rig, has_friction: Bool) {
  for edit motor in rig.motors {
    if not has_friction { motor.friction = 0.0 }
  }

  expect rig.run_for(5m).status == :arrived

  // This is never learned, so they're eased off to less than holds them.
  extra = between(edit rig.rng, 0.1, 0.35)
  for edit motor in rig.motors { motor.weight += extra }
  _ = rig.hold_for(2m)
  for _ in 0..1000 { expect rig.tick().status == :arrived }
}

test "jobs arrive, even if a single unit of theirs is more than the limit" (
  seed: u64,
  are_late: Bool,
  trouble: Trouble,
) {
  var rig = draw_rig(seed, :jobs, are_late, :few_units)
  expect_to_arrive(edit rig, trouble, 30s)
}

// A motor can coast or creep through a unit unseen, so these can't all arrive. See NOTES.md.
test "motors of a few units seldom stop, and only if a unit is more than a third of the limit" {
  set_time_limit(120s)
  var stops = 0
  for seed in 0..500 {
    var rig = draw_rig(u64(seed), :motors, are_late: false, travels: :few_units)
    step = run_with_trouble(edit rig, Trouble.all[seed % 3], 20m)
    if step.status == :arrived { continue }

    :stopped(:mismatch(pair)) = step.status else panic("seed {seed} ended as {step.status}")
    shortest = min(rig.motors[pair.ahead].travel.abs(), rig.motors[pair.behind].travel.abs())
    expect 3 * rig.group.span > shortest * rig.settings.max_mismatch
    stops += 1
  }

  expect stops <= 5
}

test "with the advised ramp, motors and jobs arrive, whatever trouble they have" (
  seed: u64,
  has_jobs: Bool,
  are_late: Bool,
  has_short_travels: Bool,
  trouble: Trouble,
) {
  travels: Travels = if has_short_travels { :any_length } else { :similar }
  var rig =
    draw_rig(seed, if has_jobs { :mixed } else { :motors }, are_late, travels, ramp: :advised)
  expect_to_arrive(edit rig, trouble, 10m)
}

type Ordeal = obstacle(Bool) | jams | presses | stop

fn go_through(take rig: Rig, ordeal: Ordeal) {
  match ordeal {
    :obstacle(tries_first) => back_away(rig, tries_first)
    :jams => send_with_jams(rig)
    :presses => send_and_pause(rig)
    :stop => {
      _ = rig.run_for(3s)
      rig.stop_and_resume()
      expect rig.run_for(10m).status == :arrived
    }
  }
}

// Sends the motors down and up by turns, and pauses about half of those moves.
fn send_and_pause(take rig: Rig) {
  var leader = 0
  for move in 0..6 {
    (least, most) = if move % 2 == 0 { (0, leader) } else { (leader, rig.group.span) }
    rig.group.send(least + rig.rng.below(most - least + 1))
    leader = rig.hold_for(10ms * rig.rng.below(400)).leader
    if rig.rng.below(2) == 0 {
      rig.group.pause()
      step = rig.run_for(10m)
      expect step.status == :arrived
      leader = step.leader
    }
  }

  expect rig.run_for(10m).status == :arrived
}

test "with the advised ramp, motors arrive however they're sent, blocked or stopped" (
  seed: u64,
  are_late: Bool,
  has_short_travels: Bool,
  ordeal: Ordeal,
) {
  travels: Travels = if has_short_travels { :any_length } else { :similar }
  go_through(draw_rig(seed, :motors, are_late, travels, ramp: :advised), ordeal)
}

test "with half of the advised ramp, movers arrive wherever a stop has left them" (
  seed: u64,
  kinds: Kinds,
  are_late: Bool,
) {
  move_in_stop(draw_rig(seed, kinds, are_late, :similar, ramp: :half_advised), kinds)
}

test "with the advised ramp, a motor doesn't chatter for good on the edge of a coarse unit" {
  send_and_pause(draw_rig(each(17, 217, 645), :motors, false, :any_length, ramp: :advised))
}

test "with the advised ramp, a held motor is eased off an end stop, and a loaded one is held up" (
  seed: u64,
  are_late: Bool,
  has_friction: Bool,
  tolerance: Tolerance,
) {
  set_time_limit(120s)
  rig = draw_rig(seed, :motors, are_late, :similar, tolerance: tolerance, ramp: :advised)
  _ = meet_end_stop(rig)
  load_after_arriving(rig, has_friction)
}

// It's a jam that's freed that a longer ramp harms first. See README.md.
test "a ramp of five response times doesn't keep similar motors from turning or backing away" (
  seed: u64,
  are_late: Bool,
  has_obstacle: Bool,
  tries_first: Bool,
) {
  rig = draw_rig(seed, :motors, are_late, :similar, ramp: :five_responses)
  go_through(rig, if has_obstacle { :obstacle(tries_first) } else { :presses })
}

table Speed | value: F64 {
  least     | 1e-30
  slow      | 1.0
  fast      | 1e9
  most      | 1e30
}

table Wait | value: Duration {
  no_time  | 0s
  instant  | 1us
  short    | 10ms
  long     | 1000h
}

data WildMover { start: Int, travel: Int, kind: Kind, strength: Speed }
data WildStep { wait: Wait, positions: [Int?; 3], resumes: Bool, sent_to: Int?, pauses: Bool }

// Where a position is none, the mover is on its last target, so that some runs get a long way.
test "no setup or reading makes a step panic or give a number that isn't finite" (
  wild_movers: [WildMover; 3],
  max_mismatch: Int,
  top_pace: Speed,
  response: Wait,
  tolerance: Size,
  ramp: Wait,
  steps: List<WildStep>,
) {
  movers = wild_movers.map(wild => {
    Mover { start: wild.start, travel: wild.travel, kind: wild.kind, strength: wild.strength.value }
  })

  settings = Settings {
    max_mismatch,
    top_pace: top_pace.value,
    response: response.value,
    tolerance,
  }

  take_wild_steps(movers, settings, steps)
  take_wild_steps(movers, Settings { ..settings, ramp: max(ramp.value, 1us) }, steps)
}

fn take_wild_steps(movers: [Mover], settings: Settings, steps: [WildStep]) {
  var group = Group.new(movers, settings) catch _ { return }
  var now = MonotonicTime.distant_past(), aims = movers.map(mover => mover.start)
  for wild in steps {
    if wild.resumes { group.resume() }
    if wild.sent_to is some(place) {
      group.send(place) catch _ {}
    }

    if wild.pauses { group.pause() }
    for _ in 0..20 {
      now += wild.wait.value
      readings = List.filled_by(3, index => {
        Reading { position: wild.positions[index] else aims[index], taken: now }
      })

      step = group.step(readings, now)
      expect 0.0 <= step.pace <= settings.top_pace
      expect group.learned().all(learned => learned.strength.is_finite() and learned.strength > 0.0)
      expect group.learned().all(learned => learned.load.abs() <= 1.0)
      for index, command in step.commands {
        if command.target is some(target) { aims[index] = target }
      }
    }
  }
}

// Movers that keep up are the ones that are learned from, so this is where a float could overflow
// and make a step panic.
test "a long move of any size keeps its numbers finite, and the leader to its pace" (seed: u64) {
  var rng = random.new(seed)
  span = whole(F64(10.0).pow(between(edit rng, 2.0, 18.0)))
  period = 1us * whole(F64(10.0).pow(between(edit rng, 0.0, 9.0)))
  top_pace = F64(span) / period.float_seconds() / between(edit rng, 50.0, 500.0)
  movers = List.filled_by(3, index => Mover {
    travel: span / (1 + index * rng.below(1000)),
    kind: Kind.all[rng.below(2)],
    strength: min(top_pace * F64(10.0).pow(between(edit rng, -3.0, 20.0)), 1e30),
    load: between(edit rng, -1.0, 1.0),
  })

  response = period * (1 + rng.below(20))
  var group = Group.new(movers, Settings { max_mismatch: span, top_pace, response })
  var now = MonotonicTime.distant_past(), positions = movers.map(mover => mover.start), leader = 0
  for _ in 0..1000 {
    elapsed = period * rng.below(3)
    now += elapsed
    step = group.step(positions.map(position => Reading { position, taken: now }), now)
    expect step.status is not :stopped(_) and 0.0 <= step.pace <= top_pace
    expect group.learned().all(learned => learned.strength.is_finite() and learned.load.is_finite())

    // Its place is a whole number, and the end may cut its last advance short.
    surplus = F64(step.leader - leader) - step.pace * elapsed.float_seconds()
    rounding = 1.0 + 1e-12 * F64(span)
    expect surplus <= rounding and (surplus >= -rounding or step.leader == span)

    leader = step.leader
    positions = targets(step)
  }
}

test "holding a motor of any strength keeps its drive a number, and short of full" (
  strength: Speed,
  response: Wait,
  steps: List<(Wait, Int)>,
) {
  most = Int.max_value()
  settings = Settings {
    max_mismatch: most,
    top_pace: 1.0,
    response: max(response.value, 1us),
    tolerance: most,
  }

  var group = Group.new([Mover { travel: 0, strength: strength.value }], settings)
  var now = MonotonicTime.distant_past()
  for (wait, position) in steps {
    for _ in 0..20 {
      now += wait.value
      step = group.step([Reading { position: position / 2, taken: now }], now)
      expect step.status == :arrived and step.commands[0].drive.abs() < 1.0
    }
  }
}
