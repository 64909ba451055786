// Keeps several unequal movers at matching progress.
//
// Make a Group for each move, and call `step` with fresh readings at a steady rate. The package
// reads no clock and touches no device, so nothing is stopped while `step` isn't being called.

pub module

import ./leader { Leader, leash }
import ./safety { Spread }
import ./servo { Aim, Servo }
import ./setup
import ./tick { Tick }
import ./track { Track }

pub type Mover = setup.Mover
pub type Settings = setup.Settings
pub type SetupError = setup.SetupError
pub type Reading = safety.Reading
pub type Stop = safety.Stop
pub type Pair = safety.Pair
pub type Drive = servo.Drive

pub data Command {
  // How hard to drive it, from -1 to 1. A positive drive is toward higher positions.
  drive: Drive,

  // Where the mover should be now. In a stop it's none, which means to halt where it is.
  target: Int?,
}

pub type Status = moving | arrived | stopped(Stop)

pub data Step {
  status: Status,

  // There's always one for each mover, in order, even in a stop.
  commands: List<Command>,

  // The leader's place, from 0 to the longest travel.
  leader: Int,
}

pub type Group {
  settings: Settings,
  tracks: List<Track>,
  servos: List<Servo>,

  // The longest travel, which is where the leader ends.
  pub readonly span: Int,

  leader: Leader,
  last_step: LastStep? = none,
  stop_reason: Stop? = none,
} where servos.size == tracks.size

data LastStep { time: MonotonicTime, readings: List<Reading> }

pub fn Group.new(movers: [Mover], settings: Settings) -> Group fails SetupError {
  settings.check()
  span = setup.check_movers(movers)
  tracks = movers.map(mover => Track.new(mover.start, mover.travel, span))
  servos = movers.map(mover => Servo.new(mover.guessed_strength(settings), mover.is_one_way))
  Group { settings, tracks, servos, span, leader: Leader.new() }
}

// Takes one reading for each mover, in order, and returns what they should all do until the next
// step. Bad readings stop the group and don't fail the call, which would leave the movers running.
pub fn Group.step(edit self, readings: [Reading], now: MonotonicTime) -> Step {
  if @stop_reason is none { @stop_reason = @find_stop(readings, now) }
  if @stop_reason is some(reason) { return @halt(reason) }

  tick = Tick.new(now - (@last_step?.time else now), @settings.response)
  spread = safety.measure_spread(@tracks, readings)
  @observe(readings, tick)
  @last_step = LastStep { time: now, readings }

  pace = if @leader.place < @span { @settings.top_pace } else { 0.0 }
  for mover, reading in readings {
    @servos[mover].steer(@aim(@tracks[mover], reading, now, spread, pace), tick)
  }

  @leader.advance(pace * tick.elapsed, @leader_bound(spread))

  Step {
    status: if @has_arrived(readings) { :arrived } else { :moving },
    commands: List.filled_by(@tracks.size, mover => @command(mover)),
    leader: @leader.place,
  }
}

// Makes the steps from now on stop every mover. An earlier reason for stopping is kept.
pub fn Group.stop(edit self) {
  if @stop_reason is none { @stop_reason = :requested }
}

// Carries on after a stop. If the cause is still there, the next step stops again.
pub fn Group.resume(edit self) {
  if @stop_reason is none { return }
  @stop_reason = none
  @last_step = none
}

fn Group.find_stop(self, readings: [Reading], now: MonotonicTime) -> Stop? {
  if @last_step is some(last) and now < last.time { return :time_went_back }
  safety.find_stop(@tracks, readings, now, @settings.max_mismatch, @settings.stale_after)
}

fn Group.halt(edit self, reason: Stop) -> Step {
  for edit servo in @servos { servo.halt() }
  Step {
    status: :stopped(reason),
    commands: List.filled(@tracks.size, Command { drive: 0.0, target: none }),
    leader: @leader.place,
  }
}

fn Group.observe(edit self, readings: [Reading], tick: Tick) {
  last = @last_step else return
  for mover, track in @tracks {
    moved = track.distance(last.readings[mover].position, readings[mover].position)
    @servos[mover].observe(F64(moved), tick)
  }
}

// Corrects a mover against both the leader and the others.
fn Group.aim(
  self,
  track: Track,
  reading: Reading,
  now: MonotonicTime,
  spread: Spread?,
  pace: F64,
) -> Aim {
  speed = pace * track.share()
  lag = track.distance(reading.position, track.target(@leader.place))
  unseen = speed * (now - reading.taken).float_seconds()
  var aim = Aim { speed, error: F64(lag) - unseen, is_lagging: lag > 0, allowance: 1.0 }

  if spread is some(group) and track.stretch(reading.position) is some(stretch) {
    // The middle is between the two extremes, and isn't a mean, since the limit is on the extremes.
    aim.error += F64(stretch.distance_to(group.rear + (group.front - group.rear) / 2))
      * track.share()
    aim.allowance = allowance(F64(stretch.first - group.rear) / F64(@settings.max_mismatch))
  }

  aim
}

// A mover's forward drive fades out as its lead on the slowest goes from half of the limit to nine
// tenths. Unlike the corrections, this doesn't depend on having learned the mover well.
fn allowance(lead: F64) -> F64 { ((0.9 - lead) / 0.4).clamp(0.0, 1.0) }

fn Group.command(self, mover: Size) -> Command {
  track = @tracks[mover]
  drive = @servos[mover].drive
  Command {
    drive: if track.travel < 0 { -drive } else { drive },
    target: track.target(@leader.place),
  }
}

// The furthest that the leader may go, given where the slowest mover is.
fn Group.leader_bound(self, spread: Spread?) -> Int {
  rear = spread?.rear else return @span
  Int((rear + leash(@settings.max_mismatch)).clamp(0, @span))
}

fn Group.has_arrived(self, readings: [Reading]) -> Bool {
  if @leader.place < @span { return false }
  for mover, track in @tracks {
    if track.distance(readings[mover].position, track.end()).abs() > @settings.tolerance {
      return false
    }
  }

  true
}
