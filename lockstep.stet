// Keeps several unequal movers at matching progress.
//
// Make a Group for each move, and call `step` with fresh readings at a steady rate. The package
// reads no clock and touches no device, so nothing is stopped while `step` isn't being called.

pub module

import ./leader { Leader, leash }
import ./safety
import ./setup
import ./track { Track }

pub type Mover = setup.Mover
pub type Settings = setup.Settings
pub type SetupError = setup.SetupError
pub type Reading = safety.Reading
pub type Stop = safety.Stop
pub type Pair = safety.Pair

pub data Command {
  // Where the mover should be now. In a stop it's none, which means to halt where it is.
  target: Int?,
}

pub type Status = moving | arrived | stopped(Stop)

pub data Step {
  status: Status,

  // There's always one for each mover, in order, even in a stop.
  commands: List<Command>,

  // The leader's place, from 0 to the longest travel.
  leader: Int,
}

pub type Group {
  settings: Settings,
  tracks: List<Track>,

  // The longest travel, which is where the leader ends.
  pub readonly span: Int,

  leader: Leader,
  last_step: MonotonicTime? = none,
  stop_reason: Stop? = none,
}

pub fn Group.new(movers: [Mover], settings: Settings) -> Group fails SetupError {
  settings.check()
  span = setup.check_movers(movers)
  tracks = movers.map(mover => Track.new(mover.start, mover.travel, span))
  Group { settings, tracks, span, leader: Leader.new() }
}

// Takes one reading for each mover, in order, and returns what they should all do until the next
// step. Bad readings stop the group and don't fail the call, which would leave the movers running.
pub fn Group.step(edit self, readings: [Reading], now: MonotonicTime) -> Step {
  if @stop_reason is none { @stop_reason = @find_stop(readings, now) }
  if @stop_reason is some(reason) { return @stopped_step(reason) }

  elapsed = now - (@last_step else now)
  @last_step = now
  @leader.advance(@settings.top_pace * elapsed.float_seconds(), @leader_bound(readings))

  Step {
    status: if @has_arrived(readings) { :arrived } else { :moving },
    commands: @tracks.map(track => Command { target: track.target(@leader.place) }),
    leader: @leader.place,
  }
}

// Makes the steps from now on stop every mover. An earlier reason for stopping is kept.
pub fn Group.stop(edit self) {
  if @stop_reason is none { @stop_reason = :requested }
}

// Carries on after a stop. If the cause is still there, the next step stops again.
pub fn Group.resume(edit self) {
  if @stop_reason is none { return }
  @stop_reason = none
  @last_step = none
}

fn Group.find_stop(self, readings: [Reading], now: MonotonicTime) -> Stop? {
  if @last_step is some(last) and now < last { return :time_went_back }
  safety.find_stop(@tracks, readings, now, @settings.max_mismatch, @settings.stale_after)
}

fn Group.stopped_step(self, reason: Stop) -> Step {
  Step {
    status: :stopped(reason),
    commands: List.filled(@tracks.size, Command { target: none }),
    leader: @leader.place,
  }
}

// The furthest that the leader may go, given where the slowest mover is.
fn Group.leader_bound(self, readings: [Reading]) -> Int {
  spread = safety.measure_spread(@tracks, readings) else return @span
  Int((spread.rear + leash(@settings.max_mismatch)).clamp(0, @span))
}

fn Group.has_arrived(self, readings: [Reading]) -> Bool {
  if @leader.place < @span { return false }
  for mover, track in @tracks {
    if track.distance(readings[mover].position, track.end()).abs() > @settings.tolerance {
      return false
    }
  }

  true
}
