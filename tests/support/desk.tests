// The bench that most tests use: two movers that are sent up and down, with true strengths of 800
// and 900.

import lockstep { Mover, Settings }
import ./bench { Bench, Body }

pub const usual = Settings { max_mismatch: 50, top_pace: 380.0 }
pub const column = Mover { travel: 1000 }
pub const job = Mover { travel: 1000, kind: :job }

// Both movers are at the leader's beginning.
pub fn new_desk(
  settings: Settings = usual,
  movers: [Mover] = [column, column],
  weight: F64 = 0.0,
) -> Bench {
  position = F64(settings.beginning)
  Bench.new([800.0, 900.0].map(strength => Body { strength, weight, position }), movers, settings)
}

// Mover 0 can't rise past 500.
pub fn blocked_desk(settings: Settings = usual) -> Bench {
  var desk = new_desk(settings)
  desk.bodies[0].ceiling = 500.0
  desk
}

pub type Place = Int where 0 <= it <= 1000
pub type Shove = Int where -60 <= it <= 60
pub type Press = send(Place) | pause | stop | resume | block | free | shove(Shove)

pub fn apply(edit desk: Bench, press: Press) {
  edit first = desk.bodies[0]
  match press {
    :send(place) => desk.group.send(place)
    :pause => desk.group.pause()
    :stop => desk.group.stop()
    :resume => desk.group.resume()
    :block => (first.floor, first.ceiling) = (first.position, first.position)
    :free => (first.floor, first.ceiling) = (-F64.infinity(), F64.infinity())
    :shove(distance) => desk.bodies[1].position += F64(distance)
  }
}
