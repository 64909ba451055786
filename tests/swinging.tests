// Motors that are stronger than they're taken to be.

import lockstep { Settings }
import ./bench { Bench }

const roomy = Settings { max_mismatch: 500, top_pace: 380.0, tolerance: 2, settle: 100ms }

fn strong_desk(settings: Settings) -> Bench { Bench.new([4000.0, 4500.0], settings, lateness: 3) }

test "motors that are three times as strong as their guess finish a short move" {
  var desk = strong_desk(roomy)
  desk.group.send(20)
  desk.arrive_by(10s)
  desk.stay_until(20s)
}

test "motors that are three times as strong as their guess come back, whenever they're turned" {
  (max_mismatch, ramp) = each((500, 0s), (250, 0s), (250, 40ms))
  var desk = strong_desk(Settings { ..roomy, max_mismatch, ramp })
  _ = desk.run_to(100ms * each(1..=25))
  desk.group.send(0)
  desk.arrive_by(15s)
}

test "a motor that binds at first and then runs free arrives" {
  settings = Settings { ..roomy, max_mismatch: 200, tolerance: 1, ramp: each(0s, 100ms) }
  var desk = Bench.new([each(700.0, 400.0), 1800.0], settings, lateness: 4)
  _ = desk.run_to(1990ms)
  desk.bodies[0].strength = 2000.0
  desk.arrive_by(15s)
  desk.stay_until(25s)
}
