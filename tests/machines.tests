// Whole moves of simulated machines.

import lockstep { Settings }
import ./rig { Motor, Rig }

const lift = Settings { max_mismatch: 400, top_pace: 1000.0 }

fn columns(travel: Int) -> List<Motor> {
  [
    Motor { travel, strength: 2000.0, weight: 0.1, friction: 0.05 },
    Motor { travel, strength: 3000.0, weight: 0.3, friction: 0.1 },
    Motor { travel, strength: 5000.0, weight: 0.2 },
  ]
}

test "unequal columns go up or down level" {
  var rig = Rig.new(columns(each(8000, -8000)), lift)
  expect rig.run_for(6s).status == :moving
  expect rig.worst_mismatch < 200.0
  expect rig.motors.all(motor => motor.position.abs() > 5000.0)
}
