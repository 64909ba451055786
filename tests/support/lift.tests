// The rig that most tests use: three unequal columns that lift a table.

import lockstep { Settings }
import ./rig { Motor }

pub const lift = Settings { max_mismatch: 400, top_pace: 1000.0 }

pub fn columns(travel: Int) -> List<Motor> {
  [
    Motor { travel, strength: 2000.0, weight: 0.1, friction: 0.05 },
    Motor { travel, strength: 3000.0, weight: 0.3, friction: 0.1 },
    Motor { travel, strength: 5000.0, weight: 0.2 },
  ]
}
