// The limits that every mover's drive is kept to.

import ./aim { Aim }

pub type Drive = F64 where -1.0 <= it <= 1.0

// The most that a mover gets either way, unless its target is that way. Full drive holds the
// leader, so if a mover that was on its target could have it, each would wait for the other
// forever. It's also the most that a motor gets while the group is in place.
pub const almost_full = 0.99

// Returns the drive that's nearest to the wanted one, from `least` to the most that the aim allows.
// As the mover's allowance falls, that fades toward `holding`, which keeps it where it is.
pub fn limit_drive(wanted: F64, least: F64, holding: F64, aim: Aim) -> Drive {
  proved require -1.0 <= least <= 0.0

  most = if aim.is_near_limit { 0.0 } else if aim.lag > 0 { 1.0 } else { almost_full }
  var drive = wanted.clamp(least, most)
  if drive > holding and aim.allowance < 1.0 {
    drive = (drive - (drive - holding) * (1.0 - aim.allowance)).clamp(holding, drive)
  }

  Drive.of(drive) else panic("the ranges of the settings keep a drive from being NaN")
}

// These hold whatever has been learned.
pub spec fn is_within_limits(drive: F64, aim: Aim) -> Bool {
  (drive < 1.0 or aim.lag > 0)
    and (drive > -1.0 or aim.lag < 0)
    and if aim.is_near_limit { drive <= 0.0 }
}
