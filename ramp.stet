// Limits how fast a motor's drive changes.

import ./drive { Drive }
import ./rules

// Returns the drive that's as near to the wanted one as the ramp allows, so long after the last.
pub fn toward(wanted: Drive, last: Drive, elapsed: Duration, ramp: Duration) -> Drive {
  proved require ramp > 0s

  spec most = rules.most_change(elapsed, ramp)

  claim rules.is_ramped(result, wanted, last, elapsed, ramp)
  claim result == wanted or result == last - most or result == last + most

  // The time may have gone back during a stop.
  most_change = F64(max(elapsed, 0s).micros()) / F64(ramp.micros())
  wanted.clamp(last - most_change, last + most_change)
}
