// Any order of presses, with obstacles that come and go.

import lockstep { Settings }
import ./support/desk { Place, Press, apply, new_desk, usual }
import ./support/steps { drives }

test "no order of presses leads the leader astray, hides a tilt or leaves a straining motor" (
  beginning: Place,
  presses: List<(Press, u8)>,
) {
  var desk = new_desk(Settings { ..usual, beginning }, weight: 0.1)
  var leader = Int(beginning), forward = 1, is_stopped = false, last_drives: List<F64> = [0.0, 0.0]
  for (press, step_count) in presses {
    apply(edit desk, press)
    if press is :stop | :resume { is_stopped = press == :stop }
    destination = desk.group.destination
    if destination != leader { forward = (destination - leader).sign() }
    for _ in 0..Int(step_count) {
      readings = desk.positions()
      step = desk.try_tick()
      is_stopped = is_stopped or (readings[0] - readings[1]).abs() > usual.max_mismatch
      expect (step.status is :stopped(_)) == is_stopped and step.pace >= 0.0
      expect min(leader, destination) <= step.leader <= max(leader, destination)

      if (last_drives + drives(step)).has(F64(forward)) { expect step.leader == leader }
      leader = step.leader
      last_drives = drives(step)
    }
  }
}
