// Which mover is named once the leader is at the destination.

import lockstep { Group, Mover, Settings }
import ./support/bench { Bench, Body }
import ./support/desk { column, new_desk }
import ./support/steps { step_at }

const roomy = Settings { max_mismatch: 190, top_pace: 380.0, tolerance: 1 }

test "a jammed motor is still named after a pause, going up or down" {
  (beginning, end) = each((0, 1000), (1000, 0))
  var desk = new_desk(Settings { ..roomy, max_mismatch: each(190, 50), beginning })
  if end > beginning { desk.bodies[1].ceiling = 500.0 } else { desk.bodies[1].floor = 500.0 }
  desk.group.send(end)
  expect desk.run_to(5s).holding_back == 1
  desk.group.pause()
  while desk.time <= 60s { expect desk.tick().holding_back == 1 }
}

test "a motor that jams near the destination is named, even if it's within the tolerance" {
  (travel, strength, ceiling, tolerance) = each((1000, 900.0, 990.0, 1), (100, 90.0, 98.0, 2))
  bodies = [Body { strength: 800.0 }, Body { strength, ceiling }]
  var desk = Bench.new(bodies, [column, Mover { travel }], Settings { ..roomy, tolerance })
  _ = desk.run_to(9990ms)
  while desk.time <= 60s { expect desk.tick().holding_back == 1 }
}

// Who is named in the first step, if the leader begins at its end.
fn named_at(travels: [Int], positions: [Int]) -> Size? {
  movers = travels.map(travel => Mover { travel })
  var group = Group.new(movers, Settings { ..roomy, beginning: 1000 })
  step = step_at(edit group, 0s, positions)
  expect step.status == if step.holding_back is none { :arrived } else { :moving }
  step.holding_back
}

test named_at {
  [1000, 1000], [996, 990]  => 1
  [1000, 1000], [996, 1010] => 1
  [1000, 1000], [990, 996]  => 0
  [1000, 1000], [999, 1001] => none
  [1000, -100], [981, -98]  => 1  // Each unit of a short travel counts for more,
  [1000, -100], [979, -98]  => 0
  [1000, 100], [995, 99]    => 0  // but not if it's within the tolerance.
  [1000, 0], [995, 6]       => 1  // One with no travel counts in its own units.
  [1000, 0], [995, -4]      => 0
}
