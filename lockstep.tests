// The fading near the limit, which takes a group's private parts to show by itself. The other
// tests of a group are in tests/, by subject.

import ./tests/support/steps { clock_at, tight }

// The forward drive of a mover that wants all there is, and is this far ahead of the slowest. Both
// are behind the leader.
fn drive_at_lead(mover: Mover, lead: Int) -> F64 {
  var group = Group { ..Group.new([mover, mover], tight), planned_pace: 1e9 }
  readings = [lead - 50, -50].map(position => Reading { position, taken: clock_at(0s) })
  survey = group.survey(readings, clock_at(0s), none)
  group.steer(Survey { ..survey, tick: Tick.new(10ms, tight.response) })
  group.command(0).drive
}

test "a mover that's near the limit gets no forward drive, even if it's behind the leader" {
  expect drive_at_lead(Mover { travel: 100, strength: 1000.0 }, 9) == 0.0
}

test "forward drive fades to the given load, and is cut at nine tenths of the limit" {
  loaded = Mover { travel: 100, load: 0.2 }
  for (lead, unloaded_drive, loaded_drive) in [(5, 1.0, 1.0), (7, 0.5, 0.6), (9, 0.0, 0.0)] {
    expect drive_at_lead(Mover { travel: 100 }, lead).is_near(unloaded_drive, 1e-9)
    expect drive_at_lead(loaded, lead).is_near(loaded_drive, 1e-9)

    // A job stays where it is with no drive.
    expect drive_at_lead(Mover { ..loaded, kind: :job }, lead).is_near(unloaded_drive, 1e-9)
  }
}
