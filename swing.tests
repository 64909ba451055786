// The strengths that a motor shows in ten seconds, if it has a strength of 1000 and is taken to
// have half of that. Its drive is reversed every so many steps.
fn shown_by(drive: F64, steps_per_stroke: Int, tolerance: F64 = 0.0) -> List<F64> {
  var swing = Swing.new(tolerance), shown = List<F64>()
  for step in 0..1000 {
    signed = if step / steps_per_stroke % 2 == 0 { drive } else { -drive }
    if swing.observe(10.0 * signed, signed, 500.0, Tick.new(10ms, 100ms)) is some(strength) {
      shown.push(strength)
    }
  }

  shown
}

test "a swing shows the motor's strength, however small it is" {
  shown = shown_by(each(1.0, 0.2, 0.03), each(6, 25))
  expect not shown.is_empty() and shown.all(strength => strength.is_near(1000.0, 50.0))
}

test "noise, flicker and slow hunting aren't swings" {
  expect shown_by(1.0, each(1, 2, 31)).is_empty()
  expect shown_by(0.01, 8).is_empty() and shown_by(0.1, 8, tolerance: 17.0).is_empty()
}
