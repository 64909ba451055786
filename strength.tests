// Adds ten seconds of a mover that has a strength of 500 and a load of 0.4, and is speeding up.
fn Fit.add_speeding_up(edit self) {
  for step in 0..1000 {
    speed = 0.25 * F64(step)
    sample = Sample { drive: 0.4 + speed / 500.0, moved: speed * 0.01, planned_speed: speed }
    @add(sample, Tick.new(10ms, 100ms))
  }
}

test "a heavy load isn't taken for weakness, whatever the first guess" {
  var fit = Fit.new(each(100.0, 500.0, 4000.0), 0.0)
  fit.add_speeding_up()
  expect 425.0 < fit.strength() < 575.0
  expect 0.33 < fit.load < 0.47
}

test "a jam teaches nothing" {
  var fit = Fit.new(500.0, 0.0)
  fit.add_speeding_up()
  before = fit.strength()
  jammed = Sample { drive: 1.0, moved: 0.0, planned_speed: 10.0 }
  for _ in 0..1000 { fit.add(jammed, Tick.new(10ms, 100ms)) }
  expect fit.strength() == before
}

test "the strength stays between 1/32 and 8 times its guess" {
  // With its usual trust in a guess, one such run wouldn't take it as far as the lower bound.
  var far_too_high = Fit { ..Fit.new(50_000.0, 0.0), slope_variance: 1e6 }
  var far_too_low = Fit.new(10.0, 0.0)
  far_too_high.add_speeding_up()
  far_too_low.add_speeding_up()
  expect far_too_high.strength() == 50_000.0 / 32.0
  expect far_too_low.strength() == 80.0
}

test "fewer than four units in a response time teach nothing" {
  speed = each(39.0, 41.0)
  var fit = Fit.new(500.0, 0.0)
  sample = Sample { drive: 0.5, moved: speed * 0.01, planned_speed: speed }
  for _ in 0..1000 { fit.add(sample, Tick.new(10ms, 100ms)) }
  expect (fit.strength() == 500.0) == (speed < 40.0)
}
