// Whether a nudge that has built up after these changes of reading outlasts one more.
fn is_kept(changes: [F64], next: F64) -> Bool {
  var nudge = Nudge.new(100.0, 10.0)
  for moved in changes { nudge.observe(moved) }
  for _ in 0..50 { nudge.grow(1.0, 1000.0, Tick.new(10ms, 100ms)) }
  nudge.observe(next)
  nudge.drive > 0.0
}

test is_kept {
  [1.0, -1.0], 1.0        => true
  [3.0, -5.0, 2.0], -2.0  => true
  [1.0, -1.0], 2.0        => false  // It has never been this far.
  [11.0, -11.0], 11.0     => false  // That's too wide for a flicker.
  [-3.0, -2.0, -1.0], 1.0 => false  // It overshot, and has really given.
}
