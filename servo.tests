const one_step = Tick.new(10ms, 100ms)

fn Servo.stand(edit self, aim: Aim) {
  for _ in 0..3000 {
    @observe(0.0, one_step)
    @steer(aim, one_step)
  }
}

const set_off = Aim { speed: 100.0, error: 0.0, lag: 1, is_done: false, allowance: 1.0 }

test "a job that has long waited ahead of its target sets off gently" {
  var servo = Servo.new(1000.0, 0.0, :job, 50.0, 0.0)
  servo.stand(Aim { ..set_off, speed: 0.0, error: -5.0, lag: -5 })
  servo.steer(set_off, one_step)
  expect servo.drive().is_near(0.1, 0.02)
}

test "a motor that has long been denied its drive sets off gently" {
  var servo = Servo.new(1000.0, 0.0, :motor, 50.0, 0.0)
  servo.stand(Aim { ..set_off, allowance: 0.0 })
  for moved in [0.0, 1.0] {
    servo.observe(moved, one_step)
    servo.steer(set_off, one_step)
    expect servo.drive().is_near(0.1, 0.02)
  }
}

test "a motor that was stuck before a stop sets off gently after it" {
  var servo = Servo.new(100_000.0, 0.0, :motor, 500.0, 0.0)
  for _ in 0..150 {
    servo.observe(0.0, one_step)
    servo.steer(set_off, one_step)
  }

  expect servo.drive() > 0.2
  servo.halt()
  servo.steer(set_off, one_step)
  expect servo.drive().is_near(0.001, 1e-9)
}
