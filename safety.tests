// Checks fresh readings of movers that start at 0, with a limit of 10.
fn check(travels: [Int], positions: [Int]) -> Stop? {
  span = travels.map(travel => travel.abs()).max() else 0
  now = Clock.monotonic()
  readings = positions.map(position => Reading { position, taken: now })
  find_stop(travels.map(travel => Track.new(0, travel, span)), readings, now, 10, 100ms, :out)
}

test "a mismatch may reach the limit but not pass it" {
  expect check([1000, 1000, 1000], [505, 500, 510]) is none
  expect check([1000, 1000, 1000], [505, 500, 511]) == :mismatch(Pair { ahead: 2, behind: 1 })
}

test "unequal and opposite travels are compared by progress" {
  expect check([1000, -500], [510, -250]) is none
  expect check([1000, -500], [490, -250]) is none
  expect check([1000, -500], [489, -250]) == :mismatch(Pair { ahead: 1, behind: 0 })
  expect check([1000, -500], [250, 250]) == :mismatch(Pair { ahead: 0, behind: 1 })
}

test "a very short travel's rounding isn't a mismatch" {
  expect check([1000, 2], [each(490, 500, 999, 1009), 1]) is none
  expect check([1000, 2], [each(489, 1010), 1]) is some(:mismatch(_))
}

test "a mover that has no travel has to stay within the limit of its place" {
  expect check([1000, 0], [700, each(-10, 0, 10)]) is none
  expect check([1000, 0], [700, each(-11, 11)]) == :drifted(1)
}

test "the wildest readings are a mismatch, and not an overflow" {
  wild = [Int.min_value(), Int.max_value()]
  expect check([1, Int.max_value()], wild) == :mismatch(Pair { ahead: 1, behind: 0 })
}

test "a reading may be neither missing nor extra" {
  expect check([9, 9], [0]) == :wrong_count
  expect check([9, 9], [0, 0, 0]) == :wrong_count
  expect check([], []) is none
}

fn check_age(age: Duration, position: Int = 0) -> Stop? {
  now = Clock.monotonic()
  readings = [Reading { position: 0, taken: now }, Reading { position, taken: now - age }]
  find_stop([Track.new(0, 99, 99), Track.new(0, 99, 99)], readings, now, 10, 100ms, :out)
}

test "a reading is stale once it's too old, or is dated too far ahead" {
  expect check_age(each(100ms, 0s, -100ms)) is none
  expect check_age(each(100ms + 1us, -100ms - 1us, -90_000h)) == :stale(1)
}

test "a stale reading is blamed for the mismatch that it shows" {
  expect check_age(1s, position: 50) == :stale(1)
}
