test "a target is the same share of the travel as the leader's place is of the span" {
  expect Track.new(100, 30, 90).target(45) == 115
  expect Track.new(100, -30, 90).target(45) == 85
  expect Track.new(100, 0, 90).target(45) == 100
}

test "a target reaches the end only when the leader does" {
  track = Track.new(0, each(7, -7), 1000)
  expect track.target(999).abs() == 6
  expect track.target(1000) == track.travel
}

test "the end is exact where a float would round it" {
  most = Int.max_value()
  expect Track.new(1, most - 2, most).target(most) == most - 1
  expect Track.new(-1, -most, most).target(most) == Int.min_value()
}

test "a stretch has just the places that give that target" {
  for travel in -12..=12 {
    if travel == 0 { continue }
    track = Track.new(5, travel, 12)
    for position in -10..=20 {
      stretch = track.stretch(position) else panic("the mover has a travel")
      for leader in 0..=12 {
        expect (stretch.first <= leader <= stretch.last) == (track.target(leader) == position)
      }
    }
  }
}

test "even the wildest position has a stretch" {
  most = Int.max_value()
  expect Track.new(Int.min_value(), 1, most).stretch(most) is some(ahead) and ahead.first > most
  expect Track.new(most - 1, 1, most).stretch(Int.min_value()) is some(behind) and behind.last < 0
}

test fits {
  0, Int.max_value()   => true
  1, Int.max_value()   => false
  -2, -Int.max_value() => false
  0, Int.min_value()   => false
}
