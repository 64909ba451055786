test "steps of less than a unit add up, even far along a long span" {
  var leader = Leader { place: 1 << 60 }
  for _ in 0..9 { leader.advance(0.25, Int.max_value()) }
  expect leader.place == (1 << 60) + 2
}

test "it stops at the bound, and doesn't save up what it couldn't cover" {
  var leader = Leader.new(0)
  leader.advance(50.5, 10)
  expect leader.place == 10
  leader.advance(0.75, 99)
  expect leader.place == 10
}

test "a bound that's behind it doesn't pull it back" {
  var leader = Leader { place: 10 }
  leader.advance(1.0, -5)
  expect leader.place == 10
}

test "once it's turned, it goes back to a bound, and has none of a unit in hand" {
  var leader = Leader.new(10)
  leader.advance(0.75, 99)
  leader.turn()
  leader.advance(0.75, 0)
  leader.advance(5.0, 99)
  expect leader.place == 10
  leader.advance(50.0, 4)
  expect leader.place == 4
}
