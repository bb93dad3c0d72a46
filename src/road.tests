test "a rider stops at the wheel in front, however fast she's going" {
  var road = Road.new(3)
  expect road.advance(2, 5000) == 50
  expect road.advance(2, 1) == 0
  expect road.advance(0, 800) == 800
}

test "a rider in another lane can pass" {
  var road = Road.new(2)
  expect road.advance(1, 900) == 900
  expect road.spots[1] == Spot { along: 775, lane: 3 }
}

test "a rider can't move over until she's a whole bike clear" {
  var road = Road.new(2)
  _ = road.advance(0, 74)
  road.steer(0, 3)
  expect road.spots[0].lane == 2

  _ = road.advance(0, 1)
  road.steer(0, 3)
  expect road.spots[0].lane == 3
}
