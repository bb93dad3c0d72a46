const from_ahead = Wind { head: 800, left: 0 }
const from_left = Wind { head: 800, left: 500 }
const from_right = Wind { head: 800, left: -500 }
const middle = Spot { along: 0, lane: 2 }
const right_edge = Spot { along: 0, lane: 5 }

test "the sheltered spot shifts with the wind" {
  expect sheltered_spot(middle, from_ahead) == Spot { along: -250, lane: 2 }
  expect sheltered_spot(middle, from_left) == Spot { along: -100, lane: 3 }
  expect sheltered_spot(middle, from_right) == Spot { along: -100, lane: 1 }
}

test "when the road runs out, a real crosswind starts a second fan" {
  expect sheltered_spot(right_edge, from_left).lane == 1
  expect sheltered_spot(right_edge, Wind { head: 800, left: 100 }).lane == 5
}

test "a follower closes a gap gently, and never rides backward" {
  expect following_speed(800, 800, 0) == 800
  expect following_speed(800, 800, 950) == 900
  expect following_speed(0, 0, -200) == 0
}

test "a line that's all too close eases off to half its leader's speed, and no further" {
  var speed = 470
  for _ in 0..11 { speed = following_speed(470, speed, -150) }
  expect speed == 235
}

test "a line that's all strung out closes up at about 7 km/h over its leader's speed" {
  var speed = 1333
  for _ in 0..11 { speed = following_speed(1333, speed, 950) }
  expect speed == 1533
}

expect formation(7, from_right).map(place => place.lane) == [4, 3, 2, 1, 0, 4, 3]

test "a friend who is to be pushed has a place beside her helper, whatever the wind" {
  (felt, pusher) = (each(from_ahead, from_left, from_right), each(0..11))
  places = formation(12, felt, [pusher], [pusher])
  expect (places[pusher].lane - places[pusher + 1].lane).abs() == 1
  expect places[pusher].along - places[pusher + 1].along == 100
  for here in places {
    expect here.lane != return_lane(felt)
    expect places.count(other => other.lane == here.lane and (other.along - here.along).abs() < 200)
      == 1
  }
}

test "a friend has a place in her helper's shelter, even where a fan ends" {
  (felt, helper) = (each(from_ahead, from_left, from_right), each(0..11))
  places = formation(12, felt, [helper])
  expect air.shelter([places[helper]], places[helper + 1], felt) >= 20
}

test "a line keeps out of the lanes that it spares" {
  expect formation(6, from_left, spare_lanes: 1).map(place => place.lane) == [1, 2, 3, 4, 1, 2]
  expect formation(6, from_right, spare_lanes: 1).map(place => place.lane) == [4, 3, 2, 1, 4, 3]
}

test "a line that spares two lanes keeps its own pairs out of them too" {
  (felt, pusher) = (each(from_ahead, from_left, from_right), each(0..11))
  kept_clear = [return_lane(felt), spare_lane(felt, 0), spare_lane(felt, 1)]
  expect formation(12, felt, [pusher], [pusher], 2).all(place => not kept_clear.has(place.lane))
}
