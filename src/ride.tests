import ./course { kilometer }

const westerly = Weather { wind_from: :west, strength: :fresh }

// Rides until the first rider has passed this place.
fn ridden_to(along: Int, agreed: Habits) -> Ride {
  var ride = Ride.new(westerly)
  while ride.road.spots.all(spot => spot.along < along) { ride.step(agreed) }
  ride
}

fn ridden_home(today: Weather, agreed: Habits) -> Ride {
  var ride = Ride.new(today)
  while not ride.is_over() {
    if ride.seconds > 4 * 3600 { panic("they're still out after four hours") }
    ride.step(agreed)
  }

  ride
}

fn Ride.lanes_in_use(self) -> Int { Set.of(@road.spots.map(spot => spot.lane)).size }

test "with the wind behind, the club rides in a line, and most of it is sheltered" {
  ride = ridden_to(kilometer, Habits {})
  expect ride.lanes_in_use() <= 2
  expect ride.riders.count(each => each.shelter >= 38) >= 10
}

test "in a crosswind, the club fans out across the road" {
  ride = ridden_to(13 * kilometer, Habits { pace: 24 })
  expect ride.lanes_in_use() >= 5
  expect ride.riders.count(each => each.shelter >= 38) >= 8
}

test "at a gentle pace, the club comes home as one group" {
  expect ridden_home(westerly, Habits { pace: 22 }).groups().size == 1
}
