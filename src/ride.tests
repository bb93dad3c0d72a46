import ./course { kilometer }

const westerly = Weather { wind_from: :west, strength: :fresh }

// Rides until the first rider has passed this place.
fn ridden_to(along: Int, agreed: Habits) -> Ride {
  var ride = Ride.new(westerly)
  while ride.road.spots.all(spot => spot.along < along) { ride.step(agreed) }
  ride
}

fn ridden_home(today: Weather, agreed: Habits) -> Ride {
  var ride = Ride.new(today)
  while not ride.is_over() {
    if ride.seconds > 4 * 3600 { panic("they're still out after four hours") }
    ride.step(agreed)
  }

  ride
}

fn Ride.lanes_in_use(self) -> Int { Set.of(@road.spots.map(spot => spot.lane)).size }

test "with the wind behind, the club rides in a line, and most of it is sheltered" {
  ride = ridden_to(kilometer, Habits {})
  expect ride.lanes_in_use() <= 2
  expect ride.riders.count(each => each.shelter >= 38) >= 10
}

test "in a crosswind, the club fans out across the road" {
  ride = ridden_to(13 * kilometer, Habits { pace: 24 })
  expect ride.lanes_in_use() >= 5
  expect ride.riders.count(each => each.shelter >= 38) >= 8
}

test "at a gentle pace, the club comes home as one group" {
  expect ridden_home(westerly, Habits { pace: 22 }).groups().size == 1
}

test "the lead passes down the line as each turn ends" {
  (turn, expected) = each((habits.Turn.half_minute, 6), (:one_minute, 3), (:five_minutes, 1))
  var ride = Ride.new(westerly), leaders = List<Int>()
  for _ in 0..180 {
    ride.step(Habits { turn })
    expect ride.roles.count(role => role is :leading(_)) == 1
    leaders.push_unique(ride.roles.find_where(role => role is :leading(_)) else panic("no leader"))
  }

  expect leaders == List.filled_by(expected, index => index)
}

test "in a long turn, a leader hands over only when she's nearly empty" {
  var ride = Ride.new(westerly)
  while ride.roles[0] is not :drifting_back { ride.step(Habits { pace: 38, turn: :ten_minutes }) }
  expect ride.seconds < 600
  expect ride.riders[0].percent_left() == 9
}

test "at a hard pace, the club reaches the first hill together and splits on it" {
  expect ridden_to(5 * kilometer, Habits { pace: 34 }).groups().size == 1

  ride = ridden_to(course.hilltops[0], Habits { pace: 34 })
  expect ride.groups()[0].has(Int(Member.ada))
  expect not ride.groups()[0].has(Int(Member.dot))
}

test "a club that waits is back together after the hill, and one that doesn't isn't" {
  habit = each(habits.Waiting.all)
  ride = ridden_to(course.hilltops[0] + kilometer / 2, Habits { pace: 33, waiting: habit })
  expect (ride.groups().size == 1) == (habit is not :for_nobody)
}

test "only the excitable riders chase the horse, and they reach the hill the worse for it" {
  ride = ridden_to(Pasture.mill_meadow.end, Habits {})
  chasers = ride.groups()[0].sorted()
  expect chasers.map(index => Member.all[index].name) == ["bea", "hana", "june", "kit"]
  for index, cost in ride.chase_costs { expect (cost > 0) == chasers.has(index) }
  expect ride.riders[Int(Member.kit)].percent_left() < 60
}

test "the chasers sit up afterward, even in a club that waits for nobody" {
  expect ridden_to(5200 * course.meter, Habits { pace: 24 }).groups().size == 1
}

test "a leader who is caught behind a drifting rider gets going again" {
  expect ridden_home(weather.on(1), Habits { pace: 34, turn: :fifteen_seconds }).is_over()
  expect ridden_home(weather.on(3), Habits { pace: 24, turn: :one_minute }).is_over()
}

test "riders who drift over the finish line don't stop their leader short of it" {
  expect ridden_home(weather.on(1), Habits { pace: 36, turn: :two_minutes }).is_over()
}
