import random
import /test/rides
import /test/roadside
import /test/samples
import ./course { kilometer }

fn Ride.lanes_in_use(self) -> Int { Set.of(@road.spots.map(spot => spot.lane)).size }

test "with the wind behind, the club rides in a line, and most of it is sheltered" {
  ride = rides.ridden(1, Habits {}, meters: 1000)
  expect ride.lanes_in_use() <= 2
  expect ride.riders.count(each => each.shelter >= 38) >= 10
}

test "in a crosswind, the club fans out across the road" {
  ride = rides.ridden(1, Habits { pace: 24 }, meters: 12_700)  // This is in the middle of a turn.
  expect ride.lanes_in_use() >= 5
  expect ride.riders.count(each => each.shelter >= 38) >= 8
}

test "at a gentle pace, the club comes home as one group" {
  expect rides.ridden(1, Habits { pace: 22 }).groups().size == 1
}

test "the lead passes down the line as each turn ends" {
  (turn, expected) = each((habits.Turn.half_minute, 6), (:one_minute, 3), (:five_minutes, 1))
  var ride = Ride.new(weather.on(1)), leaders = List<Int>()
  for _ in 0..180 {
    ride.step(Habits { turn })
    expect ride.roles.count(role => role is :leading(_)) == 1
    leaders.push_unique(ride.roles.find_where(role => role is :leading(_)) else panic("no leader"))
  }

  expect leaders == List.filled_by(expected, index => index)
}

test "in a long turn, a leader hands over only when she's nearly empty" {
  var ride = Ride.new(weather.on(1))
  while ride.roles[0] is not :drifting_back { ride.step(Habits { pace: 38, turn: :ten_minutes }) }
  expect ride.seconds < 600
  expect ride.riders[0].percent_left() == 9
}

test "at a hard pace, the club reaches the first hill together and splits on it" {
  expect rides.ridden(1, Habits { pace: 34 }, meters: 5000).groups().size == 1

  ride = rides.ridden(1, Habits { pace: 34 }, meters: 6500)
  expect ride.groups()[0].has(Int(Member.ada))
  expect not ride.groups()[0].has(Int(Member.dot))
}

test "a club that waits is back together after the hill, and one that doesn't isn't" {
  habit = each(habits.Waiting.all)
  ride = rides.ridden(1, Habits { pace: 33, waiting: habit }, meters: 7000)
  expect (ride.groups().size == 1) == (habit is not :for_nobody)
}

test "only the excitable riders chase the horse, and they reach the hill the worse for it" {
  chasers = rides.ridden(1, Habits {}, meters: 4500).groups()[0].sorted()
  expect chasers.map(index => Member.all[index].name) == ["bea", "hana", "june", "kit"]

  ride = rides.ridden(1, Habits {}, meters: 4700)
  expect ride.riders[Int(Member.kit)].percent_left() < 60

  // Bea is only keen, so she has given up while she still has something left.
  expect ride.roles[Int(Member.bea)] is :sitting_up(_)
  expect ride.riders[Int(Member.bea)].percent_left() == 35
}

test "the chasers sit up afterward, even in a club that waits for nobody" {
  expect rides.ridden(1, Habits { pace: 24 }, meters: 5200).groups().size == 1
}

test "a leader who is caught behind a drifting rider gets going again" {
  expect rides.ridden(1, Habits { pace: 34, turn: :fifteen_seconds }).is_over()
  expect rides.ridden(3, Habits { pace: 24, turn: :one_minute }).is_over()
}

test "riders who drift over the finish line don't stop their leader short of it" {
  expect rides.ridden(1, Habits { pace: 36, turn: :two_minutes }).is_over()
}

fn outcome_of(sunday: weather.Sunday, agreed: Habits) -> Outcome {
  rides.ridden(sunday, agreed).outcome() else panic("a ride that's over has an outcome")
}

test "dawdling gets everybody wet, racing scatters them, and racing and waiting is slow too" {
  expect outcome_of(1, Habits { pace: 26 }).soaked == 12
  expect not outcome_of(1, Habits { pace: 36 }).is_together()
  expect outcome_of(1, Habits { pace: 40, waiting: :at_hilltops }).soaked == 12
}

test "very short turns cost the club minutes" {
  fussy = outcome_of(1, Habits { turn: :fifteen_seconds })
  expect fussy.margin < outcome_of(1, Habits {}).margin - 120
}

test "the starting habits lose on every Sunday" {
  expect not outcome_of(each(1..=weather.sunday_count), Habits {}).is_won()
}

test "every Sunday can be won" {
  sunday = each(1..=weather.sunday_count)
  paces: List<habits.Pace> = [30, 31, 32]
  expect paces.any(pace => outcome_of(sunday, Habits { pace, waiting: :at_hilltops }).is_won())
}

// Checks the spec's rules from the outside, on one second of a ride.
fn expect_lawful(before: Ride, after: Ride) {
  expect after.groups().flat_map(group => group).sorted() == List.filled_by(12, index => index)
  for index, here in after.road.spots {
    her = after.riders[index]
    expect here.along == before.road.spots[index].along + her.speed
    expect after.road.spots.count(
      spot => spot.lane == here.lane and (spot.along - here.along).abs() < 200
    ) == 1
    if her.is_spent { expect her.percent_left() == 0 }
    if her.shelter > 0 { expect has_rider_upwind(before, after, index) }

    has_arrived = before.road.spots[index].along < 34 * kilometer <= here.along
    expect after.home_at[index] == if has_arrived { after.seconds } else { before.home_at[index] }
  }
}

// Nobody passes the cafe, or a hilltop's stop while she should be waiting there for the last rider.
fn expect_stops_kept(before: Ride, after: Ride, habit: habits.Waiting) {
  for group in before.groups() {
    must_wait = habit is :at_hilltops and not group.has(before.last_rider())
    stops: List<Int> = if must_wait { [6550, 22_050, 32_050, 34_050] } else { [34_050] }
    for index in group {
      (from, to) = (before.road.spots[index].along, after.road.spots[index].along)
      expect not stops.any(stop => from <= stop * course.meter < to)
    }
  }
}

// Riders change lanes before they pedal.
fn has_rider_upwind(before: Ride, after: Ride, index: Size) -> Bool {
  along = before.road.spots[index].along
  wind = before.weather.conditions_at(along).wind
  air_bearing = F64(wind.left).atan2(F64(wind.head + before.riders[index].speed))
  for other, spot in before.road.spots {
    to_left = 70 * (after.road.spots[index].lane - after.road.spots[other].lane)
    bearing = F64(to_left).atan2(F64(spot.along - along))
    is_near = other != index and (spot.along - along).abs() < 900
    if is_near and (bearing - air_bearing).cos() > 45.0.to_radians().cos() { return true }
  }

  false
}

test "the rules hold, and everybody gets home, however often the habits change" {
  set_time_limit(120s)
  sunday = each(1..=weather.sunday_count)
  var rng = random.new(sunday)
  _ = rides.play(
    sunday,
    Habits {},
    (edit agreed) => {
      if rng.below(10 * sunday) == 0 { agreed = samples.any_habits(agreed.orders, edit rng) }
    },
    (before, after, agreed) => {
      expect_lawful(before, after)
      expect_stops_kept(before, after, agreed.waiting)
    },
  )
}

test "fresh riders who lose the wheel over a crest ride back to it" {
  expect rides.ridden(1, Habits {}, meters: 9000).groups().size == 1
}

// The power that a bike takes, from the textbook, and from the course's table alone.
fn textbook_watts(her: Rider, along: Int, today: Weather) -> F64 {
  var leg = course.Leg.run_home, start = 0
  for next in course.Leg.all {
    if along % (34 * kilometer) >= start { leg = next }
    start += next.meters * 100
  }

  speed = F64(her.speed) / 100.0
  wind = F64(today.strength.kmh) / 3.6
  angle = F64(45 * (Int(today.wind_from) - Int(leg.heading))).to_radians()
  (head, side) = (speed + wind * angle.cos(), wind * angle.sin())
  exposed = if head > 0.0 { 1.0 - F64(her.shelter) / 100.0 } else { 1.0 }
  drag = 0.23 * (head * head + side * side).sqrt() * head * exposed
  weight = F64(her.member.kilograms) * 9.81 * (F64(leg.grade) / 1000.0 + 0.005)
  max(drag + weight, 0.0) * speed
}

test "all around the loop, a reserve changes by what the textbook says that road costs" {
  sunday = each(1..=8)  // These have every direction and strength of wind.
  rides.watch(sunday, Habits { pace: 27 + sunday }, (before, ride) => {
    for index, her in ride.riders {
      power = textbook_watts(her, before.road.spots[index].along, ride.weather)
      spare = F64(her.member.cruise_watts) - power
      gain = if spare > 0.0 { spare / 4.0 } else { spare }
      expected = min(F64(before.riders[index].reserve) + gain, F64(her.member.full_reserve))

      // The ride rounds watts, and the wind's speed, down to whole numbers.
      rounding = 1.0 + power / 100.0
      expect F64(her.reserve) <= expected + rounding
      expect roadside.is_at_a_wheel(ride, index) or F64(her.reserve) >= expected - rounding
    }
  })
}

test "it rains only after the forecast second, so a rider who is home by then is dry" {
  var ride = Ride.new(weather.on(1)), dry = 0
  while not ride.is_over() {
    ride.step(Habits { pace: 34 })
    expect ride.is_raining() == (ride.seconds > 83 * 60)
    if not ride.is_raining() {
      dry = ride.road.spots.count(spot => spot.along >= 34 * kilometer)
    }
  }

  expect 0 < dry < 12 and ride.outcome()?.soaked == 12 - dry
}

fn varied_habits(sunday: weather.Sunday) -> Habits {
  Habits {
    pace: 20 + 5 * sunday % 21,
    turn: habits.Turn.all[sunday % 6],
    waiting: habits.Waiting.all[sunday / 2 % 3],
  }
}

test "the rules hold, and everybody gets home, whatever the orders and however often they change" {
  set_time_limit(120s)
  sunday = each(1..=weather.sunday_count)
  var rng = random.new(sunday), start = varied_habits(sunday)
  for _ in 0..sunday { samples.give_any_order(edit start.orders, edit rng) }
  _ = rides.play(
    sunday,
    start,
    (edit agreed) => {
      if rng.below(sunday * sunday) == 0 { samples.give_any_order(edit agreed.orders, edit rng) }
    },
    (before, after, agreed) => {
      expect_lawful(before, after)
      expect_stops_kept(before, after, agreed.waiting)
      expect roadside.whiplash(before, after, agreed.waiting) == none
      expect after.riders.sum(her => her.gave - her.received) == 0
    },
  )
}

test "whatever the wind, habits and orders, a marshal finds no limit broken" {
  set_time_limit(120s)
  seen = samples.any_ride(each(1..=weather.sunday_count), each(samples.Meddler.all))
  expect seen.fault() == none
}
