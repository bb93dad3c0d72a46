import ./habits { Habits }
import ./horse { Pasture }
import ./weather

fn remarks_to(meters: Int, agreed: Habits, sunday: weather.Sunday = 1) -> List<Text> {
  var today = Ride.new(weather.on(sunday)), said = List<Text>()
  while today.road.spots[today.first_rider()].along < meters * course.meter {
    before = today
    today.step(agreed)
    if remark(before, today) is some(line) { said.push(line) }
  }

  said
}

test "at an easy pace, the horse wins and the club stays whole" {
  said = remarks_to(6400, Habits { pace: 22 })
  expect said[..2]
    == ["Onto Mill Meadow.", "Biscuit the horse looks up, and bolts along the fence!"]
  expect said.last_items(4) == [
    "Bea, Hana, June and Kit can't resist racing Biscuit!",
    "Biscuit wins by a neck, and goes back to the grass.",
    "All twelve are back together.",
    "Onto Chapel Hill, where a wheel is little help.",
  ]
}

test "at a hard pace, a chaser beats the horse and another is dropped on the hill" {
  said = remarks_to(6400, Habits { pace: 31 })
  expect said.has("Hana beats Biscuit to the end of the field!")
  expect said.has("Kit has nothing left, and loses the wheel.")
}

test "a horse that's beaten by less than a second isn't said to have won" {
  said = remarks_to(19_900, Habits { pace: 27, turn: :one_minute }, 21)
  expect not said.has("Major wins by a neck, and goes back to the grass.")
  expect said.has("Hana beats Major to the end of the field!")
}

// Returns who reached the end of a field in this second, each after the moment that they did.
fn arrivals(before: Ride, after: Ride, pasture: Pasture) -> List<(F64, Text)> {
  var found = List<(F64, Text)>()
  from = before.horses[Int(pasture)].along
  if from < pasture.end <= after.horses[Int(pasture)].along {
    needed = F64(pasture.end - from) / F64(pasture.top_kmh * 1000 / 36)
    found.push((F64(before.seconds) + needed, pasture.horse_name))
  }

  for index, her in after.riders {
    left = pasture.end - before.road.spots[index].along
    if 0 < left <= her.speed {
      found.push((F64(before.seconds) + F64(left) / F64(her.speed), her.member.title))
    }
  }

  found
}

test "each race has one result, which names whoever reached the end of the field first" {
  set_time_limit(120s)
  sunday = each(1..=weather.sunday_count)
  agreed = Habits { pace: each(23, 29, 35) + sunday % 6 }
  var today = Ride.new(weather.on(sunday))
  for pasture in Pasture.all {
    var times = List<(F64, Text)>(), winners = List<Text>()
    while today.horses[Int(pasture)].along < pasture.end {
      before = today
      today.step(agreed)
      times += arrivals(before, today, pasture)
      line = remark(before, today) else continue
      if line.contains(" wins ") or line.contains(" beats ") { winners.push(line.cut(' ').0) }
    }

    first = times.min_by(((time, _)) => time) else panic("the horse got there")
    expect winners == [first.1]
  }
}
