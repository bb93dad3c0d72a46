import ../habits { Habits }
import ../weather

// The Long Dike runs north. The wind is from the west on the first Sunday, and the east on the
// 13th.
fn ridden_to(sunday: weather.Sunday, meters: Int) -> Ride {
  var today = Ride.new(weather.on(sunday))
  while today.road.spots.all(spot => spot.along < meters * 100) { today.step(Habits { pace: 24 }) }
  today
}

// The fence is in row 3, with the six lanes below it.
fn drawn(today: Ride) -> Text {
  var frame = Frame.new((120, 11))
  draw(edit frame, today, today.groups()[0], none)
  frame.text()
}

// Returns the column at which a rider's bike starts, in the row for her lane.
fn column_of(picture: Str, today: Ride, index: Size) -> Int {
  row = picture.lines()[4 + today.road.spots[index].lane]
  bike = "○{today.riders[index].member.title[..2]}○"
  (behind, some(_)) = row.cut_text(bike) else panic("{bike} isn't in her lane")
  behind.char_count()
}

test "each rider is drawn in her own lane, at half a meter to a column" {
  today = ridden_to(each(1, 13), each(1000, 13_000))
  (picture, spots) = (drawn(today), today.road.spots)
  for index, spot in spots {
    columns_apart = column_of(picture, today, index) - column_of(picture, today, 0)
    expect (50 * columns_apart - (spot.along - spots[0].along)).abs() < 50
  }
}

test "the arrows point the way that the wind blows" {
  (sunday, meters, expected) = each(
    (1, 1000, '→'),
    (1, 13_000, '↓'),
    (13, 1000, '←'),
    (13, 13_000, '↑'),
    (1, 6000, '↘'),
    (13, 6000, '↖'),
    (1, 15_000, '↙'),
    (13, 15_000, '↗'),
  )
  picture = drawn(ridden_to(sunday, meters))
  expect "←↖↑↗→↘↓↙".char_list().filter(symbol => picture.contains("{symbol}")) == [expected]
}

test "in a crosswind, the shelter is shaded in a rider's lee, level with her or behind" {
  (sunday, leeward) = each((1, 1), (13, -1))
  today = ridden_to(sunday, 13_000)
  picture = drawn(today)
  expect picture.contains("░")

  bikes =
    List.filled_by(12, index => (column_of(picture, today, index), today.road.spots[index].lane))
  for lane in 0..6 {
    for column, symbol in picture.lines()[4 + lane].char_list() {
      if symbol != '░' { continue }
      expect bikes.any(((at, her_lane)) => column <= at + 2 and (lane - her_lane).sign() == leeward)
    }
  }
}

test "a watched rider is drawn whole, though her group is too long for the screen" {
  var today = Ride.new(weather.on(1)), group = today.groups()[0]
  while today.road.spots[group[0]].along - today.road.spots[group[group.size - 1]].along < 4500 {
    expect not today.is_over()
    today.step(Habits { pace: 34, waiting: :at_once })
    group = today.groups()[0]
  }

  for index in group {
    var frame = Frame.new((80, 11))  // This shows 40 meters.
    draw(edit frame, today, group, index)
    expect 0 <= column_of(frame.text(), today, index) <= 76
  }
}
