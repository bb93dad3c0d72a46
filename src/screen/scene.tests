import /test/rides
import ../habits { Habits }
import ../sightings
import ../weather

// At this pace the club stays whole. It's on the Long Dike at 13,000 meters, which runs north. The
// wind is from the west on the first Sunday, and the east on the 13th.
const gentle = Habits { pace: 24 }

// The fence is in row 3, with the six lanes below it.
fn drawn(today: Ride) -> Text {
  var frame = Frame.new((120, 11))
  draw(edit frame, today, today.groups()[0], none)
  frame.text()
}

// Returns the column at which a rider's bike starts, in the row for her lane.
fn column_of(picture: Str, today: Ride, index: Size) -> Int {
  row = picture.lines()[4 + today.road.spots[index].lane]
  bike = "○{today.riders[index].member.title[..2]}○"
  (behind, some(_)) = row.cut_text(bike) else panic("{bike} isn't in her lane")
  behind.char_count()
}

test "each rider is drawn in her own lane, at half a meter to a column" {
  today = rides.ridden(each(1, 13), gentle, meters: each(1000, 13_000))
  (picture, spots) = (drawn(today), today.road.spots)
  for index, spot in spots {
    columns_apart = column_of(picture, today, index) - column_of(picture, today, 0)
    expect (50 * columns_apart - (spot.along - spots[0].along)).abs() < 50
  }
}

test "the arrows point the way that the wind blows" {
  (sunday, meters, expected) = each(
    (1, 1000, '→'),
    (1, 13_000, '↓'),
    (13, 1000, '←'),
    (13, 13_000, '↑'),
    (1, 6000, '↘'),
    (13, 6000, '↖'),
    (1, 15_000, '↙'),
    (13, 15_000, '↗'),
  )
  picture = drawn(rides.ridden(sunday, gentle, meters))
  expect "←↖↑↗→↘↓↙".char_list().filter(symbol => picture.contains("{symbol}")) == [expected]
}

test "in a crosswind, the shelter is shaded in a rider's lee, level with her or behind" {
  (sunday, leeward) = each((1, 1), (13, -1))
  today = rides.ridden(sunday, gentle, meters: 13_000)
  picture = drawn(today)
  expect picture.contains("░")

  bikes =
    List.filled_by(12, index => (column_of(picture, today, index), today.road.spots[index].lane))
  for lane in 0..6 {
    for column, symbol in picture.lines()[4 + lane].char_list() {
      if symbol != '░' { continue }
      expect bikes.any(((at, her_lane)) => column <= at + 2 and (lane - her_lane).sign() == leeward)
    }
  }
}

test "a marked rider is drawn whole, though her group is too long for the screen" {
  var today = Ride.new(weather.on(1)), group = today.groups()[0]
  while today.road.spots[group[0]].along - today.road.spots[group[group.size - 1]].along < 4500 {
    expect not today.is_over()
    today.step(Habits { pace: 34, waiting: :at_once })
    group = today.groups()[0]
  }

  for index in group {
    var frame = Frame.new((80, 11))  // This shows 40 meters.
    draw(edit frame, today, group, index)
    expect 0 <= column_of(frame.text(), today, index) <= 76
  }
}

fn shown_group(today: Ride, marked: Size?) -> Group {
  today.group_of(marked else today.first_rider())
}

// The smallest terminal leaves ten rows for the road.
fn shown(today: Ride, marked: Size? = none, columns: Size = 80) -> Frame {
  var frame = Frame.new((columns, 10))
  draw(edit frame, today, shown_group(today, marked), marked)
  frame
}

// Draws the road `shift` columns on from where the camera would be with no horse.
fn shifted(today: Ride, shift: Int, marked: Size? = none, columns: Size = 80) -> Frame {
  var frame = Frame.new((columns, 10))
  group = shown_group(today, marked)
  usual = Camera.following(group, marked, today.road.spots, frame)
  draw_from(edit frame, Camera { ..usual, left_edge: usual.left_edge + 50 * shift }, today, group)
  frame
}

fn at_second(sunday: weather.Sunday, pace: habits.Pace, second: Int) -> Ride {
  var today = Ride.new(weather.on(sunday))
  for _ in 0..second { today.step(Habits { pace, waiting: :at_hilltops }) }
  today
}

test "the picture moves by three columns to take in Biscuit's tail" {
  today = at_second(1, 28, 433)
  expect shown(today).runs() == shifted(today, -3).runs()
  expect sightings.tail_column(shown(today).text()) == 0
}

test "the picture goes back as soon as the horse has stopped" {
  today = at_second(1, 31, 418)
  expect shown(today).runs() == shifted(today, 0).runs()
}

test "the picture never moves in a ride whose horses are whole anyway" {
  set_time_limit(120s)
  var today = Ride.new(weather.on(3))
  while not today.is_over() {
    today.step(Habits { pace: 31, waiting: :at_hilltops })
    expect shown(today).runs() == shifted(today, 0).runs()
  }
}

// Finds the shortest move that shows both the horse and the marked rider, if any does. It looks at
// a drawing of three screens of road, and tries each stretch of it in turn.
fn shortest_move(today: Ride, marked: Size, columns: Size) -> Int? {
  group = shown_group(today, marked)
  usual = Camera.following(group, marked, today.road.spots, Frame.new((columns, 10)))
  var wide = Frame.new((3 * columns, 10))
  draw_from(edit wide, Camera { ..usual, left_edge: usual.left_edge - 50 * columns }, today, group)
  tail = try sightings.tail_column(wide.text())
  wheel = column_of(wide.text(), today, marked)
  List
    .filled_by(2 * columns + 1, start => start)
    .filter(start => [tail, tail + 12, wheel, wheel + 3].all(at => start <= at < start + columns))
    .map(start => start - columns)
    .min_by(shift => shift.abs())
}

// Hangs the sign on a picture that has moved, unless all of the first rider's bike is in it.
fn add_sign(edit picture: Frame, today: Ride, racer: Horse) {
  first = today.groups()[0][0]
  name = today.riders[first].member.title
  if picture.text().contains("○{name[..2]}○") { return }

  sign = " {name} {max(today.road.spots[first].along - racer.along, 0).floor_div(100)} m ahead →"
  picture.put(picture.columns - sign.char_count(), 3, sign, Style {})
}

test "a marked rider shares the picture with the horse if both fit, and otherwise keeps it" {
  set_time_limit(120s)
  (sunday, pace, columns) = each((1, 31, 80), (4, 28, 81), (9, 31, 133))
  var today = Ride.new(weather.on(sunday)), directions = List<Int?>()
  while not today.is_over() {
    today.step(Habits { pace, waiting: :at_hilltops })
    racer = today.horses.first_where(one => one.is_galloping()) else continue
    for index in 0..12 {
      shift = shortest_move(today, index, columns)
      directions.push_unique(shift?.sign())
      var expected = shifted(today, shift else 0, index, columns)
      if (shift else 0) != 0 { add_sign(edit expected, today, racer) }

      picture = shown(today, index, columns).text()
      expect picture == expected.text()
      expect 0 <= column_of(picture, today, index) <= columns - 4
    }
  }

  // The picture moved each way, had no need to, and couldn't.
  expect directions.size == 4
}

test "the sign says 0 m, and no less, when the first rider is neck and neck with the horse" {
  today = at_second(6, 29, 413)
  expect today.horses[0].along - today.road.spots[today.first_rider()].along == 15
  expect sightings.sign(shown(today, marked: 0).text()) == "Hana 0 m ahead →"
}

test "the sign stands out on the fence without any color" {
  sign = shown(at_second(1, 31, 417)).runs()[3].last() else panic("the fence is missing")
  expect sign.text == " Hana 44 m ahead →" and sign.style == Style { bold: true, reverse: true }
}
