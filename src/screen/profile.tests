import ../habits { Habits }
import ../weather

fn drawn_after(seconds: Int, pace: habits.Pace) -> Text {
  var today = Ride.new(weather.on(1)), frame = Frame.new((68, 3))
  for _ in 0..seconds { today.step(Habits { pace }) }
  draw(edit frame, today)
  frame.text()
}

expect column_of(-500, 80) == 0 and column_of(course.length + 500, 80) == 79

test "the club starts at the left, under a clear sky, with three horses to come" {
  picture = drawn_after(0, 28)
  expect picture.lines()[2].starts_with("●▁")
  expect picture.count("♞") == 3 and not picture.contains("/")
}

test "a scattered club has a mark for each group, and rain behind it" {
  picture = drawn_after(3500, 38)
  expect picture.count("●") > 2 and picture.contains("/")
}

test "the club's mark and the cloud's edge are as far along the strip as they are around the loop" {
  var today = Ride.new(weather.on(1)), frame = Frame.new((68, 3))
  for _ in 0..each(2000, 4500) { today.step(Habits { pace: 22 }) }
  draw(edit frame, today)

  marked = frame.text()
    .lines()
    .filter(line => line.contains("●"))
    .map(line => line.cut_text("●").0.char_count())
  expect marked == [today.road.spots[today.first_rider()].along / 50_000]

  clouded = frame.runs()[0].filter(run => run.style.background == rain_cloud)
  expect clouded.sum(run => run.text.char_count())
    == rain.cloud_at(today.weather, today.seconds) / 50_000
}
