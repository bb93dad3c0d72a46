import ../habits { Habits }
import ../weather

fn drawn_after(seconds: Int, pace: habits.Pace) -> Text {
  var today = Ride.new(weather.on(1)), frame = Frame.new((68, 3))
  for _ in 0..seconds { today.step(Habits { pace }) }
  draw(edit frame, today)
  frame.text()
}

expect column_of(-500, 80) == 0 and column_of(course.length + 500, 80) == 79

test "the club starts at the left, under a clear sky, with three horses to come" {
  picture = drawn_after(0, 28)
  expect picture.lines()[2].starts_with("●▁")
  expect picture.count("♞") == 3 and not picture.contains("/")
}

test "a scattered club has a mark for each group, and rain behind it" {
  picture = drawn_after(3500, 38)
  expect picture.count("●") > 2 and picture.contains("/")
}
