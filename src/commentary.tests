import ./habits { Habits }
import ./weather

fn remarks_to(meters: Int, agreed: Habits, sunday: weather.Sunday = 1) -> List<Text> {
  var today = Ride.new(weather.on(sunday)), said = List<Text>()
  while today.road.spots[today.first_rider()].along < meters * course.meter {
    before = today
    today.step(agreed)
    if remark(before, today) is some(line) { said.push(line) }
  }

  said
}

test "at an easy pace, the horse wins and the club stays whole" {
  said = remarks_to(6400, Habits { pace: 22 })
  expect said[..2]
    == ["Onto Mill Meadow.", "Biscuit the horse looks up, and bolts along the fence!"]
  expect said.last_items(4) == [
    "Bea, Hana, June and Kit can't resist racing Biscuit!",
    "Biscuit wins by a neck, and goes back to the grass.",
    "All twelve are back together.",
    "Onto Chapel Hill, where a wheel is little help.",
  ]
}

test "at a hard pace, a chaser beats the horse and another is dropped on the hill" {
  said = remarks_to(6400, Habits { pace: 31 })
  expect said.has("Hana beats Biscuit to the end of the field!")
  expect said.has("Kit has nothing left, and loses the wheel.")
}

test "a horse that's beaten by less than a second isn't said to have won" {
  said = remarks_to(19_900, Habits { pace: 27, turn: :one_minute }, 21)
  expect not said.has("Major wins by a neck, and goes back to the grass.")
  expect said.has("June beats Major to the end of the field!")
}
