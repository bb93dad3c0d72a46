// The keys that run a ride, and the layout of the screen.
import ./habits { Habits }
import ./player { Player, down, left, right, up }
import ./sightings { figures, roster_entry }

test "the keys set the three habits" {
  var player = Player.new()
  player.press("{up}{up}{down}{left}w")
  screen = player.screen()
  expect screen.contains("Pace 29 km/h") and screen.contains("Turns of 1 min")
  expect screen.contains("Wait at hilltops")
}

test "the pace and the turns stop at their ends, and waiting goes around" {
  var player = Player.new()
  player.press("{up}{right}w".repeat(30))
  expect player.state.habits == Habits { pace: 40, turn: :ten_minutes, waiting: :for_nobody }

  player.press("{down}{left}".repeat(30))
  expect player.state.habits == Habits { pace: 20, turn: :fifteen_seconds }
}

test "Space starts and pauses the ride, and f speeds it up" {
  var player = Player.new()
  for (keys, seconds) in [("", 0), (" ", 10), (" ", 10), (" f", 60)] {
    player.press(keys)
    player.let_beats_pass(10)
    expect player.state.ride.seconds == seconds
  }

  expect player.screen().contains("on the front") and player.screen().contains("saving")
}

test "the title bar shows the playback speed, which doesn't carry over to the next ride" {
  var player = Player.new()
  for (keys, shown) in [(" ", "▸▸"), ("f", "▸▸▸"), (" ", "paused"), (each("r ", "n "), "▸▸")] {
    player.press(keys)
    expect player.screen().lines()[0].contains(" {shown} · 9:00")
  }
}

test "a ride is only thrown away once it's paused, and the habits are kept" {
  var player = Player.new()
  player.press("{up} ")
  player.let_beats_pass(3)
  player.press("rn")
  expect player.state.ride.seconds == 3

  (key, sunday) = each(("r", 1), ("n", 2))
  player.press(" {key}")
  expect player.state.ride.seconds == 0 and player.state.sunday == sunday
  expect player.state.habits.pace == 29
}

test "the season starts again after its last Sunday" {
  var player = Player.new()
  player.press("n".repeat(24))
  expect player.state.sunday == 1
}

test "any keys can be pressed, on a screen of any size" (columns: u8, rows: u8, choices: List<u8>) {
  var player = Player.new()
  player.session.resize((Int(columns), Int(rows) / 3))
  _ = player.screen()
  for choice in choices.first_items(20) {
    events = player.session.active_events()
    player.session.send_event(events[choice % events.size])
    player.let_beats_pass(1)
    expect player.state.shown_place() < player.state.ride.groups().size
  }
}

test "the heading changes with the leg, and the title counts down to the rain" {
  var player = Player.new()
  player.ride_to(4980)
  expect player.screen().contains("km 4.9 · Mill Meadow · flat · tailwind  ")

  player.ride_to(5000)
  expect player.screen().contains("km 5.0 · Chapel Hill · 5% up · tailwind from the left")
  expect player.screen().contains("rain in {83 - player.state.ride.seconds / 60} min")

  player.ride_to(33_900)
  expect player.screen().contains("RAINING")
}

test "all twelve are drawn whole, in a line and in a crosswind" {
  (meters, wind) = each((1000, "tailwind"), (12_000, "crosswind from the left"))
  var player = Player.new()
  player.press("w")
  player.ride_to(meters)
  screen = player.screen()
  expect screen.contains(wind) and screen.contains("░")
  for member in Member.all { expect screen.contains("○{member.title[..2]}○") }
}

test "the chart shows what the horse cost, while the ride goes on" {
  var player = Player.new()
  player.ride_to(4600)
  lost = 100 - player.state.ride.riders[Int(Member.kit)].percent_left()
  player.press("c")
  expect figures(player.screen(), "Kit") == ["{lost}%", "-", "-", "-", "-"]
  expect figures(player.screen(), "Ada") == ["-", "-", "-", "-", "-"]
  expect player.state.is_moving()

  player.press("c")
  expect player.screen().contains("Mill Meadow")
}

test "a ride ends on the chart, with its verdict" {
  (keys, verdict) = each(("", "the rain beat you"), ("{up}{up}w", "Cake all around!"))
  var player = Player.new()
  player.press(keys)
  player.ride_to(40_000)
  expect player.screen().contains(verdict) and player.screen().contains("Reserve spent chasing")
}

test "once a ride is over, everybody is home at the cafe, and Space changes nothing" {
  var player = Player.new()
  verdict = player.finish()
  expect verdict.lines()[0].contains("home · 10:29 · RAINING")
  expect verdict.contains("the rain beat you by 6 min 17 s.")

  player.press("c")
  screen = player.screen()
  expect screen.contains("CAFE")
  for index in 0..12 { expect roster_entry(screen, index)[1] == "home" }

  player.press(" ")
  expect player.screen() == screen
}

test "no speed is shown once the ride is over" {
  var player = Player.new()
  player.ride_to(33_900)
  expect player.screen().lines()[4].ends_with(" km/h")

  player.ride_to(40_000)
  player.press("c")
  expect player.screen().lines()[4].trim() == "The cafe"
}

test "the ride waits while the terminal is too small" {
  var player = Player.new()
  player.session.resize(each((79, 24), (80, 23)))
  player.press(" ")
  player.let_beats_pass(5)
  expect player.state.ride.seconds == 0 and player.screen().contains("at least 80 by 24")
}

test "nothing is cut off on the smallest screen, even when the club is scattered" {
  var player = Player.new()
  player.press("n".repeat(each(0, 2, 8)) + up.repeat(12))
  for meters in 0..=35_000 by 250 {
    expect not player.screen().contains("…")
    player.ride_to(meters)
    player.press("\t")
  }

  player.press("c")
  expect player.state.ride.is_over() and not player.screen().contains("…")
}

test "nothing is cut off on the smallest screen, whatever the orders" {
  var player = Player.ordering("ChEFhGHhIJsKs ", Habits { pace: 36 })
  for meters in 0..=35_000 by 250 {
    screen = player.screen()
    expect not screen.contains("…") and screen.contains("q quit")
    player.ride_to(meters)
  }
}
