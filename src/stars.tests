import ./habits { Habits }
import ./player { Player, brisk_ride, right, up }
import ./sightings { figures }

test "each star is earned or missed to the second" {
  (spread, margin, longest, expected) = each(
    (20, 120, 120, "★★★"),
    (20, 119, 120, "★★☆"),
    (20, 120, 121, "★★☆"),
    (20, 0, 121, "★☆☆"),
    (21, 120, 0, "☆☆☆"),
    (0, -1, 0, "☆☆☆"),
  )
  judged = Outcome { spread, margin, soaked: if margin < 0 { 1 } else { 0 } }
  expect symbols(judged, [0, longest, 0]) == expected
  expect missed(judged, [0, longest, 0]).size == expected.count("☆")
}

test "the starting habits earn no star, and all that each needed fits on the screen" {
  var player = Player.new()
  screen = player.finish()
  expect screen.contains("☆☆☆  Home together, but") and screen.count("A star needed") == 3
  expect screen.contains("all twelve home together before the rain.")
  expect screen.contains("q quit") and not screen.contains("…")
}

test "a narrow win that empties Dot earns one star, and the verdict names both that were missed" {
  var player = Player.new(1, brisk_ride)
  screen = player.finish()
  expect screen.contains("★☆☆  Home together, 12 s before the rain.")
  expect screen.contains("A star needed a win with at least 2 min to spare.")
  expect screen.contains("a win with nobody empty for over 2 min. Dot was, for 25:48.")
  expect figures(screen, "Dot")[3] == "25:48" and screen.count("A star needed") == 2
}

test "time to spare and a kind ride each earn a star" {
  (sunday, agreed, verdict, missed) = each(
    (
      1,
      Habits { pace: 32, turn: :ten_minutes, waiting: :at_hilltops },
      "★★☆  Home together, 3 min 11 s",
      "was, for 21:27.",
    ),
    (
      4,
      Habits { pace: 30, turn: :one_minute, waiting: :at_hilltops },
      "★★☆  Home together, 1 min 7 s",
      "at least 2 min to spare.",
    ),
  )
  var player = Player.new(sunday, agreed)
  screen = player.finish()
  expect screen.contains(verdict) and screen.contains(missed) and screen.count("A star needed") == 1
  if sunday == 4 { expect player.state.logbook.times_empty().max() == 52 }
}

test "Dot isn't empty while she holds the pace, so 140 seconds under 1% don't cost a star" {
  var player = Player.new(6, Habits { pace: 30, turn: :one_minute, waiting: :at_once }), seconds = 0
  player.press(" ")
  while player.state.is_moving() {
    player.state.play()
    if player.state.ride.riders[Int(Member.dot)].percent_left() == 0 { seconds += 1 }
  }

  screen = player.screen()
  expect seconds == 140 and figures(screen, "Dot")[3] == "1:22"
  expect screen.contains("★★☆") and screen.count("A star needed") == 1
  expect screen.contains("A star needed a win with at least 2 min to spare.")
}

test "a win that's both early and kind earns all three stars" {
  var player = Player.new(6, Habits { pace: 30, turn: :five_minutes, waiting: :at_once })
  screen = player.finish()
  expect screen.contains("★★★  Home together, 2 min 19 s") and not screen.contains("needed")
}

test "the README's first Sunday is lost, and then won" {
  var player = Player.new()
  expect player.finish().contains("☆☆☆  Home together, but the rain beat you by 6 min 17 s.")

  player.press("r{up}{up}w")
  expect player.finish().contains("★☆☆  Home together, 1 min 25 s before the rain.")
}

test "the README's way earns all three stars on Sunday 1" {
  var player = Player.new()
  player.press("{up}{up}{right}{right}ww?DhAIhK")
  expect player.state.habits.pace == 30 and player.screen().contains("Turns of 10 min")

  screen = player.finish()
  expect screen.contains("★★★  Home together, 2 min 22 s before the rain.")
  expect figures(screen, "Ada")[4] == "61%" and figures(screen, "Kit")[4] == "-"
}
