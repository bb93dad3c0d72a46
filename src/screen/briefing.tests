import ../player { Player }

test "a Sunday begins with its briefing, which ? brings back" {
  var player = Player.new()
  for _ in 0..2 {
    screen = player.screen()
    expect screen.contains("the rain comes at 10:23")
      and screen.contains("fresh wind from the west")
    expect screen.contains("will chase any horse.") and player.state.is_paused

    player.press(" ")
    expect player.screen().contains("○Ad○") and player.state.is_moving()
    player.press("?")
  }
}

test "the briefing gives each leg's own slope, wind and horse" {
  var player = Player.new()
  rows = player.screen().lines().map(line => line.words().list().join(" "))
  expect rows.has(
    each(
      "km 2.0 Mill Meadow flat tailwind ♞ Biscuit",
      "km 8.0 The Long Dike flat crosswind from the left",
      "km 17.0 Stud Farm flat headwind ♞ Major",
      "km 28.0 River Flats flat crosswind from the right ♞ Clover",
      "km 31.0 The Sting 6% up tailwind from the right",
    )
  )
}

test "the briefing and the road both explain the keys for orders" {
  var player = Player.new()
  expect player.screen()
    .contains("A-L picks a rider, s excuses her from turns, h names her helper.")

  player.press(each("?", " "))
  expect player.screen().contains("A-L pick  s excuse*  h help")
}
