import ./club
import ./habits { Habits }
import ./horse { Pasture }
import ./player { Player, brisk_ride, down, hard_ride, left, right, up }
import ./sightings { bike_of, excused, figures, marked, pairs, roster_entry }
import ./weather { Sunday }

test "the keys set the three habits" {
  var player = Player.new()
  player.press("{up}{up}{down}{left}w")
  screen = player.screen()
  expect screen.contains("Pace 29 km/h") and screen.contains("Turns of 1 min")
  expect screen.contains("Wait at hilltops")
}

test "the pace and the turns stop at their ends, and waiting goes around" {
  var player = Player.new()
  player.press("{up}{right}w".repeat(30))
  expect player.state.habits == Habits { pace: 40, turn: :ten_minutes, waiting: :for_nobody }

  player.press("{down}{left}".repeat(30))
  expect player.state.habits == Habits { pace: 20, turn: :fifteen_seconds }
}

test "Space starts and pauses the ride, and f speeds it up" {
  var player = Player.new()
  for (keys, seconds) in [("", 0), (" ", 10), (" ", 10), (" f", 60)] {
    player.press(keys)
    player.let_beats_pass(10)
    expect player.state.ride.seconds == seconds
  }

  expect player.screen().contains("on the front") and player.screen().contains("saving")
}

test "a ride is only thrown away once it's paused, and the habits are kept" {
  var player = Player.new()
  player.press("{up} ")
  player.let_beats_pass(3)
  player.press("rn")
  expect player.state.ride.seconds == 3

  (key, sunday) = each(("r", 1), ("n", 2))
  player.press(" {key}")
  expect player.state.ride.seconds == 0 and player.state.sunday == sunday
  expect player.state.habits.pace == 29
}

test "the season starts again after its last Sunday" {
  var player = Player.new()
  player.press("n".repeat(24))
  expect player.state.sunday == 1
}

test "the ride waits while the terminal is too small" {
  var player = Player.new()
  player.session.resize(each((79, 24), (80, 23)))
  player.press(" ")
  player.let_beats_pass(5)
  expect player.state.ride.seconds == 0 and player.screen().contains("at least 80 by 24")
}

test "all twelve are drawn whole, in a line and in a crosswind" {
  (meters, wind) = each((1000, "tailwind"), (12_000, "crosswind from the left"))
  var player = Player.new()
  player.press("w")
  player.ride_to(meters)
  screen = player.screen()
  expect screen.contains(wind) and screen.contains("░")
  for member in Member.all { expect screen.contains("○{member.title[..2]}○") }
}

test "the playback slows down for the horse" {
  var player = Player.new()
  player.ride_to(4200)
  expect player.state.playback() == :slow
  expect player.screen().contains("9:06  Bea, Hana, June and Kit can't resist racing Biscuit!")
  expect player.screen().contains("▄█▙▄") and player.screen().count("racing horse!") == 4
}

test "the chart shows what the horse cost, while the ride goes on" {
  var player = Player.new()
  player.ride_to(4600)
  lost = 100 - player.state.ride.riders[Int(Member.kit)].percent_left()
  player.press("c")
  expect figures(player.screen(), "Kit") == ["{lost}%", "-", "-", "-", "-"]
  expect figures(player.screen(), "Ada") == ["-", "-", "-", "-", "-"]
  expect player.state.is_moving()

  player.press("c")
  expect player.screen().contains("Mill Meadow")
}

test "a ride ends on the chart, with its verdict" {
  (keys, verdict) = each(("", "the rain beat you"), ("{up}{up}w", "Cake all around!"))
  var player = Player.new()
  player.press(keys)
  player.ride_to(40_000)
  expect player.screen().contains(verdict) and player.screen().contains("Reserve spent chasing")
}

test "any keys can be pressed, on a screen of any size" (columns: u8, rows: u8, choices: List<u8>) {
  var player = Player.new()
  player.session.resize((Int(columns), Int(rows) / 3))
  _ = player.screen()
  for choice in choices.first_items(20) {
    events = player.session.active_events()
    player.session.send_event(events[choice % events.size])
    player.let_beats_pass(1)
    expect player.state.shown_place() < player.state.ride.groups().size
  }
}

test "nothing is cut off on the smallest screen, even when the club is scattered" {
  var player = Player.new()
  player.press("n".repeat(each(0, 2, 8)) + up.repeat(12))
  for meters in 0..=35_000 by 250 {
    expect not player.screen().contains("…")
    player.ride_to(meters)
    player.press("\t")
  }

  player.press("c")
  expect player.state.ride.is_over() and not player.screen().contains("…")
}

test "the heading changes with the leg, and the title counts down to the rain" {
  var player = Player.new()
  player.ride_to(4980)
  expect player.screen().contains("km 4.9 · Mill Meadow · flat · tailwind  ")

  player.ride_to(5000)
  expect player.screen().contains("km 5.0 · Chapel Hill · 5% up · tailwind from the left")
  expect player.screen().contains("rain in {83 - player.state.ride.seconds / 60} min")

  player.ride_to(33_900)
  expect player.screen().contains("RAINING")
}

test "no speed is shown once the ride is over" {
  var player = Player.new()
  player.ride_to(33_900)
  expect player.screen().lines()[4].ends_with(" km/h")

  player.ride_to(40_000)
  player.press("c")
  expect player.screen().lines()[4].trim() == "The cafe"
}

test "a narrow win that empties Dot earns one star, and the verdict names both that were missed" {
  var player = Player.new(1, brisk_ride)
  screen = player.finish()
  expect screen.contains("★☆☆  Home together, 12 s before the rain.")
  expect screen.contains("A star needed a win with at least 2 min to spare.")
  expect screen.contains("a win with nobody empty for over 2 min. Dot was, for 25:48.")
  expect figures(screen, "Dot")[3] == "25:48" and screen.count("A star needed") == 2
}

test "the starting habits earn no star, and all that each needed fits on the screen" {
  var player = Player.new()
  screen = player.finish()
  expect screen.contains("☆☆☆  Home together, but") and screen.count("A star needed") == 3
  expect screen.contains("all twelve home together before the rain.")
  expect screen.contains("q quit") and not screen.contains("…")
}

test "time to spare and a kind ride each earn a star" {
  (sunday, agreed, verdict, missed) = each(
    (
      1,
      Habits { pace: 32, turn: :ten_minutes, waiting: :at_hilltops },
      "★★☆  Home together, 3 min 11 s",
      "was, for 21:27.",
    ),
    (
      4,
      Habits { pace: 30, turn: :one_minute, waiting: :at_hilltops },
      "★★☆  Home together, 1 min 7 s",
      "at least 2 min to spare.",
    ),
  )
  var player = Player.new(sunday, agreed)
  screen = player.finish()
  expect screen.contains(verdict) and screen.contains(missed) and screen.count("A star needed") == 1
  if sunday == 4 { expect player.state.logbook.times_empty().max() == 52 }
}

test "a win that's both early and kind earns all three stars" {
  var player = Player.new(6, Habits { pace: 30, turn: :five_minutes, waiting: :at_once })
  screen = player.finish()
  expect screen.contains("★★★  Home together, 2 min 19 s") and not screen.contains("needed")
}

test "s excuses the marked rider, or ends that" {
  var player = Player.ordering("Is")
  expect marked(player.screen()) == [Int(Member.iris)] and excused(player.screen()) == [:iris]

  player.press("AsIs")
  expect excused(player.screen()) == [:ada]
}

test "s with nobody marked is refused, and says why until the next key" {
  var player = Player.ordering("s")
  expect player.screen().contains("Nobody is marked.") and player.state.habits == brisk_ride

  player.press(each("I", "x"))
  expect not player.screen().contains("Nobody is marked.") and player.screen().contains("q quit")
}

test "with all twelve excused, the ride is the same as with none" {
  var idle = Player.ordering("AsBsCsDsEsFsGsHsIsJsKsLs"), busy = Player.ordering("")
  expect excused(idle.screen()) == Member.all
  expect idle.finish() == busy.finish() and idle.state.ride == busy.state.ride
}

test "h and a capital make a pair, who are excused until h on either ends it" {
  var player = Player.ordering("DsDAh")
  expect player.screen().contains("Who helps Ada?")

  player.press("xDhA")
  expect pairs(player.screen()) == "Ada helps Dot" and excused(player.screen()) == [:ada, :dot]
  expect marked(player.screen()) == [Int(Member.dot)]

  player.press("s")
  expect player.screen().contains("Dot is excused for as long as she's in a pair")

  player.press(each("h", "Ah"))
  expect pairs(player.screen()) == "" and excused(player.screen()) == [:dot]
  expect not player.screen().contains("Who helps")
}

test "after h, any other key cancels, and does nothing else" {
  var player = Player.ordering("D")
  screen = player.screen()
  player.press("h" + each("a", "M", "h", "s", "q", "n", " ", "\t", up, "\x1b"))
  expect player.screen() == screen and not player.session.has_quit()
}

test "the question of who helps is dropped when the ride ends" {
  var player = Player.ordering(" Dh")
  expect not player.finish().contains("Who helps")
}

test "a refused order says why and changes nothing, and the pairs carry over" {
  var player = Player.ordering("DhAKhHIhC")
  for (keys, why) in [
    ("JhL", "There are three pairs already."),
    ("AhJhJ", "June can't be her own helper."),
    ("hH", "Hana is already in a pair."),
    ("hK", "Kit is already in a pair."),
    ("hAJh", "Nobody is marked."),
  ] {
    player.press(keys[..keys.size - 1])
    before = player.state.habits
    player.press(keys[keys.size - 1..])
    expect player.screen().contains(why) and player.state.habits == before
  }

  for keys in ["", "r?", "n?"] {
    player.press(keys)
    expect pairs(player.screen()) == "Hana helps Kit, Cleo helps Iris, Ada helps June"
    expect excused(player.screen()) == [:ada, :cleo, :hana, :iris, :june, :kit]
  }
}

test "Kit chases no horse while she's a helper, though her friend may" {
  var player = Player.ordering(each("IhK", "HhK"))
  player.ride_to(4200)
  expect player.screen().contains("Bea, Hana and June can't resist racing Biscuit!")
  expect figures(player.finish(), "Kit")[..3] == ["-", "-", "-"]
}

test "a rider who is made a helper gives up her chase" {
  var player = Player.ordering("")
  player.ride_to(4200)
  expect player.screen().count("racing horse!") == 4

  player.press("IhK")
  player.state.play()
  expect player.screen().count("racing horse!") == 3
  expect roster_entry(player.screen(), Int(Member.kit))[1] != "racing"
}

test "Ada goes back for Dot on Beacon Hill, keeps rolling, and tows her home" {
  (ada, dot) = (Int(Member.ada), Int(Member.dot))
  var player = Player.ordering(" ", Habits { pace: 31 })
  player.ride_to(20_000)
  while not player.state.ride.groups().has([dot])
      or player.state.ride.road.spots[ada].along - player.state.ride.road.spots[dot].along
        <= 100 * 100 {
    player.state.play()
  }

  expect course.leg_at(player.state.ride.road.spots[dot].along) == :beacon_hill
  player.press("DhA")
  player.state.play()
  expect player.screen().contains("Ada goes back for Dot.")
  while not player.state.shown_group().has(ada) {
    expect player.doing(:ada) == "going" and player.state.ride.riders[ada].speed > 0
    player.state.play()
  }

  player.ride_to(26_000)
  expect player.doing(:ada) == "towing"

  _ = player.finish()
  times = player.state.ride.home_at.map(time => time else panic("everybody is home"))
  expect (times[ada] - times[dot]).abs() <= 20
}

test "Ada pushes Dot up the hills, which the road, the roster and the chart all show" {
  set_time_limit(120s)
  (ada, dot) = (Int(Member.ada), Int(Member.dot))
  var player = Player.ordering("DhA "), pushed_on = Set<course.Leg>(), gave = 0, alone = 0
  while player.state.is_moving() {
    leg = course.leg_at(player.state.ride.road.spots[ada].along)
    player.state.play()
    today = player.state.ride
    if today.groups().has([dot]) { alone += 1 }
    is_pushing = today.riders[ada].gave > 0
    if is_pushing { pushed_on.add(leg) }
    gave += today.riders[ada].gave
    if today.seconds % 10 == 0 and not today.is_over() {
      expect (player.doing(:ada) == "pushing") == is_pushing
      expect player.screen().contains("»○") == is_pushing
    }
  }

  expect pushed_on.has(:chapel_hill)
    and pushed_on.has(:beacon_hill)
    and pushed_on.all(leg => leg.is_hill())
  expect player.state.logbook.times_empty()[dot] < 12 * 60 and alone < 5 * 60
  for member in Member.all {
    expect figures(player.screen(), member.title)[4]
      == if member is :ada { "{gave.ceil_div(200)}%" } else { "-" }
  }
}

test "nothing is cut off on the smallest screen, whatever the orders" {
  var player = Player.ordering("ChEFhGHhIJsKs ", Habits { pace: 36 })
  for meters in 0..=35_000 by 250 {
    screen = player.screen()
    expect not screen.contains("…") and screen.contains("q quit")
    player.ride_to(meters)
  }
}

test "the README's way earns all three stars on Sunday 1" {
  var player = Player.new()
  player.press("{up}{up}{right}{right}ww?DhAIhK")
  expect player.state.habits.pace == 30 and player.screen().contains("Turns of 10 min")
  expect player.finish().contains("★★★  Home together")
}

test "a horse that the chasers outrun is whole in all 43 seconds of its gallop" {
  (sunday, pasture) =
    each((1, Pasture.mill_meadow), (1, Pasture.river_flats), (4, Pasture.river_flats))
  var player = Player.new(sunday, brisk_ride), seconds = 0
  player.press(" ")
  while player.state.is_moving() {
    player.state.play()
    if player.state.ride.horses[Int(pasture)].is_galloping() {
      expect sightings.tail_column(player.screen()) is not none
      seconds += 1
    }
  }

  expect seconds == 43
  if sunday == 1 {
    expect player.screen().contains("★☆☆  Home together, 12 s before the rain.")
  }
}

test "a galloping horse is whole on every Sunday, at any playback speed and size, and when paused" {
  set_time_limit(120s)
  sunday = each(1..=weather.sunday_count)
  agreed = Habits { pace: 20 + 5 * sunday % 21, waiting: habits.Waiting.all[sunday / 3 % 3] }
  var player = Player.new(sunday, agreed)
  player.session.resize([(80, 24), (81, 25), (80, 43), (131, 26)][sunday % 4])
  player.press(" " + "f".repeat(sunday % 3))
  while player.state.is_moving() {
    player.state.play()
    racers = player.state.ride.horses.count(racer => racer.is_galloping())
    if racers == 0 { continue }

    expect racers == 1
    for _ in 0..2 {
      screen = player.screen()
      expect sightings.tail_column(screen) is not none
      expect screen.contains(bike_of(player.state.ride.first_rider()))
        == (sightings.sign(screen) is none)
      player.press(" ")
    }
  }
}

test "a sign points to the first rider only while the horse keeps her out of the picture" {
  cases: List<(Sunday, Int, Text?)> = [
    (1, 417, "Hana 44 m ahead →"),
    (1, 418, none),
    (1, 4394, none),
    (4, 4459, "June 80 m ahead →"),
  ]
  for (sunday, second, sign) in cases {
    var player = Player.at_second(sunday, second)
    screen = player.screen()
    expect sightings.sign(screen) == sign
    expect screen.contains(bike_of(player.state.ride.first_rider())) == (sign is none)
    expect (sightings.tail_column(screen) == 0) == (second != 418)
  }
}

test "the sign stays while the ride is paused, and goes once the terminal is wide enough for both" {
  var player = Player.at_second(9, 375)
  player.press(" ")
  player.let_beats_pass(5)
  expect sightings.tail_column(player.screen()) is not none
  expect sightings.sign(player.screen()) == "Hana 74 m ahead →"

  player.session.resize((200, 24))
  screen = player.screen()
  expect sightings.tail_column(screen) is not none and screen.contains("○Ha○")
  expect sightings.sign(screen) is none
}

test "marking Hana keeps her in the picture when she's too far ahead to share it with Biscuit" {
  var player = Player.at_second(1, 417)
  with_biscuit = player.screen()
  player.press("H")
  with_hana = player.screen().replace("▸Hana", " Hana")
  expect with_hana.contains("○Ha○") and sightings.sign(with_hana) is none

  // Outside the picture, both screens are about her group.
  expect with_hana.lines()[..5] == with_biscuit.lines()[..5]
  expect with_hana.lines()[15..] == with_biscuit.lines()[15..]

  player.press("H")
  expect player.screen() == with_biscuit
}

test "after the README's keys, Space clears the mark, and every horse is whole as it gallops" {
  var player = Player.new(), gallops = Set<Pasture>()
  player.press("{up}{up}{right}{right}ww?DhAIhK")
  expect marked(player.screen()) == [Int(Member.iris)]

  player.press(" ")
  expect marked(player.screen()) == [] and pairs(player.screen()) == "Ada helps Dot, Kit helps Iris"
  while player.state.is_moving() {
    player.state.play()
    racer = player.state.ride.horses.first_where(each => each.is_galloping()) else continue
    gallops.add(racer.pasture)
    expect sightings.tail_column(player.screen()) is not none
  }

  expect gallops.size == 3
}
