// How a race with a horse looks to the player. screen/scene.tests checks where the picture moves.
import ./club { Member }
import ./habits { Habits }
import ./player { Player, brisk_ride, right, up }
import ./sightings { bike_of, marked, pairs }
import ./weather { Sunday }

test "the playback slows down for the horse" {
  var player = Player.new()
  player.ride_to(4200)
  expect player.state.playback() == :slow
  expect player.screen().contains("9:06  Bea, Hana, June and Kit can't resist racing Biscuit!")
  expect player.screen().contains("▄█▙▄") and player.screen().count("racing horse!") == 4
}

test "a horse that the chasers outrun is whole in all 43 seconds of its gallop" {
  (sunday, pasture) =
    each((1, Pasture.mill_meadow), (1, Pasture.river_flats), (4, Pasture.river_flats))
  var player = Player.new(sunday, brisk_ride), seconds = 0
  player.press(" ")
  while player.state.is_moving() {
    player.state.play()
    if player.state.ride.horses[Int(pasture)].is_galloping() {
      expect sightings.tail_column(player.screen()) is not none
      seconds += 1
    }
  }

  expect seconds == 43
  if sunday == 1 {
    expect player.screen().contains("★☆☆  Home together, 12 s before the rain.")
  }
}

test "a galloping horse is whole on every Sunday, at any playback speed and size, and when paused" {
  set_time_limit(120s)
  sunday = each(1..=weather.sunday_count)
  agreed = Habits { pace: 20 + 5 * sunday % 21, waiting: habits.Waiting.all[sunday / 3 % 3] }
  var player = Player.new(sunday, agreed)
  player.session.resize([(80, 24), (81, 25), (80, 43), (131, 26)][sunday % 4])
  player.press(" " + "f".repeat(sunday % 3))
  while player.state.is_moving() {
    player.state.play()
    racers = player.state.ride.horses.count(racer => racer.is_galloping())
    if racers == 0 { continue }

    expect racers == 1
    for _ in 0..2 {
      screen = player.screen()
      expect sightings.tail_column(screen) is not none
      expect screen.contains(bike_of(player.state.ride.first_rider()))
        == (sightings.sign(screen) is none)
      player.press(" ")
    }
  }
}

test "after the README's keys, Space clears the mark, and every horse is whole as it gallops" {
  var player = Player.new(), gallops = Set<Pasture>()
  player.press("{up}{up}{right}{right}ww?DhAIhK")
  expect marked(player.screen()) == [Int(Member.iris)]

  player.press(" ")
  expect marked(player.screen()) == [] and pairs(player.screen()) == "Ada helps Dot, Kit helps Iris"
  while player.state.is_moving() {
    player.state.play()
    racer = player.state.ride.horses.first_where(each => each.is_galloping()) else continue
    gallops.add(racer.pasture)
    expect sightings.tail_column(player.screen()) is not none
  }

  expect gallops.size == 3
}

test "a sign points to the first rider only while the horse keeps her out of the picture" {
  cases: List<(Sunday, Int, Text?)> = [
    (1, 417, "Hana 44 m ahead →"),
    (1, 418, none),
    (1, 4394, none),
    (4, 4459, "June 80 m ahead →"),
  ]
  for (sunday, second, sign) in cases {
    var player = Player.at_second(sunday, second)
    screen = player.screen()
    expect sightings.sign(screen) == sign
    expect screen.contains(bike_of(player.state.ride.first_rider())) == (sign is none)
    expect (sightings.tail_column(screen) == 0) == (second != 418)
  }
}

test "the sign stays while the ride is paused, and goes once the terminal is wide enough for both" {
  var player = Player.at_second(9, 375)
  player.press(" ")
  player.let_beats_pass(5)
  expect sightings.tail_column(player.screen()) is not none
  expect sightings.sign(player.screen()) == "Hana 74 m ahead →"

  player.session.resize((200, 24))
  screen = player.screen()
  expect sightings.tail_column(screen) is not none and screen.contains("○Ha○")
  expect sightings.sign(screen) is none
}

test "marking Hana keeps her in the picture when she's too far ahead to share it with Biscuit" {
  var player = Player.at_second(1, 417)
  with_biscuit = player.screen()
  player.press("H")
  with_hana = player.screen().replace("▸Hana", " Hana")
  expect with_hana.contains("○Ha○") and sightings.sign(with_hana) is none

  // Outside the picture, both screens are about her group.
  expect with_hana.lines()[..5] == with_biscuit.lines()[..5]
  expect with_hana.lines()[15..] == with_biscuit.lines()[15..]

  player.press("H")
  expect player.screen() == with_biscuit
}
