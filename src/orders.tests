// Orders as the player gives them, and as the screen shows them being carried out.
import ./course
import ./habits { Habits }
import ./player { Player, brisk_ride, up }
import ./sightings { excused, figures, marked, pairs, roster_entry }

test "s excuses the marked rider, or ends that" {
  var player = Player.ordering("Is")
  expect marked(player.screen()) == [Int(Member.iris)] and excused(player.screen()) == [:iris]

  player.press("AsIs")
  expect excused(player.screen()) == [:ada]
}

test "s with nobody marked is refused, and says why until the next key" {
  var player = Player.ordering("s")
  expect player.screen().contains("Nobody is marked.") and player.state.habits == brisk_ride

  player.press(each("I", "x"))
  expect not player.screen().contains("Nobody is marked.") and player.screen().contains("q quit")
}

test "with all twelve excused, the ride is the same as with none" {
  var idle = Player.ordering("AsBsCsDsEsFsGsHsIsJsKsLs"), busy = Player.ordering("")
  expect excused(idle.screen()) == Member.all
  expect idle.finish() == busy.finish() and idle.state.ride == busy.state.ride
}

test "h and a capital make a pair, who are excused until h on either ends it" {
  var player = Player.ordering("DsDAh")
  expect player.screen().contains("Who helps Ada?")

  player.press("xDhA")
  expect pairs(player.screen()) == "Ada helps Dot" and excused(player.screen()) == [:ada, :dot]
  expect marked(player.screen()) == [Int(Member.dot)]

  player.press("s")
  expect player.screen().contains("Dot is excused for as long as she's in a pair")

  player.press(each("h", "Ah"))
  expect pairs(player.screen()) == "" and excused(player.screen()) == [:dot]
  expect not player.screen().contains("Who helps")
}

test "after h, any other key cancels, and does nothing else" {
  var player = Player.ordering("D")
  screen = player.screen()
  player.press("h" + each("a", "M", "h", "s", "q", "n", " ", "\t", up, "\x1b"))
  expect player.screen() == screen and not player.session.has_quit()
}

test "the question of who helps is dropped when the ride ends" {
  var player = Player.ordering(" Dh")
  expect not player.finish().contains("Who helps")
}

test "a refused order says why and changes nothing, and the pairs carry over" {
  var player = Player.ordering("DhAKhHIhC")
  for (keys, why) in [
    ("JhL", "There are three pairs already."),
    ("AhJhJ", "June can't be her own helper."),
    ("hH", "Hana is already in a pair."),
    ("hK", "Kit is already in a pair."),
    ("hAJh", "Nobody is marked."),
  ] {
    player.press(keys[..keys.size - 1])
    before = player.state.habits
    player.press(keys[keys.size - 1..])
    expect player.screen().contains(why) and player.state.habits == before
  }

  for keys in ["", "r?", "n?"] {
    player.press(keys)
    expect pairs(player.screen()) == "Hana helps Kit, Cleo helps Iris, Ada helps June"
    expect excused(player.screen()) == [:ada, :cleo, :hana, :iris, :june, :kit]
  }
}

test "Kit chases no horse while she's a helper, though her friend may" {
  var player = Player.ordering(each("IhK", "HhK"))
  player.ride_to(4200)
  expect player.screen().contains("Bea, Hana and June can't resist racing Biscuit!")
  expect figures(player.finish(), "Kit")[..3] == ["-", "-", "-"]
}

test "a rider who is made a helper gives up her chase" {
  var player = Player.ordering("")
  player.ride_to(4200)
  expect player.screen().count("racing horse!") == 4

  player.press("IhK")
  player.state.play()
  expect player.screen().count("racing horse!") == 3
  expect roster_entry(player.screen(), Int(Member.kit))[1] != "racing"
}

test "Ada goes back for Dot on Beacon Hill, keeps rolling, and tows her home" {
  (ada, dot) = (Int(Member.ada), Int(Member.dot))
  var player = Player.ordering(" ", Habits { pace: 31 })
  player.ride_to(20_000)
  while not player.state.ride.groups().has([dot])
      or player.state.ride.road.spots[ada].along - player.state.ride.road.spots[dot].along
        <= 100 * 100 {
    player.state.play()
  }

  expect course.leg_at(player.state.ride.road.spots[dot].along) == :beacon_hill
  player.press("DhA")
  player.state.play()
  expect player.screen().contains("Ada goes back for Dot.")
  while not player.state.shown_group().has(ada) {
    expect player.doing(:ada) == "going" and player.state.ride.riders[ada].speed > 0
    player.state.play()
  }

  player.ride_to(26_000)
  expect player.doing(:ada) == "towing"

  _ = player.finish()
  times = player.state.ride.home_at.map(time => time else panic("everybody is home"))
  expect (times[ada] - times[dot]).abs() <= 20
}

test "Ada pushes Dot up the hills, which the road, the roster and the chart all show" {
  set_time_limit(120s)
  (ada, dot) = (Int(Member.ada), Int(Member.dot))
  var player = Player.ordering("DhA "), pushed_on = Set<course.Leg>(), gave = 0, alone = 0
  while player.state.is_moving() {
    leg = course.leg_at(player.state.ride.road.spots[ada].along)
    player.state.play()
    today = player.state.ride
    if today.groups().has([dot]) { alone += 1 }
    is_pushing = today.riders[ada].gave > 0
    if is_pushing { pushed_on.add(leg) }
    gave += today.riders[ada].gave
    if today.seconds % 10 == 0 and not today.is_over() {
      expect (player.doing(:ada) == "pushing") == is_pushing
      expect player.screen().contains("»○") == is_pushing
    }
  }

  expect pushed_on.has(:chapel_hill)
    and pushed_on.has(:beacon_hill)
    and pushed_on.all(leg => leg.is_hill())
  expect player.state.logbook.times_empty()[dot] < 12 * 60 and alone < 5 * 60
  for member in Member.all {
    expect figures(player.screen(), member.title)[4]
      == if member is :ada { "{gave.ceil_div(200)}%" } else { "-" }
  }
}
