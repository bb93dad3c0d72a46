import ../app { App }
import ../groups { Group }
import ../player { Player, down, hard_ride, up }
import ../sightings { roster_entry }

test "the roster shows that a wheel saves a lot on the flat, and little uphill" {
  (meters, saving) = each((18_000, "saving 35%"), (21_000, "saving 8%"))
  var player = Player.new()
  player.ride_to(meters)
  expect player.screen().contains(saving)
}

test "a rider by herself is alone, and only one with company is on the front" {
  var player = Player.new(1, hard_ride), seen = Set<Text>()
  for meters in 100..34_000 by 200 {
    player.ride_to(meters)
    screen = player.screen()
    for group in player.state.ride.groups() {
      for index in group {
        word = roster_entry(screen, index)[1]
        expect word != if group.size == 1 { "on" } else { "alone" }
        seen.add(word)
      }
    }
  }

  expect seen.has("on") and seen.has("alone")
}

test "the four who raced Biscuit are shown as sitting up afterward" {
  var player = Player.at_second(1, 450, Habits {})
  expect Member.all.filter(member => player.doing(member) == "sitting")
    == [:bea, :hana, :june, :kit]
}

test "a spent rider who is first on the road isn't said to be dropping back" {
  var player = Player.new()
  player.press(up.repeat(12))
  player.ride_to(21_000)
  expect player.state.ride.first_rider() == Int(Member.ada)
  expect player.screen().contains("Ada  ······ nothing left")
}

// Checks a rider's gauge on the roster, and that she's said to be dropping back only if she is.
fn expect_on_roster(screen: Str, today: Ride, index: Size) {
  her = today.riders[index]
  shown = roster_entry(screen, index)
  halves = 2 * shown[0].count("━") + shown[0].count("╸")
  expect halves == (100 * her.reserve / her.member.full_reserve * 12).ceil_div(100)

  if shown[1] == "dropping" { expect her.is_spent }
  if her.is_spent and today.roles[index] is :following | :drifting_back {
    expect shown[1] == "dropping"
  }
}

// The groups from last to first, with the meters of empty road between them.
fn expected_groups(today: Ride) -> Text {
  spots = today.road.spots
  order = today.groups().flat_map(group => group).reversed()
  var bar = "["
  for at, index in order {
    gap = spots[index].along - spots[order[max(at - 1, 0)]].along
    if gap > 1500 {
      bar.add(if today.groups().size > 7 { "] · [" } else { "] {gap / 100} m [" })
    }

    bar.add(Member.all[index].title[..1])
  }

  bar + "]"
}

test "the screen shows each rider in her one group, with her own reserve, as the club scatters" {
  var player = Player.new()
  player.press(up.repeat(each(5, 12)))
  for meters in 100..34_000 by 200 {
    player.ride_to(meters)
    screen = player.screen()
    expect screen.lines()[16].trim() == expected_groups(player.state.ride)
    for index in 0..12 { expect_on_roster(screen, player.state.ride, index) }
  }
}

test "riders who are shuffling into place on a hilltop are shown as waiting" {
  var player = Player.new()
  player.press("w" + up.repeat(4))
  player.ride_to(22_049)
  player.let_beats_pass(16)  // The last of the front group takes this long to roll up.
  expect player.screen().count("waiting") == player.state.ride.groups()[0].size
}

test "a club that crawls up a hill, waiting for nobody, isn't shown as waiting" {
  var player = Player.new()
  player.press(down.repeat(8))
  player.ride_to(21_000)
  expect player.screen().contains("on the front") and not player.screen().contains("waiting")
}

// Whether the club's habit gives a group a reason to hang back where it is.
fn has_cause_to_wait(state: App, group: Group) -> Bool {
  meters = state.ride.road.spots[group[0]].along / 100
  if group.has(state.ride.last_rider()) { return false }

  match state.habits.waiting {
    :for_nobody => false
    :at_hilltops => [6500, 22_000, 32_000].any(top => top <= meters <= top + 80)
    :at_once => true
  }
}

test "a rider is shown as waiting only if she's standing, or her group is waiting for somebody" {
  set_time_limit(120s)
  var player = Player.new()
  player.press("n".repeat(each(0, 8, 11)) + each(down, up).repeat(8) + "w".repeat(each(0..3)))
  for meters in 48..34_000 by 250 {  // These include the last meters before each stop.
    player.ride_to(meters)
    screen = player.screen()
    today = player.state.ride
    for group in today.groups() {
      for index in group {
        if roster_entry(screen, index)[1] == "waiting" {
          expect today.riders[index].speed == 0 or has_cause_to_wait(player.state, group)
        }
      }
    }
  }
}

test "in a club that waits for nobody, no rider stands still or is shown as waiting" {
  set_time_limit(120s)
  (sunday, pace) = each((6, 30), (1, 28))
  var player = Player.new(sunday, Habits { pace })
  player.press(" ")
  while player.state.is_moving() {
    player.state.play()
    today = player.state.ride
    if today.seconds < 60 { continue }

    still_out = today.riders.filter(her => today.home_at[Int(her.member)] is none)
    expect still_out.filter(her => her.speed == 0).map(her => her.member) == []

    // Drawing is slow, so the roster is only read while somebody is under 10 km/h.
    if still_out.any(her => her.speed < 278) { expect not player.screen().contains("waiting") }
  }

  if sunday == 1 { expect player.screen().contains("the rain beat you") }
}

test "the longest names of three pairs fit beside the keys for orders" {
  var player = Player.ordering("ChEFhGHhI")
  expect player.screen().lines()[21]
    == " Edie helps Cleo, Gwen helps Fern, Iris helps Hana  A-L pick  s excuse*  h help"
}
