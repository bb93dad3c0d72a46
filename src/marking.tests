// Which rider is marked, by Tab, a capital or an order, and how the screen follows her.
import random
import ./club { Member }
import ./habits { Habits }
import ./player { Player, hard_ride }
import ./ride { Ride }
import ./sightings { bike_of, excused, marked }

test "Tab looks back down the road, and stays with its rider when the groups merge" {
  var player = Player.new()
  player.press("w")
  player.ride_to(4500)
  expect player.screen().contains("○Ha○") and not player.screen().contains("○Do○")

  player.press("\t")
  expect player.screen().contains("○Do○") and not player.screen().contains("○Ha○")

  picked = player.state.ride.groups()[1].last()
  player.ride_to(8000)
  expect player.state.shown_place() == 0 and player.state.marked == picked
}

// Returns who NOTES.md says is marked after a press of Tab.
fn after_tab(mark: Size?, today: Ride) -> Size? {
  on_road = today.groups()
  for place in 1..on_road.size {
    if on_road[place - 1].has(mark else on_road[0][0]) { return on_road[place].last() }
  }

  none
}

test "whenever Tab is pressed, the screen shows the rider that it picked, or else the first" {
  set_time_limit(120s)
  sunday = each(1..=12)
  agreed = Habits { pace: 28 + sunday, waiting: habits.Waiting.all[sunday % 3] }
  var player = Player.new(sunday, agreed), rng = random.new(sunday), mark: Size? = none
  player.session.resize((80 + sunday / 7 * 45, 24))
  player.press(" f")
  while player.state.is_moving() {
    if rng.below(20) == 0 {
      mark = after_tab(mark, player.state.ride)
      player.press("\t")
    }

    screen = player.screen()
    first = player.state.ride.first_rider()
    if mark is none and sightings.sign(screen) is some(sign) {
      expect sign.starts_with(Member.all[first].title) and sightings.tail_column(screen) == 0
    } else {
      expect screen.contains(bike_of(mark else first))
    }

    expect marked(screen).size <= 1 and marked(screen).first() == mark
    player.state.play()
  }
}

test "Tab from the only group takes the mark away, and the screen stays with the front" {
  var player = Player.new(1, hard_ride)
  her = player.look_back_on_the_hill()
  player.ride_to(7000)
  expect player.state.ride.groups().size == 1 and marked(player.screen()) == [her]

  player.press("\t")
  expect marked(player.screen()) == []

  player.ride_to(17_000)
  screen = player.screen()
  expect screen.contains(bike_of(player.state.ride.first_rider()))
  expect marked(screen) == [] and not screen.contains(bike_of(her))
}

test "pressing Tab often changes nothing in the ride, the chart or the verdict" {
  var restless = Player.new(1, hard_ride), patient = Player.new(1, hard_ride)
  for meters in 100..34_000 by 100 {
    restless.ride_to(meters)
    restless.press("\t")
  }

  restless.ride_to(40_000)
  patient.ride_to(40_000)
  expect restless.state.ride == patient.state.ride
  expect restless.screen() == patient.screen()
    and patient.screen().contains("Reserve spent chasing")
}

test "a capital follows and marks its rider, and the same one again goes back to the front" {
  var player = Player.new(1, Habits { pace: 36 })
  player.ride_to(21_000)
  player.press(each("", " "))
  today = player.state.ride
  for index, capital in "ABCDEFGHIJKL".char_list() {
    player.press("{capital}")
    expect marked(player.screen()) == [index] and player.screen().contains(bike_of(index))
  }

  player.press("LM")
  expect marked(player.screen()) == [] and player.screen().contains(bike_of(today.first_rider()))
  expect player.state.ride == today
}

test "a capital picks nobody on the route or the chart" {
  var player = Player.new()
  player.press("{each("", "c")}D")
  expect player.state.marked is none
}

test "the screen stays with Dot, who is alone, when somebody far ahead chases Major" {
  var player = Player.new(1, hard_ride)
  player.ride_to(17_500)
  player.press("\t".repeat(player.state.ride.groups().size - 1))
  expect player.screen().contains("○Do○")

  player.ride_to(19_300)
  expect player.screen().contains("○Do○")
}

test "a dropped rider stays marked and on the screen through every split and reunion" {
  set_time_limit(120s)
  var player = Player.new(1, hard_ride)
  her = player.look_back_on_the_hill()
  while player.state.is_moving() {
    screen = player.screen()
    expect marked(screen) == [her] and screen.contains(bike_of(her))
    player.state.play()
  }

  player.press("c")
  expect marked(player.screen()) == [her] and player.screen().contains(bike_of(her))
}

test "a restart and the next Sunday both go back to the front" {
  var player = Player.new(1, hard_ride)
  _ = player.look_back_on_the_hill()
  player.press(" {each("r", "n")}")
  player.ride_to(6400)
  screen = player.screen()
  expect marked(screen) == [] and screen.contains(bike_of(player.state.ride.first_rider()))
}

test "the start clears only a mark that an order has been accepted for" {
  (keys, expected) = each(
    ("I ", "I"),
    ("DhAI ", "I"),
    ("IhI ", "I"),
    ("Ihx ", "I"),
    ("IsII ", "I"),
    ("Is ", ""),
    ("IshI ", ""),
    ("DhAAh ", ""),
    ("Is? ", ""),
    ("  r?Is ", ""),
  )
  var player = Player.ordering(keys)
  expect marked(player.screen()).map(index => Member.all[index].title[..1]).join("") == expected
  expect excused(player.screen()).has(:iris) == keys.contains("Is")
}

test "a mark from an order given mid-ride stays, however soon the ride was paused" {
  var player = Player.ordering(" ")
  player.let_beats_pass(each(0, 10))
  player.press(each(" DhA ", "DhA  "))
  expect marked(player.screen()) == [Int(Member.dot)]
}

test "whatever the keys, Space changes the mark only at a start, if the orders changed under it" {
  var player = Player.ordering(""), rng = random.new(each(0..10))
  var has_started = false, is_ordered = false
  for _ in 0..300 {
    key = [" ", " ", "A", "D", "I", "s", "h", "h", "\t", "?", "r", "r?"][rng.below(12)]
    before = player.state
    player.press(key)
    now = player.state
    is_answer = before.needs_helper is not none
    if key == " " and not is_answer {
      expect now.marked == if is_ordered and not has_started { none } else { before.marked }
      expect now.habits == before.habits
      has_started = true
    }

    if key.starts_with("r") and before.is_paused and not is_answer { has_started = false }
    if now.marked != before.marked { is_ordered = false }
    if now.habits.orders != before.habits.orders { is_ordered = true }
  }
}
