import /test/rides
import ./habits { Habits }
import ./horse { Pasture }
import ./orders { Orders }
import ./player { Player }
import ./weather

// Passes `hear` the ride before and after each of its seconds, and whatever was said of that
// second.
fn listen(sunday: weather.Sunday, agreed: Habits, meters: Int, hear: fn(Ride, Ride, Text?)) {
  var speaker = Commentary.new()
  rides.watch(
    sunday,
    agreed,
    (before, after) => hear(before, after, speaker.remark(before, after)),
    meters,
  )
}

fn remarks_to(meters: Int, agreed: Habits, sunday: weather.Sunday = 1) -> List<Text> {
  var said = List<Text>()
  listen(sunday, agreed, meters, (_, _, heard) => {
    if heard is some(line) { said.push(line) }
  })

  said
}

test "at an easy pace, the horse wins and the club stays whole" {
  said = remarks_to(6400, Habits { pace: 22 })
  expect said[..2]
    == ["Onto Mill Meadow.", "Biscuit the horse looks up, and bolts along the fence!"]
  expect said.last_items(4) == [
    "Bea, Hana, June and Kit can't resist racing Biscuit!",
    "Biscuit wins by a neck, and goes back to the grass.",
    "Onto Chapel Hill, where a wheel is little help.",
    "All twelve are back together.",
  ]
}

test "at a hard pace, a chaser beats the horse and another is dropped on the hill" {
  said = remarks_to(6400, Habits { pace: 31 })
  expect said.has("Hana beats Biscuit to the end of the field!")
  expect said.has("Kit has nothing left, and loses the wheel.")
}

test "a new leg is announced with the time, and any crosswind" {
  var player = Player.at_second(1, 997, Habits {})
  expect player.screen().contains("9:16  Onto The Long Dike, with the wind across the road.")
}

test "the rain takes the place of a horse that bolts in the same second" {
  var said = Map<Int, Text>(), bolted_at = 0
  listen(10, Habits { pace: 27 }, 40_000, (before, after, heard) => {
    if heard is some(line) { said[after.seconds] = line }

    clover = Int(Pasture.river_flats)
    if after.horses[clover].is_galloping() and not before.horses[clover].is_galloping() {
      bolted_at = after.seconds
    }
  })

  expect bolted_at == 4981 and said.get(4981) == "Here comes the rain."
  expect said.get(4982) == "Bea, Hana, June and Kit can't resist racing Clover!"
  expect not said.values().any(line => line.starts_with("Clover the horse"))
}

test "a horse that's beaten by less than a second isn't said to have won" {
  said = remarks_to(19_900, Habits { pace: 26, turn: :one_minute }, 21)
  expect not said.has("Major wins by a neck, and goes back to the grass.")
  expect said.has("Kit beats Major to the end of the field!")
}

// Returns who reached the end of a field in this second, each after the moment that they did.
fn arrivals(before: Ride, after: Ride, pasture: Pasture) -> List<(F64, Text)> {
  var found = List<(F64, Text)>()
  from = before.horses[Int(pasture)].along
  if from < pasture.end <= after.horses[Int(pasture)].along {
    needed = F64(pasture.end - from) / F64(pasture.top_kmh * 1000 / 36)
    found.push((F64(before.seconds) + needed, pasture.horse_name))
  }

  for index, her in after.riders {
    left = pasture.end - before.road.spots[index].along
    if 0 < left <= her.speed {
      found.push((F64(before.seconds) + F64(left) / F64(her.speed), her.member.title))
    }
  }

  found
}

test "each race has one result, which names whoever reached the end of the field first" {
  set_time_limit(120s)
  sunday = each(1..=weather.sunday_count)
  agreed = Habits { pace: each(23, 29, 35) + sunday % 6 }
  var today = Ride.new(weather.on(sunday)), speaker = Commentary.new()
  for pasture in Pasture.all {
    var times = List<(F64, Text)>(), winners = List<Text>()
    while today.horses[Int(pasture)].along < pasture.end {
      before = today
      today.step(agreed)
      times += arrivals(before, today, pasture)
      line = speaker.remark(before, today) else continue
      if line.contains(" wins ") or line.contains(" beats ") { winners.push(line.cut(' ').0) }
    }

    first = times.min_by(((time, _)) => time) else panic("the horse got there")
    expect winners == [first.1]
  }
}

const reunion = "All twelve are back together."

test "a club that keeps losing Kit isn't said to be back together a moment later" {
  var split_at = 0
  listen(1, Habits { pace: each(31, 34), waiting: :at_once }, 40_000, (_, after, heard) => {
    if after.groups().size > 1 { split_at = after.seconds }
    if heard == reunion { expect after.seconds - split_at > 30 }
  })
}

test "a club that keeps losing Kit only hears so once" {
  var told = List<Text>()
  for line in remarks_to(40_000, Habits { pace: each(31, 34), waiting: :at_once }) {
    if line == reunion { told.clear() }
    if line.ends_with("loses the wheel.") {
      expect not told.has(line)
      told.push(line)
    }
  }
}

// Whether a remark is about a horse, the rain or the verdict, which all come before the groups.
fn is_bigger_news(heard: Text?) -> Bool {
  line = heard else return false
  not (line == reunion or line.ends_with("loses the wheel.") or line.starts_with("Onto "))
}

// Returns what could be said of each spent rider who made the club one more group in this second.
fn lost_wheels(before: Ride, after: Ride) -> List<Text> {
  if after.groups().size <= before.groups().size { return [] }

  after.groups()[1..]
    .filter(group => before.groups().any(was => was.has(group[0]) and not group.has(was[0])))
    .map(group => after.riders[group[0]])
    .filter(her => her.is_spent)
    .map(her => "{her.member.title} has nothing left, and loses the wheel.")
}

test "each reunion of 30 seconds is told once, and so is each rider who is dropped between two" {
  set_time_limit(120s)
  sunday = each(1..=weather.sunday_count)
  agreed = Habits { pace: 29 + sunday % 12, waiting: each(habits.Waiting.all) }
  var is_owed = false, joined_at = 0, told = List<Text>()
  listen(sunday, agreed, 40_000, (before, after, heard) => {
    is_whole = after.groups().size == 1
    if not is_whole { is_owed = true }
    if before.groups().size > 1 { joined_at = after.seconds }
    if is_bigger_news(heard) { return }

    expect (heard == reunion) == (is_owed and is_whole and after.seconds - joined_at >= 30)
    if heard == reunion {
      is_owed = false
      told.clear()
    }

    if lost_wheels(before, after).first_where(line => not told.has(line)) is some(news) {
      expect heard == news
      told.push(news)
    } else {
      expect not (heard else "").ends_with("loses the wheel.")
    }
  })
}

test "each helper who goes back is said to, once between two reunions" {
  var given = Orders.new(), today = Ride.new(weather.on(each(1, 5, 9))), speaker = Commentary.new()
  given.appoint(:ada, :dot)
  given.appoint(:fern, :iris)
  waiting = each(habits.Waiting.for_nobody, :at_hilltops)
  var told = List<Text>(), trips = 0
  while not today.is_over() {
    // The orders come and go, so that the friends are dropped again and again.
    before = today
    today.step(Habits {
      pace: 35,
      waiting,
      orders: if today.seconds / 150 % 2 == 0 { Orders.new() } else { given },
    })

    heard = speaker.remark(before, today)
    if heard == reunion { told.clear() }

    lines = [(0, "Ada goes back for Dot."), (5, "Fern goes back for Iris.")]
    news =
      lines.filter(((index, line)) => today.roles[index] is :going_back(_) and not told.has(line))
    if heard is some(line) and line.contains("goes back for") {
      expect news.any(((_, each)) => each == line)
      told.push(line)
      trips += 1
    } else {
      expect heard is not none or news.is_empty()
    }
  }

  expect trips >= 2
}
