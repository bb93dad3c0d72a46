// These tests watch real rides for the figures in NOTES.md, so they name none of the code's own.
import random
import /test/marshal { Marshal }
import /test/rides
import /test/roadside { rode_in_line }
import /test/samples { orders_from }
import ./course
import ./habits { Habits, Turn }
import ./orders { Orders }
import ./ride { Ride }
import ./weather { Sunday }

// Checks that nobody went over 8 km/h faster than her leader, unless a horse had to do with it.
fn expect_no_sprint(before: Ride, after: Ride) {
  for group in before.groups() {
    leader = rode_in_line(group, after).first() else continue
    for index in group {
      if after.roles[index] is :chasing_horse | :sitting_up(_) { continue }
      expect after.riders[index].speed - after.riders[leader].speed <= effort.from_kmh(8)
    }
  }
}

fn expect_a_gentle_start(sunday: Sunday, agreed: Habits) {
  var today = Ride.new(weather.on(sunday))
  for _ in 0..60 {
    before = today
    today.step(agreed)
    expect_no_sprint(before, today)
    expect today.groups().size == 1 and today.riders.all(her => her.percent_left() >= 90)
  }
}

test "with a strong wind behind it, the club rolls out together" {
  var today = Ride.new(weather.on(9))
  for _ in 0..60 {
    today.step(Habits { pace: 31 })
    for her in today.riders {
      expect her.speed <= effort.from_kmh(56)
      expect her.percent_left() >= 90
    }
  }

  expect today.groups().size == 1 and effort.to_kmh(today.riders[0].speed) == 48
}

test "up to a pace of 31, no first minute has a sprint, or takes over a tenth of a reserve" {
  set_time_limit(120s)
  sunday = each(1..=weather.sunday_count)
  turn = each(Turn.fifteen_seconds, :half_minute, :two_minutes)  // The rest start as the last does.
  for pace in 20..=31 { expect_a_gentle_start(sunday, Habits { pace, turn }) }
}

test "with orders that leave a weak rider in the wind, the start is as gentle" {
  given = samples.orders_from(each("AD", "KI", "IL", "AC", "AD HK CI", "A B C D E F G H"))
  turn = each(Turn.fifteen_seconds, :half_minute, :two_minutes)
  for sunday in 1..=weather.sunday_count {
    expect_a_gentle_start(sunday, Habits { pace: 31, turn, orders: given })
  }
}

// Checks the minute after each wait, and returns how many there were.
fn checked_waits(sundays: [Sunday], agreed: Habits) -> Int {
  var waits = 0
  for sunday in sundays {
    var seen = Marshal.new()
    rides.watch(sunday, agreed, (before, after) => {
      if seen.is_pulling_away(after.seconds) { expect_no_sprint(before, after) }
      seen.watch(before, after, agreed)
    })

    expect seen.worst_loss <= 10
    waits += seen.waits
  }

  waits
}

test "pulling away after a wait is as gentle as the start" {
  set_time_limit(120s)
  agreed = Habits { pace: each(30, 31), waiting: each(habits.Waiting.at_hilltops, :at_once) }
  expect checked_waits(List.filled_by(weather.sunday_count, week => week + 1), agreed) >= 10
}

test "on the flat, Iris eases off once a wait has cost her 10%, until its minute is over" {
  iris = Int(Member.iris)
  var had = 0, kmh = List<Int>()
  rides.watch(13, Habits { pace: 31, turn: :ten_minutes, waiting: :at_once }, (before, after) => {
    her = after.riders[iris]
    if after.seconds == 3453 {
      expect before.groups().size > 1 and after.groups().size == 1
      expect after.roles[iris] is :leading(_)
      expect course.leg_at(after.road.spots[iris].along) == :high_moor
      had = her.reserve
    }

    if after.seconds is 3509..=3513 { expect had - her.reserve == 1300 }
    if after.seconds is 3508..=3516 { kmh.push(effort.to_kmh(her.speed)) }
  })

  expect kmh == [38, 37, 35, 35, 35, 35, 36, 37, 38]
}

test "with orders, pulling away is as gentle, apart from what a push costs" {
  set_time_limit(120s)
  given = samples.orders_from(each("AD", "LK BG HF D", "JL B G"))
  (turn, waiting) = each(
    (Turn.ten_minutes, habits.Waiting.at_hilltops),
    (:one_minute, :at_hilltops),
    (:two_minutes, :at_once),
  )
  expect checked_waits([1, 3, 6, 9], Habits { pace: 31, turn, waiting, orders: given }) > 0
}

// Rides a minute, in which all orders end after `seconds`.
fn expect_a_gentle_minute(edit today: Ride, agreed: Habits, seconds: Int) {
  had = today.riders
  for second in 0..60 {
    today.step(if second < seconds { agreed } else { Habits { ..agreed, orders: Orders.new() } })
    for index, her in today.riders {
      expect had[index].reserve - her.reserve <= her.member.full_reserve / 10
    }
  }
}

test "ending a pair in the first minute costs nobody over a tenth of her reserve" {
  (sunday, pair) = each((3, "AD"), (24, "IL"))
  var today = Ride.new(weather.on(sunday))
  expect_a_gentle_minute(edit today, Habits { pace: 31, orders: orders_from(pair) }, each(15..=30))
}

test "nor does ending one just after the wait on Beacon Hill" {
  agreed = Habits {
    pace: 31,
    turn: :five_minutes,
    waiting: :at_hilltops,
    orders: orders_from("EL"),
  }

  var today = Ride.new(weather.on(3))
  while today.groups().size > 1 or today.road.spots.all(spot => spot.along < course.hilltops[1]) {
    today.step(agreed)
  }

  expect_a_gentle_minute(edit today, agreed, 12)
}

test "the start is gentle whenever the orders change, and whatever they change to" {
  set_time_limit(120s)
  sunday = each(1..=weather.sunday_count)
  var rng = random.new(sunday)
  for _ in 0..100 {
    var today = Ride.new(weather.on(sunday))
    var agreed = Habits { pace: 31, turn: Turn.all[rng.below(6)] }
    for second in 0..60 {
      if second == 0 or rng.below(20) == 0 {
        agreed.orders = Orders.new()
        for _ in 0..rng.below(4) { samples.give_any_order(edit agreed.orders, edit rng) }
      }

      today.step(agreed)
      expect today.riders.all(her => her.percent_left() >= 90)
    }
  }
}

test "so is the minute after each wait, with orders that come and go or with none" {
  set_time_limit(120s)
  (sunday, has_orders) = (each(1..=weather.sunday_count), each(false, true))
  start = Habits {
    pace: 31,
    turn: each(Turn.five_minutes, :ten_minutes),
    waiting: each(habits.Waiting.at_hilltops, :at_once),
  }

  var rng = random.new(sunday)
  seen = samples.marshaled(sunday, start, (edit agreed) => {
    if rng.below(40) == 0 { agreed.orders = Orders.new() }
    if has_orders and rng.below(20) == 0 { samples.give_any_order(edit agreed.orders, edit rng) }
  })

  expect seen.fault() == none
}
