// These tests watch real rides for the figures in NOTES.md, so they name none of the code's own.
import random
import /test/samples { orders_from }
import ./course
import ./habits { Habits }
import ./orders { Orders }
import ./ride { Ride }
import ./weather

// Rides a minute, in which all orders end after `seconds`.
fn expect_a_gentle_minute(edit today: Ride, agreed: Habits, seconds: Int) {
  had = today.riders
  for second in 0..60 {
    today.step(if second < seconds { agreed } else { Habits { ..agreed, orders: Orders.new() } })
    for index, her in today.riders {
      expect had[index].reserve - her.reserve <= her.member.full_reserve / 10
    }
  }
}

test "ending a pair in the first minute costs nobody over a tenth of her reserve" {
  (sunday, pair) = each((3, "AD"), (24, "IL"))
  var today = Ride.new(weather.on(sunday))
  expect_a_gentle_minute(edit today, Habits { pace: 31, orders: orders_from(pair) }, each(15..=30))
}

test "nor does ending one just after the wait on Beacon Hill" {
  agreed = Habits {
    pace: 31,
    turn: :five_minutes,
    waiting: :at_hilltops,
    orders: orders_from("EL"),
  }

  var today = Ride.new(weather.on(3))
  while today.groups().size > 1 or today.road.spots.all(spot => spot.along < course.hilltops[1]) {
    today.step(agreed)
  }

  expect_a_gentle_minute(edit today, agreed, 12)
}

test "the start is gentle whenever the orders change, and whatever they change to" {
  set_time_limit(120s)
  sunday = each(1..=weather.sunday_count)
  var rng = random.new(sunday)
  for _ in 0..100 {
    var today = Ride.new(weather.on(sunday))
    var agreed = Habits { pace: 31, turn: habits.Turn.all[rng.below(6)] }
    for second in 0..60 {
      if second == 0 or rng.below(20) == 0 {
        agreed.orders = Orders.new()
        for _ in 0..rng.below(4) { samples.give_any_order(edit agreed.orders, edit rng) }
      }

      today.step(agreed)
      expect today.riders.all(her => her.percent_left() >= 90)
    }
  }
}

test "so is the minute after each wait, with orders that come and go or with none" {
  set_time_limit(120s)
  (sunday, has_orders) = (each(1..=weather.sunday_count), each(false, true))
  start = Habits {
    pace: 31,
    turn: each(habits.Turn.five_minutes, :ten_minutes),
    waiting: each(habits.Waiting.at_hilltops, :at_once),
  }

  var rng = random.new(sunday)
  seen = samples.marshaled(sunday, start, (edit agreed) => {
    if rng.below(40) == 0 { agreed.orders = Orders.new() }
    if has_orders and rng.below(20) == 0 { samples.give_any_order(edit agreed.orders, edit rng) }
  })

  expect seen.fault() == none
}
