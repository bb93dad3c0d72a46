// These tests watch real rides for the figures in NOTES.md, so they name none of the code's own.
import ./course
import ./habits { Habits }
import ./orders { Orders }
import ./ride { Ride }
import ./samples { orders_from }
import ./weather

// Rides a minute, in which all orders end after `seconds`.
fn expect_a_gentle_minute(edit today: Ride, agreed: Habits, seconds: Int) {
  had = today.riders
  for second in 0..60 {
    today.step(if second < seconds { agreed } else { Habits { ..agreed, orders: Orders.new() } })
    for index, her in today.riders {
      expect had[index].reserve - her.reserve <= her.member.full_reserve / 10
    }
  }
}

test "ending a pair in the first minute costs nobody over a tenth of her reserve" {
  (sunday, pair) = each((3, "AD"), (24, "IL"))
  var today = Ride.new(weather.on(sunday))
  expect_a_gentle_minute(edit today, Habits { pace: 31, orders: orders_from(pair) }, each(15..=30))
}

test "nor does ending one just after the wait on Beacon Hill" {
  agreed = Habits {
    pace: 31,
    turn: :five_minutes,
    waiting: :at_hilltops,
    orders: orders_from("EL"),
  }

  var today = Ride.new(weather.on(3))
  while today.groups().size > 1 or today.road.spots.all(spot => spot.along < course.hilltops[1]) {
    today.step(agreed)
  }

  expect_a_gentle_minute(edit today, agreed, 12)
}
