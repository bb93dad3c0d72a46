// These tests watch real rides for what the ticket and NOTES.md say, so they name none of the
// code's figures.
import ./club { Member }
import ./habits { Habits }
import ./ride { Ride }
import ./weather { Sunday }

fn pairing(pairs: [(Member, Member)]) -> Orders {
  var given = Orders.new()
  for (helper, friend) in pairs {
    given.appoint(helper, friend) catch _ { panic("that pair was refused") }
  }

  given
}

// Passes `look` the ride before and after each of its seconds.
fn watch(sunday: Sunday, agreed: Habits, look: fn(Ride, Ride)) {
  var today = Ride.new(weather.on(sunday))
  while not today.is_over() {
    if today.seconds > 4 * 3600 { panic("they're still out after four hours") }
    before = today
    today.step(agreed)
    look(before, today)
  }
}

// Returns the riders in a rider's own line, from its front.
fn line_with(index: Size, before: Ride, after: Ride) -> List<Size> {
  group = before.groups().first_where(each => each.has(index)) else panic("she has no group")
  group.filter(other => after.roles[other].is_in_line())
}

test "wherever they start, a helper rides just ahead of her friend, and shelters her" {
  (helper, friend) = each((Member.ada, Member.dot), (:ada, :iris), (:lou, :cleo), (:fern, :edie))
  agreed = Habits { pace: 26, orders: pairing([(helper, friend)]) }
  var in_line = 0, sheltered = 0, seconds = 0
  watch(each(1, 2, 6), agreed, (before, after) => {
    seconds += 1
    line = line_with(Int(friend), before, after)
    helper_at = line.find(Int(helper)) else return
    friend_at = line.find(Int(friend)) else return
    expect friend_at == helper_at + 1

    in_line += 1
    if after.riders[Int(friend)].shelter > 0 { sheltered += 1 }
  })

  // The rest is spent swinging off, or with the wind behind them on a hill.
  expect in_line > seconds * 9 / 10 and sheltered > in_line * 3 / 4
}

test "a pair takes no turn while somebody who isn't excused is in its line" {
  given = pairing([(:ada, :dot), (:hana, :kit), (:cleo, :iris)])
  watch(each(1, 9), Habits { pace: 24, turn: :half_minute, orders: given }, (before, after) => {
    for index, role in after.roles {
      if role is :leading(_) {
        expect not given.is_paired(index)
          or line_with(index, before, after).all(other => given.is_paired(other))
      }
    }
  })
}

test "in a line that's all excused, a helper takes her turn, and her friend swings off with her" {
  var given = pairing([(:ada, :dot)]), leaders = Set<Int>()
  for member in Member.all {
    given.toggle_sitting_in(member) catch _ {}
  }

  watch(1, Habits { pace: 24, turn: :half_minute, orders: given }, (_, after) => {
    if after.seconds > 60 {
      leaders.extend(
        after.roles.find_where(role => role is :leading(_)).map(index => [index]) else []
      )
    }
  })

  expect leaders.size == 11 and not leaders.has(Int(Member.dot))
}

test "if the helper is the one dropped, her friend rides on" {
  var times = List<Size?>()
  watch(1, Habits { pace: 34, orders: pairing([(:iris, :ada)]) }, (_, after) => {
    times = after.home_at
  })

  expect (times[Int(Member.ada)] else 0) + 120 < (times[Int(Member.iris)] else 0)
}
