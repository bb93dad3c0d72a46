// These tests watch real rides for the figures in NOTES.md, so they name none of the code's own.
import ./habits { Habits }
import ./ride { Ride }
import ./weather { Sunday }

// Passes `look` the ride before and after each of its seconds.
fn watch(sunday: Sunday, agreed: Habits, look: fn(Ride, Ride)) {
  var today = Ride.new(weather.on(sunday))
  while not today.is_over() {
    if today.seconds > 4 * 3600 { panic("they're still out after four hours") }
    before = today
    today.step(agreed)
    look(before, today)
  }
}

test "Hana and Kit give up a chase once they're down to 5%, and Bea and June to 35%" {
  var gave_up = Set<Member>()
  for (sunday, pace) in [(1, 30), (9, 34)] {
    watch(sunday, Habits { pace, waiting: :at_hilltops }, (before, after) => {
      for index, her in before.riders {
        is_tempted = before.horses.any(horse => horse.tempts(before.road.spots[index].along))
        if not (is_tempted and before.roles[index] is :chasing_horse) { continue }

        is_done = her.percent_left() <= if her.member is :hana | :kit { 5 } else { 35 }
        expect after.roles[index] == if is_done { Role.sitting_up(0) } else { :chasing_horse }
        if is_done { gave_up.add(her.member) }
      }
    })
  }

  expect gave_up == Set.of([Member.bea, :hana, :june, :kit])
}

test "a chaser who is far ahead sits up for three minutes, and no longer" {
  var sat_for = List.filled(12, 0), longest = 0
  watch(9, Habits { pace: 20, turn: :fifteen_seconds }, (_, after) => {
    for index, role in after.roles {
      sat_for[index] = if role is :sitting_up(_) { sat_for[index] + 1 } else { 0 }
      longest = max(longest, sat_for[index])
    }
  })

  expect longest == 180
}

test "a turn at the front lasts as long as the habit says" {
  (turn, seconds) = each(
    (Turn.fifteen_seconds, 15),
    (:half_minute, 30),
    (:one_minute, 60),
    (:two_minutes, 120),
    (:five_minutes, 300),
    (:ten_minutes, 600),
  )
  var today = Ride.new(weather.on(2))
  while today.roles[0] is not :drifting_back { today.step(Habits { pace: 20, turn }) }
  expect today.seconds - 1 == seconds
}
