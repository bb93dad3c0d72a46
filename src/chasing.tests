// These tests watch real rides for the figures in NOTES.md, so they name none of the code's own.
import /test/rides
import ./habits { Habits }

test "Hana and Kit give up a chase once they're down to 5%, and Bea and June to 35%" {
  var gave_up = Set<Member>()
  for (sunday, pace) in [(1, 30), (9, 34)] {
    rides.watch(sunday, Habits { pace, waiting: :at_hilltops }, (before, after) => {
      for index, her in before.riders {
        is_tempted = before.horses.any(horse => horse.tempts(before.road.spots[index].along))
        if not (is_tempted and before.roles[index] is :chasing_horse) { continue }

        is_done = her.percent_left() <= if her.member is :hana | :kit { 5 } else { 35 }
        expect after.roles[index] == if is_done { Role.sitting_up(0) } else { :chasing_horse }
        if is_done { gave_up.add(her.member) }
      }
    })
  }

  expect gave_up == Set.of([Member.bea, :hana, :june, :kit])
}

test "a chaser who is far ahead sits up for three minutes, and no longer" {
  var sat_for = List.filled(12, 0), longest = 0
  rides.watch(9, Habits { pace: 20, turn: :fifteen_seconds }, (_, after) => {
    for index, role in after.roles {
      sat_for[index] = if role is :sitting_up(_) { sat_for[index] + 1 } else { 0 }
      longest = max(longest, sat_for[index])
    }
  })

  expect longest == 180
}
