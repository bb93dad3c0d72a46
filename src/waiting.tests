import /test/rides
import ./habits { Habits }

const lay_by = course.hilltops[0] + parking_length

test "the last group waits for nobody" {
  expect group_speed(800, each(0, lay_by, course.length), none, each(Waiting.all)) == 800
}

test "each habit waits in its own way" {
  expect group_speed(800, lay_by, 500, :for_nobody) == 800
  expect group_speed(800, lay_by, 500, :at_hilltops) == 0
  expect group_speed(800, lay_by + each(-100, 100) * meter, 500, :at_hilltops) == 800
  expect group_speed(800, 0, 500, :at_once) == 300
  expect group_speed(800, 0, 0, :at_once) == walking_speed
}

test "every group stops once it's home" {
  expect group_speed(800, course.length + parking_length, 500, each(Waiting.all)) == 0
}

test "a club that waits at hilltops leaves none of the three until it's whole" {
  (sunday, pace) = each((1, 33), (7, 34), (13, 40))
  var whole_at = 0, tops_left = List<Int>()
  rides.watch(
    sunday,
    Habits { pace, turn: :half_minute, waiting: :at_hilltops },
    (before, after) => {
      leader =
        before.groups()[0].first_where(index => after.roles[index] is :leading(_)) else return
      meters = after.road.spots[leader].along / course.meter
      if after.groups().size == 1 { whole_at = meters }
      for top in [6500, 22_000, 32_000] {
        if meters > top + 80 and not tops_left.has(top) {
          expect whole_at >= top
          tops_left.push(top)
        }
      }
    },
  )

  expect tops_left.size == 3
}

test "Ada, who gets there first, stays at the hilltop or the cafe as the others come in" {
  (waiting, stop) = each((habits.Waiting.at_hilltops, 6550), (:for_nobody, 34_050))
  rides.watch(14, Habits { pace: 38, turn: :half_minute, waiting }, (_, after) => {
    meters = after.road.spots.map(spot => spot.along / course.meter)
    if meters.any(along => along < stop - 50) and after.groups().size > 1 {
      expect meters[0] <= stop
    }
  })
}
