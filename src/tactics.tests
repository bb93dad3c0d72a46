// These tests watch real rides for the figures in NOTES.md, so they name none of the code's own.
import /test/rides
import /test/roadside { is_at_a_wheel, is_near_a_stop, rode_in_line }
import /test/samples
import ./course
import ./effort
import ./habits { Habits }
import ./ride { Ride }
import ./weather { Sunday }

test "Hana and Kit give up a chase once they're down to 5%, and Bea and June to 35%" {
  var gave_up = Set<Member>()
  for (sunday, pace) in [(1, 30), (9, 34)] {
    rides.watch(sunday, Habits { pace, waiting: :at_hilltops }, (before, after) => {
      for index, her in before.riders {
        is_tempted = before.horses.any(horse => horse.tempts(before.road.spots[index].along))
        if not (is_tempted and before.roles[index] is :chasing_horse) { continue }

        is_done = her.percent_left() <= if her.member is :hana | :kit { 5 } else { 35 }
        expect after.roles[index] == if is_done { Role.sitting_up(0) } else { :chasing_horse }
        if is_done { gave_up.add(her.member) }
      }
    })
  }

  expect gave_up == Set.of([Member.bea, :hana, :june, :kit])
}

test "a chaser who is far ahead sits up for three minutes, and no longer" {
  var sat_for = List.filled(12, 0), longest = 0
  rides.watch(9, Habits { pace: 20, turn: :fifteen_seconds }, (_, after) => {
    for index, role in after.roles {
      sat_for[index] = if role is :sitting_up(_) { sat_for[index] + 1 } else { 0 }
      longest = max(longest, sat_for[index])
    }
  })

  expect longest == 180
}

test "a turn at the front lasts as long as the habit says" {
  (turn, seconds) = each(
    (Turn.fifteen_seconds, 15),
    (:half_minute, 30),
    (:one_minute, 60),
    (:two_minutes, 120),
    (:five_minutes, 300),
    (:ten_minutes, 600),
  )
  var today = Ride.new(weather.on(2))
  while today.roles[0] is not :drifting_back { today.step(Habits { pace: 20, turn }) }
  expect today.seconds - 1 == seconds
}

// Returns how far a rider who is on her way to the back is behind her group's nearest rider in
// line.
fn drifted_off(today: Ride, index: Size) -> Int {
  if today.roles[index] is not :drifting_back { return 0 }

  gaps = today.group_of(index)
    .filter(other => today.roles[other] is :leading(_) | :following)
    .map(other => today.road.spots[other].along - today.road.spots[index].along)
  gaps.filter(gap => gap >= 0).min() else 0
}

test "in a club that waits for nobody, Ada doesn't drop back with a rider who is spent" {
  rides.watch(9, Habits { pace: 32, turn: :fifteen_seconds }, (_, after) => {
    if after.riders[0].percent_left() >= 50 { expect drifted_off(after, 0) < 40 * course.meter }
  })
}

test "nobody with a tenth of her reserve keeps drifting once the line is 15 meters ahead" {
  set_time_limit(120s)
  sunday = each(1..=weather.sunday_count)
  agreed = Habits {
    pace: 29 + sunday / 3,
    turn: Turn.all[sunday % 2],
    waiting: each(habits.Waiting.all),
  }

  var adrift_for = List.filled(12, 0)
  rides.watch(sunday, agreed, (_, after) => {
    for index, her in after.riders {
      is_adrift = her.percent_left() >= 10 and drifted_off(after, index) > 15 * course.meter
      adrift_for[index] = if is_adrift { adrift_for[index] + 1 } else { 0 }

      // A gap can open within a second, and she reacts in the next.
      expect adrift_for[index] <= 1
    }
  })
}

// Returns the most seconds of riding that it took anybody to get to the back of her line.
fn longest_drift(sunday: Sunday, agreed: Habits) -> Int {
  var drifted_for = List.filled(12, 0), longest = 0
  rides.watch(sunday, agreed, (_, after) => {
    for index, her in after.riders {
      if her.speed > 0 { drifted_for[index] += 1 }
      if after.roles[index] is not :drifting_back { drifted_for[index] = 0 }
      longest = max(longest, drifted_for[index])
    }
  })

  longest
}

test "two riders who want each other's lanes don't stay side by side" {
  expect longest_drift(15, Habits { pace: 32 }) <= 180
}

test "on every Sunday, a rider who swings off is back in line within three minutes" {
  set_time_limit(120s)
  sunday = each(1..=weather.sunday_count)
  (pace, turn) = each((20, Turn.fifteen_seconds), (29, :two_minutes), (35, :half_minute))
  agreed = Habits { pace: pace + sunday % 6, turn, waiting: habits.Waiting.all[sunday / 9] }
  expect longest_drift(sunday, agreed) <= 180
}

// What NOTES.md says a leader rides at, away from the places where a group stops.
fn leading_speed(before: Ride, after: Ride, index: Size, agreed: Habits, led_for: Int) -> Int {
  spots = before.road.spots
  along = spots[index].along
  var speed = habits.speed_for(agreed.pace, before.weather.conditions_at(along))
  in_line = Member.all
    .map(member => Int(member))
    .filter(other => after.roles[other] is :leading(_) | :following)
  is_behind = in_line.any(other => spots[other].along > along)
  her = before.riders[index]
  if is_behind and 2 * her.reserve >= her.member.full_reserve { speed = speed * 108 / 100 }

  last = spots.find_min_by(spot => spot.along) else panic("no riders")
  is_with_last = before.groups().any(group => group.has(index) and group.has(last))
  if agreed.waiting is :at_once and not is_with_last {
    speed = min(speed, max(before.riders[last].speed * 60 / 100, 110))
  }

  if led_for < 6 { speed * 90 / 100 } else { speed }
}

test "a leader finds the pace in six seconds, adds 8% when she's behind, and waits at 60%" {
  (sunday, pace) = each((1, 33), (6, 38))
  agreed = Habits { pace, turn: :one_minute, waiting: each(habits.Waiting.all) }
  var led_for = List.filled(12, 0)
  rides.watch(sunday, agreed, (before, after) => {
    for index, her in after.riders {
      if after.roles[index] is not :leading(_) { continue }

      had_speed = before.riders[index].speed
      if had_speed > 0 { led_for[index] += 1 }
      if before.roles[index] is not :leading(_) { led_for[index] = 0 }

      is_held_up = is_at_a_wheel(after, index) or is_near_a_stop(after, index, agreed.waiting)
      if her.is_spent or is_held_up { continue }

      wanted = leading_speed(before, after, index, agreed, led_for[index])
      expect her.speed == min(wanted, had_speed + 30)
    }
  })
}

test "a club that waits at hilltops leaves none of the three until it's whole" {
  (sunday, pace) = each((1, 33), (7, 34), (13, 40))
  var whole_at = 0, tops_left = List<Int>()
  rides.watch(
    sunday,
    Habits { pace, turn: :half_minute, waiting: :at_hilltops },
    (before, after) => {
      leader =
        before.groups()[0].first_where(index => after.roles[index] is :leading(_)) else return
      meters = after.road.spots[leader].along / course.meter
      if after.groups().size == 1 { whole_at = meters }
      for top in [6500, 22_000, 32_000] {
        if meters > top + 80 and not tops_left.has(top) {
          expect whole_at >= top
          tops_left.push(top)
        }
      }
    },
  )

  expect tops_left.size == 3
}

test "Ada, who gets there first, stays at the hilltop or the cafe as the others come in" {
  (waiting, stop) = each((habits.Waiting.at_hilltops, 6550), (:for_nobody, 34_050))
  rides.watch(14, Habits { pace: 38, turn: :half_minute, waiting }, (_, after) => {
    meters = after.road.spots.map(spot => spot.along / course.meter)
    if meters.any(along => along < stop - 50) and after.groups().size > 1 {
      expect meters[0] <= stop
    }
  })
}

// Whether a rider has reached a stop, or somebody other than her wheel is in her way.
fn has_cause_to_stand(today: Ride, index: Size, wheel: Size) -> Bool {
  here = today.road.spots[index]
  [6550, 22_050, 32_050, 34_050].any(stop => 0 <= here.along - stop * course.meter <= 3000)
    or (roadside.wheel_ahead(today, index) else wheel) != wheel
}

test "a rider keeps rolling while her wheel does, and nobody stands on the open road" {
  set_time_limit(120s)
  sunday = each(1..=weather.sunday_count)
  waiting = each(habits.Waiting.all)
  pace = 20 + (sunday + 7 * Int(waiting)) % 21
  rides.watch(sunday, Habits { pace, turn: Turn.all[sunday % 5], waiting }, (before, after) => {
    for index, her in after.riders {
      expect her.speed > 0 or is_near_a_stop(after, index, waiting)
    }

    for group in before.groups() {
      line = rode_in_line(group, after)
      for place in 1..line.size {
        (index, wheel) = (line[place], line[place - 1])
        if after.riders[index].speed == 0 and after.riders[wheel].speed > 0 {
          expect has_cause_to_stand(after, index, wheel)
        }
      }
    }
  })
}

test "a rider who is excused never leads a line that has somebody in it who isn't" {
  given = samples.orders_from(each("I", "A B C", "A B C D E F G H I J K"))
  var turns_skipped = 0
  rides.watch(
    each(1, 9),
    Habits { pace: 31, waiting: :at_hilltops, orders: given },
    (before, after) => {
      for group in before.groups() {
        line = rode_in_line(group, after)
        if line.any(index => not given.is_excused(index)) { expect not given.is_excused(line[0]) }

        turns_skipped += group.count(
          index => before.roles[index] is :following
            and after.roles[index] is :drifting_back
            and not before.riders[index].is_spent
        )
      }
    },
  )

  expect turns_skipped > 0
}

test "a tired leader does her turn if all who are fresher are excused" {
  var today = Ride.new(weather.on(1))
  given = samples.orders_from("B C D E F G H I J K L")
  while today.roles[0] is not :drifting_back {
    today.step(Habits { pace: 38, turn: :ten_minutes, orders: given })
  }

  expect today.seconds - 1 == 600
}

test "fresh riders who are excused stay behind a leader who has nothing left" {
  agreed = Habits { pace: 33, turn: :half_minute, orders: samples.orders_from("A B F I J K") }
  var today = Ride.new(weather.on(3))
  for _ in 0..3000 { today.step(agreed) }

  (dot, iris, kit) = (Int(Member.dot), Int(Member.iris), Int(Member.kit))
  expect today.groups().any(group => group.sorted() == [dot, iris, kit])
  expect today.roles[dot] is :leading(_) and effort.to_kmh(today.riders[dot].speed) == 11
  expect today.roles[iris] is :following and today.roles[kit] is :following
  expect [dot, iris, kit].map(index => today.riders[index].percent_left()) == [0, 99, 94]
}

test "the line keeps moving when many swing off at once, or a rider is boxed in beside the leader" {
  set_time_limit(120s)
  (sunday, pace, waiting, initials) = each(
    (9, 20, habits.Waiting.at_hilltops, "EJ B C D F H I K L"),
    (15, 31, :at_hilltops, "CI DF LK A B E G H"),
    (12, 39, :at_once, "A C E F G H I J"),
    (17, 37, :for_nobody, "EC D H L"),
    (20, 39, :for_nobody, "HB FA D"),
    (15, 36, :for_nobody, "FK LG"),
  )
  agreed = Habits { pace, turn: :fifteen_seconds, waiting, orders: samples.orders_from(initials) }
  expect longest_drift(sunday, agreed) <= 180
}

test "with one rider excused, the others' turns last as long as the habit says" {
  var today = Ride.new(weather.on(2)), turns = 0
  for _ in 0..400 {
    before = today
    today.step(Habits { pace: 24, turn: :half_minute, orders: samples.orders_from("D") })
    for index, role in before.roles {
      if role is :leading(seconds) and today.roles[index] is :drifting_back {
        expect seconds + 1 == 30
        turns += 1
      }
    }
  }

  expect turns == 13
}
