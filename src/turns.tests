// These tests watch real rides for the figures in NOTES.md, so they name none of the code's own.
import /test/rides
import /test/roadside { rode_in_line }
import /test/samples
import ./club { Member }
import ./course
import ./effort
import ./ride { Ride }
import ./weather { Sunday }

test "a turn at the front lasts as long as the habit says" {
  (turn, seconds) = each(
    (Turn.fifteen_seconds, 15),
    (:half_minute, 30),
    (:one_minute, 60),
    (:two_minutes, 120),
    (:five_minutes, 300),
    (:ten_minutes, 600),
  )
  var today = Ride.new(weather.on(2))
  while today.roles[0] is not :drifting_back { today.step(Habits { pace: 20, turn }) }
  expect today.seconds - 1 == seconds
}

test "with one rider excused, the others' turns last as long as the habit says" {
  var today = Ride.new(weather.on(2)), turns = 0
  for _ in 0..400 {
    before = today
    today.step(Habits { pace: 24, turn: :half_minute, orders: samples.orders_from("D") })
    for index, role in before.roles {
      if role is :leading(seconds) and today.roles[index] is :drifting_back {
        expect seconds + 1 == 30
        turns += 1
      }
    }
  }

  expect turns == 13
}

test "a rider who is excused never leads a line that has somebody in it who isn't" {
  given = samples.orders_from(each("I", "A B C", "A B C D E F G H I J K"))
  var turns_skipped = 0
  rides.watch(
    each(1, 9),
    Habits { pace: 31, waiting: :at_hilltops, orders: given },
    (before, after) => {
      for group in before.groups() {
        line = rode_in_line(group, after)
        if line.any(index => not given.is_excused(index)) { expect not given.is_excused(line[0]) }

        turns_skipped += group.count(
          index => before.roles[index] is :following
            and after.roles[index] is :drifting_back
            and not before.riders[index].is_spent
        )
      }
    },
  )

  expect turns_skipped > 0
}

test "a tired leader does her turn if all who are fresher are excused" {
  var today = Ride.new(weather.on(1))
  given = samples.orders_from("B C D E F G H I J K L")
  while today.roles[0] is not :drifting_back {
    today.step(Habits { pace: 38, turn: :ten_minutes, orders: given })
  }

  expect today.seconds - 1 == 600
}

test "fresh riders who are excused stay behind a leader who has nothing left" {
  agreed = Habits { pace: 33, turn: :half_minute, orders: samples.orders_from("A B F I J K") }
  var today = Ride.new(weather.on(3))
  for _ in 0..3000 { today.step(agreed) }

  (dot, iris, kit) = (Int(Member.dot), Int(Member.iris), Int(Member.kit))
  expect today.groups().any(group => group.sorted() == [dot, iris, kit])
  expect today.roles[dot] is :leading(_) and effort.to_kmh(today.riders[dot].speed) == 11
  expect today.roles[iris] is :following and today.roles[kit] is :following
  expect [dot, iris, kit].map(index => today.riders[index].percent_left()) == [0, 99, 94]
}

// Returns how far a rider who is on her way to the back is behind her group's nearest rider in
// line.
fn drifted_off(today: Ride, index: Size) -> Int {
  if today.roles[index] is not :drifting_back { return 0 }

  gaps = today.group_of(index)
    .filter(other => today.roles[other] is :leading(_) | :following)
    .map(other => today.road.spots[other].along - today.road.spots[index].along)
  gaps.filter(gap => gap >= 0).min() else 0
}

test "in a club that waits for nobody, Ada doesn't drop back with a rider who is spent" {
  rides.watch(9, Habits { pace: 32, turn: :fifteen_seconds }, (_, after) => {
    if after.riders[0].percent_left() >= 50 { expect drifted_off(after, 0) < 40 * course.meter }
  })
}

test "nobody with a tenth of her reserve keeps drifting once the line is 15 meters ahead" {
  set_time_limit(120s)
  sunday = each(1..=weather.sunday_count)
  agreed = Habits {
    pace: 29 + sunday / 3,
    turn: Turn.all[sunday % 2],
    waiting: each(habits.Waiting.all),
  }

  var adrift_for = List.filled(12, 0)
  rides.watch(sunday, agreed, (_, after) => {
    for index, her in after.riders {
      is_adrift = her.percent_left() >= 10 and drifted_off(after, index) > 15 * course.meter
      adrift_for[index] = if is_adrift { adrift_for[index] + 1 } else { 0 }

      // A gap can open within a second, and she reacts in the next.
      expect adrift_for[index] <= 1
    }
  })
}

// Returns the most seconds of riding that it took anybody to get to the back of her line.
fn longest_drift(sunday: Sunday, agreed: Habits) -> Int {
  var drifted_for = List.filled(12, 0), longest = 0
  rides.watch(sunday, agreed, (_, after) => {
    for index, her in after.riders {
      if her.speed > 0 { drifted_for[index] += 1 }
      if after.roles[index] is not :drifting_back { drifted_for[index] = 0 }
      longest = max(longest, drifted_for[index])
    }
  })

  longest
}

test "two riders who want each other's lanes don't stay side by side" {
  expect longest_drift(15, Habits { pace: 32 }) <= 180
}

test "on every Sunday, a rider who swings off is back in line within three minutes" {
  set_time_limit(120s)
  sunday = each(1..=weather.sunday_count)
  (pace, turn) = each((20, Turn.fifteen_seconds), (29, :two_minutes), (35, :half_minute))
  agreed = Habits { pace: pace + sunday % 6, turn, waiting: habits.Waiting.all[sunday / 9] }
  expect longest_drift(sunday, agreed) <= 180
}

test "the line keeps moving when many swing off at once, or a rider is boxed in beside the leader" {
  set_time_limit(120s)
  (sunday, pace, waiting, initials) = each(
    (9, 20, habits.Waiting.at_hilltops, "EJ B C D F H I K L"),
    (15, 31, :at_hilltops, "CI DF LK A B E G H"),
    (12, 39, :at_once, "A C E F G H I J"),
    (17, 37, :for_nobody, "EC D H L"),
    (20, 39, :for_nobody, "HB FA D"),
    (15, 36, :for_nobody, "FK LG"),
  )
  agreed = Habits { pace, turn: :fifteen_seconds, waiting, orders: samples.orders_from(initials) }
  expect longest_drift(sunday, agreed) <= 180
}
