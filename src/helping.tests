// These tests watch real rides for the figures in NOTES.md, so they name none of the code's own.
import /test/marshal { Marshal }
import /test/rides
import /test/roadside { is_at_a_wheel, is_on_a_hill, is_with }
import /test/samples { orders_from }
import ./club { Member }
import ./course { meter }
import ./habits { Habits }
import ./ride { Ride }
import ./weather { Sunday }

// Returns the riders in a rider's own line, from its front.
fn line_with(index: Size, before: Ride, after: Ride) -> List<Size> {
  roadside.rode_in_line(before.group_of(index), after)
}

test "wherever they start, a helper rides just ahead of her friend, and shelters her" {
  (helper, friend) = each((Member.ada, Member.dot), (:ada, :iris), (:lou, :cleo), (:fern, :edie))
  agreed = Habits { pace: 26, orders: orders_from("{helper.initial()}{friend.initial()}") }
  var in_line = 0, sheltered = 0, seconds = 0
  rides.watch(each(1, 2, 6), agreed, (before, after) => {
    // A slow climb can have the wind behind it, and then there's no shelter to give.
    if is_on_a_hill(before, Int(friend)) { return }

    seconds += 1
    line = line_with(Int(friend), before, after)
    helper_at = line.find(Int(helper)) else return
    friend_at = line.find(Int(friend)) else return
    expect friend_at == helper_at + 1

    in_line += 1
    if after.riders[Int(friend)].shelter > 0 { sheltered += 1 }
  })

  // The rest is spent swinging off, and changing lanes.
  expect in_line > seconds * 9 / 10 and sheltered > in_line * 9 / 10
}

test "a pair takes no turn while somebody who isn't excused is in its line" {
  given = orders_from("AD HK CI")
  rides.watch(
    each(1, 9),
    Habits { pace: 24, turn: :half_minute, orders: given },
    (before, after) => {
      for index, role in after.roles {
        if role is :leading(_) {
          expect not given.is_paired(index)
            or line_with(index, before, after).all(other => given.is_paired(other))
        }
      }
    },
  )
}

test "in a line that's all excused, a helper takes her turn, and her friend swings off with her" {
  var given = orders_from("AD"), leaders = Set<Int>()
  for member in Member.all {
    given.toggle_excused(member) catch _ {}
  }

  rides.watch(1, Habits { pace: 24, turn: :half_minute, orders: given }, (_, after) => {
    if after.seconds > 60 {
      leaders.extend(
        after.roles.find_where(role => role is :leading(_)).map(index => [index]) else []
      )
    }
  })

  expect leaders.size == 11 and not leaders.has(Int(Member.dot))
}

test "if the helper is the one dropped, her friend rides on" {
  var times = List<Size?>()
  rides.watch(1, Habits { pace: 34, orders: orders_from("IA") }, (_, after) => {
    times = after.home_at
  })

  expect (times[Int(Member.ada)] else 0) + 120 < (times[Int(Member.iris)] else 0)
}

const ada = Int(Member.ada)
const dot = Int(Member.dot)

// Rides Sunday 1 with no orders, until Dot has been dropped by 100 meters.
fn with_dot_dropped(pace: habits.Pace) -> Ride {
  var today = Ride.new(weather.on(1))
  while today.road.spots[ada].along - today.road.spots[dot].along < 100 * meter
      or today.road.spots[ada].along < 5000 * meter {
    today.step(Habits { pace })
  }

  today
}

test "whatever the waiting habit, a helper goes back for her friend, and stands only at a hilltop's stop" {
  agreed = Habits {
    pace: each(31, 34, 40),
    waiting: each(habits.Waiting.all),
    orders: orders_from("AD"),
  }

  var today = with_dot_dropped(agreed.pace), seconds = 0
  while not is_with(today, ada, dot) {
    today.step(agreed)
    seconds += 1
    expect seconds < 300 and today.roles[ada] == :going_back(dot)

    is_at_a_top =
      [6550, 22_050].any(stop => (today.road.spots[ada].along - stop * meter).abs() < 40 * meter)
    expect today.riders[ada].speed > 0 or (is_at_a_top and agreed.waiting is :at_hilltops)
  }

  today.step(agreed)
  expect today.roles[ada] is not :going_back(_)
}

test "a helper who is let off while she goes back rides on" {
  var today = with_dot_dropped(34)
  for _ in 0..20 { today.step(Habits { pace: 34, orders: orders_from("AD") }) }

  for _ in 0..300 { today.step(Habits { pace: 34 }) }
  expect today.roles[ada] is not :going_back(_)
    and today.road.spots[ada].along - today.road.spots[dot].along > 100 * meter
}

test "a tow is as fast as the friend can follow, up to the speed of a group that's behind" {
  agreed = Habits { pace: each(33, 36, 38), orders: orders_from("AD") }
  var at_the_pace = 0, at_her_limit = 0, others = 0
  for sunday in [1, 2, 9] {
    rides.watch(sunday, agreed, (before, after) => {
      (helper, along) = (after.riders[ada], before.road.spots[ada].along)
      if after.roles[ada] is not :towing { return }

      pace = habits.speed_for(agreed.pace, before.weather.conditions_at(along))
      usual = if before.riders[ada].percent_left() >= 50 { pace * 108 / 100 } else { pace }
      expect helper.speed <= min(usual, before.riders[ada].speed + 30)
      expect before.road.spots.any(spot => spot.along > along + 15 * meter)
      if helper.speed == min(usual, before.riders[ada].speed + 30) {
        at_the_pace += 1
      } else if after.riders[dot].percent_left() == 0 {
        at_her_limit += 1
      } else if not helper.is_spent {
        others += 1
      }

      expect is_with(after, ada, dot)
    })
  }

  // The rest are spent braking for the cafe, or behind a rider who is swinging off.
  expect at_the_pace > 0 and at_her_limit > 0 and others < 60
}

// What a second at this speed would do to a rider's reserve, with so many more watts to pay for.
fn reserve_with(extra: Int, before: Ride, after: Ride, index: Size) -> Int {
  her = after.riders[index]
  open_road = before.weather.conditions_at(before.road.spots[index].along)
  power =
    effort.watts(her.member.kilograms, her.speed, Conditions { ..open_road, shelter: her.shelter })
  spare = her.member.cruise_watts - power - extra
  min(
    before.riders[index].reserve + if spare > 0 { spare / 4 } else { spare },
    her.member.full_reserve,
  )
}

test "a friend is saved just what her helper pays, exactly when a push is due and they're alongside" {
  set_time_limit(120s)
  sunday = each(1..=8)
  given = orders_from("AD CK GI")
  var has_tired = List.filled(12, false), saved = 0, seconds_too_tired = 0
  rides.watch(
    sunday,
    Habits { pace: 30 + sunday, waiting: :at_hilltops, orders: given },
    (before, after) => {
      var extras = List.filled(12, 0)
      for Pair { helper, friend } in given.pairs {
        (one, other) = (before.riders[helper], before.riders[friend])
        has_tired[helper] = is_on_a_hill(before, helper)
          and (has_tired[helper] or 4 * one.reserve < one.member.full_reserve)
        is_needed = is_on_a_hill(before, helper)
          and is_on_a_hill(before, friend)
          and 2 * other.reserve < other.member.full_reserve
        is_beside = roadside.is_alongside(before, after, Pair { helper, friend })
        if is_needed and has_tired[helper] { seconds_too_tired += 1 }
        if not (is_needed and is_beside) or has_tired[helper] { continue }

        push = (other.reserve - reserve_with(0, before, after, friend)).clamp(0, 50)
        extras[helper] = if is_at_a_wheel(after, friend) {
          after.riders[friend].received
        } else {
          push
        }

        extras[friend] = -extras[helper]
        saved += extras[helper]
      }

      for index, her in after.riders {
        expected = reserve_with(extras[index], before, after, index)
        expect her.reserve == expected or (is_at_a_wheel(after, index) and her.reserve < expected)
        expect her.gave - her.received == extras[index]
      }
    },
  )

  if sunday == 8 { expect saved > 0 and seconds_too_tired > 0 }
}

test "in any wind, a helper comes alongside a friend who needs a push" {
  var needed = 0, pushed = 0, has_tired = false
  agreed = Habits { pace: 33, waiting: :at_hilltops, orders: orders_from("AD") }
  rides.watch(each(1..=8), agreed, (before, after) => {
    has_tired = is_on_a_hill(before, ada) and (has_tired or before.riders[ada].percent_left() < 25)
    if has_tired or not is_on_a_hill(before, dot) or before.riders[dot].percent_left() >= 50 {
      return
    }

    needed += 1
    if after.riders[ada].gave > 0 { pushed += 1 }
  })

  // The rest is spent swinging off, and changing lanes whenever the line loses a rider.
  expect needed > 100 and pushed > needed * 3 / 4
}

test "with 15 s turns, Dot never waits over 30 seconds for Ada to come alongside" {
  agreed = Habits { pace: 32, turn: :fifteen_seconds, waiting: :at_once, orders: orders_from("AD") }
  var seen = Marshal.new(), pushed_on = Set<course.Leg>()
  rides.watch(each(7, 1), agreed, (before, after) => {
    seen.watch(before, after, agreed)
    if after.riders[ada].gave > 0 { pushed_on.add(course.leg_at(before.road.spots[ada].along)) }
  })

  expect seen.push_delayed <= 30 and pushed_on.size == 3
}

test "on every Sunday, with any turns, the helper of a lone pair is alongside within 30 seconds" {
  set_time_limit(120s)
  (sunday, turn) = (each(1..=weather.sunday_count), each(habits.Turn.all))
  agreed = Habits {
    pace: 30 + (sunday + Int(turn)) % 11,
    turn,
    waiting: habits.Waiting.all[sunday / 3 % 3],
    orders: orders_from(["AD", "HI", "LK", "CF", "EG"][sunday % 5]),
  }

  expect samples.marshaled(sunday, agreed, (edit _) => {}).push_delayed <= 30
}

test "a pair that's ahead of a spent leader still gets together for a push" {
  agreed = Habits { pace: 40, turn: :half_minute, orders: orders_from("FB HC A G I K") }
  expect samples.marshaled(1, agreed, (edit _) => {}).push_delayed <= 30
}

test "a helper who is far up the line leaves it, to get to an empty friend" {
  var has_left = false
  seen = samples.replay(:helper_far_up_the_line, (before, after, agreed) => {
    for Pair { helper, friend } in agreed.orders.pairs {
      is_needed = is_on_a_hill(before, friend)
        and before.riders[friend].percent_left() == 0
        and before.road.spots[helper].along - before.road.spots[friend].along > 6 * meter
      leaves = before.roles[helper] is :following and after.roles[helper] is :drifting_back
      if is_needed and leaves { has_left = true }
    }
  })

  expect has_left and seen.push_delayed <= 30
}
