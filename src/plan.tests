// These tests watch real rides for the figures in NOTES.md, so they name none of the code's own.
import /test/rides
import /test/roadside { is_at_a_wheel, is_near_a_stop, rode_in_line }
import ./club { Member }
import ./course
import ./habits { Habits, Turn }
import ./ride { Ride }
import ./weather { Sunday }

// What NOTES.md says a leader rides at, away from the places where a group stops.
fn leading_speed(before: Ride, after: Ride, index: Size, agreed: Habits, led_for: Int) -> Int {
  spots = before.road.spots
  along = spots[index].along
  var speed = habits.speed_for(agreed.pace, before.weather.conditions_at(along))
  in_line = Member.all
    .map(member => Int(member))
    .filter(other => after.roles[other] is :leading(_) | :following)
  is_behind = in_line.any(other => spots[other].along > along)
  her = before.riders[index]
  if is_behind and 2 * her.reserve >= her.member.full_reserve { speed = speed * 108 / 100 }

  last = spots.find_min_by(spot => spot.along) else panic("no riders")
  is_with_last = before.groups().any(group => group.has(index) and group.has(last))
  if agreed.waiting is :at_once and not is_with_last {
    speed = min(speed, max(before.riders[last].speed * 60 / 100, 110))
  }

  if led_for < 6 { speed * 90 / 100 } else { speed }
}

test "a leader finds the pace in six seconds, adds 8% when she's behind, and waits at 60%" {
  (sunday, pace) = each((1, 33), (6, 38))
  agreed = Habits { pace, turn: :one_minute, waiting: each(habits.Waiting.all) }
  var led_for = List.filled(12, 0)
  rides.watch(sunday, agreed, (before, after) => {
    for index, her in after.riders {
      if after.roles[index] is not :leading(_) { continue }

      had_speed = before.riders[index].speed
      if had_speed > 0 { led_for[index] += 1 }
      if before.roles[index] is not :leading(_) { led_for[index] = 0 }

      is_held_up = is_at_a_wheel(after, index) or is_near_a_stop(after, index, agreed.waiting)
      if her.is_spent or is_held_up { continue }

      wanted = leading_speed(before, after, index, agreed, led_for[index])
      expect her.speed == min(wanted, had_speed + 30)
    }
  })
}

// Whether a rider has reached a stop, or somebody other than her wheel is in her way.
fn has_cause_to_stand(today: Ride, index: Size, wheel: Size) -> Bool {
  here = today.road.spots[index]
  [6550, 22_050, 32_050, 34_050].any(stop => 0 <= here.along - stop * course.meter <= 3000)
    or (roadside.wheel_ahead(today, index) else wheel) != wheel
}

test "a rider keeps rolling while her wheel does, and nobody stands on the open road" {
  set_time_limit(120s)
  sunday = each(1..=weather.sunday_count)
  waiting = each(habits.Waiting.all)
  pace = 20 + (sunday + 7 * Int(waiting)) % 21
  rides.watch(sunday, Habits { pace, turn: Turn.all[sunday % 5], waiting }, (before, after) => {
    for index, her in after.riders {
      expect her.speed > 0 or is_near_a_stop(after, index, waiting)
    }

    for group in before.groups() {
      line = rode_in_line(group, after)
      for place in 1..line.size {
        (index, wheel) = (line[place], line[place - 1])
        if after.riders[index].speed == 0 and after.riders[wheel].speed > 0 {
          expect has_cause_to_stand(after, index, wheel)
        }
      }
    }
  })
}
