// What can be seen of a ride from the roadside. The figures here are the tests' own, so that a slip
// in the game's can't hide itself.
import /src/course { meter }
import /src/groups { Group }
import /src/habits { Waiting }
import /src/orders { Pair }
import /src/ride { Ride }
import /src/road { Spot }

// Returns the rider whose wheel this one is right up against, and so may have braked for.
pub fn wheel_ahead(today: Ride, index: Size) -> Size? {
  here = today.road.spots[index]
  today.road.spots.find(Spot { ..here, along: here.along + 2 * meter })
}

pub fn is_at_a_wheel(today: Ride, index: Size) -> Bool { wheel_ahead(today, index) is not none }

pub fn is_on_a_hill(today: Ride, index: Size) -> Bool {
  along = today.road.spots[index].along
  [(5000, 6500), (20_000, 22_000), (31_000, 32_000)].any(
    ((foot, top)) => foot * meter <= along < top * meter
  )
}

// Whether a rider is where her group may be pulling up, at a hilltop or the cafe.
pub fn is_near_a_stop(today: Ride, index: Size, habit: Waiting) -> Bool {
  meters = today.road.spots[index].along / meter
  is_at_a_top = [6500, 22_000, 32_000].any(top => top - 50 < meters < top + 100)
  meters > 33_900 or (habit is :at_hilltops and is_at_a_top)
}

pub fn is_with(today: Ride, one: Size, other: Size) -> Bool {
  today.groups().any(group => group.has(one) and group.has(other))
}

// Whether a pair set off side by side in this second. Riders change lanes before they pedal.
pub fn is_alongside(before: Ride, after: Ride, pair: Pair) -> Bool {
  Pair { helper, friend } = pair
  (after.road.spots[helper].lane - after.road.spots[friend].lane).abs() == 1
    and (before.road.spots[helper].along - before.road.spots[friend].along).abs() < 2 * meter
}

// Returns those of a group who rode this second in its line, starting with their leader.
pub fn rode_in_line(group: Group, after: Ride) -> List<Size> {
  group.filter(index => after.roles[index] is :leading(_) | :following | :towing)
}

// Returns how a change of speed grew down a line in this second, if one did.
pub fn whiplash(before: Ride, after: Ride, habit: Waiting) -> Text? {
  for group in before.groups() {
    leader = group.first_where(index => after.roles[index] is :leading(_) | :towing)
    for index in group {
      speed = after.riders[index].speed
      if speed == 0 and not is_near_a_stop(after, index, habit) {
        return "a rider stood still on the open road"
      }

      if after.roles[index] is not :following { continue }

      her_leader = leader else return "a follower had no leader"
      if (speed - after.riders[her_leader].speed) * 36 > 8000 { return "a follower had to sprint" }
    }
  }

  none
}
