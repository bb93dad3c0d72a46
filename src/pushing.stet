// When a helper pushes her friend up a hill. What a push saves and costs is in rider.
//
// Once the hill and the reserves allow a push, it's due if the two are in one group, and so the
// tactics bring them alongside. Joules are only offered once they are. `worn_out` says, of each
// member, what `is_worn_out` did a second ago.
import ./course
import ./groups { Group }
import ./orders { Pair }
import ./rider { Push, Rider }
import ./road { Spot }
import ./tactics { Bunch }
import ./weather { Weather }

// These are percentages of each one's own reserve.
const pushed_below = 50
const stops_pushing_below = 25

fn is_on_a_hill(here: Spot) -> Bool { course.leg_at(here.along).is_hill() }

fn is_low_on_a_hill(friend: Rider, here: Spot) -> Bool {
  claim result
    == (course.leg_at(here.along).is_hill() and 2 * friend.reserve < friend.member.full_reserve)

  friend.percent_left() < pushed_below and is_on_a_hill(here)
}

// Whether a rider is on a hill where she has been too tired to push. `was_worn_out` is the answer
// of a second ago.
pub fn is_worn_out(her: Rider, here: Spot, was_worn_out: Bool) -> Bool {
  claim result
    == (course.leg_at(here.along).is_hill()
      and (was_worn_out or 4 * her.reserve < her.member.full_reserve))

  (was_worn_out or her.percent_left() < stops_pushing_below) and is_on_a_hill(here)
}

fn hill_and_reserves_allow(pair: Pair, worn_out: [Bool], bunch: Bunch) -> Bool {
  Bunch { spots, riders, .. } = bunch
  Pair { helper, friend } = pair
  is_low_on_a_hill(riders[friend], spots[friend])
    and is_on_a_hill(spots[helper])
    and not is_worn_out(riders[helper], spots[helper], worn_out[helper])
}

// Whether a pair in this group should come alongside for a push, or stay there.
pub fn is_due(pair: Pair, group: Group, worn_out: [Bool], bunch: Bunch) -> Bool {
  group.has(pair.helper)
    and group.has(pair.friend)
    and bunch.roles[pair.friend] is not :chasing_horse
    and hill_and_reserves_allow(pair, worn_out, bunch)
}

// The most that a helper takes over from her friend, if they set off from where they are.
pub fn joules_offered(pair: Pair, worn_out: [Bool], today: Weather, bunch: Bunch) -> Push {
  here = bunch.spots[pair.helper]
  is_pushing = is_within_reach(here, bunch.spots[pair.friend])
    and hill_and_reserves_allow(pair, worn_out, bunch)
    and bunch.riders[pair.helper].has_a_push_to_give(today.conditions_at(here.along))
  if is_pushing { rider.max_push } else { 0 }
}

fn is_within_reach(one: Spot, other: Spot) -> Bool {
  (one.lane - other.lane).abs() == 1 and (one.along - other.along).abs() < road.bike_length
}

test "a push needs neighboring lanes, and under two meters along the road" {
  (along, lane, expected) = each(
    (0, 1, true),
    (199, 3, true),
    (-199, 1, true),
    (200, 3, false),
    (-200, 1, false),
    (0, 4, false),
    (0, 0, false),
    (250, 2, false),
  )
  expect is_within_reach(Spot { along: 0, lane: 2 }, Spot { along, lane }) == expected
}
