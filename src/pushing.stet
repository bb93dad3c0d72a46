// When a helper pushes her friend up a hill. What a push saves and costs is in rider.
import ./course
import ./rider { Rider }
import ./road { Spot }

// These are percentages of each one's own reserve.
const pushed_below = 50
const stops_pushing_below = 25

fn is_on_a_hill(here: Spot) -> Bool { course.leg_at(here.along).is_hill() }

pub fn needs_a_push(friend: Rider, here: Spot) -> Bool {
  claim result
    == (course.leg_at(here.along).is_hill() and 2 * friend.reserve < friend.member.full_reserve)

  friend.percent_left() < pushed_below and is_on_a_hill(here)
}

// Whether a rider is on a hill where she has been too tired to push. `was_worn_out` is the answer
// of a second ago.
pub fn is_worn_out(her: Rider, here: Spot, was_worn_out: Bool) -> Bool {
  claim result
    == (course.leg_at(here.along).is_hill()
      and (was_worn_out or 4 * her.reserve < her.member.full_reserve))

  (was_worn_out or her.percent_left() < stops_pushing_below) and is_on_a_hill(here)
}

pub fn can_push(helper: Rider, here: Spot, was_worn_out: Bool) -> Bool {
  is_on_a_hill(here) and not is_worn_out(helper, here, was_worn_out)
}

pub fn is_within_reach(one: Spot, other: Spot) -> Bool {
  (one.lane - other.lane).abs() == 1 and (one.along - other.along).abs() < road.bike_length
}

test "a push needs neighboring lanes, and under two meters along the road" {
  (along, lane, expected) = each(
    (0, 1, true),
    (199, 3, true),
    (-199, 1, true),
    (200, 3, false),
    (-200, 1, false),
    (0, 4, false),
    (0, 0, false),
    (250, 2, false),
  )
  expect is_within_reach(Spot { along: 0, lane: 2 }, Spot { along, lane }) == expected
}
