// How a rider finds a way through others. Like the rest of the tactics, these are only wishes.
import ./groups { Group }
import ./paceline { Line }
import ./rider { Rider }
import ./road { Lane, Spot, bike_length }
import ./tactics { Bunch }

// A rider who has the right of way to a lane. If she `overtakes`, she would sooner get past
// somebody who is alongside than drop in behind her.
pub data Way { rider: Size, lane: Lane, overtakes: Bool }

// Whether a rider at `here` has yet to get a whole bike ahead of one at `other`.
fn has_yet_to_pass(here: Spot, other: Spot) -> Bool { here.along < other.along + bike_length }

fn is_just_ahead(other: Spot, here: Spot) -> Bool { 0 < other.along - here.along <= groups.max_gap }

pub fn next_lane(here: Spot, goal: Lane) -> Lane { here.lane + (goal - here.lane).sign() }

// Whether a rider is chasing a horse, and has yet to get past her line's leader.
pub fn is_passing(index: Size, leader: Size?, bunch: Bunch) -> Bool {
  bunch.roles[index] is :chasing_horse
    and leader is some(other)
    and has_yet_to_pass(bunch.spots[index], bunch.spots[other])
}

// A chaser avoids the lanes that the others are making for, and any that a slower rider has yet to
// leave.
pub fn chasing_lane(index: Size, group: Group, line: Line, bunch: Bunch) -> Lane {
  Bunch { roles, spots, .. } = bunch
  here = spots[index]
  to_pass = group.filter(
    other => roles[other] is not :chasing_horse and has_yet_to_pass(here, spots[other])
  )
  slowed = to_pass.filter(other => not roles[other].is_in_line()).map(other => spots[other].lane)
  clearest_lane(here, to_pass.map(other => line.usual_lane(other)) + slowed, spots)
}

// Those who are ahead of their leader ride on until she's clear, but one with nothing left can't.
// Returns the lane in which to pass her, if she would hold the leader under `unhindered`.
pub fn way_round(unhindered: Size, group: Group, line: Line, bunch: Bunch) -> Lane? {
  Bunch { spots, riders, .. } = bunch
  here = spots[try line.leader()]
  blocked = group
    .filter(other => is_just_ahead(spots[other], here) and riders[other].percent_left() == 0)
    .filter(other => riders[other].speed < unhindered)
    .map(other => spots[other].lane)
  if not blocked.has(here.lane) and not blocked.has(next_lane(here, line.formation[0].lane)) {
    return none
  }

  clearest_lane(here, blocked + [paceline.return_lane(line.felt)], spots)
}

pub fn is_in_leaders_way(index: Size, line: Line, spots: [Spot]) -> Bool {
  leader = line.leader() else return false
  spots[leader].lane == spots[index].lane and spots[leader].along < spots[index].along
}

// Returns the lane that's easiest to get to, of those that aren't `taken`. If there are several,
// it's the nearest of those that have the fewest riders just ahead.
fn clearest_lane(here: Spot, taken: [Lane], spots: [Spot]) -> Lane {
  just_ahead = spots.filter(spot => is_just_ahead(spot, here))
  lanes: List<Lane> = List.filled_by(road.lane_count, lane => lane)
  lanes.min_by(lane => {
    crowd = just_ahead.count(spot => spot.lane == lane)
    (taken.has(lane), detour(here, lane, spots), crowd, (lane - here.lane).abs())
  }) else panic("the road has lanes")
}

// How far a rider would have to drop back to get across to a lane.
fn detour(here: Spot, goal: Lane, spots: [Spot]) -> Int {
  var at = here
  while at.lane != goal {
    lane = next_lane(at, goal)
    at = match spots.first_where(spot => blocks(spot, at, lane)) {
      some(blocker) => Spot { ..at, along: blocker.along - bike_length }
      none => Spot { ..at, lane }
    }
  }

  here.along - at.along
}

pub fn blocks(other: Spot, here: Spot, lane: Int) -> Bool {
  other.lane == lane and (other.along - here.along).abs() < bike_length
}

// Returns as much of `wanted` as lets every way be taken, and at least `slowest`. Of a rider who is
// changing lanes and one in her next lane, it's always the one behind who eases off, so no two wait
// for each other.
pub fn merging_speed(index: Size, wanted: Size, slowest: Size, ways: [Way], bunch: Bunch) -> Size {
  claim slowest <= result <= max(wanted, slowest)

  Bunch { spots, riders, .. } = bunch
  here = spots[index]
  var speed = wanted
  for way in ways {
    there = spots[way.rider]
    if there.lane == way.lane { continue }

    lane = next_lane(there, way.lane)
    if here.lane == lane and here.along <= there.along {
      speed = tucking_in(speed, slowest, riders[way.rider], there.along - here.along)
    }

    if way.rider != index { continue }
    for other, spot in spots {
      if spot.lane != lane or spot.along <= here.along { continue }
      if way.overtakes and has_room_to_pass(here, spot, spots) { continue }
      speed = tucking_in(speed, slowest, riders[other], spot.along - here.along)
    }
  }

  max(speed, slowest)
}

fn has_room_to_pass(here: Spot, other: Spot, spots: [Spot]) -> Bool {
  not spots.any(
    spot => spot.lane == here.lane and here.along < spot.along < other.along + 2 * bike_length
  )
}

// Returns as much of `wanted` as leaves a whole bike between her and a rider who is `gap` ahead, or
// as near as she gets at half of that rider's speed.
fn tucking_in(wanted: Size, slowest: Size, ahead: Rider, gap: Int) -> Size {
  // If she can hardly go any slower than one who is alongside, easing off would only keep her
  // there.
  if gap < bike_length and slowest * 10 > ahead.speed * 9 { return wanted }
  min(wanted, max(ahead.speed + gap - bike_length, ahead.speed / 2))
}
