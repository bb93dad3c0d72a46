// Where each rider in a line would like to be: in single file when the air comes from ahead, and
// fanned across the road in a crosswind.
import ./air { Wind }
import ./road { Lane, Spot }

// From one front wheel to the next, in centimeters.
pub const wheel_gap = road.bike_length + 50
const hip_gaps = [100, 150, 200]
pub const pushing_gap = road.bike_length / 2

// With less shelter than this at the edge of the road, a rider starts a second fan.
const worthwhile_shelter = 20

// A leader gains this much speed each second at most. It's a third of what a rider can, so those
// who get going late catch up before a gap opens.
const leader_acceleration = 30

// How much faster than her leader a follower will ride to close a gap.
pub const max_catch_up = 200

// Returns the step from one lane to the next that leads away from the wind.
fn leeward(felt: Wind) -> Int {
  if felt.left >= 0 { 1 } else { -1 }
}

// The line keeps this lane clear, for those who are on their way to its back.
pub fn return_lane(felt: Wind) -> Lane {
  if leeward(felt) == 1 { 0 } else { road.lane_count - 1 }
}

// Returns one of the lanes that a line can spare, counting from the leeward edge of the road.
pub fn spare_lane(felt: Wind, from_edge: Size) -> Lane {
  return_lane(felt) + (road.lane_count - 1 - from_edge) * leeward(felt)
}

// In a crosswind, the leader leaves as much road as she can for the others to fan out on.
fn lead_lane(felt: Wind) -> Lane {
  if felt.left == 0 { road.lane_count / 2 - 1 } else { return_lane(felt) + leeward(felt) }
}

// Returns the next lane away from the wind, unless the line has run out of road.
fn lee_of(here: Spot, felt: Wind, spare_lanes: Size) -> Lane? {
  _ = try Lane.of(here.lane + (1 + spare_lanes) * leeward(felt))
  here.lane + leeward(felt)
}

// Whether the rider at `wheel` has run out of road, with too little shelter behind her.
fn ends_a_fan(wheel: Spot, felt: Wind, spare_lanes: Size) -> Bool {
  behind = Spot { ..wheel, along: wheel.along - wheel_gap }
  lee_of(wheel, felt, spare_lanes) is none
    and air.shelter([wheel], behind, felt) < worthwhile_shelter
}

// Returns the best place from which to follow the rider at `wheel`.
fn sheltered_spot(wheel: Spot, felt: Wind, spare_lanes: Size = 0) -> Spot {
  behind = Spot { along: wheel.along - wheel_gap, lane: wheel.lane }
  if ends_a_fan(wheel, felt, spare_lanes) { return Spot { ..behind, lane: lead_lane(felt) } }

  lee = lee_of(wheel, felt, spare_lanes) else return behind
  var best = behind
  for gap in hip_gaps {
    hip = Spot { along: wheel.along - gap, lane: lee }
    if air.shelter([wheel], hip, felt) > air.shelter([wheel], best, felt) { best = hip }
  }

  best
}

// Returns the place in which the rider at `helper` can reach her friend, and push.
fn beside(helper: Spot, felt: Wind, spare_lanes: Size) -> Spot {
  lane = lee_of(helper, felt, spare_lanes) else helper.lane - leeward(felt)
  Spot { along: helper.along - pushing_gap, lane }
}

// Returns a place for each rider in a line, measured from its leader. Riders aim for these lanes,
// and not for the lee of wherever their wheel happens to be, which could box that rider in.
// `helpers` has the places of those whose friends are next, and `pushers` of those who are due to
// push. The line leaves `spare_lanes` clear at the leeward edge of the road.
pub fn formation(
  rider_count: Size,
  felt: Wind,
  helpers: [Size] = [],
  pushers: [Size] = [],
  spare_lanes: Size = 0,
) -> List<Spot> {
  var places = List<Spot>(), next = Spot { along: 0, lane: lead_lane(felt) }
  for place in 0..rider_count {
    // A helper starts a second fan herself, so that her friend doesn't have to.
    if helpers.has(place) and ends_a_fan(next, felt, spare_lanes) {
      next = Spot { along: (places.last()?.along else 0) - wheel_gap, lane: lead_lane(felt) }
    }

    places.push(next)
    next = if pushers.has(place) {
      beside(next, felt, spare_lanes)
    } else {
      sheltered_spot(next, felt, spare_lanes)
    }
  }

  places
}

// `order` has the leader and then those who follow her, and `formation` has a spot for each. A
// group can have nobody in its line, as when all of them are chasing a horse.
pub data Line { order: List<Size>, formation: List<Spot>, felt: Wind }

pub fn Line.leader(self) -> Size? { @order.first() }

pub fn Line.place_of(self, index: Size) -> Size {
  @order.find(index) else panic("she's in her group's line")
}

// The lane that a rider makes for, unless she has a right of way to another.
pub fn Line.usual_lane(self, index: Size) -> Lane {
  place = @order.find(index) else return return_lane(@felt)
  @formation[place].lane
}

// How far a follower is behind her place.
pub fn Line.slack(self, place: Size, spots: [Spot]) -> Int {
  (here, wheel) = (spots[@order[place]], spots[@order[place - 1]])
  (target, wheel_target) = (@formation[place], @formation[place - 1])

  // She stays a whole bike back until both are in their lanes, since they may have to cross.
  is_formed = here.lane == target.lane and wheel.lane == wheel_target.lane
  gap = if is_formed { wheel_target.along - target.along } else { wheel_gap }
  wheel.along - gap - here.along
}

// Returns as much of `wanted` as a line can reach in one second.
pub fn gathering_speed(leader_speed: Size, wanted: Size) -> Size {
  min(wanted, leader_speed + leader_acceleration)
}

// Returns the speed that gently takes up the slack between a follower and her place. Each rider's
// correction adds to her wheel's, so the leader's speed sets the limits for the whole line.
pub fn following_speed(leader_speed: Size, wheel_speed: Size, slack: Int) -> Size {
  slowest = slowest_following(leader_speed, wheel_speed)
  min(max(wheel_speed + correction(slack), slowest), leader_speed + max_catch_up)
}

pub fn slowest_following(leader_speed: Size, wheel_speed: Size) -> Size {
  min(max(leader_speed, wheel_speed).ceil_div(2), wheel_speed)
}

// Returns the speed at which a follower who can manage no more than `limit` takes up her slack.
pub fn speed_to_be_caught(limit: Size, slack: Int) -> Size {
  max(limit - max(correction(slack), 0), limit / 2)
}

fn correction(slack: Int) -> Int { (slack / 2).clamp(-100, 100) }
