// Where each rider in a line would like to be: in single file when the air comes from ahead, and
// fanned across the road in a crosswind.
import ./air { Wind }
import ./road { Lane, Spot }

// From one front wheel to the next, in centimeters.
const wheel_gap = road.bike_length + 50
const hip_gaps = [100, 150, 200]

// With less shelter than this at the edge of the road, a rider starts a second fan.
const worthwhile_shelter = 20

// Returns the step from one lane to the next that leads away from the wind.
fn leeward(felt: Wind) -> Int {
  if felt.left >= 0 { 1 } else { -1 }
}

// The line keeps this lane clear, for those who are on their way to its back.
pub fn return_lane(felt: Wind) -> Lane {
  if leeward(felt) == 1 { 0 } else { road.lane_count - 1 }
}

// In a crosswind, the leader leaves as much road as she can for the others to fan out on.
pub fn lead_lane(felt: Wind) -> Lane {
  if felt.left == 0 { road.lane_count / 2 - 1 } else { return_lane(felt) + leeward(felt) }
}

// Returns the best place from which to follow the rider at `wheel`.
pub fn sheltered_spot(wheel: Spot, felt: Wind) -> Spot {
  behind = Spot { along: wheel.along - wheel_gap, lane: wheel.lane }
  lee = Lane.of(wheel.lane + leeward(felt)) else {
    is_worthwhile = air.shelter([wheel], behind, felt) >= worthwhile_shelter
    return if is_worthwhile { behind } else { Spot { ..behind, lane: lead_lane(felt) } }
  }

  var best = behind
  for gap in hip_gaps {
    hip = Spot { along: wheel.along - gap, lane: lee }
    if air.shelter([wheel], hip, felt) > air.shelter([wheel], best, felt) { best = hip }
  }

  best
}

// Returns the speed that brings a follower to her place, gently. She stays a whole bike back until
// she's in the right lane, since she may have to cross behind the wheel.
pub fn following_speed(here: Spot, wheel: Spot, wheel_speed: Size, felt: Wind) -> Size {
  target = sheltered_spot(wheel, felt)
  along = if here.lane == target.lane { target.along } else { wheel.along - wheel_gap }
  correction = ((along - here.along) / 2).clamp(-100, 100)
  max(wheel_speed + correction, 0)
}
