// Where the riders are. Only this module can move them, so it alone keeps them apart.
// Distances are in centimeters, and a rider is known by her index.

pub const lane_count = 6
pub const lane_width = 70
pub const bike_length = 200

// Lane 0 is on the riders' left.
pub type Lane = Int where 0 <= it < lane_count

// `along` is how far the front wheel is past the start line.
pub data Spot { along: Int, lane: Lane }

pub type Road { pub readonly spots: List<Spot> }
  // No two riders occupy the same spot, or any part of it.
  claim every a in 0..@spots.size {
    every b in 0..@spots.size {
      if a != b and @spots[a].lane == @spots[b].lane {
        (@spots[a].along - @spots[b].along).abs() >= 200
      }
    }
  }

// Lines the riders up in pairs behind the start line.
pub fn Road.new(rider_count: Size) -> Road {
  claim result.spots.size == rider_count

  Road {
    spots: List.filled_by(rider_count, rider => Spot { along: -125 * rider, lane: 2 + rider % 2 }),
  }
}

// Returns whether the rider could be in this lane without touching anybody.
pub fn Road.is_free(self, rider: Size, lane: Lane) -> Bool {
  require rider < @spots.size

  for other, spot in @spots {
    is_alongside = (spot.along - @spots[rider].along).abs() < bike_length
    if other != rider and spot.lane == lane and is_alongside { return false }
  }

  true
}

// Whether the rider is right up against a wheel in her lane.
pub spec fn Road.is_at_a_wheel(self, rider: Int) -> Bool {
  @spots.get(rider) is some(here) and any other in 0..@spots.size {
    @spots[other].lane == here.lane and @spots[other].along == here.along + bike_length
  }
}

// Whether riders who were alongside each other are still on the same sides of each other.
pub spec fn keep_their_sides(before: [Spot], after: [Spot]) -> Bool {
  before.size == after.size and every a in 0..before.size {
    every b in 0..before.size {
      if (before[a].along - before[b].along).abs() < 200 and before[a].lane < before[b].lane {
        after[a].lane < after[b].lane
      }
    }
  }
}

// Whether riders who now share a lane are in the order that they were.
pub spec fn keep_their_order(before: [Spot], after: [Spot]) -> Bool {
  before.size == after.size and every a in 0..before.size {
    every b in 0..before.size {
      if after[a].lane == after[b].lane and before[a].along < before[b].along {
        after[a].along < after[b].along
      }
    }
  }
}

// Moves the rider sideways, unless somebody is in the way.
pub fn Road.steer(edit self, rider: Size, lane: Lane) {
  require rider < @spots.size
  require (lane - @spots[rider].lane).abs() <= 1  // Any further, and she could hop over a rider.
  claim @spots.size == (old @spots).size
  claim every other, spot in old @spots {
    @spots[other]
      == if other == rider and (old self).is_free(rider, lane) {
        Spot { ..spot, lane }
      } else {
        spot
      }
  }

  if @is_free(rider, lane) { @spots[rider].lane = lane }
}

// Moves the rider forward by `distance`, or up to the next wheel in her lane if that's nearer.
// Returns how far she went.
pub fn Road.advance(edit self, rider: Size, distance: Size) -> Size {
  require rider < @spots.size
  spec start = (old @spots)[rider]
  claim result <= distance and @spots.size == (old @spots).size
  claim @spots[rider].along == start.along + result and @spots[rider].lane == start.lane
  claim every other, spot in old @spots { other == rider or @spots[other] == spot }

  // She doesn't ride through anybody, and only a wheel stops her short.
  claim every spot in old @spots {
    if spot.lane == start.lane and spot.along > start.along { spot.along > @spots[rider].along }
  }

  claim result == distance or any spot in old @spots {
    spot.lane == start.lane and spot.along == @spots[rider].along + bike_length
  }

  here = @spots[rider]
  var room = distance
  for at, spot in @spots {
    invariant every seen in @spots[..at] {
      if seen.lane == here.lane and seen.along > here.along {
        here.along + room + bike_length <= seen.along
      }
    }

    if spot.lane == here.lane and spot.along > here.along {
      room = min(room, spot.along - bike_length - here.along)
    }
  }

  @spots[rider].along += room
  room
}
