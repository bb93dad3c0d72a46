// The speed that each rider tries for.
part of plan

// A new leader takes a moment to find the pace, which is the price of short turns.
const lull_seconds = 6
const lull_percent = 90

// How much slower than the leader a rider goes on her way to the back.
const drift_speed = 110

// The speed of whoever has this place in the line, or 0 if nobody does.
spec fn Plan.speed_at(self, place: Int, riders: [Rider]) -> Int {
  index = @line.order.get(place) else return 0
  riders.get(index)?.speed else 0
}

// A group's speed only brings its leader to the stop, and there may be riders ahead of her.
pub fn Plan.speed_for(self, index: Size, bunch: Bunch) -> Size {
  spec role = bunch.roles[index]
  spec here = bunch.spots[index]
  spec reaches_stop = here.along + result >= @pacing.stop
  spec leader_speed = @speed_at(0, bunch.riders)
  spec wheel_speed = @speed_at((@line.order.find(index) else 0) - 1, bunch.riders)

  // Only a horse makes anybody go over 8 km/h faster than her leader.
  claim if role is :following | :drifting_back { (result - leader_speed) * 36 <= 8000 }

  // A follower keeps rolling while her wheel does. Braking doesn't add up down the line: she goes
  // under half her leader's speed only as far as her wheel has.
  claim if role is :following and not reaches_stop {
    (result > 0 or wheel_speed == 0) and result >= min(wheel_speed, leader_speed / 2)
  }

  // A rider on her way to the back keeps rolling while her group does.
  claim if role is :drifting_back and not reaches_stop {
    result >= min(@pacing.speed, leader_speed) / 5
  }

  // So does a helper who is going back, however slow her friend is, and she doesn't outrun a
  // leader.
  claim if role is :going_back(_) and not reaches_stop {
    result >= min(
      if @line.order.is_empty() { @pacing.speed } else { min(@pacing.speed, leader_speed) / 5 },
      110,
    )
  }

  claim if role is :going_back(_) and not @line.order.is_empty() {
    (result - leader_speed) * 36 <= 8000
  }

  // Nobody who has left the line, and is ahead of its leader in her lane, holds her under half her
  // group's speed, unless she can gain her full 0.3 m/s or is spent.
  claim if @line.leader() is some(leader) and not role.is_in_line() and not reaches_stop {
    if bunch.spots.get(leader) is some(there)
        and there.lane == here.lane
        and there.along < here.along {
      result >= min(@pacing.speed / 2, leader_speed + 30)
        or bunch.riders.get(leader)?.is_spent == true
    }
  }

  // A tow is no faster than its group's speed, and gathers that as gently as any leader.
  claim if role is :towing { result <= min(@pacing.speed, bunch.riders[index].speed + 30) }

  Bunch { roles, spots, riders } = bunch
  wanted = @speed_in_role(index, bunch)
  paired = @meeting_for_a_push(index, wanted, bunch)
  gentle = if roles[index] is :chasing_horse { paired } else { min(paired, @pacing.top_speed) }
  slowest = min(wanted, @slowest(index, roles[index], riders))
  var speed = passing.merging_speed(index, gentle, slowest, @ways, bunch)
  if not roles[index].is_in_line()
      and passing.is_in_leaders_way(index, @line, spots)
      and not riders[@line.order[0]].is_spent {
    speed =
      max(speed, paceline.gathering_speed(riders[@line.order[0]].speed, @pacing.unhindered_speed()))
  }

  min(speed, max(@pacing.stop - spots[index].along, 0))
}

// A rider closes on her partner no faster than a follower closes a gap.
fn Plan.meeting_for_a_push(self, index: Size, wanted: Size, bunch: Bunch) -> Size {
  escort = helping.push_for(index, @escorts) else return wanted
  fastest = if @line.leader() is some(leader) {
    bunch.riders[leader].speed + paceline.max_catch_up
  } else {
    @pacing.pace
  }

  escort.meeting_speed(index, wanted, @lane_for(index), @line, bunch).clamp(0, max(fastest, wanted))
}

// A rider eases off no further than this to make room, or to get some.
fn Plan.slowest(self, index: Size, role: Role, riders: [Rider]) -> Size {
  match role {
    :leading(_) | :towing => if @is_going_round {
      @pacing.speed / 5
    } else {
      @pacing.unhindered_speed()
    }
    :following => paceline.slowest_following(
      riders[@line.order[0]].speed,
      riders[@line.order[@line.place_of(index) - 1]].speed,
    )
    :going_back(_) if @line.order.is_empty() => @pacing.speed
    :drifting_back | :chasing_horse | :sitting_up(_) | :going_back(_) => @pacing.speed / 5
  }
}

fn Plan.speed_in_role(self, index: Size, bunch: Bunch) -> Size {
  Bunch { roles, spots, riders } = bunch
  match roles[index] {
    :leading(seconds) => {
      wanted = if seconds < lull_seconds {
        @pacing.speed * lull_percent / 100
      } else {
        @pacing.speed
      }

      paceline.gathering_speed(
        riders[index].speed,
        helping.minding_friend(0, wanted, @escorts, @line, spots),
      )
    }
    :towing => paceline.gathering_speed(
      riders[index].speed,
      helping.minding_friend(0, @pacing.speed, @escorts, @line, spots),
    )
    :following => @following_speed(@line.place_of(index), spots, riders)
    :drifting_back => @drifting_speed(index, spots, riders)
    :chasing_horse => chasing.speed(@pacing.pace, passing.is_passing(index, @line.leader(), bunch))
    :sitting_up(_) => min(chasing.sitting_up_speed(@pacing.pace), @pacing.speed)
    :going_back(friend) => @going_back_speed(index, riders[friend], spots, riders)
  }
}

// She leaves a line as any rider does, and only eases off further once she's out of its way.
fn Plan.going_back_speed(self, index: Size, friend: Rider, spots: [Spot], riders: [Rider]) -> Size {
  eased = waiting.soft_pedal(friend.speed)
  if @line.order.is_empty() { return min(eased, @pacing.speed) }

  drifting = @drifting_speed(index, spots, riders)
  if spots[index].lane == paceline.return_lane(@line.felt) {
    min(eased, drifting)
  } else {
    drifting
  }
}

fn Plan.drifting_speed(self, index: Size, spots: [Spot], riders: [Rider]) -> Size {
  wanted = if spots[index].lane == @lane_for(index) {
    @returning_speed(index, spots, riders)
  } else {
    @crossing_speed(index, spots, riders)
  }

  paceline.gathering_speed(riders[@line.order[0]].speed, wanted)
}

fn Plan.returning_speed(self, index: Size, spots: [Spot], riders: [Rider]) -> Size {
  // A leader who is shut in behind her needs the speed to get clear of those alongside.
  if passing.is_in_leaders_way(index, @line, spots) { return @pacing.speed }

  // She keeps rolling even if the leader doesn't, since she may be what's holding the leader up.
  (riders[@line.order[0]].speed - drift_speed).clamp(@pacing.speed / 4, @pacing.speed)
}

// On her way across the road a rider hardly eases off, or she'd slow the whole line. If she has no
// right of way, somebody alongside blocks her, and none of the line is behind her, she lets that
// rider by.
fn Plan.crossing_speed(self, index: Size, spots: [Spot], riders: [Rider]) -> Size {
  // A leader who is gathering speed is short of the group's, and keeping level with her line would
  // leave this rider boxed in. But one who is still behind may only be slow because of this rider.
  (here, leader) = (spots[index], @line.order[0])
  line_speed = if spots[leader].along > here.along { riders[leader].speed } else { @pacing.speed }
  steady = line_speed * lull_percent / 100
  if @way_of(index) is not none { return steady }

  next_lane = passing.next_lane(here, paceline.return_lane(@line.felt))
  if @is_under_orders and passing.blocks(spots[leader], here, next_lane) {
    return letting_by(riders[leader], steady)
  }

  if @line.order.any(other => spots[other].lane == here.lane and spots[other].along < here.along) {
    return steady
  }

  blocker = spots.find_where(spot => passing.blocks(spot, here, next_lane)) else return steady
  letting_by(riders[blocker], steady)
}

fn letting_by(blocker: Rider, steady: Size) -> Size {
  (blocker.speed - drift_speed).clamp(steady / 4, steady)
}

fn Plan.following_speed(self, place: Size, spots: [Spot], riders: [Rider]) -> Size {
  (leader_speed, wheel_speed) = (riders[@line.order[0]].speed, riders[@line.order[place - 1]].speed)
  wanted = paceline.following_speed(leader_speed, wheel_speed, @line.slack(place, spots))
  max(
    helping.minding_friend(place, wanted, @escorts, @line, spots),
    min(wanted, paceline.slowest_following(leader_speed, wheel_speed)),
  )
}
