// The speed that each rider tries for.
part of plan

// A new leader takes a moment to find the pace, which is the price of short turns.
const lull_seconds = 6
const lull_percent = 90

// How much slower than the leader a rider goes on her way to the back.
const drift_speed = 110

// On her way across the road she keeps this percentage of the line's speed, or she'd slow it all.
const crossing_percent = 90

// A rider who lets another by goes by that rider's speed, but may be the one who is holding her up.
// So that the two don't slow each other to a halt, she keeps this percentage of her usual speed.
const letting_by_percent = 25

// Nobody may stand on the open road, so a rider who is making room keeps this percentage of her
// group's speed. A follower goes by her wheel instead.
const rolling_percent = 20

// The speed of whoever has this place in the line, or 0 if nobody does.
spec fn Plan.speed_at(self, place: Int, riders: [Rider]) -> Int {
  index = @line.order.get(place) else return 0
  riders.get(index)?.speed else 0
}

// Five rules adjust the speed that a rider's role calls for. Each overrules those before it:
// 1. Meeting for a push can speed her up, so it comes before all the limits.
// 2. Pulling away gently holds that back, like any other closing of a gap.
// 3. Making room slows her further, but has a floor that keeps her rolling in spite of 1 and 2.
// 4. Riding on comes after 1 to 3, since any of them could slow her in front of her leader.
// 5. Stopping is last, since 3 and 4 can raise her speed, and nothing may take her past the stop.
pub fn Plan.speed_for(self, index: Size, bunch: Bunch) -> Size {
  spec role = bunch.roles[index]
  spec here = bunch.spots[index]
  spec reaches_stop = here.along + result >= @pacing.stop
  spec leader_speed = @speed_at(0, bunch.riders)
  spec wheel_speed = @speed_at((@line.order.find(index) else 0) - 1, bunch.riders)

  // Only a horse makes anybody go over 8 km/h faster than her leader.
  claim if role is :following | :drifting_back { (result - leader_speed) * 36 <= 8000 }

  // A follower keeps rolling while her wheel does. Braking doesn't add up down the line: she goes
  // under half her leader's speed only as far as her wheel has.
  claim if role is :following and not reaches_stop {
    (result > 0 or wheel_speed == 0) and result >= min(wheel_speed, leader_speed / 2)
  }

  // A rider on her way to the back keeps rolling while her group does.
  claim if role is :drifting_back and not reaches_stop {
    result >= min(@pacing.speed, leader_speed) / 5
  }

  // So does a helper who is going back, however slow her friend is, and she doesn't outrun a
  // leader.
  claim if role is :going_back(_) and not reaches_stop {
    result >= min(
      if @line.order.is_empty() { @pacing.speed } else { min(@pacing.speed, leader_speed) / 5 },
      110,
    )
  }

  claim if role is :going_back(_) and not @line.order.is_empty() {
    (result - leader_speed) * 36 <= 8000
  }

  // Nobody who has left the line, and is ahead of its leader in her lane, holds her under half her
  // group's speed, unless she can gain her full 0.3 m/s or is spent.
  claim if @line.order.first() is some(leader) and not role.is_in_line() and not reaches_stop {
    if bunch.spots.get(leader) is some(there)
        and there.lane == here.lane
        and there.along < here.along {
      result >= min(@pacing.speed / 2, leader_speed + 30)
        or bunch.riders.get(leader)?.is_spent == true
    }
  }

  // A tow is no faster than its group's speed, and gathers that as gently as any leader.
  claim if role is :towing { result <= min(@pacing.speed, bunch.riders[index].speed + 30) }

  wanted = @speed_in_role(index, bunch)
  meeting = @meeting_for_a_push(index, wanted, bunch)
  gentle = @pulling_away_gently(index, meeting, bunch)
  merging = @making_room(index, gentle, wanted, bunch)
  clear = @riding_on_for_leader(index, merging, bunch)
  @stopping(index, clear, bunch)
}

// A rider closes on her partner no faster than a follower closes a gap.
fn Plan.meeting_for_a_push(self, index: Size, wanted: Size, bunch: Bunch) -> Size {
  escort = helping.push_for(index, @escorts) else return wanted
  fastest = if @line.leader() is some(leader) {
    bunch.riders[leader].speed + paceline.max_catch_up
  } else {
    @pacing.pace
  }

  escort.meeting_speed(index, wanted, @lane_for(index), @line, bunch).clamp(0, max(fastest, wanted))
}

fn Plan.pulling_away_gently(self, index: Size, wanted: Size, bunch: Bunch) -> Size {
  if bunch.roles[index] is :chasing_horse { wanted } else { min(wanted, @pacing.top_speed) }
}

// The floor is never above `in_role`, the speed that her role calls for.
fn Plan.making_room(self, index: Size, wanted: Size, in_role: Size, bunch: Bunch) -> Size {
  passing.merging_speed(index, wanted, min(in_role, @slowest(index, bunch)), @ways, bunch)
}

// A rider eases off no further than this to make room, or to get some.
fn Plan.slowest(self, index: Size, bunch: Bunch) -> Size {
  rolling = @pacing.speed * rolling_percent / 100
  match bunch.roles[index] {
    :leading(_) | :towing => if @is_going_round { rolling } else { @pacing.unhindered_speed() }
    :following => {
      wheel = @rider_at(@line.place_of(index) - 1, bunch)
      paceline.slowest_following(@leader(bunch).speed, wheel.speed)
    }
    :going_back(_) if @line.order.is_empty() => @pacing.speed
    :drifting_back | :chasing_horse | :sitting_up(_) | :going_back(_) => rolling
  }
}

// A rider who has left the line, and is ahead of its leader in her lane, keeps out of her way.
fn Plan.riding_on_for_leader(self, index: Size, wanted: Size, bunch: Bunch) -> Size {
  is_in_the_way =
    not bunch.roles[index].is_in_line() and passing.is_in_leaders_way(index, @line, bunch.spots)
  if not is_in_the_way or @leader(bunch).is_spent { return wanted }
  max(wanted, paceline.gathering_speed(@leader(bunch).speed, @pacing.unhindered_speed()))
}

// A group's speed only brings its leader to the stop, and there may be riders ahead of her.
fn Plan.stopping(self, index: Size, wanted: Size, bunch: Bunch) -> Size {
  min(wanted, max(@pacing.stop - bunch.spots[index].along, 0))
}

fn Plan.rider_at(self, place: Size, bunch: Bunch) -> Rider { bunch.riders[@line.order[place]] }

fn Plan.leader(self, bunch: Bunch) -> Rider { @rider_at(0, bunch) }

fn Plan.speed_in_role(self, index: Size, bunch: Bunch) -> Size {
  Pacing { pace, speed, .. } = @pacing
  match bunch.roles[index] {
    :leading(seconds) if seconds < lull_seconds =>
      @leading_speed(index, speed * lull_percent / 100, bunch)
    :leading(_) | :towing => @leading_speed(index, speed, bunch)
    :following => @following_speed(@line.place_of(index), bunch)
    :drifting_back => @drifting_speed(index, bunch)
    :chasing_horse => chasing.speed(pace, passing.is_passing(index, @line.leader(), bunch))
    :sitting_up(_) => min(chasing.sitting_up_speed(pace), speed)
    :going_back(friend) => @going_back_speed(index, bunch.riders[friend], bunch)
  }
}

fn Plan.leading_speed(self, index: Size, wanted: Size, bunch: Bunch) -> Size {
  minding = helping.minding_friend(0, wanted, @escorts, @line, bunch.spots)
  paceline.gathering_speed(bunch.riders[index].speed, minding)
}

fn Plan.following_speed(self, place: Size, bunch: Bunch) -> Size {
  (leader_speed, wheel_speed) = (@leader(bunch).speed, @rider_at(place - 1, bunch).speed)
  wanted = paceline.following_speed(leader_speed, wheel_speed, @line.slack(place, bunch.spots))
  max(
    helping.minding_friend(place, wanted, @escorts, @line, bunch.spots),
    min(wanted, paceline.slowest_following(leader_speed, wheel_speed)),
  )
}

// She leaves a line as any rider does, and only eases off further once she's out of its way.
fn Plan.going_back_speed(self, index: Size, friend: Rider, bunch: Bunch) -> Size {
  eased = waiting.soft_pedal(friend.speed)
  if @line.order.is_empty() { return min(eased, @pacing.speed) }

  drifting = @drifting_speed(index, bunch)
  is_out_of_the_way = bunch.spots[index].lane == paceline.return_lane(@line.felt)
  if is_out_of_the_way { min(eased, drifting) } else { drifting }
}

fn Plan.drifting_speed(self, index: Size, bunch: Bunch) -> Size {
  wanted = if bunch.spots[index].lane == @lane_for(index) {
    @returning_speed(index, bunch)
  } else {
    @crossing_speed(index, bunch)
  }

  paceline.gathering_speed(@leader(bunch).speed, wanted)
}

fn Plan.returning_speed(self, index: Size, bunch: Bunch) -> Size {
  // A leader who is shut in behind her needs the speed to get clear of those alongside.
  if passing.is_in_leaders_way(index, @line, bunch.spots) { return @pacing.speed }
  letting_by(@leader(bunch), @pacing.speed)
}

// If she has no right of way, somebody alongside blocks her, and none of the line is behind her,
// she lets that rider by.
fn Plan.crossing_speed(self, index: Size, bunch: Bunch) -> Size {
  Bunch { spots, riders, .. } = bunch
  (here, leader) = (spots[index], @line.order[0])

  // A leader who is gathering speed is short of the group's, and keeping level with her line would
  // leave this rider boxed in. But one who is still behind may only be slow because of this rider.
  line_speed = if spots[leader].along > here.along { riders[leader].speed } else { @pacing.speed }
  steady = line_speed * crossing_percent / 100
  if @way_of(index) is not none { return steady }

  next_lane = passing.next_lane(here, paceline.return_lane(@line.felt))
  if @is_under_orders and passing.blocks(spots[leader], here, next_lane) {
    return letting_by(riders[leader], steady)
  }

  if @line.order.any(other => spots[other].lane == here.lane and spots[other].along < here.along) {
    return steady
  }

  blocker = spots.find_where(spot => passing.blocks(spot, here, next_lane)) else return steady
  letting_by(riders[blocker], steady)
}

fn letting_by(other: Rider, usual: Size) -> Size {
  (other.speed - drift_speed).clamp(usual * letting_by_percent / 100, usual)
}
