// What the riders of one group try to do. These are only wishes: the road and each rider's legs
// decide what happens, so nothing here can break their rules.
import ./air { Wind }
import ./chasing
import ./club { Member }
import ./groups { Group }
import ./habits { Turn }
import ./helping { Escort }
import ./orders { Orders, Pair }
import ./paceline
import ./passing { Way }
import ./rider { Rider }
import ./road { Lane, Spot }
import ./waiting { Stop }

// A rider is fresher than another if she has this many more percentage points left.
const fresher_margin = 10

// A new leader takes a moment to find the pace, which is the price of short turns.
const lull_seconds = 6
const lull_percent = 90

// Others shouldn't slow a leader to less than this percentage of her group's speed.
const unhindered_percent = 60

// How much slower than the leader a rider goes on her way to the back.
const drift_speed = 110

// A group that's behind rides at this percentage of the pace, while its leader has `pursues_with`
// percent of her reserve.
const pursuit_percent = 108
const pursues_with = 50

// `seconds` is how long she had held the role before this second.
pub type Role =
  | following
  | leading(seconds: Size)
  | drifting_back
  | chasing_horse
  | sitting_up(seconds: Size)
  | going_back(friend: Size)
  | towing

pub fn Role.is_in_line(self) -> Bool { self is :following | :leading(_) | :towing }

// Whether she's neither in the line nor on her way back to it.
pub fn Role.is_away(self) -> Bool { self is :chasing_horse | :sitting_up(_) | :going_back(_) }

pub fn Role.rejoin(edit self) {
  if self is :drifting_back { self = :following }
}

pub fn is_fresher(her: Rider, than: Rider) -> Bool {
  her.percent_left() >= than.percent_left() + fresher_margin
}

// Whether orders change who leads in a group, which they don't if all are simply excused. If so,
// many can swing off at once, and they have to take more care of a leader who is behind them.
pub fn is_under_orders(group: [Size], given: Orders) -> Bool {
  group.any(
    index => given.is_paired(index) or given.is_excused(index) != given.is_excused(group[0])
  )
}

pub fn line_of(group: [Size], roles: [Role]) -> List<Size> {
  group.filter(index => roles[index].is_in_line())
}

// A group that has been left behind presses on, as long as its leader is fit to take a turn.
pub fn group_pace(agreed_speed: Size, leader: Rider, is_behind: Bool) -> Size {
  is_pursuing = is_behind and leader.percent_left() >= pursues_with
  if is_pursuing { agreed_speed * pursuit_percent / 100 } else { agreed_speed }
}

// How one group is riding this second.
pub type Plan {
  // The leader, and then those who follow her.
  line: List<Size>,
  formation: List<Spot>,
  // `speed` is less than `pace` while the group is waiting.
  pace: Size,
  speed: Size,
  // Only a chaser goes faster than this, even to close a gap.
  top_speed: Size,
  stop: Stop,
  felt: Wind,
  escorts: List<Escort>,
  is_under_orders: Bool,
  // The lane in which the leader is to pass a rider who can't get out of her way.
  way_round: Lane? = none,
  ways: List<Way> = [],
}

pub fn Plan.new(
  group: Group,
  roles: [Role],
  spots: [Spot],
  riders: [Rider],
  pace: Size,
  speed: Size,
  top_speed: Size,
  stop: Stop,
  wind: Wind,
  escorts: [Escort],
  given: Orders,
) -> Plan {
  line = line_of(group, roles)
  felt = wind.felt_at(pace)
  helpers = escorts.filter_map(each => each.place_in(line))
  pushers = escorts.filter(each => each.wants_to_push).filter_map(each => each.place_in(line))
  spare_lanes = lanes_to_spare(group, roles, spots, escorts)
  var plan = Plan {
    line,
    formation: paceline.formation(line.size, felt, helpers, pushers, spare_lanes),
    pace,
    speed,
    top_speed,
    stop,
    felt,
    escorts,
    is_under_orders: is_under_orders(group, given),
  }

  plan.way_round = plan.find_way_round(group, spots, riders)
  plan.ways = group.filter_map(index => plan.way_for(index, group, roles, spots))
  plan
}

// A fan and a rider who is swinging off would fill the road. So a line leaves a lane for chasers,
// and two for a pair that's out of it when a push is due.
fn lanes_to_spare(group: Group, roles: [Role], spots: [Spot], escorts: [Escort]) -> Size {
  for each in escorts {
    is_in_line = roles[each.pair.helper].is_in_line() and roles[each.pair.friend].is_in_line()
    if each.wants_to_push and not is_in_line { return 2 }
  }

  leader = group.first_where(index => roles[index].is_in_line()) else return 0
  is_being_passed = group.any(
    index => roles[index] is :chasing_horse and passing.has_yet_to_pass(spots[index], spots[leader])
  )
  if is_being_passed { 1 } else { 0 }
}

pub fn Plan.is_waiting(self) -> Bool { @speed < @pace }

fn Plan.place_of(self, index: Size) -> Size {
  @line.find(index) else panic("she's in her group's line")
}

pub fn Plan.lane_for(self, index: Size) -> Lane { @way_of(index)?.lane else @usual_lane(index) }

fn Plan.usual_lane(self, index: Size) -> Lane {
  place = @line.find(index) else return paceline.return_lane(@felt)
  @formation[place].lane
}

fn Plan.way_of(self, index: Size) -> Way? { @ways.first_where(way => way.rider == index) }

// Most riders have no right of way, and just wait for a gap. But that can keep a pair apart, so
// while a push is due they all have one.
fn Plan.way_for(self, index: Size, group: Group, roles: [Role], spots: [Spot]) -> Way? {
  role = roles[index]
  lane = if role is :chasing_horse {
    @chasing_lane(spots[index], group, roles, spots)
  } else if @line.first() == index and @way_round is some(clear) {
    clear
  } else if not role.is_in_line() and @push_for(index) is some(escort) {
    @pushing_lane(index, escort.pair, spots)
  } else if @escorts.any(each => each.wants_to_push) {
    @usual_lane(index)
  } else {
    return none
  }

  Way { rider: index, lane, overtakes: role is :chasing_horse | :leading(_) | :towing }
}

// Returns a rider's pair, if it's due a push.
fn Plan.push_for(self, index: Size) -> Escort? {
  @escorts.first_where(each => each.wants_to_push and each.pair.has(index))
}

// The friend has the more sheltered of the two spare lanes, unless the pair would have to cross.
fn Plan.pushing_lane(self, index: Size, pair: Pair, spots: [Spot]) -> Lane {
  edge = paceline.spare_lane(@felt, 0)
  is_swapped = not @line.any(other => pair.has(other))
    and (spots[pair.helper].lane - edge).abs() < (spots[pair.friend].lane - edge).abs()
  outside = if is_swapped { pair.helper } else { pair.friend }
  if index == outside { edge } else { paceline.spare_lane(@felt, 1) }
}

// Those who are ahead of their leader ride on until she's clear, but one with nothing left can't.
fn Plan.find_way_round(self, group: Group, spots: [Spot], riders: [Rider]) -> Lane? {
  here = spots[try @line.first()]
  blocked = group
    .filter(
      other => passing.is_just_ahead(spots[other], here) and riders[other].percent_left() == 0
    )
    .filter(other => riders[other].speed < @unhindered_speed())
    .map(other => spots[other].lane)
  if not blocked.has(here.lane) and not blocked.has(passing.next_lane(here, @formation[0].lane)) {
    return none
  }

  passing.clearest_lane(here, blocked + [paceline.return_lane(@felt)], spots)
}

fn Plan.unhindered_speed(self) -> Size { @speed * unhindered_percent / 100 }

fn Plan.is_in_leaders_way(self, here: Spot, spots: [Spot]) -> Bool {
  leader = @line.first() else return false
  spots[leader].lane == here.lane and spots[leader].along < here.along
}

// She avoids the lanes that the others are making for, and any that a slower rider has yet to
// leave.
fn Plan.chasing_lane(self, here: Spot, group: Group, roles: [Role], spots: [Spot]) -> Lane {
  to_pass = group.filter(
    other => roles[other] is not :chasing_horse and passing.has_yet_to_pass(here, spots[other])
  )
  slowed = to_pass.filter(other => not roles[other].is_in_line()).map(other => spots[other].lane)
  passing.clearest_lane(here, to_pass.map(other => @usual_lane(other)) + slowed, spots)
}

// The speed of whoever has this place in the line, or 0 if nobody does.
spec fn Plan.speed_at(self, place: Int, riders: [Rider]) -> Int {
  index = @line.get(place) else return 0
  riders.get(index)?.speed else 0
}

// A group's speed only brings its leader to the stop, and there may be riders ahead of her.
pub fn Plan.speed_for(self, index: Size, role: Role, spots: [Spot], riders: [Rider]) -> Size {
  spec reaches_stop = spots[index].along + result >= @stop
  spec leader_speed = @speed_at(0, riders)
  spec wheel_speed = @speed_at((@line.find(index) else 0) - 1, riders)

  // Only a horse makes anybody go over 8 km/h faster than her leader.
  claim if role is :following | :drifting_back { (result - leader_speed) * 36 <= 8000 }

  // A follower keeps rolling while her wheel does. Braking doesn't add up down the line: she goes
  // under half her leader's speed only as far as her wheel has.
  claim if role is :following and not reaches_stop {
    (result > 0 or wheel_speed == 0) and result >= min(wheel_speed, leader_speed / 2)
  }

  // A rider on her way to the back keeps rolling while her group does.
  claim if role is :drifting_back and not reaches_stop { result >= min(@speed, leader_speed) / 5 }

  // So does a helper who is going back, however slow her friend is, and she doesn't outrun a
  // leader.
  claim if role is :going_back(_) and not reaches_stop {
    result >= min(if @line.is_empty() { @speed } else { min(@speed, leader_speed) / 5 }, 110)
  }

  claim if role is :going_back(_) and not @line.is_empty() { (result - leader_speed) * 36 <= 8000 }

  // Nobody who has left the line, and is ahead of its leader in her lane, holds her under half her
  // group's speed, unless she can gain her full 0.3 m/s or is spent.
  claim if @line.first() is some(leader) and not role.is_in_line() and not reaches_stop {
    if spots.get(leader) is some(there)
        and there.lane == spots[index].lane
        and there.along < spots[index].along {
      result >= min(@speed / 2, leader_speed + 30) or riders.get(leader)?.is_spent == true
    }
  }

  // A tow is no faster than its group's speed, and gathers that as gently as any leader.
  claim if role is :towing { result <= min(@speed, riders[index].speed + 30) }

  wanted = @speed_in_role(index, role, spots, riders)
  paired = @meeting_speed(index, role, wanted, spots, riders)
  gentle = if role is :chasing_horse { paired } else { min(paired, @top_speed) }
  slowest = min(wanted, @slowest(index, role, riders))
  var speed = passing.merging_speed(index, gentle, slowest, @ways, spots, riders)
  if not role.is_in_line()
      and @is_in_leaders_way(spots[index], spots)
      and not riders[@line[0]].is_spent {
    speed = max(speed, paceline.gathering_speed(riders[@line[0]].speed, @unhindered_speed()))
  }

  min(speed, max(@stop - spots[index].along, 0))
}

// A rider eases off no further than this to make room, or to get some.
fn Plan.slowest(self, index: Size, role: Role, riders: [Rider]) -> Size {
  match role {
    :leading(_) | :towing => if @way_round is none { @unhindered_speed() } else { @speed / 5 }
    :following =>
      paceline.slowest_following(riders[@line[0]].speed, riders[@line[@place_of(index) - 1]].speed)
    :going_back(_) if @line.is_empty() => @speed
    :drifting_back | :chasing_horse | :sitting_up(_) | :going_back(_) => @speed / 5
  }
}

fn Plan.speed_in_role(self, index: Size, role: Role, spots: [Spot], riders: [Rider]) -> Size {
  match role {
    :leading(seconds) => {
      wanted = if seconds < lull_seconds { @speed * lull_percent / 100 } else { @speed }
      paceline.gathering_speed(riders[index].speed, @minding_friend(0, wanted, spots))
    }
    :towing => paceline.gathering_speed(riders[index].speed, @minding_friend(0, @speed, spots))
    :following => @following_speed(@place_of(index), spots, riders)
    :drifting_back => @drifting_speed(index, spots, riders)
    :chasing_horse => @chasing_speed(spots[index], spots)
    :sitting_up(_) => min(chasing.sitting_up_speed(@pace), @speed)
    :going_back(friend) => @going_back_speed(index, riders[friend], spots, riders)
  }
}

// Returns the speed that brings a rider alongside her partner for a push, and keeps her there. A
// leader keeps her speed, and her friend comes up to her.
fn Plan.meeting_speed(
  self,
  index: Size,
  role: Role,
  wanted: Size,
  spots: [Spot],
  riders: [Rider],
) -> Size {
  escort = @push_for(index) else return wanted
  speed = match role {
    :following => @meeting_in_line(index, escort, wanted, spots, riders)
    :drifting_back | :sitting_up(_) => @meeting_out_of_line(index, escort, wanted, spots, riders)
    :leading(_) | :towing | :chasing_horse | :going_back(_) => return wanted
  }

  fastest = if @line.first() is some(leader) {
    riders[leader].speed + paceline.max_catch_up
  } else {
    @pace
  }

  speed.clamp(0, max(fastest, wanted))
}

fn Plan.meeting_in_line(
  self,
  index: Size,
  escort: Escort,
  wanted: Size,
  spots: [Spot],
  riders: [Rider],
) -> Int {
  place = escort.place_in(@line) else return wanted
  closing = min(@slack(place + 1, spots) / 2, paceline.max_catch_up)
  if closing <= 0 { return wanted }

  helper = escort.pair.helper
  if index == helper { wanted - closing } else { max(wanted, riders[helper].speed + closing) }
}

fn Plan.meeting_out_of_line(
  self,
  index: Size,
  escort: Escort,
  wanted: Size,
  spots: [Spot],
  riders: [Rider],
) -> Int {
  partner = escort.pair.partner_of(index)
  (here, there) = (spots[index], spots[partner])
  gap = (here.along - there.along).abs()
  (is_level, closing) = (gap < road.bike_length, (gap - paceline.pushing_gap) / 2)

  // If they're neck and neck, the one who moves second keeps to the other's speed.
  if (here.along, partner) < (there.along, index) {
    matched = riders[partner].speed + closing
    return if is_level { matched } else { max(matched, wanted) }
  }

  if is_level { return min(wanted, escort.limit) }

  // She only waits where that doesn't hold up her partner, or the line.
  is_in_the_way = here.lane != @lane_for(index)
    or (@line + [partner]).any(
      other => spots[other].lane == here.lane
        and 0 < here.along - spots[other].along < 3 * road.bike_length
    )
  if is_in_the_way { wanted } else { min(riders[partner].speed - closing, wanted) }
}

fn Plan.chasing_speed(self, here: Spot, spots: [Spot]) -> Size {
  is_passing = @line.first() is some(leader) and passing.has_yet_to_pass(here, spots[leader])
  chasing.speed(@pace, is_passing)
}

// She leaves a line as any rider does, and only eases off further once she's out of its way.
fn Plan.going_back_speed(self, index: Size, friend: Rider, spots: [Spot], riders: [Rider]) -> Size {
  eased = waiting.soft_pedal(friend.speed)
  if @line.is_empty() { return min(eased, @speed) }

  drifting = @drifting_speed(index, spots, riders)
  if spots[index].lane == paceline.return_lane(@felt) { min(eased, drifting) } else { drifting }
}

fn Plan.drifting_speed(self, index: Size, spots: [Spot], riders: [Rider]) -> Size {
  wanted = if spots[index].lane == @lane_for(index) {
    @returning_speed(spots[index], spots, riders)
  } else {
    @crossing_speed(index, spots, riders)
  }

  paceline.gathering_speed(riders[@line[0]].speed, wanted)
}

fn Plan.returning_speed(self, here: Spot, spots: [Spot], riders: [Rider]) -> Size {
  // A leader who is shut in behind her needs the speed to get clear of those alongside.
  if @is_in_leaders_way(here, spots) { return @speed }

  // She keeps rolling even if the leader doesn't, since she may be what's holding the leader up.
  (riders[@line[0]].speed - drift_speed).clamp(@speed / 4, @speed)
}

// On her way across the road a rider hardly eases off, or she'd slow the whole line. If she has no
// right of way, somebody alongside blocks her, and none of the line is behind her, she lets that
// rider by.
fn Plan.crossing_speed(self, index: Size, spots: [Spot], riders: [Rider]) -> Size {
  // A leader who is gathering speed is short of the group's, and keeping level with her line would
  // leave this rider boxed in. But one who is still behind may only be slow because of this rider.
  (here, leader) = (spots[index], @line[0])
  line_speed = if spots[leader].along > here.along { riders[leader].speed } else { @speed }
  steady = line_speed * lull_percent / 100
  if @way_of(index) is not none { return steady }

  next_lane = passing.next_lane(here, paceline.return_lane(@felt))
  if @is_under_orders and passing.blocks(spots[leader], here, next_lane) {
    return letting_by(riders[leader], steady)
  }

  if @line.any(other => spots[other].lane == here.lane and spots[other].along < here.along) {
    return steady
  }

  blocker = spots.find_where(spot => passing.blocks(spot, here, next_lane)) else return steady
  letting_by(riders[blocker], steady)
}

fn letting_by(blocker: Rider, steady: Size) -> Size {
  (blocker.speed - drift_speed).clamp(steady / 4, steady)
}

fn Plan.following_speed(self, place: Size, spots: [Spot], riders: [Rider]) -> Size {
  (leader_speed, wheel_speed) = (riders[@line[0]].speed, riders[@line[place - 1]].speed)
  wanted = paceline.following_speed(leader_speed, wheel_speed, @slack(place, spots))
  max(
    @minding_friend(place, wanted, spots),
    min(wanted, paceline.slowest_following(leader_speed, wheel_speed)),
  )
}

// Returns as much of `wanted` as a rider in the line can take without leaving her friend behind.
fn Plan.minding_friend(self, place: Size, wanted: Size, spots: [Spot]) -> Size {
  escort = @escorts.first_where(each => each.place_in(@line) == place) else return wanted

  // Easing off is no use to a friend who is stuck behind somebody else.
  friend = spots[escort.pair.friend]
  is_blocked = spots.has(Spot { ..friend, along: friend.along + road.bike_length })
  min(
    wanted,
    paceline.speed_to_be_caught(
      escort.limit,
      if is_blocked { 0 } else { @slack(place + 1, spots) },
    ),
  )
}

// How far a follower is behind her place.
fn Plan.slack(self, place: Size, spots: [Spot]) -> Int {
  (here, wheel) = (spots[@line[place]], spots[@line[place - 1]])
  (target, wheel_target) = (@formation[place], @formation[place - 1])

  // She stays a whole bike back until both are in their lanes, since they may have to cross.
  is_formed = here.lane == target.lane and wheel.lane == wheel_target.lane
  gap = if is_formed { wheel_target.along - target.along } else { paceline.wheel_gap }
  wheel.along - gap - here.along
}
