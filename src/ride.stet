// One Sunday's ride, a second at a time.
import ./air
import ./chasing
import ./club { Member }
import ./course
import ./effort
import ./groups { Group }
import ./habits { Habits }
import ./helping { Escort }
import ./horse { Horse, Pasture }
import ./orders { Orders, Pair }
import ./outcome { Outcome }
import ./plan { Pacing, Plan, group_pace }
import ./pulling_away { PullingAway, Restraint }
import ./pushing
import ./rain
import ./rider { Push, Rider }
import ./road { Road, Spot }
import ./tactics { Bunch, Role }
import ./turns
import ./waiting
import ./weather { Weather }

pub type Ride {
  pub readonly weather: Weather,
  pub readonly rain_at: Int,
  pub readonly seconds: Size = 0,
  pub readonly road: Road,
  pub readonly horses: List<Horse>,
  pulling_away: PullingAway = PullingAway.new(),
  // The rest have an item for each member.
  pub readonly riders: List<Rider>,
  pub readonly roles: List<Role>,
  pub readonly home_at: List<Size?>,
  // She has been too tired to push, on the hill that she's on.
  worn_out: List<Bool>,
}
  // Nobody ever leaves the road, even when she's home.
  claim @road.spots.size == club.size and @riders.size == club.size and @roles.size == club.size
  claim @worn_out.size == club.size

  // Riders and horses keep the order of their tables, so an index always means the same one.
  claim every index, her in @riders { Int(her.member) == index }
  claim @horses.size == Pasture.all.size
  claim every index, racer in @horses { Int(racer.pasture) == index }

  // Nobody counts as home while she's short of the line.
  claim @home_at.size == club.size and every index in 0..club.size {
    @home_at[index] is none or @road.spots[index].along >= course.length
  }

  // Nobody rides on past the cafe.
  claim every spot in @road.spots { spot.along <= course.length + 50 * course.meter }

pub fn Ride.new(today: Weather) -> Ride {
  claim result.seconds == 0 and every time in result.home_at { time is none }

  Ride {
    weather: today,
    rain_at: rain.starts_at(today),
    road: Road.new(club.size),
    horses: Pasture.all.map(pasture => Horse.new(pasture)),
    riders: Member.all.map(member => Rider.new(member)),
    roles: List.filled(club.size, Role.following),
    home_at: List.filled(club.size, none),
    worn_out: List.filled(club.size, false),
  }
}

pub fn Ride.groups(self) -> List<Group> {
  // Each of the twelve belongs to exactly one group.
  claim every index in 0..12 { result.flat_map(group => group).count_of(index) == 1 }

  // So what's proved of where groups divide is about the riders' real places.
  claim result == groups.split(@road.spots)

  groups.split(@road.spots)
}

pub fn Ride.group_of(self, index: Size) -> Group {
  on_road = @groups()
  on_road[groups.place_of(on_road, index)]
}

pub fn Ride.first_rider(self) -> Size {
  @road.spots.find_max_by(spot => spot.along) else panic("the road is never empty")
}

pub fn Ride.last_rider(self) -> Size {
  @road.spots.find_min_by(spot => spot.along) else panic("the road is never empty")
}

pub fn Ride.speed_of(self, group: Group) -> Size {
  group.sum(index => @riders[index].speed) / group.size
}

// Whether a rider's group is holding back from its pace.
pub fn Ride.is_waiting(self, index: Size, agreed: Habits) -> Bool {
  @plan(@group_of(index), agreed).is_waiting()
}

// Whether a rider had too little left to hold the pace in the second since `before`. A friend whose
// helper holds back for her is never spent, but she's no less empty.
pub fn Ride.was_empty(self, index: Size, before: Ride, given: Orders) -> Bool {
  her = @riders[index]
  if her.is_spent { return true }

  pair = given.pairs.first_where(each => each.friend == index) else return false
  is_at_her_limit = her.percent_left() == 0 and her.reserve <= before.riders[index].reserve
  is_at_her_limit and @groups().any(group => group.has(index) and group.has(pair.helper))
}

pub fn Ride.is_over(self) -> Bool { @home_at.all(time => time is not none) }

pub fn Ride.is_raining(self) -> Bool { @seconds > @rain_at }

pub fn Ride.outcome(self) -> Outcome? {
  claim (result is not none) == @is_over()
  claim if result is some(judged) { judged.is_won() == outcome.is_a_win(@home_at, @rain_at) }

  outcome.judge(@home_at, @rain_at)
}

// Riders change lanes before they pedal, so this is where one meets the air.
spec fn setting_off(before: Ride, after: Ride, index: Int) -> Spot {
  Spot { along: before.road.spots[index].along, lane: after.road.spots[index].lane }
}

spec fn air_felt(today: Ride, index: Int) -> air.Wind {
  today.weather.conditions_at(today.road.spots[index].along).wind.felt_at(today.riders[index].speed)
}

// Any shelter that she had came from somebody upwind, in the air that she felt on her own road.
spec fn is_fairly_sheltered(before: Ride, after: Ride, index: Int) -> Bool {
  (here, felt) = (setting_off(before, after, index), air_felt(before, index))
  after.riders[index].shelter == 0
    or any other in 0..club.size { air.is_upwind(setting_off(before, after, other), here, felt) }
}

// She paid for the ground that she covered, at the slope and in the wind where she set off.
spec fn pays_her_way(before: Ride, after: Ride, index: Int) -> Bool {
  (was, her) = (before.riders[index], after.riders[index])
  along = before.road.spots[index].along
  after.road.spots[index].along == along + her.speed
    and her.has_paid(was, before.weather.conditions_at(along), after.road.is_at_a_wheel(index))
}

// Whether the two set off side by side on a hill, the friend with under half her reserve, and the
// helper with at least a quarter of hers, as she has had all the way up.
spec fn is_a_push(before: Ride, after: Ride, pair: Pair) -> Bool {
  (helper, friend) = (before.riders[pair.helper], before.riders[pair.friend])
  (one, other) = (setting_off(before, after, pair.helper), setting_off(before, after, pair.friend))
  (one.lane - other.lane).abs() == 1
    and (one.along - other.along).abs() < 200
    and course.leg_at(one.along).is_hill()
    and course.leg_at(other.along).is_hill()
    and 2 * friend.reserve < friend.member.full_reserve
    and 4 * helper.reserve >= helper.member.full_reserve
    and not before.worn_out[pair.helper]
    and helper.has_a_push_to_give(before.weather.conditions_at(one.along))
}

// A push takes over what would have come out of the friend's reserve, up to 50 watts, and her
// helper gives just that.
spec fn is_fairly_pushed(before: Ride, after: Ride, pair: Pair) -> Bool {
  if max(pair.helper, pair.friend) >= club.size { return false }

  (helper, friend) = (after.riders[pair.helper], after.riders[pair.friend])
  most = if is_a_push(before, after, pair) { 50 } else { 0 }
  friend.received == (friend.power - friend.member.cruise_watts).clamp(0, most)
    and helper.gave == friend.received
}

// Nobody is pushed but a friend, and nobody pays for a push but a helper.
spec fn keeps_to_pairs(today: Ride, given: Orders, index: Int) -> Bool {
  (today.riders[index].received == 0 or any pair in given.pairs { pair.friend == index })
    and (today.riders[index].gave == 0 or any pair in given.pairs { pair.helper == index })
}

// Being under a quarter of her reserve on a hill is remembered until she's off it.
spec fn remembers_tiring(before: Ride, after: Ride, index: Int) -> Bool {
  her = after.riders[index]
  after.worn_out[index]
    == (course.leg_at(after.road.spots[index].along).is_hill()
      and (before.worn_out[index] or 4 * her.reserve < her.member.full_reserve))
}

// Her time is the first second that she ends on or past the line, and it never changes.
spec fn is_fairly_timed(before: Ride, after: Ride, index: Int) -> Bool {
  has_arrived = before.home_at[index] is none and after.road.spots[index].along >= course.length
  if has_arrived {
    after.home_at[index] == after.seconds
  } else {
    after.home_at[index] == before.home_at[index]
  }
}

pub fn Ride.step(edit self, agreed: Habits) {
  claim every index in 0..club.size { is_fairly_sheltered(old self, self, index) }
  claim every index in 0..club.size { pays_her_way(old self, self, index) }
  claim every index in 0..club.size { is_fairly_timed(old self, self, index) }
  claim @seconds == old @seconds + 1 and @weather == old @weather and @rain_at == old @rain_at

  // A push makes no strength.
  claim every pair in agreed.orders.pairs { is_fairly_pushed(old self, self, pair) }
  claim every index in 0..club.size { keeps_to_pairs(self, agreed.orders, index) }
  claim every index in 0..club.size { remembers_tiring(old self, self, index) }

  // Nobody rides through anybody, sideways or from behind.
  claim road.keep_their_sides((old self).road.spots, @road.spots)
  claim road.keep_their_order((old self).road.spots, @road.spots)

  on_road = @groups()
  for group in on_road { @choose_roles(group, agreed) }
  plans = on_road.map(group => @plan(group, agreed))
  had = @riders

  // Riders move from first to last, so that each can react to the one in front.
  @steer_all(on_road, plans)
  @pedal_and_push(on_road, plans, agreed.orders)
  @note_tiring()
  ridden = Bunch { roles: @roles, spots: @road.spots, riders: @riders }
  @pulling_away.charge(had, agreed, @weather, ridden)
  @pulling_away.note(plans.any(plan => plan.is_waiting()))

  front = @road.spots[@first_rider()].along
  for edit each in @horses { each.race(front) }
  @seconds += 1
  @time_arrivals()
}

fn Ride.bunch(self) -> Bunch { Bunch { roles: @roles, spots: @road.spots, riders: @riders } }

fn Ride.choose_roles(edit self, group: Group, agreed: Habits) {
  has_line = group.any(index => @roles[index].is_in_line())
  for index in group {
    is_helper = agreed.orders.friend_of(index) is not none
    is_tempted = not is_helper and @horses.any(each => each.tempts(@road.spots[index].along))
    role = chasing.consider_horse(@roles[index], @riders[index], is_tempted, has_line)
    @roles[index] = helping.consider_friend(role, @dropped_friend(index, group, agreed.orders))
  }

  is_behind = @has_line_beyond(@road.spots[group[0]].along)
  turns.rotate(edit @roles, group, @road.spots, @riders, agreed, is_behind)
  for pair in agreed.orders.pairs {
    if pushing.is_due(pair, group, @worn_out, @bunch()) {
      helping.drop_back_to_push(edit @roles, pair, @road.spots)
    }
  }
}

// Returns a helper's friend, if she's in a group behind. There's no going back from the finish.
fn Ride.dropped_friend(self, helper: Size, group: Group, given: Orders) -> Size? {
  friend = try given.friend_of(helper)
  is_behind = not group.has(friend) and @road.spots[friend].along < @road.spots[helper].along
  if is_behind and @home_at[helper] is none { friend } else { none }
}

fn Ride.plan(self, group: Group, agreed: Habits) -> Plan {
  leader = group.first_where(index => @roles[index].is_in_line()) else group[0]
  front = @road.spots[leader].along
  open_road = @weather.conditions_at(front)
  agreed_speed = habits.speed_for(agreed.pace, open_road)
  usual = group_pace(agreed_speed, @riders[leader], @has_line_beyond(front))
  Restraint { pace, top_speed } =
    @pulling_away.restrain(usual, group, front, agreed, @weather, @bunch())

  last = @last_rider()
  straggler_speed: Size? = if group.has(last) { none } else { @riders[last].speed }
  speed = waiting.group_speed(pace, front, straggler_speed, agreed.waiting)
  stop = waiting.next_stop(front, group.has(last), agreed.waiting)
  pacing = Pacing { pace, speed, top_speed, stop }
  Plan.new(group, pacing, open_road.wind, @escorts(group, agreed.orders), agreed.orders, @bunch())
}

// A pair that's sitting up doesn't ride as one, but it still gets together for a push.
fn Ride.escorts(self, group: Group, given: Orders) -> List<Escort> {
  together = helping.together(given, group, @roles, @riders)
  given.pairs.filter_map(pair => {
    is_push_due = pushing.is_due(pair, group, @worn_out, @bunch())
    if not (together.has(pair) or is_push_due) { return none }

    open_road = @weather.conditions_at(@road.spots[pair.friend].along)
    limit = helping.speed_limit(@riders[pair.friend], @joules_offered(pair), open_road)
    Escort { pair, limit, is_push_due }
  })
}

fn Ride.joules_offered(self, pair: Pair) -> Push {
  claim result == if is_a_push(self, self, pair) { 50 } else { 0 }

  pushing.joules_offered(pair, @worn_out, @weather, @bunch())
}

// Those who have gone after a horse don't count, since they'll come back by themselves.
fn Ride.has_line_beyond(self, along: Int) -> Bool {
  for index, spot in @road.spots {
    if spot.along > along and @roles[index].is_in_line() { return true }
  }

  false
}

fn Ride.steer_all(edit self, on_road: [Group], plans: [Plan]) {
  spec start = (old self).road.spots
  claim every index in 0..club.size { @road.spots[index].along == start[index].along }
  claim road.keep_their_sides(start, @road.spots)

  for place, group in on_road {
    for index in group {
      invariant road.keep_their_sides(start, @road.spots)

      @steer(index, plans[place])
    }
  }
}

fn Ride.steer(edit self, index: Size, plan: Plan) {
  lane = @road.spots[index].lane
  @road.steer(index, lane + (plan.lane_for(index) - lane).sign())
}

fn Ride.pedal_and_push(edit self, on_road: [Group], plans: [Plan], given: Orders) {
  spec start = (old self).road.spots
  claim every index in 0..club.size { @road.spots[index].lane == start[index].lane }
  claim every index in 0..club.size { is_fairly_sheltered(old self, self, index) }
  claim every index in 0..club.size { pays_her_way(old self, self, index) }
  claim road.keep_their_order(start, @road.spots)
  claim every pair in given.pairs { is_fairly_pushed(old self, self, pair) }
  claim every index in 0..club.size { keeps_to_pairs(self, given, index) }

  offers = @offers(given)
  had = @riders
  @pedal_all(on_road, plans, offers)
  spec pedaled = self
  @pay_for_pushes(given, had)
  prove every index in 0..club.size { pays_her_way(old self, self, index) } by {
    rider.a_push_is_paid_for(
      @riders[index],
      pedaled.riders[index],
      had[index],
      (old self).weather.conditions_at(start[index].along),
      @road.is_at_a_wheel(index),
    )
  }
}

// Returns the most that a helper takes over from each rider.
fn Ride.offers(self, given: Orders) -> List<Push> {
  claim result.size == club.size
  claim every pair in given.pairs {
    result[pair.friend] == if is_a_push(self, self, pair) { 50 } else { 0 }
  }

  claim every index in 0..club.size {
    result[index] == 0 or any pair in given.pairs { pair.friend == index }
  }

  var offers: List<Push> = List.filled(club.size, 0)
  for pair in given.pairs { offers[pair.friend] = @joules_offered(pair) }
  offers
}

fn Ride.pay_for_pushes(edit self, given: Orders, had: [Rider]) {
  proved require had.size == club.size and every index, was in had { Int(was.member) == index }
  proved require every pair in given.pairs {
    @riders[pair.helper].power - @riders[pair.helper].received + @riders[pair.friend].received
      <= had[pair.helper].member.cruise_watts + had[pair.helper].reserve
  }

  claim every pair in given.pairs { @riders[pair.helper].gave == @riders[pair.friend].received }
  claim every index in 0..club.size {
    @riders[index] == (old self).riders[index] or any pair in given.pairs { pair.helper == index }
  }

  claim every index in 0..club.size {
    @riders[index].has_only_paid_for_a_push((old self).riders[index], had[index])
  }

  for at, pair in given.pairs {
    invariant every seen in given.pairs[..at] {
      @riders[seen.helper].gave == (old self).riders[seen.friend].received
    }

    @riders[pair.helper].pay_for_push(had[pair.helper], @riders[pair.friend].received)
  }
}

fn Ride.note_tiring(edit self) {
  claim every index in 0..club.size { remembers_tiring(old self, self, index) }

  for index, her in @riders {
    @worn_out[index] = pushing.is_worn_out(her, @road.spots[index], @worn_out[index])
  }
}

// She took as much of the offer as she needed, has given nothing yet, and rode no harder than she
// can.
spec fn takes_her_push(before: Ride, after: Ride, index: Int, offer: Int) -> Bool {
  her = after.riders[index]
  open_road = before.weather.conditions_at(before.road.spots[index].along)
  her.received == (her.power - her.member.cruise_watts).clamp(0, offer)
    and her.gave == 0
    and if before.riders[index].most_power(open_road) returns most { her.power <= most }
}

fn Ride.pedal_all(edit self, on_road: [Group], plans: [Plan], offers: [Push]) {
  proved require offers.size == club.size
  spec start = (old self).road.spots
  claim every index in 0..club.size { @road.spots[index].lane == start[index].lane }
  claim every index in 0..club.size { is_fairly_sheltered(old self, self, index) }
  claim every index in 0..club.size { pays_her_way(old self, self, index) }
  claim road.keep_their_order(start, @road.spots)
  claim every index in 0..club.size { takes_her_push(old self, self, index, offers[index]) }

  // Shelter is worked out from where everybody set off, though some have moved by then.
  claim every index in 0..club.size {
    @riders[index].shelter == air.shelter(start, start[index], air_felt(old self, index))
  }

  spots = @road.spots
  order = groups.road_order(spots)
  for at, index in order {
    invariant every other in 0..club.size {
      if order[..at].has(other) {
        @riders[other].shelter == air.shelter(spots, spots[other], air_felt(old self, other))
      }
    }

    invariant every other in 0..club.size { @road.spots[other].lane == spots[other].lane }
    invariant every other in 0..club.size {
      if not order[..at].has(other) {
        @road.spots[other] == spots[other] and @riders[other] == (old self).riders[other]
      }
    }

    invariant every other in 0..club.size {
      if order[..at].has(other) { pays_her_way(old self, self, other) }
    }

    invariant every other in 0..club.size {
      if order[..at].has(other) { takes_her_push(old self, self, other, offers[other]) }
    }

    place = groups.place_of(on_road, index)
    prove not order[..at].has(index)
    prove every other in order[..at] { spots[other].along >= spots[index].along }
    spec earlier = self
    @pedal(index, plans[place], spots, offers[index])
    prove pays_her_way(old self, self, index)

    // A wheel that held somebody up is ahead of her, so it has had its move, and stays where it is.
    prove every other in 0..club.size {
      if order[..at].has(other) {
        earlier.road.is_at_a_wheel(other) == @road.is_at_a_wheel(other)
      }
    }

    prove every other in 0..club.size {
      if order[..at].has(other) { pays_her_way(old self, self, other) }
    }
  }
}

fn Ride.pedal(edit self, index: Size, plan: Plan, spots: [Spot], offer: Push) {
  proved require index < club.size and spots.get(index) == @road.spots[index]
  claim @riders[index].shelter == air.shelter(spots, spots[index], air_felt(old self, index))
  claim road.keep_their_order((old self).road.spots, @road.spots)
  claim pays_her_way(old self, self, index)
  claim takes_her_push(old self, self, index, offer)
  claim @road.spots[index].lane == (old self).road.spots[index].lane
  claim every other in 0..club.size {
    other == index
      or (@road.spots[other] == (old self).road.spots[other]
        and @riders[other] == (old self).riders[other])
  }

  wanted = plan.speed_for(index, Bunch { roles: @roles, spots, riders: @riders })
  @riders[index].pedal(edit @road, spots, @weather.conditions_at(spots[index].along), wanted, offer)
  prove Int(@riders[index].member) == index
}

fn Ride.time_arrivals(edit self) {
  claim every index in 0..club.size { is_fairly_timed(old self, self, index) }

  for index, spot in @road.spots {
    if @home_at[index] is none and spot.along >= course.length { @home_at[index] = @seconds }
  }
}
