// One Sunday's ride, a second at a time.
import ./club { Member }
import ./course
import ./groups { Group }
import ./habits { Habits }
import ./horse { Horse, Pasture }
import ./outcome { Outcome }
import ./rain
import ./rider { Rider }
import ./road { Road, Spot }
import ./tactics { Plan, Role }
import ./waiting
import ./weather { Weather }

pub type Ride {
  pub readonly weather: Weather,
  pub readonly rain_at: Int,
  pub readonly seconds: Size = 0,
  pub readonly road: Road,
  pub readonly horses: List<Horse>,
  // The rest have an item for each member.
  pub readonly riders: List<Rider>,
  pub readonly roles: List<Role>,
  pub readonly home_at: List<Size?>,
}
  // Nobody ever leaves the road, even when she's home.
  claim @road.spots.size == club.size and @riders.size == club.size

pub fn Ride.new(today: Weather) -> Ride {
  Ride {
    weather: today,
    rain_at: rain.starts_at(today),
    road: Road.new(club.size),
    horses: Pasture.all.map(pasture => Horse.new(pasture)),
    riders: Member.all.map(member => Rider.new(member)),
    roles: List.filled(club.size, Role.following),
    home_at: List.filled(club.size, none),
  }
}

pub fn Ride.groups(self) -> List<Group> {
  // Each of the twelve belongs to exactly one group.
  claim every index in 0..12 { result.flat_map(group => group).count_of(index) == 1 }

  groups.split(@road.spots)
}

pub fn Ride.first_rider(self) -> Size {
  @road.spots.find_max_by(spot => spot.along) else panic("the road is never empty")
}

pub fn Ride.last_rider(self) -> Size {
  @road.spots.find_min_by(spot => spot.along) else panic("the road is never empty")
}

pub fn Ride.speed_of(self, group: Group) -> Size {
  group.sum(index => @riders[index].speed) / group.size
}

pub fn Ride.is_over(self) -> Bool { @home_at.all(time => time is not none) }

pub fn Ride.is_raining(self) -> Bool { @seconds > @rain_at }

pub fn Ride.outcome(self) -> Outcome? { outcome.judge(@home_at, @rain_at) }

pub fn Ride.step(edit self, agreed: Habits) {
  on_road = @groups()
  for group in on_road { @choose_roles(group, agreed) }
  plans = on_road.map(group => @plan(group, agreed))

  // Riders move from first to last, so that each can react to the one in front.
  for place, group in on_road {
    for index in group { @steer(index, plans[place]) }
  }

  spots = @road.spots
  for place, group in on_road {
    for index in group { @pedal(index, plans[place], spots) }
  }

  front = @road.spots[@first_rider()].along
  for edit each in @horses { each.race(front) }
  @seconds += 1
  @time_arrivals()
}

fn Ride.choose_roles(edit self, group: Group, agreed: Habits) {
  has_line = group.any(index => @roles[index].is_in_line())
  for index in group {
    is_tempted = @horses.any(each => each.tempts(@road.spots[index].along))
    @roles[index] = tactics.consider_horse(@roles[index], @riders[index], is_tempted, has_line)
  }

  tactics.rotate(edit @roles, group, @riders, agreed.turn)
}

fn Ride.plan(self, group: Group, agreed: Habits) -> Plan {
  leader = group.first_where(index => @roles[index].is_in_line()) else group[0]
  front = @road.spots[leader].along
  open_road = @weather.conditions_at(front)
  pace = tactics.group_pace(
    habits.speed_for(agreed.pace, open_road),
    @riders[leader],
    @has_line_beyond(front),
  )
  last = @last_rider()
  straggler_speed: Size? = if group.has(last) { none } else { @riders[last].speed }
  speed = waiting.group_speed(pace, front, straggler_speed, agreed.waiting)
  Plan.new(group, @roles, pace, speed, open_road.wind)
}

// Those who have gone after a horse don't count, since they'll come back by themselves.
fn Ride.has_line_beyond(self, along: Int) -> Bool {
  for index, spot in @road.spots {
    if spot.along > along and @roles[index].is_in_line() { return true }
  }

  false
}

fn Ride.steer(edit self, index: Size, plan: Plan) {
  lane = @road.spots[index].lane
  @road.steer(index, lane + (plan.lane_for(index, @roles[index], @road.spots) - lane).sign())
}

fn Ride.pedal(edit self, index: Size, plan: Plan, spots: [Spot]) {
  wanted = plan.speed_for(index, @roles[index], spots, @riders)
  @riders[index].pedal(edit @road, spots, @weather.conditions_at(spots[index].along), wanted)
}

fn Ride.time_arrivals(edit self) {
  for index, spot in @road.spots {
    if @home_at[index] is none and spot.along >= course.length { @home_at[index] = @seconds }
  }
}
