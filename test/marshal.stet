// Watches a ride from the roadside, and notes the worst that happens to anybody in it. The tests
// and slow/every_ride.stet compare that with the limits in NOTES.md. It works out its own figures,
// so that a slip in the tactics can't hide itself.
import /src/course { meter }
import /src/effort
import /src/habits { Habits }
import /src/orders { Pair }
import /src/ride { Ride }
import /src/waiting
import ./roadside { is_on_a_hill }

// `stayed` has those who are still in the line that she left.
data Chase { seconds: Size = 0, stayed: List<Size> = [] }

// The minute after the start or a wait, and the joules that it has cost each member.
data Minute { ends_at: Size, lost: List<Int> = List.filled(12, 0) }

pub type Marshal {
  // The most seconds that anybody had chased for, and still wasn't ahead of her line.
  pub readonly chaser_shut_in: Size = 0,
  // The most seconds of one spell in which a leader was held under half her group's speed.
  pub readonly leader_held: Size = 0,
  // The most seconds on end in which all that a push lacked was the pair's places.
  pub readonly push_delayed: Size = 0,
  // The most that pulling away cost anybody, as a percentage of her full reserve, rounded up.
  pub readonly worst_loss: Int = 0,
  // How many waits have ended with the club whole.
  pub readonly waits: Size = 0,
  minutes: List<Minute> = [Minute { ends_at: 60 }],
  delays: Map<Pair, Size> = Map(),
  // The rest have an item for each member.
  chases: List<Chase> = List.filled(12, Chase {}),
  held_for: List<Size> = List.filled(12, 0),
  has_tired: List<Bool> = List.filled(12, false),
}

pub fn Marshal.new() -> Marshal { Marshal {} }

// It has to be given every second of a ride, in order.
pub fn Marshal.watch(edit self, before: Ride, after: Ride, agreed: Habits) {
  for group in before.groups() {
    @watch_chasers(group, before, after)
    @watch_leader(group, before, after, agreed)
  }

  @watch_pairs(before, after, agreed.orders.pairs)
  @watch_pulling_away(before, after, agreed)
}

// Whether this second, which it has yet to watch, is in the minute after the start or a wait.
pub fn Marshal.is_pulling_away(self, second: Size) -> Bool {
  @minutes.any(minute => second <= minute.ends_at)
}

// Returns a limit that the ride has broken, if it has.
pub fn Marshal.fault(self) -> Text? {
  if @chaser_shut_in >= 30 { return "a chaser was shut in for {@chaser_shut_in} s" }
  if @leader_held > 15 { return "a leader was held up for {@leader_held} s" }
  if @push_delayed > 60 { return "a friend waited {@push_delayed} s for a push" }
  if @worst_loss > 10 { return "pulling away cost a rider {@worst_loss}%" }
  none
}

fn Marshal.watch_chasers(edit self, group: [Size], before: Ride, after: Ride) {
  spots = after.road.spots
  for index in group {
    edit chase = @chases[index]
    if after.roles[index] is not :chasing_horse {
      chase.seconds = 0
      continue
    }

    if chase.seconds == 0 {
      chase.stayed = group.filter(other => before.roles[other].is_in_line())
    }

    chase.seconds += 1
    chase.stayed.retain(other => not after.roles[other].is_away())
    if chase.stayed.any(other => spots[other].along >= spots[index].along) {
      @chaser_shut_in = max(@chaser_shut_in, chase.seconds)
    }
  }
}

// All of a group carry its spell, so that a change of leader doesn't end it.
fn Marshal.watch_leader(edit self, group: [Size], before: Ride, after: Ride, agreed: Habits) {
  leader = group.first_where(index => after.roles[index].is_in_line()) else return
  her = after.riders[leader]
  minds_a_friend =
    agreed.orders.friend_of(leader) is not none and not roadside.is_at_a_wheel(after, leader)
  var spell = group.map(index => @held_for[index]).max() else 0
  if 2 * her.speed >= wanted_speed(group, leader, before, after, agreed) {
    spell = 0
  } else if not (her.is_spent or minds_a_friend or her.speed >= before.riders[leader].speed + 30) {
    spell += 1
  }

  for index in group { @held_for[index] = spell }
  @leader_held = max(@leader_held, spell)
}

// A group wants no speed once its first rider has reached its stop.
fn wanted_speed(group: [Size], leader: Size, before: Ride, after: Ride, agreed: Habits) -> Size {
  spots = before.road.spots
  (along, last) = (spots[leader].along, before.last_rider())
  stop = waiting.next_stop(along, group.has(last), agreed.waiting)
  if spots[group[0]].along > stop - meter { return 0 }

  pace = habits.speed_for(agreed.pace, before.weather.conditions_at(along))
  is_behind = after.riders.any(
    her => after.roles[Int(her.member)].is_in_line() and spots[Int(her.member)].along > along
  )
  percent = if is_behind and before.riders[leader].percent_left() >= 50 { 108 } else { 100 }
  straggler_speed: Size? = if group.has(last) { none } else { before.riders[last].speed }
  waiting.group_speed(pace * percent / 100, along, straggler_speed, agreed.waiting)
}

fn Marshal.watch_pairs(edit self, before: Ride, after: Ride, pairs: [Pair]) {
  for index, her in before.riders {
    @has_tired[index] =
      is_on_a_hill(before, index) and (@has_tired[index] or her.percent_left() < 25)
  }

  earlier = replace(edit @delays, Map())
  for pair in pairs {
    Pair { helper, friend } = pair
    is_due = is_on_a_hill(before, helper)
      and is_on_a_hill(before, friend)
      and not @has_tired[helper]
      and before.riders[friend].percent_left() < 50
      and after.roles[friend] is not :chasing_horse
      and roadside.is_with(before, helper, friend)
    if is_due and not roadside.is_alongside(before, after, pair) {
      delay = (earlier.get(pair) else 0) + 1
      @delays[pair] = delay
      @push_delayed = max(@push_delayed, delay)
    }
  }
}

fn Marshal.watch_pulling_away(edit self, before: Ride, after: Ride, agreed: Habits) {
  @minutes.retain(minute => agreed.pace <= 31 and after.seconds <= minute.ends_at)
  for edit minute in @minutes {
    for index, her in after.riders {
      minute.lost[index] += counted_loss(index, before, after, agreed)
      @worst_loss = max(@worst_loss, (100 * minute.lost[index]).ceil_div(her.member.full_reserve))
    }
  }

  has_joined = before.groups().size > 1 and after.groups().size == 1
  if has_joined and before.is_waiting(before.first_rider(), agreed) {
    @waits += 1
    @minutes.push(Minute { ends_at: after.seconds + 60 })
  }
}

// What a second took from a rider's reserve, less what a horse, a push or a hill would have anyway.
fn counted_loss(index: Size, before: Ride, after: Ride, agreed: Habits) -> Int {
  if after.roles[index] is :chasing_horse { return 0 }

  (her, along) = (after.riders[index], before.road.spots[index].along)
  lost = before.riders[index].reserve - her.reserve - her.gave
  if agreed.waiting is :at_hilltops or not is_on_a_hill(before, index) { return lost }

  slope = before.weather.conditions_at(along)
  alone = effort.watts(her.member.kilograms, habits.speed_for(agreed.pace, slope), slope)
  lost - max(alone - her.member.cruise_watts, 0)
}
