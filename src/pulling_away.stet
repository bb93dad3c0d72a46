// The minute after the start, or after a wait. A line that's sorting itself out can leave a weak
// rider in the wind, so the club has to watch what that minute is costing her.
import ./club { Member }
import ./course
import ./effort { Conditions }
import ./groups { Group }
import ./habits { Habits, Pace }
import ./rider { Rider }
import ./tactics { Bunch }
import ./weather { Weather }

const gentle_seconds = 60
const max_gentle_pace = 31

// The minute costs nobody more than this percentage of a full reserve.
const max_loss = 10

// Once a rider has lost this percentage of her reserve, a group that's under orders rides at this
// percentage of its pace.
const eases_at = 7
const eased_percent = 85

// `lost` is how many joules it has cost each member so far.
data Minute { seconds: Size = 0, lost: List<Int> = List.filled(club.size, 0) }

// One wait can end within a minute of another, so several may be running.
pub type PullingAway { minutes: List<Minute> }

pub fn PullingAway.new() -> PullingAway { PullingAway { minutes: [Minute {}] } }

fn PullingAway.is_gentle(self, pace: Pace) -> Bool {
  pace <= max_gentle_pace and not @minutes.is_empty()
}

// Counts what a second took from the riders that the club `had` before it. Neither a horse nor a
// push counts.
pub fn PullingAway.charge(edit self, had: [Rider], agreed: Habits, today: Weather, bunch: Bunch) {
  if not @is_gentle(agreed.pace) { return }

  for index, her in bunch.riders {
    if bunch.roles[index] is :chasing_horse { continue }

    set_off_at = bunch.spots[index].along - her.speed
    uncounted = her.gave + cost_of_hill(her.member, set_off_at, agreed, today)
    for edit minute in @minutes {
      minute.lost[index] += had[index].reserve - her.reserve - uncounted
    }
  }
}

// A wait can end halfway up a hill. This is what a second there would have cost her anyway.
fn cost_of_hill(member: Member, along: Int, agreed: Habits, today: Weather) -> Size {
  if agreed.waiting is :at_hilltops or not course.leg_at(along).is_hill() { return 0 }

  slope = today.conditions_at(along)
  alone = effort.watts(member.kilograms, habits.speed_for(agreed.pace, slope), slope)
  max(alone - member.cruise_watts, 0)
}

// It has to be given every second of a ride, in order, once that second has been charged.
pub fn PullingAway.note(edit self, is_waiting: Bool) {
  // Any second of a wait may be its last, so each begins that wait's minute again.
  if is_waiting { @minutes.retain(minute => minute.seconds > 0) }
  for edit minute in @minutes { minute.seconds += 1 }
  @minutes.retain(minute => minute.seconds < gentle_seconds)
  if is_waiting { @minutes.push(Minute {}) }
}

fn PullingAway.lost(self, member: Member) -> Int {
  @minutes.map(minute => minute.lost[Int(member)]).max() else 0
}

pub data Restraint { pace: Size, top_speed: Size }

// Returns how a group that would ride at `pace`, with its leader at `front`, has to hold back.
//
// There are two brakes. The top speed keeps the 10% all by itself, but it does nothing until a
// rider is within a second of that, and then cuts the group at once to what she can ride with no
// shelter. Orders often leave a weak rider in the wind, so a group that's under them also eases off
// sooner, by a little, and seldom comes to that.
pub fn PullingAway.restrain(
  self,
  pace: Size,
  group: Group,
  front: Int,
  agreed: Habits,
  today: Weather,
  bunch: Bunch,
) -> Restraint {
  if not @is_gentle(agreed.pace) { return Restraint { pace, top_speed: effort.flat_out } }

  eases_off = tactics.is_under_orders(group, agreed.orders)
    and not course.leg_at(front).is_hill()
    and group.any(
      index => not bunch.roles[index].is_away() and @is_near_her_limit(bunch.riders[index].member)
    )
  eased = if eases_off { pace * eased_percent / 100 } else { pace }
  top_speed = @top_speed(group, agreed, today, bunch)
  Restraint { pace: min(eased, top_speed), top_speed }
}

fn PullingAway.is_near_her_limit(self, member: Member) -> Bool {
  100 * @lost(member) >= eases_at * member.full_reserve
}

// The most speed at which a group can pull away without costing any of its riders too much.
fn PullingAway.top_speed(self, group: Group, agreed: Habits, today: Weather, bunch: Bunch) -> Size {
  var speed = effort.flat_out
  for index in group {
    if bunch.roles[index] is :chasing_horse { continue }

    (member, along) = (bunch.riders[index].member, bunch.spots[index].along)
    uncounted = cost_of_hill(member, along, agreed, today)
    speed = min(speed, @top_speed_for(member, uncounted, today.conditions_at(along)))
  }

  speed
}

// Returns the most speed that keeps a member within her limit for another second, even with no
// shelter. `uncounted` is how many of that second's joules won't count.
fn PullingAway.top_speed_for(self, member: Member, uncounted: Size, open_road: Conditions) -> Size {
  // It takes nothing from a rider who has lost a tenth in any of the minutes, and takes nobody past
  // that.
  claim every minute in @minutes {
    if minute.lost.get(Int(member)) is some(lost) {
      effort.watts(member.kilograms, result, open_road) - member.cruise_watts - uncounted
        <= max(member.full_reserve / 10 - lost, 0)
    }
  }

  left = max(member.full_reserve * max_loss / 100 - @lost(member), 0)
  effort.affordable_speed(member, left + uncounted, effort.flat_out, open_road)
}
