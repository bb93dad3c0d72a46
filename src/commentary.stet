// A line about the most notable thing that happened in one second of a ride.
import ./club { Member }
import ./course
import ./effort
import ./groups { Group }
import ./horse { Horse }
import ./ride { Ride }
import ./rider { Rider }
import ./words

// A gap can open and close every few seconds, so a reunion has to last this long to be news.
const reunion_seconds = 30

// What has happened since the last reunion that was announced.
pub type Commentary {
  // The latest second that began or ended with the club apart.
  apart_at: Size? = none,
  // Those who have been said to lose the wheel.
  dropped: List<Member> = [],
  // The helpers who have been said to go back.
  gone_back: List<Member> = [],
}

pub fn Commentary.new() -> Commentary { Commentary {} }

// It has to be given every second of a ride, in order.
pub fn Commentary.remark(edit self, before: Ride, after: Ride) -> Text? {
  (was, now) = (before.groups(), after.groups())
  if was.size > 1 or now.size > 1 { @apart_at = after.seconds }

  if after.outcome() is some(outcome) { return outcome.verdict() }
  if after.is_raining() and not before.is_raining() { return "Here comes the rain." }
  about_horses(before, after)
    else @about_reunion(after.seconds)
    else @about_legs(was, now, after.riders)
    else about_road(before, after)
    else @about_helpers(after)
}

fn about_horses(before: Ride, after: Ride) -> Text? {
  chasers = after.riders.filter(her => after.roles[Int(her.member)] is :chasing_horse)
  for pasture, racer in before.horses {
    if race_result(racer, before, after) is some(line) { return line }

    name = racer.pasture.horse_name
    match (racer.is_galloping(), after.horses[pasture].is_galloping()) {
      (false, true) => return "{name} the horse looks up, and bolts along the fence!"
      (true, true) if chasers.size > before.roles.count(role => role is :chasing_horse) => {
        return "{words.listed(chasers.map(her => her.member.title))} can't resist racing {name}!"
      }
      else => {}
    }
  }

  none
}

// A race is decided in the first second in which anybody reaches the end of the field.
fn race_result(racer: Horse, before: Ride, after: Ride) -> Text? {
  (name, end) = (racer.pasture.horse_name, racer.pasture.end)
  if racer.along == end or before.road.spots.any(spot => spot.along >= end) { return none }

  // A horse stops teasing for its last stride.
  horse_time = time_to_cover(end - racer.along, effort.from_kmh(racer.pasture.top_kmh))
  times = after.riders.map(
    her => time_to_cover(end - before.road.spots[Int(her.member)].along, her.speed)
  )
  first = times.find_min_by(time => time) else panic("the road is never empty")
  if after.road.spots[first].along >= end and times[first] < horse_time {
    return "{after.riders[first].member.title} beats {name} to the end of the field!"
  }

  if after.horses[Int(racer.pasture)].along < end { return none }
  "{name} wins by a neck, and goes back to the grass."
}

// In seconds. It's infinite for somebody who is standing still.
fn time_to_cover(distance: Int, speed: Size) -> F64 { F64(distance) / F64(speed) }

fn Commentary.about_reunion(edit self, seconds: Size) -> Text? {
  apart_at = try @apart_at
  if seconds - apart_at < reunion_seconds { return none }

  self = Commentary.new()
  "All twelve are back together."
}

fn Commentary.about_legs(edit self, was: [Group], now: [Group], riders: [Rider]) -> Text? {
  // A spent rider at the head of a new group is the one who let the gap open.
  for group in now[1..] {
    her = riders[group[0]]
    earlier = was[groups.place_of(was, group[0])]
    is_new_gap = now.size > was.size and not group.has(earlier[0])
    if is_new_gap and her.is_spent and not @dropped.has(her.member) {
      @dropped.push(her.member)
      return "{her.member.title} has nothing left, and loses the wheel."
    }
  }

  none
}

// Going back takes a while, so this can wait for a second with no other news.
fn Commentary.about_helpers(edit self, today: Ride) -> Text? {
  for index, role in today.roles {
    helper = today.riders[index].member
    if role is :going_back(friend) and not @gone_back.has(helper) {
      @gone_back.push(helper)
      return "{helper.title} goes back for {today.riders[friend].member.title}."
    }
  }

  none
}

fn about_road(before: Ride, after: Ride) -> Text? {
  along = after.road.spots[after.first_rider()].along
  leg = course.leg_at(along)
  if along >= course.length or before.road.spots[before.first_rider()].along >= leg.start() {
    return none
  }

  if leg.is_hill() { return "Onto {leg.title}, where a wheel is little help." }
  if after.weather.wind(leg.heading).head == 0 {
    return "Onto {leg.title}, with the wind across the road."
  }

  "Onto {leg.title}."
}
