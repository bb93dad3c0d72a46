// One rider's legs. Tactics only say how fast she'd like to go, and `pedal` decides what she gets.
import ./air { Shelter }
import ./club { Member }
import ./effort { Conditions }
import ./road { Road, Spot }

// In centimeters a second, each second.
const max_acceleration = 90

// The joules of one second's push.
pub const max_push = 50
pub type Push = Int where 0 <= it <= max_push

pub type Rider {
  pub readonly member: Member,
  pub readonly reserve: Size,
  // The rest describe her last second.
  pub readonly speed: Size = 0,
  pub readonly shelter: Shelter = 0,
  // She couldn't pay for the speed that she tried for.
  pub readonly is_spent: Bool = false,
  // What her own riding took, how much of that a helper took over, and how much she took over from
  // a friend.
  pub readonly power: Int = 0,
  pub readonly received: Push = 0,
  pub readonly gave: Push = 0,
}
  claim @reserve <= @member.full_reserve

pub fn Rider.new(member: Member) -> Rider { Rider { member, reserve: member.full_reserve } }

pub fn Rider.percent_left(self) -> Int {
  // The claims about tactics rest on this.
  claim result * @member.full_reserve <= 100 * @reserve < (result + 1) * @member.full_reserve

  100 * @reserve / @member.full_reserve
}

// Whether her last second took what her speed costs on this road, less any push that she received,
// and plus any that she gave. Unless she had to brake, it took no more than that, and if she's
// spent, she couldn't have paid for any more speed.
pub spec fn Rider.has_paid(self, was: Rider, open_road: Conditions, is_held_up: Bool) -> Bool {
  opaque
  met = Conditions { ..open_road, shelter: @shelter }
  cost = effort.watts(@member.kilograms, @speed, met)
  if @reserve != effort.balance_after(@member, was.reserve, @power - @received + @gave) {
    return false
  }

  if is_held_up { return @power >= cost }

  @power == cost
    and if @is_spent {
      Size.of(@speed + 1) is some(faster)
        and effort.watts(@member.kilograms, faster, met)
          > @member.cruise_watts + was.reserve + @received
    }
}

// The most power that her next second can take.
pub fn Rider.most_power(self, open_road: Conditions) -> Int {
  effort.watts(@member.kilograms, @speed + max_acceleration, Conditions { ..open_road, shelter: 0 })
}

// Whether she can pay for a whole push in her next second, however hard she rides.
pub fn Rider.has_a_push_to_give(self, open_road: Conditions) -> Bool {
  @most_power(open_road) + max_push <= @member.cruise_watts + @reserve
}

// Rides for a second. `spots` has everybody's place at the start of that second, since some have
// already moved on the road. `open_road` is what she'd meet with no shelter. `offer` is the most
// that a helper will take over.
pub fn Rider.pedal(
  edit self,
  edit on: Road,
  spots: [Spot],
  open_road: Conditions,
  wanted: Size,
  offer: Push = 0,
) {
  spec here = spots[Int(old @member)]
  spec met = Conditions {
    ..open_road,
    shelter: air.shelter(spots, here, open_road.wind.felt_at(old @speed)),
  }

  spec tried_for = min(wanted, old @speed + 90)
  spec budget = (old @member).cruise_watts + old @reserve + offer

  // Her shelter comes from somebody upwind.
  claim @shelter == met.shelter
  claim if @shelter > 0 {
    any other in spots {
      air.is_upwind(other, here, open_road.wind.felt_at(old @speed))
    }
  }

  // She falls short of the pace when it would overdraw her reserve.
  claim @is_spent == (effort.watts(@member.kilograms, tried_for, met) > budget)
  claim @speed <= wanted and if @is_spent { @speed < tried_for }

  // Otherwise she holds it, unless she comes up against a wheel.
  claim @is_spent or @speed == tried_for or any other in (old on).spots {
    other.lane == on.spots[Int(@member)].lane
      and other.along == on.spots[Int(@member)].along + road.bike_length
  }

  // She pays for all the ground that she covers.
  claim on.spots[Int(@member)].along == (old on).spots[Int(@member)].along + @speed
  claim @reserve + effort.watts(@member.kilograms, @speed, met) <= budget
  claim @has_paid(old self, open_road, on.is_at_a_wheel(Int(@member)))
  claim if (old self).most_power(open_road) returns most { @power <= most }

  // A push only takes over what would have come out of her reserve.
  claim @received == (@power - @member.cruise_watts).clamp(0, offer) and @gave == 0

  @shelter = air.shelter(spots, spots[Int(@member)], open_road.wind.felt_at(@speed))
  conditions = Conditions { ..open_road, shelter: @shelter }
  fastest: Size = @speed + max_acceleration
  attempt = min(wanted, fastest)
  affordable = effort.affordable_speed(@member, @reserve + offer, attempt, conditions)
  @is_spent = affordable < attempt
  @speed = on.advance(Int(@member), affordable)

  // She pays for her own pace even if a wheel holds her up, and the brakes take the difference.
  @power = effort.watts(@member.kilograms, affordable, conditions)
  proof effort.slower_is_no_harder(@member.kilograms, @speed, affordable, conditions)
  prove if (old self).most_power(open_road) returns most { @power <= most } by {
    effort.faster_alone_is_no_easier(@member.kilograms, affordable, fastest, conditions)
  }

  @received = (@power - @member.cruise_watts).clamp(0, offer)
  @gave = 0
  @reserve = effort.reserve_after(@member, @reserve, @power - @received)
}

// Whether she's as she was once she had `pedaled`, apart from a push for which she has paid in
// full.
pub spec fn Rider.has_only_paid_for_a_push(self, pedaled: Rider, was: Rider) -> Bool {
  @member == pedaled.member
    and @speed == pedaled.speed
    and @shelter == pedaled.shelter
    and @is_spent == pedaled.is_spent
    and @power == pedaled.power
    and @received == pedaled.received
    and (self == pedaled
      or @reserve == effort.balance_after(@member, was.reserve, @power - @received + @gave))
}

pub proof fn a_push_is_paid_for(
  her: Rider,
  pedaled: Rider,
  was: Rider,
  open_road: Conditions,
  is_held_up: Bool,
) {
  require pedaled.has_paid(was, open_road, is_held_up)
    and her.has_only_paid_for_a_push(pedaled, was)
  claim her.has_paid(was, open_road, is_held_up)
}

// Adds a push to the second that she has just ridden, before which she was `was`. It can't be paid
// for as she pedals, since her friend may not have moved by then.
pub fn Rider.pay_for_push(edit self, was: Rider, joules: Push) {
  proved require was.member == @member
  proved require @power - @received + joules <= @member.cruise_watts + was.reserve
  claim @gave == joules and @has_only_paid_for_a_push(old self, was)
  claim @reserve == effort.balance_after(@member, was.reserve, @power - @received + joules)

  @gave = joules
  @reserve = effort.reserve_after(@member, was.reserve, @power - @received + joules)
}
