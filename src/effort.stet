// What riding costs. Speeds are in centimeters a second, and the ride moves a second at a time, so
// a speed is also a distance, and a watt is also a joule.
import ./air { Shelter, Wind }
import ./club { Member }
import ./course { Grade }

// The tires hold a bike back as much as this grade would.
const rolling_grade = 5

// It takes this many spare joules to put one back in a reserve.
const recovery_ratio = 4

// Nobody tries for this much, so as a limit it holds nobody back.
pub const flat_out = from_kmh(100)

pub data Conditions { grade: Grade, wind: Wind, shelter: Shelter = 0 }

pub fn from_kmh(kmh: Size) -> Size { kmh * 1000 / 36 }

pub fn to_kmh(speed: Size) -> Size { (speed * 36 + 500) / 1000 }

// Returns the power that it takes to hold a speed. Freewheeling and braking take none.
pub fn watts(kilograms: Size, speed: Size, conditions: Conditions) -> Int {
  claim result >= 0
  claim if speed == 0 { result == 0 }

  // Forces are in millinewtons.
  air_force = less_shelter(drag(conditions.wind.felt_at(speed)), conditions.shelter)
  weight = kilograms * (conditions.grade + rolling_grade) * 981 / 100
  max(air_force + weight, 0) * speed / 100_000
}

// This is negative if the air is pushing her along.
fn drag(felt: Wind) -> Int { felt.speed() * felt.head * 23 / 1000 }

fn less_shelter(force: Int, shelter: Shelter) -> Int { force - max(force, 0) * shelter / 100 }

pub proof fn slower_is_no_harder(kilograms: Size, slow: Size, fast: Size, conditions: Conditions) {
  require slow <= fast and conditions.wind.head + fast <= Int.max_value()
  claim watts(kilograms, slow, conditions) <= watts(kilograms, fast, conditions) by {
    spec gentle = conditions.wind.felt_at(slow)
    spec stiff = conditions.wind.felt_at(fast)
    drag_grows(gentle, stiff)
    shelter_keeps_order(drag(gentle), drag(stiff), conditions.shelter)
  }
}

// Sitting on a wheel never costs a rider more than riding in the open.
pub proof fn shelter_is_no_harder(kilograms: Size, speed: Size, conditions: Conditions) {
  claim watts(kilograms, speed, conditions)
    <= watts(kilograms, speed, Conditions { ..conditions, shelter: 0 })
}

pub proof fn faster_alone_is_no_easier(
  kilograms: Size,
  slow: Size,
  fast: Size,
  conditions: Conditions,
) {
  require slow <= fast and conditions.wind.head + fast <= Int.max_value()
  claim watts(kilograms, slow, conditions)
      <= watts(kilograms, fast, Conditions { ..conditions, shelter: 0 }) by {
    drag_grows(conditions.wind.felt_at(slow), conditions.wind.felt_at(fast))
  }
}

proof fn drag_grows(gentle: Wind, stiff: Wind) {
  require gentle.head <= stiff.head and gentle.left == stiff.left
  claim drag(gentle) <= drag(stiff)

  // Speeding up strengthens air that holds her back, and weakens air that pushes her along.
  prove if gentle.head >= 0 { gentle.speed() <= stiff.speed() }
  prove if stiff.head <= 0 { gentle.speed() >= stiff.speed() }
}

proof fn shelter_keeps_order(weak: Int, strong: Int, shelter: Shelter) {
  require weak <= strong
  claim less_shelter(weak, shelter) <= less_shelter(strong, shelter)
}

// Returns `wanted` if the budget pays for it, and otherwise the speed at which the budget runs out.
pub fn speed_within(budget: Int, wanted: Size, kilograms: Size, conditions: Conditions) -> Size {
  require budget >= 0
  claim result <= wanted and watts(kilograms, result, conditions) <= budget
  claim (result == wanted) == (watts(kilograms, wanted, conditions) <= budget)
  claim result == wanted or watts(kilograms, result + 1, conditions) > budget

  if watts(kilograms, wanted, conditions) <= budget { return wanted }

  var affordable: Size = 0, too_fast = wanted
  while too_fast - affordable > 1 {
    invariant affordable < too_fast <= wanted

    middle = (affordable + too_fast) / 2
    if watts(kilograms, middle, conditions) <= budget {
      affordable = middle
    } else {
      too_fast = middle
    }
  }

  affordable
}

// Returns how fast a member goes when she'd like to go at `wanted`.
pub fn affordable_speed(
  member: Member,
  reserve: Size,
  wanted: Size,
  conditions: Conditions,
) -> Size {
  spec budget = member.cruise_watts + reserve

  // She drops back exactly when the pace would overdraw her reserve, and no more than she has to.
  claim result <= wanted and watts(member.kilograms, result, conditions) <= budget
  claim (result < wanted) == (watts(member.kilograms, wanted, conditions) > budget)
  claim result == wanted or watts(member.kilograms, result + 1, conditions) > budget

  speed_within(member.cruise_watts + reserve, wanted, member.kilograms, conditions)
}

// What a second at this power should leave in a reserve. It's negative if she can't pay.
pub spec fn balance_after(member: Member, reserve: Int, power: Int) -> Int {
  if power >= member.cruise_watts {
    reserve - (power - member.cruise_watts)
  } else {
    min(reserve + (member.cruise_watts - power) / 4, member.full_reserve)
  }
}

// Returns what's in a member's reserve after a second at this power.
pub fn reserve_after(member: Member, reserve: Size, power: Int) -> Size {
  // Nobody spends strength that she doesn't have.
  proved require power <= member.cruise_watts + reserve

  // Hard riding is paid for in full, and rest never overfills a reserve.
  claim if power >= member.cruise_watts { result + power == reserve + member.cruise_watts }
  claim if reserve <= member.full_reserve { result <= member.full_reserve }

  // A reserve refills at a quarter of the rate that it drains.
  claim result == balance_after(member, reserve, power)

  spare = member.cruise_watts - power
  if spare <= 0 { return reserve + spare }
  min(reserve + spare / recovery_ratio, member.full_reserve)
}
