// The season's weather. Nothing in a ride is random, so a Sunday can be ridden again with other
// habits, and the two rides compared.
import ./air { Wind }
import ./course { Compass }
import ./effort { Conditions }

// There's a Sunday for each strength of wind from each direction.
pub const sunday_count = 24

pub type Sunday = Int where 1 <= it <= sunday_count

pub table Strength | kmh: Size {
  fresh            | 16
  light            | 8
  strong           | 24
}

pub data Weather { wind_from: Compass, strength: Strength }

// The cosine of each eighth of a turn, in thousandths.
const cosines = [1000, 707, 0, -707, -1000, -707, 0, 707]

pub fn on(sunday: Sunday) -> Weather {
  week = sunday - 1
  Weather { wind_from: Compass.all[(6 + 3 * week) % 8], strength: Strength.all[week % 3] }
}

// Returns the wind as it meets someone who faces this way.
pub fn Weather.wind(self, heading: Compass) -> Wind {
  eighths_to_right = Int(@wind_from) - Int(heading)
  speed = effort.from_kmh(@strength.kmh)
  Wind {
    head: speed * cosines[eighths_to_right.floor_mod(8)] / 1000,
    left: speed * cosines[(eighths_to_right + 2).floor_mod(8)] / 1000,
  }
}

// Returns what a rider with no shelter meets at this place.
pub fn Weather.conditions_at(self, along: Int) -> Conditions {
  // It's the slope and the wind of the leg that she's on.
  spec on_leg = course.leg_at(along)
  claim result == Conditions { grade: on_leg.grade, wind: @wind(on_leg.heading), shelter: 0 }

  leg = course.leg_at(along)
  Conditions { grade: leg.grade, wind: @wind(leg.heading) }
}
