// What the player decides.
import ./air { Wind }
import ./effort { Conditions }
import ./orders { Orders }

// In km/h, on the flat in still air.
pub type Pace = Int where 20 <= it <= 40

// How long a rider stays at the front.
pub table Turn    | seconds: Size | title: Str {
  fifteen_seconds | 15            | "15 s"
  half_minute     | 30            | "30 s"
  one_minute      | 60            | "1 min"
  two_minutes     | 120           | "2 min"
  five_minutes    | 300           | "5 min"
  ten_minutes     | 600           | "10 min"
}

// When those in front wait for those who've been dropped.
pub table Waiting | title: Str {
  for_nobody      | "for nobody"
  at_hilltops     | "at hilltops"
  at_once         | "at once"
}

pub data Habits {
  pace: Pace = 28,
  turn: Turn = :two_minutes,
  waiting: Waiting = :for_nobody,
  orders: Orders = Orders.new(),
}

const typical_kilograms = 72
const flat_and_still = Conditions { grade: 0, wind: Wind { head: 0, left: 0 } }

// Above this, they brake.
const top_speed = effort.from_kmh(55)

// A pace is really an effort: whatever a typical rider needs for that speed on the flat. Returns
// how fast that takes her in these conditions, given that clubs press on uphill and rest downhill.
pub fn speed_for(pace: Pace, open_road: Conditions) -> Size {
  flat_watts = effort.watts(typical_kilograms, effort.from_kmh(pace), flat_and_still)
  percent = if open_road.grade > 0 { 100 + open_road.grade / 4 } else { 100 + open_road.grade }
  effort.speed_within(flat_watts * percent / 100, top_speed, typical_kilograms, open_road)
}

test "the same pace is slower uphill and into the wind" {
  expect effort.to_kmh(speed_for(30, flat_and_still)) == 30
  expect effort.to_kmh(speed_for(30, Conditions { ..flat_and_still, grade: 60 })) == 14
  expect effort.to_kmh(speed_for(30, Conditions { grade: 0, wind: Wind { head: 444, left: 0 } }))
    == 21
  expect effort.to_kmh(speed_for(40, Conditions { ..flat_and_still, grade: -80 })) == 55
}
