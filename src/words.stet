// How times, places, names and winds are written.
import ./air { Wind }
import ./course { kilometer }

const start_hour = 9

// The time of day, this many seconds into the ride.
pub fn clock(seconds: Int) -> Text {
  "{start_hour + seconds / 3600}:{(seconds / 60 % 60).zero_pad(2)}"
}

pub fn span(seconds: Size) -> Text {
  if seconds < 60 { "{seconds} s" } else { "{seconds / 60} min {seconds % 60} s" }
}

pub fn stopwatch(seconds: Size) -> Text { "{seconds / 60}:{(seconds % 60).zero_pad(2)}" }

pub fn kilometers(distance: Size) -> Text {
  "{distance / kilometer}.{distance * 10 / kilometer % 10}"
}

pub fn listed(names: [Str]) -> Text {
  if names.size <= 2 { return names.join(" and ") }
  "{names[..names.size - 1].join(", ")} and {names[names.size - 1]}"
}

pub fn slope(grade: course.Grade) -> Text {
  if grade == 0 { return "flat" }
  "{F64(grade.abs()) / 10.0}% {if grade > 0 { "up" } else { "down" }}"
}

pub fn wind(air: Wind) -> Text {
  side = if air.left > 0 { "left" } else { "right" }
  if air.head == 0 { return "crosswind from the {side}" }

  kind = if air.head > 0 { "headwind" } else { "tailwind" }
  if air.left == 0 { kind } else { "{kind} from the {side}" }
}

expect clock(0) == "9:00" and clock(3959) == "10:05"
expect span(59) == "59 s" and span(125) == "2 min 5 s"
expect stopwatch(125) == "2:05"
expect kilometers(1_239_999) == "12.3"
expect wind(Wind { head: 0, left: -5 }) == "crosswind from the right"
expect wind(Wind { head: -5, left: 5 }) == "tailwind from the left"
expect wind(Wind { head: 5, left: 0 }) == "headwind"
expect listed(["Ada"]) == "Ada" and listed(["Ada", "Bea", "Cleo"]) == "Ada, Bea and Cleo"
expect slope(0) == "flat" and slope(60) == "6% up" and slope(-55) == "5.5% down"
