// How a ride is judged.

// The club is home together if its last rider is within this many seconds of its first.
const together_seconds = 20

// `margin` is the seconds from the last rider's arrival to the rain, and is negative if she's late.
pub data Outcome { spread: Int, margin: Int, soaked: Size }

// Returns none until everybody is home.
pub fn judge(home_at: [Size?], rain_at: Int) -> Outcome? {
  var first = try try home_at.first(), last = 0, soaked: Size = 0
  for arrival in home_at {
    time = try arrival
    first = min(first, time)
    last = max(last, time)
    if time > rain_at { soaked += 1 }
  }

  Outcome { spread: last - first, margin: rain_at - last, soaked }
}

pub fn Outcome.is_together(self) -> Bool { @spread <= together_seconds }

pub fn Outcome.is_won(self) -> Bool { @is_together() and @soaked == 0 }

expect judge([100, none], 500) is none
expect judge([130, 100, 110], 120) == Outcome { spread: 30, margin: -10, soaked: 1 }

test "it takes being both together and dry, to the second" {
  (last, rain_at, is_won) = each((120, 120, true), (121, 500, false), (120, 119, false))
  expect judge([100, last], rain_at).map(outcome => outcome.is_won()) == is_won
}
