// How a ride is judged.
import ./words

// The club is home together if its last rider is within this many seconds of its first.
const together_seconds = 20

// `margin` is the seconds from the last rider's arrival to the rain, and is negative if she's late.
pub data Outcome { spread: Int, margin: Int, soaked: Size }

// Whether everybody beat the rain, and came within 20 seconds of everybody else.
pub spec fn is_a_win(home_at: [Size?], rain_at: Int) -> Bool {
  every one in home_at {
    every other in home_at {
      one is some(time) and other is some(other_time) and time <= min(rain_at, other_time + 20)
    }
  }
}

// Returns none until everybody is home.
pub fn judge(home_at: [Size?], rain_at: Int) -> Outcome? {
  claim (result is none) == (home_at.is_empty() or any arrival in home_at { arrival is none })
  claim if result is some(judged) { judged.is_won() == is_a_win(home_at, rain_at) }
  claim if result is some(judged) {
    judged.soaked == home_at.count(arrival => arrival is some(time) and time > rain_at)
  }

  var first = try try home_at.first(), last = 0, soaked: Size = 0
  for at, arrival in home_at {
    invariant every seen in home_at[..at] { seen is some(time) and first <= time <= last }
    invariant home_at.has(first) and (at == 0 or home_at.has(last)) and (at > 0 or last == 0)

    time = try arrival
    first = min(first, time)
    last = max(last, time)
    if time > rain_at { soaked += 1 }
  }

  Outcome { spread: last - first, margin: rain_at - last, soaked }
}

pub fn Outcome.is_together(self) -> Bool { @spread <= together_seconds }

pub fn Outcome.is_won(self) -> Bool { @is_together() and @soaked == 0 }

pub fn Outcome.verdict(self) -> Text {
  (apart, margin) = (words.span(@spread), words.span(@margin.abs()))
  match (@is_together(), @soaked == 0) {
    (true, true) => "Home together, {margin} before the rain. Cake all around!"
    (true, false) => "Home together, but the rain beat you by {margin}."
    (false, true) => "Everybody's dry, but you came home {apart} apart."
    (false, false) => "You came home {apart} apart, and {@soaked} of you got soaked."
  }
}

expect judge([100, none], 500) is none
expect judge([130, 100, 110], 120) == Outcome { spread: 30, margin: -10, soaked: 1 }

test "it takes being both together and dry, to the second" {
  (last, rain_at, is_won) = each((120, 120, true), (121, 500, false), (120, 119, false))
  expect judge([100, last], rain_at).map(outcome => outcome.is_won()) == is_won
}

test "the verdict says what went right or wrong, and by how much" {
  (last, rain_at, expected) = each(
    (110, 200, "Home together, 1 min 30 s before the rain. Cake all around!"),
    (110, 90, "Home together, but the rain beat you by 20 s."),
    (150, 200, "Everybody's dry, but you came home 50 s apart."),
    (150, 120, "You came home 50 s apart, and 1 of you got soaked."),
  )
  expect judge([100, last], rain_at).map(outcome => outcome.verdict()) == expected
}
