const still_air = air.Wind { head: 0, left: 0 }
const flat = Conditions { grade: 0, wind: still_air }
const hill = Conditions { grade: 60, wind: still_air }

// Ada and Cleo start in the same lane, with Cleo behind.
fn ride_pair(seconds: Int, kmh: Size, conditions: Conditions) -> (Rider, Rider, Int) {
  var ada = Rider.new(:ada), cleo = Rider.new(:cleo), on = Road.new(3)
  for _ in 0..seconds {
    spots = on.spots
    ada.pedal(edit on, spots, conditions, effort.from_kmh(kmh))
    cleo.pedal(edit on, spots, conditions, effort.from_kmh(kmh))
  }

  (ada, cleo, on.spots[0].along - on.spots[2].along)
}

test "on the flat, the stronger rider tires in the wind while the weaker rests on her wheel" {
  (ada, cleo, gap) = ride_pair(200, 36, flat)
  expect ada.shelter == 0 and ada.percent_left() == 52
  expect cleo.shelter == 40 and cleo.percent_left() == 100
  expect gap == 250
}

test "on a hill, a rider holds the wheel until her reserve is gone, and then drops back" {
  (_, early, early_gap) = ride_pair(100, 22, hill)
  expect not early.is_spent and early_gap == 250

  (_, late, late_gap) = ride_pair(300, 22, hill)
  expect late.is_spent and late.reserve == 0 and late_gap > 1500
}

// Returns a member after a second of climbing by herself, in which she tried to hold her speed.
fn after_climbing(was: Rider, offer: Push) -> Rider {
  var her = was, on = Road.new(4)
  for other in 0..Int(was.member) { _ = on.advance(other, 5000) }
  spots = on.spots
  her.pedal(edit on, spots, hill, was.speed, offer)
  her
}

// Returns Dot at a speed at which the hill takes this much from her reserve each second.
fn dot_losing(joules: Int, reserve: Size) -> Rider {
  speed = List
      .filled_by(1000, each => each)
      .first_where(each => effort.watts(70, each, hill) == 145 + joules)
    else panic("no speed takes that")
  Rider { member: :dot, reserve, speed }
}

test "a push takes over what the hill would take from a reserve, up to 50 joules, and the helper pays" {
  (unpushed, pushed, extra) = each((30, 0, 30), (70, 20, 50), (0, 0, 0))
  dot = dot_losing(unpushed, 5000)
  expect after_climbing(dot, 0).reserve == 5000 - unpushed
  expect after_climbing(dot, max_push).reserve == 5000 - pushed

  was = Rider { member: :ada, reserve: 10_000, speed: 450 }
  var ada = after_climbing(was, 0)
  alone = ada.reserve
  ada.pay_for_push(was, after_climbing(dot, max_push).received)
  expect ada.reserve == alone - extra
}

test "a push lets an empty rider hold a pace that takes up to 50 joules, and no more" {
  expect after_climbing(dot_losing(30, 0), 0).is_spent
  expect not after_climbing(dot_losing(30, 0), max_push).is_spent
  expect after_climbing(dot_losing(70, 0), max_push).is_spent
}
