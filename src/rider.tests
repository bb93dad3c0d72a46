const still_air = air.Wind { head: 0, left: 0 }
const flat = Conditions { grade: 0, wind: still_air }
const hill = Conditions { grade: 60, wind: still_air }

// Ada and Cleo start in the same lane, with Cleo behind.
fn ride_pair(seconds: Int, kmh: Size, conditions: Conditions) -> (Rider, Rider, Int) {
  var ada = Rider.new(:ada), cleo = Rider.new(:cleo), on = Road.new(3)
  for _ in 0..seconds {
    spots = on.spots
    ada.pedal(edit on, spots, conditions, effort.from_kmh(kmh))
    cleo.pedal(edit on, spots, conditions, effort.from_kmh(kmh))
  }

  (ada, cleo, on.spots[0].along - on.spots[2].along)
}

test "on the flat, the stronger rider tires in the wind while the weaker rests on her wheel" {
  (ada, cleo, gap) = ride_pair(200, 36, flat)
  expect ada.shelter == 0 and ada.percent_left() == 52
  expect cleo.shelter == 40 and cleo.percent_left() == 100
  expect gap == 250
}

test "on a hill, a rider holds the wheel until her reserve is gone, and then drops back" {
  (_, early, early_gap) = ride_pair(100, 22, hill)
  expect not early.is_spent and early_gap == 250

  (_, late, late_gap) = ride_pair(300, 22, hill)
  expect late.is_spent and late.reserve == 0 and late_gap > 1500
}
