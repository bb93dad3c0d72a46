const flat = Conditions { grade: 0, wind: Wind { head: 0, left: 0 } }
const hill = Conditions { ..flat, grade: 60 }

fn percent_saved_on_a_wheel(kmh: Size, conditions: Conditions) -> Int {
  alone = watts(72, from_kmh(kmh), conditions)
  sheltered = watts(72, from_kmh(kmh), Conditions { ..conditions, shelter: 41 })
  100 * (alone - sheltered) / alone
}

expect watts(72, from_kmh(30), flat) == 162
expect watts(72, from_kmh(30), Conditions { ..flat, grade: -60 }) == 0

test "a speed reads back in km/h as it was set" {
  kmh = each(0..70)
  expect to_kmh(from_kmh(kmh)) == kmh
}

test "shelter saves a third on the flat, and little uphill" {
  expect percent_saved_on_a_wheel(30, flat) == 33
  expect percent_saved_on_a_wheel(14, hill) == 2
}

test "a rider holds the pace with her last joule, and not without it" {
  pace = from_kmh(14)
  power = watts(Member.dot.kilograms, pace, hill)
  needed = power - Member.dot.cruise_watts
  expect affordable_speed(:dot, needed, pace, hill) == pace
  expect reserve_after(:dot, needed, power) == 0
  expect affordable_speed(:dot, needed - 1, pace, hill) < pace
}

test "an empty rider still climbs into a gale" {
  gale = Conditions { ..hill, wind: Wind { head: from_kmh(40), left: 0 } }
  expect affordable_speed(each(Member.all), 0, from_kmh(30), gale) > from_kmh(5)
}

test "rest refills a reserve slowly, and only to the brim" {
  expect reserve_after(:dot, 1000, 105) == 1010
  expect reserve_after(:dot, 13_999, 0) == 14_000
}
