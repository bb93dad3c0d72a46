test "a west wind comes from each side in turn" {
  westerly = Weather { wind_from: :west, strength: :fresh }
  expect westerly.wind(:east) == Wind { head: -444, left: 0 }
  expect westerly.wind(:north) == Wind { head: 0, left: 444 }
  expect westerly.wind(:west) == Wind { head: 444, left: 0 }
  expect westerly.wind(:southwest) == Wind { head: 313, left: -313 }
}

test "no two Sundays have the same weather" {
  for sunday in 1..=sunday_count {
    for earlier in 1..sunday { expect on(earlier) != on(sunday) }
  }
}
