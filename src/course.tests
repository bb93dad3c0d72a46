expect length == 34 * kilometer
expect hilltops == [6500 * meter, 22 * kilometer, 32 * kilometer]
expect height_at(22 * kilometer) == 165 * meter

test "the loop ends where it began" {
  expect height_at(length) == 0

  heading = each(0..4)
  outward = Leg.all.filter(leg => Int(leg.heading) == heading)
  back = Leg.all.filter(leg => Int(leg.heading) == heading + 4)
  expect outward.sum(leg => leg.meters) == back.sum(leg => leg.meters)
}

test "there's road on both sides of the line" {
  expect leg_at(-1) == :run_home
  expect leg_at(0) == :church_lane
  expect leg_at(2 * kilometer) == :mill_meadow
  expect leg_at(length) == :church_lane
}
