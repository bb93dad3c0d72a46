const leader = Spot { along: 0, lane: 2 }
const on_her_wheel = Spot { along: -230, lane: 2 }
const at_her_right_hip = Spot { along: -120, lane: 3 }
const at_her_left_hip = Spot { along: -120, lane: 1 }

fn shelter_at(here: Spot, head: Int, left: Int) -> Shelter {
  shelter([leader, here], here, Wind { head, left }.felt_at(800))
}

test "in still air, the shelter is straight behind, and fades with distance" {
  expect shelter_at(on_her_wheel, 0, 0) == 41
  expect shelter_at(at_her_right_hip, 0, 0) == 25
  expect shelter_at(Spot { along: -700, lane: 2 }, 0, 0) == 12
  expect shelter_at(Spot { along: -900, lane: 2 }, 0, 0) == 0
  expect shelter_at(Spot { along: 230, lane: 2 }, 0, 0) == 0
}

test "a crosswind moves the shelter to the lee side" {
  (left, lee, windward) =
    each((500, at_her_right_hip, at_her_left_hip), (-500, at_her_left_hip, at_her_right_hip))
  expect shelter_at(lee, 0, left) == 47
  expect shelter_at(windward, 0, left) == 0
  expect shelter_at(on_her_wheel, 0, left) == 0
}

test "a rider who is only alongside gives no shelter, even from half a wheel ahead" {
  beside = Spot { along: each(-1, -35), lane: each(1, 3) }
  expect shelter_at(beside, each(0, 444), 0) == 0
}

test "a tailwind that outruns the riders puts the shelter in front" {
  expect shelter_at(on_her_wheel, -900, 0) == 0
  expect shelter_at(Spot { along: 230, lane: 2 }, -900, 0) == 41
}

test "there's no shelter from air that moves with the riders" {
  expect shelter_at(on_her_wheel, -800, 0) == 0
}

test "nobody shelters herself" (along: i32, lane: road.Lane, head: i16, left: i16) {
  here = Spot { along, lane }
  expect shelter([here], here, Wind { head, left }) == 0
}
