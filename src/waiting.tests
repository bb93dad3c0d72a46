const lay_by = course.hilltops[0] + parking_length

test "the last group waits for nobody" {
  expect group_speed(800, each(0, lay_by, course.length), none, each(Waiting.all)) == 800
}

test "each habit waits in its own way" {
  expect group_speed(800, lay_by, 500, :for_nobody) == 800
  expect group_speed(800, lay_by, 500, :at_hilltops) == 0
  expect group_speed(800, lay_by + each(-100, 100) * meter, 500, :at_hilltops) == 800
  expect group_speed(800, 0, 500, :at_once) == 300
  expect group_speed(800, 0, 0, :at_once) == walking_speed
}

test "every group stops once it's home" {
  expect group_speed(800, course.length + parking_length, 500, each(Waiting.all)) == 0
}
