const brisk = Habits { pace: 31, turn: :one_minute, waiting: :at_hilltops }

fn App.play_to_the_end(edit self) {
  @toggle_pause()
  while @is_moving() { @play() }
}

test "the same Sunday and habits give the same ride and chart, at any playback speed" {
  var state = App.new(5, brisk)
  state.play_to_the_end()
  (first_ride, first_book) = (state.ride, state.logbook)

  state.ride_again()
  for _ in 0..each(0..3) { state.cycle_playback() }
  state.play_to_the_end()
  expect state.ride == first_ride and state.logbook == first_book
}

test "the next Sunday has its own weather, and all three habits carry over" {
  var state = App.new(5, brisk)
  state.next_sunday()
  expect state.habits == brisk and state.ride == Ride.new(weather.on(6))
}

test "only the normal playback slows down, and only while a horse gallops" {
  (presses, chosen, with_horse) =
    each((0, Playback.normal, Playback.slow), (1, :fast, :fast), (2, :slow, :slow))
  var state = App.new(1)
  for _ in 0..presses { state.cycle_playback() }
  state.toggle_pause()
  for (meters, expected) in [(4000, chosen), (4300, with_horse), (4900, chosen)] {
    while state.ride.road.spots.all(spot => spot.along < meters * 100) { state.play() }
    expect state.playback() == expected
  }
}
