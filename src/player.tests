// Plays the game by its keys, with no terminal, for the tests that read its screen.
import extra/term_ui as ui
import ./app { App }
import ./club { Member }
import ./habits { Habits }
import ./sightings { marked, roster_entry }
import ./view
import ./weather { Sunday }

pub const up = "\x1b[A"
pub const down = "\x1b[B"
pub const right = "\x1b[C"
pub const left = "\x1b[D"

pub const brisk_ride = Habits { pace: 31, waiting: :at_hilltops }
pub const hard_ride = Habits { pace: 34, waiting: :at_hilltops }

pub data Player { state: App, session: ui.Session }

pub fn Player.new(sunday: Sunday = 1, agreed: Habits = Habits {}) -> Player {
  Player { state: App.new(sunday, agreed), session: ui.Session.new((80, 24)) }
}

// Starts on the road screen, paused before the start, and presses these keys.
pub fn Player.ordering(keys: Str, agreed: Habits = brisk_ride) -> Player {
  var player = Player.new(1, agreed)
  player.press("?{keys}")
  player
}

pub fn Player.at_second(sunday: Sunday, second: Int, agreed: Habits = brisk_ride) -> Player {
  var player = Player.new(sunday, agreed)
  player.press(" ")
  for _ in 0..second { player.state.play() }
  player
}

pub fn Player.screen(edit self) -> Text {
  @session.render((edit provider) => with ui.View = edit provider { view.show(edit @state) }).text()
}

pub fn Player.press(edit self, keys: Str) {
  @session.send_keys(keys)
  _ = @screen()
}

pub fn Player.let_beats_pass(edit self, beats: Int) {
  for _ in 0..beats {
    @session.advance(50ms)
    _ = @screen()
  }
}

pub fn Player.ride_to(edit self, meters: Int) {
  if @state.is_paused { @press(" ") }
  while @state.is_moving() and @state.ride.road.spots.all(spot => spot.along < meters * 100) {
    @state.play()
  }
}

// Returns the last screen of a ride.
pub fn Player.finish(edit self) -> Text {
  @ride_to(40_000)
  @screen()
}

// Rides up Chapel Hill, presses Tab until the last group is shown, and returns its last rider.
pub fn Player.look_back_on_the_hill(edit self) -> Size {
  @ride_to(5500)
  expect @state.ride.groups().size > 1 and marked(@screen()) == []

  @press("\t".repeat(@state.ride.groups().size - 1))
  @state.ride.last_rider()
}

// Returns what the roster says that a rider is doing, by its first word.
pub fn Player.doing(edit self, member: Member) -> Text { roster_entry(@screen(), Int(member))[1] }
