// What the screen shows, and what each key does.
import extra/term_ui as ui
import extra/tui { Run, Style }
import ./app { App }
import ./screen/roster
import ./words

const min_columns = 80
const min_rows = 24

const bar = Style { reverse: true }

pub fn show(edit state: App) {
  ui.with_size((columns, rows) => {
    if columns < min_columns or rows < min_rows {
      return ui.text("The club is waiting for a terminal of at least {min_columns} by {min_rows}.")
    }

    if state.is_moving() and ui.every("ride", state.playback().beat) { state.play() }
    title_bar(state)
    road_page(state)
    habits_bar(state)
    ui.key_help()
  })

  handle_keys(edit state)
}

fn handle_keys(edit state: App) {
  if ui.is_pressed(:up) { state.change_pace(1) }
  if ui.is_pressed(:down) { state.change_pace(-1) }
  if ui.is_pressed(:right) { state.change_turn(1) }
  if ui.is_pressed(:left) { state.change_turn(-1) }
  if ui.is_pressed(:char('w')) { state.cycle_waiting() }

  space_help = if state.is_paused { "ride" } else { "pause" }
  if not state.ride.is_over() and ui.is_pressed(:char(' '), help: space_help) {
    state.toggle_pause()
  }

  if ui.is_pressed(:char('f'), help: if state.is_moving() { "playback" } else { "" }) {
    state.cycle_playback()
  }

  // These throw the ride away, so a stray key doesn't reach them while it's moving.
  if not state.is_moving() {
    if ui.is_pressed(:char('r'), help: "restart") { state.ride_again() }
    if ui.is_pressed(:char('n'), help: "next Sunday") { state.next_sunday() }
  }

  if ui.is_pressed(:char('q'), help: "quit") { ui.quit() }
}

fn title_bar(state: App) {
  today = state.ride
  forecast = if today.is_raining() {
    "RAINING"
  } else {
    "rain in {(today.rain_at - today.seconds).ceil_div(60)} min"
  }

  playback = if today.is_over() {
    "home"
  } else if state.is_paused {
    "paused"
  } else {
    state.playback().symbol
  }

  ui.row(() => {
    ui.label(
      " The Sunday Bunch · Sunday {state.sunday}",
      style: Style { ..bar, bold: true },
      width: :fill,
    )
    ui.label("{playback} · {words.clock(today.seconds)} · {forecast} ", style: bar)
  }, style: bar)
}

fn road_page(state: App) {
  ui.spacer()
  ui.canvas(height: :fixed(roster.rows), (edit frame) => roster.draw(edit frame, state.ride))
}

fn habits_bar(state: App) {
  ui.styled_text(
    habit("↑↓", "Pace", "{state.habits.pace} km/h")
      + habit("←→", "Turns of", state.habits.turn.title)
      + habit("w", "Wait", state.habits.waiting.title),
    wraps: false,
  )
}

fn habit(keys: Str, name: Str, value: Str) -> List<Run> {
  [
    Run { text: " {keys} ", style: Style { color: :cyan, reverse: true } },
    Run { text: " {name} " },
    Run { text: value.pad_end(14), style: Style { color: :cyan, bold: true } },
  ]
}
