// What the screen shows, and what each key does.
import extra/term_ui as ui
import extra/tui { Run, Style }
import ./app { App }
import ./club { Member }
import ./course
import ./effort
import ./groups { Group }
import ./ride { Ride }
import ./screen/briefing
import ./screen/chart
import ./screen/profile
import ./screen/roster
import ./screen/scene
import ./stars
import ./words

const min_columns = 80
const min_rows = 24

pub fn show(edit state: App) {
  ui.with_size((columns, rows) => {
    if columns < min_columns or rows < min_rows {
      return ui.text("The club is waiting for a terminal of at least {min_columns} by {min_rows}.")
    }

    if state.is_moving() and ui.every("ride", state.playback().beat) { state.play() }
    title_bar(state)
    match state.screen {
      :briefing => briefing.show(state.ride)
      :road => road_page(state, rows)
      :chart => chart_page(state)
    }

    habits_bar(state)
    help_bar(state)
  })

  handle_keys(edit state)
}

fn handle_keys(edit state: App) {
  ui.intercept_keys(event => {
    state.forget_refusal()
    if state.needs_helper is none { return false }

    state.choose_helper(
      Member.all.first_where(member => event == :key(:char(member.initial()), :plain))
    )

    // Ctrl-C still has to quit.
    event is not :key(_, :ctrl)
  })

  if ui.is_pressed(:up) { state.change_pace(1) }
  if ui.is_pressed(:down) { state.change_pace(-1) }
  if ui.is_pressed(:right) { state.change_turn(1) }
  if ui.is_pressed(:left) { state.change_turn(-1) }
  if ui.is_pressed(:char('w')) { state.cycle_waiting() }

  space_help = if state.is_paused { "ride" } else { "pause" }
  if not state.ride.is_over() and ui.is_pressed(:char(' '), help: space_help) {
    state.toggle_pause()
  }

  if ui.is_pressed(:char('f'), help: if state.is_moving() { "playback" } else { "" }) {
    state.cycle_playback()
  }

  chart_help = if state.screen is :chart { "road" } else { "chart" }
  if ui.is_pressed(:char('c'), help: chart_help) { state.toggle_chart() }
  if state.screen is :road { handle_road_keys(edit state) }

  if ui.is_pressed(:char('?'), help: if state.screen is :briefing { "road" } else { "route" }) {
    state.toggle_briefing()
  }

  // These throw the ride away, so a stray key doesn't reach them while it's moving.
  if not state.is_moving() {
    if ui.is_pressed(:char('r'), help: "restart") { state.ride_again() }
    if ui.is_pressed(:char('n'), help: "next Sunday") { state.next_sunday() }
  }

  if ui.is_pressed(:char('q'), help: "quit") { ui.quit() }
}

fn handle_road_keys(edit state: App) {
  if ui.is_pressed(:tab, help: "group") { state.mark_next_group() }
  for member in Member.all {
    if ui.is_pressed(:char(member.initial())) { state.toggle_mark(member) }
  }

  if ui.is_pressed(:char('s')) { state.toggle_excused() }
  if ui.is_pressed(:char('h')) { state.toggle_helper() }
}

fn title_bar(state: App) {
  today = state.ride
  forecast = if today.is_raining() {
    "RAINING"
  } else {
    "rain in {(today.rain_at - today.seconds).ceil_div(60)} min"
  }

  playback = if today.is_over() {
    "home"
  } else if state.is_paused {
    "paused"
  } else {
    state.playback().symbol
  }

  ui.row(
    () => {
      ui.label(
        " The Sunday Bunch · Sunday {state.sunday}",
        style: Style { bold: true },
        width: :fill,
      )
      ui.label("{playback} · {words.clock(today.seconds)} · {forecast} ")
    },
    style: Style { reverse: true },
  )
}

fn road_page(state: App, rows: Size) {
  ui.canvas(
    height: :fixed(3 + (rows - min_rows) / 4),
    (edit frame) => profile.draw(edit frame, state.ride),
  )
  group = state.shown_group()
  ui.row(() => {
    ui.label(" {whereabouts(state.ride, group)}", width: :fill)
    if not state.ride.is_over() {
      ui.label("{effort.to_kmh(state.ride.speed_of(group))} km/h ", style: Style { bold: true })
    }
  })

  ui.canvas((edit frame) => scene.draw(edit frame, state.ride, group, state.marked))
  ui.label(state.remark, style: Style { italic: true }, align: :center)
  groups_bar(state)
  ui.canvas(
    height: :fixed(roster.rows),
    (edit frame) => roster.draw(edit frame, state.ride, state.habits, state.marked),
  )
}

fn chart_page(state: App) {
  ui.canvas(
    height: :fixed(chart.rows),
    (edit frame) => chart.draw(edit frame, state.ride, state.logbook),
  )
  ui.spacer()
  if state.ride.outcome() is some(outcome) {
    color: tui.Color = if outcome.is_won() { :green } else { :yellow }
    times_empty = state.logbook.times_empty()
    ui.label(
      "{stars.symbols(outcome, times_empty)}  {outcome.verdict()}",
      style: Style { color, bold: true },
      align: :center,
    )
    for line in stars.missed(outcome, times_empty) { ui.label(line, align: :center) }
  } else {
    groups_bar(state)
  }

  ui.spacer()
}

fn whereabouts(today: Ride, group: Group) -> Text {
  along = today.road.spots[group[0]].along
  if along >= course.length { return "The cafe" }

  leg = course.leg_at(along)
  wind = words.wind(today.weather.wind(leg.heading))
  "km {words.kilometers(along)} · {leg.title} · {words.slope(leg.grade)} · {wind}"
}

// Shows each group by its riders' initials, with the gaps between them if there's room.
fn groups_bar(state: App) {
  (on_road, spots) = (state.ride.groups(), state.ride.road.spots)
  var runs = List<Run>()
  for place, group in reverse on_road {
    initials = group.reversed().map(index => state.ride.riders[index].member.title[..1]).join("")
    runs.push(Run {
      text: "[{initials}]",
      style: Style { bold: true, reverse: place == state.shown_place() },
    })

    if on_road.get(place - 1) is some(ahead) {
      gap = (spots[ahead[ahead.size - 1]].along - spots[group[0]].along) / course.meter
      runs.push(Run {
        text: if on_road.size <= 7 { " {gap} m " } else { " · " },
        style: Style { color: :red },
      })
    }
  }

  ui.styled_text(runs, wraps: false, align: :center)
}

fn help_bar(state: App) {
  style = Style { color: :yellow, bold: true }
  if state.needs_helper is some(friend) {
    ui.label(
      " Who helps {friend.title}? Press her capital, from A to L. Any other key cancels.",
      style: style,
    )
  } else if state.refusal is some(why) {
    ui.label(" {why.reason()}", style: style)
  } else {
    ui.key_help()
  }
}

fn habits_bar(state: App) {
  ui.styled_text(
    habit("↑↓", "Pace", "{state.habits.pace} km/h")
      + habit("←→", "Turns of", state.habits.turn.title)
      + habit("w", "Wait", state.habits.waiting.title),
    wraps: false,
  )
}

fn habit(keys: Str, name: Str, value: Str) -> List<Run> {
  [
    Run { text: " {keys} ", style: Style { color: :cyan, reverse: true } },
    Run { text: " {name} " },
    Run { text: value.pad_end(14), style: Style { color: :cyan, bold: true } },
  ]
}
