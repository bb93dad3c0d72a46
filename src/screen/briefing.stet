// The talk before the ride: the forecast, the route, and how to read the road.
import extra/term_ui as ui
import extra/tui { Run, Style }
import ../club { Member }
import ../course { Leg }
import ../horse { Pasture }
import ../ride { Ride }
import ../weather { Weather }
import ../words

pub fn show(today: Ride) {
  sky = today.weather
  ui.column(height: :fill, gap: 1, padding: (1, 0), () => {
    ui.column(() => {
      ui.label(
        "Get all twelve home together before the rain comes at {words.clock(today.rain_at)}.",
        style: Style { bold: true },
      )
      ui.label(
        "There's a {sky.strength.name} wind from the {sky.wind_from.name}. You can change habits as you ride."
      )
    })

    ui.column(() => for leg in Leg.all { ui.styled_text(route_row(leg, sky), wraps: false) })
    ui.column(() => {
      ui.text(advice())
      ui.label("On the road, A-L picks a rider, s excuses her from turns, h names her helper.")
    })
  })
}

fn route_row(leg: Leg, sky: Weather) -> List<Run> {
  wind = sky.wind(leg.heading)
  pasture = Pasture.all.first_where(each => course.leg_at(each.start) == leg)
  [
    Run { text: "km {words.kilometers(leg.start()).pad_start(4)}  ", style: Style { dim: true } },
    Run { text: leg.title.pad_end(16) },
    Run { text: words.slope(leg.grade).pad_end(12), style: hardship(leg.is_hill()) },
    Run { text: words.wind(wind).pad_end(27), style: hardship(wind.head >= 0) },
    Run {
      text: pasture.map(each => "♞ {each.horse_name}") else "",
      style: Style { color: :magenta },
    },
  ]
}

fn hardship(is_hard: Bool) -> Style {
  Style { color: if is_hard { :yellow } else { :usual } }
}

fn advice() -> Text {
  excitable = Member.all.filter(member => member.temper is not :calm).map(member => member.title)
  "A wheel gives shelter (░), but that's little help uphill. Short turns break the rhythm, and "
    + "long ones drain the leader. A rider whose reserve (━━╸··) runs out drops back. "
    + "{words.listed(excitable)} will chase any horse."
}
