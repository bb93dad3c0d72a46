// The ride chart: each rider's reserve around the loop, under the hills and horses that emptied it.
import extra/tui { Frame, Style }
import ../club { Member }
import ../course
import ../horse { Pasture }
import ../logbook { Logbook, Page }
import ../ride { Ride }
import ../words
import ./profile
import ./roster { Mood }

// The names are on the left of the strips, and a table of figures is on their right.
const name_columns = 6
const figure_columns = 8
const figure_count = 5
const profile_rows = 3

pub const rows = profile_rows + club.size + 2

const muted = Style { dim: true }

pub fn draw(edit frame: Frame, today: Ride, book: Logbook) {
  width = frame.columns - name_columns - figure_count * figure_columns - 1
  var hills = Frame.new((width, profile_rows))
  profile.draw(edit hills, today)
  frame.put_frame(name_columns, 0, hills)

  figures_at = name_columns + width
  names = Pasture.all.map(pasture => pasture.horse_name.pad_start(figure_columns)).join("")
  frame.put(figures_at, profile_rows - 2, "   Reserve spent chasing    Time Gave in", muted)
  frame.put(figures_at, profile_rows - 1, "{names}   empty  pushes", muted)

  for index, page in book.pages {
    (member, row) = (today.riders[index].member, profile_rows + index)
    frame.put(1, row, member.title, Style { bold: true })
    draw_strip(edit frame, row, width, page)
    frame.put(figures_at, row, "", muted)
    for cost in page.chase_costs {
      append_figure(edit frame, cost > 0, share(cost, member), :excited)
    }

    append_figure(edit frame, page.seconds_empty > 0, words.stopwatch(page.seconds_empty), :empty)
    append_figure(edit frame, page.gave > 0, share(page.gave, member), :fresh)
  }

  draw_key(edit frame, rows - 2, width)
}

fn share(joules: Int, member: Member) -> Text { "{(100 * joules).ceil_div(member.full_reserve)}%" }

fn draw_strip(edit frame: Frame, row: Int, width: Int, page: Page) {
  for column in 0..width {
    (start, end) = (column * course.length / width, (column + 1) * course.length / width)
    worst = page.worst_between(start, end) else return

    // Bars run from one eighth to seven, so that an empty one shows and full rows don't touch.
    bar = profile.block(1 + (worst.lowest_percent * 6 + 50) / 100)
    color = roster.mood(worst.lowest_percent, worst.chased).color
    frame.put(name_columns + column, row, bar, Style { color })
  }
}

fn append_figure(edit frame: Frame, applies: Bool, figure: Str, mood: Mood) {
  if applies {
    frame.append(figure.pad_start(figure_columns), Style { color: mood.color })
  } else {
    frame.append("-".pad_start(figure_columns), muted)
  }
}

table key_entry(mood: Mood) -> Str {
  :fresh   => "▇ fresh"
  :tiring  => "▃ tiring"
  :empty   => "▁ nearly empty"
  :excited => "▅ chasing a horse"
}

fn draw_key(edit frame: Frame, row: Int, width: Size) {
  frame.put(1, row, "km", muted)
  for along in 0..course.length by 5 * course.kilometer {
    column = name_columns + profile.column_of(along, width)
    frame.put(column, row, "{along / course.kilometer}", muted)
  }

  frame.put(name_columns, row + 1, "Reserve:", muted)
  for mood in Mood.all {
    frame.append("  {key_entry(mood)}", Style { color: mood.color })
  }
}
