// These tests watch whole rides, work out what the chart should say, and read it off the screen.
import ../app { App }
import ../habits { Habits }
import ../weather

// One second of one rider's ride.
data Second { along: Int, lost: Int, percent_left: Int, is_chasing: Bool, is_spent: Bool }

// Returns a finished ride, and each rider's seconds between the start line and the finish.
fn ride_with_diaries(sunday: weather.Sunday, agreed: Habits) -> (App, List<List<Second>>) {
  var state = App.new(sunday, agreed), diaries = List.filled(12, List<Second>())
  state.toggle_pause()
  while state.is_moving() {
    had = state.ride.riders.map(her => her.reserve)
    state.play()
    for index, her in state.ride.riders {
      along = state.ride.road.spots[index].along
      if not (0 <= along < 3_400_000) { continue }

      diaries[index].push(Second {
        along,
        lost: max(had[index] - her.reserve, 0),
        percent_left: 100 * her.reserve / Member.all[index].full_reserve,
        is_chasing: state.ride.roles[index] is :chasing_horse,
        is_spent: her.is_spent,
      })
    }
  }

  (state, diaries)
}

fn drawn(state: App, columns: Int) -> Frame {
  var frame = Frame.new((columns, rows))
  draw(edit frame, state.ride, state.logbook)
  frame
}

fn last_five_words(line: Str) -> List<Text> { line.words().map(word => "{word}").last_items(5) }

fn cost_figure(member: Member, diary: [Second], kilometer: Int) -> Text {
  chase = diary.filter(second => second.is_chasing and second.along / 100_000 == kilometer)
  lost = chase.sum(second => second.lost)
  if lost == 0 { "-" } else { "{(F64(100 * lost) / F64(member.full_reserve)).ceil()}%" }
}

fn time_figure(diary: [Second]) -> Text {
  spent = diary.count(second => second.is_spent)
  if spent == 0 { "-" } else { "{spent / 60}:{(spent % 60).zero_pad(2)}" }
}

test "each horse's cost is under its name, as a share of that rider's own reserve" {
  (sunday, pace) = each((1, 24), (2, 30), (9, 38))
  (state, diaries) = ride_with_diaries(sunday, Habits { pace, waiting: :at_hilltops })
  picture = drawn(state, 80).text()
  lines = picture.lines()
  expect last_five_words(lines[2]) == ["Biscuit", "Major", "Clover", "empty", "pushes"]
  for index, member in Member.all {
    (line, diary) = (lines[3 + index], diaries[index])
    costs = [4, 19, 30].map(kilometer => cost_figure(member, diary, kilometer))
    expect line.starts_with(" {member.title} ")
    expect last_five_words(line) == costs + [time_figure(diary), "-"]
    if member.temper is :calm { expect costs == ["-", "-", "-"] }
    if pace == 30 and member.temper is not :calm { expect not costs.has("-") }
  }
}

fn expected_bar(seconds: [Second]) -> (Char, tui.Color) {
  lowest = seconds.map(second => second.percent_left).min() else panic("she rode every stretch")
  color: tui.Color = match lowest {
    _ if seconds.any(second => second.is_chasing) => :magenta
    0..=14 => :red
    15..=49 => :yellow
    else => :green
  }

  ("▁▂▃▄▅▆▇".char_list()[[9, 25, 42, 59, 75, 92].count(step => lowest >= step)], color)
}

test "each bar shows the worst of its own stretch of the road" {
  (state, diaries) = ride_with_diaries(1, Habits { pace: 33 })
  for bar_count in [68, 340] {
    rows_drawn = drawn(state, bar_count + 47).runs()
    for index, diary in diaries {
      cells = rows_drawn[3 + index].flat_map(
        run => run.text.char_list().map(symbol => (symbol, run.style.color))
      )
      stretches = diary.chunks_by(second => second.along * bar_count / 3_400_000)
      expect cells[6..6 + bar_count] == stretches.map(seconds => expected_bar(seconds))
    }
  }
}
