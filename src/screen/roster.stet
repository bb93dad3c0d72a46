// Each rider's reserve, and what she's doing.
import extra/tui { Color, Frame, Style }
import ../club { Member }
import ../effort { Conditions }
import ../habits { Habits }
import ../orders { Orders }
import ../ride { Ride }
import ../rider { Rider }

// The orders have a row of their own, under the riders.
const rider_rows = 4
pub const rows = rider_rows + 1
const columns = 3
const gauge_cells = 6
const walking_kmh = 5

pub table Mood | color: Color {
  fresh        | :green
  tiring       | :yellow
  empty        | :red
  excited      | :magenta
}

pub fn mood(percent_left: Int, is_chasing: Bool) -> Mood {
  if is_chasing { return :excited }
  if percent_left >= 50 { :fresh } else if percent_left >= 15 { :tiring } else { :empty }
}

pub fn draw(edit frame: Frame, today: Ride, agreed: Habits, marked: Size?) {
  for index, her in today.riders {
    (left, row) = (1 + index / rider_rows * (frame.columns / columns), index % rider_rows)
    color = mood(her.percent_left(), today.roles[index] is :chasing_horse).color
    if marked == index { frame.put(left - 1, row, "▸", Style { bold: true }) }
    frame.put(left, row, her.member.title, Style { color, bold: true, reverse: marked == index })
    if agreed.orders.is_excused(index) { frame.append("*", Style { bold: true }) }
    frame.put(left + 5, row, "·".repeat(gauge_cells), Style { dim: true })
    frame.put(left + 5, row, gauge(her.percent_left()), Style { color })
    frame.put(left + 6 + gauge_cells, row, activity(today, index, agreed), Style {
      bold: today.roles[index] is :leading(_) | :towing,
    })
  }

  draw_orders(edit frame, agreed.orders)
}

const order_keys = [("A-L", "pick"), ("s", "excuse*"), ("h", "help")]

fn draw_orders(edit frame: Frame, given: Orders) {
  pairs =
    given.pairs.map(pair => "{Member.all[pair.helper].title} helps {Member.all[pair.friend].title}")
  frame.put(1, rider_rows, pairs.join(", "), Style { bold: true })

  width = order_keys.sum(((key, meaning)) => key.size + meaning.size + 3)
  frame.put(frame.columns - width - 1, rider_rows, "", Style {})
  for (key, meaning) in order_keys {
    frame.append("  {key}", Style { color: :cyan, bold: true })
    frame.append(" {meaning}", Style {})
  }
}

fn gauge(percent: Int) -> Text {
  halves = (percent * gauge_cells * 2).ceil_div(100)
  "━".repeat(halves / 2) + "╸".repeat(halves % 2)
}

fn activity(today: Ride, index: Size, agreed: Habits) -> Text {
  her = today.riders[index]
  is_crawling = effort.to_kmh(her.speed) <= walking_kmh
  match today.roles[index] {
    _ if today.home_at[index] is not none => "home"
    _ if her.speed == 0 => "waiting"
    _ if her.gave > 0 => "pushing"
    :going_back(_) => "going back"
    _ if is_crawling and today.is_waiting(index, agreed) => "waiting"
    :towing => "towing"
    :chasing_horse => "racing horse!"
    :leading(_) if her.is_spent => "nothing left"
    _ if her.is_spent => "dropping back"
    :sitting_up(_) => "sitting up"
    :drifting_back => "swinging off"
    :leading(_) if today.groups().has([index]) => "alone"
    :leading(_) => "on the front"
    :following => benefit(her, today.weather.conditions_at(today.road.spots[index].along))
  }
}

// Says how much of her effort a follower's shelter is saving her.
fn benefit(her: Rider, open_road: Conditions) -> Text {
  alone = effort.watts(her.member.kilograms, her.speed, open_road)
  if alone == 0 { return "freewheeling" }
  if her.shelter == 0 { return "in the wind" }

  sheltered =
    effort.watts(her.member.kilograms, her.speed, Conditions { ..open_road, shelter: her.shelter })
  "saving {100 * (alone - sheltered) / alone}%"
}

expect gauge(0) == "" and gauge(1) == "╸" and gauge(50) == "━━━" and gauge(100) == "━━━━━━"
