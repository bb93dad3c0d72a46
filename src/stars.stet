// The stars that a finished ride earns, for being quick and for being kind.
import ./club { Member }
import ./outcome { Outcome }
import ./words

const seconds_to_spare = 120
const max_seconds_empty = 120

pub type Star = won | early | kind

// `times_empty` has each member's time empty, in seconds.
pub fn is_earned(star: Star, judged: Outcome, times_empty: [Size]) -> Bool {
  // A loss earns none.
  claim if result { judged.is_won() }

  // A win earns one, another with two minutes to spare, and another if nobody was empty for longer.
  claim if judged.is_won() {
    result == match star {
      :won => true
      :early => judged.margin >= 2 * 60
      :kind => every seconds in times_empty { seconds <= 2 * 60 }
    }
  }

  judged.is_won() and match star {
    :won => true
    :early => judged.margin >= seconds_to_spare
    :kind => times_empty.all(seconds => seconds <= max_seconds_empty)
  }
}

pub fn symbols(judged: Outcome, times_empty: [Size]) -> Text {
  earned = Star.all.count(star => is_earned(star, judged, times_empty))
  "★".repeat(earned) + "☆".repeat(Star.all.size - earned)
}

// Returns a line for each star that was missed, which says what it needed.
pub fn missed(judged: Outcome, times_empty: [Size]) -> List<Text> {
  Star.all
    .filter(star => not is_earned(star, judged, times_empty))
    .map(star => "A star needed a win{condition(star, times_empty)}.")
}

fn condition(star: Star, times_empty: [Size]) -> Text {
  match star {
    :won => ": all twelve home together before the rain"
    :early => " with at least {seconds_to_spare / 60} min to spare"
    :kind => " with nobody empty for over {max_seconds_empty / 60} min{worst_off(times_empty)}"
  }
}

fn worst_off(times_empty: [Size]) -> Text {
  index = times_empty.find_max_by(seconds => seconds) else panic("the club has members")
  if times_empty[index] <= max_seconds_empty { return "" }
  ". {Member.all[index].title} was, for {words.stopwatch(times_empty[index])}"
}
