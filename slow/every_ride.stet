// Rides every Sunday with every set of fixed habits, since a gridlock may show in only a few.
// Then it rides each of them again with orders, which in half of the rides keep changing.
// It takes 10 to 20 minutes on four cores: stet run slow/every_ride.stet
import cores
import random
import /src/course { meter }
import /src/effort
import /src/habits { Habits, Turn, Waiting }
import /src/ride { Ride }
import /src/weather { Sunday }
import /test/marshal { Marshal }
import /test/roadside
import /test/samples { give_any_order }

// With no seed, there are no orders.
data Entry { sunday: Sunday, agreed: Habits, seed: Int? = none }

Entry is Shown {
  fn text(self) -> Text {
    "Sunday {@sunday} at {@agreed.pace}, {@agreed.turn.title} turns, {@agreed.waiting.title}"
      + (@seed.map(seed => ", orders from seed {seed}") else "")
  }
}

fn every_entry() -> List<Entry> {
  var entries = List<Entry>()
  for sunday in 1..=weather.sunday_count {
    for pace in 20..=40 {
      for turn in Turn.all {
        for waiting in Waiting.all {
          entries.push(Entry { sunday, agreed: Habits { pace, turn, waiting } })
        }
      }
    }
  }

  entries + List.filled_by(entries.size, seed => Entry { ..entries[seed], seed })
}

// Returns what went wrong in this ride, if anything did. It has a loop of its own, since
// `rides.play` would panic at a gridlock, and not say which ride that was.
fn fault_in(entry: Entry) -> Text? {
  var today = Ride.new(weather.on(entry.sunday)), whole_at = 0, drifted_for = List.filled(12, 0)
  var agreed = copy entry.agreed, rng = random.new(entry.seed else 0), seen = Marshal.new()
  if entry.seed is not none { agreed.orders = samples.any_orders(edit rng) }

  while not today.is_over() {
    if today.seconds > 4 * 3600 { return "they're still out after four hours" }
    if entry.seed is some(seed) and seed % 2 == 0 and rng.below(5 + seed % 400) == 0 {
      give_any_order(edit agreed.orders, edit rng)
    }

    before = copy today
    today.step(agreed)
    if roadside.whiplash(before, today, entry.agreed.waiting) is some(why) { return why }
    seen.watch(before, today, agreed)

    is_whole = today.groups().size == 1
    for index, spot in today.road.spots {
      if today.riders[index].speed > 0 { drifted_for[index] += 1 }
      if today.roles[index] is not :drifting_back { drifted_for[index] = 0 }
      if drifted_for[index] > 300 { return "a rider has been swinging off for five minutes" }

      if today.roles[index] is not :leading(_) | :towing { continue }
      if is_whole { whole_at = spot.along }

      has_left_early = course.hilltops.any(top => whole_at < top < spot.along - 80 * meter)
      if has_left_early and entry.agreed.waiting is :at_hilltops {
        return "a leader left a hilltop before the club was whole"
      }

      if spot.along > course.length + 80 * meter { return "a leader rode on past the cafe" }
    }
  }

  seen.fault()
}

fn main() -> u8 {
  entries = every_entry()
  faults = cores.map(entries, fault_in)
  for at, fault in faults {
    if fault is some(why) { Console.print("{entries[at]}: {why}") }
  }

  failed = faults.count(fault => fault is not none)
  Console.print("{failed} of {entries.size} rides went wrong.")
  if failed == 0 { 0 } else { 1 }
}
