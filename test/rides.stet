// Rides a Sunday for a test. Any `look` is given the ride before and after each second.
import /src/course { meter }
import /src/habits { Habits }
import /src/ride { Ride }
import /src/weather { Sunday }

// `meddle` is the player, who has her say before each second. The ride goes on until it's over, or
// until its first rider has done `meters`.
pub fn play(
  sunday: Sunday,
  take start: Habits,
  meddle: fn(edit Habits),
  look: fn(Ride, Ride, Habits),
  meters: Int? = none,
) -> Ride {
  var today = Ride.new(weather.on(sunday)), agreed = start
  while not today.is_over() {
    if meters is some(goal) and today.road.spots.any(spot => spot.along >= goal * meter) { break }
    if today.seconds >= 4 * 3600 { panic("they're still out after four hours") }

    meddle(edit agreed)
    before = copy today
    today.step(agreed)
    look(before, today, agreed)
  }

  today
}

pub fn watch(sunday: Sunday, agreed: Habits, look: fn(Ride, Ride), meters: Int? = none) {
  _ = play(sunday, agreed, (edit _) => {}, (before, after, _) => look(before, after), meters)
}

pub fn ridden(sunday: Sunday, agreed: Habits, meters: Int? = none) -> Ride {
  play(sunday, agreed, (edit _) => {}, (_, _, _) => {}, meters)
}
