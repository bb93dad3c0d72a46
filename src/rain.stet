// The rain follows the club around the loop, and breaks when it reaches the finish.
import ./course { Leg, meter }
import ./habits
import ./weather { Weather }

// It moves like a tireless rider at this pace, so that hills and wind are fair to both. The club
// has to go a little faster than that, which is about all that its weakest riders can bear.
const pace: habits.Pace = 29

// In whole seconds, the legs' roundings could add up to bring the rain a minute early.
fn milliseconds_for(leg: Leg, today: Weather) -> Int {
  1000 * leg.meters * meter / habits.speed_for(pace, today.conditions_at(leg.start()))
}

fn lap_milliseconds(today: Weather) -> Int { Leg.all.sum(leg => milliseconds_for(leg, today)) }

// Returns the second at which it starts to rain. That's on a whole minute, as forecast.
pub fn starts_at(today: Weather) -> Int { lap_milliseconds(today) / 60_000 * 60 }

// Returns how far around the cloud has come. Riders who are ahead of it are on schedule.
pub fn cloud_at(today: Weather, seconds: Size) -> Int {
  var left = seconds * lap_milliseconds(today) / starts_at(today)
  for leg in Leg.all {
    needed = milliseconds_for(leg, today)
    if left < needed { return leg.start() + leg.meters * meter * left / needed }
    left -= needed
  }

  course.length
}

test "the cloud reaches the finish just as the rain starts" {
  today = weather.on(each(1..=weather.sunday_count))
  expect cloud_at(today, 0) == 0
  expect cloud_at(today, starts_at(today) - 1) < course.length
  expect cloud_at(today, starts_at(today)) == course.length
}

test "the rain starts when a tireless rider at 29 km/h would finish, rounded down to a minute" {
  today = weather.on(each(1..=weather.sunday_count))
  var seconds = 0.0
  for along in 0..course.length by 100 * meter {
    seconds += F64(100 * meter) / F64(habits.speed_for(29, today.conditions_at(along)))
  }

  expect F64(starts_at(today)) == (seconds / 60.0).floor() * 60.0
}
