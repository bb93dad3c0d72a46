// The rain follows the club around the loop, and breaks when it reaches the finish.
import ./course { Leg, meter }
import ./habits
import ./weather { Weather }

// It moves like a tireless rider at this pace, so that hills and wind are fair to both. The club
// has to go a little faster than that, which is about all that its weakest riders can bear.
const pace: habits.Pace = 29

fn seconds_for(leg: Leg, today: Weather) -> Int {
  leg.meters * meter / habits.speed_for(pace, today.conditions_at(leg.start()))
}

fn lap_seconds(today: Weather) -> Int { Leg.all.sum(leg => seconds_for(leg, today)) }

// Returns the second at which it starts to rain. That's on a whole minute, as forecast.
pub fn starts_at(today: Weather) -> Int { lap_seconds(today) / 60 * 60 }

// Returns how far around the cloud has come. Riders who are ahead of it are on schedule.
pub fn cloud_at(today: Weather, seconds: Size) -> Int {
  var left = seconds * lap_seconds(today) / starts_at(today)
  for leg in Leg.all {
    needed = seconds_for(leg, today)
    if left < needed { return leg.start() + leg.meters * meter * left / needed }
    left -= needed
  }

  course.length
}

test "the cloud reaches the finish just as the rain starts" {
  today = weather.on(each(1..=weather.sunday_count))
  expect cloud_at(today, 0) == 0
  expect cloud_at(today, starts_at(today) - 1) < course.length
  expect cloud_at(today, starts_at(today)) == course.length
}
