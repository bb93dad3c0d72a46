// What happened to each rider along the way, for the ride chart.
import ./club
import ./course { meter }
import ./horse { Pasture }
import ./orders { Orders }
import ./ride { Ride }

const stretch_length = 100 * meter

// The worst that happened to a rider on some stretch of the road.
pub data Stretch { lowest_percent: Int, chased: Bool }

pub data Page {
  // From the start line to wherever she has got to.
  stretches: List<Stretch>,
  // The joules that her reserve lost while she chased each pasture's horse.
  chase_costs: List<Int>,
  // Her time empty, as `Ride.was_empty` counts it.
  seconds_empty: Size,
  // The joules that she gave in pushes.
  gave: Size = 0,
}

// It has a page for each member.
pub type Logbook { pub readonly pages: List<Page> }
  claim @pages.size == club.size
  claim every page in @pages { page.chase_costs.size == Pasture.all.size }

pub fn Logbook.new() -> Logbook {
  blank = Page { stretches: [], chase_costs: List.filled(Pasture.all.size, 0), seconds_empty: 0 }
  Logbook { pages: List.filled(club.size, blank) }
}

// What left a rider's reserve in one second, if she spent it chasing beside this pasture, or in the
// 50 meters before it.
spec fn lost_at(pasture: Pasture, before: Ride, after: Ride, index: Int) -> Int {
  is_there = pasture.start - 50 * meter <= before.road.spots[index].along < pasture.end
  is_out = 0 <= after.road.spots[index].along < course.length
  if not (is_there and is_out and after.roles[index] is :chasing_horse) { return 0 }
  max(before.riders[index].reserve - after.riders[index].reserve, 0)
}

spec fn Logbook.cost(self, index: Int, pasture: Pasture) -> Int {
  @pages[index].chase_costs[Int(pasture)]
}

// Records one second of a ride.
pub fn Logbook.record(edit self, before: Ride, after: Ride, given: Orders) {
  // A horse is blamed for all that a chase at its own pasture takes, and for nothing else.
  claim every index in 0..club.size {
    every pasture: Pasture {
      @cost(index, pasture)
        == (old self).cost(index, pasture) + lost_at(pasture, before, after, index)
    }
  }

  for index, her in after.riders {
    invariant every other in 0..club.size {
      every field: Pasture {
        @cost(other, field)
          == (old self).cost(other, field)
            + if other < index { lost_at(field, before, after, other) } else { 0 }
      }
    }

    along = after.road.spots[index].along
    if not (0 <= along < course.length) { continue }

    edit page = @pages[index]
    chased = after.roles[index] is :chasing_horse
    page.note(along, Stretch { lowest_percent: her.percent_left(), chased })
    if after.was_empty(index, before, given) { page.seconds_empty += 1 }
    page.gave += her.gave
    if chased {
      pasture = before.horses.find_where(each => each.tempts(before.road.spots[index].along))
        else panic("a rider only chases a horse that tempts her")
      page.chase_costs[pasture] += max(before.riders[index].reserve - her.reserve, 0)
    }
  }
}

pub fn Logbook.times_empty(self) -> List<Size> { @pages.map(page => page.seconds_empty) }

// Nobody is fast enough to skip a stretch.
fn Page.note(edit self, along: Int, moment: Stretch) {
  at = along / stretch_length
  if at == @stretches.size { @stretches.push(moment) }
  @stretches[at] = worse(@stretches[at], moment)
}

// Returns the worst of the road from `start` to `end`, or none if she hasn't got there yet.
pub fn Page.worst_between(self, start: Int, end: Int) -> Stretch? {
  var worst = try @stretches.get(start / stretch_length)
  for at in start / stretch_length..min(end / stretch_length, @stretches.size) {
    worst = worse(worst, @stretches[at])
  }

  worst
}

fn worse(a: Stretch, b: Stretch) -> Stretch {
  Stretch { lowest_percent: min(a.lowest_percent, b.lowest_percent), chased: a.chased or b.chased }
}
