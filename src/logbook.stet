// What happened to each rider along the way, for the ride chart.
import ./club
import ./course { meter }
import ./horse { Pasture }
import ./ride { Ride }

const stretch_length = 100 * meter

// The worst that happened to a rider on some stretch of the road.
pub data Stretch { lowest_percent: Int, chased: Bool }

pub data Page {
  // From the start line to wherever she has got to.
  stretches: List<Stretch>,
  // The joules that her reserve lost while she chased each pasture's horse.
  chase_costs: List<Int>,
  // How long she rode with too little left to hold the pace.
  seconds_spent: Size,
}

// It has a page for each member.
pub type Logbook { pub readonly pages: List<Page> }

pub fn Logbook.new() -> Logbook {
  blank = Page { stretches: [], chase_costs: List.filled(Pasture.all.size, 0), seconds_spent: 0 }
  Logbook { pages: List.filled(club.size, blank) }
}

// Records one second of a ride.
pub fn Logbook.record(edit self, before: Ride, after: Ride) {
  for index, her in after.riders {
    along = after.road.spots[index].along
    if not (0 <= along < course.length) { continue }

    edit page = @pages[index]
    chased = after.roles[index] is :chasing_horse
    page.note(along, Stretch { lowest_percent: her.percent_left(), chased })
    if her.is_spent { page.seconds_spent += 1 }
    if chased {
      pasture = before.horses.find_where(each => each.tempts(before.road.spots[index].along))
        else panic("a rider only chases a horse that tempts her")
      page.chase_costs[pasture] += max(before.riders[index].reserve - her.reserve, 0)
    }
  }
}

// Nobody is fast enough to skip a stretch.
fn Page.note(edit self, along: Int, moment: Stretch) {
  at = along / stretch_length
  if at == @stretches.size { @stretches.push(moment) }
  @stretches[at] = worse(@stretches[at], moment)
}

// Returns the worst of the road from `start` to `end`, or none if she hasn't got there yet.
pub fn Page.worst_between(self, start: Int, end: Int) -> Stretch? {
  var worst = try @stretches.get(start / stretch_length)
  for at in start / stretch_length..min(end / stretch_length, @stretches.size) {
    worst = worse(worst, @stretches[at])
  }

  worst
}

fn worse(a: Stretch, b: Stretch) -> Stretch {
  Stretch { lowest_percent: min(a.lowest_percent, b.lowest_percent), chased: a.chased or b.chased }
}
