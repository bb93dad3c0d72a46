// Watches a ride from the roadside, and notes the worst that happens to anybody in it. The tests
// and slow/every_ride.stet compare that with the limits in NOTES.md. It asks the tactics nothing.
import /src/ride { Ride }

// `stayed` has those who are still in the line that she left.
data Chase { seconds: Size = 0, stayed: List<Size> = [] }

pub type Marshal {
  // The most seconds that anybody had chased for, and still wasn't ahead of her line.
  pub readonly chaser_shut_in: Size = 0,
  chases: List<Chase> = List.filled(12, Chase {}),
}

pub fn Marshal.new() -> Marshal { Marshal {} }

// It has to be given every second of a ride, in order.
pub fn Marshal.watch(edit self, before: Ride, after: Ride) {
  for group in before.groups() { @watch_chasers(group, before, after) }
}

// Returns a limit that the ride has broken, if it has.
pub fn Marshal.fault(self) -> Text? {
  if @chaser_shut_in >= 30 { return "a chaser was shut in for {@chaser_shut_in} s" }
  none
}

fn Marshal.watch_chasers(edit self, group: [Size], before: Ride, after: Ride) {
  spots = after.road.spots
  for index in group {
    edit chase = @chases[index]
    if after.roles[index] is not :chasing_horse {
      chase.seconds = 0
      continue
    }

    if chase.seconds == 0 {
      chase.stayed = group.filter(other => before.roles[other].is_in_line())
    }

    chase.seconds += 1
    chase.stayed.retain(other => not after.roles[other].is_away())
    if chase.stayed.any(other => spots[other].along >= spots[index].along) {
      @chaser_shut_in = max(@chaser_shut_in, chase.seconds)
    }
  }
}
