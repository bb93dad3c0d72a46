// These tests watch real rides for the figures in NOTES.md, so they name none of the code's own.
import /test/samples
import ./air { Wind }
import ./club { Member }
import ./course
import ./effort
import ./habits { Habits, Turn }
import ./horse { Pasture }
import ./logbook { Logbook }
import ./ride { Ride }
import ./tactics { Role }
import ./weather

test "in a strong crosswind, all four get past the fans after Major, and it costs each of them" {
  var today = Ride.new(weather.on(15)), book = Logbook.new(), chased_for = List.filled(12, 0)
  major = Int(Pasture.stud_farm)
  while today.horses[major].along < Pasture.stud_farm.end {
    before = today
    today.step(Habits {})
    book.record(before, today, Habits {}.orders)
    for index, role in today.roles {
      if role is not :chasing_horse or not before.horses[major].is_galloping() { continue }

      chased_for[index] += 1
      for other, spot in today.road.spots {
        if chased_for[index] >= 30 and Member.all[other].temper is :calm {
          expect spot.along < today.road.spots[index].along
        }
      }
    }
  }

  for member in [Member.bea, :hana, :june, :kit] {
    expect chased_for[Int(member)] >= 30 and book.pages[Int(member)].chase_costs[major] > 0
  }
}

test "a leader who is behind riders swinging off still pulls away from Beacon Hill" {
  (sunday, pace, turn, kmh) = each((24, 38, Turn.one_minute, 18), (11, 37, :two_minutes, 16))
  agreed = Habits { pace, turn, waiting: :at_hilltops }
  var today = Ride.new(weather.on(sunday)), fastest = 0
  while today.groups().size > 1 or today.road.spots.all(spot => spot.along < course.hilltops[1]) {
    today.step(agreed)
  }

  // The last rider may lead for a moment, at the speed that she arrived with.
  for _ in 0..10 { today.step(agreed) }
  for _ in 10..35 {
    today.step(agreed)
    leader = today.roles.find_where(role => role is :leading(_)) else panic("no leader")
    fastest = max(fastest, today.riders[leader].speed)
  }

  expect fastest >= effort.from_kmh(kmh)
}

test "nobody is shut in at the paces that have many riders swing off at once" {
  set_time_limit(120s)
  (sunday, turn) = (each(1..=weather.sunday_count), each(Turn.all))
  pace = 34 + (sunday + Int(turn)) % 7
  seen = samples.marshaled(sunday, Habits { pace, turn, waiting: :at_hilltops }, (edit _) => {})
  expect seen.fault() == none
}

// Whether a rider who is swinging off is within 15 meters ahead of this one, in her lane.
fn is_behind_a_drifter(today: Ride, index: Size) -> Bool {
  here = today.road.spots[index]
  for other, there in today.road.spots {
    is_ahead = there.lane == here.lane and 0 < there.along - here.along <= 1500
    if is_ahead and today.roles[other] is :drifting_back { return true }
  }

  false
}

test "a chaser doesn't sit behind a rider who is waiting to cross" {
  var has_happened = false
  seen = samples.replay(:chaser_behind_a_drifter, (_, after, _) => {
    for index, role in after.roles {
      if role is :chasing_horse and is_behind_a_drifter(after, index) { has_happened = true }
    }
  })

  expect has_happened and seen.fault() == none
}

test "a chaser leaves a lane that's only blocked by a rider who is swinging off" {
  felt = Wind { head: 800, left: 500 }
  line = Line { order: [0, 1, 2], formation: paceline.formation(3, felt), felt }
  roles: List<Role> = [:leading(9), :following, :following, :drifting_back, :chasing_horse]

  // The line is making for lanes 1 to 3, but its last rider is still in lane 4.
  spots = [(0, 1), (-100, 2), (-200, 4), (-300, 5), (-600, 5)].map(((along, lane)) => Spot {
    along,
    lane,
  })

  riders = Member.all[..5].map(member => Rider.new(member))
  expect chasing_lane(4, [0, 1, 2, 3, 4], line, Bunch { roles, spots, riders }) == 4
}
