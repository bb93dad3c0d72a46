// The minute after the start, or after a wait. A line that's sorting itself out can leave a weak
// rider in the wind, so the club has to watch what that minute is costing her.
import ./club { Member }
import ./effort { Conditions }
import ./habits { Pace }
import ./rider { Rider }

const gentle_seconds = 60
const max_gentle_pace = 31

// The minute costs nobody more than this percentage of a full reserve.
const max_loss = 10

// Once a rider has lost this percentage of her reserve, a group that's under orders rides at this
// percentage of its pace.
const eases_at = 7
const eased_percent = 85

// `lost` is how many joules it has cost each member so far.
data Minute { seconds: Size = 0, lost: List<Int> = List.filled(club.size, 0) }

// One wait can end within a minute of another, so several may be running.
pub type PullingAway { minutes: List<Minute> }

pub fn PullingAway.new() -> PullingAway { PullingAway { minutes: [Minute {}] } }

pub fn PullingAway.is_gentle(self, pace: Pace) -> Bool {
  pace <= max_gentle_pace and not @minutes.is_empty()
}

pub fn PullingAway.charge(edit self, member: Member, joules: Int) {
  for edit minute in @minutes { minute.lost[Int(member)] += joules }
}

// It has to be given every second of a ride, in order, once that second has been charged.
pub fn PullingAway.note(edit self, is_waiting: Bool) {
  // Any second of a wait may be its last, so each begins that wait's minute again.
  if is_waiting { @minutes.retain(minute => minute.seconds > 0) }
  for edit minute in @minutes { minute.seconds += 1 }
  @minutes.retain(minute => minute.seconds < gentle_seconds)
  if is_waiting { @minutes.push(Minute {}) }
}

fn PullingAway.lost(self, member: Member) -> Int {
  @minutes.map(minute => minute.lost[Int(member)]).max() else 0
}

// Returns as much of `speed` as these riders take when they're under orders.
pub fn PullingAway.eased_speed(self, speed: Size, riders: [Rider]) -> Size {
  is_too_hard = riders.any(her => 100 * @lost(her.member) >= eases_at * her.member.full_reserve)
  if is_too_hard { speed * eased_percent / 100 } else { speed }
}

// Returns the most speed that keeps a member within her limit for another second, even with no
// shelter. `uncounted` is how many of that second's joules won't count.
pub fn PullingAway.top_speed(self, member: Member, uncounted: Size, open_road: Conditions) -> Size {
  // It takes nothing from a rider who has lost a tenth in any of the minutes, and takes nobody past
  // that.
  claim every minute in @minutes {
    if minute.lost.get(Int(member)) is some(lost) {
      effort.watts(member.kilograms, result, open_road) - member.cruise_watts - uncounted
        <= max(member.full_reserve / 10 - lost, 0)
    }
  }

  left = max(member.full_reserve * max_loss / 100 - @lost(member), 0)
  effort.affordable_speed(member, left + uncounted, effort.flat_out, open_road)
}
