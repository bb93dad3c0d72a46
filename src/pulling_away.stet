// The minute after the start, or after a wait. Orders reshuffle a line, and can leave a weak rider
// in the wind, so the club has to watch what that minute is costing her.
import ./club { Member }
import ./habits { Pace }
import ./rider { Rider }

const gentle_seconds = 60
const max_gentle_pace = 31

// Once a rider has lost this percentage of her reserve, her group rides at this percentage of its
// pace. That's soon enough to keep her loss within a tenth.
const eases_at = 7
const eased_percent = 85

// `had` is each member's reserve as the minute began.
pub type PullingAway { seconds: Size = 0, had: List<Size> }

pub fn PullingAway.new() -> PullingAway {
  PullingAway { had: Member.all.map(member => member.full_reserve) }
}

// It has to be given every second of a ride, in order.
pub fn PullingAway.note(edit self, is_waiting: Bool, riders: [Rider]) {
  if is_waiting {
    self = PullingAway { had: riders.map(her => her.reserve) }
  } else {
    @seconds += 1
  }
}

// Returns as much of `speed` as is gentle enough for these riders.
pub fn PullingAway.gentle_speed(self, speed: Size, pace: Pace, riders: [Rider]) -> Size {
  if @seconds >= gentle_seconds or pace > max_gentle_pace { return speed }

  is_too_hard = riders.any(
    her => 100 * (@had[Int(her.member)] - her.reserve) >= eases_at * her.member.full_reserve
  )
  if is_too_hard { speed * eased_percent / 100 } else { speed }
}
