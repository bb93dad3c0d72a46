// When a rider goes after a horse, and the sheepish wait for the others that follows.
import ./club { Member }
import ./rider { Rider }
import ./tactics { Role }

// To start a chase, she needs this many more percentage points than she would give it up at.
const starting_margin = 10

const max_sit_up_seconds = 180

// These are percentages of the pace.
const chase_percent = 145
const sit_up_percent = 60

// However slow the pace is, a chaser goes this much faster until she's past the line.
const passing_margin = 300

// The percentage of her reserve that a member won't spend on a horse.
spec fn held_back(member: Member) -> Int {
  match member {
    :hana | :kit => 5
    :bea | :june => 35
    else => 100
  }
}

// Returns a rider's role once she has decided what to do about a horse.
pub fn consider_horse(role: Role, her: Rider, is_tempted: Bool, has_line: Bool) -> Role {
  spec floor = held_back(her.member)

  // She needs ten points above her floor to start a chase, and then goes on until she's down to it.
  claim (result is :chasing_horse)
    == (is_tempted
      and if role is :chasing_horse {
        her.percent_left() > floor
      } else {
        her.percent_left() >= floor + 10
      })

  claim if result is :chasing_horse { her.member is :bea | :hana | :june | :kit }

  // Afterward she sits up, until the others come or three minutes have passed.
  claim if role is :chasing_horse { result is :chasing_horse | :sitting_up(0) }
  claim if result is :sitting_up(seconds) { seconds < 180 }
  claim if role is :sitting_up(seconds) and result is not :chasing_horse {
    if has_line or seconds + 1 >= 180 {
      result is :drifting_back
    } else {
      result is :sitting_up(next) and next == seconds + 1
    }
  }

  to_spare = her.percent_left() - her.member.temper.gives_up_at
  match role {
    :chasing_horse => if is_tempted and to_spare > 0 { role } else { :sitting_up(0) }
    _ if is_tempted and to_spare >= starting_margin => :chasing_horse
    :sitting_up(seconds) if has_line or seconds + 1 >= max_sit_up_seconds => :drifting_back
    :sitting_up(seconds) => :sitting_up(seconds + 1)
    :following | :leading(_) | :drifting_back | :going_back(_) | :towing => role
  }
}

pub fn speed(pace: Size, is_passing: Bool) -> Size {
  racing = pace * chase_percent / 100
  if is_passing { max(racing, pace + passing_margin) } else { racing }
}

pub fn sitting_up_speed(pace: Size) -> Size { pace * sit_up_percent / 100 }
