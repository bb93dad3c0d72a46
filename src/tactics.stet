// The terms that all the tactics share. Tactics are what riders try to do, and are only wishes: the
// road and each rider's legs decide what happens, so no tactic can break their rules.
import ./orders { Orders }
import ./rider { Rider }
import ./road { Spot }

// A rider is fresher than another if she has this many more percentage points left.
const fresher_margin = 10

// `seconds` is how long she had held the role before this second.
pub type Role =
  | following
  | leading(seconds: Size)
  | drifting_back
  | chasing_horse
  | sitting_up(seconds: Size)
  | going_back(friend: Size)
  | towing

pub fn Role.is_in_line(self) -> Bool { self is :following | :leading(_) | :towing }

// Whether she's neither in the line nor on her way back to it.
pub fn Role.is_away(self) -> Bool { self is :chasing_horse | :sitting_up(_) | :going_back(_) }

pub fn Role.rejoin(edit self) {
  if self is :drifting_back { self = :following }
}

// The whole club as the tactics see it, with an item for each member.
pub data Bunch { roles: [Role], spots: [Spot], riders: [Rider] }

pub fn is_fresher(her: Rider, than: Rider) -> Bool {
  her.percent_left() >= than.percent_left() + fresher_margin
}

// Whether orders change who leads in a group, which they don't if all are simply excused. If so,
// many can swing off at once, and they have to take more care of a leader who is behind them.
pub fn is_under_orders(group: [Size], given: Orders) -> Bool {
  group.any(
    index => given.is_paired(index) or given.is_excused(index) != given.is_excused(group[0])
  )
}

pub fn line_of(group: [Size], roles: [Role]) -> List<Size> {
  group.filter(index => roles[index].is_in_line())
}
