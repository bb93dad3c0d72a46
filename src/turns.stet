// Who leads a line, who swings off, and who rejoins it.
import ./air
import ./groups { Group }
import ./habits { Habits, Turn }
import ./helping
import ./orders { Orders, Pair }
import ./rider { Rider }
import ./road { Spot }
import ./tactics { Role, is_fresher, line_of }

// With less than these percentages of her reserve, a rider leaves the front to somebody fresher.
// She'll readily skip a turn, but once she has begun one, pride keeps her there.
const skips_turn_below = 50
const cuts_turn_below = 10

// With this percentage of her reserve, a rider on her way to the back is fit to close a gap.
const fills_gap_with = 10

// Who shares the work in one group. `pairs` has those that ride as one, and `towers` has the
// helpers who are to lead though they're excused.
data Rota { group: [Size], turn: Turn, given: read Orders, pairs: List<Pair>, towers: List<Size> }

// Updates a group's roles for the next second.
pub fn rotate(
  edit roles: [Role],
  group: Group,
  spots: [Spot],
  riders: [Rider],
  agreed: Habits,
  is_behind: Bool,
) {
  given = agreed.orders
  pairs = helping.together(given, group, roles, riders)
  is_towed = is_behind and not pairs.is_empty() and helping.needs_tow(group, riders, given)
  towers = pairs.filter(_ => is_towed).map(pair => pair.helper)
  rota = Rota { group, turn: agreed.turn, given, pairs, towers }

  rota.send_back(edit roles, riders)
  fill_gaps(edit roles, group, spots, riders)
  for pair in rota.pairs { helping.close_up(edit roles, pair, group) }
  rota.pick_leader(edit roles, riders)
}

// Sends back each rider who swings off, and lets one who has got there rejoin the line. It starts
// from the back, since what she does depends on who is left in line behind her.
fn Rota.send_back(self, edit roles: [Role], riders: [Rider]) {
  for place, index in reverse @group {
    pair = @pairs.first_where(each => each.has(index))
    behind =
      @group[place + 1..].filter(other => roles[other].is_in_line() and pair?.friend != other)
    if behind.is_empty() {
      roles[index].rejoin()
    } else if @swings_off(index, behind, roles, riders) {
      roles[index] = :drifting_back
      if pair is some(both) { roles[both.partner_of(index)] = :drifting_back }
    }
  }
}

// Whether a rider makes way for those who are `behind` her in the line.
fn Rota.swings_off(self, index: Size, behind: [Size], roles: [Role], riders: [Rider]) -> Bool {
  if @pairs.first_where(each => each.friend == index) is some(pair) {
    return helping.lets_by(pair, roles, behind, riders, @given)
  }

  her = riders[index]
  match roles[index] {
    :leading(seconds) => {
      reliefs = behind.filter(other => @can_relieve(other, index)).map(other => riders[other])
      ends_turn(her, seconds, reliefs, @turn) and not @runs_over(index, seconds, behind, roles)
    }
    :following | :towing => her.is_spent and behind.any(other => is_fresher(riders[other], her))
    :drifting_back | :chasing_horse | :sitting_up(_) | :going_back(_) => false
  }
}

// A rider who is excused would only hand the front straight back to one who isn't.
fn Rota.can_relieve(self, index: Size, leader: Size) -> Bool {
  is_willing(index, @given, @towers) or @given.is_excused(leader)
}

// `seconds` is how long she had led for, before this second.
fn ends_turn(her: Rider, seconds: Size, reliefs: [Rider], turn: Turn) -> Bool {
  spec has_fresher = any other in reliefs { other.percent_left() >= her.percent_left() + 10 }

  // A leader does her whole turn, unless she's tired and somebody behind is fresher.
  claim result
    == (seconds + 1 >= turn.seconds
      or (has_fresher and seconds == 0 and her.percent_left() < 50)
      or (has_fresher and her.percent_left() < 10))

  tired_below = if seconds == 0 { skips_turn_below } else { cuts_turn_below }
  is_turn_up(seconds, turn)
    or (her.percent_left() < tired_below and reliefs.any(other => is_fresher(other, her)))
}

fn is_turn_up(seconds: Size, turn: Turn) -> Bool { seconds + 1 >= turn.seconds }

// Under orders, a turn that's up goes on until those who swung off earlier have passed the next
// leader. Otherwise she might have only just rejoined, and each time that happened the line would
// slow.
fn Rota.runs_over(self, leader: Size, seconds: Size, behind: [Size], roles: [Role]) -> Bool {
  if not (is_turn_up(seconds, @turn) and tactics.is_under_orders(@group, @given)) { return false }

  next = behind.first_where(other => is_willing(other, @given, @towers)) else leader
  next_at = @group.find(next) else panic("she's in this group")
  @group[..next_at].any(other => roles[other] is :drifting_back)
}

// The back of the line may be getting dropped, so a rider who can still ride drifts no further
// than the wake of those ahead reaches.
fn fill_gaps(edit roles: [Role], group: Group, spots: [Spot], riders: [Rider]) {
  for place, index in group {
    if roles[index] is not :drifting_back { continue }

    wheel = group[..place].last_where(other => roles[other].is_in_line()) else continue
    is_adrift = spots[wheel].along - spots[index].along > air.wake_length
    if is_adrift and riders[index].percent_left() >= fills_gap_with { roles[index] = :following }
  }
}

// Has those at the front who won't lead swing off, and times the turn of the one who will.
fn Rota.pick_leader(self, edit roles: [Role], riders: [Rider]) {
  line = line_of(@group, roles)
  for index in line[..first_to_lead(line, @given, @towers)] { roles[index] = :drifting_back }
  for place, index in line_of(@group, roles) {
    roles[index] = match roles[index] {
      _ if place > 0 => :following
      _ if @towers.has(index) => :towing
      :leading(seconds) => :leading(if riders[index].speed > 0 { seconds + 1 } else { seconds })
      else => :leading(0)
    }
  }
}

// Returns the place of the rider who is to lead a line. All those ahead of her swing off.
fn first_to_lead(line: [Size], given: Orders, towers: [Size]) -> Size {
  // Only riders who are excused give way. One leads only to tow, or if the whole line is excused.
  claim every index in line[..result] { given.is_excused(index) }
  claim if line.any(index => not given.is_excused(index)) {
    not given.is_excused(line[result]) or towers.has(line[result])
  } else {
    result == 0
  }

  if line.all(index => given.is_excused(index)) { return 0 }
  line.find_where(index => is_willing(index, given, towers)) else panic("somebody isn't excused")
}

fn is_willing(index: Size, given: Orders, towers: [Size]) -> Bool {
  not given.is_excused(index) or towers.has(index)
}
