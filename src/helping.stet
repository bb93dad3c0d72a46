// How a helper looks after her friend. Like the rest of the tactics, these are only wishes.
import ./effort { Conditions }
import ./groups { Group }
import ./orders { Orders, Pair }
import ./rider { Push, Rider }
import ./road { Spot }
import ./tactics { Role }

// A helper who has been passed by her friend goes ahead again with this percentage of her reserve.
const resumes_with = 10

// A rider who has this percentage of her reserve does the work, and spares a helper the tow.
const works_with = 50

// A follower keeps half her leader's speed, which is hardly slower than an empty friend climbs. So
// from further ahead than this, a helper would take too long to reach her within the line.
const max_lead = 3 * road.bike_length

// Returns the pairs that ride as one in this group.
pub fn together(given: Orders, group: Group, roles: [Role], riders: [Rider]) -> List<Pair> {
  given.pairs.filter(pair => is_together(pair, group, roles, riders))
}

fn is_together(pair: Pair, group: Group, roles: [Role], riders: [Rider]) -> Bool {
  helper_at = group.find(pair.helper) else return false
  friend_at = group.find(pair.friend) else return false
  if roles[pair.helper].is_away() or roles[pair.friend].is_away() { return false }

  // A friend rides on without a helper who is failing. The helper keeps her place until she's
  // spent, but needs something in hand to take it again, or the two would keep changing places.
  helper = riders[pair.helper]
  is_outdone = tactics.is_fresher(riders[pair.friend], helper)
  if helper_at < friend_at and roles[pair.helper].is_in_line() {
    return not (helper.is_spent and is_outdone)
  }

  not helper.is_spent and (helper.percent_left() >= resumes_with or not is_outdone)
}

// Brings a helper to just ahead of her friend. Nobody moves up a line, so whichever of them is too
// far forward drifts back.
pub fn close_up(edit roles: [Role], pair: Pair, group: Group) {
  helper_at = group.find(pair.helper) else panic("they're in this group")
  friend_at = group.find(pair.friend) else panic("they're in this group")
  if friend_at < helper_at {
    if roles[pair.friend].is_in_line() { roles[pair.helper].rejoin() }
    roles[pair.friend] = :drifting_back
  } else if group[helper_at + 1..friend_at].any(other => roles[other].is_in_line()) {
    roles[pair.helper] = :drifting_back
  } else if roles[pair.helper].is_in_line() or roles[pair.friend].is_in_line() {
    roles[pair.helper].rejoin()
    roles[pair.friend].rejoin()
  }
}

// A helper who is well ahead leaves the line to push.
pub fn drop_back_to_push(edit roles: [Role], pair: Pair, spots: [Spot]) {
  lead = spots[pair.helper].along - spots[pair.friend].along
  if roles[pair.helper] is :following and lead > max_lead { roles[pair.helper] = :drifting_back }
}

// Her helper holds back for a friend who has nothing left, so the two let fresher riders by. Other
// pairs stay behind them, or they would keep passing each other.
pub fn lets_by(pair: Pair, roles: [Role], behind: [Size], riders: [Rider], given: Orders) -> Bool {
  if roles[pair.helper] is :towing or not roles[pair.friend].is_in_line() { return false }

  friend = riders[pair.friend]
  friend.percent_left() == 0
    and behind.any(
      other => not given.is_paired(other) and tactics.is_fresher(riders[other], friend)
    )
}

// Returns a rider's role once she has looked round. `dropped` is her friend, if she has one who is
// in a group behind.
pub fn consider_friend(role: Role, dropped: Size?) -> Role {
  if dropped is some(friend) { return :going_back(friend) }
  if role is :going_back(_) { :drifting_back } else { role }
}

// Whether a group that's behind is for a helper to tow, since nobody else is fit to do the work.
pub fn needs_tow(group: Group, riders: [Rider], given: Orders) -> Bool {
  group.all(index => given.is_excused(index) or riders[index].percent_left() < works_with)
}

// A pair that's riding as one, or is due a push. `limit` is the most speed that the friend can pay
// for.
pub data Escort { pair: Pair, limit: Size, wants_to_push: Bool }

// Returns the helper's place in a line, if her friend is next.
pub fn Escort.place_in(self, line: [Size]) -> Size? {
  place = try line.find(@pair.helper)
  if line.get(place + 1) == @pair.friend { place } else { none }
}

pub fn speed_limit(friend: Rider, offer: Push, open_road: Conditions) -> Size {
  met = Conditions { ..open_road, shelter: friend.shelter }
  effort.affordable_speed(friend.member, friend.reserve + offer, effort.flat_out, met)
}
