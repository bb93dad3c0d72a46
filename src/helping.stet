// How a helper looks after her friend. Like the rest of the tactics, these are only wishes.
import ./effort { Conditions }
import ./groups { Group }
import ./orders { Orders, Pair }
import ./paceline { Line }
import ./rider { Push, Rider }
import ./road { Lane, Spot }
import ./tactics { Bunch, Role }

// A helper who has been passed by her friend goes ahead again with this percentage of her reserve.
const resumes_with = 10

// A rider who has this percentage of her reserve does the work, and spares a helper the tow.
const works_with = 50

// A follower keeps half her leader's speed, which is hardly slower than an empty friend climbs. So
// from further ahead than this, a helper would take too long to reach her within the line.
const max_lead = 3 * road.bike_length

// A rider who slows for her partner would hold up anybody who is less than this far behind her.
const room_to_wait = 3 * road.bike_length

// Returns the pairs that ride as one in this group.
pub fn together(given: Orders, group: Group, roles: [Role], riders: [Rider]) -> List<Pair> {
  given.pairs.filter(pair => is_together(pair, group, roles, riders))
}

fn is_together(pair: Pair, group: Group, roles: [Role], riders: [Rider]) -> Bool {
  helper_at = group.find(pair.helper) else return false
  friend_at = group.find(pair.friend) else return false
  if roles[pair.helper].is_away() or roles[pair.friend].is_away() { return false }

  // A friend rides on without a helper who is failing. The helper keeps her place until she's
  // spent, but needs something in hand to take it again, or the two would keep changing places.
  helper = riders[pair.helper]
  is_outdone = tactics.is_fresher(riders[pair.friend], helper)
  if helper_at < friend_at and roles[pair.helper].is_in_line() {
    return not (helper.is_spent and is_outdone)
  }

  not helper.is_spent and (helper.percent_left() >= resumes_with or not is_outdone)
}

// Brings a helper to just ahead of her friend. Nobody moves up a line, so whichever of them is too
// far forward drifts back.
pub fn close_up(edit roles: [Role], pair: Pair, group: Group) {
  helper_at = group.find(pair.helper) else panic("they're in this group")
  friend_at = group.find(pair.friend) else panic("they're in this group")
  if friend_at < helper_at {
    if roles[pair.friend].is_in_line() { roles[pair.helper].rejoin() }
    roles[pair.friend] = :drifting_back
  } else if group[helper_at + 1..friend_at].any(other => roles[other].is_in_line()) {
    roles[pair.helper] = :drifting_back
  } else if roles[pair.helper].is_in_line() or roles[pair.friend].is_in_line() {
    roles[pair.helper].rejoin()
    roles[pair.friend].rejoin()
  }
}

// A helper who is well ahead leaves the line to push.
pub fn drop_back_to_push(edit roles: [Role], pair: Pair, spots: [Spot]) {
  lead = spots[pair.helper].along - spots[pair.friend].along
  if roles[pair.helper] is :following and lead > max_lead { roles[pair.helper] = :drifting_back }
}

// Her helper holds back for a friend who has nothing left, so the two let fresher riders by. Other
// pairs stay behind them, or they would keep passing each other.
pub fn lets_by(pair: Pair, roles: [Role], behind: [Size], riders: [Rider], given: Orders) -> Bool {
  if roles[pair.helper] is :towing or not roles[pair.friend].is_in_line() { return false }

  friend = riders[pair.friend]
  friend.percent_left() == 0
    and behind.any(
      other => not given.is_paired(other) and tactics.is_fresher(riders[other], friend)
    )
}

// Returns a rider's role once she has looked round. `dropped` is her friend, if she has one who is
// in a group behind.
pub fn consider_friend(role: Role, dropped: Size?) -> Role {
  if dropped is some(friend) { return :going_back(friend) }
  if role is :going_back(_) { :drifting_back } else { role }
}

// Whether a group that's behind is for a helper to tow, since nobody else is fit to do the work.
pub fn needs_tow(group: Group, riders: [Rider], given: Orders) -> Bool {
  group.all(index => given.is_excused(index) or riders[index].percent_left() < works_with)
}

// A pair that's riding as one, or is due a push. `limit` is the most speed that the friend can pay
// for.
pub data Escort { pair: Pair, limit: Size, is_push_due: Bool }

// Returns the helper's place in a line, if her friend is next.
pub fn Escort.place_in(self, line: [Size]) -> Size? {
  place = try line.find(@pair.helper)
  if line.get(place + 1) == @pair.friend { place } else { none }
}

pub fn speed_limit(friend: Rider, offer: Push, open_road: Conditions) -> Size {
  met = Conditions { ..open_road, shelter: friend.shelter }
  effort.affordable_speed(friend.member, friend.reserve + offer, effort.flat_out, met)
}

// Returns as much of `wanted` as a rider in the line can take without leaving her friend behind.
pub fn minding_friend(
  place: Size,
  wanted: Size,
  escorts: [Escort],
  line: Line,
  spots: [Spot],
) -> Size {
  escort = escorts.first_where(each => each.place_in(line.order) == place) else return wanted

  // Easing off is no use to a friend who is stuck behind somebody else.
  friend = spots[escort.pair.friend]
  is_blocked = spots.has(Spot { ..friend, along: friend.along + road.bike_length })
  slack = if is_blocked { 0 } else { line.slack(place + 1, spots) }
  min(wanted, paceline.speed_to_be_caught(escort.limit, slack))
}

// Returns a rider's pair, if it's due a push.
pub fn push_for(index: Size, escorts: [Escort]) -> Escort? {
  escorts.first_where(each => each.is_push_due and each.pair.has(index))
}

// The friend has the more sheltered of the two spare lanes, unless the pair would have to cross.
pub fn pushing_lane(index: Size, pair: Pair, line: Line, spots: [Spot]) -> Lane {
  edge = paceline.spare_lane(line.felt, 0)
  is_swapped = not line.order.any(other => pair.has(other))
    and (spots[pair.helper].lane - edge).abs() < (spots[pair.friend].lane - edge).abs()
  outside = if is_swapped { pair.helper } else { pair.friend }
  if index == outside { edge } else { paceline.spare_lane(line.felt, 1) }
}

// Returns the speed that brings a rider alongside her partner for a push, and keeps her there. A
// leader keeps her speed, and her friend comes up to her. `lane` is the one that she's making for.
pub fn Escort.meeting_speed(
  self,
  index: Size,
  wanted: Size,
  lane: Lane,
  line: Line,
  bunch: Bunch,
) -> Int {
  match bunch.roles[index] {
    :following => @meeting_in_line(index, wanted, line, bunch)
    :drifting_back | :sitting_up(_) => @meeting_out_of_line(index, wanted, lane, line, bunch)
    :leading(_) | :towing | :chasing_horse | :going_back(_) => wanted
  }
}

fn Escort.meeting_in_line(self, index: Size, wanted: Size, line: Line, bunch: Bunch) -> Int {
  place = @place_in(line.order) else return wanted
  closing = min(line.slack(place + 1, bunch.spots) / 2, paceline.max_catch_up)
  if closing <= 0 { return wanted }
  if index == @pair.helper { return wanted - closing }
  max(wanted, bunch.riders[@pair.helper].speed + closing)
}

fn Escort.meeting_out_of_line(
  self,
  index: Size,
  wanted: Size,
  lane: Lane,
  line: Line,
  bunch: Bunch,
) -> Int {
  Bunch { spots, riders, .. } = bunch
  partner = @pair.partner_of(index)
  (here, there) = (spots[index], spots[partner])
  gap = (here.along - there.along).abs()
  (is_level, closing) = (gap < road.bike_length, (gap - paceline.pushing_gap) / 2)

  // If they're neck and neck, the one who moves second keeps to the other's speed.
  if (here.along, partner) < (there.along, index) {
    matched = riders[partner].speed + closing
    return if is_level { matched } else { max(matched, wanted) }
  }

  if is_level { return min(wanted, @limit) }

  // She only waits where that doesn't hold up her partner, or the line.
  is_in_the_way = here.lane != lane
    or (line.order + [partner]).any(
      other => spots[other].lane == here.lane and 0 < here.along - spots[other].along < room_to_wait
    )
  if is_in_the_way { wanted } else { min(riders[partner].speed - closing, wanted) }
}
