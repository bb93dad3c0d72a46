// Which lanes the riders of one group make for: the line's own, and any right of way to another.
import ./air { Wind }
import ./groups { Group }
import ./helping { Escort }
import ./paceline { Line }
import ./passing { Way }
import ./road { Lane }
import ./tactics { Bunch, line_of }

pub fn form_line(group: Group, felt: Wind, escorts: [Escort], bunch: Bunch) -> Line {
  order = line_of(group, bunch.roles)
  helpers = escorts.filter_map(each => each.place_in(order))
  pushers = escorts.filter(each => each.is_push_due).filter_map(each => each.place_in(order))
  spare_lanes = lanes_to_spare(group, order, escorts, bunch)
  formation = paceline.formation(order.size, felt, helpers, pushers, spare_lanes)
  Line { order, formation, felt }
}

// A fan and a rider who is swinging off would fill the road. So a line leaves a lane for chasers,
// and two for a pair that's out of it when a push is due.
fn lanes_to_spare(group: Group, order: [Size], escorts: [Escort], bunch: Bunch) -> Size {
  for each in escorts {
    is_in_line = order.has(each.pair.helper) and order.has(each.pair.friend)
    if each.is_push_due and not is_in_line { return 2 }
  }

  if group.any(index => passing.is_passing(index, order.first(), bunch)) { 1 } else { 0 }
}

// Most riders have no right of way, and just wait for a gap. But that can keep a pair apart, so
// while a push is due they all have one. `way_round` is the leader's, if she needs one.
pub fn way_for(
  index: Size,
  group: Group,
  line: Line,
  escorts: [Escort],
  way_round: Lane?,
  bunch: Bunch,
) -> Way? {
  role = bunch.roles[index]
  lane = if role is :chasing_horse {
    passing.chasing_lane(index, group, line, bunch)
  } else if line.leader() == index and way_round is some(clear) {
    clear
  } else if not role.is_in_line() and helping.push_for(index, escorts) is some(escort) {
    helping.pushing_lane(index, escort.pair, line, bunch.spots)
  } else if escorts.any(each => each.is_push_due) {
    line.usual_lane(index)
  } else {
    return none
  }

  Way { rider: index, lane, overtakes: role is :chasing_horse | :leading(_) | :towing }
}
