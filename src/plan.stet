// How one group is to ride this second. It's settled before anybody moves, and then asked for each
// rider's lane and speed.
import ./air { Wind }
import ./chasing
import ./groups { Group }
import ./helping { Escort }
import ./lanes
import ./orders { Orders }
import ./paceline { Line }
import ./passing { Way }
import ./rider { Rider }
import ./road { Lane }
import ./tactics { Bunch }
import ./waiting { Stop }

part speeds

// A group that's behind rides at this percentage of the pace, while its leader has `pursues_with`
// percent of her reserve.
const pursuit_percent = 108
const pursues_with = 50

// Others shouldn't slow a leader to less than this percentage of her group's speed.
const unhindered_percent = 60

// A group that has been left behind presses on, as long as its leader is fit to take a turn.
pub fn group_pace(agreed_speed: Size, leader: Rider, is_behind: Bool) -> Size {
  is_pursuing = is_behind and leader.percent_left() >= pursues_with
  if is_pursuing { agreed_speed * pursuit_percent / 100 } else { agreed_speed }
}

pub data Pacing {
  // How fast the group would ride with nobody to wait for.
  pace: Size,
  // How fast it wants to, which is less while it's waiting.
  speed: Size,
  // Only a chaser goes faster than this, even to close a gap.
  top_speed: Size,
  stop: Stop,
}

fn Pacing.unhindered_speed(self) -> Size { @speed * unhindered_percent / 100 }

pub type Plan {
  pacing: Pacing,
  line: Line,
  escorts: List<Escort>,
  ways: List<Way>,
  // The leader has to pass a rider who can't get out of her way.
  is_going_round: Bool,
  is_under_orders: Bool,
}

pub fn Plan.new(
  group: Group,
  pacing: Pacing,
  wind: Wind,
  take escorts: List<Escort>,
  given: Orders,
  bunch: Bunch,
) -> Plan {
  line = lanes.form_line(group, wind.felt_at(pacing.pace), escorts, bunch)
  way_round = passing.way_round(pacing.unhindered_speed(), group, line, bunch)
  ways = group.filter_map(index => lanes.way_for(index, group, line, escorts, way_round, bunch))
  Plan {
    pacing,
    line,
    escorts,
    ways,
    is_going_round: way_round is not none,
    is_under_orders: tactics.is_under_orders(group, given),
  }
}

pub fn Plan.is_waiting(self) -> Bool { @pacing.speed < @pacing.pace }

pub fn Plan.lane_for(self, index: Size) -> Lane {
  @way_of(index)?.lane else @line.usual_lane(index)
}

fn Plan.way_of(self, index: Size) -> Way? { @ways.first_where(way => way.rider == index) }
