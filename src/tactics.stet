// What the riders of one group try to do. These are only wishes: the road and each rider's legs
// decide what happens, so nothing here can break their rules.
import ./air { Wind }
import ./groups { Group }
import ./habits { Turn }
import ./paceline
import ./rider { Rider }
import ./road { Lane, Spot }

// A leader with less than this percentage of her reserve hands over to a fresher rider.
const tired_percent = 40

// A rider is fresher than another if she has this many more percentage points left.
const fresher_margin = 10

// A new leader takes a moment to find the pace, which is the price of short turns.
const lull_seconds = 6
const lull_percent = 90

// How much slower than the leader a rider goes on her way to the back.
const drift_speed = 110

pub type Role = following | leading(seconds: Size) | drifting_back

fn Role.is_in_line(self) -> Bool { self is :following | :leading(_) }

// Sends to the back any rider whose turn is over or who can't hold the wheel, lets those who have
// got there rejoin the line, and times the leader's turn.
pub fn rotate(edit roles: [Role], group: Group, riders: [Rider], turn: Turn) {
  for place, index in reverse group {
    behind = group[place + 1..].filter(other => roles[other].is_in_line())
    if behind.is_empty() {
      if roles[index] is :drifting_back { roles[index] = :following }
    } else if swings_off(riders[index], roles[index], behind.map(other => riders[other]), turn) {
      roles[index] = :drifting_back
    }
  }

  for place, index in line_of(group, roles) {
    roles[index] = match roles[index] {
      _ if place > 0 => :following
      :leading(seconds) => :leading(if riders[index].speed > 0 { seconds + 1 } else { seconds })
      else => :leading(0)
    }
  }
}

fn swings_off(her: Rider, role: Role, behind: [Rider], turn: Turn) -> Bool {
  has_relief = behind.any(other => other.percent_left() >= her.percent_left() + fresher_margin)
  match role {
    :leading(seconds) =>
      seconds >= turn.seconds or (her.percent_left() < tired_percent and has_relief)
    :following => her.is_spent and has_relief
    :drifting_back => false
  }
}

fn line_of(group: Group, roles: [Role]) -> List<Size> {
  group.filter(index => roles[index].is_in_line())
}

// How one group is riding this second.
pub type Plan {
  // The leader, and then those who follow her.
  line: List<Size>,
  // The speed that the group has agreed on, and the air at its usual pace.
  speed: Size,
  felt: Wind,
}

pub fn Plan.new(group: Group, roles: [Role], speed: Size, felt: Wind) -> Plan {
  Plan { line: line_of(group, roles), speed, felt }
}

fn Plan.wheel_of(self, follower: Size) -> Size {
  place = @line.find(follower) else panic("a follower is in her group's line")
  @line[place - 1]
}

pub fn Plan.lane_for(self, index: Size, role: Role, spots: [Spot]) -> Lane {
  match role {
    :leading(_) => paceline.lead_lane(@felt)
    :following => paceline.sheltered_spot(spots[@wheel_of(index)], @felt).lane
    :drifting_back => paceline.return_lane(@felt)
  }
}

pub fn Plan.speed_for(self, index: Size, role: Role, spots: [Spot], riders: [Rider]) -> Size {
  match role {
    :leading(seconds) => if seconds < lull_seconds { @speed * lull_percent / 100 } else { @speed }
    :following => {
      wheel = @wheel_of(index)
      paceline.following_speed(spots[index], spots[wheel], riders[wheel].speed, @felt)
    }
    // She doesn't ease off until she's out of the way, or she'd slow the whole line.
    :drifting_back if spots[index].lane != paceline.return_lane(@felt) =>
      @speed * lull_percent / 100
    :drifting_back => max(riders[@line[0]].speed - drift_speed, 0)
  }
}
