// What the riders of one group try to do. These are only wishes: the road and each rider's legs
// decide what happens, so nothing here can break their rules.
import ./air { Wind }
import ./course { meter }
import ./groups { Group }
import ./habits { Habits }
import ./paceline
import ./rider { Rider }
import ./road { Lane, Spot }
import ./weather { Weather }

// A group pulls up this far past a landmark, so that its last rider is past it too.
const parking_length = 50 * meter

// How one group is riding this second.
pub type Plan {
  // From front to back.
  pub readonly line: List<Size>,
  // The leader's speed, and the air at that speed.
  speed: Size,
  felt: Wind,
}

pub fn Plan.new(group: Group, spots: [Spot], today: Weather, agreed: Habits) -> Plan {
  front = spots[group[0]].along
  open_road = today.conditions_at(front)
  pace = habits.speed_for(agreed.pace, open_road)
  Plan {
    line: group,
    speed: min(pace, stopping_speed(course.length + parking_length - front)),
    felt: open_road.wind.felt_at(pace),
  }
}

fn stopping_speed(distance_left: Int) -> Size { max(distance_left, 0).ceil_div(4) }

// Returns the rider whom this one follows.
fn Plan.wheel_of(self, follower: Size) -> Size? { @line.get(try @line.find(follower) - 1) }

pub fn Plan.lane_for(self, index: Size, spots: [Spot]) -> Lane {
  wheel = @wheel_of(index) else return paceline.lead_lane(@felt)
  paceline.sheltered_spot(spots[wheel], @felt).lane
}

pub fn Plan.speed_for(self, index: Size, spots: [Spot], riders: [Rider]) -> Size {
  wheel = @wheel_of(index) else return @speed
  paceline.following_speed(spots[index], spots[wheel], riders[wheel].speed, @felt)
}
