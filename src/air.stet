// The air that a rider feels, and the shelter that other riders give her from it.
import ./road { Spot, lane_width }

// A rider's wake spreads at 45 degrees into a strip that trails downwind of her. These are in
// centimeters.
pub const wake_length = 900
const wake_half_width = 100

// The percentage of the air's drag that a wake would save at its very start.
pub const max_shelter = 56

pub type Shelter = Int where 0 <= it <= max_shelter

// Where the air comes from, in centimeters a second. A tailwind's `head` is negative, and so is
// `left` if the air comes from the right.
pub data Wind { head: Int, left: Int }

pub fn Wind.speed(self) -> Int { (@head * @head + @left * @left).isqrt() }

// Returns the air that's felt by someone who rides through this wind.
pub fn Wind.felt_at(self, speed: Int) -> Wind {
  // The claims about shelter rest on this.
  claim result.head - @head == speed and result.left == @left

  Wind { head: @head + speed, left: @left }
}

// Whether `other` is further from `here` into the wind than across it, and less than nine meters
// away along the road.
pub spec fn is_upwind(other: Spot, here: Spot, felt: Wind) -> Bool {
  (ahead, to_left) = (other.along - here.along, (here.lane - other.lane) * 70)
  ahead.abs() < 900
    and ahead * felt.head + to_left * felt.left > (ahead * felt.left - to_left * felt.head).abs()
}

// Returns the shelter that a rider at `other` gives to one at `here`.
fn wake(other: Spot, here: Spot, felt: Wind) -> Shelter {
  claim if result > 0 { is_upwind(other, here, felt) }

  ahead = other.along - here.along
  to_left = (here.lane - other.lane) * lane_width
  if ahead.abs() >= wake_length { return 0 }

  speed = felt.speed()
  if speed == 0 { return 0 }

  upwind = (ahead * felt.head + to_left * felt.left) / speed
  off_center = (ahead * felt.left - to_left * felt.head).abs() / speed
  half_width = min(upwind, wake_half_width)
  if upwind >= wake_length or off_center >= half_width { return 0 }

  // A wake fades evenly along its length, and sharply at its edges.
  at_center = max_shelter * (wake_length - upwind) / wake_length
  at_center - at_center * off_center * off_center / (half_width * half_width)
}

// Returns the percentage of the air's drag that's saved at `here`, which is the best that any one
// rider gives.
pub fn shelter(spots: [Spot], here: Spot, felt: Wind) -> Shelter {
  // Shelter only comes from a rider who is upwind.
  claim if result > 0 {
    any other in spots { is_upwind(other, here, felt) }
  }

  // It's all from that one rider, so those who aren't upwind add nothing.
  claim result == 0 or any other in spots { result == wake(other, here, felt) }

  // She doesn't miss a better wake.
  claim every other in spots { result >= wake(other, here, felt) }

  var best: Shelter = 0
  for other in spots { best = max(best, wake(other, here, felt)) }
  best
}

// Nobody who leads into a headwind gets a free ride from those behind her.
pub proof fn the_front_has_no_shelter(spots: [Spot], here: Spot, felt: Wind) {
  require felt.head > 0 and felt.left == 0
  require every other in spots { other.along <= here.along }
  claim shelter(spots, here, felt) == 0
}
