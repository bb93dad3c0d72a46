// When a group slows down or stops, for other riders or because it's home.
import ./course { meter }
import ./habits { Waiting }

// A group pulls up this far past a landmark, so that its last rider is past it too.
const parking_length = 50 * meter

// It still waits if its leader is this far beyond that when somebody is dropped.
const overshoot = 30 * meter

// A group that waits on the move rides at this percentage of the last rider's speed, but never so
// slowly that it would topple over.
const soft_pedal_percent = 60
const walking_speed = 110

// A place that no rider of a group may pass. The last one is the cafe.
pub type Stop = Int where it <= course.length + parking_length

// Returns the stop for a group whose leader is at `front`.
pub fn next_stop(front: Int, is_last: Bool, habit: Waiting) -> Stop {
  cafe = course.length + parking_length
  if is_last or habit is not :at_hilltops { return cafe }

  top = course.hilltops.first_where(each => front <= each + parking_length + overshoot)
    else return cafe
  top + parking_length
}

// Returns the speed for a group whose leader is at `front`. `straggler_speed` is the speed of
// the last rider on the road, or none if she's in this group.
pub fn group_speed(pace: Size, front: Int, straggler_speed: Size?, habit: Waiting) -> Size {
  claim result <= pace

  // Short of the line, the last group is never told to stop, since nobody would come to free it.
  claim if straggler_speed is none and pace > 0 and front < course.length { result > 0 }

  // Nor is it slowed, though it brakes for the cafe from over 45 km/h.
  claim if straggler_speed is none and front < course.length { result >= min(pace, 1250) }

  // Every group stops at the cafe.
  claim if front >= course.length + 50 * meter { result == 0 }

  stop = next_stop(front, straggler_speed is none, habit)
  speed = min(pace, stopping_speed(stop - front))
  if habit is :at_once and straggler_speed is some(slowest) {
    return min(speed, soft_pedal(slowest))
  }

  speed
}

// Returns the speed at which to wait on the move for a rider who is behind.
pub fn soft_pedal(her_speed: Size) -> Size {
  max(her_speed * soft_pedal_percent / 100, walking_speed)
}

fn stopping_speed(distance_left: Int) -> Size { max(distance_left, 0) / 4 }
