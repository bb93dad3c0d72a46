// When a group slows down or stops, for other riders or because it's home.
import ./course { meter }
import ./habits { Waiting }

// A group pulls up this far past a landmark, so that its last rider is past it too.
const parking_length = 50 * meter

// It still waits if a rider rolls this far beyond that.
const overshoot = 30 * meter

// A group that waits on the move rides at this percentage of the last rider's speed, but never so
// slowly that it would topple over.
const soft_pedal_percent = 60
const walking_speed = 110

// Returns the speed for a group whose leader is at `front`. `straggler_speed` is the speed of
// the last rider on the road, or none if she's in this group.
pub fn group_speed(pace: Size, front: Int, straggler_speed: Size?, habit: Waiting) -> Size {
  claim result <= pace

  // Short of the line, the last group is never told to stop, since nobody would come to free it.
  claim if straggler_speed is none and pace > 0 and front < course.length { result > 0 }

  // Every group stops at the cafe.
  claim if front >= course.length + 50 * meter { result == 0 }

  homeward = min(pace, stopping_speed(course.length + parking_length - front))
  slowest = straggler_speed else return homeward
  match habit {
    :for_nobody => homeward
    :at_hilltops => {
      top = course.hilltops.first_where(each => front <= each + parking_length + overshoot)
        else return homeward
      min(homeward, stopping_speed(top + parking_length - front))
    }
    :at_once => min(homeward, max(slowest * soft_pedal_percent / 100, walking_speed))
  }
}

fn stopping_speed(distance_left: Int) -> Size { max(distance_left, 0) / 4 }
