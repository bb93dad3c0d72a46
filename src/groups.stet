// Who is riding with whom.
import ./road { Spot }

// A gap of more than this many centimeters splits a group in two.
pub const max_gap = 1500

// A group's riders, from its front to its back.
pub type Group = List<Size>

// Returns the riders from first to last.
pub fn road_order(spots: [Spot]) -> List<Size> {
  claim every rider in result { rider < spots.size }
  claim every rider in 0..spots.size { result.count_of(rider) == 1 }
  claim every at in 1..result.size { spots[result[at - 1]].along >= spots[result[at]].along }

  var riders: List<Size> = List.filled_by(spots.size, rider => rider)
  riders.sort_by(rider => -spots[rider].along)
  riders
}

// Returns the groups from first to last.
pub fn split(spots: [Spot]) -> List<Group> {
  // Every rider belongs to exactly one group, and there are no empty groups.
  claim every rider in 0..spots.size { result.flat_map(group => group).count_of(rider) == 1 }
  claim every group in result { group.size > 0 }

  order = road_order(spots)
  var groups = List<Group>(), start = 0
  for end in 1..order.size + 1 {
    invariant 0 <= start < end and (end <= order.size or start == order.size)
    invariant groups.flat_map(group => group) == order[..start]

    if end == order.size or spots[order[end - 1]].along - spots[order[end]].along > max_gap {
      groups.push(copy order[start..end])
      start = end
    }
  }

  groups
}
