// Who is riding with whom.
import ./road { Spot }

// A gap of more than this many centimeters splits a group in two.
pub const max_gap = 1500

// A group's riders, from its front to its back.
pub type Group = List<Size>

// Returns the riders from first to last.
pub fn road_order(spots: [Spot]) -> List<Size> {
  claim every rider in result { rider < spots.size }
  claim every rider in 0..spots.size { result.count_of(rider) == 1 }
  claim every at in 1..result.size { spots[result[at - 1]].along >= spots[result[at]].along }

  var riders: List<Size> = List.filled_by(spots.size, rider => rider)
  riders.sort_by(rider => -spots[rider].along)
  riders
}

spec fn gap(spots: [Spot], ahead: Int, behind: Int) -> Int {
  (spots.get(ahead)?.along else 0) - (spots.get(behind)?.along else 0)
}

// Returns the groups from first to last.
pub fn split(spots: [Spot]) -> List<Group> {
  // Every rider belongs to exactly one group, and there are no empty groups.
  claim every rider in 0..spots.size { result.flat_map(group => group).count_of(rider) == 1 }
  claim every group in result { group.size > 0 }

  // They're in road order, with nobody else among them.
  claim result.flat_map(group => group) == road_order(spots)

  // The club divides at each gap of over 15 meters, and nowhere else.
  claim every group in result {
    every at in 1..group.size { gap(spots, group[at - 1], group[at]) <= 1500 }
  }

  claim every at in 1..result.size {
    gap(spots, result[at - 1][result[at - 1].size - 1], result[at][0]) > 1500
  }

  order = road_order(spots)
  var groups = List<Group>(), start = 0
  for end in 1..order.size + 1 {
    invariant 0 <= start < end and (end <= order.size or start == order.size)
    invariant groups.flat_map(group => group) == order[..start]
    invariant every at in start + 1..min(end, order.size) {
      gap(spots, order[at - 1], order[at]) <= 1500
    }

    invariant if start < order.size and groups.last() is some(ahead) {
      ahead.size > 0 and gap(spots, ahead[ahead.size - 1], order[start]) > 1500
    }

    if end == order.size or spots[order[end - 1]].along - spots[order[end]].along > max_gap {
      groups.push(copy order[start..end])
      start = end
    }
  }

  groups
}

// Returns which of the groups on the road a rider is in, counting from the front.
pub fn place_of(on_road: [Group], rider: Size) -> Size {
  on_road.find_where(group => group.has(rider)) else panic("everybody has a group")
}
