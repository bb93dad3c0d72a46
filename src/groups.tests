fn spots_at(places: [Int]) -> List<Spot> { places.map(along => Spot { along, lane: 0 }) }

expect split([]).is_empty()
expect split(spots_at([0, 1500])) == [[1, 0]]
expect split(spots_at([0, 1501])) == [[1], [0]]
expect split(spots_at([7, 7, 7])) == [[0, 1, 2]]
expect split(spots_at([1000, 9000, 0, 2000, 8000])) == [[1, 4], [3, 0, 2]]

test "a group holds together, and is clear of every group behind it" (meters: List<u8>) {
  spots = spots_at(meters.map(meter => Int(meter) * 100))
  found = split(spots)
  for index, group in found {
    for at in 1..group.size {
      expect 0 <= spots[group[at - 1]].along - spots[group[at]].along <= 1500
    }

    for chaser in found[index + 1..].flat_map(later => later) {
      expect group.all(rider => spots[rider].along - spots[chaser].along > 1500)
    }
  }
}
