import ./globe { Position }
import ./helpers { at, cloud_of, disk }

// Returns the indexes of the distant positions.
fn distant(positions: [Position], spared_km: F64) -> List<Int> {
  group = cloud_of(positions)
  mean = group.sum().middle()
  var trimmer = Trimmer.new()
  spared = globe.separation_of_km(spared_km)
  edge = trimmer.edge(group, mean, group.farthest(mean), spared) else return []
  List
    .filled_by(group.size, i => i)
    .filter(i => globe.separation(group.direction(i), edge.middle) > edge.limit)
}

test "distant records are trimmed, even when there are nearly as many as good ones" {
  strays = each(1, 10, 45)
  expect distant(disk(-2.0, 30.0, 50.0, 55) + disk(2.0, 30.0, 50.0, strays), 100.0)
    == List.filled_by(strays, i => 55 + i)
}

test "nothing near the middle is trimmed, however tight the rest are" {
  expect distant(List.filled(20, at(10.0, 10.0)) + [at(10.5, 10.0), at(12.0, 10.0)], 100.0) == [21]
}

test "trimming keeps more than half" (first: Position, rest: List<Position>) {
  expect 2 * distant([first] + rest, 0.0).size < rest.size + 1
}

test "the nearer half ends at the median, ties included" (
  places: List<(u8, u8)>,
  guess: Separation,
) {
  copies = each(1, 40)
  group = cloud_of(
    disk(5.0, 5.0, 900.0, copies * places.size + 1)
      + places.map(((north, east)) => at(F64(north % 4), F64(east % 4) + 1.0)).repeat(copies)
  )
  from = at(2.0, 2.0).direction()
  separations = List.filled_by(group.size, i => globe.separation(group.direction(i), from)).sorted()
  var trimmer = Trimmer.new()
  trimmer.measure(group, from)
  expect trimmer.greatest_within(trimmer.nearer_half_limit(guess)) == separations[group.size / 2]
}
