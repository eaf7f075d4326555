import random
import ./helpers { at, cloud_of }

test "pairs and clusters find the same groups as the grid does" (seed: u32, count: u8) {
  var rng = random.new(seed)
  km = each(1, 300, 500, 9000, 20_000)
  stand_ins = cloud_of(List.filled_by(count, _ => at(1.0 + 40.0 * rng.float(), 60.0 * rng.float())))
  var flooded = Partition.new(Reach.new(km)), clustered = Partition.new(Reach.new(km))
  flooded.find(stand_ins, most_leaders: 1)
  clustered.find(stand_ins)
  expect clustered.of_site == flooded.of_site and clustered.count == flooded.count
}

test "clusters touch even if their leaders are nearly three reaches apart" {
  var partition = Partition.new(Reach.new(500))
  for (east, count) in [(8.98, 1), (9.0, 2)] {
    // Up to 64 sites would all be compared.
    ends = [at(0.0, 13.47), at(0.0, 0.01)].repeat(each(1, 40))
    partition.find(cloud_of(ends + [at(0.0, 4.5), at(0.0, east)]))
    expect partition.count == count
  }
}
