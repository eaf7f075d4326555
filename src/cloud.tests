import ./helpers { at, disk }

fn plain_sum(directions: [Direction]) -> Sum {
  Sum {
    x: directions.sum(each_one => Int(each_one.x)),
    y: directions.sum(each_one => Int(each_one.y)),
    z: directions.sum(each_one => Int(each_one.z)),
    count: directions.size,
  }
}

test "the vector sums match plain ones" (positions: List<Position>, from: Position, km: u16) {
  cloud = Cloud.of(positions)
  directions = positions.map(position => position.direction())
  expect cloud.sum() == plain_sum(directions)

  limit = globe.separation_of_km(F64(km % 20_000))
  near = directions.filter(direction => globe.separation(direction, from.direction()) <= limit)
  expect cloud.sum_within(cloud.separations(from.direction()), limit) == plain_sum(near)
}

test "a disk has the same middle and spread anywhere, the date line included" {
  longitude = each(-180.0, -179.5, 0.0, 25.0, 179.0)
  sum = Cloud.of(disk(-17.0, longitude, 300.0, 200)).sum()
  expect globe.km_between(sum.middle(), at(-17.0, longitude).direction()) < 3.0
  expect sum.spread_km().is_near(300.0 / 2.0.sqrt(), 1.0)
}

test "one place has no spread" (position: Position) {
  if position.is_on_globe() { expect Cloud.of([position; 3]).sum().spread_km() < 0.5 }
}

test "opposite places still have a middle" {
  sum = Cloud.of([at(0.0, 90.0), at(0.0, -90.0)]).sum()
  expect sum.middle() == at(90.0, 0.0).direction() and sum.spread_km().is_near(10_007.6, 0.1)
}

test "distant records are trimmed, even when there are nearly as many as good ones" {
  strays = each(1, 10, 45)
  cloud = Cloud.of(disk(-2.0, 30.0, 50.0, 55) + disk(2.0, 30.0, 50.0, strays))
  trimmed = cloud.trim(globe.separation_of_km(100.0))
  expect trimmed.core.ids == List<Size>.filled_by(55, i => i)
  expect trimmed.distant.size() == strays
}

test "nothing near the middle is trimmed, however tight the rest are" {
  cloud = Cloud.of(List.filled(20, at(10.0, 10.0)) + [at(10.5, 10.0), at(12.0, 10.0)])
  expect cloud.trim(globe.separation_of_km(100.0)).distant.ids == [21]
}

test "trimming loses nothing, and keeps more than half" (first: Position, rest: List<Position>) {
  cloud = Cloud.of([first] + rest)
  trimmed = cloud.trim(0)
  expect (trimmed.core.ids + trimmed.distant.ids).sorted() == cloud.ids
  expect trimmed.core.size() > trimmed.distant.size()
}
