import ./helpers { at, cloud_of, disk }

fn plain_sum(directions: [Direction]) -> Sum {
  Sum {
    x: directions.sum(each_one => Int(each_one.x)),
    y: directions.sum(each_one => Int(each_one.y)),
    z: directions.sum(each_one => Int(each_one.z)),
    count: directions.size,
  }
}

test "the vector sums match plain ones" (positions: List<Position>, from: Position, km: u16) {
  cloud = cloud_of(positions)
  directions = positions.map(position => if position.is_usable() {
    position.direction()
  } else {
    globe.center
  })

  expect cloud.sum() == plain_sum(directions)

  limit = globe.separation_of_km(F64(km % 20_000))
  near = directions.filter(direction => globe.separation(direction, from.direction()) <= limit)
  expect plain_sum(near) == cloud.sum_where((number, lane) => {
    number * lanes + lane < cloud.size
      and cloud.block(number).separations(from.direction())[lane] <= limit
  })
}

test "a disk has the same middle and spread anywhere, the date line included" {
  longitude = each(-180.0, -179.5, 0.0, 25.0, 179.0)
  sum = cloud_of(disk(-17.0, longitude, 300.0, 200)).sum()
  expect globe.km_between(sum.middle(), at(-17.0, longitude).direction()) < 3.0
  expect sum.spread_km().is_near(300.0 / 2.0.sqrt(), 1.0)
}

test "one place has no spread" (position: Position) {
  if position.is_usable() { expect cloud_of([position; 3]).sum().spread_km() < 0.5 }
}

test "opposite places still have a middle" {
  sum = cloud_of([at(0.0, 90.0), at(0.0, -90.0)]).sum()
  expect sum.middle() == at(90.0, 0.0).direction() and sum.spread_km().is_near(10_007.6, 0.1)
}
