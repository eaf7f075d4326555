import ./helpers { at, haversine_km }

test "a direction matches the library's sine and cosine" (position: Position) {
  if not position.is_on_globe() { return }
  latitude = (F64(position.latitude) / 1e7).to_radians()
  longitude = (F64(position.longitude) / 1e7).to_radians()
  direction = position.direction()
  expect F64(direction.x).is_near(latitude.cos() * longitude.cos() * F64(unit), 0.51)
  expect F64(direction.y).is_near(latitude.cos() * longitude.sin() * F64(unit), 0.51)
  expect F64(direction.z).is_near(latitude.sin() * F64(unit), 0.51)
}

test "distances match the haversine formula all over the globe" {
  from = at(each(-90.0, -33.3, 0.0, 61.7), each(-180.0, -100.1, 12.5, 179.9))
  to = at(each(-45.5, 0.1, 89.0), each(-179.9, -45.0, 91.0))
  expect km_between(from.direction(), to.direction()).is_near(haversine_km(from, to), 0.02)
}

test "the date line and the poles have no seam" {
  expect at(-17.0, 180.0).direction() == at(-17.0, -180.0).direction()
  expect at(90.0, 10.0).direction() == at(90.0, -135.0).direction()
  expect km_between(at(0.0, 179.5).direction(), at(0.0, -179.5).direction()).is_near(111.2, 0.1)
}

test "a direction leads back to its position" {
  direction = at(-17.25, -179.5).direction()
  expect direction.latitude().is_near(-17.25, 1e-6) and direction.longitude().is_near(-179.5, 1e-6)
}

test "kilometers convert both ways" {
  km = each(0.0, 1.0, 500.0, 20_000.0)
  expect km_of_separation(F64(separation_of_km(km))).is_near(km, 0.001)
}

expect Direction.toward(0.0, 0.0, 0.0) is none
expect Direction.toward(0.0, -3.0, 0.0) == at(0.0, -90.0).direction()
expect at(-90.0, 0.0).is_on_globe() and not at(90.0000001, 0.0).is_on_globe()
