import ./helpers { at }

fn undone(typed: Position) -> List<Position> {
  Mistake.all.filter_map(mistake => mistake.undo(typed))
}

expect undone(at(10.0, 20.0)) == [
  at(-10.0, 20.0),
  at(10.0, -20.0),
  at(20.0, 10.0),
  at(-10.0, -20.0),
  at(-20.0, 10.0),
  at(20.0, -10.0),
  at(-20.0, -10.0),
]

test "a minus sign is never removed" { expect undone(at(-10.0, -20.0)) == [at(-20.0, -10.0)] }

test "a repair is never beyond a pole" {
  expect undone(at(-33.0, 151.0)) == [at(-33.0, -151.0)]
  expect undone(at(151.0, -33.0)) == [at(-33.0, 151.0), at(-33.0, -151.0)]
  expect undone(at(151.0, 133.0)).is_empty()
}

test "any mix of a swap and dropped signs can be undone" (
  meant: Position,
  drops_latitude: Bool,
  drops_longitude: Bool,
  swaps: Bool,
) {
  latitude = if drops_latitude { max(meant.latitude, -meant.latitude) } else { meant.latitude }
  longitude = if drops_longitude { max(meant.longitude, -meant.longitude) } else { meant.longitude }
  typed = if swaps {
    Position { latitude: longitude, longitude: latitude }
  } else {
    Position { latitude, longitude }
  }

  if meant.is_on_globe() and typed != meant { expect undone(typed).has(meant) }
}
