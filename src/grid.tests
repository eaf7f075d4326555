import ./globe { Position }
import ./helpers { at, disk }

// Checks both searches against a look at every stand-in.
fn check_searches(positions: [Position], target: Position, km: Kilometers) {
  reach = Reach.new(km)
  var grid = Grid.new(reach), near = List<Size>()
  for owner, position in positions {
    grid.add(StandIn { direction: position.direction(), owner })
    if globe.separation(position.direction(), target.direction()) <= reach.separation {
      near.push(owner)
    }
  }

  for owner in 0..positions.size {
    expect (grid.find(target.direction(), other => other == owner) == owner) == near.has(owner)
  }

  var found = List<StandIn>()
  grid.move_near(target.direction(), edit found)
  expect found.map(stand_in => stand_in.owner).sorted() == near
  expect grid.find(target.direction(), _ => true) is none
}

test "a search finds just what's in reach" (
  positions: List<Position>,
  target: Position,
  km: Kilometers,
) {
  check_searches(positions, target, km)
}

test "a search works across the date line and the edges of cubes" {
  km = each(1, 37, 500)
  latitude = each(-60.0, 0.0, 33.0)
  longitude = each(-180.0, 0.0, 91.0)
  check_searches(disk(latitude, longitude, 2.0 * F64(km), 60), at(latitude, longitude), km)
}
