import ./globe { Position }
import ./helpers { at, cloud_of, disk }
import ./plain

fn grouped(positions: [Position]) -> List<List<Size>> {
  var linker = Linker.new(Reach.new(500)), order = List<u32>.filled(positions.size, 0)
  linker.link(cloud_of(positions), edit order)
  linker.groups.map(group => order[group.records.start..group.records.end].map(i => Size(i)))
}

test "a chain of short steps is one group, however long it is" {
  around_the_world = List.filled_by(120, i => at(0.0, F64(i) * 3.0 - 180.0))
  expect grouped(around_the_world).size == 1
}

test "the date line and the poles don't split a group" {
  expect grouped([at(-17.0, 179.0), at(-17.0, -179.0)]) == [[0, 1]]
  expect grouped([at(89.0, 0.0), at(89.0, 180.0), at(89.0, -90.0)]) == [[0, 1, 2]]
}

test "a gap splits groups" {
  positions = [at(0.0, 10.0), at(0.0, 18.6), at(0.0, 14.0)]
  expect grouped(positions) == [[0, 2], [1]]
  expect grouped(disk(50.0, 10.0, 400.0, 80) + disk(-41.0, 174.0, 200.0, 30)).map(ids => ids.size)
    == [80, 30]
}

test "groups match a plain flood over the stand-ins" (places: List<(i8, i8)>) {
  positions = places
    .map(((north, east)) => at(F64(north % 16), F64(east % 16)))
    .filter(position => position.is_usable())
  by_cube = plain.stand_ins(
    positions.map(position => plain.Point { position, collection: [] }),
    Reach.new(500),
  )
  lattice = grid.Lattice.new(Reach.new(500).chord / 4)
  stand_ins = positions.map(position => by_cube[lattice.cube(position.direction())])

  // Each record takes the least index in reach, until nothing changes.
  var firsts = List<Size>.filled_by(positions.size, i => i)
  loop {
    before = copy firsts
    for i, a in stand_ins {
      for k, b in stand_ins {
        if globe.km_between(a, b) <= 500.0 { firsts[i] = min(firsts[i], firsts[k]) }
      }
    }

    if firsts == before { break }
  }

  found = grouped(positions)
  expect found.flatten().size == positions.size
  for ids in found {
    expect ids == List<Size>.filled_by(positions.size, i => i).filter(i => firsts[i] == ids[0])
  }
}
