// The lemmas about the lattice and the grid, and the words that only those and its helpers use.
part of grid

// Any two places in one cube are in reach of each other, if the cubes are under half as wide.
pub proof fn cube_is_in_reach(lattice: Lattice, reach: Reach, a: Direction, b: Direction) {
  require lattice.is_finer_than(2 * (reach.chord / 4))
  claim if lattice.cube(a) == lattice.cube(b) { reach.spans(a, b) }

  if lattice.cube(a) == lattice.cube(b) {
    unpacks(
      (lattice.place(a.x), lattice.place(a.y), lattice.place(a.z)),
      (lattice.place(b.x), lattice.place(b.y), lattice.place(b.z)),
    )
    place_is_narrow(lattice, reach.chord, a.x, b.x)
    place_is_narrow(lattice, reach.chord, a.y, b.y)
    place_is_narrow(lattice, reach.chord, a.z, b.z)
  }
}

proof fn unpacks(a: (Int, Int, Int), b: (Int, Int, Int)) {
  require 0 <= a.0 < 1 << 20, 0 <= a.1 < 1 << 20, 0 <= a.2 < 1 << 20
  require 0 <= b.0 < 1 << 20, 0 <= b.1 < 1 << 20, 0 <= b.2 < 1 << 20
  claim if pack(a.0, a.1, a.2) == pack(b.0, b.1, b.2) { a == b }
}

proof fn place_is_narrow(lattice: Lattice, chord: Size, a: Axis, b: Axis) {
  require lattice.is_finer_than(2 * (chord / 4)), lattice.place(a) == lattice.place(b)
  claim 4 * (a - b) * (a - b) <= chord * chord

  prove -chord <= 2 * (a - b) <= chord
}

pub proof fn steps_add_up(reach: Reach, a: Direction, b: Direction, c: Direction, d: Direction) {
  require reach.spans(a, b), reach.spans(b, c)
  claim globe.separation(c, a) <= reach.times(2)
  claim if reach.spans(c, d) { globe.separation(a, d) <= reach.times(3) }

  squares_add_up(a.x - b.x, b.x - c.x, c.x - d.x)
  squares_add_up(a.y - b.y, b.y - c.y, c.y - d.y)
  squares_add_up(a.z - b.z, b.z - c.z, c.z - d.z)
}

proof fn squares_add_up(a: Int, b: Int, c: Int) {
  claim (a + b) * (a + b) <= 2 * (a * a + b * b)
  claim (a + b + c) * (a + b + c) <= 3 * (a * a + b * b + c * c)
}

pub proof fn reach_goes_both_ways(reach: Reach, a: Direction, b: Direction) {
  claim reach.spans(a, b) == reach.spans(b, a)
}

// Whether no wanted stand-in is in reach, in the cubes that come before this one in a search.
spec fn Grid.has_none_before(
  self,
  cube: (Int, Int, Int),
  target: Direction,
  is_wanted: fn(Size) -> Bool,
) -> Bool {
  every other: StandIn {
    Direction { x, y, z } = other.direction
    if @has_near(other, target) and is_wanted(other.owner) {
      @lattice.place(x) > cube.0
        or (@lattice.place(x) == cube.0 and @lattice.place(y) > cube.1)
        or (@lattice.place(x) == cube.0
          and @lattice.place(y) == cube.1
          and @lattice.place(z) >= cube.2)
    }
  }
}

// A place that's in reach of the target is in one of the cubes that a search looks in.
proof fn near_cubes(lattice: Lattice, reach: Reach, place: Direction, target: Direction) {
  claim if reach.spans(place, target) {
    lattice.is_near(place.x, target.x, reach.chord)
      and lattice.is_near(place.y, target.y, reach.chord)
      and lattice.is_near(place.z, target.z, reach.chord)
  }

  // No one axis can differ by more than the whole chord.
  if reach.spans(place, target) {
    near_places(lattice, reach.chord, place.x, target.x)
    near_places(lattice, reach.chord, place.y, target.y)
    near_places(lattice, reach.chord, place.z, target.z)
  }
}

spec fn Lattice.is_near(self, axis: Axis, target: Axis, chord: Size) -> Bool {
  @places_near(target, chord).0 <= @place(axis) <= @places_near(target, chord).1
}

proof fn near_places(lattice: Lattice, chord: Size, axis: Axis, target: Axis) {
  require (axis - target) * (axis - target) < (chord + 1) * (chord + 1)
  claim lattice.is_near(axis, target, chord)
}
