// Finds nearby directions, by cutting the space around the globe into cubes.
import ./globe { Axis, Direction, Separation, unit }

part proofs/grid

// No two places are much more than 20,000 km apart.
pub type Kilometers = Int where 1 <= it <= 20_000

// A cube's place along each axis, 20 bits apiece.
pub type CubeKey = Int

// Cubes of one size. `scale` is 2^40 over their side, which turns a division into a product.
pub type Lattice { scale: u32 where it < 1 << 28 }

// The side is at least 250 m, which keeps a cube's place on an axis within its 20 bits.
pub fn Lattice.new(side: Int) -> Lattice {
  require side >= 20_000
  claim if side <= 1 << 32 { result.is_finer_than(2 * side) }

  Lattice { scale: u32((1 << 40) / side) }
}

pub spec fn Lattice.is_finer_than(self, side: Int) -> Bool { side * @scale >= 1 << 40 }

inline fn Lattice.place(self, axis: Axis) -> Int {
  Int((u64(u32(axis + unit)) * u64(@scale)) >> 40)
}

inline fn pack(x: Int, y: Int, z: Int) -> CubeKey { (x <<% 40) | (y <<% 20) | z }

pub inline fn Lattice.cube(self, direction: Direction) -> CubeKey {
  claim 0 <= result < 1 << 60

  pack(@place(direction.x), @place(direction.y), @place(direction.z))
}

// Returns the first and last places on an axis that are within `chord` of a point on it.
inline fn Lattice.places_near(self, axis: Axis, chord: Size) -> (Int, Int) {
  (@place(i32(max(Int(axis) - chord, -unit))), @place(i32(min(Int(axis) + chord, unit))))
}

// How far apart two places may be and still count as near each other.
pub type Reach { pub readonly separation: Separation, pub readonly chord: Size }
  claim @chord * @chord <= @separation < (@chord + 1) * (@chord + 1) and @chord < 1 << 31

pub spec fn Reach.spans(self, a: Direction, b: Direction) -> Bool {
  globe.separation(a, b) <= @separation
}

// Returns a separation that takes in any place that's up to `steps` reaches away.
pub inline fn Reach.times(self, steps: Int) -> Int {
  require 1 <= steps <= 3

  // No two directions are this far apart.
  chord = min(steps * (@chord + 1), 4 * unit)
  chord * chord
}

pub fn Reach.new(km: Kilometers) -> Reach {
  separation = globe.separation_of_km(F64(km))
  Reach { separation, chord: separation.isqrt() }
}

// A stand-in's direction, and the number of the site or population that it belongs to.
pub data StandIn { direction: Direction, owner: Size }

// Its cubes are twice the reach across, so a search looks in about eight of them.
pub type Grid { pub readonly reach: Reach, lattice: Lattice, cubes: Map<CubeKey, List<StandIn>> }
  claim every cube, stand_ins in @cubes {
    every stand_in in stand_ins { @lattice.cube(stand_in.direction) == cube }
  }

pub spec fn Grid.has(self, stand_in: StandIn) -> Bool {
  @cubes.get(@lattice.cube(stand_in.direction)) is some(stand_ins) and stand_ins.has(stand_in)
}

pub spec fn Grid.count_of(self, stand_in: StandIn) -> Int {
  if @cubes.get(@lattice.cube(stand_in.direction)) is some(stand_ins) {
    stand_ins.count_of(stand_in)
  } else {
    0
  }
}

pub fn Grid.new(reach: Reach) -> Grid {
  claim result.reach == reach
  claim every stand_in: StandIn { not result.has(stand_in) and result.count_of(stand_in) == 0 }

  Grid { reach, lattice: Lattice.new(2 * reach.chord), cubes: Map() }
}

pub fn Grid.add(edit self, stand_in: StandIn) {
  claim @reach == old @reach
  claim every other: StandIn { @has(other) == (other == stand_in or (old self).has(other)) }
  claim every other: StandIn {
    @count_of(other) == (old self).count_of(other) + Int(other == stand_in)
  }

  @cubes.get_or_insert(@lattice.cube(stand_in.direction), []).push(stand_in)
}

pub spec fn Grid.has_near(self, stand_in: StandIn, target: Direction) -> Bool {
  @has(stand_in) and @reach.spans(stand_in.direction, target)
}

// Returns the owner of some stand-in that's within reach and whose owner is wanted.
pub inline fn Grid.find(self, target: Direction, is_wanted: fn(Size) -> Bool) -> Size? {
  claim if result is some(owner) {
    is_wanted(owner) and any found: StandIn { @has_near(found, target) and found.owner == owner }
  }

  claim if result is none {
    every other: StandIn { not (@has_near(other, target) and is_wanted(other.owner)) }
  }

  // Most searches end in the target's own cube, so that comes first.
  home = @lattice.cube(target)
  if @find_in(home, target, is_wanted) is some(owner) { return owner }

  (x_first, x_last) = @lattice.places_near(target.x, @reach.chord)
  (y_first, y_last) = @lattice.places_near(target.y, @reach.chord)
  (z_first, z_last) = @lattice.places_near(target.z, @reach.chord)
  prove every other: StandIn {
    if @has_near(other, target) {
      x_first <= @lattice.place(other.direction.x) <= x_last
        and y_first <= @lattice.place(other.direction.y) <= y_last
        and z_first <= @lattice.place(other.direction.z) <= z_last
    }
  } by {
    near_cubes(@lattice, @reach, other.direction, target)
  }

  for x in x_first..x_last + 1 {
    invariant @has_none_before((x, y_first, z_first), target, is_wanted)

    for y in y_first..y_last + 1 {
      invariant @has_none_before((x, y, z_first), target, is_wanted)

      for z in z_first..z_last + 1 {
        invariant @has_none_before((x, y, z), target, is_wanted)

        cube = pack(x, y, z)
        if cube != home and @find_in(cube, target, is_wanted) is some(owner) { return owner }
      }
    }
  }

  none
}

inline fn Grid.find_in(
  self,
  cube: CubeKey,
  target: Direction,
  is_wanted: fn(Size) -> Bool,
) -> Size? {
  claim if result is some(owner) {
    is_wanted(owner) and any found: StandIn { @has_near(found, target) and found.owner == owner }
  }

  claim if result is none {
    every other: StandIn {
      if @has_near(other, target) and @lattice.cube(other.direction) == cube {
        not is_wanted(other.owner)
      }
    }
  }

  for stand_in in try @cubes.get(cube) {
    is_near = globe.separation(stand_in.direction, target) <= @reach.separation
    if is_near and is_wanted(stand_in.owner) { return stand_in.owner }
  }

  none
}

// Moves every stand-in that's within reach to the end of `found`.
pub fn Grid.move_near(edit self, target: Direction, edit found: List<StandIn>) {
  claim @reach == old @reach and @has_moved(old self, found, old found)
  claim every other: StandIn {
    if @reach.spans(other.direction, target) { @count_of(other) == 0 }
  }

  (x_first, x_last) = @lattice.places_near(target.x, @reach.chord)
  (y_first, y_last) = @lattice.places_near(target.y, @reach.chord)
  (z_first, z_last) = @lattice.places_near(target.z, @reach.chord)
  prove every other: StandIn {
    if @reach.spans(other.direction, target) {
      x_first <= @lattice.place(other.direction.x) <= x_last
        and y_first <= @lattice.place(other.direction.y) <= y_last
        and z_first <= @lattice.place(other.direction.z) <= z_last
    }
  } by {
    near_cubes(@lattice, @reach, other.direction, target)
  }

  for x in x_first..x_last + 1 {
    for y in y_first..y_last + 1 {
      invariant @has_none_before((x, y, z_first), target, _ => true)

      for z in z_first..z_last + 1 {
        invariant @has_none_before((x, y, z), target, _ => true)

        @move_from(pack(x, y, z), target, edit found)
      }
    }
  }
}

// Whether each stand-in that has left the grid has been added to `found`, and nothing else has.
pub spec fn Grid.has_moved(self, before: Grid, found: [StandIn], found_before: [StandIn]) -> Bool {
  every stand_in: StandIn {
    0 <= @count_of(stand_in) <= before.count_of(stand_in)
      and @count_of(stand_in) + found.count_of(stand_in)
        == before.count_of(stand_in) + found_before.count_of(stand_in)
  }
}

inline fn Grid.move_from(edit self, cube: CubeKey, target: Direction, edit found: List<StandIn>) {
  claim @has_moved(old self, found, old found)
  claim every other: StandIn {
    if @has_near(other, target) {
      (old self).has_near(other, target) and @lattice.cube(other.direction) != cube
    }
  }

  edit stand_ins = @cubes.get(cube) else return
  spec before = stand_ins
  for i in reverse 0..stand_ins.size {
    invariant i <= stand_ins.size
      and every other in stand_ins { @lattice.cube(other.direction) == cube }
    invariant every later in i..stand_ins.size {
      not @reach.spans(stand_ins[later].direction, target)
    }

    invariant every other: StandIn {
      stand_ins.count_of(other) <= before.count_of(other)
        and stand_ins.count_of(other) + found.count_of(other)
          == before.count_of(other) + (old found).count_of(other)
    }

    if globe.separation(stand_ins[i].direction, target) <= @reach.separation {
      found.push(stand_ins.swap_remove(i))
    }
  }
}
