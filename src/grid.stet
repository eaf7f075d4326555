// Finds nearby directions, by cutting the space around the globe into cubes.
import ./globe { Axis, Direction, Separation, unit }

part proofs/grid

// No two places are much more than 20,000 km apart.
pub type Kilometers = Int where 1 <= it <= 20_000

// A cube's place along each axis, 20 bits apiece.
pub type CubeKey = Int

// Cubes of one size. `scale` is 2^40 over their side, which turns a division into a product.
pub type Lattice { scale: u32 where it < 1 << 28 }

// The side is at least 250 m, which keeps a cube's place on an axis within its 20 bits.
pub fn Lattice.new(side: Int) -> Lattice {
  require side >= 20_000
  claim if side <= 1 << 32 { result.is_finer_than(2 * side) }

  Lattice { scale: u32((1 << 40) / side) }
}

pub spec fn Lattice.is_finer_than(self, side: Int) -> Bool { side * @scale >= 1 << 40 }

inline fn Lattice.place(self, axis: Axis) -> Int {
  Int((u64(u32(axis + unit)) * u64(@scale)) >> 40)
}

inline fn pack(x: Int, y: Int, z: Int) -> CubeKey { (x <<% 40) | (y <<% 20) | z }

pub inline fn Lattice.cube(self, direction: Direction) -> CubeKey {
  claim 0 <= result < 1 << 60

  pack(@place(direction.x), @place(direction.y), @place(direction.z))
}

// Returns the first and last places on an axis that are within `chord` of a point on it.
inline fn Lattice.places_near(self, axis: Axis, chord: Size) -> (Int, Int) {
  (@place(i32(max(Int(axis) - chord, -unit))), @place(i32(min(Int(axis) + chord, unit))))
}

// How far apart two places may be and still count as near each other.
pub type Reach { pub readonly separation: Separation, pub readonly chord: Size }
  claim @chord * @chord <= @separation < (@chord + 1) * (@chord + 1) and @chord < 1 << 31

pub spec fn Reach.spans(self, a: Direction, b: Direction) -> Bool {
  globe.separation(a, b) <= @separation
}

// Returns a separation that takes in any place that's up to `steps` reaches away.
pub inline fn Reach.times(self, steps: Int) -> Int {
  require 1 <= steps <= 3

  // No two directions are this far apart.
  chord = min(steps * (@chord + 1), 4 * unit)
  chord * chord
}

pub fn Reach.new(km: Kilometers) -> Reach {
  separation = globe.separation_of_km(F64(km))
  Reach { separation, chord: separation.isqrt() }
}

// The place of a real record, and the number of whatever it belongs to.
pub data Landmark { direction: Direction, owner: Size }

// Its cubes are twice the reach across, so a search looks in about eight of them.
pub type Grid { pub readonly reach: Reach, lattice: Lattice, cubes: Map<CubeKey, List<Landmark>> }
  claim every cube, landmarks in @cubes {
    every landmark in landmarks { @lattice.cube(landmark.direction) == cube }
  }

pub spec fn Grid.has(self, landmark: Landmark) -> Bool {
  @cubes.get(@lattice.cube(landmark.direction)) is some(landmarks) and landmarks.has(landmark)
}

pub spec fn Grid.count_of(self, landmark: Landmark) -> Int {
  if @cubes.get(@lattice.cube(landmark.direction)) is some(landmarks) {
    landmarks.count_of(landmark)
  } else {
    0
  }
}

pub fn Grid.new(reach: Reach) -> Grid {
  claim result.reach == reach
  claim every landmark: Landmark { not result.has(landmark) and result.count_of(landmark) == 0 }

  Grid { reach, lattice: Lattice.new(2 * reach.chord), cubes: Map() }
}

pub fn Grid.add(edit self, landmark: Landmark) {
  claim @reach == old @reach
  claim every other: Landmark { @has(other) == (other == landmark or (old self).has(other)) }
  claim every other: Landmark {
    @count_of(other) == (old self).count_of(other) + Int(other == landmark)
  }

  @cubes.get_or_insert(@lattice.cube(landmark.direction), []).push(landmark)
}

pub spec fn Grid.has_near(self, landmark: Landmark, target: Direction) -> Bool {
  @has(landmark) and @reach.spans(landmark.direction, target)
}

// Returns the owner of some landmark that's within reach and whose owner is wanted.
pub inline fn Grid.find(self, target: Direction, is_wanted: fn(Size) -> Bool) -> Size? {
  claim if result is some(owner) {
    is_wanted(owner) and any found: Landmark { @has_near(found, target) and found.owner == owner }
  }

  claim if result is none {
    every other: Landmark { not (@has_near(other, target) and is_wanted(other.owner)) }
  }

  // Most searches end in the target's own cube, so that comes first.
  home = @lattice.cube(target)
  if @find_in(home, target, is_wanted) is some(owner) { return owner }

  (x_first, x_last) = @lattice.places_near(target.x, @reach.chord)
  (y_first, y_last) = @lattice.places_near(target.y, @reach.chord)
  (z_first, z_last) = @lattice.places_near(target.z, @reach.chord)
  prove every other: Landmark {
    if @has_near(other, target) {
      x_first <= @lattice.place(other.direction.x) <= x_last
        and y_first <= @lattice.place(other.direction.y) <= y_last
        and z_first <= @lattice.place(other.direction.z) <= z_last
    }
  } by {
    near_cubes(@lattice, @reach, other.direction, target)
  }

  for x in x_first..x_last + 1 {
    invariant @has_none_before((x, y_first, z_first), target, is_wanted)

    for y in y_first..y_last + 1 {
      invariant @has_none_before((x, y, z_first), target, is_wanted)

      for z in z_first..z_last + 1 {
        invariant @has_none_before((x, y, z), target, is_wanted)

        cube = pack(x, y, z)
        if cube != home and @find_in(cube, target, is_wanted) is some(owner) { return owner }
      }
    }
  }

  none
}

inline fn Grid.find_in(
  self,
  cube: CubeKey,
  target: Direction,
  is_wanted: fn(Size) -> Bool,
) -> Size? {
  claim if result is some(owner) {
    is_wanted(owner) and any found: Landmark { @has_near(found, target) and found.owner == owner }
  }

  claim if result is none {
    every other: Landmark {
      if @has_near(other, target) and @lattice.cube(other.direction) == cube {
        not is_wanted(other.owner)
      }
    }
  }

  for landmark in try @cubes.get(cube) {
    is_near = globe.separation(landmark.direction, target) <= @reach.separation
    if is_near and is_wanted(landmark.owner) { return landmark.owner }
  }

  none
}

// Moves every landmark that's within reach to the end of `found`.
pub fn Grid.move_near(edit self, target: Direction, edit found: List<Landmark>) {
  claim @reach == old @reach and @has_moved(old self, found, old found)
  claim every other: Landmark {
    if @reach.spans(other.direction, target) { @count_of(other) == 0 }
  }

  (x_first, x_last) = @lattice.places_near(target.x, @reach.chord)
  (y_first, y_last) = @lattice.places_near(target.y, @reach.chord)
  (z_first, z_last) = @lattice.places_near(target.z, @reach.chord)
  prove every other: Landmark {
    if @reach.spans(other.direction, target) {
      x_first <= @lattice.place(other.direction.x) <= x_last
        and y_first <= @lattice.place(other.direction.y) <= y_last
        and z_first <= @lattice.place(other.direction.z) <= z_last
    }
  } by {
    near_cubes(@lattice, @reach, other.direction, target)
  }

  for x in x_first..x_last + 1 {
    for y in y_first..y_last + 1 {
      invariant @has_none_before((x, y, z_first), target, _ => true)

      for z in z_first..z_last + 1 {
        invariant @has_none_before((x, y, z), target, _ => true)

        @move_from(pack(x, y, z), target, edit found)
      }
    }
  }
}

// Whether each landmark that has left the grid has been added to `found`, and nothing else has.
pub spec fn Grid.has_moved(
  self,
  before: Grid,
  found: [Landmark],
  found_before: [Landmark],
) -> Bool {
  every landmark: Landmark {
    0 <= @count_of(landmark) <= before.count_of(landmark)
      and @count_of(landmark) + found.count_of(landmark)
        == before.count_of(landmark) + found_before.count_of(landmark)
  }
}

inline fn Grid.move_from(edit self, cube: CubeKey, target: Direction, edit found: List<Landmark>) {
  claim @has_moved(old self, found, old found)
  claim every other: Landmark {
    if @has_near(other, target) {
      (old self).has_near(other, target) and @lattice.cube(other.direction) != cube
    }
  }

  edit landmarks = @cubes.get(cube) else return
  spec before = landmarks
  for i in reverse 0..landmarks.size {
    invariant i <= landmarks.size
      and every other in landmarks { @lattice.cube(other.direction) == cube }
    invariant every later in i..landmarks.size {
      not @reach.spans(landmarks[later].direction, target)
    }

    invariant every other: Landmark {
      landmarks.count_of(other) <= before.count_of(other)
        and landmarks.count_of(other) + found.count_of(other)
          == before.count_of(other) + (old found).count_of(other)
    }

    if globe.separation(landmarks[i].direction, target) <= @reach.separation {
      found.push(landmarks.swap_remove(i))
    }
  }
}
