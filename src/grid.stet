// Finds nearby directions, by cutting the space around the globe into cubes.
import ./globe { Axis, Direction, Separation, unit }

// No two places are much more than 20,000 km apart.
pub type Kilometers = Int where 1 <= it <= 20_000

// A cube's place along each axis, 20 bits apiece.
pub type CubeKey = Int

// Cubes of one size. `scale` is 2^40 over their side, which turns a division into a product.
pub type Lattice { scale: u32 where it < 1 << 28 }

// The side is at least 250 m, which keeps a cube's place on an axis within its 20 bits.
pub fn Lattice.new(side: Int) -> Lattice {
  require side >= 20_000

  Lattice { scale: u32((1 << 40) / side) }
}

inline fn Lattice.place(self, axis: Axis) -> Int {
  Int((u64(u32(axis + unit)) * u64(@scale)) >> 40)
}

inline fn pack(x: Int, y: Int, z: Int) -> CubeKey { (x <<% 40) | (y <<% 20) | z }

pub inline fn Lattice.cube(self, direction: Direction) -> CubeKey {
  pack(@place(direction.x), @place(direction.y), @place(direction.z))
}

// Returns the first and last places on an axis that are within `chord` of a point on it.
inline fn Lattice.places_near(self, axis: Axis, chord: Size) -> (Int, Int) {
  (@place(i32(max(Int(axis) - chord, -unit))), @place(i32(min(Int(axis) + chord, unit))))
}

// How far apart two places may be and still count as near each other.
pub type Reach { pub readonly separation: Separation, pub readonly chord: Size }

// Returns a separation that takes in any place that's up to `steps` reaches away.
pub inline fn Reach.times(self, steps: Int) -> Int {
  require 1 <= steps <= 3

  // Nothing is farther away than the far side of the globe.
  chord = min(steps * (@chord + 1), 3 * unit)
  chord * chord
}

pub fn Reach.new(km: Kilometers) -> Reach {
  separation = globe.separation_of_km(F64(km))
  Reach { separation, chord: separation.isqrt() }
}

// The place of a real record, and the number of whatever it belongs to.
pub data Landmark { direction: Direction, owner: Size }

// Its cubes are twice the reach across, so a search looks in about eight of them.
pub type Grid { reach: Reach, lattice: Lattice, cubes: Map<CubeKey, List<Landmark>> }

pub fn Grid.new(reach: Reach) -> Grid {
  Grid { reach, lattice: Lattice.new(2 * reach.chord), cubes: Map() }
}

pub fn Grid.add(edit self, landmark: Landmark) {
  @cubes.get_or_insert(@lattice.cube(landmark.direction), []).push(landmark)
}

// Returns the owner of some landmark that's within reach and whose owner is wanted.
pub inline fn Grid.find(self, target: Direction, is_wanted: fn(Size) -> Bool) -> Size? {
  // Most searches end in the target's own cube, so that comes first.
  home = @lattice.cube(target)
  if @find_in(home, target, is_wanted) is some(owner) { return owner }

  (x_first, x_last) = @lattice.places_near(target.x, @reach.chord)
  (y_first, y_last) = @lattice.places_near(target.y, @reach.chord)
  (z_first, z_last) = @lattice.places_near(target.z, @reach.chord)
  for x in x_first..=x_last {
    for y in y_first..=y_last {
      for z in z_first..=z_last {
        cube = pack(x, y, z)
        if cube != home and @find_in(cube, target, is_wanted) is some(owner) { return owner }
      }
    }
  }

  none
}

inline fn Grid.find_in(
  self,
  cube: CubeKey,
  target: Direction,
  is_wanted: fn(Size) -> Bool,
) -> Size? {
  for landmark in try @cubes.get(cube) {
    is_near = globe.separation(landmark.direction, target) <= @reach.separation
    if is_near and is_wanted(landmark.owner) { return landmark.owner }
  }

  none
}

// Moves every landmark that's within reach to the end of `found`.
pub fn Grid.move_near(edit self, target: Direction, edit found: List<Landmark>) {
  (x_first, x_last) = @lattice.places_near(target.x, @reach.chord)
  (y_first, y_last) = @lattice.places_near(target.y, @reach.chord)
  (z_first, z_last) = @lattice.places_near(target.z, @reach.chord)
  for x in x_first..=x_last {
    for y in y_first..=y_last {
      for z in z_first..=z_last {
        edit landmarks = @cubes.get(pack(x, y, z)) else continue
        for i in reverse 0..landmarks.size {
          if globe.separation(landmarks[i].direction, target) <= @reach.separation {
            found.push(landmarks.swap_remove(i))
          }
        }
      }
    }
  }
}
