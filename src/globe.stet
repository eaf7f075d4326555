// Positions on the globe, and their directions from the Earth's center.
//
// All measuring is done on directions, which have no seam at the date line or the poles. They're
// whole numbers, so their sums are exact and don't depend on the order of the records.
import math { pi }
import ./degrees { Degrees, per_degree }

const earth_radius_km = 6371.0088

// The length of a direction. One step is about 12 mm on the ground.
pub const unit = 1 << 29

pub type Axis = i32 where -unit <= it <= unit

// The square of the straight line between two directions. It grows with the distance over the
// ground, and needs no root or arc sine to compare.
pub type Separation = Int where 0 <= it <= 12 * unit * unit

// Two coordinates as they were typed, so the latitude may be beyond a pole.
pub data Position { latitude: Degrees, longitude: Degrees }

pub data Direction { x: Axis, y: Axis, z: Axis }
pub Direction is Ordered

// The Earth's center, which stands for no place at all.
pub const center = Direction { x: 0, y: 0, z: 0 }

pub fn Position.is_on_globe(self) -> Bool { -90 * per_degree <= @latitude <= 90 * per_degree }

pub inline fn Position.swapped(self) -> Position {
  Position { latitude: @longitude, longitude: @latitude }
}

// Databases often hold 0, 0 where the place is unknown.
pub fn Position.is_placeholder(self) -> Bool { @latitude == 0 and @longitude == 0 }

// The date line has two longitudes, and a pole has them all.
pub fn Position.is_same_place(self, other: Position) -> Bool {
  @latitude == other.latitude
    and (@longitude == other.longitude
      or (Int(@longitude) - other.longitude).abs() == 360 * per_degree
      or @off_equator() == right_angle)
}

// Whether a record here can belong to a population.
pub inline fn Position.is_usable(self) -> Bool {
  claim result == (@is_on_globe() and not @is_placeholder())

  (-90 * per_degree <= @latitude) & (@latitude <= 90 * per_degree) & ((@latitude | @longitude) != 0)
}

// Only the sizes of the angles go through floats, so mirror images have exactly mirrored
// directions. This has no calls or branches, so that a loop over many positions becomes vector
// code.
pub inline fn Position.direction(self) -> Direction {
  @mirror(Direction.in_first_octant(F64(@off_equator()), F64(@off_meridian())))
}

// A position that can't count toward a population becomes the Earth's center.
pub spec fn Position.counted(self) -> Direction {
  if @is_usable() { @direction() } else { center }
}

const right_angle = 90 * per_degree

pub inline fn Position.off_equator(self) -> i32 { max(@latitude, -@latitude) }

// Returns the angle to the prime meridian or the date line, whichever is nearer.
pub inline fn Position.off_meridian(self) -> i32 {
  east = max(@longitude, -@longitude)
  min(east, 2 * right_angle - east)
}

// Takes a direction from the first octant to this position's.
pub inline fn Position.mirror(self, direction: Direction) -> Direction {
  Direction {
    x: if max(@longitude, -@longitude) > right_angle { -direction.x } else { direction.x },
    y: if @longitude < 0 { -direction.y } else { direction.y },
    z: if @latitude < 0 { -direction.z } else { direction.z },
  }
}

pub inline fn Direction.in_first_octant(latitude: F64, longitude: F64) -> Direction {
  from_axis = sine(F64(right_angle) - latitude)
  Direction {
    x: to_axis(from_axis * sine(F64(right_angle) - longitude)),
    y: to_axis(from_axis * sine(longitude)),
    z: to_axis(sine(latitude)),
  }
}

// The date line is no seam. Two places are exactly as far apart as they would be on the other side
// of the Earth, where the prime meridian is in its place.
pub proof fn date_line_is_like_the_meridian(a: Position, b: Position) {
  claim separation(a.direction(), b.direction())
    == separation(half_turned(a).direction(), half_turned(b).direction())

  half_turn_mirrors(a)
  half_turn_mirrors(b)
}

// Nor does it matter whether the line itself is written as 180 or as -180.
pub proof fn date_line_is_one_line(latitude: Degrees) {
  claim Position { latitude, longitude: 180 * per_degree }.direction()
    == Position { latitude, longitude: -180 * per_degree }.direction()

  octant_has_exact_edges(Position { latitude, longitude: 0 }.off_equator())
}

spec fn half_turned(position: Position) -> Position {
  turn = if position.longitude < 0 { 180 * per_degree } else { -180 * per_degree }
  Position { ..position, longitude: i32(position.longitude + turn) }
}

proof fn half_turn_mirrors(position: Position) {
  claim half_turned(position).direction().x == -position.direction().x
  claim half_turned(position).direction().y == -position.direction().y
  claim half_turned(position).direction().z == position.direction().z

  octant_has_exact_edges(position.off_equator())
}

proof fn octant_has_exact_edges(latitude: i32) {
  require 0 <= latitude <= 2 * right_angle
  claim Direction.in_first_octant(F64(latitude), F64(i32(0))).y == 0
  claim Direction.in_first_octant(F64(latitude), F64(i32(right_angle))).x == 0

  prove sine(F64(right_angle) - F64(latitude)).abs() < 100.0
}

// The sine's Taylor series. For an angle of up to 90 degrees either way, it's within 1e-11.
inline fn sine(angle: F64) -> F64 {
  x = angle * (pi / 2.0 / F64(right_angle))
  square = x * x
  var sum = -1.0 / 1_307_674_368_000.0
  sum = sum * square + 1.0 / 6_227_020_800.0
  sum = sum * square - 1.0 / 39_916_800.0
  sum = sum * square + 1.0 / 362_880.0
  sum = sum * square - 1.0 / 5040.0
  sum = sum * square + 1.0 / 120.0
  sum = sum * square - 1.0 / 6.0
  x * (sum * square + 1.0)
}

// The clamp only absorbs rounding at 1 and -1.
inline fn to_axis(share: F64) -> Axis {
  i32((share * F64(unit)).round_half_even().to_int_clamped(-unit, unit))
}

// Returns the direction that a vector of any length points in, or none for the zero vector.
pub inline fn Direction.toward(x: F64, y: F64, z: F64) -> Direction? {
  length = (x * x + y * y + z * z).sqrt()
  if length == 0.0 { return none }
  Direction { x: to_axis(x / length), y: to_axis(y / length), z: to_axis(z / length) }
}

pub fn Direction.latitude(self) -> F64 { F64(@z).atan2(F64(@x).hypot(F64(@y))).to_degrees() }

pub fn Direction.longitude(self) -> F64 { F64(@y).atan2(F64(@x)).to_degrees() }

pub inline fn separation(a: Direction, b: Direction) -> Separation {
  x = Int(a.x - b.x)
  y = Int(a.y - b.y)
  z = Int(a.z - b.z)
  x * x + y * y + z * z
}

// Returns the separation of two places that are this far apart over the ground.
pub fn separation_of_km(km: F64) -> Separation {
  require 0.0 <= km <= pi * earth_radius_km

  chord = 2.0 * (km / earth_radius_km / 2.0).sin() * F64(unit)
  (chord * chord).to_int(0, 4 * unit * unit) else panic("no chord is longer than the diameter")
}

// Returns the distance over the ground. Rounding can put opposite places a hair more than a
// diameter apart.
pub fn km_of_separation(separation: F64) -> F64 {
  2.0 * earth_radius_km * min(separation.sqrt() / F64(2 * unit), 1.0).asin()
}

pub fn km_between(a: Direction, b: Direction) -> F64 { km_of_separation(F64(separation(a, b))) }
