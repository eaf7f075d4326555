// Finds a mirror image in a group. Near the equator or the prime meridian, a repeated lost sign is
// linked to the true records, and too close to be trimmed.
import ./circle { Circle }
import ./degrees { Degrees, per_degree }
import ./evidence { Witnesses }
import ./globe { Position }
import ./records { Records }

// The two lines that a lost minus sign reflects a record in.
pub type Mirror = equator | prime_meridian

// A range that comes nearer to a line than this may well cross it.
const clearance = per_degree / 4

// Fewer records than this across a line aren't a repeated mistake.
const min_mirrored_records = 3

// Returns how far north or east of the line a position is.
inline fn Mirror.offset(self, position: Position) -> Degrees {
  match self {
    :equator => position.latitude
    :prime_meridian => position.longitude
  }
}

inline fn Mirror.reflect(self, position: Position) -> Position {
  match self {
    :equator => Position { ..position, latitude: -position.latitude }
    :prime_meridian => Position { ..position, longitude: -position.longitude }
  }
}

// Beyond 90 degrees, a longitude's sign says which side of the date line it's on.
inline fn Mirror.is_clear_of(self, position: Position) -> Bool {
  clearance <= Int(@offset(position)).abs() <= 90 * per_degree
}

// Some records' indexes, by whether their coordinate has a minus sign.
pub data Sides { signed: List<u32> = [], unsigned: List<u32> = [] }

// Sorts records by their side of the line. Returns none unless they're all clear of it, with some
// on each side.
pub fn Mirror.split(self, records: [u32], positions: [Position]) -> Sides? {
  claim if result is some(sides) {
    sides.signed.size + sides.unsigned.size == records.size
      and (every record in sides.signed { records.has(record) })
      and every record: u32 {
        sides.signed.count_of(record) + sides.unsigned.count_of(record) == records.count_of(record)
      }
  }

  // Nearly every group ends here, without the cost of its lists.
  if records.all(record => @offset(positions[record]) > 0)
      or records.all(record => @offset(positions[record]) < 0) {
    return none
  }

  var sides = Sides {}
  for record in records {
    position = positions[record]
    if not @is_clear_of(position) { return none }
    if @offset(position) < 0 { sides.signed.push(record) } else { sides.unsigned.push(record) }
  }

  sides
}

// Whether the records without a sign are mostly one collection's image of the better supported
// rest. `signed_circle` finds the circle around that rest, which most groups never need.
pub fn Mirror.is_image(
  self,
  sides: Sides,
  species: Records,
  min_records: Int,
  edit witnesses: Witnesses,
  signed_circle: fn() -> Circle,
) -> Bool {
  Sides { signed, unsigned } = sides
  if unsigned.size < min_mirrored_records or signed.size < min_records { return false }
  own = witnesses.weigh(unsigned, species)
  rival = witnesses.weigh(signed, species)
  if own.is_confirmed or not own.is_one_sided or not rival.is_better_than(own) { return false }

  circle = signed_circle().with_min_extent()
  inside =
    unsigned.count(record => circle.encircles(@reflect(species.positions[record]).direction()))
  3 * inside >= 2 * unsigned.size
}
