// The two lines that a lost minus sign reflects a record in.
import ./degrees { Degrees, per_degree }
import ./globe { Position }

pub type Mirror = equator | prime_meridian

// A range that comes nearer to a line than this may well cross it.
const clearance = per_degree / 4

// Returns how far north or east of the line a position is.
pub inline fn Mirror.offset(self, position: Position) -> Degrees {
  match self {
    :equator => position.latitude
    :prime_meridian => position.longitude
  }
}

pub inline fn Mirror.reflect(self, position: Position) -> Position {
  match self {
    :equator => Position { ..position, latitude: -position.latitude }
    :prime_meridian => Position { ..position, longitude: -position.longitude }
  }
}

// Beyond 90 degrees, a longitude's sign says which side of the date line it's on.
inline fn Mirror.is_clear_of(self, position: Position) -> Bool {
  clearance <= Int(@offset(position)).abs() <= 90 * per_degree
}

// Some records' indexes, by whether their coordinate has a minus sign.
pub data Sides { signed: List<u32> = [], unsigned: List<u32> = [] }

// Sorts records by their side of the line. Returns none unless they're all clear of it, with some
// on each side.
pub fn Mirror.split(self, records: [u32], positions: [Position]) -> Sides? {
  claim if result is some(sides) {
    sides.signed.size + sides.unsigned.size == records.size
      and (every record in sides.signed { records.has(record) })
      and every record: u32 {
        sides.signed.count_of(record) + sides.unsigned.count_of(record) == records.count_of(record)
      }
  }

  // Nearly every group ends here, without the cost of its lists.
  if records.all(record => @offset(positions[record]) > 0)
      or records.all(record => @offset(positions[record]) < 0) {
    return none
  }

  var sides = Sides {}
  for record in records {
    position = positions[record]
    if not @is_clear_of(position) { return none }
    if @offset(position) < 0 { sides.signed.push(record) } else { sides.unsigned.push(record) }
  }

  sides
}
