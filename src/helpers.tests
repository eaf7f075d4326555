// Helpers that the tests share. They measure the plain way, without the program's directions.
import ./cloud { Cloud }
import ./degrees
import ./globe { Position }

pub fn at(latitude: F64, longitude: F64) -> Position {
  Position { latitude: to_units(latitude), longitude: to_units(longitude) }
}

fn to_units(angle: F64) -> i32 {
  i32((angle * 1e7).round().to_int() else panic("it's an angle"))
}

pub fn haversine_km(a: Position, b: Position) -> F64 {
  north = radians(b.latitude) - radians(a.latitude)
  east = radians(b.longitude) - radians(a.longitude)
  narrowing = radians(a.latitude).cos() * radians(b.latitude).cos()
  haversine = (north / 2.0).sin().powi(2) + narrowing * (east / 2.0).sin().powi(2)
  2.0 * 6371.0088 * min(haversine.sqrt(), 1.0).asin()
}

fn radians(units: i32) -> F64 { (F64(units) / 1e7).to_radians() }

// Returns positions that fill a disk evenly, in a sunflower's spiral.
pub fn disk(latitude: F64, longitude: F64, radius_km: F64, count: Size) -> List<Position> {
  List.filled_by(count, i => {
    reach = radius_km / 111.195 * ((F64(i) + 0.5) / F64(count)).sqrt()
    turn = F64(i) * 2.399963
    north = latitude + reach * turn.sin()
    east = longitude + reach * turn.cos() / north.to_radians().cos()
    at(north, (east + 180.0).floor_mod(360.0) - 180.0)
  })
}

// Returns positions in columns of three, which run south and then west, this many degrees apart.
pub fn plot(
  latitude: F64,
  longitude: F64,
  count: Size,
  step: (F64, F64) = (0.1, 0.1),
) -> List<Position> {
  List.filled_by(count, i => at(latitude - step.0 * F64(i % 3), longitude - step.1 * F64(i / 3)))
}

// Returns positions that run west, a hundredth of a degree apart.
pub fn transect(latitude: F64, longitude: F64, count: Size) -> List<Position> {
  List.filled_by(count, i => at(latitude, longitude - 0.01 * F64(i)))
}

pub fn cloud_of(positions: [Position]) -> Cloud {
  var filled = Cloud.new()
  filled.fill(positions)
  filled
}

pub const header = "species,collection,latitude,longitude"

// Returns a line of CSV for each position.
pub fn lines(species: Str, collection: Str, positions: [Position]) -> Text {
  var text = ""
  for position in positions {
    (north, east) = (degrees.format(position.latitude), degrees.format(position.longitude))
    text.add("{species},{collection},{north},{east}\n")
  }

  text
}

// The same, but the positions are dealt out in turn to collections that each have one letter.
pub fn dealt(species: Str, letters: Str, positions: [Position]) -> Text {
  var text = ""
  for i, position in positions {
    text.add(lines(species, "{Char(letters[i % letters.size])}", [position]))
  }

  text
}

// Returns this many records at one spot, which are dealt out in turn to these collections.
pub fn heap(species: Str, count: Size, letters: Str, north: F64, east: F64) -> Text {
  dealt(species, letters, List.filled(count, at(north, east)))
}
