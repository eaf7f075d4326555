// Records, stored a field to a list.
import ./globe { Position }

// What a record says about where it's from.
pub type Place =
  | typed
  | too_large  // a coordinate is beyond 180 degrees
  | blank
  | not_a_number
  | wrong_cell_count

// A record whose place isn't `typed` has this position.
pub const nowhere = Position { latitude: 0, longitude: 0 }

// What a record's label showed about its coordinates as they were typed.
pub table Decision | word: Str {
  undecided        | ""
  right            | "right"
  wrong            | "wrong"
}

// `offsets` is empty unless records will be read again. Then each run of records that was added has
// where each one starts in its piece, and lastly where the next does. `decisions` is empty until
// all of a species' records have been gathered, and stays so if no decision names the species.
pub data Records {
  places: List<Place> = [],
  positions: List<Position> = [],
  collections: List<u32> = [],
  offsets: List<u32> = [],
  decisions: List<Decision> = [],
}

pub inline fn Records.size(self) -> Size { @places.size }

pub inline fn Records.decision(self, record: Int) -> Decision {
  @decisions.get(record) else :undecided
}

// Returns the positions, with each wrong record's as if it had been left blank.
pub fn Records.trusted_positions(self) -> List<Position> {
  claim result.size == @positions.size and every record, typed in @positions {
    result[record] == if @decision(record) is :wrong { nowhere } else { typed }
  }

  List.filled_by(@positions.size, record => {
    if @decision(record) is :wrong { nowhere } else { @positions[record] }
  })
}

// Whether each list has every record, and only those that were typed are anywhere.
pub spec fn Records.is_whole(self) -> Bool {
  @positions.size == @places.size and @collections.size == @places.size and @has_no_stray_position()
}

pub spec fn Records.has_no_stray_position(self) -> Bool {
  every record, place in @places { place is :typed or @positions.get(record) == nowhere }
}

pub fn Records.clear(edit self) {
  @places.clear()
  @positions.clear()
  @collections.clear()
  @offsets.clear()
  @decisions.clear()
}

pub inline fn Records.push(edit self, place: Place, position: Position, collection: u32) {
  @places.push(place)
  @positions.push(position)
  @collections.push(collection)
}

pub inline fn Records.extend(edit self, from: Records, start: Size, end: Size) {
  @places.extend(from.places[start..end])
  @positions.extend(from.positions[start..end])
  @collections.extend(from.collections[start..end])
  if not from.offsets.is_empty() { @offsets.extend(from.offsets[start..end + 1]) }
}

pub fn Records.append(edit self, more: Records) {
  @places.extend(more.places)
  @positions.extend(more.positions)
  @collections.extend(more.collections)
  @offsets.extend(more.offsets)
}
