// Parses one piece of an archive into records.
import ./cloud { lanes, lanes_where }
import ./degrees { Degrees }
import ./globe { Position }
import ./layout { Layout }
import ./names { CollectionNames, Known }
import ./page { Lines }
import ./records { Place, Records, nowhere }
import ./rows { Dialect, Row }
import ./scan { Scanner, Window }
import ./span { Span }

// Records in a row that have the same species. `name` is a span of the batch's `names`.
pub data Run { records: Span, name: Span }

// Where some records of one collection start.
pub data Holding { start: Size, collection: u32 }

// A batch is refilled for each piece. A record with no species, or no collection, has an empty name
// for it.
pub type Batch {
  layout: Layout,
  has_offsets: Bool,
  pub readonly records: Records = Records {},
  pub readonly runs: List<Run> = [],
  pub readonly holdings: List<Holding> = [],
  pub readonly lines: Lines = Lines.new(),
  names: List<u8> = [],
  collections: Known = Known.new(),
  latitudes: Numbers = Numbers {},
  longitudes: Numbers = Numbers {},
}

pub fn Batch.new(layout: Layout, has_offsets: Bool = false) -> Batch {
  Batch { layout, has_offsets }
}

pub inline fn Batch.name(self, run: Run) -> [u8] { @names[run.name.start..run.name.end] }

// `bytes[..size]` has whole rows. Lines are counted from 0, in a failure too.
pub fn Batch.parse(edit self, edit scanner: Scanner, bytes: [u8], size: Size) {
  @records.clear()
  @runs.clear()
  @holdings.clear()
  @names.clear()
  @lines = Lines.new()
  lines = scanner.split(bytes, size, part => match part {
    :window(window) => @add_window(window)
    :row(row, offset) => @add_row(row, offset)
  })

  @lines.end_at(lines)
  @end_run(@records.size())
  if @has_offsets { @records.offsets.push(u32(size)) }
}

simd fn Batch.add_window(edit self, window: Window) {
  first = @records.size()
  @lines.note(first, window.first_line)
  if @has_offsets {
    for row in 0..window.rows {
      @records.offsets.push(u32(window.offset + window.start(row * window.width)))
    }
  }

  var row: Size = 0
  while row < window.rows {
    @note_species(first + row, window.cell(row, @layout.species))
    row = window.next_change(row, @layout.species)
  }

  row = 0
  while row < window.rows {
    collection = @note_collection(first + row, window.cell(row, @layout.collection))
    row = window.next_change(row, @layout.collection)
    @records.collections.grow_to(first + row, collection)
  }

  @add_positions(window)
}

// Reads the coordinates with vector code, and goes back for any that it couldn't read.
inline fn Batch.add_positions(edit self, window: Window) {
  first = @records.positions.size
  blocks = (window.rows + lanes - 1) / lanes
  @latitudes.copy_column(window, @layout.latitude)
  @longitudes.copy_column(window, @layout.longitude)
  @records.places.grow_by(window.rows, :typed)
  @records.positions.grow_by(blocks * lanes, nowhere)
  for block in 0..blocks {
    (norths, easts) = (@latitudes.parse(block), @longitudes.parse(block))
    var unread =
      lanes_where(lane => (norths[lane] == degrees.unread) | (easts[lane] == degrees.unread))
    edit positions = @records.positions[first..].chunk(block, lanes)
    for lane in 0..lanes {
      positions[lane] = Position {
        latitude: or_zero(norths[lane]),
        longitude: or_zero(easts[lane]),
      }
    }

    while unread != 0 {
      row = block * lanes + unread.trailing_zeros()
      unread &= unread - 1
      if row < window.rows { @read_position(window, row, first + row) }
    }
  }

  @records.positions.truncate(first + window.rows)
}

inline fn or_zero(angle: i32) -> Degrees {
  if Degrees.of(angle) is some(valid) { valid } else { 0 }
}

fn Batch.read_position(edit self, window: Window, row: Size, index: Size) {
  (place, position) =
    @place_of(window.cell(row, @layout.latitude), window.cell(row, @layout.longitude))
  @records.places[index] = place
  @records.positions[index] = position
}

// A column of a window's coordinates, as `degrees.parse_words` takes them.
type Numbers { firsts: List<u64> = [], seconds: List<u64> = [], sizes: List<u16> = [] }
  where seconds.size == firsts.size, sizes.size == firsts.size

fn Numbers.copy_column(edit self, window: Window, column: Size) {
  if @firsts.size < window.rows + lanes {
    room = 2 * window.rows + lanes
    self = Numbers {
      firsts: List.filled(room, 0),
      seconds: List.filled(room, 0),
      sizes: List.filled(room, 0),
    }
  }

  gap = window.gap_after(column)
  for row in 0..window.rows {
    (start, next) = window.bounds(row * window.width + column)
    @firsts[row] = window.text.load_le64(start)
    @seconds[row] = window.text.load_le64(Int(start) + 8)
    @sizes[row] = next - start - gap
  }
}

inline fn Numbers.parse(self, block: Size) -> [i32; lanes] {
  (firsts, seconds) = (@firsts.chunk(block, lanes), @seconds.chunk(block, lanes))
  var sizes = [u64(0); lanes], angles = [i32(0); lanes]
  for lane in 0..lanes { sizes[lane] = @sizes.chunk(block, lanes)[lane] }
  for lane in 0..lanes {
    angles[lane] = degrees.parse_words(firsts[lane], seconds[lane], sizes[lane])
  }

  angles
}

fn Batch.add_row(edit self, row: Row, offset: Size) {
  index = @records.size()
  @lines.note(index, row.line)
  if @has_offsets { @records.offsets.push(u32(offset + row.start())) }

  // Its cells may have slid into each other's columns, so none of them can be trusted.
  if row.size() != @layout.width {
    @note_species(index, "")
    return @records.push(:wrong_cell_count, nowhere, @note_collection(index, ""))
  }

  @note_species(index, row.cell(@layout.species))
  (place, position) = @place_of(row.cell(@layout.latitude), row.cell(@layout.longitude))
  @records.push(place, position, @note_collection(index, row.cell(@layout.collection)))
}

inline fn Batch.place_of(self, latitude: [u8], longitude: [u8]) -> (Place, Position) {
  dialect = @layout.dialect
  match (degrees.parse(dialect.unwrap(latitude)), degrees.parse(dialect.unwrap(longitude))) {
    (:valid(north), :valid(east)) => (:typed, Position { latitude: north, longitude: east })
    (:not_a_number, _) | (_, :not_a_number) => (:not_a_number, nowhere)
    (:blank, _) | (_, :blank) => (:blank, nowhere)
    (:too_large, _) | (_, :too_large) => (:too_large, nowhere)
  }
}

inline fn with_name<T: Owned>(cell: [u8], dialect: Dialect, use: fn([u8]) -> T) -> T {
  name = dialect.unwrap(cell).trim()
  if dialect.is_quoted(cell) and name.has('"') {
    use(name.replace("\"\"", "\""))
  } else {
    use(name)
  }
}

// Starts a run at this record, unless its species is the last run's.
fn Batch.note_species(edit self, index: Size, cell: [u8]) {
  dialect = @layout.dialect
  with_name(cell, dialect, name => {
    if @runs.last() is some(last) and @name(last) == name { return }
    @end_run(index)
    @runs.push(Run {
      records: Span { start: index, end: index },
      name: Span { start: @names.size, end: @names.size + name.size },
    })

    @names.extend(name)
  })
}

inline fn Batch.end_run(edit self, end: Size) {
  if edit @runs.last() is some(last) { last.records.end = end }
}

// Returns the number of the record's collection.
fn Batch.note_collection(edit self, index: Size, cell: [u8]) -> u32 {
  dialect = @layout.dialect
  collection = with_name(cell, dialect, name => @collections.number(CollectionNames, name))
  if @holdings.last()?.collection != collection {
    @holdings.push(Holding { start: index, collection })
  }

  collection
}
