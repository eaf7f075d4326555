// Parses one piece of an archive into records.
import ./columns { Columns }
import ./degrees
import ./globe { Position }
import ./layout { Layout }
import ./names { CollectionNames, Known }
import ./recent { Recent }
import ./page { Lines }
import ./records { Place, Records, nowhere }
import ./rows { Dialect, Row }
import ./scan { Scanner, Window }
import ./span { Span }

// Records in a row that have the same species. `name` is a span of the batch's `names`.
pub data Run { records: Span, name: Span }

// Where some records of one collection start.
pub data Holding { start: Size, collection: u32 }

// A batch is refilled for each piece. A record with no species, or no collection, has an empty name
// for it.
pub type Batch {
  layout: Layout,
  has_offsets: Bool,
  pub readonly records: Records = Records {},
  pub readonly runs: List<Run> = [],
  pub readonly holdings: List<Holding> = [],
  pub readonly lines: Lines = Lines.new(),
  names: List<u8> = [],
  collections: Known = Known.new(),
  recent: Recent = Recent.new(),
}

pub fn Batch.new(layout: Layout, has_offsets: Bool = false) -> Batch {
  Batch { layout, has_offsets }
}

pub inline fn Batch.name(self, run: Run) -> [u8] {
  claim result == @name_of(run)

  @names[run.name.start..run.name.end]
}

pub spec fn Batch.name_of(self, run: Run) -> [u8] { run.name.of(@names) }

// Whether each record is in just one run, and in just one holding, which is its collection's.
pub spec fn Batch.is_whole(self) -> Bool {
  @records.is_whole() and divide(@runs, @records.size()) and hold(@holdings, @records.collections)
}

pub spec fn divide(runs: [Run], count: Int) -> Bool {
  lead_up_to(runs, count) and (runs.last()?.records.end else 0) == count
}

// Whether each run starts where the one before it ends. The last one may not have been ended yet.
spec fn lead_up_to(runs: [Run], count: Int) -> Bool {
  (count == 0 or not runs.is_empty()) and every number, run in runs {
    run.records.start == (runs.get(number - 1)?.records.end else 0)
      and run.records.start < count
      and (number == runs.size - 1 or run.records.start < run.records.end)
  }
}

// Whether each holding has the collection of all the records from its start to the next one's.
pub spec fn hold(holdings: [Holding], collections: [u32]) -> Bool {
  start_of(holdings, 0, collections.size) == 0 and every number, holding in holdings {
    end = start_of(holdings, number + 1, collections.size)
    holding.start < end <= collections.size
      and every record in holding.start..end { collections[record] == holding.collection }
  }
}

pub spec fn start_of(holdings: [Holding], number: Int, count: Int) -> Int {
  if holdings.get(number) is some(holding) { holding.start } else { count }
}

spec fn Batch.is_in_order(self) -> Bool {
  @records.is_whole()
    and lead_up_to(@runs, @records.size())
    and hold(@holdings, @records.collections)
}

// The scratch memory for parsing.
pub data Tools { scanner: Scanner, columns: Columns }

pub fn Tools.new(layout: Layout) -> Tools {
  Tools { scanner: Scanner.new(layout.dialect, layout.width), columns: Columns.new() }
}

// `bytes[..size]` has whole rows. Lines are counted from 0, in a failure too.
pub fn Batch.parse(edit self, edit tools: Tools, bytes: [u8], size: Size) {
  require size <= bytes.size
  claim if succeeds { @is_whole() }

  @records.clear()
  @runs.clear()
  @holdings.clear()
  @names.clear()
  @lines = Lines.new()
  lines = tools.scanner.split(bytes, size, part => {
    invariant @is_in_order()

    match part {
      :window(window) => @add_window(window, edit tools.columns)
      :row(row, offset) => @add_row(row, offset)
    }
  })

  @lines.end_at(lines)
  @end_run(@records.size())
  if @has_offsets { @records.offsets.push(u32(size)) }
}

fn Batch.add_window(edit self, window: Window, edit picked: Columns) {
  proved require @is_in_order()
  claim @is_in_order()

  first = @records.size()
  @lines.note(first, window.first_line)
  if @has_offsets { @add_offsets(window) }
  picked.pick(window, @layout)
  @add_names(window, picked, first)
  @add_positions(window, edit picked, first)
}

fn Batch.add_offsets(edit self, window: Window) {
  first = @records.offsets.size
  @records.offsets.grow_by(window.rows, 0)
  for row, edit offset in @records.offsets[first..] {
    offset = u32(window.offset + window.start(row * window.width))
  }
}

// An archive is grouped, so a cell usually has the name that the row before had.
simd fn Batch.add_names(edit self, window: Window, picked: Columns, first: Size) {
  proved require picked.species.divide(window.rows) and picked.collections.divide(window.rows)
  proved require lead_up_to(@runs, first) and hold(@holdings, @records.collections)
  proved require @records.collections.size == first
  claim lead_up_to(@runs, first + window.rows) and hold(@holdings, @records.collections)
  claim @records.collections.size == first + window.rows

  for change in 0..picked.species.size {
    row = picked.species.row(change)
    @note_species(first + row, window.cell(row, @layout.species))
  }

  @records.collections.grow_by(window.rows + 16, 0)
  for change in 0..picked.collections.size {
    invariant hold(@holdings, @records.collections[..first + picked.collections.row(change)])

    (row, next) = (picked.collections.row(change), picked.collections.row(change + 1))
    (start, end) = window.bounds(row * window.width + @layout.collection)
    collection = @recent.number(window.text, start, end - start, () => {
      collection_of(window.cell(row, @layout.collection), @layout.dialect, edit @collections)
    })

    @holdings.push(Holding { start: first + row, collection })
    fill_past(edit @records.collections, first + row, first + next, collection)
  }

  @records.collections.truncate(first + window.rows)
}

// Fills `collections[start..end]`, and may overwrite up to 15 more.
inline fn fill_past(edit collections: [u32], start: Size, end: Size, collection: u32) {
  proved require start <= end <= collections.size
  claim every record in 0..start { collections[record] == (old collections)[record] }
  claim every record in start..end { collections[record] == collection }

  var at = start
  while at < end {
    edit some_records = collections[at..at + 16]
    for k in 0..16 { some_records[k] = collection }
    at += 16
  }
}

fn Batch.add_positions(edit self, window: Window, edit picked: Columns, first: Size) {
  proved require @records.places.size == first and @records.positions.size == first
  proved require @records.collections.size == first + window.rows
    and @records.has_no_stray_position()
  claim @records.is_whole()

  @records.places.grow_by(window.rows, :typed)
  @records.positions.grow_by(window.rows.round_up(columns.lanes), nowhere)
  picked.parse(window, @layout, edit @records.positions[first..])
  @records.positions.truncate(first + window.rows)
  picked.each_unread(window.rows, row => {
    invariant @records.is_whole()

    @read_position(window, row, first + row)
  })
}

fn Batch.read_position(edit self, window: Window, row: Size, index: Size) {
  (place, position) = place_of(
    window.cell(row, @layout.latitude),
    window.cell(row, @layout.longitude),
    @layout.dialect,
  )
  @records.places[index] = place
  @records.positions[index] = position
}

fn Batch.add_row(edit self, row: Row, offset: Size) {
  proved require @is_in_order()
  claim @is_in_order()

  index = @records.size()
  @lines.note(index, row.line)
  if @has_offsets { @records.offsets.push(u32(offset + row.start())) }

  // Its cells may have slid into each other's columns, so none of them can be trusted.
  if row.size() != @layout.width {
    @note_species(index, "")
    return @records.push(:wrong_cell_count, nowhere, @note_collection(index, ""))
  }

  @note_species(index, row.cell(@layout.species))
  (place, position) =
    place_of(row.cell(@layout.latitude), row.cell(@layout.longitude), @layout.dialect)
  @records.push(place, position, @note_collection(index, row.cell(@layout.collection)))
}

pub inline fn place_of(latitude: [u8], longitude: [u8], dialect: Dialect) -> (Place, Position) {
  claim result.0 is :typed or result.1 == nowhere

  match (degrees.parse(dialect.unwrap(latitude)), degrees.parse(dialect.unwrap(longitude))) {
    (:valid(north), :valid(east)) => (:typed, Position { latitude: north, longitude: east })
    (:not_a_number, _) | (_, :not_a_number) => (:not_a_number, nowhere)
    (:blank, _) | (_, :blank) => (:blank, nowhere)
    (:too_large, _) | (_, :too_large) => (:too_large, nowhere)
  }
}

pub inline fn with_name<T: Owned>(cell: [u8], dialect: Dialect, use: fn([u8]) -> T) -> T {
  name = dialect.unwrap(cell).trim()
  if dialect.is_quoted(cell) and name.has('"') {
    use(name.replace("\"\"", "\""))
  } else {
    use(name)
  }
}

// Starts a run at this record, unless its species is the last run's.
fn Batch.note_species(edit self, index: Size, cell: [u8]) {
  proved require lead_up_to(@runs, index)
  claim lead_up_to(@runs, index + 1)

  dialect = @layout.dialect
  with_name(cell, dialect, name => {
    if @runs.last() is some(last) and @name(last) == name { return }
    @end_run(index)
    @runs.push(Run {
      records: Span { start: index, end: index },
      name: Span { start: @names.size, end: @names.size + name.size },
    })

    @names.extend(name)
  })
}

inline fn Batch.end_run(edit self, end: Size) {
  if edit @runs.last() is some(last) { last.records.end = end }
}

// Returns the number of the record's collection.
fn Batch.note_collection(edit self, index: Size, cell: [u8]) -> u32 {
  collection = collection_of(cell, @layout.dialect, edit @collections)
  if @holdings.last()?.collection != collection {
    @holdings.push(Holding { start: index, collection })
  }

  collection
}

fn collection_of(cell: [u8], dialect: Dialect, edit known: Known) -> u32 {
  with_name(cell, dialect, name => known.number(CollectionNames, name))
}
