// The records of an archive, with their names numbered and their coordinates parsed.
import ./degrees
import ./globe { Position }
import ./layout { Layout }
import ./records { Place, nowhere }
import ./rows { Dialect, Row }

// A record with no species, or no collection, has the number of the empty name.
pub data Record { species: u32, collection: u32, place: Place, position: Position }

// Numbers names in the order that they first appear.
pub type Names { pub readonly all: List<List<u8>> = [], numbers: Map<List<u8>, u32> = Map() }

fn Names.number(edit self, name: [u8]) -> u32 {
  if @numbers.get(name) is some(number) { return number }
  number = u32(@all.size)
  @numbers.put(name, number)
  @all.push(name)
  number
}

// An archive is grouped, so a cell usually has the name that the row before had.
inline fn Names.number_cell(edit self, cell: [u8], dialect: Dialect, previous: u32?) -> u32 {
  name = dialect.unwrap(cell).trim()
  if dialect.is_quoted(cell) and name.has('"') { return @number(name.replace("\"\"", "\"")) }
  if previous is some(number) and @all[number] == name { number } else { @number(name) }
}

// The original cells of a run of records, kept only to be quoted in reports.
pub type Page {
  pub readonly first: Size = 0,
  lines: List<Int> = [],
  cells: List<u8> = [],
  ends: List<Size> = [],
}

pub const original_headings = "line,id,species,collection,latitude,longitude"

pub fn Page.size(self) -> Size { @lines.size }

// Here and below, `index` counts from the start of the archive.
pub fn Page.line(self, index: Size) -> Int { @lines[index - @first] }

// Appends a record's `original_headings` as CSV.
pub inline fn Page.quote(self, index: Size, edit out: List<u8>) {
  at = index - @first
  out.extend_number(@line(index), 10)
  out.extend(@cells[if at == 0 { 0 } else { @ends[at - 1] }..@ends[at]])
}

inline fn Page.add(edit self, row: Row, layout: Layout) {
  @lines.push(row.line)
  @cells.push(',')
  if layout.id is some(column) { layout.dialect.copy_cell(row.cell(column), edit @cells) }
  for column in [layout.species, layout.collection, layout.latitude, layout.longitude] {
    @cells.push(',')
    layout.dialect.copy_cell(row.cell(column), edit @cells)
  }

  @ends.push(@cells.size)
}

// One piece of the input, parsed by itself. Its records' numbers refer to its own names.
pub type Batch { species: Names, collections: Names, records: List<Record>, page: Page }

pub fn Batch.parse(bytes: [u8], first_line: Int, layout: Layout) -> Batch {
  var species = Names {}, collections = Names {}, records = List<Record>(), page = Page {}
  rows.each_row(bytes, layout.dialect, first_line, row => {
    page.add(row, layout)
    previous = records.last()
    (place, position) = parse_place(row, layout)
    records.push(
      if row.size() == layout.width {
        Record {
          species: species.number_cell(row.cell(layout.species), layout.dialect, previous?.species),
          collection: collections.number_cell(
            row.cell(layout.collection),
            layout.dialect,
            previous?.collection,
          ),
          place,
          position,
        }
      } else {
        // Its cells may have slid into each other's columns, so none of them can be trusted.
        Record {
          species: species.number(""),
          collection: collections.number(""),
          place: :wrong_cell_count,
          position: nowhere,
        }
      }
    )
  })

  Batch { species, collections, records, page }
}

inline fn parse_place(row: Row, layout: Layout) -> (Place, Position) {
  latitude = degrees.parse(layout.dialect.unwrap(row.cell(layout.latitude)))
  longitude = degrees.parse(layout.dialect.unwrap(row.cell(layout.longitude)))
  match (latitude, longitude) {
    (:valid(north), :valid(east)) => (:typed, Position { latitude: north, longitude: east })
    (:not_a_number, _) | (_, :not_a_number) => (:not_a_number, nowhere)
    (:blank, _) | (_, :blank) => (:blank, nowhere)
    (:too_large, _) | (_, :too_large) => (:too_large, nowhere)
  }
}

pub type Archive {
  pub readonly species: Names = Names {},
  pub readonly collections: Names = Names {},
  pub readonly records: List<Record> = [],
  pub readonly pages: List<Page> = [],
}

pub fn Archive.new() -> Archive { Archive {} }

pub fn Archive.has_species(self, record: Record) -> Bool {
  not @species.all[record.species].is_empty()
}

pub fn Archive.page_of(self, index: Size) -> read Page {
  @pages[@pages.partition_point(page => page.first <= index) - 1]
}

pub fn Archive.append(edit self, take batch: Batch) {
  claim @records.size == (old @records).size + (old batch).records.size

  species = batch.species.all.map(name => @species.number(name))
  collections = batch.collections.all.map(name => @collections.number(name))
  var page = take batch.page
  page.first = @records.size
  @pages.push(page)
  for record in batch.records {
    @records.push(Record {
      species: species[record.species],
      collection: collections[record.collection],
      place: record.place,
      position: record.position,
    })
  }
}
