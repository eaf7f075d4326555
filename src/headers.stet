// Reads the first row of an archive or a file of decisions, and finds each field's column in it.
import io
import ./rows { Dialect }

// A field's column is the first of its headings that the file has, in any case. The longer ones
// are Darwin Core's.
pub table Field | headings: Literal {
  id            | "id, occurrenceID, gbifID, catalogNumber"
  species       | "species, scientificName"
  collection    | "collection, institutionCode, collectionCode, datasetKey"
  latitude      | "latitude, decimalLatitude, lat"
  longitude     | "longitude, decimalLongitude, lon, lng"
  decision      | "decision"
}

pub type BadHeader = missing(Field) | repeated(Field) | lone_carriage_return

pub BadHeader is Shown {
  fn text(self) -> LogLine {
    match self {
      :missing(field) => "the header needs one of these columns: {field.headings}"
      :repeated(field) => "the header has two {field.name} columns"
      :lone_carriage_return => "lines have to end in LF or CR LF"
    }
  }
}

// Its headings have no quotes or spaces around them.
pub data Header { dialect: Dialect, headings: List<List<u8>>, lines: Int }

pub fn Header.read(edit reader: io.Reader) -> Header { Header.of(first_row(edit reader)) }

pub fn Header.of(bytes: [u8]) -> Header {
  dialect = dialect_of(bytes)

  // A file whose lines end in CR would look like one long header, with no records. One that's in a
  // quoted heading ends no row.
  if rows.whole_rows_size(bytes.replace("\r", "\n"), dialect) > 0 {
    fail BadHeader.lone_carriage_return
  }

  var headings = List<List<u8>>()
  rows.each_row(bytes, dialect, 1, row => {
    for column in 0..row.size() { headings.push(copy dialect.unwrap(row.cell(column)).trim()) }
  })

  Header { dialect, headings, lines: 1 + rows.count_lines(bytes) }
}

type Found = at(Size) | missing | repeated

fn Header.find(self, field: Field) -> Found {
  for wanted in field.headings.split_text(", ") {
    column = @headings.find_where(heading => heading.equals_no_case_ascii(wanted)) else continue
    is_repeated = @headings[column + 1..].any(heading => heading.equals_no_case_ascii(wanted))
    return if is_repeated { :repeated } else { :at(column) }
  }

  :missing
}

pub fn Header.optional_column(self, field: Field) -> Size? {
  match @find(field) {
    :at(column) => column
    :missing => none
    :repeated => fail BadHeader.repeated(field)
  }
}

pub fn Header.column(self, field: Field) -> Size {
  @optional_column(field) else fail BadHeader.missing(field)
}

pub fn Header.would_do_for_archive(self) -> Bool {
  @find(:id) is not :repeated
    and [Field.species, :collection, :latitude, :longitude].all(field => @find(field) is :at(_))
}

// Returns the first row, without its line ending. A quoted heading may take it over several lines.
fn first_row(edit reader: io.Reader) -> List<u8> {
  var row = reader.read_line() else []
  var is_open = ends_in_quoted_cell(row, dialect_of(row))
  while is_open and reader.read_line() is some(line) {
    row.push('\n')
    row.extend(line)

    // The line starts inside a quoted cell, as it would after an opening quote.
    is_open = ends_in_quoted_cell(concat(["\"", line]), :csv)
  }

  row
}

fn ends_in_quoted_cell(line: [u8], dialect: Dialect) -> Bool {
  rows.whole_rows_size(concat([line, "\n"]), dialect) == 0
}

fn dialect_of(row: [u8]) -> Dialect {
  if row.cut('\n').0.has('\t') { :tsv } else { :csv }
}
