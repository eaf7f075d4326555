// Reads the header, and works out from it where each field of a record is.
import io
import ./rows { Dialect }

// A field's column is the first of its headings that the file has, in any case. The longer ones
// are Darwin Core's.
pub table Field | headings: Literal {
  id            | "id, occurrenceID, gbifID, catalogNumber"
  species       | "species, scientificName"
  collection    | "collection, institutionCode, collectionCode, datasetKey"
  latitude      | "latitude, decimalLatitude, lat"
  longitude     | "longitude, decimalLongitude, lon, lng"
  decision      | "decision"
}

pub data Layout {
  dialect: Dialect,
  width: Int,
  id: Size?,
  species: Size,
  collection: Size,
  latitude: Size,
  longitude: Size,
  first_line: Int = 2,  // the one after the header
}

pub type BadHeader = missing(Field) | repeated(Field) | lone_carriage_return

pub BadHeader is Shown {
  fn text(self) -> LogLine {
    match self {
      :missing(field) => "the header needs one of these columns: {field.headings}"
      :repeated(field) => "the header has two {field.name} columns"
      :lone_carriage_return => "lines have to end in LF or CR LF"
    }
  }
}

// Returns the first row, without its line ending. A quoted heading may take it over several lines.
pub fn read_header(edit reader: io.Reader) -> List<u8> {
  var header = reader.read_line() else []
  var is_open = ends_in_quoted_cell(header, dialect_of(header))
  while is_open and reader.read_line() is some(line) {
    header.push('\n')
    header.extend(line)

    // The line starts inside a quoted cell, as it would after an opening quote.
    is_open = ends_in_quoted_cell(concat(["\"", line]), :csv)
  }

  header
}

fn ends_in_quoted_cell(line: [u8], dialect: Dialect) -> Bool {
  rows.whole_rows_size(concat([line, "\n"]), dialect) == 0
}

fn dialect_of(header: [u8]) -> Dialect {
  if header.cut('\n').0.has('\t') { :tsv } else { :csv }
}

fn split_header(header: [u8]) -> (Dialect, List<List<u8>>) {
  dialect = dialect_of(header)

  // A file whose lines end in CR would look like one long header, with no records. One that's in a
  // quoted heading ends no row.
  if rows.whole_rows_size(header.replace("\r", "\n"), dialect) > 0 {
    fail BadHeader.lone_carriage_return
  }

  var headings = List<List<u8>>()
  rows.each_row(header, dialect, 1, row => {
    for column in 0..row.size() { headings.push(copy dialect.unwrap(row.cell(column)).trim()) }
  })

  (dialect, headings)
}

pub fn Layout.of(header: [u8]) -> Layout {
  (dialect, headings) = split_header(header)
  Layout {
    dialect,
    width: headings.size,
    id: find_column(headings, :id),
    species: required_column(headings, :species),
    collection: required_column(headings, :collection),
    latitude: required_column(headings, :latitude),
    longitude: required_column(headings, :longitude),
    first_line: 2 + rows.count_lines(header),
  }
}

// A file of decisions has this column too. An archive's is ignored.
pub fn decision_column(header: [u8]) -> Size { required_column(headings_in(header), :decision) }

pub fn headings_in(header: [u8]) -> List<List<u8>> { split_header(header).1 }

fn required_column(headings: [List<u8>], field: Field) -> Size {
  find_column(headings, field) else fail BadHeader.missing(field)
}

fn find_column(headings: [List<u8>], field: Field) -> Size? {
  for wanted in field.headings.split_text(", ") {
    column = headings.find_where(heading => heading.equals_no_case_ascii(wanted)) else continue
    if headings[column + 1..].any(heading => heading.equals_no_case_ascii(wanted)) {
      fail BadHeader.repeated(field)
    }

    return column
  }

  none
}
