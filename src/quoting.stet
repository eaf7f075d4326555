// Copies records' original cells into reports, as CSV.
import masks
import ./layout { Layout }
import ./rows { Row }
import ./scan { Cell, Scanner, Window }

pub const headings = "line,id,species,collection,latitude,longitude"

// Appends a row's cells for `headings`, from the comma after its line.
pub fn quote(row: Row, layout: Layout, edit out: List<u8>) {
  quote_cells(layout, edit out, column => row.cell(column))
}

inline fn quote_cells(layout: Layout, edit out: List<u8>, cell: fn(Size) -> [u8]) {
  out.push(',')
  if layout.id is some(column) { layout.dialect.copy_cell(cell(column), edit out) }
  for column in [layout.species, layout.collection, layout.latitude, layout.longitude] {
    out.push(',')
    layout.dialect.copy_cell(cell(column), edit out)
  }
}

// Columns that are next to each other both in the input and in a report, up to but not including
// `end`. `gap` is how many bytes come between the last one's cell and the next.
data Columns { first: Cell, end: Cell, gap: u8 }

// How to quote the rows of a tidy window. A tidy cell of CSV is already as it should be printed.
pub type Plan { layout: Layout, copies: List<Columns> }

pub fn Plan.of(window: Window, layout: Layout) -> Plan {
  var copies = List<Columns>()
  for wanted in [layout.id, layout.species, layout.collection, layout.latitude, layout.longitude] {
    column = wanted else continue
    next = Columns { first: column, end: column + 1, gap: window.gap_after(column) }
    if layout.dialect is :csv and edit copies.last() is some(last) and last.end == column {
      last = Columns { ..next, first: last.first }
    } else {
      copies.push(next)
    }
  }

  Plan { layout, copies }
}

// Text is copied this many bytes at a time, and what's copied past its end is overwritten.
pub const stride = 64

// Returns the most that can be written for a whole window, if every cell is all quotes.
pub inline fn room_for(window: Window) -> Size {
  2 * Int(window.start(window.rows * window.width)) + 16 * window.rows + stride
}

// Writes what `quote` would at `out[start..]`, for the row that starts at the cell `first`, and
// returns where it ends. Returns none if a cell has to be put in quotes, which `quote_slowly` does.
pub inline fn Plan.quote(self, window: Window, first: Cell, edit out: [u8], start: Size) -> Size? {
  marks = window.marks_from(first)
  out[start] = ','
  var at: Size = start + Int(@layout.id is none)
  for columns in @copies {
    var from: Int = marks.load_le16(2 * columns.first)
    end = Int(marks.load_le16(2 * columns.end)) - columns.gap
    out[at] = ','
    at += 1
    loop {
      var bytes = [u8(0); stride]
      for k in 0..stride { bytes[k] = window.text[from + k] }
      edit to = out[at..at + stride]
      for k in 0..stride { to[k] = bytes[k] }
      if @layout.dialect is :tsv and needs_quotes(bytes, end - from) { return none }
      if end - from <= stride { break }
      from += stride
      at += stride
    }

    at += end - from
  }

  at
}

inline fn needs_quotes(bytes: [u8; stride], size: Int) -> Bool {
  found = masks.bitmask_x64(k => (bytes[k] == ',') | (bytes[k] == '"'))
  found != 0 and masks.first_set_bit(found) < size
}

pub fn Plan.quote_slowly(self, window: Window, row: Size, edit out: [u8], start: Size) -> Size {
  var text = List<u8>()
  quote_cells(@layout, edit text, column => window.cell(row, column))
  out[start..start + text.size].copy_from(text)
  start + text.size
}

// Each record's original cells, as `quote` writes them.
pub type Quotes { cells: List<u8> = [], ends: List<Size> = [] }

pub simd fn Quotes.of(bytes: [u8], layout: Layout, edit scanner: Scanner) -> Quotes {
  var cells = List<u8>(), ends = List<Size>()
  _ = scanner.split(bytes, bytes.size, part => match part {
    :window(window) => {
      plan = Plan.of(window, layout)
      var at = cells.size
      cells.grow_by(room_for(window), 0)
      for row in 0..window.rows {
        at = plan.quote(window, row * window.width, edit cells, at)
          else plan.quote_slowly(window, row, edit cells, at)
        ends.push(at)
      }

      cells.truncate(at)
    }
    :row(row, _) => {
      quote(row, layout, edit cells)
      ends.push(cells.size)
    }
  })

  cells.shrink_to_fit()
  ends.shrink_to_fit()
  Quotes { cells, ends }
}

pub inline fn Quotes.at(self, index: Size) -> [u8] {
  @cells[if index == 0 { 0 } else { @ends[index - 1] }..@ends[index]]
}
