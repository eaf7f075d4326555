// Copies records' original cells into reports, as CSV.
import masks
import ./layout { Layout }
import ./rows { Row }
import ./scan { Scanner, Window }

pub const headings = "line,id,species,collection,latitude,longitude"

// Appends a row's cells for `headings`, from the comma after its line.
pub fn quote(row: Row, layout: Layout, edit out: List<u8>) {
  out.push(',')
  if layout.id is some(column) { layout.dialect.copy_cell(row.cell(column), edit out) }
  for column in [layout.species, layout.collection, layout.latitude, layout.longitude] {
    out.push(',')
    layout.dialect.copy_cell(row.cell(column), edit out)
  }
}

// Columns that are next to each other both in the input and in a report.
data Columns { first: Size, count: Size }

// How to quote the rows of tidy windows. A tidy cell of CSV is already as it should be printed.
pub type Plan { has_id: Bool, is_csv: Bool, copies: List<Columns> }

pub fn Plan.of(layout: Layout) -> Plan {
  var wanted = [layout.species, layout.collection, layout.latitude, layout.longitude].list()
  if layout.id is some(column) { wanted.insert(0, column) }
  is_csv = layout.dialect is :csv
  var copies = List<Columns>()
  for column in wanted {
    if is_csv and edit copies.last() is some(last) and last.first + last.count == column {
      last.count += 1
    } else {
      copies.push(Columns { first: column, count: 1 })
    }
  }

  Plan { has_id: layout.id is not none, is_csv, copies }
}

// Text is copied this many bytes at a time, and what's copied past its end is overwritten.
pub const stride = 64

// Returns the most that `quote` can write for a whole window, if every cell is all quotes.
pub inline fn room_for(window: Window) -> Size {
  2 * Int(window.start(window.rows * window.width)) + 16 * window.rows + stride
}

// Writes what the other `quote` would at `out[start..]`, and returns where it ends.
pub inline fn Plan.quote(self, window: Window, row: Size, edit out: [u8], start: Size) -> Size {
  out[start] = ','
  var at: Size = start + Int(not @has_id)
  for columns in @copies {
    cell = row * window.width + columns.first
    from = window.start(cell)
    size = window.start(cell + columns.count)
      - from
      - window.gap_after(columns.first + columns.count - 1)
    var bytes = [u8(0); stride]
    for k in 0..stride { bytes[k] = window.text[Int(from) + k] }
    edit to = out[at..at + 1 + stride]
    to[0] = ','
    for k in 0..stride { to[k + 1] = bytes[k] }
    if size < stride and (@is_csv or needs_no_quotes(bytes, size)) {
      at += 1 + size
    } else {
      at = @copy_unusual(window.text[from..from + size], edit out, at + 1)
    }
  }

  at
}

inline fn needs_no_quotes(bytes: [u8; stride], size: u16) -> Bool {
  masks.first_set_bit(masks.bitmask_x64(k => (bytes[k] == ',') | (bytes[k] == '"'))) >= size
}

fn Plan.copy_unusual(self, text: [u8], edit out: [u8], at: Size) -> Size {
  var cell = List<u8>()
  if not @is_csv { rows.write_cell(text, edit cell) }
  written = if @is_csv { text } else { cell[..] }
  out[at..at + written.size].copy_from(written)
  at + written.size
}

// Each record's original cells, as `quote` writes them.
pub type Quotes { cells: List<u8> = [], ends: List<Size> = [] }

pub simd fn Quotes.of(bytes: [u8], layout: Layout, edit scanner: Scanner) -> Quotes {
  plan = Plan.of(layout)
  var cells = List<u8>(), ends = List<Size>()
  _ = scanner.split(bytes, bytes.size, part => match part {
    :window(window) => {
      var at = cells.size
      cells.grow_by(room_for(window), 0)
      for row in 0..window.rows {
        at = plan.quote(window, row, edit cells, at)
        ends.push(at)
      }

      cells.truncate(at)
    }
    :row(row, _) => {
      quote(row, layout, edit cells)
      ends.push(cells.size)
    }
  })

  cells.shrink_to_fit()
  ends.shrink_to_fit()
  Quotes { cells, ends }
}

pub inline fn Quotes.at(self, index: Size) -> [u8] {
  @cells[if index == 0 { 0 } else { @ends[index - 1] }..@ends[index]]
}
