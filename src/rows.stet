// Splits CSV or tab-separated bytes into rows and cells, without copying them.
//
// The csv library copies every cell and needs UTF-8. An archive's export may have fifty columns, of
// which five are needed, and its older records are often in Latin-1.
import masks

// Archives write tab-separated files with no quoting, so there a quote is an ordinary character.
pub table Dialect | separator: u8 | has_quotes: Bool {
  csv             | ','           | true
  tsv             | '\t'          | false
}

pub table QuoteFault | message: LogLine {
  unclosed           | "a quoted cell never ends"
  text_after         | "a quoted cell has text after its closing quote"
}

// After a broken quote, there's no telling where one record ends and the next begins.
pub data BadQuote { line: Int, fault: QuoteFault }

// A cell runs from its start to one byte before the next start.
pub type Row { pub readonly line: Int, bytes: [u8], starts: [Size] }

pub inline fn Row.size(self) -> Int { @starts.size - 1 }

pub inline fn Row.start(self) -> Size { @starts[0] }

// Returns a cell as it was written, with any quotes. One that the row doesn't have is empty.
pub inline fn Row.cell(self, column: Size) -> [u8] {
  if column < @size() { @bytes[@starts[column]..@starts[column + 1] - 1] } else { @bytes[..0] }
}

pub inline fn Dialect.is_quoted(self, cell: [u8]) -> Bool { @has_quotes and cell.first() == '"' }

// Returns what's between a cell's outer quotes, if it has them. Inner quotes stay doubled.
pub inline fn Dialect.unwrap(self, cell: [u8]) -> [u8] {
  if @is_quoted(cell) { cell[1..cell.size - 1] } else { cell }
}

// Calls `handle` for each line that isn't blank. `bytes` begins at the start of a row.
pub inline fn each_row<E>(bytes: [u8], dialect: Dialect, first_line: Int, handle: fn(Row) fails E) {
  var starts: List<Size> = [0], line = first_line, row_line = first_line
  var cell_start: Size = 0, quoted_until: Size = 0
  for at in marks(bytes, dialect) {
    byte: u8 = if at < bytes.size { bytes[at] } else { '\n' }
    line += Int(byte == '\n')
    if at < quoted_until { continue }
    if byte == dialect.separator {
      cell_start = at + 1
      starts.push(cell_start)
    } else if byte == '\n' {
      end = if at > cell_start and bytes[at - 1] == '\r' { at - 1 } else { at }
      starts.push(end + 1)
      if end > starts[0] { handle(Row { line: row_line, bytes, starts }) }
      cell_start = at + 1
      row_line = line
      starts.clear()
      starts.push(cell_start)
    } else if at == cell_start {
      quoted_until = quoted_end(bytes, at) else fail BadQuote { line, fault: :unclosed }
      if not ends_cell(bytes[quoted_until..]) { fail BadQuote { line, fault: :text_after } }
    }
  }
}

// Returns where each separator, line feed and quote is, and lastly the end of the bytes.
simd fn marks(bytes: [u8], dialect: Dialect) -> List<Size> {
  separator = dialect.separator
  quote: u8 = if dialect.has_quotes { '"' } else { separator }
  var marks = List<Size>(), at: Size = 0
  marks.reserve(bytes.size / 4)
  while at + 64 <= bytes.size {
    block = bytes[at..at + 64]
    var mask =
      masks.bitmask_x64(k => (block[k] == separator) | (block[k] == '\n') | (block[k] == quote))
    while mask != 0 {
      marks.push(at + masks.first_set_bit(mask))
      mask = masks.clear_first_set_bit(mask)
    }

    at += 64
  }

  for i in at..bytes.size {
    if bytes[i] == separator or bytes[i] == '\n' or bytes[i] == quote { marks.push(i) }
  }

  marks.push(bytes.size)
  marks
}

// Returns the offset just past the quote that closes the one at `opening`.
fn quoted_end(bytes: [u8], opening: Size) -> Size? {
  var at = opening + 1
  loop {
    at += (try bytes[at..].find('"')) + 1
    if bytes.get(at) != '"' { return at }
    at += 1
  }
}

fn ends_cell(rest: [u8]) -> Bool { rest is [] | [',' | '\n', ..] | ['\r'] | ['\r', '\n', ..] }

// Returns the size of the whole rows that `bytes` begins with.
pub fn whole_rows_size(bytes: [u8], dialect: Dialect) -> Size {
  var size: Size = 0, at: Size = 0
  loop {
    quote = if dialect.has_quotes { at + bytes[at..].find_or_end('"') } else { bytes.size }
    if bytes[at..quote].find_last('\n') is some(offset) { size = at + offset + 1 }
    if quote == bytes.size { return size }
    at = quote + 1
    if quote == 0 or bytes[quote - 1] is ',' | '\n' {
      at = quoted_end(bytes, quote) else return size
    }
  }
}

// Returns the size of at least one whole row, and of about `wanted` bytes of them, that `bytes`
// begins with.
pub fn some_rows_size(bytes: [u8], dialect: Dialect, wanted: Size) -> Size {
  require wanted > 0

  var tried = wanted
  while tried < bytes.size {
    size = whole_rows_size(bytes[..tried], dialect)
    if size > 0 { return size }
    tried *= 2
  }

  bytes.size
}

pub simd fn count_lines(bytes: [u8]) -> Int { bytes.count(byte => byte == '\n') }

const needs_quotes = ascii_set(",\"\r\n")

// Appends a cell of the input as a cell of CSV with the same contents.
pub inline fn Dialect.copy_cell(self, cell: [u8], edit out: List<u8>) {
  if @is_quoted(cell) { out.extend(cell) } else { write_cell(cell, edit out) }
}

// Appends text as a cell of CSV.
pub inline fn write_cell(text: [u8], edit out: List<u8>) {
  if text.find_in(needs_quotes) is none {
    out.extend(text)
  } else {
    out.append(concat(["\"", text.replace("\"", "\"\""), "\""]))
  }
}
