// Cuts an archive into pieces that have whole rows.
import io
import ./layout { Layout }
import ./rows { Dialect }
import ./scan

// Small enough that a piece stays in a core's cache.
pub const default_piece_bytes = 1 << 19

pub data Piece { number: u32, bytes: List<u8>, first_line: Int }

// An input that's read in order. Its header has been read already.
pub type Stream {
  reader: io.Reader,
  dialect: Dialect,
  piece_bytes: Size,
  next_line: Int,
  number: u32 = 0,
}

pub fn Stream.new(take reader: io.Reader, layout: Layout, piece_bytes: Size) -> Stream {
  require piece_bytes > 0

  Stream { reader, dialect: layout.dialect, piece_bytes, next_line: layout.first_line }
}

// Returns the next run of whole rows, or none at the end of the input.
pub fn Stream.next(edit self) -> Piece? {
  var wanted = @piece_bytes, size = 0
  while size == 0 {
    available = @reader.fill(wanted)
    if available == 0 { return none }
    is_last = available < wanted
    size = if is_last {
      available
    } else {
      rows.whole_rows_size(@reader.buffered()[..wanted], @dialect)
    }

    wanted *= 2
  }

  piece = Piece { number: @number, bytes: copy @reader.buffered()[..size], first_line: @next_line }
  @reader.skip(size)
  @number += 1
  @next_line += rows.count_lines(piece.bytes)
  piece
}

// Where a piece is in a file.
pub data Extent { number: u32, start: Size, size: Size, is_last: Bool }

// Reads a piece into the start of `buffer`, with room after it for a scanner. Returns false if the
// file has become too short for it.
pub fn Extent.read(self, file: io.File, edit buffer: List<u8>) -> Bool {
  buffer.grow_to(@size + scan.text_bytes, 0)
  file.read_at(@start, edit buffer[..@size]) == @size
}

// The file has to be read in order instead.
pub data CannotCut {}

// Cuts a file without reading it, so that all cores can. Only what came before can tell whether a
// line feed is inside a quoted cell, so each cut is a guess. After a wrong one, the piece before it
// ends inside a quote. So if every piece parses, every guess was right.
pub type Cutter { layout: Layout, piece_bytes: Size, at: Size, end: Size, number: u32 = 0 }

pub fn Cutter.new(layout: Layout, piece_bytes: Size, start: Size, end: Size) -> Cutter {
  Cutter { layout, piece_bytes, at: start, end }
}

const first_probe_bytes = 2048

// This keeps the offsets within a piece small.
const most_probe_bytes = 1 << 26

pub fn Cutter.next(edit self, file: io.File) -> Extent? {
  // Each piece starts where the last one ended, and they go on to the end of the file.
  claim if succeeds {
    if result is some(extent) {
      extent.start == old @at
        and @at == extent.start + extent.size <= @end
        and extent.number == old @number
        and @number == old @number + 1
        and extent.is_last == (@at == @end)
    } else {
      @at >= @end
    }
  }

  if @at >= @end { return none }
  cut = @cut_after(file, @at + @piece_bytes)
  extent = Extent { number: @number, start: @at, size: cut - @at, is_last: cut == @end }
  @at = cut
  @number += 1
  extent
}

fn Cutter.cut_after(self, file: io.File, offset: Size) -> Size {
  var wanted = first_probe_bytes
  while wanted <= most_probe_bytes {
    if offset >= @end { return @end }
    probe = file.read_exact(offset, min(wanted, @end - offset)) else fail CannotCut {}
    if likely_row_start(probe, @layout) is some(start) { return offset + start }
    if offset + probe.size == @end { return @end }

    // Rows may be long, or all damaged.
    if wanted >= 16 * first_probe_bytes and probe.find('\n') is some(feed) {
      return offset + feed + 1
    }

    wanted *= 4
  }

  fail CannotCut {}
}

fn likely_row_start(bytes: [u8], layout: Layout) -> Size? {
  var at: Size = 0
  while bytes[at..].find('\n') is some(feed) {
    at += feed + 1
    if not layout.dialect.has_quotes or starts_with_tidy_row(bytes[at..], layout.width) {
      return at
    }
  }

  none
}

// The rest of a quoted cell would have too few commas, or a quote in the middle of a cell.
fn starts_with_tidy_row(bytes: [u8], width: Int) -> Bool {
  var cells = 1, is_quoted = false, previous: u8 = ','
  for byte in bytes {
    if byte == '"' {
      if not is_quoted and previous is not ',' | '"' { return false }
      is_quoted = not is_quoted
    } else if not is_quoted {
      if byte == '\n' { return cells == width }
      cells += Int(byte == ',')
    }

    previous = byte
  }

  false
}
