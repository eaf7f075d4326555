// Cuts an archive into pieces that have whole rows.
import io
import ./rows { Dialect }

// Small enough that a piece stays in a core's cache.
pub const default_piece_bytes = 1 << 19

pub data Piece { number: u32, bytes: List<u8>, first_line: Int }

// An input that's read in order. Its header has been read already.
pub type Stream {
  reader: io.Reader,
  dialect: Dialect,
  piece_bytes: Size,
  number: u32 = 0,
  next_line: Int = 2,
}

pub fn Stream.new(take reader: io.Reader, dialect: Dialect, piece_bytes: Size) -> Stream {
  require piece_bytes > 0

  Stream { reader, dialect, piece_bytes }
}

// Returns the next run of whole rows, or none at the end of the input.
pub fn Stream.next(edit self) -> Piece? {
  var wanted = @piece_bytes, size = 0
  while size == 0 {
    available = @reader.fill(wanted)
    if available == 0 { return none }
    is_last = available < wanted
    size = if is_last {
      available
    } else {
      rows.whole_rows_size(@reader.buffered()[..wanted], @dialect)
    }

    wanted *= 2
  }

  piece = Piece { number: @number, bytes: copy @reader.buffered()[..size], first_line: @next_line }
  @reader.skip(size)
  @number += 1
  @next_line += rows.count_lines(piece.bytes)
  piece
}
