// Reads an archive a piece at a time, and parses the pieces on all cores.
import cores
import io
import ./archive { Archive, Batch }
import ./layout { Layout }
import ./rows { Dialect }

// Small enough that a piece and its marks stay in a core's cache.
const default_piece_bytes = 1 << 18

pub fn load(take reader: io.Reader, piece_bytes: Size = default_piece_bytes) -> Archive {
  require piece_bytes > 0

  header = reader.read_line() else []
  columns = Layout.of(header)
  (loaded, _) = cores.fold_stream(
    Source { reader, dialect: columns.dialect, piece_bytes, next_line: 2 },
    Source.next,
    :in_order,
    Archive.new(),
    piece => Batch.parse(piece.bytes, piece.first_line, columns),
    (edit so_far, take batch) => so_far.append(batch),
  )

  loaded
}

type Source { reader: io.Reader, dialect: Dialect, piece_bytes: Size, next_line: Int }

data Piece { bytes: List<u8>, first_line: Int }

// Returns the next run of whole rows, or none at the end of the input.
fn Source.next(edit self) -> Piece? {
  var wanted = @piece_bytes, size = 0
  while size == 0 {
    available = @reader.fill(wanted)
    if available == 0 { return none }
    is_last = available < wanted
    size = if is_last {
      available
    } else {
      rows.whole_rows_size(@reader.buffered()[..wanted], @dialect)
    }

    wanted *= 2
  }

  piece = Piece { bytes: copy @reader.buffered()[..size], first_line: @next_line }
  @reader.skip(size)
  @next_line += count_lines(piece.bytes)
  piece
}

simd fn count_lines(bytes: [u8]) -> Int { bytes.count(byte => byte == '\n') }
