// Picks the names and coordinates out of a tidy window, with vector code.
import masks
import ./degrees { Degrees }
import ./globe { Position }
import ./layout { Layout }
import ./scan { Cell, Window, most_rows, text_bytes }

// The rows where a column's cell may not be the same as in the row before. That includes the first.
pub type Changes { rows: [u16; most_rows + 1] = [0; most_rows + 1], pub readonly size: Size = 0 }

// Past the last change, this is the number of rows.
pub inline fn Changes.row(self, change: Size) -> u16 { @rows[change] }

// Whether the changes start at the first of this many rows, and are in order.
pub spec fn Changes.divide(self, rows: Int) -> Bool {
  @size <= most_rows and @rows[0] == 0 and @rows[@size] == rows and are_rising(@rows, @size + 1)
}

spec fn are_rising(rows: [u16], count: Int) -> Bool {
  count <= rows.size and every later in 0..count {
    every earlier in 0..later { rows[earlier] < rows[later] }
  }
}

// There are four words for each coordinate: the first three of its text, and then its cell's
// bounds.
type Words = [u32; 4 * most_rows]

// Coordinates are read this many rows at a time. `unread` has a bit for each.
pub const lanes = 16

pub type Columns {
  pub readonly species: Changes = Changes {},
  pub readonly collections: Changes = Changes {},
  latitudes: Words = [0; 4 * most_rows],
  longitudes: Words = [0; 4 * most_rows],
  unread: [u16; most_rows / lanes] = [0; most_rows / lanes],
}

pub fn Columns.new() -> Columns { Columns {} }

// A cell with its separator, so that it can't match the start of a longer one. `compared` has a bit
// for each of those bytes.
data Pattern { bytes: [u8; 64], compared: u64 }

// In a tidy window, a line feed follows every carriage return.
const no_match = Pattern { bytes: ['\r'; 64], compared: u64.max_value() }

inline fn Pattern.of(text: [u8], start: u16, next: u16) -> Pattern {
  require text.size == text_bytes

  size = Int(next) - start
  var pattern = no_match
  if 1 <= size <= 64 {
    for k in 0..64 { pattern.bytes[k] = text[Int(start) + k] }
    pattern.compared >>= 64 - size
  }

  pattern
}

inline fn Pattern.matches(self, text: [u8], start: u16) -> Bool {
  require text.size == text_bytes

  var bytes = [u8(0); 64]
  for k in 0..64 { bytes[k] = text[Int(start) + k] }
  masks.bitmask_x64(k => bytes[k] != @bytes[k]) & @compared == 0
}

pub simd fn Columns.pick(edit self, window: Window, layout: Layout) {
  claim @species.divide(window.rows) and @collections.divide(window.rows)

  text = window.text
  (species_at, collection_at) = (Cell(layout.species), Cell(layout.collection))
  (latitude_at, longitude_at) = (Cell(layout.latitude), Cell(layout.longitude))
  var species = no_match, collection = no_match, species_count: Size = 0, collection_count: Size = 0
  var first: Cell = 0
  for row in 0..window.rows {
    marks = window.marks_from(first)
    copy_number(text, marks.load_le32(2 * latitude_at), edit @latitudes[4 * row..4 * row + 4])
    copy_number(text, marks.load_le32(2 * longitude_at), edit @longitudes[4 * row..4 * row + 4])
    if row == 0 or not species.matches(text, marks.load_le16(2 * species_at)) {
      species =
        Pattern.of(text, marks.load_le16(2 * species_at), marks.load_le16(2 * species_at + 2))
      @species.rows[species_count] = u16(row)
      species_count += 1
    }

    if row == 0 or not collection.matches(text, marks.load_le16(2 * collection_at)) {
      collection =
        Pattern.of(text, marks.load_le16(2 * collection_at), marks.load_le16(2 * collection_at + 2))
      @collections.rows[collection_count] = u16(row)
      collection_count += 1
    }

    first += window.width
  }

  @species.end(species_count, window.rows)
  @collections.end(collection_count, window.rows)
}

inline fn Changes.end(edit self, size: Size, rows: Size) {
  @size = size
  @rows[size] = u16(rows)
}

inline fn copy_number(text: [u8], bounds: u32, edit words: [u32]) {
  require text.size == text_bytes, words.size == 4

  for k in 0..4 { words[k] = text.load_le32(Int(bounds & 0xffff) + 4 * k) }
  words[3] = bounds
}

// Reads the coordinates that were picked. `positions` has one for each row, and then enough more to
// fill its last block.
pub simd fn Columns.parse(edit self, window: Window, layout: Layout, edit positions: [Position]) {
  require positions.size <= most_rows

  var norths: [Degrees; lanes] = [0; lanes], easts: [Degrees; lanes] = [0; lanes]
  (north_gap, east_gap) = (window.gap_after(layout.latitude), window.gap_after(layout.longitude))
  for block in 0..positions.size / lanes {
    parse_block(@latitudes.chunk(block, 4 * lanes), north_gap, edit norths)
    parse_block(@longitudes.chunk(block, 4 * lanes), east_gap, edit easts)
    for k in 0..lanes {
      positions[block * lanes + k] = Position { latitude: norths[k], longitude: easts[k] }
    }

    @unread[block] = masks.bitmask_x16(k => (norths[k] == 0) | (easts[k] == 0))
  }
}

inline fn parse_block(cells: [u32], gap: u32, edit angles: [Degrees; lanes]) {
  require cells.size == 4 * lanes

  var words = [[u32(0); lanes]; 4]
  for word in 0..4 {
    for k in 0..lanes { words[word][k] = cells[4 * k + word] }
  }

  // Spare lanes have stale bounds, so their sizes may wrap.
  for k in 0..lanes {
    size = ((words[3][k] >> 16) -% words[3][k] -% gap) & 0xffff
    angles[k] = degrees.parse_words(words[0][k], words[1][k], words[2][k], size)
  }
}

// Calls `read` for each row with a coordinate that `parse` couldn't read.
pub inline fn Columns.each_unread(self, rows: Size, read: fn(Size)) {
  for block, bits in @unread[..(rows + lanes - 1) / lanes] {
    var unread = bits
    while unread != 0 {
      row = block * lanes + unread.trailing_zeros()
      unread &= unread - 1
      if row < rows { read(row) }
    }
  }
}
