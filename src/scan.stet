// Splits rows into cells with vector code, a window of them at a time, as long as they're tidy.
//
// In a tidy window every line is one row with the header's number of cells, every quote is part of
// a quoted cell, and the lines all end the same way. Any other window is left to rows.stet.
import masks
import ./cloud { lanes, lanes_where }
import ./rows { Dialect, Row }

// Small enough that a window and its masks stay in a core's fastest cache.
const window_bytes = 1 << 13
const window_blocks = window_bytes / 64

// A row has at least a separator and a line feed.
pub const most_rows = window_bytes / 2

// A window's text is this long, whatever follows its rows. So any u16 is an offset in it, and a
// vector can be read from there.
pub const text_bytes = (1 << 16) + 64

// The same goes for a window's marks, and two cell numbers added together.
const marks_bytes = 4 * window_bytes + 2048

// Cells are numbered on from row to row.
pub type Cell = Int where 0 <= it <= window_bytes

// `marks` has a little-endian u16 for where each cell starts, and one for where the window ends.
// `offset` is where the window starts in the bytes that were split.
pub data Window {
  text: [u8],
  marks: [u8],
  rows: Size,
  width: Cell,
  is_crlf: Bool,
  offset: Size,
  first_line: Int,
} where text.size == text_bytes, marks.size == marks_bytes, rows <= most_rows

// Returns where a cell starts.
pub inline fn Window.start(self, cell: Size) -> u16 { @marks.load_le16(2 * cell) }

// Returns the marks from this cell's on.
pub inline fn Window.marks_from(self, first: Cell) -> [u8] {
  @marks[2 * first..2 * first + 2 * window_bytes + 4]
}

// Returns where a cell starts, and where the next does.
pub inline fn Window.bounds(self, cell: Size) -> (u16, u16) {
  both = @marks.load_le32(2 * cell)
  (u16(both & 0xffff), u16(both >> 16))
}

// Returns how many bytes come between a cell of this column and the next cell.
pub inline fn Window.gap_after(self, column: Size) -> u8 {
  if @is_crlf and column == @width - 1 { 2 } else { 1 }
}

pub inline fn Window.cell(self, row: Size, column: Size) -> [u8] {
  cell = row * @width + column
  @text[@start(cell)..@start(cell + 1) - @gap_after(column)]
}

// A row's offsets count from `offset`.
pub type Part = window(Window) | row(Row, offset: Size)

// Each mask has a bit for each of a block's 64 bytes. The first is for the block before the window.
type Masks = [u64; 1 + window_blocks]

pub type Scanner {
  dialect: Dialect,
  width: Size,
  separators: Masks = [0; 1 + window_blocks],
  feeds: Masks = [0; 1 + window_blocks],
  returns: Masks = [0; 1 + window_blocks],
  quotes: Masks = [0; 1 + window_blocks],
  ends: [u64; window_blocks] = [0; window_blocks],
  marks: List<u8> = [],
  padded: List<u8> = [],
}

pub fn Scanner.new(dialect: Dialect, width: Size) -> Scanner { Scanner { dialect, width } }

// Splits `bytes[..size]`, which has whole rows, and returns how many line feeds it has. It's
// quicker if `text_bytes` more follow. Lines are counted from 0.
pub inline fn Scanner.split(edit self, bytes: [u8], size: Size, handle: fn(Part)) -> Int {
  require size <= bytes.size

  var at: Size = 0, line = 0, padded = @padded.take()
  while at < size {
    rest = bytes[at..size]
    var taken: Size = (rest.first_items(window_bytes).find_last('\n') else -1) + 1
    is_padded = at + text_bytes <= bytes.size
    if not is_padded {
      padded.grow_to(text_bytes, 0)
      padded[..taken].copy_from(rest[..taken])
    }

    text = if is_padded { bytes[at..at + text_bytes] } else { padded[..text_bytes] }
    if taken > 0 and @scan(text, taken) is some((count, is_crlf)) {
      marks = @marks[..marks_bytes]
      handle(:window(Window {
        text,
        marks,
        rows: count,
        width: @width,
        is_crlf,
        offset: at,
        first_line: line,
      }))

      line += count
    } else {
      taken = rows.some_rows_size(rest, @dialect, window_bytes)
      rows.each_row(rest[..taken], @dialect, line, row => handle(:row(row, at)))
      line += rows.count_lines(rest[..taken])
    }

    at += taken
  }

  @padded = padded
  line
}

// Sets `marks` if `text[..size]` is tidy, and returns its number of rows and whether they end in
// CR LF.
simd fn Scanner.scan(edit self, text: [u8], size: Size) -> (Size, Bool)? {
  require text.size == text_bytes, 0 < size <= window_bytes

  groups = (size + 64 * lanes - 1) / (64 * lanes)
  is_crlf = size >= 2 and text[size - 2] == '\r'
  if is_crlf { @classify(text, size, true) } else { @classify(text, size, false) }
  count = try if is_crlf { @unquote(groups, true) } else { @unquote(groups, false) }
  @marks.grow_to(marks_bytes, 0)
  edit marks = @marks[..marks_bytes]
  cells = mark_cells(@ends, groups, edit marks)
  if cells != count * @width { return none }

  // There are as many feeds as rows, so if each row ends in a real one, no other cell does.
  var ending: u8 = 0
  for cell in @width..cells + 1 by @width { ending |= text[marks.load_le16(2 * cell) -% 1] ^ '\n' }
  if ending == 0 { (count, is_crlf) } else { none }
}

// Fills the masks, up to a whole number of rows of lanes. Unless lines should end in CR LF, it
// saves a comparison by counting each byte from LF to CR as a feed.
inline fn Scanner.classify(edit self, text: [u8], size: Size, is_crlf: Bool) {
  require text.size == text_bytes, 0 < size <= window_bytes

  separator = @dialect.separator
  blocks = (size + 63) / 64
  for number in 0..blocks {
    var block = [u8(0); 64]
    for k in 0..64 { block[k] = text[number * 64 + k] }
    @separators[number + 1] = masks.bitmask_x64(k => block[k] == separator)
    @quotes[number + 1] = masks.bitmask_x64(k => block[k] == '"')
    if is_crlf {
      @feeds[number + 1] = masks.bitmask_x64(k => block[k] == '\n')
      @returns[number + 1] = masks.bitmask_x64(k => block[k] == '\r')
    } else {
      @feeds[number + 1] = masks.bitmask_x64(k => block[k] -% '\n' <= '\r' - '\n')
    }
  }

  var kept = u64.max_value() >> (blocks * 64 - size)
  for number in blocks..=(blocks + lanes - 1) / lanes * lanes {
    @separators[number] &= kept
    @feeds[number] &= kept
    @returns[number] &= kept
    @quotes[number] &= kept
    kept = 0
  }

  @feeds[0] = 1 << 63
}

// Sets `ends` to the bytes that end cells. Returns the number of feeds, or none if a quote or a
// line ending isn't tidy.
inline fn Scanner.unquote(edit self, groups: Size, is_crlf: Bool) -> Size? {
  require groups <= window_blocks / lanes

  quote_mask = if @dialect.has_quotes { u64.max_value() } else { 0 }
  var faults = [u64(0); lanes], feeds = [u64(0); lanes], starts_quoted: u64 = 0
  for group in 0..groups {
    at = group * lanes
    var quoted = [u64(0); lanes]
    for k in 0..lanes { quoted[k] = running_parity(@quotes[at + k + 1] & quote_mask) }

    // A block that starts inside a quote has its bits the wrong way round.
    flips = running_parity(u64(lanes_where(k => quoted[k] >> 63 != 0)) << 1 | starts_quoted)
    starts_quoted = (flips >> lanes) & 1
    for k in 0..lanes {
      quoted[k] = if flips & (1 << k) != 0 { ~quoted[k] } else { quoted[k] }
    }

    for k in 0..lanes {
      (before, here) = (at + k, at + k + 1)
      quotes = @quotes[here] & quote_mask
      returns = if is_crlf { @returns[here] } else { 0 }
      special = @separators[here] | @feeds[here] | quotes
      after_special = shifted(special, @separators[before] | @feeds[before] | @quotes[before])
      after_closing = shifted(quotes, @quotes[before] & quote_mask) & ~(quoted[k] ^ quotes)
      faults[k] |= (quotes & quoted[k] & ~after_special)
        | (after_closing & ~(special | returns))
        | (@feeds[here] & quoted[k])
        | if is_crlf { shifted(returns, @returns[before]) ^ @feeds[here] } else { 0 }
      feeds[k] = feeds[k] +% u64(@feeds[here].count_ones())
    }

    for k in 0..lanes {
      @ends[at + k] = (@separators[at + k + 1] | @feeds[at + k + 1]) & ~quoted[k]
    }
  }

  if lanes_where(k => faults[k] != 0) == 0 { Size(feeds.sum()) } else { none }
}

// Returns a bit for each byte that follows one of these, given the last block's too.
inline fn shifted(bits: u64, before: u64) -> u64 { (bits <<% 1) | (before >> 63) }

// Sets each bit to whether an odd number of the bits up to it are set.
inline fn running_parity(bits: u64) -> u64 {
  var parity = bits
  for step in 0..6 { parity ^= parity <<% (1 << step) }
  parity
}

// Stores the offset after each set bit, and returns how many there are. A block seldom has more
// than eight, so that many are worked out for several blocks at once, and the spare ones are
// overwritten.
simd fn mark_cells(ends: [u64], groups: Size, edit marks: [u8]) -> Cell {
  require groups <= window_blocks / lanes, ends.size == window_blocks, marks.size == marks_bytes

  var count: Cell = 0, offsets = [u64(0); lanes]
  for k in 0..lanes { offsets[k] = u64(k) * 64 * four_times }
  marks.store_le16(0, 0)
  for group in 0..groups {
    var left = [u64(0); lanes], fours = [offsets; 2]
    for k in 0..lanes { left[k] = ends[group * lanes + k] }
    for k in 0..lanes { offsets[k] = offsets[k] +% (64 * lanes * four_times) }
    for half in 0..2 {
      for place in 0..4 {
        for k in 0..lanes {
          after_first = u64((left[k] ^ (left[k] -% 1)).count_ones())
          fours[half][k] = fours[half][k] +% (after_first << (16 * place))
          left[k] &= left[k] -% 1
        }
      }
    }

    var next = count + 1
    for k in 0..lanes {
      marks.store_le64(2 * next, fours[0][k])
      marks.store_le64(2 * next + 8, fours[1][k])
      next += ends[group * lanes + k].count_ones()
    }

    if lanes_where(k => left[k] != 0) != 0 {
      mark_crowded(ends.chunk(group, lanes), group * lanes * 64, count, edit marks)
    }

    count = next - 1
  }

  count
}

// A product with this has a u16 in each quarter of a word.
const four_times: u64 = 0x0001_0001_0001_0001

// Stores the marks after the eighth of each of these blocks. `before` is how many come before them.
inline fn mark_crowded(ends: [u64], offset: Size, before: Cell, edit marks: [u8]) {
  var next: Int = before + 1
  for k, bits in ends {
    count = bits.count_ones()
    if count > 8 {
      var more = bits
      for _ in 0..8 { more = masks.clear_first_set_bit(more) }
      for place in next + 8..next + count {
        marks.store_le16(2 * place, u16(offset + 64 * k + masks.first_set_bit(more) + 1))
        more = masks.clear_first_set_bit(more)
      }
    }

    next += count
  }
}
