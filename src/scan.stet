// Splits rows into cells with vector code, a window of them at a time, as long as they're tidy.
//
// In a tidy window every line is one row with the header's number of cells, every quote is part of
// a quoted cell, and the lines all end the same way. Any other window is left to rows.stet.
import masks
import ./cloud { lanes, lanes_where }
import ./rows { Dialect, Row }

// Small enough that a window and its masks stay in a core's fastest cache.
const window_bytes = 1 << 14
const window_blocks = window_bytes / 64

// A row has at least a separator and a line feed.
pub const most_rows = window_bytes / 2

// A window's text is this long, whatever follows its rows. So any u16 is an offset in it, and a
// vector can be read from there.
pub const text_bytes = (1 << 16) + 64

// `marks` has a little-endian u16 for where each cell starts, and one for where the window ends.
// `offset` is where the window starts in the bytes that were split.
pub data Window {
  text: [u8],
  marks: [u8],
  rows: Size,
  width: Size,
  is_crlf: Bool,
  offset: Size,
  first_line: Int,
} where text.size == text_bytes, rows <= most_rows, width <= window_bytes

// Returns where a cell starts. Cells are numbered on from row to row.
pub inline fn Window.start(self, cell: Size) -> u16 { @marks.load_le16(2 * cell) }

// Returns where a cell starts, and where the next does.
pub inline fn Window.bounds(self, cell: Size) -> (u16, u16) {
  both = @marks.load_le32(2 * cell)
  (u16(both & 0xffff), u16(both >> 16))
}

// Returns how many bytes come between a cell of this column and the next cell.
pub inline fn Window.gap_after(self, column: Size) -> u8 {
  if @is_crlf and column == @width - 1 { 2 } else { 1 }
}

pub inline fn Window.cell(self, row: Size, column: Size) -> [u8] {
  cell = row * @width + column
  @text[@start(cell)..@start(cell + 1) - @gap_after(column)]
}

// A row's offsets count from `offset`.
pub type Part = window(Window) | row(Row, offset: Size)

// Each mask has a bit for each of a block's 64 bytes. The first is for the block before the window.
type Masks = [u64; 1 + window_blocks]

pub type Scanner {
  dialect: Dialect,
  width: Size,
  separators: Masks = [0; 1 + window_blocks],
  feeds: Masks = [0; 1 + window_blocks],
  returns: Masks = [0; 1 + window_blocks],
  quotes: Masks = [0; 1 + window_blocks],
  ends: [u64; window_blocks] = [0; window_blocks],
  marks: List<u8> = [],
  padded: List<u8> = [],
}

pub fn Scanner.new(dialect: Dialect, width: Size) -> Scanner { Scanner { dialect, width } }

// Splits `bytes[..size]`, which has whole rows, and returns how many line feeds it has. It's
// quicker if `text_bytes` more follow. Lines are counted from 0.
pub inline fn Scanner.split(edit self, bytes: [u8], size: Size, handle: fn(Part)) -> Int {
  var at: Size = 0, line = 0, padded = @padded.take()
  while at < size {
    rest = bytes[at..size]
    var taken: Size = (rest.first_items(window_bytes).find_last('\n') else -1) + 1
    is_padded = at + text_bytes <= bytes.size
    if not is_padded {
      padded.grow_to(text_bytes, 0)
      padded[..taken].copy_from(rest[..taken])
    }

    text = if is_padded { bytes[at..at + text_bytes] } else { padded[..text_bytes] }
    if taken > 0 and @scan(text, taken) is some((count, is_crlf)) {
      marks = @marks[..2 * (count * @width + 1)]
      handle(:window(Window {
        text,
        marks,
        rows: count,
        width: @width,
        is_crlf,
        offset: at,
        first_line: line,
      }))

      line += count
    } else {
      taken = rows.some_rows_size(rest, @dialect, window_bytes)
      rows.each_row(rest[..taken], @dialect, line, row => handle(:row(row, at)))
      line += rows.count_lines(rest[..taken])
    }

    at += taken
  }

  @padded = padded
  line
}

// Sets `marks` if `text[..size]` is tidy, and returns its number of rows and whether they end in
// CR LF.
simd fn Scanner.scan(edit self, text: [u8], size: Size) -> (Size, Bool)? {
  require text.size == text_bytes, 0 < size <= window_bytes

  blocks = (size + 63) / 64
  @classify(text, size)
  (count, is_crlf) = try @unquote((blocks + lanes - 1) / lanes)
  @marks.grow_to(2 * (blocks * 64 + 65), 0)
  if mark_cells(@ends, (blocks + lanes - 1) / lanes, edit @marks) != count * @width { return none }

  // There are as many line feeds as rows, so if each row ends in one, no other cell does.
  var at = 0, step = 2 * @width, ending: u8 = 0
  for _ in 0..count {
    at += step
    ending |= text[@marks.load_le16(at) -% 1] ^ '\n'
  }

  if ending == 0 { (count, is_crlf) } else { none }
}

// Fills the masks, up to a whole number of rows of lanes.
inline fn Scanner.classify(edit self, text: [u8], size: Size) {
  require text.size == text_bytes, 0 < size <= window_bytes

  separator = @dialect.separator
  blocks = (size + 63) / 64
  for number in 0..blocks {
    var block = [u8(0); 64]
    for k in 0..64 { block[k] = text[number * 64 + k] }
    @separators[number + 1] = masks.bitmask_x64(k => block[k] == separator)
    @feeds[number + 1] = masks.bitmask_x64(k => block[k] == '\n')
    @returns[number + 1] = masks.bitmask_x64(k => block[k] == '\r')
    @quotes[number + 1] = masks.bitmask_x64(k => block[k] == '"')
  }

  var kept = u64.max_value() >> (blocks * 64 - size)
  for number in blocks..=(blocks + lanes - 1) / lanes * lanes {
    @separators[number] &= kept
    @feeds[number] &= kept
    @returns[number] &= kept
    @quotes[number] &= kept
    kept = 0
  }

  @feeds[0] = 1 << 63
}

// Sets `ends` to the bytes that end cells. Returns the number of lines and whether they
// end in CR LF, or none if a quote or a line ending isn't tidy.
inline fn Scanner.unquote(edit self, groups: Size) -> (Size, Bool)? {
  require groups <= window_blocks / lanes

  quote_mask = if @dialect.has_quotes { u64.max_value() } else { 0 }
  var faults = [u64(0); lanes], not_crlf = [u64(0); lanes], returns = [u64(0); lanes]
  var lines = [u64(0); lanes], starts_quoted: u16 = 0
  for group in 0..groups {
    at = group * lanes
    var quoted = [u64(0); lanes]
    for k in 0..lanes { quoted[k] = running_parity(@quotes[at + k + 1] & quote_mask) }
    flips = u16(
      running_parity(u64(u16(lanes_where(k => quoted[k] >> 63 != 0)) << 1 | starts_quoted)) & 0x1ff
    )
    starts_quoted = flips >> lanes
    for k in 0..lanes {
      quoted[k] = if u64(flips) & (1 << k) != 0 { ~quoted[k] } else { quoted[k] }
    }

    for k in 0..lanes {
      (before, here) = (at + k, at + k + 1)
      quotes = @quotes[here] & quote_mask
      special = @separators[here] | @feeds[here] | quotes
      after_special = shifted(special, @separators[before] | @feeds[before] | @quotes[before])
      after_closing = shifted(quotes, @quotes[before] & quote_mask) & ~(quoted[k] ^ quotes)
      faults[k] |= (quotes & quoted[k] & ~after_special)
        | (after_closing & ~(special | @returns[here]))
        | (@feeds[here] & quoted[k])
      not_crlf[k] |= shifted(@returns[here], @returns[before]) ^ @feeds[here]
      returns[k] |= @returns[here]
      lines[k] = lines[k] +% u64(@feeds[here].count_ones())
    }

    for k in 0..lanes {
      @ends[at + k] = (@separators[at + k + 1] | @feeds[at + k + 1]) & ~quoted[k]
    }
  }

  is_crlf = lanes_where(k => not_crlf[k] != 0) == 0
  if lanes_where(k => faults[k] != 0) != 0 { return none }
  if not is_crlf and lanes_where(k => returns[k] != 0) != 0 { return none }
  (Size(lines.sum()), is_crlf)
}

// Returns a bit for each byte that follows one of these, given the last block's too.
inline fn shifted(bits: u64, before: u64) -> u64 { (bits <<% 1) | (before >> 63) }

// Sets each bit to whether an odd number of the bits up to it are set.
inline fn running_parity(bits: u64) -> u64 {
  var parity = bits
  for step in 0..6 { parity ^= parity <<% (1 << step) }
  parity
}

// Stores the offset after each set bit, and returns how many there are. A block seldom has more
// than eight, so that many are worked out for several blocks at once, and the spare ones are
// overwritten.
simd fn mark_cells(ends: [u64], groups: Size, edit marks: [u8]) -> Size {
  require groups <= window_blocks / lanes, ends.size == window_blocks

  var at: Size = 2
  marks.store_le16(0, 0)
  for group in 0..groups {
    var left = [u64(0); lanes], fours = [[u64(0); lanes]; 2]
    for k in 0..lanes { left[k] = ends[group * lanes + k] }
    for half in 0..2 {
      for k in 0..lanes {
        fours[half][k] = (u64(group * lanes * 64) + u64(k * 64)) * 0x0001_0001_0001_0001
      }

      for place in 0..4 {
        for k in 0..lanes {
          fours[half][k] =
            fours[half][k] +% (u64((left[k] ^ (left[k] -% 1)).count_ones()) << (16 * place))
          left[k] &= left[k] -% 1
        }
      }
    }

    for k in 0..lanes {
      count = ends[group * lanes + k].count_ones()
      edit out = marks[at..at + 128]
      out.store_le64(0, fours[0][k])
      out.store_le64(8, fours[1][k])
      if count > 8 {
        var more = left[k]
        for place in 8..count {
          out.store_le16(2 * place, u16((group * lanes + k) * 64 + masks.first_set_bit(more) + 1))
          more = masks.clear_first_set_bit(more)
        }
      }

      at += 2 * count
    }
  }

  at / 2 - 1
}
