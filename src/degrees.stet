// Decimal degrees, kept as whole ten-millionths (about a centimeter).

pub const per_degree = 10_000_000
const places = 7
const limit = 180 * per_degree

pub type Degrees = i32 where -limit <= it <= limit

pub type Parsed = valid(Degrees) | blank | too_large | not_a_number

// Reads a cell such as "-12.345". Digits after the seventh place are rounded.
pub inline fn parse(cell: [u8]) -> Parsed {
  if parse_plain(cell) is some(units) { in_range(units) } else { parse_unusual(cell) }
}

inline fn in_range(units: Int) -> Parsed {
  if -limit <= units <= limit { :valid(i32(units)) } else { :too_large }
}

// The value of a digit in each place after the point.
const place_values: [Int; places] = [1_000_000, 100_000, 10_000, 1000, 100, 10, 1]

// The fast path, for an optional minus sign, one to three digits, and an optional fraction.
inline fn parse_plain(cell: [u8]) -> Int? {
  is_negative = cell.first() == '-'
  start = Int(is_negative)
  var at = start, units = 0
  while at < min(cell.size, start + 3) and cell[at].is_digit() {
    units = units * 10 + Int(cell[at] - '0')
    at += 1
  }

  if at == start { return none }
  units *= per_degree
  if at < cell.size {
    if cell[at] != '.' { return none }
    for place, digit in cell[at + 1..] {
      if not digit.is_digit() { return none }
      if place < places {
        units += Int(digit - '0') * place_values[place]
      } else if place == places {
        units += Int(digit >= '5')
      }
    }
  }

  if is_negative { -units } else { units }
}

const zeros: u64 = 0x3030_3030_3030_3030
const point = u64('.' ^ '0')

// No angle has this value.
pub const unread = i32.min_value()

// Reads a cell of `size` bytes from two little-endian words, whatever follows it in them.
//
// Returns what `parse` would, or `unread` if the cell is anything but an optional minus sign, one
// to three digits and up to seven decimal places. It has no branches, so a loop becomes vector
// code.
pub inline fn parse_words(first: u64, second: u64, size: u64) -> i32 {
  require size < 1 << 16

  // Offsets are in bits. Each digit becomes its value.
  is_negative = first & 0xff == '-'
  start = if is_negative { 8 } else { 0 }
  length = Int(size) * 8 - start
  text = (first ^ zeros) >> start
  point_at = if text & 0xff00 == point << 8 {
    8
  } else if text & 0xff_0000 == point << 16 {
    16
  } else {
    24
  }

  whole_length = max(min(point_at, length), 0)
  fraction_at = start + point_at + 8
  fraction_length = max(length - point_at - 8, 0)

  // The two leading digits go in one word, and the other eight in another.
  whole = (text <<% (64 - 8 - whole_length)) <<% 8
  fraction = ((first ^ zeros) >> fraction_at) | ((second ^ zeros) <<% (64 - fraction_at))
  digits = (whole >> 56) | ((fraction & ~(u64.max_value() <<% min(fraction_length, 56))) << 8)
  leading = (whole >> 40) & 0xffff
  units = ((leading & 0xff) * 10 + (leading >> 8)) * 100_000_000 + value_of(digits)

  is_read = (whole_length > 0)
    & ((length <= point_at) | ((text >> point_at) & 0xff == point))
    & (fraction_length <= 8 * places)
    & ((over_nine(whole) | over_nine(digits)) == 0)
    & (units <= limit)
  angle = i32(min(units, limit))
  if not is_read { unread } else if is_negative { -angle } else { angle }
}

// Returns something other than zero if any byte is over nine.
inline fn over_nine(digits: u64) -> u64 {
  ((digits +% 0x7676_7676_7676_7676) | digits) & 0x8080_8080_8080_8080
}

// Reads eight digits, with the first in the lowest byte, by joining neighbors three times over.
inline fn value_of(digits: u64) -> u64 {
  twos = ((digits *% 10) +% (digits >> 8)) & 0x00ff_00ff_00ff_00ff
  fours = (twos * 100 + (twos >> 16)) & 0x0000_ffff_0000_ffff
  (fours & 0xffff) * 10_000 + (fours >> 32)
}

// Handles spaces around the number, a plus sign and exponents, which R and pandas write.
fn parse_unusual(cell: [u8]) -> Parsed {
  trimmed = cell.trim()
  if trimmed.is_empty() { return :blank }
  number = trimmed.to_float() else return :not_a_number
  units = (number * F64(per_degree)).round().to_int(-limit, limit) else return :too_large
  :valid(i32(units))
}

// Returns the shortest decimal that reads back as this angle.
pub fn format(angle: Degrees) -> Text {
  size = Int(angle).abs()
  sign = if angle < 0 { "-" } else { "" }
  fraction = (size % per_degree).zero_pad(places)
  digits = fraction.trim_end_chars("0")
  if digits.is_empty() { "{sign}{size / per_degree}" } else { "{sign}{size / per_degree}.{digits}" }
}
