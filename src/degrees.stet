// Decimal degrees, kept as whole ten-millionths (about a centimeter).

pub const per_degree = 10_000_000
const places = 7
const limit = 180 * per_degree

pub type Degrees = i32 where -limit <= it <= limit

pub type Parsed = valid(Degrees) | blank | too_large | not_a_number

// Reads a cell such as "-12.345". It's rounded to seven places, with halves away from zero.
pub inline fn parse(cell: [u8]) -> Parsed {
  if parse_plain(cell) is some(units) { in_range(units) } else { parse_unusual(cell) }
}

inline fn in_range(units: Int) -> Parsed {
  if -limit <= units <= limit { :valid(i32(units)) } else { :too_large }
}

// The value of a digit in each place after the point.
const place_values: [Int; places] = [1_000_000, 100_000, 10_000, 1000, 100, 10, 1]

// The fast path, for an optional minus sign, one to three digits, and an optional fraction.
inline fn parse_plain(cell: [u8]) -> Int? {
  is_negative = cell.first() == '-'
  start = Int(is_negative)
  var at = start, units = 0
  while at < min(cell.size, start + 3) and cell[at].is_digit() {
    units = units * 10 + Int(cell[at] - '0')
    at += 1
  }

  if at == start { return none }
  units *= per_degree
  if at < cell.size {
    if cell[at] != '.' { return none }
    for place, digit in cell[at + 1..] {
      if not digit.is_digit() { return none }
      if place < places {
        units += Int(digit - '0') * place_values[place]
      } else if place == places {
        units += Int(digit >= '5')
      }
    }
  }

  if is_negative { -units } else { units }
}

const zeros: u32 = 0x3030_3030
const point = u32('.' ^ '0')

// Reads a cell of `size` bytes from three little-endian words, whatever follows it in them. It has
// no branches, and every number is a u32, so that a loop reads 16 cells at a time.
//
// Returns what `parse` would, or 0 if the cell is anything but an optional minus sign, one to three
// digits and up to seven decimal places. So a caller has to `parse` any cell that gives 0.
pub inline fn parse_words(first: u32, second: u32, third: u32, size: u32) -> Degrees {
  require size < 1 << 16

  // Each digit becomes its value, and the sign is shifted out. Lengths are in bits.
  is_negative = first & 0xff == '-'
  head = zeros ^ if is_negative { (first >> 8) | (second <<% 24) } else { first }
  middle = zeros ^ if is_negative { (second >> 8) | (third <<% 24) } else { second }
  tail = zeros ^ if is_negative { third >> 8 } else { third }
  length = if is_negative { max(size * 8, 8) - 8 } else { size * 8 }

  point_at: u32 = if head & 0xff00 == point << 8 {
    8
  } else if head & 0xff_0000 == point << 16 {
    16
  } else {
    24
  }

  fraction_length = max(length, point_at + 8) - (point_at + 8)
  whole = (head <<% (24 - min(point_at, length))) <<% 8
  coarse =
    first_bytes((head >> 8 >> point_at) | (middle <<% (24 - point_at)), min(fraction_length, 32))
  fine = first_bytes(
    (middle >> 8 >> point_at) | (tail <<% (24 - point_at)),
    min(max(fraction_length, 32), 56) - 32,
  ) <<% 8

  units = min(value_of(whole), 181) * per_degree + value_of(coarse) * 1000 + value_of(fine)
  var faults = over_nine(whole) | over_nine(coarse) | over_nine(fine)
  faults |= if length > point_at { ((head >> point_at) & 0xff) ^ point } else { 0 }
  faults |= if fraction_length > 8 * places { 1 } else { 0 }
  angle = i32(if faults != 0 { 0 } else if units > limit { 0 } else { units })
  if is_negative { -angle } else { angle }
}

inline fn first_bytes(word: u32, bits: u32) -> u32 {
  require bits <= 32

  word & ~((u32.max_value() <<% (bits / 2)) <<% (bits / 2))
}

// Returns something other than zero if any byte is over nine.
inline fn over_nine(digits: u32) -> u32 { ((digits +% 0x7676_7676) | digits) & 0x8080_8080 }

// Reads four digits, with the first in the lowest byte. Each product joins neighbors.
inline fn value_of(digits: u32) -> u32 {
  twos = ((digits *% (10 * 256 + 1)) >> 8) & 0x00ff_00ff
  (twos *% (100 * 65_536 + 1)) >> 16
}

// Handles spaces around the number, a plus sign and exponents, which R and pandas write.
fn parse_unusual(cell: [u8]) -> Parsed {
  trimmed = cell.trim()
  if trimmed.is_empty() { return :blank }
  if parse_plain(trimmed) is some(units) { return in_range(units) }

  // A float gives the number's rough size, but can't tell which side of a half it's on.
  rough = trimmed.to_float() else return :not_a_number
  if rough == 0.0 { return :valid(0) }
  if rough.abs() >= 1000.0 { return :too_large }
  units = round_digits(trimmed[Int(trimmed[0] is '+' | '-')..])
  in_range(if rough < 0.0 { -units } else { units })
}

// Returns the units in a number that has no sign, and is over 0 and under 1,000.
fn round_digits(number: [u8]) -> Int {
  (mantissa, exponent) = number.cut(if number.has('E') { 'E' } else { 'e' })
  shift = (exponent else "0").to_int() else panic("its digits would have to make up for it")
  var units = 0, wanted = mantissa.find_or_end('.') + shift + places
  for digit in mantissa {
    if digit == '.' { continue }
    if wanted <= 0 { return units + Int(wanted == 0 and digit >= '5') }
    units = units * 10 + Int(digit - '0')
    wanted -= 1
  }

  units * 10.pow(wanted)
}

// Returns the shortest decimal that reads back as this angle.
pub fn format(angle: Degrees) -> Text {
  size = Int(angle).abs()
  sign = if angle < 0 { "-" } else { "" }
  fraction = (size % per_degree).zero_pad(places)
  digits = fraction.trim_end_chars("0")
  if digits.is_empty() { "{sign}{size / per_degree}" } else { "{sign}{size / per_degree}.{digits}" }
}
