// Decimal degrees, kept as whole ten-millionths (about a centimeter).

pub const per_degree = 10_000_000
const places = 7
const limit = 180 * per_degree

pub type Degrees = i32 where -limit <= it <= limit

pub type Parsed = valid(Degrees) | blank | too_large | not_a_number

// Reads a cell such as "-12.345". Digits after the seventh place are rounded.
pub inline fn parse(cell: [u8]) -> Parsed {
  if parse_plain(cell) is some(units) { in_range(units) } else { parse_unusual(cell) }
}

inline fn in_range(units: Int) -> Parsed {
  if -limit <= units <= limit { :valid(i32(units)) } else { :too_large }
}

// The value of a digit in each place after the point.
const place_values: [Int; places] = [1_000_000, 100_000, 10_000, 1000, 100, 10, 1]

// The fast path, for an optional minus sign, one to three digits, and an optional fraction.
inline fn parse_plain(cell: [u8]) -> Int? {
  is_negative = cell.first() == '-'
  start = Int(is_negative)
  var at = start, units = 0
  while at < min(cell.size, start + 3) and cell[at].is_digit() {
    units = units * 10 + Int(cell[at] - '0')
    at += 1
  }

  if at == start { return none }
  units *= per_degree
  if at < cell.size {
    if cell[at] != '.' { return none }
    for place, digit in cell[at + 1..] {
      if not digit.is_digit() { return none }
      if place < places {
        units += Int(digit - '0') * place_values[place]
      } else if place == places {
        units += Int(digit >= '5')
      }
    }
  }

  if is_negative { -units } else { units }
}

// Handles spaces around the number, a plus sign and exponents, which R and pandas write.
fn parse_unusual(cell: [u8]) -> Parsed {
  trimmed = cell.trim()
  if trimmed.is_empty() { return :blank }
  number = trimmed.to_float() else return :not_a_number
  units = (number * F64(per_degree)).round().to_int(-limit, limit) else return :too_large
  :valid(i32(units))
}

// Returns the shortest decimal that reads back as this angle.
pub fn format(angle: Degrees) -> Text {
  size = Int(angle).abs()
  sign = if angle < 0 { "-" } else { "" }
  fraction = (size % per_degree).zero_pad(places)
  digits = fraction.trim_end_chars("0")
  if digits.is_empty() { "{sign}{size / per_degree}" } else { "{sign}{size / per_degree}.{digits}" }
}
