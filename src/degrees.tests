expect parse("12.5") == :valid(125_000_000)
expect parse("-0.0000001") == :valid(-1)
expect parse("180") == :valid(1_800_000_000)
expect parse("-180.0") == :valid(-1_800_000_000)
expect parse("1.23456785") == :valid(12_345_679)
expect parse("-1.23456784999") == :valid(-12_345_678)
expect parse(each(" 12.5 ", "+12.5", "1.25e1", "0012.5")) == :valid(125_000_000)
expect parse("-1e-05") == :valid(-100)
expect parse(each("", "  ")) == :blank
expect parse(each("180.0000001", "-181", "9999", "1e300")) == :too_large
expect parse(each("-", ".", "NA", "NaN", "inf", "12,5", "12.5S", "1.2.3", "--1")) == :not_a_number

expect format(-125_000_000) == "-12.5"
expect format(-1) == "-0.0000001"
expect format(1_800_000_000) == "180"

test "an angle reads back as it was written" (angle: Degrees) {
  expect parse(format(angle)) == :valid(angle)
}

test "the fast path agrees with the general one" (is_negative: Bool, whole: u8, fraction: u32) {
  sign = if is_negative { "-" } else { "" }
  cell = "{sign}{whole}.{fraction % 10_000_000}"
  expect parse_plain(cell) is not none
  expect parse(cell) == parse_unusual("{cell}e0")
}

fn read_words(cell: [u8], after: u8) -> i32 {
  bytes = concat([cell, [after; 16]])
  parse_words(bytes.load_le32(0), bytes.load_le32(4), bytes.load_le32(8), u32(cell.size))
}

fn check_words(cell: [u8], after: u8) {
  angle = read_words(cell, after)
  if angle != 0 { expect parse(cell) == :valid(angle) }
}

test "every angle is read from words" (angle: Degrees, after: u8) {
  for step in [1, 100, 100_000, per_degree] {
    rounded = angle / i32(step) * i32(step)
    expect read_words(format(rounded), after) == rounded
  }
}

test "nothing short is misread from words" {
  after = each(".5,".bytes)
  alphabet = "-.07/:".bytes
  for size in 0..=5 {
    for code in 0..alphabet.size.pow(size) {
      check_words(
        List.filled_by(size, at => alphabet[code / alphabet.size.pow(at) % alphabet.size]),
        after,
      )
    }
  }
}

test "a long number with one wrong byte isn't misread from words" (at: u8, byte: u8, size: u8) {
  var cell = copy each("-179.12345678", "180.0000001", "1.23456789").bytes
  cell[at % cell.size] = byte
  check_words(cell.first_items(4 + size % 12), '1')
}

// What follows the seventh place, and whether it's at least a half. Some are too near to that for a
// float to tell.
table Rest   | digits: Str                | rounds_up: Bool {
  nothing    | ""                         | false
  four       | "4"                        | false
  under_half | "499999999999999999999999" | false
  half       | "5"                        | true
  over_half  | "500000000000000000000001" | true
  nines      | "999999999999999999999999" | true
}

// Writes these digits with the point at this place among them, or beyond either end.
fn with_point(digits: Str, at: Int) -> Text {
  if at < 0 { return ".{"0".repeat(-at)}{digits}" }
  if at >= digits.size { digits.pad_end(at, '0') } else { "{digits[..at]}.{digits[at..]}" }
}

test "a number is rounded to seven places, with halves away from zero, however it's written" (
  angle: Degrees,
  shift: i8,
) {
  size = Int(angle).abs()
  for rest in Rest.all {
    digits = "{size.zero_pad(places + 1)}{rest.digits}"
    at = digits.size - rest.digits.size - places
    (plain, shifted) = (with_point(digits, at), with_point(digits, at - shift))
    exponent = "{if shift < 0 { "-" } else { "+" }}{Int(shift).abs().zero_pad(30)}"
    for number in [plain, "000{plain}", "{plain}e0", "{shifted}e{shift}", "{shifted}E{exponent}"] {
      for (sign, factor) in [("", 1), ("+", 1), ("-", -1)] {
        rounded = Degrees.of(factor * (size + Int(rest.rounds_up)))
        for cell in ["{sign}{number}", " {sign}{number}", "{sign}{number}\t "] {
          expect parse(cell) == if rounded is some(units) { :valid(units) } else { :too_large }
        }
      }
    }
  }
}

expect parse(each("180.00000004999999999", "+180.00000004999999999")) == :valid(limit)
expect parse(each("180.00000005", " 180.00000005", "-18000000005e-8")) == :too_large
expect parse(each("0e99999999999999999999", "-1e-99999999999999999999", "4.9e-8")) == :valid(0)
expect parse(each("+", "+-1", "- 1", "e1", "1e", "1e+", "1e1.5", "1e999")) == :not_a_number
