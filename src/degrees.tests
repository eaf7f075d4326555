expect parse("12.5") == :valid(125_000_000)
expect parse("-0.0000001") == :valid(-1)
expect parse("180") == :valid(1_800_000_000)
expect parse("-180.0") == :valid(-1_800_000_000)
expect parse("1.23456785") == :valid(12_345_679)
expect parse("-1.23456784999") == :valid(-12_345_678)
expect parse(each(" 12.5 ", "+12.5", "1.25e1", "0012.5")) == :valid(125_000_000)
expect parse("-1e-05") == :valid(-100)
expect parse(each("", "  ")) == :blank
expect parse(each("180.0000001", "-181", "9999", "1e300")) == :too_large
expect parse(each("-", ".", "NA", "NaN", "inf", "12,5", "12.5S", "1.2.3", "--1")) == :not_a_number

expect format(-125_000_000) == "-12.5"
expect format(-1) == "-0.0000001"
expect format(1_800_000_000) == "180"

test "an angle reads back as it was written" (angle: Degrees) {
  expect parse(format(angle)) == :valid(angle)
}

test "the fast path agrees with the general one" (is_negative: Bool, whole: u8, fraction: u32) {
  sign = if is_negative { "-" } else { "" }
  cell = "{sign}{whole}.{fraction % 10_000_000}"
  expect parse_plain(cell) is not none
  expect parse(cell) == parse_unusual(cell)
}

fn read_words(cell: [u8], after: u8) -> i32 {
  bytes = concat([cell, [after; 16]])
  parse_words(bytes.load_le32(0), bytes.load_le32(4), bytes.load_le32(8), u32(cell.size))
}

fn check_words(cell: [u8], after: u8) {
  angle = read_words(cell, after)
  if angle != 0 { expect parse(cell) == :valid(angle) }
}

test "every angle is read from words" (angle: Degrees, after: u8) {
  for step in [1, 100, 100_000, per_degree] {
    rounded = angle / i32(step) * i32(step)
    expect read_words(format(rounded), after) == rounded
  }
}

test "nothing short is misread from words" {
  after = each(".5,".bytes)
  alphabet = "-.07/:".bytes
  for size in 0..=5 {
    for code in 0..alphabet.size.pow(size) {
      check_words(
        List.filled_by(size, at => alphabet[code / alphabet.size.pow(at) % alphabet.size]),
        after,
      )
    }
  }
}

test "nor is a long number with one wrong byte" (at: u8, byte: u8, size: u8) {
  var cell = copy each("-179.12345678", "180.0000001", "1.23456789").bytes
  cell[at % cell.size] = byte
  check_words(cell.first_items(4 + size % 12), '1')
}
