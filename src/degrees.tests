expect parse("12.5") == :valid(125_000_000)
expect parse("-0.0000001") == :valid(-1)
expect parse("180") == :valid(1_800_000_000)
expect parse("-180.0") == :valid(-1_800_000_000)
expect parse("1.23456785") == :valid(12_345_679)
expect parse("-1.23456784999") == :valid(-12_345_678)
expect parse(each(" 12.5 ", "+12.5", "1.25e1", "0012.5")) == :valid(125_000_000)
expect parse("-1e-05") == :valid(-100)
expect parse(each("", "  ")) == :blank
expect parse(each("180.0000001", "-181", "9999", "1e300")) == :too_large
expect parse(each("-", ".", "NA", "NaN", "inf", "12,5", "12.5S", "1.2.3", "--1")) == :not_a_number

expect format(-125_000_000) == "-12.5"
expect format(-1) == "-0.0000001"
expect format(1_800_000_000) == "180"

test "an angle reads back as it was written" (angle: Degrees) {
  expect parse(format(angle)) == :valid(angle)
}

test "the fast path agrees with the general one" (is_negative: Bool, whole: u8, fraction: u32) {
  sign = if is_negative { "-" } else { "" }
  cell = "{sign}{whole}.{fraction % 10_000_000}"
  expect parse_plain(cell) is not none
  expect parse(cell) == parse_unusual(cell)
}
