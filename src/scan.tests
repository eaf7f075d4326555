import random
import ./layout { layout_of }
import ./made_up

// Returns each row's line and raw cells, as in "1:a|b", and how many were in tidy windows.
fn split(text: [u8], dialect: Dialect, width: Size) -> (List<Text>, Int) {
  var scanner = Scanner.new(dialect, width), found = List<Text>(), tidy = 0
  _ = scanner.split(text, text.size, part => match part {
    :window(window) => for row in 0..window.rows {
      cells = List.filled_by(width, column => window.cell(row, column).utf8_lossy())
      found.push("{window.first_line + row}:{cells.join("|")}")
      tidy += 1
    }
    :row(row, _) => found.push(shown(row))
  })

  (found, tidy)
}

fn shown(row: Row) -> Text {
  "{row.line}:{List.filled_by(row.size(), column => row.cell(column).utf8_lossy()).join("|")}"
}

fn check_split(text: [u8], dialect: Dialect, width: Size) {
  var plain = List<Text>()
  rows.each_row(text, dialect, 0, row => plain.push(shown(row))) catch bad {
    expect split(text, dialect, width) fails rows.BadQuote { .. }
    expect (split(text, dialect, width).1 catch same { Int(same == bad) }) == 1
    return
  }

  expect split(text, dialect, width).0 == plain
}

test "ordinary rows are all tidy, across several windows" {
  (line, dialect) = each(
    ("1,\"a, \"\"b\"\"\",,\"c\"\n", Dialect.csv),
    ("\"1\",a,b,\"c\"\r\n", Dialect.csv),
    (",,,\n", Dialect.csv),
    ("\"1\ta,\t\"\tc\n", Dialect.tsv),
  )

  text = line.repeat(40_000 / line.size)
  check_split(text, dialect, 4)
  expect split(text, dialect, 4).1 == 40_000 / line.size
}

test "one changed byte, wherever it is in a block, gives the plain rows or the plain failure" {
  ending = each("\n", "\r\n")
  byte = each("\",\n\rx".bytes)
  text = "abc,\"d,\"\"e\",\"f\"{ending}".repeat(32)
  for at in List.filled_by(text.size, at => at).filter(at => at < 80 or at >= 500) {
    var changed = copy text.bytes
    changed[at] = byte
    check_split(changed, :csv, 3)
  }
}

test "a row can be longer than a window" {
  check_split("a,b\n\"{"x\n".repeat(20_000)}\",c\n{"y".repeat(20_000)},d\ne,f\n", :csv, 2)
}

test "generated archives give the plain rows" (seed: u32) {
  var rng = random.new(seed)
  text = made_up.archive(edit rng, 200)
  check_split(text, layout_of(text.lines()[0]).dialect, 6)
}
