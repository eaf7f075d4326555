import csv

// Returns each row's line and raw cells, as in "1:a|b".
fn split(text: [u8], dialect: Dialect = :csv) -> List<Text> {
  var rows = List<Text>()
  each_row(text, dialect, 1, row => {
    cells = List.filled_by(row.size(), column => row.cell(column).utf8_lossy())
    rows.push("{row.line}:{cells.join("|")}")
  })

  rows
}

expect split("").is_empty()
expect split("a,b\r\n\r\n\n,\nc") == ["1:a|b", "4:|", "5:c"]
expect split("\"a,\n\"\"b\",c\nd\n") == ["1:\"a,\n\"\"b\"|c", "3:d"]
expect split("12°30'15\"S,b\nc\n") == ["1:12°30'15\"S|b", "2:c"]
expect split("\"a\tb,c\nd\n", :tsv) == ["1:\"a|b,c", "2:d"]
expect split("a\n\"b,c\nd\n") fails BadQuote { line: 2, fault: :unclosed }
expect split("a\n\"b,c\n\"d\",e\n") fails BadQuote { line: 2, fault: :text_after }

table Piece       | text: Str {
  word            | "frog"
  long            | "a run of text that is long enough to fill most of a vector"
  comma           | ","
  tab             | "\t"
  quote           | "\""
  line_feed       | "\n"
  carriage_return | "\r"
}

fn joined(pieces: [Piece]) -> Text { pieces.map(piece => piece.text).join("") }

test "reads back what the csv library writes" (grid: List<(List<Piece>, List<Piece>)>) {
  written: List<List<Text>> = grid.map(((a, b)) => [joined(a), joined(b)].list())
  var text = "", found = List<List<Text>>()
  ending = each(csv.LineEnding.all)
  for cells in written { csv.add_exact_row(edit text, cells, ',', ending) }
  each_row(text, :csv, 1, row => {
    found.push(List.filled_by(row.size(), column => {
      Dialect.csv.unwrap(row.cell(column)).replace("\"\"", "\"").utf8_lossy()
    }))
  })

  expect found == written
}

test "the csv library reads back a written cell" (pieces: List<Piece>) {
  var line = copy "a,".bytes
  write_cell(joined(pieces), edit line)
  expect csv.rows(line.utf8_lossy(), ',') == [["a", joined(pieces)]]
}

test "cutting after the whole rows of any prefix changes no row" (
  pieces: List<Piece>,
  dialect: Dialect,
) {
  text = joined(pieces).into_bytes()
  whole = split(text, dialect) catch _ { return }
  for size in 0..=text.size {
    cut = whole_rows_size(text[..size], dialect)
    blanked = List.filled(text[..cut].count(byte => byte == '\n'), u8('\n'))
    expect split(text[..cut], dialect) + split(concat([blanked, text[cut..]]), dialect) == whole
  }
}

expect whole_rows_size("a\"b\n\"c\n\"\n\"d\ne", :csv) == 9
