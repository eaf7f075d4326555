import ./helpers { header }
import ./layout { layout_of }

fn quoted(first_line: Str, text: Str) -> List<Text> {
  layout = layout_of(first_line)
  var scanner = Scanner.new(layout.dialect, layout.width)
  quotes = Quotes.of(text, layout, edit scanner)
  List.filled_by(quotes.ends.size, index => quotes.at(index).utf8_lossy())
}

test "originals are quoted as they were written" {
  expect quoted(header, "\"a, b\", A ,+01.50,2e0\n\nc,B\nd,C,1,2")
    == [",,\"a, b\", A ,+01.50,2e0", ",,c,B,,", ",,d,C,1,2"]
  expect quoted("lon\tlat\tid\tcollection\tspecies", "2\t1\tX-9\t\"A\tRana, 1758")
    == [",X-9,\"Rana, 1758\",\"\"\"A\",1,2"]
}

test "a tidy row is quoted the same way, however long its cells are" {
  (name, ending) = ("x".repeat(each(0, 55, 63, 64, 200)), each("\n", "\r\n"))
  expect quoted(header, "{name},\"A\",1,2{ending}") == [",,{name},\"A\",1,2"]
  expect quoted("id\tlon\tlat\tcollection\tspecies", "7\t2\t1\t\"A\t{name},{ending}")
    == [",7,\"{name},\",\"\"\"A\",1,2"]
}
