import ./helpers { header }

fn quoted(first_line: Str, text: Str) -> List<Text> {
  quotes = Quotes.of(text, Layout.of(first_line))
  List.filled_by(quotes.ends.size, index => quotes.at(index).utf8_lossy())
}

test "originals are quoted as they were written" {
  expect quoted(header, "\"a, b\", A ,+01.50,2e0\n\nc,B\nd,C,1,2")
    == [",,\"a, b\", A ,+01.50,2e0", ",,c,B,,", ",,d,C,1,2"]
  expect quoted("lon\tlat\tid\tcollection\tspecies", "2\t1\tX-9\t\"A\tRana, 1758")
    == [",X-9,\"Rana, 1758\",\"\"\"A\",1,2"]
}
