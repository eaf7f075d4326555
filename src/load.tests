import system { FakeDisk }
import ./helpers { header }

with Fs, Disk, FileInfo, FileControl = FakeDisk.new()

table Line    | text: Str {
  plain       | "frog,A,1,2\n"
  windows     | "toad,B,-3.5,4\r\n"
  blank       | "\n"
  two_lines   | "\"newt,\n\"\"crested\"\"\",A,5,6\n"
  stray_quote | "frog,A,1°2'3\"S,2\n"
  short       | "frog\n"
}

fn Archive.quoted(self) -> List<u8> {
  var out = List<u8>()
  for index in 0..@records.size { @page_of(index).quote(index, edit out) }
  out
}

test "no record is lost or changed, wherever the pieces are cut" (lines: List<Line>, size: u8) {
  text = "\u{feff}{header}\r\n{lines.map(line => line.text).join("")}frog,A,7,8"
  Fs.files["in"] = text.into_bytes()
  whole = load(io.reader("in"))
  pieces = load(io.reader("in"), Int(size) + 1)
  expect whole.records.size == lines.count(line => line is not :blank) + 1
  expect pieces.records == whole.records and pieces.species.all == whole.species.all
  expect pieces.quoted() == whole.quoted()
}

test "a broken quote is reported by its line in the file" {
  Fs.files["in"] = "{header}\n{"frog,A,1,2\n".repeat(20)}\"toad,A,1,2\nfrog,A,1,2\n".into_bytes()
  expect load(io.reader("in"), each(1, 30, 1000)) fails rows.BadQuote { line: 22, fault: :unclosed }
}
