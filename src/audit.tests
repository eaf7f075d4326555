import system { FakeDisk }
import ./assess
import ./helpers { header }
import ./tables

with Fs, Disk, FileInfo, FileControl = FakeDisk.new()

table Line    | text: Str {
  plain       | "frog,A,1,2\n"
  windows     | "toad,B,-3.5,4\r\n"
  blank       | "\n"
  two_lines   | "\"newt,\n\"\"crested\"\"\",A,5,6\n"
  stray_quote | "frog,A,1°2'3\"S,2\n"
  short       | "frog\n"
}

fn listed(piece_bytes: Size) -> List<u8> {
  var out = List<u8>()
  request = Request { report: :records, rules: Rules {}, piece_bytes }
  tables.records(Audit.of(io.reader("in"), request), bytes => out.extend(bytes))
  out
}

test "no record is lost or changed, wherever the pieces are cut" (lines: List<Line>, size: u8) {
  text = "\u{feff}{header}\r\n{lines.map(line => line.text).join("")}frog,A,7,8"
  Fs.files["in"] = text.into_bytes()
  whole = listed(1 << 20)
  records = assess.Status.all.sum(status => whole.find_all_bytes(",{status.name},").size)
  expect records == lines.count(line => line is not :blank) + 1
  expect listed(Int(size) + 1) == whole
}

test "a broken quote is reported by its line in the file" {
  Fs.files["in"] = "{header}\n{"frog,A,1,2\n".repeat(20)}\"toad,A,1,2\nfrog,A,1,2\n".into_bytes()
  expect listed(each(1, 30, 1000)) fails rows.BadQuote { line: 22, fault: :unclosed }
}
