import random
import system { FakeDisk, FakeStdout }
import ./assess
import ./decision_file
import ./helpers { dealt, header }
import ./listing
import ./made_up
import ./output
import ./plain
import ./reports
import ./span

with Fs, Disk, FileInfo, FileControl = FakeDisk.new(), Stdout, Console = FakeStdout.new()

table Line    | text: Str {
  plain       | "frog,A,1,2\n"
  windows     | "toad,B,-3.5,4\r\n"
  blank       | "\n"
  two_lines   | "\"newt,\n\"\"crested\"\"\",A,5,6\n"
  stray_quote | "frog,A,1°2'3\"S,2\n"
  short       | "frog\n"
}

fn printed(report: Report, piece_bytes: Size, is_file: Bool, rules: Rules = Rules {}) -> List<u8> {
  var request = Request { report, rules, piece_bytes }
  has_decisions = Fs.files.has("decided")
  if has_decisions {
    request.decisions = Frozen.of(decision_file.read(io.open("decided"), piece_bytes))
  }

  file = io.open("in")
  audit = if is_file {
    Audit.of_file(file, request)
  } else {
    Audit.of_stream(file.reader(), request)
  }

  threshold = tally.Threshold { min_repeats: 3, min_percent: 1 }
  choice = reports.Choice { report, threshold, has_decisions }
  Stdout.out.clear()
  output.print((edit out) => reports.write(choice, audit, file, edit out))
  Stdout.out
}

fn listed(piece_bytes: Size) -> List<u8> { printed(:records, piece_bytes, each(false, true)) }

test "no record is lost or changed, wherever the pieces are cut" (lines: List<Line>, size: u8) {
  text = "\u{feff}{header}\r\n{lines.map(line => line.text).join("")}frog,A,7,8"
  Fs.files["in"] = text.into_bytes()
  whole = listed(1 << 20)
  records = assess.Status.all.sum(status => whole.find_all_bytes(",{status.name},").size)
  expect records == lines.count(line => line is not :blank) + 1
  expect listed(Int(size) + 1) == whole
}

test "a broken quote is reported by its line in the file" {
  Fs.files["in"] = "{header}\n{"frog,A,1,2\n".repeat(20)}\"toad,A,1,2\nfrog,A,1,2\n".into_bytes()
  expect listed(each(1, 30, 1000)) fails rows.BadQuote { line: 22, fault: :unclosed }
}

fn check_against_plain(seed: u32, size: u16, has_decisions: Bool) {
  var rng = random.new(seed)
  input = made_up.archive(edit rng, 60)
  rules = Rules { min_records: 5 }
  Fs.files["in"] = copy input.bytes
  piece_bytes = 1 + Int(size) % 3000
  is_file = rng.below(4) > 0
  decided: Text? = if has_decisions { made_up.decisions(edit rng, input) } else { none }
  if decided is some(text) {
    Fs.files["decided"] = "{header},decision\n{text}".into_bytes()
  }

  for name, rows in plain.reports(input, rules, decided) {
    report = Report.from_name(name) else panic("it's a report")
    expect printed(report, piece_bytes, is_file, rules).cut('\n').1 == rows.bytes
  }

  expect printed(:summary, piece_bytes, is_file, rules) == printed(:summary, 1 << 20, false, rules)
}

test "every report is the plain version's, however the input is read" (seed: u32, size: u16) {
  check_against_plain(seed, size, has_decisions: false)
}

test "every report is the plain version's when there are decisions" (seed: u32, size: u16) {
  check_against_plain(seed, size, has_decisions: true)
}

test "decisions about some species change nothing about another" (seed: u32, size: u16) {
  var rng = random.new(seed)
  positions = made_up.positions(edit rng, 40)
  (before, own, after) =
    (dealt("frog", "AB", positions), dealt("newt", "AB", positions), dealt("toad", "AB", positions))
  Fs.files["in"] = "{header}\n{before}{own}{after}".into_bytes()
  report = each(Report.records, Report.repairs, Report.populations)
  undecided = rows_of_newts(report, 1 + Int(size) % 3000)
  decided = made_up.decisions(edit rng, "{header}\n{before}{after}")
  unused = made_up.pick(edit rng, ["", "newt,Z,1,2,wrong\n"].list())
  Fs.files["decided"] = "{header},decision\n{unused}{decided}".into_bytes()
  expect rows_of_newts(report, 1 + Int(size) % 3000) == undecided
}

fn rows_of_newts(report: Report, piece_bytes: Size) -> List<Text> {
  text = printed(report, piece_bytes, true).utf8_lossy()
  text.lines().filter(line => line.contains("newt,")).map(line => copy line)
}

test "a quoted cell that looks like rows doesn't fool the cuts" {
  Fs.files["in"] = "{header}\n\"{"frog,A,1,2\n".repeat(20)}\",A,1,2\ntoad,A,1,2\n".into_bytes()
  expect listed(30) == listed(1000)
}

test "a file is cut where no row is tidy, or where one is very long" {
  middle = each("frog,A,1\n".repeat(5000), "frog,{"x".repeat(40_000)},1,2\n")
  Fs.files["in"] = "{header}\n{"frog,A,1,2\n".repeat(20)}{middle}toad,A,1,2\n".into_bytes()
  expect printed(:species, 10_000, true) == printed(:species, 1 << 20, false)
}

fn print_records(audit: Audit, file: io.File) {
  output.print((edit out) => listing.write(audit, file, edit out))
}

test "the records report stops if the file was rewritten, but not if it only grew" {
  text = "{header}\n{"frog,A,1,2\n".repeat(20)}"
  Fs.files["in"] = copy text.bytes
  file = io.open("in")
  audit = Audit.of_file(file, Request { report: :records, rules: Rules {}, piece_bytes: 50 })
  io.open_to_write("in").add("toad,A,1,2\n")
  print_records(audit, file)
  expect Stdout.out.ends_with("21,,frog,A,1,2,accepted,\n")

  io.open_to_write("in").write_at(text.size - 2, "3")
  expect print_records(audit, file) fails io.Error { reason: :changed, .. }
}

test "the roll call refuses a lost page, a lost desk or a species that wasn't assessed" {
  var roll = Roll {}
  roll.call(1, 0, span.Span { start: 0, end: 3 })
  ledger = Ledger { report: :summary, read: roll, assessed: roll }
  first = Page { number: 0, records: 3, lines: page.Lines.new(), origin: :not_needed }
  expect is_all_assessed([first], [ledger])
  expect not is_all_assessed([Page { ..first, number: 1 }], [ledger])
  expect not is_all_assessed([first], [])
  expect not is_all_assessed([first], [Ledger { ..ledger, assessed: Roll {} }])
  expect not is_all_assessed([first], [Ledger { ..ledger, assessed: Roll { ..roll, checksum: 0 } }])
}
