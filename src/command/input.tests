// Archives that are damaged, or have an unusual header.
import server/scenarios { CommandResult, run_command, write_file }
import ../helpers { header }
import ../main { with_tool, with_tool_in_pieces }
import ./archives { Scrap, quoted_heading, small, with_heading }
import ./machine { check_review }

// Changes one byte of a valid input, or truncates the input there.
fn check_damage(index: Size, new_byte: u8?) {
  var input = copy small.bytes
  if new_byte is some(byte) { input[index] = byte } else { input.truncate(index) }
  outcome = run_command("--min-records 2", input: input)
  if outcome.exit_code == 0 {
    // A line feed inside the one quoted cell doesn't start a record.
    is_quoted = small.bytes[..index].has('"') and small.bytes[index + 1..].has('"')
    lines_after_header = input.lines().count(line => not line.is_empty()) - 1
    records = lines_after_header - Int(is_quoted and new_byte == '\n')
    expect outcome.stdout.starts_with("{records}  records\n")
  } else {
    // Only a broken header or a broken quote is a reason to refuse.
    expect outcome.exit_code == 1 and outcome.stdout == ""
    expect outcome.stderr.starts_with("specimens: line 1:")
      or outcome.stderr.contains("quoted cell")
  }
}

test "input that can't be split into records is refused, with nothing printed" with scenarios {
  with_tool(() => {
    expect run_command("", input: "name,collection,lat,lon\n") == CommandResult {
      exit_code: 1,
      stderr: "specimens: line 1: the header needs one of these columns: species, scientificName\n",
    }

    expect run_command("-", input: "{header}\nfrog,A,1,2\n\"frog,A,1,2\n")
      == CommandResult { exit_code: 1, stderr: "specimens: line 3: a quoted cell never ends\n" }
  })
}

test "damaged input is refused or accounted for" (position: u16, new_byte: u8?) with scenarios {
  with_tool(() => check_damage(Int(position) % small.size, new_byte))
}

test "a stray line ending, quote or separator anywhere is refused or accounted for" with scenarios {
  with_tool(() => {
    for byte in "\n\r\",\t".bytes {
      for index in 0..small.size { check_damage(index, byte) }
    }
  })
}

test "a tab-separated Darwin Core download is listed as CSV, damaged rows and all" with scenarios {
  rows = [
    "gbifID\tdatasetKey\tscientificName\tDECIMALLONGITUDE\tdecimalLatitude\tinstitutionCode",
    "11\tk1\tRana a, 1758\t47\t-20\tMNHN",
    "12\tk1\tRana a, 1758\t47.0\t-20.00\tMNHN",
    "",
    "13\tk2\tRana a, 1758\t47\t20\t\"Kew",
    "14\tk2\tRana a, 1758\t47 E\t20 S\tKew",
    "15\tk2\tRana a, 1758\t0\t0\tKew",
    "16\tk2\t\t47\t-20\tKew",
    "17\tk2\tRana a, 1758\t47",
    "",
  ]

  with_tool(() => {
    write_file("in.tsv", rows.join("\r\n"))
    expect run_command("in.tsv --min-records 2 -r records").stdout == """
      line,id,species,collection,latitude,longitude,status,reason
      2,11,"Rana a, 1758",MNHN,-20,47,accepted,
      3,12,"Rana a, 1758",MNHN,-20.00,47.0,accepted,
      5,13,"Rana a, 1758","""Kew",20,47,questioned,outside every population
      6,14,"Rana a, 1758",Kew,20 S,47 E,unassessed,unreadable coordinate
      7,15,"Rana a, 1758",Kew,0,0,questioned,both coordinates are zero
      8,16,,Kew,-20,47,unassessed,no species
      9,17,"Rana a, 1758",,,47,unassessed,wrong number of cells

      """
  })
}

test "a quoted heading can have a line break, and lines are still counted" with scenarios {
  archive = """
    species,collection,"elevation
    (m)",latitude,longitude
    F,A,3,1,2
    F,B,"40
    or so",5,6
    F,C,7,8,9

    """

  decided =
    "\"checked\r\nby\",species,collection,latitude,longitude,decision\r\nme,F,B,5,6,wrong\r\n"
  expected = """
    line,id,species,collection,latitude,longitude,status,reason
    3,,F,A,1,2,unassessed,no established population
    4,,F,B,5,6,questioned,reviewed as wrong
    6,,F,C,8,9,unassessed,no established population

    """

  check_review(archive, decided, "--report records", CommandResult { stdout: expected })
}

test "what a quoted heading holds changes nothing but the line numbers" (
  scraps: List<Scrap>,
  size: u8,
  has_mark: Bool,
  is_crlf: Bool,
) with scenarios {
  heading = quoted_heading(scraps)
  (mark, ending) = (if has_mark { "\u{feff}" } else { "" }, if is_crlf { "\r\n" } else { "\n" })
  odd = mark + with_heading(heading, 0, ending)
  usual = with_heading("notes", 2 * heading.count("\n"), ending)
  with_tool_in_pieces(1 + Int(size), () => {
    write_file("odd", odd)
    write_file("usual", usual)
    for report in ["records", "repairs", "decisions"] {
      expected = run_command("usual --decisions usual -r {report}")
      expect expected.exit_code == 0
      expect run_command("odd --decisions odd -r {report}") == expected
      expect run_command("--decisions odd -r {report}", input: odd) == expected
    }
  })
}

test "a broken quote in or after a header of several lines is named by its own line"
    with scenarios {
  (rest, message) = each(
    (",\"c\nd\nfrog,A,1,2,,x,x\n", "line 2: a quoted cell never ends"),
    (",\"c\nd\"e\n", "line 2: a quoted cell has text after its closing quote"),
    ("\nfrog,A,1,2,,x\n\"frog,A,1,2,,x\n", "line 4: a quoted cell never ends"),
    ("\rfrog,A,1,2,,x\r", "line 1: lines have to end in LF or CR LF"),
  )

  with_tool(() => {
    write_file("broken", "{header},decision,\"a\nb\"{rest}")
    expect run_command("broken") == CommandResult { exit_code: 1, stderr: "specimens: {message}\n" }
    expect run_command("in --decisions broken")
      == CommandResult { exit_code: 1, stderr: "specimens: broken: {message}\n" }
  })
}
