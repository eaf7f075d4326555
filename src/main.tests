// Runs the real main on a simulated machine, whose file `in` has a small archive. The tests of
// options and exit codes are here, and command/ has the rest, in a file for each subject.
import random
import server/scenarios { CommandResult, read_file, run_command, start_command, write_file }
import ./helpers { at, dealt, disk, header, lines, plot }
import ./made_up
import ./plain
import ./command/archives { Scrap, careless, quoted_heading, small, with_heading }
import ./command/machine { check_review }

const example: [u8] = embed "../examples/frogs.csv"

pub fn with_tool(scene: fn()) {
  scenarios.run(main, autostart: false, files: [("in", small)], scene)
}

// A test's file is only cut if the pieces are small.
pub fn with_tool_in_pieces(piece_bytes: Size, scene: fn()) {
  scenarios.run(() => main_in_pieces(piece_bytes), autostart: false, files: [("in", small)], scene)
}

fn main_in_pieces(piece_bytes: Size) -> u8 {
  options = cli.read<Options>("specimens") catch e { return cli.report(e) }
  run(options, piece_bytes)
}

test "every record is listed once with its verdict, and the file is left alone" with scenarios {
  with_tool(() => {
    expected = """
      line,id,species,collection,latitude,longitude,status,reason
      2,a,frog,Paris,-18.90,47.5,accepted,
      3,b,frog,Paris,-19.1,47.5,accepted,
      4,c,frog,Kew,-19,47.7,accepted,
      5,d,frog,Kew,19.0,47.60,questioned,outside every population
      6,e,frog,Kew,51.5,-0.1,questioned,outside every population
      7,f,"toad, common",Kew,51.5,-0.1,unassessed,no established population
      8,g,frog,Paris,,,unassessed,missing coordinate

      """

    expect run_command("in --min-records 3 -r records") == CommandResult { stdout: expected }
    expect run_command("--min-records 3 -r records", input: small)
      == CommandResult { stdout: expected }
    expect read_file("in") == small
  })
}

test "the other reports agree with it" with scenarios {
  with_tool(() => {
    expect run_command("in --min-records 3 -r repairs").stdout == """
      line,id,species,collection,latitude,longitude,mistake,proposed_latitude,proposed_longitude,population,km_from_middle
      5,d,frog,Kew,19.0,47.60,latitude_minus,-19,47.6,1,4

      """

    expect run_command("in --min-records 3 -r species").stdout == """
      species,records,accepted,questioned,unassessed,populations
      frog,6,3,2,1,1
      "toad, common",1,0,0,1,0

      """

    expect run_command("in --min-records 3 -r populations").stdout == """
      species,population,records,collections,latitude,longitude,spread_km,radius_km
      frog,1,3,2,-19.000,47.567,13,14

      """
  })
}

test "a collection is highlighted when it repeats the same mistake" with scenarios {
  with_tool(() => {
    expect run_command("-r collections", input: careless()).stdout == """
      collection,records,accepted,questioned,unassessed,latitude_minus,longitude_minus,swapped,both_minus,swapped_latitude_minus,swapped_longitude_minus,swapped_both_minus,recurring
      Paris,40,40,0,0,0,0,0,0,0,0,0,
      Kew,3,0,3,0,3,0,0,0,0,0,0,latitude_minus
      Oslo,3,0,3,0,1,0,2,0,0,0,0,

      """

    expect run_command("-r collections --min-repeats 2", input: careless()).stdout
      .ends_with("Oslo,3,0,3,0,1,0,2,0,0,0,0,swapped\n")
  })
}

test "the summary has the totals, recurring mistakes, populations and repairs" with scenarios {
  with_tool(() => {
    expect run_command("", input: careless()).stdout == """
      46  records
      40  accepted
       6  questioned, 6 with a proposed repair
       0  unassessed

      Recurring mistakes
      collection  mistake                       records   share
      Kew         latitude lost its minus sign        3  100.0%

      Populations
      species  records  collections  latitude  longitude  spread km  radius km
      frog          20            1   -18.953     47.020        141        195
      gecko         20            1   -16.953   -179.980        141        195

      Proposed repairs
      line  species  collection  typed       proposed     mistake
        22  frog     Kew         19, 47      -19, 47      latitude lost its minus sign
        23  frog     Kew         19.5, 47    -19.5, 47    latitude lost its minus sign
        24  frog     Oslo        19, 47.5    -19, 47.5    latitude lost its minus sign
        25  frog     Oslo        47, -19     -19, 47      coordinates swapped
        26  frog     Oslo        47.5, -19   -19, 47.5    coordinates swapped
        47  gecko    Kew         17, -179.5  -17, -179.5  latitude lost its minus sign

      """
  })
}

test "the summary names each mistake rightly" with scenarios {
  slips = [
    at(30.1, -60.2),
    at(-30.1, 60.2),
    at(-60.2, -30.1),
    at(30.1, 60.2),
    at(-60.2, 30.1),
    at(60.2, -30.1),
    at(60.2, 30.1),
  ]
  input = "{header}\n"
    + dealt("Pampas frog", "ABC", plot(-30.0, -60.0, 12))
    + dealt("Pampas frog", "TUVWXYZ", slips)
  with_tool(() => {
    expect run_command("", input: input).stdout == """
      19  records
      12  accepted
       7  questioned, 7 with a proposed repair
       0  unassessed

      Recurring mistakes: none

      Populations
      species      records  collections  latitude  longitude  spread km  radius km
      Pampas frog       12            3   -30.100    -60.150         14         18

      Proposed repairs
      line  species      collection  typed         proposed      mistake
        14  Pampas frog  T           30.1, -60.2   -30.1, -60.2  latitude lost its minus sign
        15  Pampas frog  U           -30.1, 60.2   -30.1, -60.2  longitude lost its minus sign
        16  Pampas frog  V           -60.2, -30.1  -30.1, -60.2  coordinates swapped
        17  Pampas frog  W           30.1, 60.2    -30.1, -60.2  both minus signs lost
        18  Pampas frog  X           -60.2, 30.1   -30.1, -60.2  swapped, and latitude lost its minus sign
        19  Pampas frog  Y           60.2, -30.1   -30.1, -60.2  swapped, and longitude lost its minus sign
        20  Pampas frog  Z           60.2, 30.1    -30.1, -60.2  swapped, and both minus signs lost

      """
  })
}

test "the summary says what it leaves out, and is safe for a terminal" with scenarios {
  with_tool(() => {
    input = careless()
      + lines("gecko", "\u{1b}[2J", disk(-17.0, 180.0, 200.0, 60))
      + lines("gecko", "\u{1b}[2J", disk(17.0, 180.0, 50.0, 16))
    printed = run_command("", input: input).stdout

    // Of the 22 records, the 8 just west of the date line have two repairs each.
    expect printed.ends_with("and 10 more, in --report repairs\n") and not printed.has('\u{1b}')
  })
}

test "a repair names the lowest-numbered population that holds it" with scenarios {
  country = [
    at(-16.3, 53.0),
    at(-16.74, 54.71),
    at(-18.09, 55.88),
    at(-19.89, 56.0),
    at(-21.46, 54.93),
    at(-22.15, 53.01),
    at(-21.61, 50.96),
    at(-20.0, 49.63),
    at(-17.92, 49.58),
    at(-16.16, 50.85),
  ]
  input = "{header}\n"
    + dealt("Station frog", "ABC", plot(-19.0, 53.0, 15, step: (0.01, 0.01)))
    + lines("Station frog", "D", country)
    + "Station frog,X,19.02,52.97\n"
  with_tool(() => {
    expect run_command("-r repairs", input: input).stdout.cut('\n').1
      == "27,,Station frog,X,19.02,52.97,latitude_minus,-19.02,52.97,1,2\n"
  })
}

test "a middle that rounds to zero has no minus sign" with scenarios {
  input = "{header}\n"
    + "Equator toad,A,-0.0002,32.5\n".repeat(10)
    + "Greenwich newt,A,51.4779,-0.0003\n".repeat(10)
    + "Just west,A,51.4779,-0.0012\n".repeat(10)
  with_tool(() => {
    expect run_command("-r populations", input: input).stdout == """
      species,population,records,collections,latitude,longitude,spread_km,radius_km
      Equator toad,1,10,1,0.000,32.500,0,10
      Greenwich newt,1,10,1,51.478,0.000,0,10
      Just west,1,10,1,51.478,-0.001,0,10

      """

    printed = run_command("", input: input).stdout
    expect printed.count(" 0.000 ") == 2 and printed.count(" -0.001 ") == 1
  })
}

test "an archive with no records has an empty report" with scenarios {
  with_tool(() => {
    expect run_command("", input: header).stdout.ends_with("Proposed repairs: none\n")
    write_file("decided", "{header},decision")
    for report in Report.all {
      (command, input) = ("-r {report.name}", "{header}\n\n")
      expect run_command(command, input: input).exit_code
        == if report is :decisions { 2 } else { 0 }
      expect run_command("{command} --decisions decided", input: input).exit_code == 0
    }
  })
}

test "input that can't be split into records is refused, with nothing printed" with scenarios {
  with_tool(() => {
    expect run_command("", input: "name,collection,lat,lon\n") == CommandResult {
      exit_code: 1,
      stderr: "specimens: line 1: the header needs one of these columns: species, scientificName\n",
    }

    expect run_command("-", input: "{header}\nfrog,A,1,2\n\"frog,A,1,2\n")
      == CommandResult { exit_code: 1, stderr: "specimens: line 3: a quoted cell never ends\n" }
  })
}

// Changes one byte of a valid input, or truncates the input there.
fn check_damage(index: Size, new_byte: u8?) {
  var input = copy small.bytes
  if new_byte is some(byte) { input[index] = byte } else { input.truncate(index) }
  outcome = run_command("--min-records 2", input: input)
  if outcome.exit_code == 0 {
    // A line feed inside the one quoted cell doesn't start a record.
    is_quoted = small.bytes[..index].has('"') and small.bytes[index + 1..].has('"')
    lines_after_header = input.lines().count(line => not line.is_empty()) - 1
    records = lines_after_header - Int(is_quoted and new_byte == '\n')
    expect outcome.stdout.starts_with("{records}  records\n")
  } else {
    // Only a broken header or a broken quote is a reason to refuse.
    expect outcome.exit_code == 1 and outcome.stdout == ""
    expect outcome.stderr.starts_with("specimens: line 1:")
      or outcome.stderr.contains("quoted cell")
  }
}

test "damaged input is refused or accounted for" (position: u16, new_byte: u8?) with scenarios {
  with_tool(() => check_damage(Int(position) % small.size, new_byte))
}

test "so is a line ending, a quote or a separator in any place" with scenarios {
  with_tool(() => {
    for byte in "\n\r\",\t".bytes {
      for index in 0..small.size { check_damage(index, byte) }
    }
  })
}

test "a missing file or a bad option exits with 2" with scenarios {
  with_tool(() => {
    expect run_command("x")
      == CommandResult { exit_code: 2, stderr: "specimens: \"x\": no such file or folder\n" }
    for option in ["--gap 0", "--gap 20001", "--min-records 1"] {
      expect run_command("in {option}").exit_code == 2
    }

    for option in ["--gap 1", "--gap 20000"] { expect run_command("in {option}").exit_code == 0 }
  })
}

test "a reader that goes away ends the tool with 141" with scenarios {
  with_tool(() => {
    process = start_command("in")
    process.close_output()
    expect process.wait_for_exit(1m) == 141
  })
}

fn check_against_plain(input: Str, rules: Rules) {
  for report, rows in plain.reports(input, rules) {
    options = "-r {report} --gap {rules.gap_km} --min-records {rules.min_records}"
    expect run_command(options, input: input).stdout.cut('\n').1 == rows
  }
}

test "the reports match the plain version's on the example" with scenarios {
  with_tool(() => check_against_plain(example.utf8_lossy(), Rules { gap_km: each(50, 500, 5000) }))
}

test "and on generated archives" (seed: u32, is_near: Bool, min_records: u8) with scenarios {
  var rng = random.new(seed)
  input = made_up.archive(edit rng, 80)
  rules = Rules { gap_km: if is_near { 60 } else { 500 }, min_records: 2 + min_records % 10 }
  with_tool(() => check_against_plain(input, rules))
}

test "a decided record's reason says so" with scenarios {
  archive = """
    species,collection,latitude,longitude
    Rana,A,-20.1,47.5
    Rana,A,-20.6,47.9
    Rana,B,-19.7,47.2
    Rana,B,-20.3,48.1
    Rana,B,-20.2,47.6
    Rana,A,-12.50,49.20
    Rana,B,-12.5,49.2
    Rana,A,20.2,47.6
    Rana,A,20.3,47.6
    Rana,A,0,0
    Rana,A,-20,200
    Rana,A,,47
    Bufo,A,-12.5,49.2
    Bufo,A,5,6
    Bufo,A,7,8

    """

  decided = """
    line,id,species,collection,latitude,longitude,status,Decision
    90,x0,Rana,B,-20.2,47.6,questioned,wrong
    91,x1,Rana,A,-12.5,49.2,questioned,Right
    92,x2,Rana,A,20.2,47.6,questioned, right 
    93,x3,Rana,A,20.3,47.6,questioned,
    94,x4,Rana,A,0,0,questioned,WRONG
    95,x5,Rana,A,-20,200,questioned,wrong
    96,x6,Rana,A,,47,questioned,wrong
    97,x7,Bufo,A,5,6,questioned,right
    98,x8,Bufo,A,7,8,questioned,wrong

    """

  expected = """
    line,id,species,collection,latitude,longitude,status,reason
    2,,Rana,A,-20.1,47.5,accepted,
    3,,Rana,A,-20.6,47.9,accepted,
    4,,Rana,B,-19.7,47.2,accepted,
    5,,Rana,B,-20.3,48.1,accepted,
    6,,Rana,B,-20.2,47.6,questioned,reviewed as wrong
    7,,Rana,A,-12.50,49.20,accepted,reviewed as right
    8,,Rana,B,-12.5,49.2,questioned,outside every population
    9,,Rana,A,20.2,47.6,accepted,reviewed as right
    10,,Rana,A,20.3,47.6,questioned,outside every population
    11,,Rana,A,0,0,questioned,reviewed as wrong
    12,,Rana,A,-20,200,questioned,off the globe
    13,,Rana,A,,47,unassessed,missing coordinate
    14,,Bufo,A,-12.5,49.2,unassessed,no established population
    15,,Bufo,A,5,6,accepted,reviewed as right
    16,,Bufo,A,7,8,questioned,reviewed as wrong

    """

  check_review(archive, decided, "--min-records 3 -r records", CommandResult { stdout: expected })
}

test "a wrong record gets the repairs that move it, and a right one gets none" with scenarios {
  archive = """
    species,collection,latitude,longitude
    Newt,A,52,-1.5
    Newt,A,53,-0.1
    Newt,B,52.4,1.4
    Newt,B,51.3,0.2
    Newt,X,52.1,0.8
    Newt,X,52.2,0.7
    Gecko,A,29.5,30
    Gecko,A,30.5,30.2
    Gecko,B,30.1,29.4
    Gecko,X,30,30
    Gecko,X,30.2,29.9
    Toad,A,-19,146
    Toad,A,-19.8,145.5
    Toad,B,-18.6,145.2
    Toad,X,145.6,-19.2
    Toad,X,19.1,145.7
    Toad,X,19.3,145.5
    Skink,A,-17.3,179.5
    Skink,A,-16.6,-179.6
    Skink,B,-17.2,-179.7
    Skink,X,-17,180

    """

  decided = """
    species,collection,latitude,longitude,decision
    Newt,X,52.1,0.8,wrong
    Gecko,X,30,30,wrong
    Gecko,X,30.2,29.9,wrong
    Toad,X,145.6,-19.2,wrong
    Toad,X,19.1,145.7,right
    Skink,X,-17,180,wrong

    """

  expected = """
    line,id,species,collection,latitude,longitude,mistake,proposed_latitude,proposed_longitude,population,km_from_middle
    6,,Newt,X,52.1,0.8,longitude_minus,52.1,-0.8,1,65
    12,,Gecko,X,30.2,29.9,swapped,29.9,30.2,1,35
    16,,Toad,X,145.6,-19.2,swapped,-19.2,145.6,1,8
    18,,Toad,X,19.3,145.5,latitude_minus,-19.3,145.5,1,20

    """

  check_review(archive, decided, "--min-records 3 -r repairs", CommandResult { stdout: expected })
}

const mantellas = """
  species,collection,latitude,longitude
  Mantella baroni,Harbor,-20.1,47.5
  Mantella baroni,Harbor,-20.6,47.9
  Mantella baroni,Field,-19.7,47.2
  Mantella baroni,Field,-20.3,48.1
  Mantella baroni,Field,-19.9,47.7
  Mantella baroni,Old College,51.496,-0.176
  Mantella baroni,Old College,51.496,-0.176
  Mantella baroni,Old College,51.496,-0.176
  Mantella baroni,Old College,20.2,47.6
  Mantella baroni,Field,-12.5,49.2

  """

test "a bad decision is refused by its file and line, with nothing printed" with scenarios {
  (rows, message) = each(
    ("Bufo,A,5,6,right\nBufo,A,5.0,6.00,wrong\n", "line 4: the decision contradicts line 3"),
    (
      "Mantella baroni,Field,147.6,-20.2,right\n",
      "line 3: a position off the globe or at 0, 0 can't be right",
    ),
  )

  decided = "{header},decision\nMantella baroni,Field,-12.5,49.2,right\n{rows}"
  expected = CommandResult { exit_code: 1, stderr: "specimens: decided.csv: {message}\n" }
  check_review(mantellas, decided, "", expected)
}

test "the decisions have to be in a file that can be read" with scenarios {
  with_tool(() => {
    expect run_command("in --decisions x")
      == CommandResult { exit_code: 2, stderr: "specimens: \"x\": no such file or folder\n" }
    piped = run_command("in --decisions -", input: "{header},decision\n")
    expect piped.exit_code == 2 and piped.stdout == ""
  })
}

test "the summary counts the reviewed records and the unused decisions" with scenarios {
  decided = """
    species,collection,latitude,longitude,decision
    Mantella baroni,Old College,51.496,-0.176,wrong
    Mantella baroni,Field,-12.5,49.2,right
    Mantella baroni,Harbor,20.6,47.9,wrong

    """

  expected = """
    10  records
     6  accepted
     4  questioned, 1 with a proposed repair
     0  unassessed

    Reviewed records: 1 right, 3 wrong
    Unused decisions: 1

    Recurring mistakes: none

    Populations
    species          records  collections  latitude  longitude  spread km  radius km
    Mantella baroni        5            2   -20.120     47.680         48         69

    Proposed repairs
    line  species          collection   typed       proposed     mistake
      10  Mantella baroni  Old College  20.2, 47.6  -20.2, 47.6  latitude lost its minus sign

    """

  check_review(mantellas, decided, "--min-records 3", CommandResult { stdout: expected })
}

test "a repeated row counts its records once, but counts each time that it's unused"
    with scenarios {
  with_tool(() => {
    write_file("in", "{header}\n" + "a,A,1,2\n".repeat(1001) + "a,A,3,4\n".repeat(1002))
    write_file(
      "decided",
      "{header},decision\n" + "a,A,1,2,right\na,A,3,4,wrong\na,B,1,2,wrong\n".repeat(1000),
    )
    expect run_command("in --decisions decided").stdout
      .contains("\n\nReviewed records: 1,001 right, 1,002 wrong\nUnused decisions: 1,000\n\n")

    write_file("decided", "{header},decision\n")
    expect run_command("in --decisions decided").stdout
      .contains("\n\nReviewed records: 0 right, 0 wrong\nUnused decisions: 0\n\n")
  })
}

test "the decisions report has each row as it was written, with its count of records"
    with scenarios {
  archive = """
    species,collection,latitude,longitude
    "Hyla, sp.",A,-5.25,30
    "Hyla, sp.",A,-5.250,30.0
    "Hyla, sp.",,-5.25,30
    "Hyla, sp.",A,-5.25,180
    ,A,1,2
    "Hyla, sp.",A,x,30

    """

  decided = """
    species,collection,latitude,longitude,decision
    " Hyla, sp. ",A,-5.25000001,30,Right
    "Hyla, sp.",A,-5.25,30,right
    "Hyla, sp.",A,-5.2500001,30,wrong
    "Hyla, sp.",B,-5.25,30,
    "Hyla, sp.",,-5.25,30,wrong
    "hyla, sp.",A,-5.25,30,wrong
    "Hyla, sp.",A,-5.25,-180,wrong
    ,A,1,2,wrong
    "Hyla, sp.",A,x,30,wrong

    """

  expected = """
    line,species,collection,latitude,longitude,decision,records
    2," Hyla, sp. ",A,-5.25000001,30,Right,2
    3,"Hyla, sp.",A,-5.25,30,right,2
    4,"Hyla, sp.",A,-5.2500001,30,wrong,0
    6,"Hyla, sp.",,-5.25,30,wrong,1
    7,"hyla, sp.",A,-5.25,30,wrong,0
    8,"Hyla, sp.",A,-5.25,-180,wrong,0
    9,,A,1,2,wrong,0
    10,"Hyla, sp.",A,x,30,wrong,0

    """

  check_review(archive, decided, "--min-records 10 -r decisions", CommandResult {
    stdout: expected,
  })
}

test "there's no such report without the decisions" with scenarios {
  with_tool(() => {
    outcome = run_command("in -r decisions")
    expect outcome.exit_code == 2 and outcome.stdout == ""
    expect outcome.stderr.contains("--report decisions needs --decisions")
  })
}

test "a quoted heading can have a line break, and lines are still counted" with scenarios {
  archive = """
    species,collection,"elevation
    (m)",latitude,longitude
    F,A,3,1,2
    F,B,"40
    or so",5,6
    F,C,7,8,9

    """

  decided =
    "\"checked\r\nby\",species,collection,latitude,longitude,decision\r\nme,F,B,5,6,wrong\r\n"
  expected = """
    line,id,species,collection,latitude,longitude,status,reason
    3,,F,A,1,2,unassessed,no established population
    4,,F,B,5,6,questioned,reviewed as wrong
    6,,F,C,8,9,unassessed,no established population

    """

  check_review(archive, decided, "--report records", CommandResult { stdout: expected })
}

test "what a quoted heading holds changes nothing but the line numbers" (
  scraps: List<Scrap>,
  size: u8,
  has_mark: Bool,
  is_crlf: Bool,
) with scenarios {
  heading = quoted_heading(scraps)
  (mark, ending) = (if has_mark { "\u{feff}" } else { "" }, if is_crlf { "\r\n" } else { "\n" })
  odd = mark + with_heading(heading, 0, ending)
  usual = with_heading("notes", 2 * heading.count("\n"), ending)
  with_tool_in_pieces(1 + Int(size), () => {
    write_file("odd", odd)
    write_file("usual", usual)
    for report in ["records", "repairs", "decisions"] {
      expected = run_command("usual --decisions usual -r {report}")
      expect expected.exit_code == 0
      expect run_command("odd --decisions odd -r {report}") == expected
      expect run_command("--decisions odd -r {report}", input: odd) == expected
    }
  })
}

test "a broken quote in or after a header of several lines is named by its own line"
    with scenarios {
  (rest, message) = each(
    (",\"c\nd\nfrog,A,1,2,,x,x\n", "line 2: a quoted cell never ends"),
    (",\"c\nd\"e\n", "line 2: a quoted cell has text after its closing quote"),
    ("\nfrog,A,1,2,,x\n\"frog,A,1,2,,x\n", "line 4: a quoted cell never ends"),
    ("\rfrog,A,1,2,,x\r", "line 1: lines have to end in LF or CR LF"),
  )

  with_tool(() => {
    write_file("broken", "{header},decision,\"a\nb\"{rest}")
    expect run_command("broken") == CommandResult { exit_code: 1, stderr: "specimens: {message}\n" }
    expect run_command("in --decisions broken")
      == CommandResult { exit_code: 1, stderr: "specimens: broken: {message}\n" }
  })
}

test "a decision finds its record, however either file writes the number" with scenarios {
  archive = "{header}\n"
    + dealt("F", "ABC", List.filled(30, at(-20.7, 47.7)) + List.filled(30, at(-20.73, 47.7)))
    + """
      F, D, 20.73196525, 47.7
      F,E,+20.73196525,47.7
      F,G,20.73196525,47.7
      F,H, 20.73196525,47.7
      F,I,2.0731965249e1,47.7

      """

  decided = """
    species,collection,latitude,longitude,decision
    F,D,20.73196525,47.7,right
    F,E,20.7319653,47.7,right
    F,G,2073196525e-8,47.7,right
    F,H,20.7319652,47.7,right

    """

  expected = """
    65  records
    63  accepted
     2  questioned, 2 with a proposed repair
     0  unassessed

    Reviewed records: 3 right, 0 wrong
    Unused decisions: 1

    Recurring mistakes: none

    Populations
    species  records  collections  latitude  longitude  spread km  radius km
    F             60            3   -20.715     47.700          2         10

    Proposed repairs
    line  species  collection  typed             proposed           mistake
      65  F        H           20.7319653, 47.7  -20.7319653, 47.7  latitude lost its minus sign
      66  F        I           20.7319652, 47.7  -20.7319652, 47.7  latitude lost its minus sign

    """

  check_review(archive, decided, "", CommandResult { stdout: expected })
}
