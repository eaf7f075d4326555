// Which files a save may replace.
import random
import server/scenarios { CommandResult, read_file, run_command, write_file }
import ../helpers { at, dealt, header }
import ../ledger { Report }
import ../made_up
import ../main { with_tool }
import ./archives { Scrap, frog_decisions, quoted_heading, small, with_heading }
import ./machine { names_on_disk }

fn refusal_to_replace(target: Str) -> CommandResult {
  CommandResult {
    exit_code: 3,
    stderr: "specimens: the report wasn't saved to {target}: "
      + "it looks like an archive or a file of decisions\n",
  }
}

// Saves a summary over a file that the run doesn't read.
fn check_saving_over(text: [u8], is_kept: Bool) {
  write_file("out", text)
  names = names_on_disk()
  outcome = run_command("in -o out")
  if is_kept {
    expect outcome == refusal_to_replace("out") and scenarios.read_file_bytes("out") == text
  } else {
    expect outcome == CommandResult {} and read_file("out") == run_command("in").stdout
  }

  expect names_on_disk() == names
}

test "neither the archive nor the file of decisions is replaced" with scenarios {
  target = each("in", "./in", "decided", "./decided")
  with_tool(() => {
    write_file("decided", frog_decisions)
    expect run_command("in --decisions decided -r records -o {target}") == CommandResult {
      exit_code: 3,
      stderr: "specimens: the report wasn't saved to {target}: it's an input\n",
    }

    expect read_file("in") == small and read_file("decided") == frog_decisions
  })
}

test "a piped archive and decisions that the run doesn't read aren't replaced" with scenarios {
  archive = "{header}\n"
    + dealt("Rana", "ABC", List.filled(12, at(-20.0, 47.0)))
    + "Rana,D,20,47\nRana,D,47,-20\n"
  decided = """
    line,id,species,collection,latitude,longitude,mistake,proposed_latitude,proposed_longitude,population,km_from_middle,decision
    14,,Rana,D,20,47,latitude_minus,-20,47,1,0,right
    15,,Rana,D,47,-20,swapped,-20,47,1,0,wrong

    """

  with_tool(() => {
    write_file("in.csv", archive)
    write_file("decided.csv", decided)
    expect run_command("-o in.csv", input: archive) == refusal_to_replace("in.csv")
    expect run_command("in.csv --report repairs --output decided.csv")
      == refusal_to_replace("decided.csv")
    expect read_file("in.csv") == archive and read_file("decided.csv") == decided
    expect run_command("in.csv --decisions decided.csv").stdout == """
      14  records
      13  accepted
       1  questioned, 1 with a proposed repair
       0  unassessed

      Reviewed records: 1 right, 1 wrong
      Unused decisions: 0

      Recurring mistakes: none

      Populations
      species  records  collections  latitude  longitude  spread km  radius km
      Rana          12            3   -20.000     47.000          0         10

      Proposed repairs
      line  species  collection  typed    proposed  mistake
        15  Rana     D           47, -20  -20, 47   coordinates swapped

      """
  })
}

test "a file is kept if the program can read it as an archive, and is otherwise replaced" (
  seed: u32,
  scraps: List<Scrap>,
  damage: (u8, u8)?,
) with scenarios {
  set_time_limit(120s)
  var rng = random.new(seed)
  heading = quoted_heading(scraps)
  archive = made_up.pick(edit rng, [made_up.archive(edit rng, 3), with_heading(heading, 0, "\n")])
  var text = concat([made_up.pick(edit rng, ["", "\u{feff}"].list()), archive])
  if damage is some((index, byte)) { text[index % min(text.size, 30)] = byte }
  with_tool(() => check_saving_over(text, is_kept: run_command("", input: text).exit_code == 0))
}

test "any report is replaced, even after a spreadsheet has saved it" with scenarios {
  report = each(Report.all)
  with_tool(() => {
    write_file("decided", frog_decisions)
    printed = run_command("in --decisions decided -r {report.name}").stdout
    quoted = "\"{printed.lines()[0].replace(",", "\",\"")}\""
    for text in [printed, "\u{feff}{quoted}\r\n", printed.replace(",", "\t")] {
      check_saving_over(text, is_kept: false)
    }
  })
}

test "a report of records is kept once its headings have been edited" with scenarios {
  report = each("records", "repairs", "decisions")
  with_tool(() => {
    write_file("decided", frog_decisions)
    own = copy run_command("in --decisions decided -r {report}").stdout.lines()[0]
    edits: List<Text> = [
      "{own},decision",
      "decision,{own}",
      "{own},\"checked\nby\"",
      "{own},",
      own.trim_prefix("line,"),
      own.replace("line,", "\"line,id\",").replace(",id,", ","),
      own.replace("latitude,longitude", "longitude,latitude"),
      own.upper_ascii(),
    ]

    for edited in edits { check_saving_over("{edited}\n", is_kept: true) }
  })
}

test "a report with one heading in another case is kept, and still reads as an archive"
    with scenarios {
  mine =
    "Line,id,species,collection,latitude,longitude,status,reason\n2,x9,Bufo,Kew,5,6,accepted,\n"
  with_tool(() => {
    write_file("mine.csv", mine)
    expect run_command("in -r records -o mine.csv") == refusal_to_replace("mine.csv")
    expect run_command("mine.csv -r records").stdout == """
      line,id,species,collection,latitude,longitude,status,reason
      2,x9,Bufo,Kew,5,6,unassessed,no established population

      """
  })
}

test "only its header says whether a file is kept" with scenarios {
  with_tool(() => {
    check_saving_over(each(header, "{header}\n\"never ends"), is_kept: true)
    for text in ["", "\n{small}", "species,collection,lat\n", "{header},\"never ends\n"].list() {
      check_saving_over(text, is_kept: false)
    }
  })
}
