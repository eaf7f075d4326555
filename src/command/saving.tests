// A report is saved whole or not at all.
import random
import unix
import server/scenarios { CommandResult, read_file, run_command, start_command, write_file }
import ../helpers { header }
import ../ledger { Report }
import ../made_up
import ../main { with_tool, with_tool_in_pieces }
import ./archives { Rewrite, careless, frog_decisions, rewritten, small }
import ./machine { at_each_file_operation, finish, names_on_disk, rewrite_before }

const frogs = """
  species,collection,latitude,longitude
  Mantella baroni,Harbor,-20.1,47.5
  Mantella baroni,Harbor,-20.6,47.9
  Mantella baroni,Field,-19.7,47.2
  Mantella baroni,Field,-20.30,48.1
  Mantella baroni,"Old College, Leeds",20.20,47.6
  Mantella baroni,Field,,
  Rhinella marina,Harbor,5.4,-57.3

  """

test "a saved report outlasts a run that fails, and is replaced by one that succeeds"
    with scenarios {
  with_tool(() => {
    write_file("in.csv", frogs)
    write_file("decided.csv", frog_decisions)
    write_file("broken.csv", "{frogs}\"Rhinella marina,Harbor,5.5,-57.1\n")
    expect run_command("in.csv --min-records 3 --report records --output saved.csv")
      == CommandResult {}
    expect run_command("saved.csv --min-records 3 --report records") == CommandResult {
      stdout: """
        line,id,species,collection,latitude,longitude,status,reason
        2,,Mantella baroni,Harbor,-20.1,47.5,accepted,
        3,,Mantella baroni,Harbor,-20.6,47.9,accepted,
        4,,Mantella baroni,Field,-19.7,47.2,accepted,
        5,,Mantella baroni,Field,-20.30,48.1,accepted,
        6,,Mantella baroni,"Old College, Leeds",20.20,47.6,questioned,outside every population
        7,,Mantella baroni,Field,,,unassessed,missing coordinate
        8,,Rhinella marina,Harbor,5.4,-57.3,unassessed,no established population

        """,
    }

    expect run_command("broken.csv --min-records 3 --report records --output saved.csv")
      == CommandResult { exit_code: 1, stderr: "specimens: line 9: a quoted cell never ends\n" }
    expect run_command("saved.csv --min-records 3 --report species") == CommandResult {
      stdout: """
        species,records,accepted,questioned,unassessed,populations
        Mantella baroni,6,4,1,1,1
        Rhinella marina,1,0,0,1,0

        """,
    }

    command = "--min-records 3 --decisions decided.csv --report repairs -o saved.csv"
    expect run_command(command, input: frogs) == CommandResult {}
    expect run_command("saved.csv --report records") == CommandResult {
      stdout: """
        line,id,species,collection,latitude,longitude,status,reason
        2,,Mantella baroni,"Old College, Leeds",20.20,47.6,unassessed,no established population

        """,
    }
  })
}

test "every report is saved just as it's printed" (seed: u32, size: u16, is_named: Bool)
    with scenarios {
  var rng = random.new(seed)
  input = made_up.archive(edit rng, 40)
  decided = "{header},decision\n{made_up.decisions(edit rng, input)}"
  with_tool_in_pieces(100 + Int(size) % 3000, () => {
    write_file("in", input)
    write_file("decided", decided)
    for report in Report.all {
      command = "{if is_named { "in" } else { "-" }} -r {report.name} --decisions decided"
      printed = run_command(command, input: input)
      expect run_command("{command} -o out", input: input) == CommandResult {}
      expect printed.exit_code == 0 and read_file("out") == printed.stdout
    }
  })
}

test "an output of - prints the report" with scenarios {
  with_tool(() => {
    write_file("in.csv", frogs)
    names = names_on_disk()
    expect run_command("in.csv --min-records 3 --report repairs --output -") == CommandResult {
      stdout: """
        line,id,species,collection,latitude,longitude,mistake,proposed_latitude,proposed_longitude,population,km_from_middle
        6,,Mantella baroni,"Old College, Leeds",20.20,47.6,latitude_minus,-20.2,47.6,1,8

        """,
    }

    expect names_on_disk() == names
  })
}

test "a missing folder is named, and isn't created" with scenarios {
  with_tool(() => {
    write_file("in.csv", frogs)
    names = names_on_disk()
    expect run_command("in.csv --min-records 3 --output missing/summary.txt") == CommandResult {
      exit_code: 3,
      stderr: "specimens: the report wasn't saved to missing/summary.txt: "
        + "\"missing/summary.txt\": no such file or folder\n",
    }

    expect names_on_disk() == names
  })
}

test "a run that fails says the same with --output, and touches nothing" with scenarios {
  command = each("x", "in --gap 0", "in --decisions x", "in --decisions in", "headless", "broken")
  target = each("out", "new", "missing/out", "broken")
  with_tool(() => {
    write_file("headless", "a,b\n")
    write_file("broken", "{small}\"")
    write_file("out", "old")
    (expected, names) = (run_command(command), names_on_disk())
    expect expected.exit_code != 0 and run_command("{command} -o {target}") == expected
    expect read_file("out") == "old" and names_on_disk() == names
  })
}

test "the report of a file that's still being written isn't saved" with scenarios {
  with_tool(() => {
    write_file("out", "old")
    names = names_on_disk()
    process = start_command("in -r species -o out")
    var rows = 0
    while rewrite_before(1, small + "h,frog,Kew,-19,47\n".repeat(rows + 1)) { rows += 1 }
    expect finish(process) == CommandResult {
      exit_code: 3,
      stderr: "specimens: the report may be incomplete: the file kept changing\n"
        + "specimens: the report wasn't saved to out\n",
    }

    expect read_file("out") == "old" and names_on_disk() == names
  })
}

test "a records report that's cut short by a rewrite isn't saved" with scenarios {
  after = rewritten(each(Rewrite.all))
  with_tool_in_pieces(400, () => {
    whole = [careless(), after].map(text => run_command("-r records", input: text).stdout)
    write_file("out", "old")
    names = names_on_disk()
    var refusals = 0
    at_each_file_operation(
      "in -r records -o out",
      first_read: "in",
      prepare: () => {
        write_file("in", careless())
        write_file("out", "old")
      },
      interrupt: _ => write_file("in", after),
      check: outcome => {
        expect names_on_disk() == names
        if outcome == CommandResult {} {
          expect whole.any(text => read_file("out") == text)
        } else {
          expect outcome.exit_code == 3 and outcome.stdout == "" and read_file("out") == "old"
          expect outcome.stderr.starts_with("specimens: the report is incomplete: \"in\"")
          expect outcome.stderr.ends_with("\nspecimens: the report wasn't saved to out\n")
          refusals += 1
        }
      },
    )

    expect refusals >= 3
  })
}

test "a disk that fills up leaves the file as it was" with scenarios {
  (report, room, before) = (each(Report.all), each(0, 20), each<Text?>("old", none))
  with_tool(() => {
    write_file("decided", frog_decisions)
    if before is some(text) { write_file("out", text) }
    names = names_on_disk()
    scenarios.main_host().edit_disk(fake => { fake.free_bytes = room })
    outcome = run_command("in --decisions decided -r {report.name} -o out")
    expect outcome.exit_code == 3 and outcome.stdout == ""
    expect outcome.stderr.contains("the report wasn't saved to out")
    expect read_file("out") == before and names_on_disk() == names
  })
}

test "whichever change to the disk fails, the exit code says whether the report was saved"
    with scenarios {
  with_tool_in_pieces(60, () => {
    expected = run_command("in -r records").stdout
    var outcomes = List<CommandResult>()
    for change in 0..12 {
      write_file("out", "old")
      names = names_on_disk()
      scenarios.main_host().edit_disk(fake => { fake.failing_changes = [change] })
      outcome = run_command("in -r records -o out")
      scenarios.main_host().edit_disk(fake => fake.failing_changes.clear())
      expect read_file("out") == if outcome.exit_code == 0 { expected } else { "old" }
      expect names_on_disk() == names
      outcomes.push(outcome)
    }

    // The library carries on if it can't copy the permissions, so not every fault is a refusal.
    refusals = outcomes.filter(outcome => outcome.exit_code != 0)
    expect refusals.size >= 4 and outcomes.last() == CommandResult {}
    for outcome in refusals {
      expect outcome.exit_code == 3 and outcome.stderr.contains("wasn't saved to out")
    }

    // When the folder is synced, the report is already in place.
    warning = "is saved, but a power cut could undo that"
    expect outcomes.count(outcome => outcome.exit_code == 0 and outcome.stderr.contains(warning))
      == 1
  })
}

// Disk errors are left to the test above. With them, this would want a run to fail if the folder
// can't be synced, though the file is then no longer as it was.
test "a kill or a power cut leaves the old report or the new one" with scenarios {
  has_old = each(false, true)
  with_tool_in_pieces(120, () => {
    if has_old { write_file("out", "old") }
    scenarios.check_all_or_nothing("in -r records -o out", except: [:error])
  })
}

test "two runs that save to one file never mix their reports" with scenarios {
  with_tool(() => scenarios.check_concurrent("in -r records -o out", "in -r species -o out"))
}

test "a signal at any point leaves the old report, or else the run succeeds" with scenarios {
  signal = each<unix.SignalKind>(:int, :term, :hup, :quit)
  command = each("in -r records", "in")
  with_tool_in_pieces(120, () => {
    expected = run_command(command).stdout
    write_file("out", "old")
    names = names_on_disk()
    var canceled = 0
    at_each_file_operation(
      "{command} -o out",
      first_read: "in",
      prepare: () => write_file("out", "old"),
      interrupt: process => process.signal(signal),
      check: outcome => {
        expect names_on_disk() == names
        if outcome.exit_code == 0 {
          expect outcome == CommandResult {} and read_file("out") == expected
        } else {
          expect outcome.exit_code == signal.exit_code() and read_file("out") == "old"
          if outcome.stderr.contains("wasn't saved to out") { canceled += 1 }
        }
      },
    )

    expect canceled >= 3
  })
}
