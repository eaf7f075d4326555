// An archive or a file of decisions that changes while it's read.
import server/scenarios { CommandResult, run_command, start_command, write_file }
import ../helpers { header }
import ../main { with_tool, with_tool_in_pieces }
import ../pieces
import ./archives { Rewrite, careless, rewritten, small }
import ./machine { at_each_file_operation, finish, rewrite_before }

// Rewrites the first file that the command reads, before each file operation in turn.
fn outcomes_of_rewrites(
  command: Str,
  before: Str,
  after: Str,
  file: Str = "in",
) -> List<CommandResult> {
  var outcomes = List<CommandResult>()
  at_each_file_operation(
    command,
    first_read: file,
    prepare: () => write_file(file, before),
    interrupt: _ => write_file(file, after),
    check: outcome => outcomes.push(outcome),
  )

  outcomes
}

// Returns none if the command ends before the second change.
fn outcome_of_two_rewrites(command: Str, first: Int, second: Int, last: Str) -> CommandResult? {
  write_file("in", careless())
  process = start_command("in {command}")
  is_rewritten =
    rewrite_before(first, careless().replace("frog", "newt")) and rewrite_before(second, last)
  outcome = finish(process)
  if is_rewritten { outcome } else { none }
}

test "a file that changes at any point in the audit is read again" with scenarios {
  command = each("-r species", "-r repairs")
  after = rewritten(each(Rewrite.all))
  before = each(careless(), "{careless()}frog,Kew,-19,47\n", "{careless()}\"half a ro", "")
  piece_bytes = each(400, pieces.default_piece_bytes)
  with_tool_in_pieces(piece_bytes, () => {
    expected = run_command(command, input: after)
    outcomes = outcomes_of_rewrites("in {command}", before, after)
    expect expected.exit_code == 0 and outcomes.size >= 4
    for outcome in outcomes { expect outcome == expected }
  })
}

test "the records report is all of one version of a file, or else is cut short" with scenarios {
  after = rewritten(each(Rewrite.all))
  with_tool_in_pieces(400, () => {
    (was, now) =
      (run_command("-r records", input: careless()), run_command("-r records", input: after))
    outcomes = outcomes_of_rewrites("in -r records", careless(), after)
    audited = outcomes.count(outcome => outcome == now)
    expect 0 < audited < outcomes.size
    for outcome in outcomes[audited..] {
      expect outcome.exit_code == 3 and was.stdout.starts_with(outcome.stdout)
    }
  })
}

test "a file that's still being written doesn't pass for whole" with scenarios {
  with_tool(() => {
    process = start_command("in -r species")
    var rows = 0
    while rewrite_before(1, small + "h,frog,Kew,-19,47\n".repeat(rows + 1)) { rows += 1 }
    outcome = finish(process)
    expect rows >= 4 and outcome.stdout.starts_with("species,")
    expect outcome.exit_code == 3
  })
}

test "after any two changes, a report is of the file as it now is, or says that it may not be"
    with scenarios {
  rewrite = each(Rewrite.all)
  piece_bytes = each(1000, pieces.default_piece_bytes)
  with_tool_in_pieces(piece_bytes, () => {
    expected = run_command("-r species", input: rewritten(rewrite))
    var first = 1, second = 1, outcomes = List<CommandResult>()
    loop {
      if outcome_of_two_rewrites("-r species", first, second, rewritten(rewrite)) is some(outcome) {
        outcomes.push(outcome)
        second += 1
      } else {
        if second == 1 { break }
        (first, second) = (first + 1, 1)
      }
    }

    expect outcomes.has(expected)
    for outcome in outcomes.filter(outcome => outcome != expected) {
      // A read that finds the file cut short fails, and then there's no report at all.
      if rewrite is :shorter and outcome.stdout == "" {
        expect outcome.exit_code == 2
      } else {
        expect outcome.exit_code == 3 and outcome.stdout.starts_with("species,")
        expect outcome.stderr == "specimens: the report may be incomplete: the file kept changing\n"
      }
    }
  })
}

test "decisions that change as they're read are read again, and never mixed" with scenarios {
  command = "in --decisions decided -r decisions"
  after = "{header},decision\n{"frog,Kew,19,47.6,wrong\n".repeat(5)}"
  before = each(after.replace("wrong", "right"), after.trim_suffix("ng\n"), "{after}a,A,1,2,right")
  with_tool_in_pieces(60, () => {
    write_file("decided", before)
    was = run_command(command)
    write_file("decided", after)
    now = run_command(command)
    outcomes = outcomes_of_rewrites(command, before, after, file: "decided")
    noticed = outcomes.count(outcome => outcome == now)
    expect noticed >= 4 and outcomes[noticed..].all(outcome => outcome == was)
  })
}

test "decisions that keep changing get no report" with scenarios {
  with_tool(() => {
    write_file("archive", small)
    process = start_command("archive --decisions in")
    var decided = "{header},decision\n"
    while rewrite_before(1, decided) { decided.add("frog,Kew,19,47.6,wrong\n") }
    outcome = finish(process)
    expect outcome.exit_code == 2 and outcome.stdout == ""
  })
}
