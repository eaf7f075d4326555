// Helpers that act on the simulated machine, for tests of several subjects.
import sim
import server/scenarios { CommandResult, read_file, run_command, start_command, write_file }
import ../main { with_tool }

pub fn check_review(archive: Str, decided: Str, options: Str, expected: CommandResult) {
  with_tool(() => {
    write_file("in.csv", archive)
    write_file("decided.csv", decided)
    expect run_command("in.csv --decisions decided.csv {options}") == expected
    expect read_file("in.csv") == archive and read_file("decided.csv") == decided
  })
}

// Every file and folder on the machine, with hidden ones.
pub fn names_on_disk() -> List<Text> {
  scenarios.main_host().edit_disk(fake => (fake.files.keys() + fake.folders.keys()).sorted())
}

// Runs a command again and again, and interrupts it before each of its file operations in turn.
// `prepare` comes before each run, and `check` after each one that was interrupted. A run is held
// at `first_read`, the first file that it reads, until its operations are being counted.
pub fn at_each_file_operation(
  command: Str,
  first_read: Str,
  prepare: fn(),
  interrupt: concurrent fn(scenarios.HostProcess),
  check: fn(CommandResult),
) {
  var operation = 1
  loop {
    prepare()
    stall(first_read)
    process = start_command(command)
    (outcome, interrupted) =
      sim.pause_at_file_operation(operation, 1m, () => finish(process), _ => interrupt(process))
    if interrupted is none { return }
    check(outcome)
    operation += 1
  }
}

// Lets a command run up to its nth file operation from now, and rewrites its input there. It's then
// held until the next call, or `finish`. Returns false if it ended first.
pub fn rewrite_before(operation: Int, text: Str) -> Bool {
  (_, written) = sim.pause_at_file_operation(
    operation,
    1m,
    () => {
      stall(none)
      sim.sleep(1s)
    },
    _ => {
      write_file("in", text)
      stall("in")
    },
  )

  written is not none
}

fn stall(path: Text?) {
  _ = scenarios.main_host().edit_disk(fake => fake.stall(path))
}

pub fn finish(process: scenarios.HostProcess) -> CommandResult {
  stall(none)
  exit_code = process.wait_for_exit(1m) else panic("it never ended")
  CommandResult { exit_code, stdout: process.stdout(), stderr: process.stderr() }
}
