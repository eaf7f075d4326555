// Runs the real main on a simulated machine, whose file `in` has a small archive. The tests of
// options and exit codes are here, and command/ has the rest, in a file for each subject.
import server/scenarios { CommandResult, run_command, start_command }
import ./command/archives { small }

pub fn with_tool(scene: fn()) {
  scenarios.run(main, autostart: false, files: [("in", small)], scene)
}

// A test's file is only cut if the pieces are small.
pub fn with_tool_in_pieces(piece_bytes: Size, scene: fn()) {
  scenarios.run(() => main_in_pieces(piece_bytes), autostart: false, files: [("in", small)], scene)
}

fn main_in_pieces(piece_bytes: Size) -> u8 {
  options = cli.read<Options>("specimens") catch e { return cli.report(e) }
  run(options, piece_bytes)
}

test "a missing file or a bad option exits with 2" with scenarios {
  with_tool(() => {
    expect run_command("x")
      == CommandResult { exit_code: 2, stderr: "specimens: \"x\": no such file or folder\n" }
    for option in ["--gap 0", "--gap 20001", "--min-records 1"] {
      expect run_command("in {option}").exit_code == 2
    }

    for option in ["--gap 1", "--gap 20000"] { expect run_command("in {option}").exit_code == 0 }
  })
}

test "a reader that goes away ends the tool with 141" with scenarios {
  with_tool(() => {
    process = start_command("in")
    process.close_output()
    expect process.wait_for_exit(1m) == 141
  })
}
