// The rule for what a save may replace: anything but an archive or a file of decisions.
import io
import ./headers { BadHeader, Header }
import ./reports
import ./rows { BadQuote }

// The files that a run reads. An archive with no path is on standard input.
pub data Inputs { archive: Path?, decisions: Path? }

// Whether the path leads to the archive or the file of decisions, under any name. There's no `file`
// for standard input that was partly read already, even if it's redirected from one.
pub fn is_input(path: Path, file: read io.File?, inputs: Inputs) -> Bool {
  found = io.stat(path) else return false
  (file is some(opened) and opened.stat().is_same_file(found))
    or io.is_same_file(inputs.archive else "/dev/stdin", path)
    or (inputs.decisions is some(decided) and io.is_same_file(decided, path))
}

// Whether the path leads to a file whose header would do for an archive, as a file of decisions'
// does too, and isn't a report's own. It may be behind a pipe, or be meant for another run.
pub fn looks_like_input(path: Path) -> Bool {
  if io.stat(path)?.kind != :file { return false }
  var reader = io.reader(path)
  {
    header = Header.read(edit reader)
    header.would_do_for_archive() and not reports.is_own_header(header)
  } catch e {
    match e {
      BadHeader(_) | BadQuote(_) => false
      io.Error(reason) => fail reason
    }
  }
}
