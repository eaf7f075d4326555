// Where a report goes: to standard output, or to a file that gets all of it or none.
import file_changes { Writer }
import io
import sockets
import tasks

// It can move from core to core, so a report that's made on all of them can be folded into it.
pub type Output { draft: Writer? = none }

pub fn Output.add(edit self, bytes: [u8]) {
  if edit @draft is some(draft) {
    if not tasks.yield_now() { fail io.Error { path: draft.name, reason: :canceled } }
    draft.add(bytes)
  } else {
    Stdout.write(bytes)
  }
}

// Moves it out, for a fold. The caller puts it back.
pub fn Output.take(edit self) -> Output {
  if edit @draft is some(draft) { Output { draft: draft.take() } } else { Output {} }
}

pub fn print(fill: fn(edit Output) fails io.Error) {
  var out = Output {}
  io.with_stdout(_ => fill(edit out))
}

// The report couldn't be written to its end.
pub data Incomplete { cause: io.Error }

// Writes a hidden draft beside the file, and renames it once it's whole and on the disk. If this
// fails, the file is as it was. A durable save wouldn't do, since it can fail after the rename.
pub fn save(path: Path, fill: fn(edit Output) fails io.Error) {
  file_changes.save_by_writer(path, durable: false, (edit draft) => {
    var out = Output { draft: draft.take() }
    fill(edit out) catch cause { fail Incomplete { cause } }
    draft = take out.draft else panic("it was put back")
    draft.sync()
  })

  tasks.uncanceled(forever, () => io.sync_parent(path)) catch e {
    Log.line("specimens: the report is saved, but a power cut could undo that: {e}")
  }
}

// A signal has to wait for a sync that's under way, which can take long on a slow disk.
const cleanup_time = 1m

// Runs a save, and returns its exit code. A signal cancels it, so that its draft is removed, and
// then ends the program. One that comes too late to stop the save is dropped.
pub fn until_interrupted(saving: fn() -> u8) -> u8 {
  (code, received) = sockets.until_signal([:int, :term, :hup, :quit], cleanup_time, saving)
  if code != 0 and received is some(signal) { Signals.exit_with_signal(signal) }
  code
}
