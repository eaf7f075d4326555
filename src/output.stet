// Where a report goes.
import io

// It can move from core to core, so a report that's made on all of them can be folded into it.
pub type Output {}

pub fn Output.add(edit self, bytes: [u8]) { Stdout.write(bytes) }

// Moves it out, for a fold. The caller puts it back.
pub fn Output.take(edit self) -> Output { replace(edit self, Output {}) }

pub fn print(fill: fn(edit Output) fails io.Error) {
  var out = Output {}
  io.with_stdout(_ => fill(edit out))
}
