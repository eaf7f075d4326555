// The command: reads an archive, audits it, and prints or saves a report.
import cli
import io
import ./audit { Audit, Request }
import ./decision_file { BadLine }
import ./decisions { Decisions }
import ./grid { Kilometers }
import ./headers { BadHeader }
import ./ledger { Report }
import ./originals { Inputs, is_input, looks_like_input }
import ./output { Incomplete }
import ./pieces
import ./reports { Choice }
import ./rows { BadQuote }
import ./survey { MinRecords, Rules }
import ./tally { MinRepeats, Percent, Threshold }

// The originals are never altered: but for saving the report, files are only read.
claim never uses files except [files.read, output.save, output.Output.add]
claim before output.save(path, _) { is_input(path, _, _) returned false }
claim before output.save(path, _) { looks_like_input(path) returned false }

// Finds specimen records with swapped coordinates or missing minus signs, and proposes repairs.
// FILE is CSV or tab-separated, with columns for species, collection, latitude and longitude.
data Options {
  file: cli.FileOrDash?,
  report: Report = :summary,  // what to print
  output: cli.FileOrDash?,  // save the report here instead, if the run succeeds
  decisions: cli.File?,  // a report with a decision column, which says right or wrong
  gap: Kilometers = survey.default_gap_km,  // the longest step between records of one population
  min_records: MinRecords = survey.default_min_records,  // the smallest population
  min_repeats: MinRepeats = 3,  // the fewest records that make a mistake recurring
  min_percent: Percent = 1,  // and the least share of the collection's assessed records
} where report is not :decisions or decisions is not none, "--report decisions needs --decisions"

Options is cli.Cli {
  file as "FILE",
  report as "-r --report",
  output as "-o --output FILE",
  decisions as "--decisions FILE",
  gap as "--gap KM"
}

fn Options.inputs(self) -> Inputs {
  Inputs { archive: @file?.path(), decisions: @decisions?.path() }
}

fn Options.choice(self) -> Choice {
  Choice {
    report: @report,
    threshold: Threshold { min_repeats: @min_repeats, min_percent: @min_percent },
    has_decisions: @decisions is not none,
  }
}

const bad_input = 1
const unreadable = 2
const incomplete = 3

// Returns the input too, if it can be read again.
fn read_input(
  options: Options,
  decided: Frozen<Decisions>,
  piece_bytes: Size,
) -> (Audit, io.File?) {
  rules = Rules { gap_km: options.gap, min_records: options.min_records }
  request = Request { report: options.report, rules, piece_bytes, decisions: decided }
  opened = if options.file?.path() is some(path) { io.open(path) } else { io.open_stdin() }
  file = take opened else return (Audit.of_stream(io.stdin(), request), none)
  (Audit.of_file(file, request), file)
}

fn report_cut_short(cause: io.Error) -> u8 {
  io.report(incomplete, "specimens: the report is incomplete: {cause}")
}

fn report_kept_changing() -> u8 {
  io.report(incomplete, "specimens: the report may be incomplete: the file kept changing")
}

fn print_report(audited: Audit, file: read io.File?, options: Options) -> u8 {
  output.print((edit out) => reports.write(options.choice(), audited, file, edit out)) catch e {
    return report_cut_short(e)
  }

  if audited.kept_changing { report_kept_changing() } else { 0 }
}

fn save_report(audited: Audit, file: read io.File?, options: Options, target: cli.File) -> u8 {
  claim before output.save(_, _) { not audited.kept_changing }
  claim (result == 0) == (output.save returned _)

  not_saved: LogLine = "specimens: the report wasn't saved to {target}"
  if audited.kept_changing { return io.report(report_kept_changing(), not_saved) }
  path = target.path()
  {
    if is_input(path, file, options.inputs()) {
      return io.report(incomplete, "{not_saved}: it's an input")
    }

    if looks_like_input(path) {
      return io.report(incomplete, "{not_saved}: it looks like an archive or a file of decisions")
    }

    output.save(path, (edit out) => reports.write(options.choice(), audited, file, edit out))
    0
  } catch e {
    match e {
      Incomplete(stopped) => io.report(report_cut_short(stopped.cause), not_saved)
      io.Error(reason) => io.report(incomplete, "{not_saved}: {reason}")
    }
  }
}

fn run(options: Options, piece_bytes: Size) -> u8 {
  // A run that fails has saved nothing.
  claim if result != 0 { output.save never returned _ }

  var decided = Frozen.of(Decisions.new())
  if options.decisions is some(named) {
    decided = Frozen.of(decision_file.read(io.open(named.path()), piece_bytes)) catch e {
      return match e {
        BadLine(bad) => io.report(bad_input, "specimens: {named}: line {bad.line}: {bad.fault}")
        io.Error(reason) => io.report(unreadable, "specimens: {reason}")
      }
    }
  }

  (audited, file) = read_input(options, decided, piece_bytes) catch e {
    return match e {
      BadHeader(fault) => io.report(bad_input, "specimens: line 1: {fault}")
      BadQuote(bad) => io.report(bad_input, "specimens: line {bad.line}: {bad.fault.message}")
      io.Error(reason) => io.report(unreadable, "specimens: {reason}")
    }
  }

  if options.output?.file() is some(target) {
    output.until_interrupted(() => save_report(audited, file, options, target))
  } else {
    print_report(audited, file, options)
  }
}

fn main() -> u8 {
  options = cli.read<Options>("specimens") catch e { return cli.report(e) }
  run(options, pieces.default_piece_bytes)
}
