// The command: reads an archive, audits it and prints a report. It never writes a file.
import cli
import io
import ./audit { Audit, Request }
import ./decisions { Decisions }
import ./grid { Kilometers }
import ./labels { BadLine }
import ./layout { BadHeader }
import ./ledger { Report }
import ./listing
import ./output { Output }
import ./pieces
import ./rows { BadQuote }
import ./summary { summary }
import ./survey { MinRecords, Rules }
import ./tables
import ./tally { MinRepeats, Percent, Threshold }

// The originals are never altered: opening an input to read it is all that's done to any file.
claim never uses files except [files.read]

// Finds specimen records with swapped coordinates or missing minus signs, and proposes repairs.
// FILE is CSV or tab-separated, with columns for species, collection, latitude and longitude.
data Options {
  file: cli.FileOrDash?,
  report: Report = :summary,  // what to print
  decisions: cli.File?,  // a report with a decision column, which says right or wrong
  gap: Kilometers = survey.default_gap_km,  // the longest step between records of one population
  min_records: MinRecords = survey.default_min_records,  // the smallest population
  min_repeats: MinRepeats = 3,  // the fewest records that make a mistake recurring
  min_percent: Percent = 1,  // and the least share of the collection's assessed records
} where report is not :decisions or decisions is not none, "--report decisions needs --decisions"

Options is cli.Cli {
  file as "FILE", report as "-r --report", decisions as "--decisions FILE", gap as "--gap KM"
}

fn write_report(audited: Audit, file: read io.File?, options: Options, edit out: Output) {
  threshold = Threshold { min_repeats: options.min_repeats, min_percent: options.min_percent }
  match options.report {
    :summary => out.add(summary(audited, threshold, options.decisions is not none))
    :records => listing.write(audited, file, edit out)
    :repairs => tables.repairs(audited, edit out)
    :species => tables.species(audited, edit out)
    :populations => tables.populations(audited, edit out)
    :collections => tables.collections(audited, threshold, edit out)
    :decisions => tables.decisions(audited, edit out)
  }
}

const bad_input = 1
const unreadable = 2
const incomplete = 3

// Returns the input too, if it can be read again.
fn read_input(
  options: Options,
  decided: Frozen<Decisions>,
  piece_bytes: Size,
) -> (Audit, io.File?) {
  rules = Rules { gap_km: options.gap, min_records: options.min_records }
  request = Request { report: options.report, rules, piece_bytes, decisions: decided }
  opened = if options.file?.path() is some(path) { io.open(path) } else { io.open_stdin() }
  file = take opened else return (Audit.of_stream(io.stdin(), request), none)
  (Audit.of_file(file, request), file)
}

fn run(options: Options, piece_bytes: Size) -> u8 {
  var decided = Frozen.of(Decisions.new())
  if options.decisions is some(named) {
    decided = Frozen.of(labels.read(io.open(named.path()), piece_bytes)) catch e {
      return match e {
        BadLine(bad) => io.report(bad_input, "specimens: {named}: line {bad.line}: {bad.fault}")
        io.Error(reason) => io.report(unreadable, "specimens: {reason}")
      }
    }
  }

  (audited, file) = read_input(options, decided, piece_bytes) catch e {
    return match e {
      BadHeader(fault) => io.report(bad_input, "specimens: line 1: {fault}")
      BadQuote(bad) => io.report(bad_input, "specimens: line {bad.line}: {bad.fault.message}")
      io.Error(reason) => io.report(unreadable, "specimens: {reason}")
    }
  }

  output.print((edit out) => write_report(audited, file, options, edit out)) catch e {
    return io.report(incomplete, "specimens: the report is incomplete: {e}")
  }

  if audited.kept_changing {
    return io.report(incomplete, "specimens: the report may be incomplete: the file kept changing")
  }

  0
}

fn main() -> u8 {
  options = cli.read<Options>("specimens") catch e { return cli.report(e) }
  run(options, pieces.default_piece_bytes)
}
