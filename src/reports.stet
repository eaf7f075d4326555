// Writes whichever report was asked for.
import io
import ./audit { Audit }
import ./headers { Header }
import ./ledger { Report }
import ./listing
import ./output { Output }
import ./summary { summary }
import ./tables
import ./tally { Threshold }

pub data Choice { report: Report, threshold: Threshold, has_decisions: Bool }

// `file` has the archive, unless it was a stream.
pub fn write(choice: Choice, audited: Audit, file: read io.File?, edit out: Output) {
  match choice.report {
    :summary => out.add(summary(audited, choice.threshold, choice.has_decisions))
    :records => listing.write(audited, file, edit out)
    :repairs => tables.repairs(audited, edit out)
    :species => tables.species(audited, edit out)
    :populations => tables.populations(audited, edit out)
    :collections => tables.collections(audited, choice.threshold, edit out)
    :decisions => tables.decisions(audited, edit out)
  }
}

// Whether these are just the headings of a report that could be read as an archive, in their own
// order and case.
pub fn is_own_header(header: Header) -> Bool {
  [listing.headings, tables.repair_headings, tables.decision_headings].any(
    own => Header.of(own).headings == header.headings
  )
}
