// The reports that are written as CSV.
import io
import parallel
import ./archive { Page }
import ./audit { Audit, Verdict }

// Pages are rendered on all cores, this many at a time.
const pages_at_once = 64

// Writes a row for every record, in the archive's order.
pub fn records(audit: Audit, write: fn([u8]) fails io.Error) {
  write("{archive.original_headings},status,reason\n")
  for pages in audit.archive.pages.chunks(pages_at_once) {
    for text in parallel.map(pages, page => record_rows(audit, page)) { write(text) }
  }
}

const verdict_cells: List<Text> =
  Verdict.all.map(verdict => ",{verdict.status.name},{verdict.reason}\n")

fn record_rows(audit: Audit, page: Page) -> List<u8> {
  var out = List<u8>()
  for index in page.first..page.first + page.size() {
    page.quote(index, edit out)
    out.extend(verdict_cells[Int(audit.verdicts[index])])
  }

  out
}
