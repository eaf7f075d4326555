// The reports that are written as CSV.
import io
import parallel
import ./archive { Page }
import ./assess { Verdict }
import ./audit { Audit }
import ./degrees
import ./globe
import ./mistakes { Mistake }
import ./range { Population }
import ./rows
import ./tally { Tally, Threshold }

// Pages are rendered on all cores, this many at a time.
const pages_at_once = 64

// Writes a row for every record, in the archive's order.
pub fn records(audit: Audit, write: fn([u8]) fails io.Error) {
  write("{archive.original_headings},status,reason\n")
  for pages in audit.archive.pages.chunks(pages_at_once) {
    for text in parallel.map(pages, page => record_rows(audit, page)) { write(text) }
  }
}

const verdict_cells: List<Text> =
  Verdict.all.map(verdict => ",{verdict.status.name},{verdict.reason}\n")

fn record_rows(audit: Audit, page: Page) -> List<u8> {
  var out = List<u8>()
  for index in page.first..page.first + page.size() {
    page.quote(index, edit out)
    out.extend(verdict_cells[Int(audit.verdicts[index])])
  }

  out
}

// Writes a row for every proposed repair. A record that has several has a row for each.
pub fn repairs(audit: Audit, write: fn([u8]) fails io.Error) {
  write("{archive.original_headings},mistake,proposed_latitude,proposed_longitude,")
  write("population,km_from_middle\n")
  var out = List<u8>()
  for finding in audit.findings {
    populations = audit.ranges[audit.archive.records[finding.record].species].populations
    for repair in finding.repairs {
      km = globe.km_between(repair.position.direction(), populations[repair.population].middle)
      out.clear()
      audit.archive.page_of(finding.record).quote(finding.record, edit out)
      out.extend(",{repair.mistake.name},{degrees.format(repair.position.latitude)}")
      out.extend(",{degrees.format(repair.position.longitude)}")
      out.extend(",{repair.population + 1},{km.to_fixed(0)}\n")
      write(out)
    }
  }
}

pub fn species(audit: Audit, write: fn([u8]) fails io.Error) {
  write("species,{tally_headings},populations\n")
  for number, counts in tally.by_species(audit) {
    cells = "{tally_cells(counts)},{audit.ranges[number].populations.size}"
    write(named_row(audit.archive.species.all[number], cells))
  }
}

pub fn populations(audit: Audit, write: fn([u8]) fails io.Error) {
  write("species,population,records,collections,latitude,longitude,spread_km,radius_km\n")
  for number, name in audit.archive.species.all {
    for index, population in audit.ranges[number].populations {
      write(named_row(name, "{index + 1},{population_cells(population).join(",")}"))
    }
  }
}

// The summary shows the same cells.
pub fn population_cells(population: Population) -> List<Text> {
  [
    "{population.records}",
    "{population.collections}",
    population.middle.latitude().to_fixed(3),
    population.middle.longitude().to_fixed(3),
    population.sum.spread_km().to_fixed(0),
    globe.km_of_separation(F64(population.extent)).to_fixed(0),
  ]
}

pub fn collections(audit: Audit, threshold: Threshold, write: fn([u8]) fails io.Error) {
  write("collection,{tally_headings},{mistake_names(Mistake.all, ",")},recurring\n")
  for number, collection in tally.by_collection(audit) {
    counts = collection.mistakes.map(count => "{count}").join(",")
    recurring = mistake_names(collection.recurring(threshold), " ")
    cells = "{tally_cells(collection.tally)},{counts},{recurring}"
    write(named_row(audit.archive.collections.all[number], cells))
  }
}

fn mistake_names(listed: [Mistake], separator: Str) -> Text {
  listed.map(mistake => mistake.name).join(separator)
}

const tally_headings = "records,accepted,questioned,unassessed"

fn tally_cells(counts: Tally) -> Text {
  "{counts.records()},{counts.accepted},{counts.questioned},{counts.unassessed}"
}

fn named_row(name: [u8], cells: Str) -> List<u8> {
  var out = List<u8>()
  rows.write_cell(name, edit out)
  out.extend(",{cells}\n")
  out
}
