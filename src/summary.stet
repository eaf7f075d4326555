// The report for a person: the totals, and the top of each of the other reports.
import unicode { Align }
import ./audit { Audit }
import ./degrees
import ./globe { Position }
import ./mistakes { Mistake }
import ./tables
import ./tally { Threshold }

const rows_shown = 20

pub fn summary(audit: Audit, threshold: Threshold) -> Text {
  totals(audit) + recurring_mistakes(audit, threshold) + populations(audit) + repairs(audit)
}

fn totals(audit: Audit) -> Text {
  total = tally.total(audit)
  repairable = audit.findings.count(finding => not finding.repairs.is_empty())
  rows: List<List<Text>> = [
    [total.records().with_commas(), "records"],
    [total.accepted.with_commas(), "accepted"],
    [
      total.questioned.with_commas(),
      "questioned, {repairable.with_commas()} with a proposed repair",
    ],
    [total.unassessed.with_commas(), "unassessed"],
  ]

  unicode.format_table(rows, [:right])
}

data Recurrence { collection: Size, mistake: Mistake, count: Int, out_of: Int }

fn recurring_mistakes(audit: Audit, threshold: Threshold) -> Text {
  var found = List<Recurrence>()
  for number, collection in tally.by_collection(audit) {
    for mistake in collection.recurring(threshold) {
      count = collection.mistakes[Int(mistake)]
      found.push(Recurrence {
        collection: number,
        mistake,
        count,
        out_of: collection.tally.assessed(),
      })
    }
  }

  found.sort_by(recurrence => -recurrence.count)
  rows = found.first_items(rows_shown).map(
    recurrence => [
      shown(audit.archive.collections.all[recurrence.collection]),
      copy recurrence.mistake.description,
      recurrence.count.with_commas(),
      "{(100.0 * F64(recurrence.count) / F64(recurrence.out_of)).to_fixed(1)}%",
    ].list()
  )

  section(
    Section {
      title: "Recurring mistakes",
      report: "collections",
      headings: ["collection", "mistake", "records", "share"],
      alignments: [:left, :left, :right, :right],
    },
    rows,
    found.size,
  )
}

fn populations(audit: Audit) -> Text {
  var rows = List<List<Text>>()
  for number, range in audit.ranges {
    for population in range.populations.first_items(rows_shown - rows.size) {
      rows.push([shown(audit.archive.species.all[number])] + tables.population_cells(population))
    }
  }

  section(
    Section {
      title: "Populations",
      report: "populations",
      headings: [
        "species", "records", "collections", "latitude", "longitude", "spread km", "radius km",
      ],
      alignments: [:left, :right, :right, :right, :right, :right, :right],
    },
    rows,
    audit.ranges.sum(range => range.populations.size),
  )
}

fn repairs(audit: Audit) -> Text {
  var rows = List<List<Text>>()
  for finding in audit.findings {
    record = audit.archive.records[finding.record]
    for repair in finding.repairs.first_items(rows_shown - rows.size) {
      rows.push([
        "{audit.archive.page_of(finding.record).line(finding.record)}",
        shown(audit.archive.species.all[record.species]),
        shown(audit.archive.collections.all[record.collection]),
        coordinates(record.position),
        coordinates(repair.position),
        repair.mistake.description,
      ])
    }
  }

  section(
    Section {
      title: "Proposed repairs",
      report: "repairs",
      headings: ["line", "species", "collection", "typed", "proposed", "mistake"],
      alignments: [:right],
    },
    rows,
    audit.findings.sum(finding => finding.repairs.size),
  )
}

// `report` is the one that has all of the section's rows.
data Section { title: Str, report: Str, headings: List<Text>, alignments: List<Align> }

fn section(layout: Section, rows: List<List<Text>>, total_rows: Int) -> Text {
  if total_rows == 0 { return "\n{layout.title}: none\n" }
  var text = "\n{layout.title}\n{unicode.format_table([layout.headings] + rows, layout.alignments)}"
  if total_rows > rows.size {
    text.add("and {(total_rows - rows.size).with_commas()} more, in --report {layout.report}\n")
  }

  text
}

// `format_table` goes on to replace any control characters.
fn shown(name: [u8]) -> Text {
  if name.is_empty() { "(blank)" } else { name.utf8_lossy() }
}

fn coordinates(position: Position) -> Text {
  "{degrees.format(position.latitude)}, {degrees.format(position.longitude)}"
}
