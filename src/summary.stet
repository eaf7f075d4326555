// The report for a person: the totals, and the top of each of the other reports.
import unicode { Align }
import ./audit { Audit }
import ./degrees
import ./globe { Position }
import ./ledger { rows_shown }
import ./mistakes { Mistake }
import ./tables
import ./tally { Collection, Threshold }

pub fn summary(audit: Audit, threshold: Threshold, has_decisions: Bool) -> Text {
  totals(audit)
    + (if has_decisions { reviews(audit) } else { "" })
    + recurring_mistakes(audit, threshold)
    + populations(audit)
    + repairs(audit)
}

fn totals(audit: Audit) -> Text {
  Collection { tally: total, mistakes: counts } = audit.total()
  repairable = counts.sum()
  rows: List<List<Text>> = [
    [total.records.with_commas(), "records"],
    [total.accepted().with_commas(), "accepted"],
    [
      total.questioned.with_commas(),
      "questioned, {repairable.with_commas()} with a proposed repair",
    ],
    [total.unassessed.with_commas(), "unassessed"],
  ]

  unicode.format_table(rows, [:right])
}

fn reviews(audit: Audit) -> Text {
  reviewed = audit.reviewed
  unused = audit.decisions.entries.count(entry => reviewed.records_for(entry) == 0)
  "\nReviewed records: {reviewed.right.with_commas()} right, {reviewed.wrong.with_commas()} wrong\n"
    + "Unused decisions: {unused.with_commas()}\n"
}

data Recurrence { collection: Size, mistake: Mistake, count: Int, out_of: Int }

fn recurring_mistakes(audit: Audit, threshold: Threshold) -> Text {
  var found = List<Recurrence>()
  for (number, collection) in audit.collections {
    for mistake in collection.recurring(threshold) {
      count = collection.mistakes[Int(mistake)]
      found.push(Recurrence {
        collection: number,
        mistake,
        count,
        out_of: collection.tally.assessed(),
      })
    }
  }

  found.sort_by(recurrence => -recurrence.count)
  rows = found.first_items(rows_shown).map(
    recurrence => [
      shown(audit.collection_names[recurrence.collection]),
      copy recurrence.mistake.description,
      recurrence.count.with_commas(),
      "{(100.0 * F64(recurrence.count) / F64(recurrence.out_of)).to_fixed(1)}%",
    ].list()
  )

  section(
    Section {
      title: "Recurring mistakes",
      report: "collections",
      headings: ["collection", "mistake", "records", "share"],
      alignments: [:left, :left, :right, :right],
    },
    rows,
    found.size,
  )
}

fn populations(audit: Audit) -> Text {
  var rows = List<List<Text>>()
  for species in audit.species {
    for population in species.populations.first_items(rows_shown - rows.size) {
      rows.push([shown(species.name)] + tables.population_cells(population))
    }
  }

  section(
    Section {
      title: "Populations",
      report: "populations",
      headings: [
        "species", "records", "collections", "latitude", "longitude", "spread km", "radius km",
      ],
      alignments: [:left, :right, :right, :right, :right, :right, :right],
    },
    rows,
    audit.population_count,
  )
}

fn repairs(audit: Audit) -> Text {
  var rows = List<List<Text>>()
  for example in audit.examples {
    for repair in example.repairs.first_items(rows_shown - rows.size) {
      rows.push([
        "{audit.line(example.id)}",
        shown(example.species),
        shown(audit.collection_names[example.collection]),
        coordinates(example.typed),
        coordinates(repair.position),
        repair.mistake.description,
      ])
    }
  }

  section(
    Section {
      title: "Proposed repairs",
      report: "repairs",
      headings: ["line", "species", "collection", "typed", "proposed", "mistake"],
      alignments: [:right],
    },
    rows,
    audit.repair_count,
  )
}

// `report` is the one that has all of the section's rows.
data Section { title: Str, report: Str, headings: List<Text>, alignments: List<Align> }

fn section(layout: Section, rows: List<List<Text>>, total_rows: Int) -> Text {
  if total_rows == 0 { return "\n{layout.title}: none\n" }
  var text = "\n{layout.title}\n{unicode.format_table([layout.headings] + rows, layout.alignments)}"
  if total_rows > rows.size {
    text.add("and {(total_rows - rows.size).with_commas()} more, in --report {layout.report}\n")
  }

  text
}

// `format_table` goes on to replace any control characters.
fn shown(name: [u8]) -> Text {
  if name.is_empty() { "(blank)" } else { name.utf8_lossy() }
}

fn coordinates(position: Position) -> Text {
  "{degrees.format(position.latitude)}, {degrees.format(position.longitude)}"
}
