// The reports that are written as CSV, apart from the one in listing.stet.
import cores
import ./audit { Audit }
import ./degrees
import ./globe
import ./mistakes { Mistake }
import ./output { Output }
import ./page { Page, Proposal }
import ./profile { Profile }
import ./quoting
import ./rows
import ./tally { Tally, Threshold }

pub const repair_headings =
  "{quoting.headings},mistake,proposed_latitude,proposed_longitude,population,km_from_middle"

// Writes a row for every proposed repair. A record that has several has a row for each.
pub fn repairs(audit: Audit, edit out: Output) {
  out.add("{repair_headings}\n")
  out = cores.fold(
    audit.pages,
    :in_order,
    out.take(),
    repair_rows,
    (edit to, take text) => to.add(text),
  )
}

fn repair_rows(listed: Page) -> List<u8> {
  var proposals = List<(Proposal, [u8])>(), out = List<u8>()
  for remarks in listed.remarks {
    for proposal in remarks.proposals {
      proposals.push((proposal, remarks.cells[proposal.cells.start..proposal.cells.end]))
    }
  }

  proposals.sort_by(((proposal, _)) => proposal.index)
  for (proposal, cells) in proposals {
    repair = proposal.repair
    out.extend_number(listed.line(proposal.index), 10)
    out.extend(cells)
    out.extend(",{repair.mistake.name},{degrees.format(repair.position.latitude)}")
    out.extend(",{degrees.format(repair.position.longitude)}")
    out.extend(",{repair.population + 1},{proposal.km}\n")
  }

  out
}

pub fn species(audit: Audit, edit out: Output) {
  out.add("species,{tally_headings},populations\n")
  for listed in audit.species {
    out.add(named_row(listed.name, "{tally_cells(listed.tally)},{listed.populations.size}"))
  }
}

pub fn populations(audit: Audit, edit out: Output) {
  out.add("species,population,records,collections,latitude,longitude,spread_km,radius_km\n")
  for listed in audit.species {
    for index, population in listed.populations {
      out.add(named_row(listed.name, "{index + 1},{population_cells(population).join(",")}"))
    }
  }
}

// The summary shows the same cells. Rounding first keeps a middle from printing as -0.000.
pub fn population_cells(population: Profile) -> List<Text> {
  [
    "{population.evidence.records}",
    "{population.evidence.collections}",
    population.circle.middle.latitude().round_to(3).to_fixed(3),
    population.circle.middle.longitude().round_to(3).to_fixed(3),
    population.circle.sum.spread_km().to_fixed(0),
    globe.km_of_separation(F64(population.circle.extent)).to_fixed(0),
  ]
}

pub fn collections(audit: Audit, threshold: Threshold, edit out: Output) {
  out.add("collection,{tally_headings},{mistake_names(Mistake.all, ",")},recurring\n")
  for (number, collection) in audit.collections {
    counts = collection.mistakes.map(count => "{count}").join(",")
    recurring = mistake_names(collection.recurring(threshold), " ")
    cells = "{tally_cells(collection.tally)},{counts},{recurring}"
    out.add(named_row(audit.collection_names[number], cells))
  }
}

pub const decision_headings = "line,species,collection,latitude,longitude,decision,records"

pub fn decisions(audit: Audit, edit out: Output) {
  out.add("{decision_headings}\n")
  for entry in audit.decisions.entries {
    out.add(concat(["{entry.row.line}", entry.row.cells, ",{audit.reviewed.records_for(entry)}\n"]))
  }
}

fn mistake_names(listed: [Mistake], separator: Str) -> Text {
  listed.map(mistake => mistake.name).join(separator)
}

const tally_headings = "records,accepted,questioned,unassessed"

fn tally_cells(counts: Tally) -> Text {
  "{counts.records},{counts.accepted()},{counts.questioned},{counts.unassessed}"
}

fn named_row(name: [u8], cells: Str) -> List<u8> {
  var out = List<u8>()
  rows.write_cell(name, edit out)
  out.extend(",{cells}\n")
  out
}
