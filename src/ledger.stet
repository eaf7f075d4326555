// What one core has found, keeping no more than the report needs. Species reach it in any order.
import ./assess { Assessor, Finding }
import ./batch { Batch }
import ./globe { Position }
import ./page { Proposal, RecordId, Remarks }
import ./range { Population, Repair }
import ./sample { Sample }
import ./span { Span }
import ./tally { Collection, Tally }

pub table Report | quotes_records: Bool | lists_species: Bool {
  summary        | false                | false
  records        | true                 | false
  repairs        | true                 | false
  species        | false                | true
  populations    | false                | true
  collections    | false                | false
}

// The summary shows this many rows of each list.
pub const rows_shown = 20

// It comes after every real record.
const no_record = RecordId { page: u32.max_value(), index: u32.max_value() }

// Reports list species and collections in the order of their `first` records.
pub data Holder { first: RecordId = no_record, counts: Collection = Collection {} }

pub data Species {
  first: RecordId = no_record,
  name: List<u8> = [],
  tally: Tally = Tally {},
  populations: List<Population> = [],
}

// A record that has repairs, for the summary.
pub data Example {
  id: RecordId,
  species: List<u8>,
  collection: u32,
  typed: Position,
  repairs: List<Repair>,
}

// For the summary, `species` has only the first few that have populations.
pub data Ledger {
  report: Report,
  holders: List<Holder> = [],  // by the number of the collection
  species: List<Species> = [],
  nameless: Species = Species {},
  examples: List<Example> = [],
  remarks: Map<u32, Remarks> = Map(),  // by page
  population_count: Int = 0,
  repair_count: Int = 0,
}

pub fn Ledger.count_records(edit self, page: u32, batch: Batch) {
  var end = batch.records.size()
  for holding in reverse batch.holdings {
    @holders.grow_to(Int(holding.collection) + 1, Holder {})
    edit holder = @holders[holding.collection]
    first = RecordId { page, index: u32(holding.start) }
    if first < holder.first { holder.first = first }
    holder.counts.tally.records += end - holding.start
    end = holding.start
  }
}

// Enters what the assessor has just found in this sample. `quote` appends a record's cells.
pub fn Ledger.enter<E>(
  edit self,
  sample: Sample,
  assessed: Assessor,
  quote: fn(Size, edit List<u8>) fails E,
) {
  populations = assessed.surveyor.range.populations
  var tally = Tally { records: sample.records.size() }
  for finding in assessed.findings {
    collection = sample.records.collections[finding.record]
    @holders.grow_to(Int(collection) + 1, Holder {})
    edit counts = @holders[collection].counts
    tally.mark(finding.verdict.status)
    counts.tally.mark(finding.verdict.status)
    if finding.repairs.first() is some(simplest) {
      counts.mistakes[Int(simplest.mistake)] += 1
      @repair_count += finding.repairs.size
      if @report is :summary { @add_example(sample, finding) }
      if @report is :repairs { @add_proposals(sample, finding, populations, quote) }
    }

    if @report is :records {
      id = sample.id(finding.record)
      @remarks.get_or_insert_by(id.page, () => Remarks {}).add_verdict(id.index, finding.verdict)
    }
  }

  @population_count += populations.size
  @add_species(sample, tally, populations)
}

fn Ledger.add_species(edit self, sample: Sample, tally: Tally, populations: [Population]) {
  first = sample.id(0)
  if sample.name.is_empty() {
    @nameless.add(Species { first, tally })
  } else if @report.lists_species {
    @species.push(Species { first, name: sample.name, tally, populations })
  } else if @report is :summary and not populations.is_empty() {
    keep_if_early(
      edit @species,
      first,
      listed => listed.first,
      () => { Species { first, name: sample.name, tally, populations } },
    )
  }
}

pub fn Species.add(edit self, more: Species) {
  if more.first < @first { @first = more.first }
  @tally.add(more.tally)
}

fn Ledger.add_example(edit self, sample: Sample, finding: Finding) {
  id = sample.id(finding.record)
  keep_if_early(
    edit @examples,
    id,
    example => example.id,
    () => Example {
      id,
      species: sample.name,
      collection: sample.records.collections[finding.record],
      typed: sample.records.positions[finding.record],
      repairs: finding.repairs,
    },
  )
}

// `kept` has the earliest `rows_shown` items so far, in order.
inline fn keep_if_early<T>(
  edit kept: List<T>,
  id: RecordId,
  id_of: fn(T) -> RecordId,
  make: fn() -> T,
) {
  if kept.size == rows_shown and id_of(kept[rows_shown - 1]) < id { return }
  kept.insert(kept.partition_point(item => id_of(item) < id), make())
  kept.truncate(rows_shown)
}

fn Ledger.add_proposals<E>(
  edit self,
  sample: Sample,
  finding: Finding,
  populations: [Population],
  quote: fn(Size, edit List<u8>) fails E,
) {
  id = sample.id(finding.record)
  edit remarks = @remarks.get_or_insert_by(id.page, () => Remarks {})
  start = remarks.cells.size
  quote(finding.record, edit remarks.cells)
  for repair in finding.repairs {
    km = globe.km_between(repair.position.direction(), populations[repair.population].middle)
    remarks.proposals.push(Proposal {
      index: id.index,
      km: u16(km.round().to_int() else panic("no two places are that far apart")),
      repair,
      cells: Span { start, end: remarks.cells.size },
    })
  }
}
