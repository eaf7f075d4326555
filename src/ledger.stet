// What one core has found, keeping no more than the report needs. Species reach it in any order.
import ./assess { Assessor, Finding, Status, count_found }
import ./batch { Batch, start_of }
import ./decisions { Reviewed }
import ./globe { Position }
import ./page { Proposal, RecordId, Remarks }
import ./profile { Profile }
import ./range { Repair }
import ./roll { Roll }
import ./sample { Sample, Specimen, fingerprint }
import ./span { Span }
import ./tally { Collection, Tally }

pub table Report | quotes_records: Bool | lists_species: Bool {
  summary        | false                | false
  records        | true                 | false
  repairs        | true                 | false
  species        | false                | true
  populations    | false                | true
  collections    | false                | false
  decisions      | false                | false
}

// The summary shows this many rows of each list.
pub const rows_shown = 20

// It comes after every real record.
const no_record = RecordId { page: u32.max_value(), index: u32.max_value() }

// Reports list species and collections in the order of their `first` records.
pub data Holder { first: RecordId = no_record, counts: Collection = Collection {} }

pub data Species {
  first: RecordId = no_record,
  name: List<u8> = [],
  tally: Tally = Tally {},
  populations: List<Profile> = [],
}

// A record that has repairs, for the summary.
pub data Example {
  id: RecordId,
  species: List<u8>,
  collection: u32,
  typed: Position,
  repairs: List<Repair>,
}

// For the summary, `species` has only the first few that have populations.
pub data Ledger {
  report: Report,
  holders: List<Holder> = [],  // by the number of the collection
  species: List<Species> = [],
  nameless: Species = Species {},
  examples: List<Example> = [],
  remarks: Map<u32, Remarks> = Map(),  // by page
  population_count: Int = 0,
  repair_count: Int = 0,
  reviewed: Reviewed = Reviewed.new(),
  read: Roll = Roll {},
  assessed: Roll = Roll {},
  entered: ProofOnly<List<Specimen>> = proof_only([]),
  entered_species: ProofOnly<List<u64>> = proof_only([]),  // by fingerprint
}

pub spec fn Ledger.tally_of(self, collection: u32) -> Tally {
  @holders.get(collection)?.counts.tally else Tally {}
}

pub fn Ledger.count_records(edit self, page: u32, batch: Batch) {
  spec collections = batch.records.collections
  proved require batch.is_whole()
  claim every collection: u32 {
    @tally_of(collection).records
        == (old self).tally_of(collection).records + collections.count_of(collection)
      and @tally_of(collection).questioned == (old self).tally_of(collection).questioned
      and @tally_of(collection).unassessed == (old self).tally_of(collection).unassessed
  }

  for run in batch.runs { @read.call(fingerprint(batch.name(run)), page, run.records) }
  var end = batch.records.size()
  for number, holding in reverse batch.holdings {
    invariant end == start_of(batch.holdings, number, collections.size) and end <= collections.size
    invariant every collection: u32 {
      @tally_of(collection).records
          == (old self).tally_of(collection).records + collections[end..].count_of(collection)
        and @tally_of(collection).questioned == (old self).tally_of(collection).questioned
        and @tally_of(collection).unassessed == (old self).tally_of(collection).unassessed
    }

    prove collections[holding.start..] == collections[holding.start..end] + collections[end..]

    @holders.grow_to(Int(holding.collection) + 1, Holder {})
    edit holder = @holders[holding.collection]
    first = RecordId { page, index: u32(holding.start) }
    if first < holder.first { holder.first = first }
    holder.counts.tally.records += end - holding.start
    end = holding.start
  }
}

// Enters what the assessor has just found in this sample. `quote` appends a record's cells.
pub fn Ledger.enter<E>(
  edit self,
  sample: Sample,
  assessed: Assessor,
  quote: fn(Size, edit List<u8>) fails E,
) {
  // Nothing reaches a report unless it was judged by populations of this sample's own records.
  proved require assessed.surveyor.is_survey_of(sample.records.positions)
  proved require assessed.has_judged(sample.records, not sample.name.is_empty())
  claim if succeeds {
    @entered == old @entered + sample.specimens
      and @entered_species == old @entered_species + sample.marks()
  }

  claim if succeeds { has_counted(self, old self, sample, assessed) }

  // The repairs report is given each repair once, for its own record, and no others.
  claim if succeeds and @report is :repairs {
    every id: RecordId {
      @repairs_for(id) == (old self).repairs_for(id) + found_for(id, sample, assessed.findings)
    }
  }

  populations = assessed.surveyor.range.populations
  tally = @count_findings(sample, assessed)
  for at, finding in assessed.findings {
    invariant if @report is :repairs {
      every id: RecordId {
        @repairs_for(id)
          == (old self).repairs_for(id) + found_for(id, sample, assessed.findings[..at])
      }
    }

    if not finding.repairs.is_empty() {
      if @report is :summary { @add_example(sample, finding) }
      if @report is :repairs { @add_proposals(sample, finding, populations, quote) }
    }

    if @report is :records {
      id = sample.id(finding.record)
      @remarks.get_or_insert_by(id.page, () => Remarks {}).add_verdict(id.index, finding.verdict)
    }
  }

  sample.call_roll(edit @assessed)
  @population_count += populations.size
  @add_species(sample, tally, populations)
  @entered = proof_only(@entered + sample.specimens)
  @entered_species = proof_only(@entered_species + sample.marks())
}

spec fn Ledger.repairs_for(self, id: RecordId) -> [Repair] {
  if @remarks.get(id.page) is some(remarks) { proposed(remarks.proposals, id.index) } else { [] }
}

spec fn proposed(proposals: [Proposal], index: u32) -> [Repair] {
  proposals.flat_map(proposal => if proposal.index == index { [proposal.repair] } else { [] })
}

spec fn found_for(id: RecordId, sample: Sample, findings: [Finding]) -> [Repair] {
  findings.flat_map(finding => if sample.has_id(finding.record, id) { finding.repairs } else { [] })
}

// Whether each of a sample's records that isn't accepted has been counted once, for its own
// collection and status, and each repair once too.
spec fn has_counted(ledger: Ledger, before: Ledger, sample: Sample, assessed: Assessor) -> Bool {
  has_name = not sample.name.is_empty()
  ledger.repair_count
      == before.repair_count + assessed.findings.sum(finding => finding.repairs.size)
    and every collection: u32 {
      (now, was) = (ledger.tally_of(collection), before.tally_of(collection))
      now.records == was.records
        and now.questioned
          == was.questioned + assessed.count(sample.records, has_name, :questioned, collection)
        and now.unassessed
          == was.unassessed + assessed.count(sample.records, has_name, :unassessed, collection)
    }
}

// Counts the findings against their collections, and returns the species' own tally.
fn Ledger.count_findings(edit self, sample: Sample, assessed: Assessor) -> Tally {
  spec has_name = not sample.name.is_empty()
  proved require assessed.has_judged(sample.records, has_name)
  claim has_counted(self, old self, sample, assessed)
  claim every status: Status {
    result.count(status) == assessed.count(sample.records, has_name, status, none)
  }

  var tally = Tally { records: sample.records.size() }
  for at, finding in assessed.findings {
    spec done = assessed.findings[..at]

    invariant tally.questioned == count_found(done, sample.records, :questioned, none)
    invariant tally.unassessed == count_found(done, sample.records, :unassessed, none)
    invariant @repair_count == old @repair_count + done.sum(earlier => earlier.repairs.size)
    invariant every collection: u32 {
      (now, was) = (@tally_of(collection), (old self).tally_of(collection))
      now.records == was.records
        and now.questioned
          == was.questioned + count_found(done, sample.records, :questioned, collection)
        and now.unassessed
          == was.unassessed + count_found(done, sample.records, :unassessed, collection)
    }

    collection = sample.records.collections[finding.record]
    @holders.grow_to(Int(collection) + 1, Holder {})
    edit counts = @holders[collection].counts
    tally.mark(finding.verdict.status)
    counts.tally.mark(finding.verdict.status)
    if finding.repairs.first() is some(simplest) { counts.mistakes[Int(simplest.mistake)] += 1 }
    @repair_count += finding.repairs.size
  }

  proof assess.findings_count_records(assessed, sample.records, has_name, none)
  prove every collection: u32 {
    count_found(assessed.findings, sample.records, :questioned, collection)
        == assessed.count(sample.records, has_name, :questioned, collection)
      and count_found(assessed.findings, sample.records, :unassessed, collection)
        == assessed.count(sample.records, has_name, :unassessed, collection)
  } by {
    assess.findings_count_records(assessed, sample.records, has_name, collection)
  }

  tally
}

fn Ledger.add_species(edit self, sample: Sample, tally: Tally, populations: [Profile]) {
  first = sample.id(0)
  if sample.name.is_empty() {
    @nameless.add(Species { first, tally })
  } else if @report.lists_species {
    @species.push(Species { first, name: sample.name, tally, populations })
  } else if @report is :summary and not populations.is_empty() {
    keep_if_early(
      edit @species,
      first,
      listed => listed.first,
      () => { Species { first, name: sample.name, tally, populations } },
    )
  }
}

pub fn Species.add(edit self, more: Species) {
  if more.first < @first { @first = more.first }
  @tally.add(more.tally)
}

fn Ledger.add_example(edit self, sample: Sample, finding: Finding) {
  id = sample.id(finding.record)
  keep_if_early(
    edit @examples,
    id,
    example => example.id,
    () => Example {
      id,
      species: sample.name,
      collection: sample.records.collections[finding.record],
      typed: sample.records.positions[finding.record],
      repairs: finding.repairs,
    },
  )
}

// `kept` has the earliest `rows_shown` items so far, in order.
inline fn keep_if_early<T>(
  edit kept: List<T>,
  id: RecordId,
  id_of: fn(T) -> RecordId,
  make: fn() -> T,
) {
  if kept.size == rows_shown and id_of(kept[rows_shown - 1]) < id { return }
  kept.insert(kept.partition_point(item => id_of(item) < id), make())
  kept.truncate(rows_shown)
}

fn Ledger.add_proposals<E>(
  edit self,
  sample: Sample,
  finding: Finding,
  populations: [Profile],
  quote: fn(Size, edit List<u8>) fails E,
) {
  proved require finding.record < sample.records.size()
  claim if succeeds {
    every id: RecordId {
      @repairs_for(id)
        == (old self).repairs_for(id)
          + if sample.has_id(finding.record, id) { finding.repairs } else { [] }
    }
  }

  id = sample.id(finding.record)
  edit remarks = @remarks.get_or_insert_by(id.page, () => Remarks {})
  start = remarks.cells.size
  quote(finding.record, edit remarks.cells)
  spec earlier = remarks.proposals
  for done, repair in finding.repairs {
    invariant every index: u32 {
      proposed(remarks.proposals, index)
        == proposed(earlier, index) + if index == id.index { finding.repairs[..done] } else { [] }
    }

    km = globe.km_between(repair.position.direction(), populations[repair.population].circle.middle)
    remarks.proposals.push(Proposal {
      index: id.index,
      km: u16(km.round().to_int() else panic("no two places are that far apart")),
      repair,
      cells: Span { start, end: remarks.cells.size },
    })
  }
}
