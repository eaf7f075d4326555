// Gives every record of an archive its verdict, and finds the repairs for the questioned ones.
import parallel
import ./archive { Archive, Place, Record }
import ./globe { Position }
import ./mistakes { is_retyping }
import ./range { Range, Repair, is_inside }
import ./survey { Rules, Surveyor }

pub type Status = accepted | questioned | unassessed

pub table Verdict  | status: Status | reason: Str {
  within           | :accepted      | ""
  outlier          | :questioned    | "outside every population"
  off_globe        | :questioned    | "off the globe"
  placeholder      | :questioned    | "both coordinates are zero"
  no_population    | :unassessed    | "no established population"
  no_species       | :unassessed    | "no species"
  blank            | :unassessed    | "missing coordinate"
  not_a_number     | :unassessed    | "unreadable coordinate"
  wrong_cell_count | :unassessed    | "wrong number of cells"
}

// `record` is an index into the archive's records, and `repairs` may be empty.
pub data Finding { record: Size, repairs: List<Repair> }

pub type Audit {
  pub readonly archive: Archive,
  pub readonly ranges: List<Range>,      // one for each species
  pub readonly verdicts: List<Verdict>,  // one for each record
  pub readonly findings: List<Finding>,  // one for each questioned record, in order
}
  claim @verdicts.size == @archive.records.size
  claim every finding in @findings {
    finding.record < @verdicts.size
      and @verdicts[finding.record].status is :questioned
      and are_sound(finding.repairs, @archive.records[finding.record], @ranges)
  }

// Each repair retypes this record's own numbers, and lands in a population of its own species.
spec fn are_sound(repairs: [Repair], record: Record, ranges: [Range]) -> Bool {
  every repair in repairs {
    record.place is :typed(typed)
      and is_retyping(typed, repair.position)
      and record.species < ranges.size
      and is_inside(ranges[record.species].populations, repair.population, repair.position)
  }
}

pub fn Audit.of(take archive: Archive, rules: Rules) -> Audit {
  claim result.archive.records == (old archive).records

  // No questioned record is passed over, and none of its repairs is dropped.
  claim every index, verdict in result.verdicts {
    if verdict.status is :questioned { result.findings.any(finding => finding.record == index) }
  }

  claim every finding in result.findings {
    record = result.archive.records[finding.record]
    if record.place is :typed(typed) {
      finding.repairs == result.ranges[record.species].repairs(typed)
    }
  }

  ranges = survey_all(samples(archive), rules)
  verdicts = parallel.map(archive.records, record => {
    judge(record.place, ranges[record.species], archive.has_species(record))
  })

  var questioned = List<Size>()
  for index, verdict in verdicts {
    if verdict.status is :questioned { questioned.push(index) }
  }

  findings = parallel.map(questioned, index => {
    Finding { record: index, repairs: repairs_of(archive.records[index], ranges) }
  })

  Audit { archive, ranges, verdicts, findings }
}

// The records of one species that can count toward a population.
data Sample { positions: List<Position> = [], collections: List<u32> = [] }

fn survey_all(species: [Sample], rules: Rules) -> List<Range> {
  var ranges = List<Range>()
  for part in take parallel.map(species.chunks(64).list(), some_species => {
    var surveyor = Surveyor.new(rules)
    some_species.map(sample => {
      surveyor.survey(sample.positions, sample.collections)
      surveyor.range
    })
  }) {
    ranges.append(part)
  }

  ranges
}

fn samples(archive: Archive) -> List<Sample> {
  var samples = List.filled(archive.species.all.size, Sample {})
  for record in archive.records {
    :typed(position) = record.place else continue
    if archive.has_species(record) and position.is_on_globe() and not position.is_placeholder() {
      edit sample = samples[record.species]
      sample.positions.push(position)
      sample.collections.push(record.collection)
    }
  }

  samples
}

// An impossible position is questioned even when there's no population to compare it with.
fn judge(place: Place, range: Range, has_species: Bool) -> Verdict {
  match place {
    :wrong_cell_count => :wrong_cell_count
    :blank => :blank
    :not_a_number => :not_a_number
    :too_large => :off_globe
    :typed(position) if not position.is_on_globe() => :off_globe
    :typed(position) if position.is_placeholder() => :placeholder
    :typed(_) if not has_species => :no_species
    :typed(_) if range.populations.is_empty() => :no_population
    :typed(position) => if range.population_at(position) is none { :outlier } else { :within }
  }
}

fn repairs_of(record: Record, ranges: [Range]) -> List<Repair> {
  claim are_sound(result, record, ranges)

  if record.place is :typed(position) { ranges[record.species].repairs(position) } else { [] }
}
