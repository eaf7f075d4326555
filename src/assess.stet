// Gives each of a species' records its verdict, and finds the repairs for the questioned ones.
import parallel
import ./cloud { lanes }
import ./globe { Position }
import ./range { Range, Repair }
import ./records { Place, Records }
import ./survey { Rules, Surveyor }

pub type Status = accepted | questioned | unassessed

pub table Verdict  | status: Status | reason: Str {
  within           | :accepted      | ""
  outlier          | :questioned    | "outside every population"
  off_globe        | :questioned    | "off the globe"
  placeholder      | :questioned    | "both coordinates are zero"
  no_population    | :unassessed    | "no established population"
  no_species       | :unassessed    | "no species"
  blank            | :unassessed    | "missing coordinate"
  not_a_number     | :unassessed    | "unreadable coordinate"
  wrong_cell_count | :unassessed    | "wrong number of cells"
}

// `record` is an index into the species' records, and `repairs` may be empty.
pub data Finding { record: u32, verdict: Verdict, repairs: List<Repair> = [] }

// Assesses one species after another. `findings` has one for each record that isn't accepted, in no
// particular order.
pub type Assessor {
  rules: Rules,
  pub readonly surveyor: Surveyor,
  pub readonly findings: List<Finding> = [],
  suspects: List<u32> = [],
}

pub fn Assessor.new(rules: Rules) -> Assessor { Assessor { rules, surveyor: Surveyor.new(rules) } }

// Few species have more records than this, so it isn't worth keeping the memory for them.
const most_records_kept = 1 << 14

pub fn Assessor.release_after(edit self, records: Size) {
  if records > most_records_kept { self = Assessor.new(@rules) }
}

// Only a questioned record that's in no population has repairs. Each retypes the record's own
// numbers, and lands in a population of its own species.
spec fn is_sound(finding: Finding, positions: [Position], range: Range) -> Bool {
  every repair in finding.repairs {
    finding.verdict.status is :questioned
      and finding.record < positions.size
      and not range.takes_in(positions[finding.record])
      and range.is_repair(repair, positions[finding.record])
  }
}

// With a small gap, most of a common species can be strays, and any idle cores then help.
const suspects_per_job = 1 << 14

pub fn Assessor.assess(edit self, species: Records, has_name: Bool) {
  claim every finding in @findings { is_sound(finding, species.positions, @surveyor.range) }

  if has_name {
    @surveyor.survey(species.positions, species.collections)
  } else {
    @surveyor.pass_over(species.size())
  }

  // A record that helped to establish a population is within it, so only the strays are judged.
  has_population = not @surveyor.range.populations.is_empty()
  @findings.clear()
  @suspects.clear()
  for record in @surveyor.strays {
    place = species.places[record]
    verdict = judge_stray(place, species.positions[record], has_name, has_population)
    if has_population and place is :typed and verdict is not :placeholder {
      @suspects.push(record)
    } else {
      @findings.push(Finding { record, verdict })
    }
  }

  range = @surveyor.range
  if @suspects.size <= suspects_per_job {
    look_closer(@suspects, species.positions, range, edit @findings)
  } else {
    jobs = @suspects.chunks(suspects_per_job).list()
    for found in take parallel.map(
      jobs,
      suspects => look_closer_apart(suspects, species.positions, range),
    ) {
      @findings.append(found)
    }
  }
}

fn look_closer_apart(suspects: [u32], positions: [Position], range: Range) -> List<Finding> {
  claim every finding in result { is_sound(finding, positions, range) }

  var findings = List<Finding>()
  look_closer(suspects, positions, range, edit findings)
  findings
}

// Returns the verdict on a record that's within no population. An impossible position is questioned
// even when there's no population to compare it with.
inline fn judge_stray(
  place: Place,
  position: Position,
  has_name: Bool,
  has_population: Bool,
) -> Verdict {
  match place {
    :wrong_cell_count => :wrong_cell_count
    :blank => :blank
    :not_a_number => :not_a_number
    :too_large => :off_globe
    :typed if not position.is_on_globe() => :off_globe
    :typed if position.is_placeholder() => :placeholder
    :typed if not has_name => :no_species
    :typed => if has_population { :outlier } else { :no_population }
  }
}

// A stray may be within a population all the same, or have repairs.
fn look_closer(suspects: [u32], positions: [Position], range: Range, edit findings: List<Finding>) {
  proved require every finding in findings { is_sound(finding, positions, range) }
  claim every finding in findings { is_sound(finding, positions, range) }

  for records in suspects.chunks(lanes) {
    possible = range.screen(positions, records)
    for lane, record in records {
      typed = positions[record]
      is_possible = (possible >> lane) & 1 == 1
      if is_possible and range.population_at(typed) is not none { continue }
      findings.push(Finding {
        record,
        verdict: if typed.is_on_globe() { :outlier } else { :off_globe },
        repairs: if is_possible { range.ways_in(typed) } else { [] },
      })
    }
  }
}
