// Gives each of a species' records its verdict, and finds the repairs for the questioned ones.
import parallel
import ./cloud { lanes }
import ./globe { Position }
import ./range { Range, Repair }
import ./records { Place, Records, nowhere }
import ./shuffles
import ./survey { Rules, Surveyor }

pub type Status = accepted | questioned | unassessed

pub table Verdict  | status: Status | reason: Str {
  within           | :accepted      | ""
  reviewed_right   | :accepted      | "reviewed as right"
  reviewed_wrong   | :questioned    | "reviewed as wrong"
  outlier          | :questioned    | "outside every population"
  off_globe        | :questioned    | "off the globe"
  placeholder      | :questioned    | "both coordinates are zero"
  no_population    | :unassessed    | "no established population"
  no_species       | :unassessed    | "no species"
  blank            | :unassessed    | "missing coordinate"
  not_a_number     | :unassessed    | "unreadable coordinate"
  wrong_cell_count | :unassessed    | "wrong number of cells"
}

// `record` is an index into the species' records, and `repairs` may be empty.
pub data Finding { record: u32, verdict: Verdict, repairs: List<Repair> = [] }

// Assesses one species after another. `findings` has one for each record whose verdict has a
// reason, in no particular order.
pub type Assessor {
  pub readonly rules: Rules,
  pub readonly surveyor: Surveyor,
  pub readonly findings: List<Finding> = [],
  suspects: List<u32> = [],
}
  claim @surveyor.follows(@rules)
  claim every method { @rules == old @rules }

pub fn Assessor.new(rules: Rules) -> Assessor {
  claim result.rules == rules

  Assessor { rules, surveyor: Surveyor.new(rules) }
}

// Few species have more records than this, so it isn't worth keeping the memory for them.
const most_records_kept = 1 << 14

pub fn Assessor.release_after(edit self, records: Size) {
  if records > most_records_kept { self = Assessor.new(@rules) }
}

// The rule for a record's verdict, given its species' populations.
pub spec fn verdict_on(species: Records, record: Int, has_name: Bool, range: Range) -> Verdict {
  if species.decision(record) is :right { return :reviewed_right }
  if species.decision(record) is :wrong { return :reviewed_wrong }
  position = species.positions.get(record) else nowhere
  match species.places.get(record) else :wrong_cell_count {
    :wrong_cell_count => :wrong_cell_count
    :blank => :blank
    :not_a_number => :not_a_number
    :too_large => :off_globe
    :typed if range.takes_in(position) => :within
    :typed if not position.is_on_globe() => :off_globe
    :typed if position.is_placeholder() => :placeholder
    :typed if not has_name => :no_species
    :typed => if range.populations.is_empty() { :no_population } else { :outlier }
  }
}

// Whether a finding has its record's verdict, and all of its repairs. Only a questioned record
// has any, and only if it's wrong or in no population.
pub spec fn Finding.is_right(self, species: Records, has_name: Bool, range: Range) -> Bool {
  @record < species.positions.size
    and @verdict == verdict_on(species, @record, has_name, range)
    and (@repairs.is_empty() or @verdict.status is :questioned)
    and match species.decision(@record) {
      :undecided => not range.takes_in(species.positions[@record])
        and range.are_repairs(@repairs, species.positions[@record])
      :right => @repairs.is_empty()
      :wrong => range.are_repairs_that_move(@repairs, species.positions[@record])
    }
}

pub spec fn count_for(findings: [Finding], record: Int) -> Int {
  findings.count(finding => finding.record == record)
}

// Whether every record has exactly one verdict. Either it's undecided, within a population and has
// no finding, or it has just one.
pub spec fn Assessor.has_judged(self, species: Records, has_name: Bool) -> Bool {
  range = @surveyor.range
  (every record in 0..species.size() {
    count_for(@findings, record) == Int(verdict_on(species, record, has_name, range) is not :within)
  }) and every finding in @findings { finding.is_right(species, has_name, range) }
}

// Counts the records that have a status, of one collection or else of all.
pub spec fn Assessor.count(
  self,
  species: Records,
  has_name: Bool,
  status: Status,
  collection: u32?,
) -> Int {
  range_list(0, species.size()).count(record => {
    verdict_on(species, record, has_name, @surveyor.range).status == status
      and (collection is none or species.collections.get(record) == collection)
  })
}

pub spec fn count_found(
  findings: [Finding],
  species: Records,
  status: Status,
  collection: u32?,
) -> Int {
  findings.count(finding => {
    finding.verdict.status == status
      and (collection is none or species.collections.get(finding.record) == collection)
  })
}

// Counting the findings is as good as counting the records, and what's left over is accepted.
pub proof fn findings_count_records(
  assessor: Assessor,
  species: Records,
  has_name: Bool,
  collection: u32?,
) {
  spec findings = assessor.findings

  require species.is_whole(), assessor.has_judged(species, has_name)

  claim every status: Status {
    if status is not :accepted {
      count_found(findings, species, status, collection)
        == assessor.count(species, has_name, status, collection)
    }
  }

  claim assessor.count(species, has_name, :accepted, collection)
      + assessor.count(species, has_name, :questioned, collection)
      + assessor.count(species, has_name, :unassessed, collection)
    == if collection is some(number) {
      species.collections.count_of(number)
    } else {
      species.size()
    }

  spec range = assessor.surveyor.range
  spec all = range_list(0, species.size())
  spec found = findings.map(finding => Int(finding.record))
  spec outside = all.filter(record => verdict_on(species, record, has_name, range) is not :within)
  prove every record in found + outside { found.count_of(record) == outside.count_of(record) } by {
    prove found.count_of(record) == count_for(findings, record)
    shuffles.only_at(all, record)
  }

  prove every status: Status {
    if status is not :accepted {
      count_found(findings, species, status, collection)
        == assessor.count(species, has_name, status, collection)
    }
  } by {
    prove count_found(findings, species, status, collection) == found.count(record => {
      verdict_on(species, record, has_name, range).status == status
        and (collection is none or species.collections.get(record) == collection)
    })

    prove assessor.count(species, has_name, status, collection) == outside.count(record => {
      verdict_on(species, record, has_name, range).status == status
        and (collection is none or species.collections.get(record) == collection)
    })

    permutation_filter(found, outside, record => {
      verdict_on(species, record, has_name, range).status == status
        and (collection is none or species.collections.get(record) == collection)
    })
  }
}

pub fn Assessor.assess(edit self, species: Records, has_name: Bool) {
  claim if species.is_whole() { @has_judged(species, has_name) }
  claim if species.is_whole() { @surveyor.is_survey_of(species.positions) }
  claim has_name or @surveyor.range.populations.is_empty()

  // Whatever the populations are, a right record is accepted with no repair, and a wrong one is
  // questioned.
  claim if species.is_whole() {
    every finding in @findings {
      if species.decision(finding.record) is :right {
        finding.verdict.status is :accepted and finding.repairs.is_empty()
      }
    }
  }

  claim if species.is_whole() {
    every record in 0..species.size() {
      if species.decision(record) is :wrong {
        any finding in @findings {
          finding.record == record and finding.verdict.status is :questioned
        }
      }
    }
  }

  if has_name { @surveyor.survey(species) } else { @surveyor.pass_over(species.size()) }
  @judge_undecided(species, has_name)
  judge_decided(species, @surveyor.range, edit @findings)
}

// Sets `findings` to one for each undecided record that's in no population.
fn Assessor.judge_undecided(edit self, species: Records, has_name: Bool) {
  proved require if species.is_whole() { @surveyor.is_survey_of(species.positions) }
  proved require has_name or @surveyor.range.populations.is_empty()
  claim if species.is_whole() {
    every finding in @findings { finding.is_right(species, has_name, @surveyor.range) }
  }

  claim every record in 0..species.size() {
    if species.is_whole() {
      count_for(@findings, record) == Int(
        species.decision(record) is :undecided
          and not @surveyor.range.takes_in(species.positions[record])
      )
    }
  }

  // A record that helped to establish a population is within it, so only the strays are judged.
  range = @surveyor.range
  has_population = not range.populations.is_empty()
  @findings.clear()
  @suspects.clear()
  for at, record in @surveyor.strays {
    invariant every other: u32 {
      count_for(@findings, other) + @suspects.count_of(other)
        == if species.decision(other) is :undecided {
          @surveyor.strays[..at].count_of(other)
        } else {
          0
        }
    }

    invariant if species.is_whole() {
      every finding in @findings { finding.is_right(species, has_name, range) }
    }

    invariant every suspect in @suspects {
      has_population
        and species.decision(suspect) is :undecided
        and species.places.get(suspect) == :typed
        and species.positions.get(suspect) != nowhere
    }

    if species.decision(record) is not :undecided { continue }
    place = species.places[record]
    verdict = judge_stray(place, species.positions[record], has_name, has_population)
    if has_population and place is :typed and verdict is not :placeholder {
      @suspects.push(record)
    } else {
      @findings.push(Finding { record, verdict })
    }
  }

  spec settled = @findings
  look_closer_on_cores(@suspects, species.positions, range, edit @findings)
  prove every record in 0..species.size() {
    if species.is_whole() {
      count_for(@findings, record) == Int(
        species.decision(record) is :undecided and not range.takes_in(species.positions[record])
      )
    }
  } by {
    survey.strays_are_all_that_is_left(@surveyor, species.positions, record)
    prove if count_for(settled, record) > 0 { not range.takes_in(species.positions[record]) }
  }
}

// Adds a finding for each record that has a decision.
fn judge_decided(species: Records, range: Range, edit findings: List<Finding>) {
  claim every record in 0..species.size() {
    count_for(findings, record)
      == count_for(old findings, record) + Int(species.decision(record) is not :undecided)
  }

  claim every finding in findings {
    (old findings).has(finding)
      or every has_name: Bool { finding.is_right(species, has_name, range) }
  }

  for record, decision in species.decisions {
    typed = species.positions[record]
    match decision {
      :undecided => {}
      :right => findings.push(Finding { record: u32(record), verdict: :reviewed_right })
      :wrong => findings.push(Finding {
        record: u32(record),
        verdict: :reviewed_wrong,
        repairs: range.repairs_that_move(typed),
      })
    }
  }
}

// Whether `findings` has what it had before, and then one for each suspect that's in no population.
spec fn has_looked_at(
  findings: [Finding],
  before: [Finding],
  suspects: [u32],
  positions: [Position],
  range: Range,
) -> Bool {
  (every record: u32 {
    is_outside = positions.get(record) is some(typed) and not range.takes_in(typed)
    count_for(findings, record)
      == count_for(before, record) + if is_outside { suspects.count_of(record) } else { 0 }
  })
    and every finding in findings {
      before.has(finding) or (suspects.has(finding.record) and finding.questions(positions, range))
    }
}

spec fn Finding.questions(self, positions: [Position], range: Range) -> Bool {
  positions.get(@record) is some(typed)
    and not range.takes_in(typed)
    and range.are_repairs(@repairs, typed)
    and @verdict == if typed.is_on_globe() { :outlier } else { :off_globe }
}

// With a small gap, most of a common species can be strays, and any idle cores then help.
const suspects_per_job = 1 << 14

fn look_closer_on_cores(
  suspects: [u32],
  positions: [Position],
  range: Range,
  edit findings: List<Finding>,
) {
  claim has_looked_at(findings, old findings, suspects, positions, range)

  if suspects.size <= suspects_per_job {
    return look_closer(suspects, positions, range, edit findings)
  }

  found = parallel.filled_by(suspects.size.ceil_div(suspects_per_job), job => {
    look_closer_apart(share(suspects, job, suspects_per_job), positions, range)
  })

  for job, more in take found {
    spec done = min(job * suspects_per_job, suspects.size)

    invariant has_looked_at(findings, old findings, suspects[..done], positions, range)

    findings.append(more)
  }
}

// Returns one of the lots that the suspects make, if each but the last has this size.
inline fn share(suspects: [u32], number: Size, size: Size) -> [u32] {
  suspects[number * size..min((number + 1) * size, suspects.size)]
}

fn look_closer_apart(suspects: [u32], positions: [Position], range: Range) -> List<Finding> {
  claim has_looked_at(result, [], suspects, positions, range)

  var findings = List<Finding>()
  look_closer(suspects, positions, range, edit findings)
  findings
}

// Returns the verdict on a record that's within no population. An impossible position is questioned
// even when there's no population to compare it with.
inline fn judge_stray(
  place: Place,
  position: Position,
  has_name: Bool,
  has_population: Bool,
) -> Verdict {
  match place {
    :wrong_cell_count => :wrong_cell_count
    :blank => :blank
    :not_a_number => :not_a_number
    :too_large => :off_globe
    :typed if not position.is_on_globe() => :off_globe
    :typed if position.is_placeholder() => :placeholder
    :typed if not has_name => :no_species
    :typed => if has_population { :outlier } else { :no_population }
  }
}

// A stray may be within a population all the same, or have repairs.
fn look_closer(suspects: [u32], positions: [Position], range: Range, edit findings: List<Finding>) {
  claim has_looked_at(findings, old findings, suspects, positions, range)

  for number in 0..suspects.size.ceil_div(lanes) {
    invariant has_looked_at(
      findings,
      old findings,
      suspects[..min(number * lanes, suspects.size)],
      positions,
      range,
    )

    records = share(suspects, number, lanes)
    possible = range.screen(positions, records)
    for lane, record in records {
      invariant has_looked_at(
        findings,
        old findings,
        suspects[..number * lanes + lane],
        positions,
        range,
      )

      typed = positions[record]
      is_possible = (possible >> lane) & 1 == 1
      if is_possible and range.population_at(typed) is not none { continue }
      findings.push(Finding {
        record,
        verdict: if typed.is_on_globe() { :outlier } else { :off_globe },
        repairs: if is_possible { range.repairs(typed) } else { [] },
      })
    }
  }
}
