import random
import ./batch { Batch, Tools }
import ./grid
import ./helpers { at, disk, haversine_km, header, lines }
import ./layout { layout_of }
import ./made_up
import ./names { CollectionNames, Names }
import ./plain
import ./records { Decision }

with CollectionNames = Names.new()

// `findings` has one for each questioned record, in order.
data Audited { verdicts: List<Verdict>, findings: List<Finding> = [], populations: Int = 0 }

// Each species' records have to be together.
fn audited(text: Str) -> Audited {
  var parsed = Batch.new(layout_of(header)), assessor = Assessor.new(Rules {})
  var tools = Tools.new(layout_of(header))
  parsed.parse(edit tools, text, text.size)
  var audit = Audited { verdicts: List.filled(parsed.records.size(), Verdict.within) }
  for run in parsed.runs {
    var species = Records {}
    species.extend(parsed.records, run.records.start, run.records.end)
    assessor.assess(species, not parsed.name(run).is_empty())
    audit.populations += assessor.surveyor.range.populations.size
    for finding in assessor.findings {
      record = u32(run.records.start) + finding.record
      audit.verdicts[record] = finding.verdict
      if finding.verdict.status is :questioned {
        audit.findings.push(Finding { ..finding, record })
      }
    }
  }

  audit.findings.sort_by(finding => finding.record)
  audit
}

fn frogs() -> Text { lines("frog", "A", disk(-19.0, 47.0, 200.0, 20)) }

table Case            | line: Str          | verdict: Verdict  | repairs: Int {
  good                | "frog,B,-19,47"    | :within           | 0
  lost_minus          | "frog,B,19,47"     | :outlier          | 1
  extra_minus         | "frog,B,-19,-47"   | :outlier          | 0
  beyond_a_pole       | "frog,B,95,47"     | :off_globe        | 0
  beyond_180          | "frog,B,-19,407"   | :off_globe        | 0
  zeros               | "frog,B,0,0.0"     | :placeholder      | 0
  rare_species        | "toad,B,19,47"     | :no_population    | 0
  rare_and_impossible | "toad,B,100,47"    | :off_globe        | 0
  nameless            | ",B,-19,47"        | :no_species       | 0
  half_blank          | "frog,B,-19,"      | :blank            | 0
  words               | "frog,B,19 S,47 E" | :not_a_number     | 0
  short               | "frog,-19,47"      | :wrong_cell_count | 0
}

test "each kind of record gets its verdict" {
  case = each(Case.all)
  audit = audited("{frogs()}{case.line}")
  expect audit.verdicts == List.filled(20, Verdict.within) + [case.verdict]
  expect audit.findings.map(finding => (Int(finding.record), finding.repairs.size))
    == if case.verdict.status is :questioned { [(20, case.repairs)].list() } else { [] }
}

test "neither placeholders nor nameless records add up to a population" {
  audit = audited("frog,A,0,0\n".repeat(30) + ",A,5,5\n".repeat(30))
  expect audit.populations == 0
}

test "a swap that put the latitude beyond a pole is repaired" {
  audit = audited("{lines("skink", "A", disk(-33.0, 150.0, 150.0, 20))}skink,B,150.2,-33.1")
  expect audit.verdicts[20] == :off_globe
  expect audit.findings[0].repairs
    == [Repair { mistake: :swapped, position: at(-33.1, 150.2), population: 0 }]
}

// The test knows where the population was planted, and uses nothing that the program measured.
test "a repair lands where the species really is, and a planted mistake is undone" (
  north: i8,
  east: i16,
  swaps: Bool,
  strays: List<Position>,
) {
  (latitude, longitude) = (F64(north % 70), F64(east % 181))
  truth = at(latitude, longitude)
  typed = if swaps { at(longitude, latitude) } else { at(latitude.abs(), longitude.abs()) }

  // There are nine of these at most, so they can't be a population of their own.
  others = ([typed] + strays.first_items(8).list()).filter(
    other => not other.is_on_globe() or haversine_km(other, truth) > 800.0
  )
  audit =
    audited(lines("frog", "A", disk(latitude, longitude, 150.0, 20)) + lines("frog", "B", others))

  expect audit.verdicts[..20].all(verdict => verdict is :within)
  expect audit.findings.map(finding => finding.record)
    == List.filled_by(others.size, i => u32(20 + i))
  for finding in audit.findings {
    expect finding.repairs.all(repair => haversine_km(repair.position, truth) < 170.0)
  }

  if others.first() == typed {
    expect audit.findings[0].repairs.any(repair => repair.position == truth)
  }
}

test "each record outside the plain version's populations has one finding, with all its repairs" (
  seed: u32,
  km: u16,
) {
  rules = Rules { gap_km: each(500, 1 + km % 20_000), min_records: 5 }
  var rng = random.new(seed), assessor = Assessor.new(rules)
  for _ in 0..2 {
    var species = Records {}
    for position in made_up.positions(edit rng, rng.below(120)) {
      species.push(:typed, position, u32(rng.below(3)))
    }

    assessor.assess(species, true)
    points = List.filled_by(species.size(), i => {
      plain.Point { position: species.positions[i], collection: [u8(species.collections[i])] }
    })

    range = plain.established(points.filter(point => point.position.is_usable()), rules)
    expect assessor.surveyor.range.populations == range.map(one => one.population)
    reach = grid.Reach.new(rules.gap_km)
    for record, typed in species.positions {
      found = assessor.findings.filter(finding => finding.record == record)
      expect found.size == Int(plain.population_at(range, typed, reach) is none)
      expect found.flat_map(finding => copy finding.repairs) == plain.repairs(range, typed, reach)
    }
  }
}

test "suspects that are shared among cores each get one finding" {
  var species = Records {}, assessor = Assessor.new(Rules {})
  for _ in 0..10 { species.push(:typed, at(-19.0, 145.0), 0) }
  for i in 0..suspects_per_job + 3 { species.push(:typed, at(145.0, [-19.0, 60.0][i % 2]), 0) }
  assessor.assess(species, true)
  expect assessor.findings.map(finding => (Int(finding.record), finding.repairs.size)).sorted()
    == List.filled_by(suspects_per_job + 3, i => (10 + i, 1 - i % 2))
}

test "an assessor that has let go of a common species' memory still has its rules" {
  var species = Records {}, assessor = Assessor.new(Rules { min_records: 3 })
  for _ in 0..3 { species.push(:typed, at(-19.0, 47.0), 0) }
  assessor.release_after(most_records_kept + 1)
  assessor.assess(species, true)
  expect assessor.findings.is_empty()
}

// Returns the verdict and the repairs of one decided record, among others that are undecided.
fn decided(others: [Position], typed: Position, decision: Decision) -> (Verdict, List<Position>) {
  var species = Records {}, assessor = Assessor.new(Rules {})
  for position in others + [typed] { species.push(:typed, position, 0) }
  species.decisions = List.filled(others.size, Decision.undecided) + [decision]
  assessor.assess(species, true)
  [finding] =
    assessor.findings.filter(found => found.record == others.size) else panic("not just one")
  (finding.verdict, finding.repairs.map(repair => repair.position))
}

test "a right record is accepted with no repair, wherever it is, even with no population" {
  home = disk(-19.0, 47.0, 200.0, each(0, 20))
  expect decided(home, at(each(-19.0, 19.0, 60.0), 47.0), :right) == (:reviewed_right, [])
}

test "a wrong record is questioned, wherever it is, even with no population" {
  home = disk(-19.0, 47.0, 200.0, each(0, 20))
  typed = each(at(-19.0, 47.0), at(0.0, 0.0), at(95.0, 47.0))
  expect decided(home, typed, :wrong) == (:reviewed_wrong, [])
}

test "a wrong record gets its repairs even if it's within a population" {
  expect decided(disk(52.0, 0.0, 200.0, 20), at(52.1, 0.8), :wrong).1 == [at(52.1, -0.8)]
  expect decided(disk(80.0, 0.0, 200.0, 20), at(80.0, 1e-7), :wrong).1 == [at(80.0, -1e-7)]
}

test "a wrong record gets no repair that leaves it at the same place" {
  typed = each(at(30.0, 30.0), at(-17.0, 180.0), at(90.0, 40.0), at(-90.0, 40.0), at(-90.0, 90.0))
  expect decided(List.filled(10, typed), typed, :wrong) == (:reviewed_wrong, [])
}
