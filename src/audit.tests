import ./archive { Batch }
import ./helpers { at, disk, haversine_km, header, lines }
import ./layout { Layout }

fn audited(text: Str) -> Audit {
  var records = Archive.new()
  records.append(Batch.parse(text, 2, Layout.of(header)))
  Audit.of(records, Rules {})
}

fn frogs() -> Text { lines("frog", "A", disk(-19.0, 47.0, 200.0, 20)) }

table Case            | line: Str          | verdict: Verdict  | repairs: Int {
  good                | "frog,B,-19,47"    | :within           | 0
  lost_minus          | "frog,B,19,47"     | :outlier          | 1
  extra_minus         | "frog,B,-19,-47"   | :outlier          | 0
  beyond_a_pole       | "frog,B,95,47"     | :off_globe        | 0
  beyond_180          | "frog,B,-19,407"   | :off_globe        | 0
  zeros               | "frog,B,0,0.0"     | :placeholder      | 0
  rare_species        | "toad,B,19,47"     | :no_population    | 0
  rare_and_impossible | "toad,B,100,47"    | :off_globe        | 0
  nameless            | ",B,-19,47"        | :no_species       | 0
  half_blank          | "frog,B,-19,"      | :blank            | 0
  words               | "frog,B,19 S,47 E" | :not_a_number     | 0
  short               | "frog,-19,47"      | :wrong_cell_count | 0
}

test "each kind of record gets its verdict" {
  case = each(Case.all)
  audit = audited("{frogs()}{case.line}")
  expect audit.verdicts == List.filled(20, Verdict.within) + [case.verdict]
  expect audit.findings.map(finding => (Int(finding.record), finding.repairs.size))
    == if case.verdict.status is :questioned { [(20, case.repairs)].list() } else { [] }
}

test "neither placeholders nor nameless records add up to a population" {
  audit = audited("frog,A,0,0\n,A,5,5\n".repeat(30))
  expect audit.ranges.all(range => range.populations.is_empty())
}

test "a swap that put the latitude beyond a pole is repaired" {
  audit = audited("{lines("skink", "A", disk(-33.0, 150.0, 150.0, 20))}skink,B,150.2,-33.1")
  expect audit.verdicts[20] == :off_globe
  expect audit.findings[0].repairs
    == [Repair { mistake: :swapped, position: at(-33.1, 150.2), population: 0 }]
}

// The test knows where the population was planted, and uses nothing that the program measured.
test "a repair lands where the species really is, and a planted mistake is undone" (
  north: i8,
  east: i16,
  swaps: Bool,
  strays: List<Position>,
) {
  (latitude, longitude) = (F64(north % 70), F64(east % 181))
  truth = at(latitude, longitude)
  typed = if swaps { at(longitude, latitude) } else { at(latitude.abs(), longitude.abs()) }

  // There are nine of these at most, so they can't be a population of their own.
  others = ([typed] + strays.first_items(8).list()).filter(
    other => not other.is_on_globe() or haversine_km(other, truth) > 800.0
  )
  audit =
    audited(lines("frog", "A", disk(latitude, longitude, 150.0, 20)) + lines("frog", "B", others))

  expect audit.verdicts[..20].all(verdict => verdict is :within)
  expect audit.findings.map(finding => finding.record)
    == List<Size>.filled_by(others.size, i => 20 + i)
  for finding in audit.findings {
    expect finding.repairs.all(repair => haversine_km(repair.position, truth) < 170.0)
  }

  if others.first() == typed {
    expect audit.findings[0].repairs.any(repair => repair.position == truth)
  }
}
