// A slow, plain version of the CSV reports, which holds everything and compares every pair. It
// shares only the program's smallest parts: rows, numbers, directions, cubes and mistakes.
import ./circle { Circle }
import ./cloud { Sum }
import ./degrees
import ./evidence { Evidence }
import ./globe { Direction, Position }
import ./grid { Lattice, Reach }
import ./layout { Layout, layout_of }
import ./mistakes { Mistake }
import ./profile { Profile }
import ./range { Repair }
import ./records { Decision }
import ./rows
import ./survey { Rules }

pub data Point { position: Position, collection: List<u8>, decision: Decision = :undecided }

pub data Established { population: Profile, stand_ins: List<Direction> }

fn Point.direction(self) -> Direction { @position.direction() }

fn Point.separation(self, from: Direction) -> Int { globe.separation(@direction(), from) }

fn sum(points: [Point]) -> Sum {
  Sum {
    x: points.sum(point => Int(point.direction().x)),
    y: points.sum(point => Int(point.direction().y)),
    z: points.sum(point => Int(point.direction().z)),
    count: points.size,
  }
}

fn median(points: [Point], from: Direction) -> Int {
  points.map(point => point.separation(from)).sorted()[points.size / 2]
}

// Returns the least direction in each cube.
pub fn stand_ins(points: [Point], reach: Reach) -> Map<Int, Direction> {
  var least = Map<Int, Direction>()
  for point in points {
    direction = point.direction()
    edit stand_in = least.get_or_insert(Lattice.new(reach.chord / 4).cube(direction), direction)
    if direction < stand_in { stand_in = direction }
  }

  least
}

fn groups(points: [Point], reach: Reach) -> List<List<Point>> {
  by_cube = stand_ins(points, reach)
  var first_of = Map<Int, Int>()
  for first, start in by_cube {
    if first_of.has(first) { continue }
    var frontier: List<Direction> = [start]
    while frontier.pop() is some(from) {
      for cube, stand_in in by_cube {
        if globe.separation(stand_in, from) <= reach.separation and not first_of.has(cube) {
          first_of[cube] = first
          frontier.push(stand_in)
        }
      }
    }
  }

  lattice = Lattice.new(reach.chord / 4)
  points.group_by(point => first_of.get(lattice.cube(point.direction())) else -1).values()
}

fn extent(points: [Point]) -> Int {
  middle = sum(points).middle()
  max(points.map(point => point.separation(middle)).max() else 0, globe.separation_of_km(10.0))
}

// `angle` is the latitude, or else the longitude, and then east stands for north.
fn without_north(
  group: [Point],
  rules: Rules,
  angle: fn(Position) -> Int,
  restored: fn(Position) -> Position,
) -> List<Point> {
  north = group.filter(point => angle(point.position) > 0)
  south = group.filter(point => angle(point.position) < 0)
  is_suspect = group.all(point => angle(point.position).abs() >= 2_500_000)
    and north.size >= 3
    and shares(north).any(count => 4 * count >= 3 * north.size)
    and south.size >= rules.min_records
    and not has_right(north)
    and (has_right(south) or (support(south), south.size) > (support(north), north.size))
  if not is_suspect { return copy group }

  (middle, limit) = (sum(south).middle(), extent(south))
  inside =
    north.count(point => globe.separation(restored(point.position).direction(), middle) <= limit)
  if 3 * inside >= 2 * north.size { south } else { copy group }
}

fn without_mirror_images(group: [Point], rules: Rules) -> List<Point> {
  rest = without_north(
    group,
    rules,
    typed => typed.latitude,
    typed => Position { ..typed, latitude: -typed.latitude },
  )
  if rest.any(point => Int(point.position.longitude).abs() > 900_000_000) { return rest }
  without_north(
    rest,
    rules,
    typed => typed.longitude,
    typed => Position { ..typed, longitude: -typed.longitude },
  )
}

// Returns every group once it's trimmed, however small.
fn cores(points: [Point], rules: Rules) -> List<List<Point>> {
  spared = globe.separation_of_km(F64(rules.gap_km) / 2.0)
  var found = List<List<Point>>(), pending: List<List<Point>> = [copy points]
  while pending.pop() is some(rest) {
    for linked in groups(rest, Reach.new(rules.gap_km)) {
      group = without_mirror_images(linked, rules)
      var middle = sum(group).middle()
      for _ in 0..3 {
        limit = median(group, middle)
        middle = sum(group.filter(point => point.separation(middle) <= limit)).middle()
      }

      edge = max(Int(spared), 16 * min(median(group, middle), 1 << 58) + 15)
      found.push(group.filter(point => point.separation(middle) <= edge))
      pending.push(group.filter(point => point.separation(middle) > edge))
    }
  }

  found
}

fn shares(core: [Point]) -> List<Int> {
  core.group_by(point => copy point.collection).map((_, share) => share.size)
}

fn support(core: [Point]) -> Int { shares(core).sum(count => u64(count).bit_width()) }

fn has_right(points: [Point]) -> Bool { points.any(point => point.decision is :right) }

pub fn established(points: [Point], rules: Rules) -> List<Established> {
  reach = Reach.new(rules.gap_km)
  var found = List<Established>(), with_small = List<Established>()
  for core in cores(points.filter(point => point.decision is not :wrong), rules).sorted_by(core => {
    (-Int(has_right(core)), -support(core), -core.size, sum(core).middle())
  }) {
    is_one_sided = shares(core).any(count => 4 * count >= 3 * core.size)
    overruling = found.filter(other => {
      rival = other.population.evidence
      is_tied = rival.support == support(core) and rival.records == core.size
      rival.is_confirmed
        or (not is_tied
          and (is_one_sided or (rival.collections > 1 and rival.records >= 2 * core.size)))
    })

    explained = core.count(point => {
      population_at(found, point.position, reach) is none
        and not repairs(overruling, point.position, reach).is_empty()
    })

    better = with_small.filter(other => {
      rival = other.population.evidence
      rival.is_confirmed or (rival.support, rival.records) > (support(core), core.size)
    })

    explained_with_small = core.count(point => {
      population_at(with_small, point.position, reach) is none
        and not repairs(better, point.position, reach).is_empty()
    })

    is_small = core.size < rules.min_records
    is_copy =
      3 * explained >= 2 * core.size or (is_one_sided and 2 * explained_with_small >= core.size)
    if is_copy and not is_small and not has_right(core) { continue }
    population = Profile {
      circle: Circle { sum: sum(core), middle: sum(core).middle(), extent: extent(core) },
      evidence: Evidence {
        records: core.size,
        collections: u32(shares(core).size),
        support: support(core),
        is_confirmed: has_right(core),
        is_one_sided,
      },
    }

    one = Established { population, stand_ins: stand_ins(core, reach).values() }
    if not is_small { found.push(one) }
    with_small.push(one)
  }

  found
}

// Where populations overlap, this is the lowest-numbered.
pub fn population_at(range: [Established], position: Position, reach: Reach) -> Size? {
  if not position.is_on_globe() or position.is_placeholder() { return none }
  target = position.direction()
  range.find_where(one => {
    globe.separation(target, one.population.circle.middle) <= one.population.circle.extent
      and one.stand_ins.any(stand_in => globe.separation(stand_in, target) <= reach.separation)
  })
}

// Spells each place on the globe in just one way.
fn spelled(position: Position) -> (Int, Int) {
  is_pole = Int(position.latitude).abs() == 900_000_000
  (position.latitude, if is_pole { 0 } else { Int(position.longitude).floor_mod(3_600_000_000) })
}

pub fn repairs(
  range: [Established],
  typed: Position,
  reach: Reach,
  decision: Decision = :undecided,
) -> List<Repair> {
  var found = List<Repair>()
  if decision is :right { return found }
  if decision is :undecided and population_at(range, typed, reach) is not none { return found }
  for mistake in Mistake.all {
    position = mistake.undo(typed) else continue
    if decision is :wrong and spelled(position) == spelled(typed) { continue }
    population = population_at(range, position, reach) else continue
    if found.all(earlier => earlier.position != position) {
      found.push(Repair { mistake, position, population })
    }
  }

  found
}

// `verdict` is the last two cells of the records report.
data Specimen {
  cells: Text,
  species: List<u8> = [],
  collection: List<u8> = [],
  position: Position? = none,
  decision: Decision = :undecided,
  verdict: Text = "",
  repairs: List<Repair> = [],
}

fn name_in(cell: [u8], dialect: rows.Dialect) -> List<u8> {
  name = dialect.unwrap(cell).trim()
  if dialect.is_quoted(cell) { name.replace("\"\"", "\"") } else { copy name }
}

fn specimen_in(row: rows.Row, layout: Layout) -> Specimen {
  dialect = layout.dialect
  var cells = copy "{row.line},".bytes
  if layout.id is some(column) { dialect.copy_cell(row.cell(column), edit cells) }
  for column in [layout.species, layout.collection, layout.latitude, layout.longitude] {
    cells.push(',')
    dialect.copy_cell(row.cell(column), edit cells)
  }

  var specimen = Specimen { cells: cells.utf8_lossy() }
  if row.size() != layout.width {
    return Specimen { ..specimen, verdict: "unassessed,wrong number of cells" }
  }

  specimen.species = name_in(row.cell(layout.species), dialect)
  specimen.collection = name_in(row.cell(layout.collection), dialect)
  north = degrees.parse(dialect.unwrap(row.cell(layout.latitude)))
  match (north, degrees.parse(dialect.unwrap(row.cell(layout.longitude)))) {
    (:valid(latitude), :valid(longitude)) => specimen.position = Position { latitude, longitude }
    (:not_a_number, _) | (_, :not_a_number) => specimen.verdict = "unassessed,unreadable coordinate"
    (:blank, _) | (_, :blank) => specimen.verdict = "unassessed,missing coordinate"
    else => specimen.verdict = "questioned,off the globe"
  }

  specimen
}

fn verdict(position: Position, species: [u8], range: [Established], reach: Reach) -> Str {
  if not position.is_on_globe() { return "questioned,off the globe" }
  if position.is_placeholder() { return "questioned,both coordinates are zero" }
  if species.is_empty() { return "unassessed,no species" }
  if range.is_empty() { return "unassessed,no established population" }
  if population_at(range, position, reach) is none { return "questioned,outside every population" }
  "accepted,"
}

fn name_and_counts(name: [u8], specimens: [Specimen]) -> Text {
  counts = ["", "accepted", "questioned", "unassessed"].map(
    status => "{specimens.count(specimen => specimen.verdict.starts_with(status))}"
  )
  "{name_cell(name)},{counts.join(",")}"
}

fn name_cell(name: [u8]) -> Text {
  var cell = List<u8>()
  rows.write_cell(name, edit cell)
  cell.utf8_lossy()
}

fn angle_cell(angle: F64) -> Text { angle.to_fixed(3).replace("-0.000", "0.000") }

fn Specimen.applies_to(self, other: Specimen) -> Bool {
  not @species.is_empty()
    and @position is not none
    and @species == other.species
    and @collection == other.collection
    and @position == other.position
}

// Gives the specimens their decisions, and returns the rows of that report.
fn decide(edit specimens: [Specimen], decided: Str) -> Text {
  layout = layout_of("species,collection,latitude,longitude,decision")
  var report = ""
  rows.each_row(decided, :csv, 2, row => {
    word = row.cell(4).utf8_lossy()
    decision = Decision.from_name(word) else return
    subject = specimen_in(row, layout)
    for edit specimen in specimens {
      if subject.applies_to(specimen) { specimen.decision = decision }
    }

    cells = List.filled_by(5, column => row.cell(column).utf8_lossy()).join(",")
    report.add("{row.line},{cells},{specimens.count(specimen => subject.applies_to(specimen))}\n")
  })

  report
}

// Returns the rows of each CSV report, by its name, with the default threshold for a habit.
// `decided` has valid rows, as `made_up.decisions` writes them.
pub fn reports(input: Str, rules: Rules, decided: Str? = none) -> Map<Text, Text> {
  (header, body) = input.cut('\n')
  layout = layout_of(header.trim_suffix("\r"))
  reach = Reach.new(rules.gap_km)
  var specimens = List<Specimen>()
  rows.each_row(body else "", layout.dialect, 2, row => specimens.push(specimen_in(row, layout)))

  decisions = decide(edit specimens, decided else "")
  var ranges = Map<List<u8>, List<Established>>()
  for species, own in specimens.group_by(specimen => copy specimen.species) {
    points = own.filter_map(specimen => {
      position = try specimen.position
      if species.is_empty() or not position.is_on_globe() or position.is_placeholder() {
        return none
      }

      Point { position, collection: specimen.collection, decision: specimen.decision }
    })

    ranges[species] = established(points, rules)
  }

  var records = "", repairs_made = "", species_rows = "", populations = "", collections = ""
  for edit specimen in specimens {
    range = ranges.get(specimen.species) else panic("every species has a range")
    if specimen.position is some(typed) {
      specimen.verdict = match specimen.decision {
        :undecided => verdict(typed, specimen.species, range, reach)
        :right => "accepted,reviewed as right"
        :wrong => "questioned,reviewed as wrong"
      }

      specimen.repairs = repairs(range, typed, reach, specimen.decision)
    }

    records.add("{specimen.cells},{specimen.verdict}\n")
    for repair in specimen.repairs {
      meant = repair.position
      km = globe.km_between(meant.direction(), range[repair.population].population.circle.middle)
      repairs_made.add("{specimen.cells},{repair.mistake.name},{degrees.format(meant.latitude)},")
      repairs_made.add(
        "{degrees.format(meant.longitude)},{repair.population + 1},{km.to_fixed(0)}\n"
      )
    }
  }

  for name, range in ranges {
    own = specimens.filter(specimen => specimen.species == name)
    species_rows.add("{name_and_counts(name, own)},{range.size}\n")
    for index, one in range {
      Profile { circle: Circle { middle, sum: total, extent }, evidence } = one.population
      populations.add("{name_cell(name)},{index + 1},{evidence.records},{evidence.collections},")
      populations.add("{angle_cell(middle.latitude())},{angle_cell(middle.longitude())},")
      populations.add(
        "{total.spread_km().to_fixed(0)},{globe.km_of_separation(F64(extent)).to_fixed(0)}\n"
      )
    }
  }

  for name, own in specimens.group_by(specimen => copy specimen.collection) {
    assessed = own.count(specimen => not specimen.verdict.starts_with("unassessed"))
    var recurring = List<Str>()
    collections.add(name_and_counts(name, own))
    for mistake in Mistake.all {
      count = own.count(specimen => specimen.repairs.first()?.mistake == mistake)
      collections.add(",{count}")
      if count >= 3 and 100 * count >= assessed { recurring.push(mistake.name) }
    }

    collections.add(",{recurring.join(" ")}\n")
  }

  var by_name: Map<Text, Text> = Map.of_pairs([
    ("records", records),
    ("repairs", repairs_made),
    ("species", species_rows),
    ("populations", populations),
    ("collections", collections),
  ])

  if decided is not none { by_name["decisions"] = decisions }
  by_name
}
