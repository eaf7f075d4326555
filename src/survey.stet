// Finds one species' established populations among its records.
import ./cloud { Cloud, Sum, lanes }
import ./globe { Direction, Position, Separation }
import ./grid { Kilometers, Reach }
import ./links { Linker }
import ./range { Population, Range }
import ./span { Span }
import ./trim { Edge, Trimmer }

pub type MinRecords = Int where it >= 2

pub const default_gap_km = 500
pub const default_min_records = 10

pub data Rules {
  gap_km: Kilometers = default_gap_km,  // the longest step between records of one population
  min_records: MinRecords = default_min_records,
}

// A population whose records are all from one spot still has some room around it.
const min_extent_km = 10.0

// A group of records that's a population unless it turns out to be an echo of another.
// A group that was trimmed has to be thinned again, so it has no `sites`.
data Candidate {
  population: Population,
  support: Int,
  is_one_sided: Bool,
  core: Span,
  sites: Span?,
}

// Surveys one species after another, and reuses its memory for each.
//
// `order` has the index of each of the species' records. It's rearranged as they're linked and
// trimmed, so that a group, a core or what's `pending` is always a span of it.
pub type Surveyor {
  pub readonly range: Range,
  pub readonly strays: List<u32> = [],  // the records that helped to establish no population
  min_records: MinRecords,
  spared: Separation,
  min_extent: Separation,
  linker: Linker,
  trimmer: Trimmer = Trimmer.new(),
  records: Cloud = Cloud.new(),
  selected: Cloud = Cloud.new(),
  order: List<u32> = [],
  pending: List<Span> = [],
  candidates: List<Candidate> = [],
  witnesses: Witnesses = Witnesses {},
}

pub fn Surveyor.new(rules: Rules) -> Surveyor {
  reach = Reach.new(rules.gap_km)
  Surveyor {
    range: Range.new(reach),
    min_records: rules.min_records,
    spared: globe.separation_of_km(F64(rules.gap_km) / 2.0),
    min_extent: globe.separation_of_km(min_extent_km),
    linker: Linker.new(reach, rules.min_records),
  }
}

// Sets `range` to the populations of these records. `collections` has the number of each one's
// collection. A position that isn't usable is passed over.
pub fn Surveyor.survey(edit self, positions: [Position], collections: [u32]) {
  require collections.size == positions.size

  if positions.size < @min_records { return @pass_over(positions.size) }
  @pass_over(0)
  @candidates.clear()
  @find_candidates(positions, collections)
  @candidates.sort_by(candidate => {
    (-candidate.support, -candidate.population.records, candidate.population.middle)
  })

  for number in 0..@candidates.size {
    candidate = @candidates[number]
    if @is_echo(candidate, positions) { @leave_out(candidate.core) } else { @establish(candidate) }
  }
}

// Takes this many records to have no populations.
pub fn Surveyor.pass_over(edit self, records: Size) {
  @range.clear()
  @strays.clear()
  for record in 0..records { @strays.push(u32(record)) }
}

inline fn Surveyor.leave_out(edit self, records: Span) {
  @strays.extend(@order[records.start..records.end])
}

// Links the records into groups and trims each group. What's trimmed away is linked again, since
// it may be a second population, or the thinly sampled country around a busy field station.
fn Surveyor.find_candidates(edit self, positions: [Position], collections: [u32]) {
  @records.fill(positions)
  @order.grow_to(positions.size, 0)
  @linker.clear()
  @linker.link(@records, edit @order[..positions.size])
  @trim_groups(Span { start: 0, end: positions.size }, collections)
  while @pending.pop() is some(distant) {
    indexes = copy @order[distant.start..distant.end]
    @selected.select(@records, indexes)
    @linker.link(@selected, edit @order[distant.start..distant.end])
    for edit index in @order[distant.start..distant.end] { index = indexes[index] }
    @trim_groups(distant, collections)
  }
}

// `linked` is the span of `order` that the linker has just filled.
fn Surveyor.trim_groups(edit self, linked: Span, collections: [u32]) {
  offset = linked.start
  @leave_out(Span { start: offset + (@linker.groups.last()?.records.end else 0), end: linked.end })
  for number in 0..@linker.groups.size {
    group = @linker.groups[number]
    var core = Span { start: offset + group.records.start, end: offset + group.records.end }
    var circle = @encircle(core), sites: Span? = group.sites
    if @trimmer.edge(@selected, circle.middle, circle.extent, @spared) is some(edge) {
      distant = Span { start: core.start + @move_distant_last(core, edge), end: core.end }
      if distant.size() >= @min_records { @pending.push(distant) } else { @leave_out(distant) }
      core.end = distant.start
      if core.size() < @min_records {
        @leave_out(core)
        continue
      }

      (circle, sites) = (@encircle(core), none)
    }

    backing = @witnesses.weigh(@order[core.start..core.end], collections)
    population = Population {
      middle: circle.middle,
      sum: circle.sum,
      extent: max(circle.extent, @min_extent),
      records: core.size(),
      collections: backing.collections,
    }

    is_one_sided = 4 * backing.largest_share >= 3 * core.size()
    @candidates.push(Candidate { population, support: backing.support, is_one_sided, core, sites })
  }
}

data Circle { sum: Sum, middle: Direction, extent: Separation }

// Leaves the records' directions in `selected`.
inline fn Surveyor.encircle(edit self, records: Span) -> Circle {
  @selected.select(@records, @order[records.start..records.end])
  sum = @selected.sum()
  middle = sum.middle()
  Circle { sum, middle, extent: @selected.farthest(middle) }
}

// Returns how many of the `selected` records aren't distant. Both kinds keep their order.
fn Surveyor.move_distant_last(edit self, records: Span, edge: Edge) -> Size {
  edit indexes = @order[records.start..records.end]
  var distant = List<u32>(), kept: Size = 0
  for i in 0..indexes.size {
    if globe.separation(@selected.direction(i), edge.middle) > edge.limit {
      distant.push(indexes[i])
    } else {
      indexes[kept] = indexes[i]
      kept += 1
    }
  }

  indexes[kept..].copy_from(distant)
  kept
}

fn Surveyor.establish(edit self, candidate: Candidate) {
  sites = candidate.sites else {
    @selected.select(@records, @order[candidate.core.start..candidate.core.end])
    @linker.thin(@selected)
  }

  @range.establish(candidate.population, @linker.sites[sites.start..sites.end])
}

// Counts records by collection. `counts` is all zeros between calls.
type Witnesses { counts: List<u32> = [], seen: List<u32> = [] }

data Backing { support: Int, collections: Size, largest_share: Size }

// Each collection is one witness. Doubling its records adds only a point, so that a single
// careless collection doesn't outvote several that agree.
fn Witnesses.weigh(edit self, records: [u32], collections: [u32]) -> Backing {
  var at: Size = 0
  while at < records.size {
    collection = collections[records[at]]
    start = at
    at += 1
    while at < records.size and collections[records[at]] == collection { at += 1 }
    @counts.grow_to(Int(collection) + 1, 0)
    if @counts[collection] == 0 { @seen.push(collection) }
    @counts[collection] += u32(at - start)
  }

  var backing = Backing { support: 0, collections: @seen.size, largest_share: 0 }
  for collection in @seen {
    count = replace(edit @counts[collection], 0)
    backing.support += count.bit_width()
    backing.largest_share = max(backing.largest_share, count)
  }

  @seen.clear()
  backing
}

// A mistake that's made often enough builds a mirror image of a real population. A candidate is
// such an echo if two thirds of its records can be repaired into populations that outweigh it.
// `range` has the populations with more support than it.
fn Surveyor.is_echo(self, candidate: Candidate, positions: [Position]) -> Bool {
  if not @range.populations.any(population => outweighs(population, candidate)) { return false }

  size = candidate.core.size()
  var explained = 0, seen = 0
  for records in @order[candidate.core.start..candidate.core.end].chunks(lanes) {
    var possible = @range.screen(positions, records)
    while possible != 0 {
      repairs = @range.repairs(positions[records[possible.trailing_zeros()]])
      possible &= possible - 1
      explained += Int(
        repairs.any(repair => outweighs(@range.populations[repair.population], candidate))
      )
    }

    seen += records.size
    if 3 * (seen - explained) > size { return false }
    if 3 * explained >= 2 * size { break }
  }

  true
}

// Real populations can mirror each other. So unless a candidate is one-sided, with three quarters
// of its records from one collection, it takes several collections and twice the records to
// overrule it.
fn outweighs(better_supported: Population, candidate: Candidate) -> Bool {
  is_much_larger = better_supported.records >= 2 * candidate.population.records
  candidate.is_one_sided or (better_supported.collections > 1 and is_much_larger)
}
