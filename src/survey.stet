// Finds one species' established populations among its records.
import ./cloud { Cloud }
import ./globe { Direction, Position }
import ./grid { Kilometers, Reach }
import ./links
import ./range { Population, Range }

pub type MinRecords = Int where it >= 2

pub const default_gap_km = 500
pub const default_min_records = 10

pub data Rules {
  gap_km: Kilometers = default_gap_km,  // the longest step between records of one population
  min_records: MinRecords = default_min_records,
}

// A population whose records are all from one spot still has some room around it.
const min_extent_km = 10.0

// A group of records that's a population unless it turns out to be an echo of another.
data Candidate { population: Population, support: Int, is_one_sided: Bool, core: Cloud }

// `collections` has the number of each position's collection.
pub fn survey(positions: [Position], collections: [u32], rules: Rules) -> Range {
  require collections.size == positions.size

  reach = Reach.new(rules.gap_km)
  var candidates = cores(positions, rules).map(core => describe(core, collections))
  candidates.sort_by(candidate => {
    (-candidate.support, -candidate.population.records, candidate.population.middle)
  })

  var range = Range.new(reach)
  for candidate in candidates {
    if not is_echo(candidate, positions, range) {
      range.establish(candidate.population, links.thin(candidate.core, reach).directions)
    }
  }

  range
}

// Links the records into groups and trims each group. What's trimmed away is linked again, since
// it may be a second population, or the thinly sampled country around a busy field station.
fn cores(positions: [Position], rules: Rules) -> List<Cloud> {
  reach = Reach.new(rules.gap_km)
  spared = globe.separation_of_km(F64(rules.gap_km) / 2.0)
  var cores = List<Cloud>(), pending: List<Cloud> = [Cloud.of(positions)]
  while pending.pop() is some(records) {
    if records.size() < rules.min_records { continue }
    for group in links.groups(records, reach, rules.min_records) {
      cloud.Trimmed { core, distant } = group.trim(spared)
      if core.size() >= rules.min_records { cores.push(core) }
      pending.push(distant)
    }
  }

  cores
}

fn describe(core: Cloud, collections: [u32]) -> Candidate {
  var records_by_collection = Map<u32, Int>()
  for id in core.ids { records_by_collection.increment(collections[id]) }

  // Each collection is one witness. Doubling its records adds only a point, so that a single
  // careless collection doesn't outvote several that agree.
  var support = 0
  for _, count in records_by_collection { support += u64(count).bit_width() }
  is_one_sided = records_by_collection.any((_, count) => 4 * count >= 3 * core.size())

  sum = core.sum()
  middle = sum.middle()
  farthest = core.separations(middle).max() else panic("a core has records")
  population = Population {
    middle,
    spread_km: sum.spread_km(),
    extent: max(farthest, globe.separation_of_km(min_extent_km)),
    records: core.size(),
    collections: records_by_collection.size,
  }

  Candidate { population, support, is_one_sided, core }
}

// A mistake that's made often enough builds a mirror image of a real population. A candidate is
// such an echo if two thirds of its records can be repaired into populations that outweigh it.
// `range` has the populations with more support than it.
fn is_echo(candidate: Candidate, positions: [Position], range: Range) -> Bool {
  if range.populations.is_empty() { return false }

  var unexplained = 0
  for id in candidate.core.ids {
    repairs = range.repairs(positions[id])
    if not repairs.any(repair => outweighs(range.populations[repair.population], candidate)) {
      unexplained += 1
      if 3 * unexplained > candidate.core.size() { return false }
    }
  }

  true
}

// Real populations can mirror each other. So unless a candidate is one-sided, with three quarters
// of its records from one collection, it takes several collections and twice the records to
// overrule it.
fn outweighs(better_supported: Population, candidate: Candidate) -> Bool {
  is_much_larger = better_supported.records >= 2 * candidate.population.records
  candidate.is_one_sided or (better_supported.collections > 1 and is_much_larger)
}
