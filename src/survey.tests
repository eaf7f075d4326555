import random
import ./helpers { at, disk, plot }
import ./made_up
import ./mistakes { Mistake }
import ./plain
import ./range { check_repairs }
import ./records { Decision }

// Some records, which are dealt out in turn to the collections with these numbers.
data Source { positions: List<Position>, collections: List<u32>, decision: Decision }

fn source(
  take positions: List<Position>,
  collections: [u32] = [1, 2, 3],
  decision: Decision = :undecided,
) -> Source {
  Source { positions, collections: copy collections, decision }
}

fn records_of(sources: [Source]) -> Records {
  var species = Records {}
  for from in sources {
    for i, position in from.positions {
      species.push(:typed, position, from.collections[i % from.collections.size])
      species.decisions.push(from.decision)
    }
  }

  species
}

fn surveyed(sources: [Source], rules: Rules = Rules {}) -> Range {
  var surveyor = Surveyor.new(rules)
  surveyor.survey(records_of(sources))
  surveyor.range
}

fn sizes(sources: [Source], rules: Rules = Rules {}) -> List<Size> {
  surveyed(sources, rules).populations.map(population => population.evidence.records)
}

fn madagascar(count: Size) -> List<Position> { disk(-19.0, 47.0, 200.0, count) }

fn mirrored(count: Size) -> List<Position> { disk(19.0, 47.0, 200.0, count) }

test "a population takes ten records" {
  expect sizes([source(madagascar(10))]) == [10]
  expect sizes([source(madagascar(each(0, 1, 9)))]).is_empty()
}

test "strays don't change a population at all" {
  strays: List<Position> = [at(19.0, 47.0), at(47.0, -19.0), at(-19.0, -47.0), at(-24.5, 47.0)]
  expect surveyed([source(madagascar(40)), source(strays, [1])]).populations
    == surveyed([source(madagascar(40))]).populations
}

// Each stray is linked to the last, so most of them have to be trimmed away.
test "a trail of strays that leads out of a population doesn't change it" (heading: u8, count: u8) {
  turn = F64(heading) / 256.0 * 6.283
  trail = List.filled_by(1 + count % 6, step => {
    degrees = 4.0 + 3.0 * F64(step)
    at(-19.0 + degrees * turn.sin(), 47.0 + degrees * turn.cos())
  })

  home = disk(-19.0, 47.0, 100.0, 40)
  expect surveyed([source(home), source(trail, [1])]).populations
    == surveyed([source(home)]).populations
}

test "a population that spans the date line is one population" {
  [fiji] = surveyed([source(disk(-17.0, 180.0, 300.0, 100))]).populations else panic("not just one")
  expect fiji.evidence.records == 100 and fiji.circle.sum.spread_km().is_near(212.0, 1.0)
  expect globe.km_between(fiji.circle.middle, at(-17.0, 180.0).direction()) < 5.0
}

test "a population spans the date line at any latitude, however little is on one side" (
  north: i8,
  shift: i8,
) {
  gap_km = each(5, 100, 500)
  radius_km = 2.0 * F64(gap_km)
  middle = 180.0 + F64(shift) / 160.0 * radius_km / 111.195
  positions = disk(F64(north % 71), middle, radius_km, 200)
  expect positions.any(position => position.longitude < 0)
    and positions.any(position => position.longitude > 0)

  expect sizes([source(positions, [0])], Rules { gap_km }) == [200]
}

test "a range all around the pole is one population" {
  expect sizes([source(List.filled_by(180, i => at(70.0, F64(i) * 2.0 - 180.0)))]) == [180]
}

test "a small introduced population is established beside the native one" {
  expect sizes([source(disk(-41.0, 174.0, 99.0, 12), [7]), source(disk(50.0, 9.0, 700.0, 300))])
    == [300, 12]
}

test "a busy field station doesn't make outliers of the country around it" {
  country = disk(50.0, 9.0, 900.0, 80)
  range = surveyed([source(disk(50.0, 9.0, 5.0, 500)), source(country)])
  expect country.all(position => range.population_at(position) is not none)
}

test "one collection's repeated mistake isn't a population, even if it has the most records" {
  expect sizes([source(madagascar(60)), source(mirrored(each(10, 60, 500)), [9])]) == [60]
  expect sizes([source(madagascar(60)), source(disk(47.0, -19.0, 120.0, 500), [9])]) == [60]
}

test "a minus sign that a collection keeps adding makes a population, as no repair removes one" {
  expect sizes([source(mirrored(60)), source(madagascar(20), [9])]) == [60, 20]
}

test "a slip or two elsewhere doesn't vouch for one collection's repeated mistake" {
  expect sizes([source(madagascar(60)), source(mirrored(40), [9]), source(mirrored(2), [1, 2])])
    == [60]
}

test "a mistake that every collection makes now and then isn't a population" {
  expect sizes([source(madagascar(300)), source(mirrored(30))]) == [300]
}

// The country has the most support, but too few records to overrule the mirror image by itself.
test "good records from the country around a station don't vouch for the station's mirror image" {
  station = source(disk(-19.0, 47.0, 20.0, 300), [1, 2])
  mirror = source(disk(19.0, 47.0, 15.0, 14), [1, 2])
  country = source(disk(-19.0, 47.0, 700.0, 24), List.filled_by(12, i => u32(10 + i)))
  expect sizes([station, mirror]) == [300]
  expect sizes([station, mirror, country]) == [21, 303]
}

test "a station's mirror image isn't a population, whatever else is found in its hemisphere" (
  seed: u32,
) {
  var rng = random.new(seed)
  (north, east) = (20.0 + 30.0 * rng.float(), 360.0 * rng.float() - 180.0)
  var sources: List<Source> = [
    source(disk(-north, east, 20.0, 300), [1, 2]),
    source(disk(north, east, 15.0, 10 + rng.below(30)), [1, 2]),
  ]

  for _ in 0..rng.below(3) {
    country = disk(-north, east, 900.0 * rng.float(), 10 + rng.below(40))
    sources.push(source(country, List.filled_by(1 + rng.below(20), i => u32(10 + i))))
  }

  // With this many more populations, a range uses its grid.
  for island in 0..each(0, 36) {
    place = at(-3.0, 10.0 * F64(island) - 180.0)
    sources.push(source(List.filled(30, place), List.filled_by(15, i => u32(40 + i))))
  }

  expect surveyed(sources).populations.all(population => population.circle.middle.latitude() < 0.0)
}

test "a repeated mistake near the equator isn't a population, though it's linked to the real one" {
  expect sizes([source(disk(-1.9, 30.0, 60.0, 70)), source(disk(1.9, 30.0, 60.0, 30), [9])]) == [70]
}

// The copy may be too near to be trimmed, linked but distant, or a group of its own.
test "a collection's lost signs never change a population that keeps clear of the line" (
  seed: u32,
) {
  var rng = random.new(seed)
  radius_km = 5.0 + 100.0 * rng.float()
  clear = 0.26 + radius_km / 110.0
  (south, west) = (clear + 4.0 * rng.float().powi(2), clear + 4.0 * rng.float().powi(2))
  var truth = disk(-south, -west, radius_km, 12 + rng.below(50))
  rng.shuffle(edit truth)
  loses_latitude = each(true, false)
  slips = List.filled_by(3 + rng.below(100), i => {
    meant = truth[i % truth.size]
    if loses_latitude {
      Position { ..meant, latitude: -meant.latitude }
    } else {
      Position { ..meant, longitude: -meant.longitude }
    }
  })

  range = surveyed([source(truth), source(slips, [9])])
  expect range.populations == surveyed([source(truth)]).populations
  for i, slip in slips {
    expect range.population_at(slip) is none
    expect range.repairs(slip).any(repair => repair.position == truth[i % truth.size])
  }
}

test "a mirror image is set aside if two of three fit, even at the very edge of the circle" {
  truth = plot(-0.9, 30.0, 12)
  meant = each(truth)
  slip = Position { ..meant, latitude: -meant.latitude }
  expect sizes([source(truth), source([slip, slip, at(0.3, 30.0)], [9])]) == [12]
}

test "an eastern mirror image is looked for as far as 90 degrees" {
  (east, records) = each((90.0, 10), (90.0000001, 13))
  truth = source(List.filled(10, at(89.5, -east)))
  expect sizes([truth, source(List.filled(3, at(89.5, east)), [9])]) == [records]
}

test "a mirror image is set aside from what's trimmed and linked again too" {
  station = source(disk(0.0, 33.0, 5.0, 100))
  expect sizes([station, source(plot(-0.9, 30.0, 12)), source(List.filled(4, at(1.0, 29.9)), [9])])
    == [100, 12]
}

test "a group stays one without its mirror image, even if only that linked it" {
  ends = source(List.filled(10, at(-0.3, 30.0)) + List.filled(10, at(-0.3, 31.2)))
  expect sizes([ends], Rules { gap_km: 100 }) == [10, 10]
  expect sizes([ends, source(List.filled(3, at(0.3, 30.6)), [9])], Rules { gap_km: 100 }) == [20]
}

test "a population that spans the date line is one, whoever collected each side" (seed: u32) {
  var rng = random.new(seed)
  north = made_up.pick(edit rng, [-89.0, -17.0, -0.5, 0.1, 65.0])
  west = plot(north, -179.0 - 0.3 * rng.float(), 10 + rng.below(11))
  east = west[rng.below(8)..].map(place => Position { ..place, longitude: -place.longitude })
  western = List.filled_by(each(1, 3), i => u32(i))
  eastern = List.filled_by(each(1, 3), i => u32(10 + i))
  expect sizes([source(west, western), source(east, eastern)]) == [west.size + east.size]
}

// Returns a few plots, which more or less mirror each other across either line or both. Their
// sizes, collections and places are often right at a limit.
fn near_mirrors(edit rng: random.Rng) -> List<Source> {
  south = made_up.pick(edit rng, [0.0, 0.2499999, 0.25, 0.25, 1.0, 2.0, 19.0, 89.0])
  west = made_up.pick(edit rng, [0.0, 0.2499999, 0.25, 0.25, 1.0, 2.0, 90.0, 178.0])
  List.filled_by(2 + rng.below(3), number => {
    step = made_up.pick(edit rng, [0.0, 0.03, 0.1, 0.1])
    is_north = number > 0 and rng.below(2) == 0
    is_east = number > 0 and rng.below(2) == 0
    positions = plot(-south, -west, 2 + rng.below(14), step: (step, step)).map(place => Position {
      latitude: if is_north { -place.latitude } else { place.latitude },
      longitude: if is_east { -place.longitude } else { place.longitude },
    })

    source(positions, List.filled(1 + rng.below(4), u32(rng.below(4))) + [u32(rng.below(4))])
  })
}

test "near the equator and the prime meridian, the populations are the plain version's" (
  seed: u32,
) {
  var rng = random.new(seed)
  for _ in 0..20 {
    sources = near_mirrors(edit rng)
    rules = Rules {
      gap_km: made_up.pick(edit rng, [100, 500, 5000]),
      min_records: 2 + rng.below(9),
    }

    Records { positions, collections, .. } = records_of(sources)
    points = List.filled_by(positions.size, i => plain.Point {
      position: positions[i],
      collection: [u8(collections[i])],
    })

    model = plain.established(points.filter(point => point.position.is_usable()), rules)
    range = surveyed(sources, rules)
    expect range.populations == model.map(one => one.population)
    for typed in positions { check_repairs(range, model, typed) }
  }
}

test "mirrored populations are both real if several collections vouch for each" {
  expect sizes([source(madagascar(90)), source(mirrored(60))]) == [90, 60]
}

test "one collection doesn't overrule several that have equal shares" {
  expect sizes([source(madagascar(2000), [9]), source(mirrored(12), [1, 2])]) == [2000, 12]
}

test "a swapped copy that's only as well supported doesn't overrule the true records" {
  truth = madagascar(12)
  expect sizes([source(truth, [1]), source(truth.map(place => place.swapped()), [9])]) == [12, 12]
}

test "where the evidence for two groups is the same, neither is taken for a copy" (seed: u32) {
  var rng = random.new(seed)
  mistake = each(Mistake.all)
  typed = disk(10.0 + 10.0 * rng.float(), 40.0 + 20.0 * rng.float(), 100.0, 10 + rng.below(60))
  meant = typed.filter_map(place => mistake.undo(place))

  // The first collection has anything from a quarter of the records to all of them.
  holders = List.filled_by(1 + rng.below(4), i => u32(i)) + List.filled(rng.below(12), u32(0))
  expect sizes([source(typed, holders), source(meant, holders.map(holder => holder + 10))])
    == [typed.size, typed.size]
}

test "of two groups with equal support, the one with more records is the better supported" {
  expect sizes([source(madagascar(60), [1]), source(mirrored(40), [9])]) == [60]
}

test "the order of the records doesn't matter" (places: List<(i8, i8)>, seed: u8) {
  var positions = madagascar(12) + places.map(((north, east)) => at(F64(north % 9), F64(east % 9)))
  before = surveyed([source(positions, [1])]).populations
  var rng = random.new(seed)
  rng.shuffle(edit positions)
  expect surveyed([source(positions, [1])]).populations == before
}

test "wrong records aren't a population, and don't make up the numbers for one" {
  museum = source(List.filled(12, at(51.496, -0.176)), [9], :wrong)
  expect sizes([source(madagascar(10)), museum]) == [10]
  expect sizes([source(madagascar(9)), source(madagascar(1), [1], :wrong)]).is_empty()
}

// Returns a source for each record, in any order, and gives some of them a decision.
fn reviewed_mirrors(edit rng: random.Rng) -> List<Source> {
  species =
    records_of(near_mirrors(edit rng) + [source(made_up.positions(edit rng, rng.below(30)))])
  var sources = List.filled_by(species.size(), i => {
    source([species.positions[i]], [species.collections[i]], made_up.decision(edit rng))
  })

  rng.shuffle(edit sources)
  sources
}

test "the populations are those that deleting the wrong records would give" (seed: u32) {
  var rng = random.new(seed)
  for _ in 0..20 {
    sources = reviewed_mirrors(edit rng)
    rules = Rules {
      gap_km: made_up.pick(edit rng, [100, 500, 20_000]),
      min_records: 2 + rng.below(9),
    }

    expect surveyed(sources, rules).populations
      == surveyed(sources.filter(from => from.decision is not :wrong), rules).populations
  }
}

test "the populations are the plain version's when there are decisions" (seed: u32) {
  var rng = random.new(seed)
  for _ in 0..20 {
    sources = reviewed_mirrors(edit rng)
    rules = Rules {
      gap_km: made_up.pick(edit rng, [100, 500, 5000]),
      min_records: 2 + rng.below(9),
    }

    points = sources.map(from => plain.Point {
      position: from.positions[0],
      collection: [u8(from.collections[0])],
      decision: from.decision,
    })

    model = plain.established(points.filter(point => point.position.is_usable()), rules)
    expect surveyed(sources, rules).populations == model.map(one => one.population)
  }
}

fn right(position: Position, collection: u32) -> Source { source([position], [collection], :right) }

test "a confirmed group is never a copy, and comes first" {
  expect sizes([source(madagascar(300)), source(mirrored(9), [9]), right(at(19.0, 47.0), 9)])
    == [10, 300]
}

test "a confirmed group overrules any copy, until that's confirmed too" {
  sources = [source(madagascar(39), [9]), right(at(-19.0, 47.0), 9), source(mirrored(300))].list()
  expect sizes(sources) == [40]
  expect sizes(sources + [right(at(19.0, 47.0), 1)]) == [301, 40]
}

test "a confirmed group overrules a shared copy only if two thirds of that can be repaired" {
  (fitting, populations) = each((8, 1), (7, 2))
  north = List.filled(fitting, at(19.0, 47.0)) + List.filled(12 - fitting, at(19.0, 48.0))
  expect sizes([source(List.filled(10, at(-19.0, 47.0)), [9], :right), source(north)]).size
    == populations
}

test "a right record that's trimmed away neither confirms its group nor moves its middle" {
  home = source(disk(-19.0, 47.0, 50.0, 20))
  expect surveyed([home, right(at(-22.5, 47.0), 1)]).populations == surveyed([home]).populations
}

test "near the equator, a right record keeps the north, or else speaks for the south" {
  (south, north) = (source(plot(-0.9, 30.0, 12), [1]), source(List.filled(40, at(1.0, 29.9)), [9]))
  (in_south, in_north) = (right(at(-1.0, 29.9), 1), right(at(1.0, 29.9), 9))
  expect sizes([south, north]) == [52]
  expect sizes([south, in_south, north]) == [13]
  expect sizes([south, in_south, north, in_north]) == [54]
}

// The truth may be a population or a small group, and trimming may have parted it from another. Up
// to half of the copy is of a place where nobody else has been.
test "a collection's repeated mistake never becomes a population against better evidence" (
  seed: u32,
) {
  var rng = random.new(seed)
  for mistake in Mistake.all {
    min_records = made_up.pick(edit rng, [2, 3, 10, 10, 40])
    (north, east) = (10.0 + 10.0 * rng.float(), 40.0 + 20.0 * rng.float())
    size = min_records + rng.below(20)
    fitting = disk(north, east, 4.0, size - rng.below(size / 2 + 1))
    slips = fitting + disk(north + 0.5, east, 4.0, size - fitting.size)

    // Each true record is from its own collection, so this many are just better supported.
    enough = u64(size).bit_width() + 1
    (count, decision) = made_up.pick(edit rng, [
      (enough, Decision.undecided),
      (enough + rng.below(40), Decision.undecided),
      (1 + rng.below(enough), Decision.right),
    ])

    meant = disk(north, east, 4.0, count).filter_map(place => mistake.undo(place))
    distant = Position { ..meant[0], latitude: meant[0].latitude + 3 * per_degree }
    sources = [
      source(slips, [99]),
      source(meant, List.filled_by(count, i => u32(i)), decision),
      source(List.filled(made_up.pick(edit rng, [0, count / 2, 2 * count]), distant)),
    ]

    range = surveyed(sources, Rules { min_records })
    expect slips.all(slip => range.population_at(slip) is none)
    expect meant.all(place => not range.can_repair_into(place, _ => true))
    expect range.populations.all(population => population.evidence.records >= min_records)
  }
}

test "a station isn't a copy of the small group around it, though its mirror image is in that too" {
  country =
    List.filled_by(9, i => at(3.0 * (F64(i) * 0.698).sin(), 30.0 + 3.0 * (F64(i) * 0.698).cos()))
  expect sizes([source(List.filled(10, at(0.2, 30.0)), [9]), source(country)]) == [10]
}

test "a few slips from several collections overrule a real population, until it's confirmed" {
  sources =
    [source(madagascar(12), [9]), source(madagascar(9).map(place => place.swapped()))].list()
  expect sizes(sources).is_empty()
  expect sizes(sources + [right(at(-19.0, 47.0), 9)]) == [13]
}
