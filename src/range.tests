import random
import ./cloud { Sum }
import ./evidence { Evidence }
import ./helpers { at }
import ./made_up
import ./plain

fn Range.add_circle(edit self, middle: Position, radius_km: F64, stand_ins: [Position]) {
  population = Profile {
    circle: Circle {
      sum: Sum { x: 0, y: 0, z: 0, count: 10 },
      middle: middle.direction(),
      extent: globe.separation_of_km(radius_km),
    },
    evidence: Evidence {
      records: 10,
      collections: 1,
      support: 4,
      is_confirmed: false,
      is_one_sided: true,
    },
  }

  @add(population, stand_ins.map(stand_in => stand_in.direction()))
}

fn range_around(middles: [Position]) -> Range {
  var range = Range.new(Reach.new(500))
  for middle in middles { range.add_circle(middle, 200.0, [middle]) }
  range
}

test "a repair has to land inside the circle" {
  range = range_around([at(-20.0, 47.0)])
  expect range.repairs(at(21.7, 47.0))
    == [Repair { mistake: :latitude_minus, position: at(-21.7, 47.0), population: 0 }]
  expect range.repairs(at(21.9, 47.0)).is_empty()
}

test "a repair has to land near a record too" {
  var coast = Range.new(Reach.new(500))
  coast.add_circle(at(-35.0, -71.0), 2000.0, List.filled_by(30, i => at(-20.0 - F64(i), -71.0)))
  expect coast.repairs(at(45.0, -72.0)).size == 1
  expect coast.repairs(at(35.0, -85.0)).is_empty()
}

test "every plausible repair is listed once, simplest first" {
  range = range_around([at(30.0, -10.0), at(-10.0, 30.0), at(-40.0, 40.0)])
  expect range.repairs(at(10.0, 30.0)).map(repair => (repair.mistake, repair.population))
    == [(:latitude_minus, 1), (:swapped_longitude_minus, 0)]
  expect range.repairs(at(40.0, 40.0)).map(repair => repair.mistake) == [Mistake.latitude_minus]
}

// The cubes are about 1,000 km across, and the repair is at -20, 47.
test "where two populations hold a repair, the first is named, wherever their stand-ins are" {
  (first, second) = each(
    (at(-21.0, 48.0), at(-19.0, 46.0)),  // both are in its cube
    (at(-19.0, 46.0), at(-21.0, 48.0)),
    (at(-23.0, 47.0), at(-17.0, 47.0)),  // only the second is
    (at(-20.0, 51.0), at(-23.0, 47.0)),  // neither is
    (at(-23.0, 47.0), at(-20.0, 51.0)),
  )

  var range = Range.new(Reach.new(500))
  for middle in [first, second] { range.add_circle(middle, 450.0, [middle]) }

  // With this many more, the range uses its grid.
  for _ in 0..each(0, 40) { range.add_circle(at(70.0, -100.0), 10.0, [at(70.0, -100.0)]) }
  expect range.is_near_stand_in(0, at(-20.0, 47.0).direction())
    and range.is_near_stand_in(1, at(-20.0, 47.0).direction())
  expect range.repairs(at(20.0, 47.0)).map(repair => repair.population) == [0]
}

test "a record in one population doesn't count as repairable into another" {
  range = range_around([at(-20.0, 47.0), at(20.0, 47.0)])
  expect not range.can_repair_into(at(20.0, 47.0), _ => true)
}

test "a repair can land on the far side of the date line" {
  repairs = range_around([at(-17.0, 179.5)]).repairs(at(17.0, -179.5))
  expect repairs.map(repair => repair.position) == [at(-17.0, -179.5)]
}

test "neither 0, 0 nor a latitude beyond a pole is in a population" {
  range = range_around([at(0.1, 0.1), at(89.9, 0.0)])
  expect range.population_at(each(at(0.0, 0.0), at(90.1, 0.0))) is none
}

pub fn check_repairs(range: Range, model: [plain.Established], typed: Position) {
  expected = plain.repairs(model, typed, range.reach)
  expect range.population_at(typed) == plain.population_at(model, typed, range.reach)
  expect range.can_repair_into(typed, _ => true) == not expected.is_empty()
  if range.population_at(typed) is none { expect range.repairs(typed) == expected }
}

// With over 32 populations, a range uses its grid.
test "overlapping populations give the plain version's answers" (seed: u32, count: u8) {
  var rng = random.new(seed), range = Range.new(Reach.new(500)), model = List<plain.Established>()
  places =
    made_up.positions(edit rng, 60 + 3 * (Int(count) % 40)).filter(place => place.is_on_globe())
  for stand_ins in places[min(places.size, 60)..].chunks(3) {
    range.add_circle(stand_ins[0], 2000.0 * rng.float(), stand_ins)
    model.push(plain.Established {
      population: range.populations[model.size],
      stand_ins: stand_ins.map(stand_in => stand_in.direction()),
    })
  }

  for place in places.first_items(30) {
    typed = if rng.below(2) == 0 { place } else { place.swapped() }
    check_repairs(range, model, typed)
    if range.screen([typed], [0]) == 0 {
      expect range.population_at(typed) is none and range.repairs(typed).is_empty()
    }
  }
}
