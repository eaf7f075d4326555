// A species' established populations, and the repairs that lead into them.
import ./cloud { Sum }
import ./globe { Direction, Position, Separation }
import ./grid { Grid, Landmark, Reach }
import ./mistakes { Mistake, is_retyping }

pub data Population {
  middle: Direction,
  sum: Sum,
  extent: Separation,  // from the middle to the edge
  records: Size,
  collections: Size,
}

pub inline fn Population.encircles(self, direction: Direction) -> Bool {
  globe.separation(direction, @middle) <= @extent
}

// Each landmark is a real record, and its owner is the index of its population.
pub type Range { pub readonly populations: List<Population>, landmarks: Grid }

pub fn Range.new(reach: Reach) -> Range { Range { populations: [], landmarks: Grid.new(reach) } }

pub fn Range.establish(edit self, population: Population, sites: [Direction]) {
  for direction in sites {
    @landmarks.add(Landmark { direction, owner: @populations.size })
  }

  @populations.push(population)
}

// Returns the index of a population that this position lies within. It has to be inside the
// population's circle, and also in reach of one of its records, since the circle around a long
// coast is mostly sea.
pub fn Range.population_at(self, position: Position) -> Size? {
  claim if result is some(index) { is_inside(@populations, index, position) }

  if not position.is_on_globe() or position.is_placeholder() { return none }
  direction = position.direction()
  @landmarks.find(direction, index => @populations[index].encircles(direction))
}

pub spec fn is_inside(populations: [Population], index: Int, position: Position) -> Bool {
  0 <= index < populations.size
    and position.is_on_globe()
    and populations[index].encircles(position.direction())
}

pub data Repair { mistake: Mistake, position: Position, population: Size }

// Returns each place in a population that a typing mistake could have turned into this position,
// simplest mistake first. A position that's already in a population needs no repair.
pub fn Range.repairs(self, typed: Position) -> List<Repair> {
  claim every repair in result { is_inside(@populations, repair.population, repair.position) }
  claim every repair in result { is_retyping(typed, repair.position) }
  claim if @population_at(typed) is not none { result.is_empty() }
  claim every mistake in Mistake.all {
    if @population_at(typed) is none
        and mistake.undo(typed) is some(meant)
        and @population_at(meant) is not none {
      result.any(repair => repair.position == meant)
    }
  }

  var repairs = List<Repair>()
  if @population_at(typed) is not none { return repairs }
  for mistake in Mistake.all {
    position = mistake.undo(typed) else continue
    population = @population_at(position) else continue

    // Two mistakes lead to one place if the coordinates have the same digits.
    if repairs.all(earlier => earlier.position != position) {
      repairs.push(Repair { mistake, position, population })
    }
  }

  repairs
}
