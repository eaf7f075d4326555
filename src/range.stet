// A species' established populations, and the repairs that lead into them.
import ./cloud { Block, Sum, lanes }
import ./globe { Direction, Position, Separation }
import ./grid { Grid, Landmark, Lattice, Reach }
import ./mistakes { Mistake, is_retyping }

pub data Population {
  middle: Direction,
  sum: Sum,
  extent: Separation,  // from the middle to the edge
  records: Size,
  collections: Size,
}

pub inline fn Population.encircles(self, direction: Direction) -> Bool {
  globe.separation(direction, @middle) <= @extent
}

// Each landmark is a real record. A population's are the blocks from its start to the next one's.
// Looking at them all is quickest, unless there are very many, and then they're put in `grid` too.
pub type Range {
  pub readonly populations: List<Population> = [],
  reach: Reach,
  landmarks: List<Block> = [],
  starts: List<Size> = [0],
  grid: Grid? = none,
}

const most_populations_scanned = 32
const most_landmarks_scanned = 4096

pub fn Range.new(reach: Reach) -> Range { Range { reach } }

pub fn Range.clear(edit self) {
  @populations.clear()
  @landmarks.clear()
  @starts.truncate(1)
  @grid = none
}

pub simd fn Range.establish(edit self, population: Population, sites: [Direction]) {
  for size, site in sites { cloud.add_to_blocks(edit @landmarks, size, site) }
  @starts.push(@landmarks.size)
  @populations.push(population)
  if edit @grid is some(grid) {
    for direction in sites {
      grid.add(Landmark { direction, owner: @populations.size - 1 })
    }
  } else if @populations.size > most_populations_scanned or sites.size > most_landmarks_scanned {
    @grid = @new_grid()
  }
}

inline fn Range.landmarks_of(self, index: Size) -> [Block] {
  @landmarks[@starts[index]..@starts[index + 1]]
}

fn Range.new_grid(self) -> Grid {
  var grid = Grid.new(@reach)
  for owner in 0..@populations.size {
    for block in @landmarks_of(owner) {
      for lane in 0..lanes {
        grid.add(Landmark { direction: block.direction(lane), owner })
      }
    }
  }

  grid
}

// Returns the index of a population that this position lies within. It has to be inside the
// population's circle, and also in reach of one of its records, since the circle around a long
// coast is mostly sea.
pub fn Range.population_at(self, position: Position) -> Size? {
  claim if result is some(index) { is_inside(@populations, index, position) }

  if position.is_usable() { @population_toward(position.direction()) } else { none }
}

simd fn Range.population_toward(self, target: Direction) -> Size? {
  claim if result is some(index) {
    index < @populations.size and @populations[index].encircles(target)
  }

  if @grid is some(grid) {
    return grid.find(target, index => @populations[index].encircles(target))
  }

  var found: Size? = none
  for index, population in @populations {
    if population.encircles(target)
        and cloud.any_within(@landmarks_of(index), target, @reach.separation)
        and (found is none
          or @search_rank(index, target) < @search_rank(found else index, target)) {
      found = index
    }
  }

  found
}

// Where populations overlap, the answer is the one that a grid would come to first. That looks in
// the target's own cube, and then in the others in order.
fn Range.search_rank(self, index: Size, target: Direction) -> Int {
  lattice = Lattice.new(2 * @reach.chord)
  var rank = Int.max_value()
  for block in @landmarks_of(index) {
    var near = block.within(target, @reach.separation)
    while near != 0 {
      cube = lattice.cube(block.direction(near.trailing_zeros()))
      near &= near - 1
      rank = min(rank, if cube == lattice.cube(target) { -1 } else { cube })
    }
  }

  rank
}

// Returns a bit for each of these records that might be in a population or have a repair. There can
// be up to `lanes` of them. Most records that are in no population are ruled out here, quickly.
//
// Dropping the signs of y and z brings a position at least as near to a middle as any choice of
// signs for its coordinates does, so it takes just one test as it's typed and one swapped.
pub simd fn Range.screen(self, positions: [Position], records: [u32]) -> u8 {
  require 1 <= records.size <= lanes

  all = u8(0xff) >> (lanes - records.size)
  if @populations.size > most_populations_scanned { return all }
  var typed = [positions[records[0]]; lanes], swapped = copy typed
  for lane in 1..lanes {
    typed[lane] = positions[records[min(lane, records.size - 1)]]
  }

  for lane in 0..lanes { swapped[lane] = typed[lane].swapped() }
  (straight, across) = (unsigned(Block.of(typed)), unsigned(Block.of(swapped)))
  var found: u8 = 0
  for population in @populations {
    middle = without_signs(population.middle)
    found |= straight.within(middle, population.extent) | across.within(middle, population.extent)
  }

  found & all
}

inline fn without_signs(direction: Direction) -> Direction {
  Direction { x: direction.x, y: max(direction.y, -direction.y), z: max(direction.z, -direction.z) }
}

inline fn unsigned(block: Block) -> Block {
  var folded = copy block
  for lane in 0..lanes { folded.set(lane, without_signs(block.direction(lane))) }
  folded
}

pub spec fn is_inside(populations: [Population], index: Int, position: Position) -> Bool {
  0 <= index < populations.size
    and position.is_on_globe()
    and populations[index].encircles(position.direction())
}

pub data Repair { mistake: Mistake, position: Position, population: Size }

// Returns each place in a population that a typing mistake could have turned into this position,
// simplest mistake first. A position that's already in a population needs no repair.
pub fn Range.repairs(self, typed: Position) -> List<Repair> {
  claim every repair in result { is_inside(@populations, repair.population, repair.position) }

  claim every repair in result { is_retyping(typed, repair.position) }
  claim if @population_at(typed) is not none { result.is_empty() }
  tested claim every mistake in Mistake.all {
    if @population_at(typed) is none
        and mistake.undo(typed) is some(meant)
        and @population_at(meant) is not none {
      result.any(repair => repair.position == meant)
    }
  }

  if @population_at(typed) is none { @ways_in(typed) } else { [] }
}

// Returns the repairs for a position that's known to be in no population.
pub simd fn Range.ways_in(self, typed: Position) -> List<Repair> {
  claim every repair in result { is_inside(@populations, repair.population, repair.position) }

  claim every repair in result { is_retyping(typed, repair.position) }

  // Each lane undoes one mistake.
  var tries = [typed; lanes], repairs = List<Repair>()
  for mistake in Mistake.all { tries[Int(mistake)] = mistake.undo(typed) else typed }
  block = Block.of(tries)
  var encircled: u8 = 0
  if @populations.size > most_populations_scanned {
    encircled = 0xff
  } else {
    for population in @populations {
      encircled |= block.within(population.middle, population.extent)
    }
  }

  while encircled != 0 {
    lane = encircled.trailing_zeros()
    encircled &= encircled - 1
    position = tries[lane]
    if position == typed or not position.is_usable() { continue }
    population = @population_toward(block.direction(lane)) else continue

    // Two mistakes lead to one place if the coordinates have the same digits.
    if repairs.all(earlier => earlier.position != position) {
      repairs.push(Repair { mistake: Mistake.all[lane], position, population })
    }
  }

  repairs
}
