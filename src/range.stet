// A species' established populations, and the repairs that lead into them.
import ./circle { Circle }
import ./cloud { Block, has_direction, has_just, has_lane, lanes }
import ./globe { Direction, Position, Separation }
import ./grid { Grid, StandIn, Reach }
import ./mistakes { Mistake, is_retyping }
import ./profile { Profile }

// A population's stand-ins are in `blocks`, from its start to the next one's.
// Looking at them all is quickest, unless there are very many, and then they're put in `grid` too.
pub type Range {
  pub readonly populations: List<Profile> = [],
  pub readonly reach: Reach,
  blocks: List<Block> = [],
  starts: List<Size> = [0],
  grid: Grid? = none,
  pub readonly stand_ins: ProofOnly<List<List<Direction>>> = proof_only([]),  // by population
}
  claim @stand_ins.size == @populations.size and @starts.size == @populations.size + 1
  claim @starts[0] == 0 and @starts[@populations.size] == @blocks.size
  claim every index in 0..@populations.size {
    @starts[index] <= @starts[index + 1] <= @blocks.size
      and has_just(@blocks[@starts[index]..@starts[index + 1]], @stand_ins[index])
  }
  claim if @grid is some(grid) { grid.reach == @reach and is_map_of(grid, @stand_ins) }

spec fn is_map_of(grid: Grid, stand_ins: [List<Direction>]) -> Bool {
  every stand_in: StandIn {
    grid.has(stand_in)
      == (stand_in.owner < stand_ins.size and stand_ins[stand_in.owner].has(stand_in.direction))
  }
}

// What it means to be within a population. A place has to be inside the population's circle, and
// also in reach of one of its records, since the circle around a long coast is mostly sea.
pub spec fn Range.is_within(self, index: Int, position: Position) -> Bool {
  position.is_usable() and @holds(index, position.direction())
}

pub spec fn Range.holds(self, index: Int, target: Direction) -> Bool {
  0 <= index < @populations.size
    and @populations[index].circle.encircles(target)
    and any stand_in in @stand_ins[index] { @reach.spans(stand_in, target) }
}

pub spec fn Range.takes_in(self, position: Position) -> Bool {
  any index in 0..@populations.size { @is_within(index, position) }
}

const most_populations_scanned = 32
const most_stand_ins_scanned = 4096

pub fn Range.new(reach: Reach) -> Range {
  claim result.reach == reach

  Range { reach }
}

pub fn Range.clear(edit self) {
  claim @populations.is_empty() and @reach == old @reach

  @stand_ins = proof_only([])
  @populations.clear()
  @blocks.clear()
  @starts.truncate(1)
  @grid = none
}

pub simd fn Range.add(edit self, population: Profile, stand_ins: [Direction]) {
  claim @populations == old @populations + [population] and @reach == old @reach
  claim @stand_ins == old @stand_ins + [stand_ins]

  cloud.add_run(edit @blocks, stand_ins)
  @stand_ins = proof_only(@stand_ins + [stand_ins])
  @starts.push(@blocks.size)
  @populations.push(population)
  if edit @grid is some(grid) {
    for at, direction in stand_ins {
      invariant grid.reach == @reach and is_map_of(grid, old @stand_ins + [stand_ins[..at]])

      grid.add(StandIn { direction, owner: @populations.size - 1 })
    }
  } else if @populations.size > most_populations_scanned
      or stand_ins.size > most_stand_ins_scanned {
    @grid = @new_grid()
  }
}

inline fn Range.blocks_of(self, index: Size) -> [Block] {
  @blocks[@starts[index]..@starts[index + 1]]
}

fn Range.new_grid(self) -> Grid {
  claim result.reach == @reach and is_map_of(result, @stand_ins)

  var grid = Grid.new(@reach)
  for owner in 0..@populations.size {
    invariant grid.reach == @reach and is_map_of(grid, @stand_ins[..owner])

    add_blocks(edit grid, @blocks_of(owner), owner)
  }

  grid
}

fn add_blocks(edit grid: Grid, blocks: [Block], owner: Size) {
  claim grid.reach == old grid.reach
  claim every stand_in: StandIn {
    grid.has(stand_in)
      == ((old grid).has(stand_in)
        or (stand_in.owner == owner and has_direction(blocks, stand_in.direction)))
  }

  for block in blocks {
    for lane in 0..lanes {
      grid.add(StandIn { direction: block.direction(lane), owner })
    }
  }
}

// Returns false only if no population is wanted. A long list isn't looked through, since asking
// that for every group would be quadratic.
pub inline fn Range.may_have(self, is_wanted: fn(Profile) -> Bool) -> Bool {
  @populations.size > most_populations_scanned or @populations.any(is_wanted)
}

// Returns the index of the first population that this position lies within.
pub fn Range.population_at(self, position: Position) -> Size? {
  claim if result is some(index) { @is_within(index, position) } else { not @takes_in(position) }

  if position.is_usable() { @population_toward(position.direction()) } else { none }
}

simd fn Range.population_toward(self, target: Direction) -> Size? {
  claim if result is some(index) { @holds(index, target) }
  claim every index in 0..(result else @populations.size) { not @holds(index, target) }

  var first = try @search(target, @populations.size, _ => true)

  // The grid may come to any of them first, so it's asked until it has no earlier one.
  while @grid is not none and first > 0 { first = @search(target, first, _ => true) else break }

  first
}

// Returns whether a position lies within a population that's wanted. Where populations overlap,
// that needn't be the one that `population_at` names.
inline fn Range.is_within_any(self, position: Position, is_wanted: fn(Profile) -> Bool) -> Bool {
  claim result == any index, population in @populations {
    is_wanted(population) and @is_within(index, position)
  }

  position.is_usable() and @search(position.direction(), @populations.size, is_wanted) is not none
}

// Returns the index of some wanted population that holds the target, among the first `count`.
// Without a grid, it's the lowest.
inline fn Range.search(
  self,
  target: Direction,
  count: Size,
  is_wanted: fn(Profile) -> Bool,
) -> Size? {
  proved require count <= @populations.size
  claim if result is some(index) {
    index < count and @holds(index, target) and is_wanted(@populations[index])
  }

  claim if result is none or @grid is none {
    every index in 0..(result else count) {
      not (is_wanted(@populations[index]) and @holds(index, target))
    }
  }

  if @grid is some(grid) {
    prove every index in 0..@populations.size {
      every stand_in in @stand_ins[index] {
        grid.has_near(StandIn { direction: stand_in, owner: index }, target)
          == @reach.spans(stand_in, target)
      }
    }

    return grid.find(target, index => {
      index < count
        and is_wanted(@populations[index])
        and @populations[index].circle.encircles(target)
    })
  }

  for index, population in @populations[..count] {
    if is_wanted(population)
        and population.circle.encircles(target)
        and @is_near_stand_in(index, target) {
      return index
    }
  }

  none
}

inline fn Range.is_near_stand_in(self, index: Size, target: Direction) -> Bool {
  proved require index < @populations.size
  claim result == any stand_in in @stand_ins[index] { @reach.spans(stand_in, target) }

  cloud.any_within(@blocks_of(index), target, @reach.separation)
}

// Returns a bit for each of these records that might be in a population or have a repair. There can
// be up to `lanes` of them. Most records that are in no population are ruled out here, quickly.
//
// Dropping the signs of y and z brings a position at least as near to a middle as any choice of
// signs for its coordinates does, so it takes just one test as it's typed and one swapped.
pub simd fn Range.screen(self, positions: [Position], records: [u32]) -> u8 {
  require 1 <= records.size <= lanes
  claim every lane, record in records {
    if not has_lane(result, lane) { @is_beyond_repair(positions[record]) }
  }

  all = u8(0xff) >> (lanes - records.size)
  if @populations.size > most_populations_scanned { return all }
  var typed = [positions[records[0]]; lanes], swapped = copy typed
  for lane in 1..lanes {
    typed[lane] = positions[records[min(lane, records.size - 1)]]
  }

  for lane in 0..lanes { swapped[lane] = typed[lane].swapped() }
  (straight, across) = (unsigned(Block.of(typed)), unsigned(Block.of(swapped)))
  var found: u8 = 0
  prove every lane, record in records {
    straight.direction(lane) == without_signs(positions[record].counted())
      and across.direction(lane) == without_signs(positions[record].swapped().counted())
  }

  for index, population in @populations {
    invariant every lane in 0..lanes {
      every earlier in @populations[..index] {
        has_lane(found, lane)
          or not (takes_in_unsigned(earlier.circle, straight.direction(lane))
            or takes_in_unsigned(earlier.circle, across.direction(lane)))
      }
    }

    middle = without_signs(population.circle.middle)
    found |= straight.within(middle, population.circle.extent)
      | across.within(middle, population.circle.extent)
  }

  prove every lane, record in records {
    if not has_lane(found, lane) { @is_beyond_repair(positions[record]) }
  } by {
    screening_is_safe(self, positions[record])
  }

  found & all
}

// Whether a position is in no population, however its coordinates are swapped or given minus signs.
pub spec fn Range.is_beyond_repair(self, typed: Position) -> Bool {
  every meant: Position {
    if is_retyping(typed, meant) { not @takes_in(meant) }
  }
}

// Whether the circle takes in this direction, once it has lost its signs too.
spec fn takes_in_unsigned(circle: Circle, unsigned: Direction) -> Bool {
  globe.separation(unsigned, without_signs(circle.middle)) <= circle.extent
}

proof fn screening_is_safe(range: Range, typed: Position) {
  claim if every population in range.populations {
    not takes_in_unsigned(population.circle, without_signs(typed.counted()))
      and not takes_in_unsigned(population.circle, without_signs(typed.swapped().counted()))
  } {
    range.is_beyond_repair(typed)
  }

  prove every meant: Position {
    every population in range.populations {
      if is_retyping(typed, meant)
          and meant.is_usable()
          and population.circle.encircles(meant.direction()) {
        takes_in_unsigned(population.circle, without_signs(typed.counted()))
          or takes_in_unsigned(population.circle, without_signs(typed.swapped().counted()))
      }
    }
  } by {
    // So the test as it's typed and the one swapped stand for every mistake.
    retyping_changes_only_signs(typed, meant)
    dropping_signs_brings_nearer(meant.direction(), population.circle.middle)
  }
}

proof fn retyping_changes_only_signs(typed: Position, meant: Position) {
  claim if is_retyping(typed, meant) and meant.is_usable() {
    without_signs(meant.direction()) == without_signs(typed.counted())
      or without_signs(meant.direction()) == without_signs(typed.swapped().counted())
  }
}

proof fn dropping_signs_brings_nearer(a: Direction, b: Direction) {
  claim globe.separation(without_signs(a), without_signs(b)) <= globe.separation(a, b)
}

inline fn without_signs(direction: Direction) -> Direction {
  Direction { x: direction.x, y: max(direction.y, -direction.y), z: max(direction.z, -direction.z) }
}

inline fn unsigned(block: Block) -> Block {
  claim every lane in 0..lanes {
    result.direction(lane) == without_signs(block.direction(lane))
  }

  var folded = copy block
  for lane in 0..lanes { folded.set(lane, without_signs(block.direction(lane))) }
  folded
}

pub data Repair { mistake: Mistake, position: Position, population: Size }

// Whether these are the repairs for a position: one for each place in a population that has the
// same two numbers, but for a swap or added minus signs, and no others.
pub spec fn Range.are_repairs(self, repairs: [Repair], typed: Position) -> Bool {
  (every repair in repairs { @is_repair(repair, typed) })
    and repairs.all_distinct(repair => repair.position)
    and every meant: Position {
      if is_retyping(typed, meant) and meant != typed and @takes_in(meant) {
        any repair in repairs { repair.position == meant }
      }
    }
}

pub spec fn Range.is_repair(self, repair: Repair, typed: Position) -> Bool {
  is_retyping(typed, repair.position)
    and repair.mistake.undo(typed) == repair.position
    and @is_within(repair.population, repair.position)
    and every earlier in 0..repair.population { not @is_within(earlier, repair.position) }
}

// Returns each place in a population that a typing mistake could have turned into this position,
// simplest mistake first. It doesn't ask whether the position needs a repair.
pub simd fn Range.repairs(self, typed: Position) -> List<Repair> {
  claim @are_repairs(result, typed)

  tries = undo_each(typed)
  block = Block.of(tries)
  var repairs = List<Repair>(), encircled = @encircled(block)
  while encircled != 0 {
    invariant every repair in repairs { @is_repair(repair, typed) }
    invariant repairs.all_distinct(repair => repair.position)
    invariant every lane in 0..lanes {
      if not has_lane(encircled, lane) and tries[lane] != typed and @takes_in(tries[lane]) {
        any repair in repairs { repair.position == tries[lane] }
      }
    }

    lane = cloud.take_first_lane(edit encircled)
    position = tries[lane]
    if position == typed or not position.is_usable() { continue }
    population = @population_toward(block.direction(lane)) else continue

    // Two mistakes lead to one place if the coordinates have the same digits.
    if repairs.all(earlier => earlier.position != position) {
      repairs.push(Repair { mistake: Mistake.all[lane], position, population })
    }
  }

  repairs
}

// Whether these are a wrong record's repairs: the usual ones, but for any that wouldn't move it.
pub spec fn Range.are_repairs_that_move(self, repairs: [Repair], typed: Position) -> Bool {
  (every repair in repairs {
    @is_repair(repair, typed) and not repair.position.is_same_place(typed)
  })
    and repairs.all_distinct(repair => repair.position)
    and every meant: Position {
      if is_retyping(typed, meant) and not meant.is_same_place(typed) and @takes_in(meant) {
        any repair in repairs { repair.position == meant }
      }
    }
}

// Returns the repairs for a position that's known to be wrong, even if it's in a population.
pub fn Range.repairs_that_move(self, typed: Position) -> List<Repair> {
  claim @are_repairs_that_move(result, typed)

  @repairs(typed).filter(repair => not repair.position.is_same_place(typed))
}

// Whether a position is in no population, and has a repair that lands within one that's wanted.
pub inline fn Range.can_repair_into(self, typed: Position, is_wanted: fn(Profile) -> Bool) -> Bool {
  claim if @takes_in(typed) {
    not result
  } else {
    result == any meant: Position {
      is_retyping(typed, meant) and any index, population in @populations {
        is_wanted(population) and @is_within(index, meant)
      }
    }
  }

  @population_at(typed) is none
    and @repairs(typed).any(repair => @is_within_any(repair.position, is_wanted))
}

// Each lane undoes one mistake, or is left as it was typed.
inline fn undo_each(typed: Position) -> [Position; lanes] {
  claim every lane in 0..lanes {
    if result[lane] != typed {
      lane < Mistake.all.size
        and Mistake.all[lane].undo(typed) == result[lane]
        and is_retyping(typed, result[lane])
    }
  }

  claim every meant: Position {
    if is_retyping(typed, meant) and meant.is_on_globe() and meant != typed { result.has(meant) }
  } by {
    mistakes.some_mistake_leads_to(typed, meant)
  }

  var tries = [typed; lanes]
  for mistake in Mistake.all { tries[Int(mistake)] = mistake.undo(typed) else typed }
  tries
}

// Returns a bit for each direction that may be inside some population's circle.
inline fn Range.encircled(self, block: Block) -> u8 {
  claim every lane in 0..lanes {
    every population in @populations {
      if population.circle.encircles(block.direction(lane)) { has_lane(result, lane) }
    }
  }

  if @populations.size > most_populations_scanned { return 0xff }
  var found: u8 = 0
  for population in @populations {
    found |= block.within(population.circle.middle, population.circle.extent)
  }

  found
}
