// Many directions, stored an axis to a list so that vector instructions can sum and compare them.
import ./globe { Axis, Direction, Position, Separation, unit }

pub const lanes = 8

pub type Lane = Int where 0 <= it < lanes

// The directions that one vector instruction works on.
pub data Block { xs: [Axis; lanes], ys: [Axis; lanes], zs: [Axis; lanes] }

pub inline fn Block.filled(direction: Direction) -> Block {
  Block { xs: [direction.x; lanes], ys: [direction.y; lanes], zs: [direction.z; lanes] }
}

pub inline fn Block.of(positions: [Position]) -> Block {
  require positions.size == lanes
  claim every lane in 0..lanes { result.direction(lane) == positions[lane].counted() }

  // Rows of 64 bytes get the caller a version for AVX-512.
  var latitudes = [0.0; lanes], longitudes = [0.0; lanes], block = Block.filled(globe.center)
  for lane in 0..lanes { latitudes[lane] = F64(positions[lane].off_equator()) }
  for lane in 0..lanes { longitudes[lane] = F64(positions[lane].off_meridian()) }
  for lane in 0..lanes {
    direction = positions[lane].mirror(Direction.in_first_octant(latitudes[lane], longitudes[lane]))
    is_usable = positions[lane].is_usable()
    block.xs[lane] = if is_usable { direction.x } else { 0 }
    block.ys[lane] = if is_usable { direction.y } else { 0 }
    block.zs[lane] = if is_usable { direction.z } else { 0 }
  }

  block
}

pub inline fn Block.direction(self, lane: Lane) -> Direction {
  Direction { x: @xs[lane], y: @ys[lane], z: @zs[lane] }
}

pub inline fn Block.set(edit self, lane: Lane, direction: Direction) {
  @xs[lane] = direction.x
  @ys[lane] = direction.y
  @zs[lane] = direction.z
}

pub inline fn Block.separations(self, from: Direction) -> [Separation; lanes] {
  claim every lane in 0..lanes { result[lane] == globe.separation(@direction(lane), from) }

  var row: [Separation; lanes] = [0; lanes]
  for lane in 0..lanes { row[lane] = globe.separation(@direction(lane), from) }
  row
}

// Returns a bit for each direction whose separation is at most `limit`.
pub inline fn Block.within(self, from: Direction, limit: Int) -> u8 {
  claim every lane in 0..lanes {
    has_lane(result, lane) == (globe.separation(@direction(lane), from) <= limit)
  }

  row = @separations(from)
  lanes_where(lane => row[lane] <= limit)
}

pub spec fn has_lane(bits: u8, lane: Lane) -> Bool { (bits >> lane) & 1 == 1 }

// Clears the lowest bit, and returns its lane.
pub inline fn take_first_lane(edit bits: u8) -> Lane {
  require bits != 0
  claim every lane in 0..lanes {
    has_lane(bits, lane) == (has_lane(old bits, lane) and lane != result)
  }

  claim every lane in 0..result { not has_lane(old bits, lane) }

  first = bits.trailing_zeros()
  bits &= bits - 1
  first
}

pub spec fn has_direction(blocks: [Block], direction: Direction) -> Bool {
  any block in blocks {
    any lane in 0..lanes { block.direction(lane) == direction }
  }
}

// Whether the blocks have each of these directions, and no other.
pub spec fn has_just(blocks: [Block], directions: [Direction]) -> Bool {
  (every direction in directions { has_direction(blocks, direction) }) and every block in blocks {
    every lane in 0..lanes { directions.has(block.direction(lane)) }
  }
}

pub inline fn any_within(blocks: [Block], from: Direction, limit: Int) -> Bool {
  claim result == any block in blocks {
    any lane in 0..lanes { globe.separation(block.direction(lane), from) <= limit }
  }

  blocks.any(block => block.within(from, limit) != 0)
}

// Seats are lanes that are numbered on from block to block.
pub spec fn seated_at(blocks: [Block], seat: Int) -> Direction? {
  if 0 <= seat < blocks.size * lanes { blocks[seat / lanes].direction(seat % lanes) } else { none }
}

// Adds a direction to a run of `size` of them that ends the list. A run starts on a new block,
// whose spare lanes repeat its first.
pub inline fn add_to_blocks(edit blocks: List<Block>, size: Size, direction: Direction) {
  spec seat = (old blocks.size - Int(size % lanes != 0)) * lanes + size % lanes
  claim blocks.size == seat / lanes + 1 and seated_at(blocks, seat) == direction
  claim every earlier in 0..seat { seated_at(blocks, earlier) == seated_at(old blocks, earlier) }

  if size % lanes == 0 {
    blocks.push(Block.filled(direction))
  } else {
    blocks[blocks.size - 1].set(size % lanes, direction)
  }
}

pub inline fn add_run(edit blocks: List<Block>, directions: [Direction]) {
  spec start = old blocks.size
  claim blocks.size >= start and blocks[..start] == old blocks
  claim has_just(blocks[start..], directions)

  for size, direction in directions {
    invariant blocks.size == start + (size + lanes - 1) / lanes and blocks[..start] == old blocks
    invariant every i in 0..size {
      blocks[start + i / lanes].direction(i % lanes) == directions[i]
    }

    add_to_blocks(edit blocks, size, direction)
  }
}

// Returns a bit for each lane that passes.
pub inline fn lanes_where(passes: fn(Lane) -> Bool) -> u8 {
  var found: u8 = 0
  for lane in 0..lanes {
    found |= if passes(lane) { u8(1) << lane } else { 0 }
  }

  found
}

// The last block's spare lanes repeat its last direction, so a search needn't leave them out.
// A cloud is refilled for each species, and its lists keep their length.
pub type Cloud {
  xs: List<Axis> = [],
  ys: List<Axis> = [],
  zs: List<Axis> = [],
  pub readonly size: Size = 0,
  pub readonly blocks: Size = 0,
} where ys.size == xs.size, zs.size == xs.size, size <= blocks * lanes <= xs.size

pub fn Cloud.new() -> Cloud { Cloud {} }

pub inline fn Cloud.direction(self, i: Size) -> Direction {
  require i < @blocks * lanes

  Direction { x: @xs[i], y: @ys[i], z: @zs[i] }
}

pub inline fn Cloud.block(self, number: Size) -> Block {
  require number < @blocks
  claim every lane in 0..lanes { result.direction(lane) == @direction(number * lanes + lane) }

  var block = Block.filled(globe.center)
  for lane in 0..lanes { block.xs[lane] = @xs[number * lanes + lane] }
  for lane in 0..lanes { block.ys[lane] = @ys[number * lanes + lane] }
  for lane in 0..lanes { block.zs[lane] = @zs[number * lanes + lane] }
  block
}

inline fn Cloud.set_block(edit self, number: Size, block: Block) {
  require number < @blocks
  claim @size == old @size and @blocks == old @blocks
  claim every i in 0..@blocks * lanes {
    @direction(i)
      == if i / lanes == number { block.direction(i % lanes) } else { (old self).direction(i) }
  }

  for lane in 0..lanes { @xs[number * lanes + lane] = block.xs[lane] }
  for lane in 0..lanes { @ys[number * lanes + lane] = block.ys[lane] }
  for lane in 0..lanes { @zs[number * lanes + lane] = block.zs[lane] }
}

// Makes room for `size` directions, in place of those that it has.
inline fn Cloud.resize(edit self, size: Size) {
  blocks = (size + lanes - 1) / lanes
  if blocks * lanes > @xs.size { self = Cloud.with_room(blocks * lanes) }
  @size = 0
  @blocks = blocks
  @size = size
}

fn Cloud.with_room(room: Size) -> Cloud {
  Cloud { xs: List.filled(room, 0), ys: List.filled(room, 0), zs: List.filled(room, 0) }
}

pub simd fn Cloud.fill(edit self, positions: [Position]) {
  claim @size == positions.size
  claim every i, position in positions { @direction(i) == position.counted() }

  @resize(positions.size)
  last = positions.last() else return
  whole = positions.size / lanes
  var rest = [last; lanes]
  for lane in 0..lanes - 1 {
    rest[lane] = positions[min(whole * lanes + lane, positions.size - 1)]
  }

  for number in 0..whole {
    invariant every i in 0..number * lanes { @direction(i) == positions[i].counted() }

    @set_block(number, Block.of(positions.chunk(number, lanes)))
  }

  if whole < @blocks { @set_block(whole, Block.of(rest)) }
}

// Refills this cloud with `size` directions, which it asks for in order.
pub inline fn Cloud.fill_by(edit self, size: Size, direction_at: fn(Size) -> Direction) {
  claim @size == size
  claim every i in 0..size { @direction(i) == direction_at(i) }

  @resize(size)
  for i in 0..size {
    Direction { x, y, z } = direction_at(i)
    (@xs[i], @ys[i], @zs[i]) = (x, y, z)
  }

  if size == 0 { return }
  var last = @block(@blocks - 1)
  for lane in 0..lanes {
    last.set(
      lane,
      if (@blocks - 1) * lanes + lane < size { last.direction(lane) } else { @direction(size - 1) },
    )
  }

  @set_block(@blocks - 1, last)
}

// Refills this cloud with another's directions at these indexes.
pub fn Cloud.select(edit self, from: Cloud, indexes: [u32]) {
  claim @size == indexes.size and @blocks == (@size + lanes - 1) / lanes
  claim every i, index in indexes { index >= from.size or @direction(i) == from.direction(index) }

  @resize(indexes.size)
  last = indexes.last() else return
  @set_block(@blocks - 1, Block.filled(from.direction(last)))
  for i, index in indexes {
    @xs[i] = from.xs[index]
    @ys[i] = from.ys[index]
    @zs[i] = from.zs[index]
  }
}

// Sets `near` to the bits of `Block.within`, for each block from `first` on.
pub simd fn Cloud.mark_within(self, from: Direction, limit: Int, first: Size, edit near: [u8]) {
  require near.size >= @blocks
  claim every number in first..@blocks {
    every lane in 0..lanes {
      has_lane(near[number], lane)
        == (globe.separation(@direction(number * lanes + lane), from) <= limit)
    }
  }

  var row = [0; lanes]
  for number in first..@blocks {
    block = @block(number)
    for lane in 0..lanes { row[lane] = globe.separation(block.direction(lane), from) }
    near[number] = lanes_where(lane => row[lane] <= limit)
  }
}

pub simd fn Cloud.farthest(self, from: Direction) -> Separation {
  claim every i in 0..@size { globe.separation(@direction(i), from) <= result }

  var farthest: [Separation; lanes] = [0; lanes]
  for number in 0..@blocks {
    invariant every i in 0..number * lanes {
      globe.separation(@direction(i), from) <= farthest[i % lanes]
    }

    row = @block(number).separations(from)
    for lane in 0..lanes { farthest[lane] = max(farthest[lane], row[lane]) }
  }

  greatest(farthest)
}

pub inline fn greatest(row: [Separation; lanes]) -> Separation {
  claim every separation in row { separation <= result }

  var found: Separation = 0
  for lane in 0..lanes { found = max(found, row[lane]) }
  found
}

// The sum of `count` directions.
pub data Sum { x: Int, y: Int, z: Int, count: Int }

pub spec fn Sum.is_sum_of(self, directions: [Direction]) -> Bool {
  @x == directions.sum(direction => Int(direction.x))
    and @y == directions.sum(direction => Int(direction.y))
    and @z == directions.sum(direction => Int(direction.z))
    and @count == directions.size
}

pub spec fn Cloud.directions(self) -> [Direction] {
  claim result.size == @size and every i, direction in result { direction == @direction(i) }

  range_list(0, @size).map(i => @direction(i))
}

// That's 2^33 records, and a species' records are numbered by u32s.
const most_blocks_summed = 1 << 30

pub simd fn Cloud.sum(self) -> Sum {
  claim if @blocks <= most_blocks_summed {
    result.x == @xs[..@size].sum()
      and result.y == @ys[..@size].sum()
      and result.z == @zs[..@size].sum()
      and result.count == @size
  }

  claim if @blocks <= most_blocks_summed { result.is_sum_of(@directions()) }

  var xs = LaneSums.new(), ys = LaneSums.new(), zs = LaneSums.new()
  for number in 0..@blocks {
    spec done = min(number * lanes, @size)

    invariant if @blocks <= most_blocks_summed { xs.adds_up(@xs[..done], number) }
    invariant if @blocks <= most_blocks_summed { ys.adds_up(@ys[..done], number) }
    invariant if @blocks <= most_blocks_summed { zs.adds_up(@zs[..done], number) }

    block = @block(number)
    left = @size - number * lanes
    xs.add(block.xs, lane => lane < left)
    ys.add(block.ys, lane => lane < left)
    zs.add(block.zs, lane => lane < left)
  }

  Sum { x: xs.total(), y: ys.total(), z: zs.total(), count: @size }
}

// Sums the directions that are wanted, going by their block's number and their lane.
pub inline fn Cloud.sum_where(self, is_wanted: fn(Size, Lane) -> Bool) -> Sum {
  var xs = LaneSums.new(), ys = LaneSums.new(), zs = LaneSums.new(), counts = LaneSums.new()
  for number in 0..@blocks {
    block = @block(number)
    xs.add(block.xs, lane => is_wanted(number, lane))
    ys.add(block.ys, lane => is_wanted(number, lane))
    zs.add(block.zs, lane => is_wanted(number, lane))
    counts.add([1; lanes], lane => is_wanted(number, lane))
  }

  Sum { x: xs.total(), y: ys.total(), z: zs.total(), count: counts.total() }
}

// One axis of a sum. The additions skip their overflow tests, since it would take 2^34 records to
// wrap one.
data LaneSums { row: [Int; lanes] }

inline fn LaneSums.new() -> LaneSums { LaneSums { row: [0; lanes] } }

spec fn LaneSums.is_small(self, blocks: Int) -> Bool {
  0 <= blocks <= most_blocks_summed and every sum in @row { -blocks * unit <= sum <= blocks * unit }
}

spec fn LaneSums.adds_up(self, axes: [Axis], blocks: Int) -> Bool {
  @is_small(blocks) and @row.sum() == axes.sum()
}

inline fn LaneSums.add(edit self, axes: [Axis; lanes], is_wanted: fn(Lane) -> Bool) {
  claim every lane in 0..lanes {
    if -(1 << 62) < (old @row)[lane] < 1 << 62 {
      @row[lane] == (old @row)[lane] + if is_wanted(lane) { axes[lane] } else { 0 }
    }
  }

  for lane in 0..lanes {
    @row[lane] = @row[lane] +% (Int(axes[lane]) & -Int(is_wanted(lane)))
  }
}

inline fn LaneSums.total(self) -> Int {
  claim if @is_small(most_blocks_summed) { result == @row.sum() }

  var sum = 0
  for lane in 0..lanes { sum = sum +% @row[lane] }
  sum
}

// If the directions cancel out exactly, every place is as good a middle as any other.
pub inline fn Sum.middle(self) -> Direction {
  Direction.toward(F64(@x), F64(@y), F64(@z)) else Direction { x: 0, y: 0, z: unit }
}

// Returns the root mean square of the straight lines from the middle, as a distance over the
// ground. The more the directions disagree, the shorter their sum is, so that's all that it takes.
pub fn Sum.spread_km(self) -> F64 {
  require @count > 0

  mean_length = F64(@x).hypot(F64(@y)).hypot(F64(@z)) / F64(@count)
  globe.km_of_separation(2.0 * F64(unit) * max(F64(unit) - mean_length, 0.0))
}
