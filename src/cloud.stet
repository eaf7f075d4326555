// Many directions, stored an axis to a list so that vector instructions can sum and compare them.
import sorted
import ./globe { Axis, Direction, Position, Separation, unit }

// `ids` says which of the original positions each direction came from.
pub type Cloud { xs: List<Axis>, ys: List<Axis>, zs: List<Axis>, pub readonly ids: List<Size> }
  where xs.size == ids.size, ys.size == ids.size, zs.size == ids.size

pub simd fn Cloud.of(positions: [Position]) -> Cloud {
  count = positions.size
  var xs = List<Axis>.filled(count, 0), ys = List<Axis>.filled(count, 0)
  var zs = List<Axis>.filled(count, 0)
  for i in 0..count {
    direction = positions[i].direction()
    xs[i] = direction.x
    ys[i] = direction.y
    zs[i] = direction.z
  }

  Cloud { xs, ys, zs, ids: List<Size>.filled_by(count, i => i) }
}

pub inline fn Cloud.size(self) -> Size { @ids.size }

pub inline fn Cloud.direction(self, i: Int) -> Direction {
  require 0 <= i < @ids.size

  Direction { x: @xs[i], y: @ys[i], z: @zs[i] }
}

// Returns a cloud of the directions at these indexes.
pub fn Cloud.select(self, indexes: [Size]) -> Cloud {
  Cloud {
    xs: indexes.map(i => @xs[i]),
    ys: indexes.map(i => @ys[i]),
    zs: indexes.map(i => @zs[i]),
    ids: indexes.map(i => @ids[i]),
  }
}

pub simd fn Cloud.separations(self, from: Direction) -> List<Separation> {
  var separations = List<Separation>.filled(@size(), 0)
  for i in 0..@size() { separations[i] = globe.separation(@direction(i), from) }
  separations
}

// The sum of `count` directions.
pub data Sum { x: Int, y: Int, z: Int, count: Int }

// The additions skip their overflow tests, since it would take 2^34 records to wrap one.
pub simd fn Cloud.sum(self) -> Sum {
  claim if @ids.size < 1 << 34 {
    result.x == @xs.sum() and result.y == @ys.sum() and result.z == @zs.sum()
  }

  var x = 0, y = 0, z = 0
  for i in 0..@size() {
    x = x +% Int(@xs[i])
    y = y +% Int(@ys[i])
    z = z +% Int(@zs[i])
  }

  Sum { x, y, z, count: @size() }
}

// Sums the directions whose separations are at most `limit`.
simd fn Cloud.sum_within(self, separations: [Separation], limit: Separation) -> Sum {
  require separations.size == @ids.size

  var x = 0, y = 0, z = 0, count = 0
  for i in 0..@size() {
    mask = -Int(separations[i] <= limit)
    x = x +% (Int(@xs[i]) & mask)
    y = y +% (Int(@ys[i]) & mask)
    z = z +% (Int(@zs[i]) & mask)
    count = count -% mask
  }

  Sum { x, y, z, count }
}

// If the directions cancel out exactly, every place is as good a middle as any other.
pub fn Sum.middle(self) -> Direction {
  Direction.toward(F64(@x), F64(@y), F64(@z)) else Direction { x: 0, y: 0, z: unit }
}

// Returns the root mean square distance from the middle, to within half a kilometer. The more the
// directions disagree, the shorter their sum is, so that's all that it takes.
pub fn Sum.spread_km(self) -> F64 {
  require @count > 0

  mean_length = F64(@x).hypot(F64(@y)).hypot(F64(@z)) / F64(@count)
  globe.km_of_separation(2.0 * F64(unit) * max(F64(unit) - mean_length, 0.0))
}

// A record is distant if it's more than 4 times as far from the middle as the median record is.
// That's 16 times the separation.
const trim_factor = 16
const recentering_rounds = 3

pub data Trimmed { core: Cloud, distant: Cloud }

// Splits off the distant directions. None that's within `spared` of the middle counts as distant.
//
// A plain mean is pulled toward the very records that should be trimmed, and enough of them would
// hide each other. So the middle is found again from the nearer half, a few times over.
pub fn Cloud.trim(self, spared: Separation) -> Trimmed {
  require @ids.size > 0

  var separations = @separations(@sum().middle())
  for _ in 0..recentering_rounds {
    nearer_half = @sum_within(separations, median(copy separations))
    separations = @separations(nearer_half.middle())
  }

  typical = median(copy separations)
  var core = List<Size>(), distant = List<Size>()
  for i, separation in separations {
    if separation <= spared or separation / trim_factor <= typical {
      core.push(i)
    } else {
      distant.push(i)
    }
  }

  Trimmed { core: @select(core), distant: @select(distant) }
}

fn median(take separations: List<Separation>) -> Separation {
  require separations.size > 0

  half = separations.size / 2
  sorted.select_nth(edit separations, half, (a, b) => a < b)
  separations[half]
}
