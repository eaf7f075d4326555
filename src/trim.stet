// Finds the records that are too far from the middle of their group to belong to it.
import sorted
import ./cloud { Cloud, lanes, lanes_where }
import ./globe { Direction, Separation }

// A record is distant if it's more than 4 times as far from the middle as the median record is.
// That's 16 times the separation.
const trim_factor = 16
const recentering_rounds = 3

// A record is distant if its separation from `middle` is over `limit`.
pub data Edge { middle: Direction, limit: Separation }

// Returns the records that aren't distant, and those that are. Both kinds keep their order.
pub fn Edge.split(self, records: [u32], directions: Cloud) -> (List<u32>, List<u32>) {
  claim every record: u32 {
    result.0.count_of(record) + result.1.count_of(record) == records.count_of(record)
  }

  claim result.0.size <= records.size and every record in result.0 { records.has(record) }

  var near = List<u32>(), distant = List<u32>()
  near.reserve(records.size)
  for at, record in records {
    if globe.separation(directions.direction(at), @middle) > @limit {
      distant.push(record)
    } else {
      near.push(record)
    }
  }

  (near, distant)
}

// `rows` has a separation for each of the `size` directions that were last measured.
pub type Trimmer {
  rows: List<[Separation; lanes]> = [],
  size: Size = 0,
  farthest: Separation = 0,
  near_median: List<Separation> = [],
}

pub fn Trimmer.new() -> Trimmer { Trimmer {} }

// Spare lanes hold this, which no two directions reach, so that they're never counted.
const unreachable: Separation = 12 * globe.unit * globe.unit

// Returns where the distant directions begin, or none if there are none. Nothing that's within
// `spared` of the middle is distant. `mean` is the middle of the whole cloud, and `extent` reaches
// from there to its farthest direction.
//
// A plain mean is pulled toward the very records that should be trimmed, and enough of them would
// hide each other. So the middle is found again from the nearer half, a few times over.
pub simd fn Trimmer.edge(
  edit self,
  group: Cloud,
  mean: Direction,
  extent: Separation,
  spared: Separation,
) -> Edge? {
  require group.size > 0

  // Any middle is inside the group's circle, so no record is over two radii from it. That's 4 times
  // the separation, and the rest is room for rounding.
  if extent <= spared / 17 * 4 { return none }

  var middle = mean, limit = extent / 8
  @measure(group, middle)
  for _ in 0..recentering_rounds {
    limit = @nearer_half_limit(limit)
    next = @middle_within(group, limit)
    if next == middle { break }
    middle = next
    @measure(group, middle)
  }

  // One count usually shows that the median is large enough, without finding it.
  if @farthest <= spared or @count_within(@farthest / trim_factor - 1) <= @size / 2 { return none }
  typical = @greatest_within(@nearer_half_limit(limit))
  Edge { middle, limit: max(spared, typical * trim_factor + trim_factor - 1) }
}

simd fn Trimmer.measure(edit self, group: Cloud, from: Direction) {
  var farthest: [Separation; lanes] = [0; lanes]
  @rows.grow_to(group.blocks, farthest)
  edit rows = @rows[..group.blocks]
  for number in 0..group.blocks {
    var row = group.block(number).separations(from)
    left = group.size - number * lanes
    for lane in 0..lanes { farthest[lane] = max(farthest[lane], row[lane]) }
    for lane in 0..lanes {
      row[lane] = if lane < left { row[lane] } else { unreachable }
    }

    rows[number] = row
  }

  @size = group.size
  @farthest = cloud.greatest(farthest)
}

inline fn Trimmer.measured(self) -> [[Separation; lanes]] { @rows[..@size.ceil_div(lanes)] }

simd fn Trimmer.middle_within(self, group: Cloud, limit: Separation) -> Direction {
  rows = @rows[..group.blocks]
  group.sum_where((number, lane) => rows[number][lane] <= limit).middle()
}

inline fn Trimmer.count_within(self, limit: Int) -> Int {
  var count = 0
  for row in @measured() {
    count += lanes_where(lane => row[lane] <= limit).count_ones()
  }

  count
}

inline fn Trimmer.greatest_within(self, limit: Separation) -> Separation {
  var found: [Separation; lanes] = [0; lanes]
  for row in @measured() {
    for lane in 0..lanes {
      found[lane] = max(found[lane], if row[lane] <= limit { row[lane] } else { 0 })
    }
  }

  cloud.greatest(found)
}

const most_ranked = 32

// Finds the median of a few separations without a branch, by counting those below each one.
inline fn Trimmer.median_by_rank(self) -> Separation {
  var median: [Separation; lanes] = [0; lanes]
  for row in @measured() {
    var below = [0; lanes]
    for others in @measured() {
      for other in 0..lanes {
        for lane in 0..lanes { below[lane] = below[lane] +% Int(others[other] < row[lane]) }
      }
    }

    for lane in 0..lanes {
      median[lane] = max(median[lane], if below[lane] <= @size / 2 { row[lane] } else { 0 })
    }
  }

  cloud.greatest(median)
}

// Ties can keep a count from ever being exact.
const max_guesses = 12

// Returns a limit that takes in the median separation and no greater one. Counting is far quicker
// than sorting, so this counts within a guess, and interpolates the next guess from the counts.
simd fn Trimmer.nearer_half_limit(edit self, first_guess: Separation) -> Separation {
  if @size <= most_ranked { return @median_by_rank() }
  wanted = @size / 2 + 1
  var low = -1, low_count = 0, high: Int = @farthest, high_count: Int = @size
  var guess: Int = min(first_guess, @farthest)
  for _ in 0..max_guesses {
    count = @count_within(guess)
    if count == wanted { return guess }
    if count < wanted {
      (low, low_count) = (guess, count)
    } else {
      (high, high_count) = (guess, count)
    }

    if high_count - low_count <= @size / 256 { break }
    share = F64(wanted - low_count) / F64(high_count - low_count)
    guess = low + (F64(high - low) * share).to_int_clamped(1, high - low)
  }

  @near_median.clear()
  for row in @rows[..@size.ceil_div(lanes)] {
    var found = lanes_where(lane => (low < row[lane]) & (row[lane] <= high))
    while found != 0 {
      @near_median.push(row[found.trailing_zeros()])
      found &= found - 1
    }
  }

  rank = wanted - low_count - 1
  sorted.select_nth(edit @near_median, rank, (a, b) => a < b)
  @near_median[rank]
}
