// The middle of some records, and how far they reach from it.
import ./cloud { Cloud, Sum }
import ./globe { Direction, Separation }

pub data Circle {
  sum: Sum,
  middle: Direction,
  extent: Separation,  // from the middle to the edge
}

// Returns the circle that just reaches the farthest member. Leaves their directions in `selected`.
pub inline fn Circle.around(members: [u32], records: Cloud, edit selected: Cloud) -> Circle {
  proved require members.size < 1 << 32 and every member in members { member < records.size }
  claim result.is_around(members, records) and selected.size == members.size
  claim every at, member in members { selected.direction(at) == records.direction(member) }

  selected.select(records, members)
  prove selected.directions() == pick(records.directions(), members)
  sum = selected.sum()
  middle = sum.middle()
  Circle { sum, middle, extent: selected.farthest(middle) }
}

const min_extent: Separation = globe.separation_of_km(10.0)

// Records that are all from one spot still have some room around them.
pub inline fn Circle.with_min_extent(self) -> Circle {
  Circle { ..self, extent: max(@extent, min_extent) }
}

pub inline fn Circle.encircles(self, direction: Direction) -> Bool {
  globe.separation(direction, @middle) <= @extent
}

// Whether its sum is exactly that of these directions, and its middle is where that points.
pub spec fn Circle.is_centered_on(self, directions: [Direction]) -> Bool {
  @sum.is_sum_of(directions) and @middle == @sum.middle()
}

pub spec fn Circle.is_around(self, members: [u32], records: Cloud) -> Bool {
  @is_centered_on(pick(records.directions(), members)) and every member in members {
    member < records.size and @encircles(records.direction(member))
  }
}

pub spec fn pick(directions: [Direction], members: [u32]) -> [Direction] {
  members.map(member => directions.get(member) else globe.center)
}
