// Finds which sites are joined by a chain of stand-ins, with each in reach of the next.
//
// A site that nothing covers yet becomes a leader, and covers the others in its reach. That leaves
// far fewer clusters than sites, and only those whose leaders are close have to be compared.
import masks
import ./cloud { Block, Cloud, has_direction, has_lane, lanes, seated_at, take_first_lane }
import ./forest { Forest }
import ./globe { Direction }
import ./grid { Grid, StandIn, Reach }
import ./shuffles

part proofs/partition

// Its sites are in `members[start..end]`.
data Cluster { leader: Direction, start: Size, end: Size }

// `of_site` has each site's group. They're numbered in the order of their first sites.
pub type Partition {
  pub readonly reach: Reach,
  pub readonly of_site: List<u32> = [],
  pub readonly count: Size = 0,
  uncovered: List<u64> = [],  // a bit for each site
  near: List<u8> = [],
  clusters: List<Cluster> = [],
  leaders: List<Block> = [],
  members: List<Block> = [],
  distant_pairs: List<(u32, u32)> = [],
  forest: Forest = Forest.new(),  // which clusters are in one group
}

pub fn Partition.new(reach: Reach) -> Partition {
  claim result.reach == reach

  Partition { reach }
}

// Whether no two sites that are in reach of each other are in different groups.
pub spec fn keeps_together(of_site: [u32], stand_ins: Cloud, reach: Reach) -> Bool {
  of_site.size == stand_ins.size and every a in 0..stand_ins.size {
    every b in 0..stand_ins.size {
      if reach.spans(stand_ins.direction(a), stand_ins.direction(b)) { of_site[a] == of_site[b] }
    }
  }
}

// Each leader looks at every site, so with more of them than this it's quicker to use a grid.
const default_most_leaders = 1024

pub fn Partition.find(edit self, stand_ins: Cloud, most_leaders: Size = default_most_leaders) {
  claim keeps_together(@of_site, stand_ins, @reach)

  @of_site.clear()
  @of_site.grow_to(stand_ins.size, 0)
  if stand_ins.size <= min(64, most_leaders) {
    @compare_all(stand_ins)
  } else if @cover(stand_ins, most_leaders) {
    @join_clusters()
    prove every a in 0..stand_ins.size {
      every b in 0..stand_ins.size {
        if @reach.spans(stand_ins.direction(a), stand_ins.direction(b)) {
          @forest.joins(@of_site[a], @of_site[b])
        }
      }
    } by {
      grid.reach_goes_both_ways(@reach, stand_ins.direction(a), stand_ins.direction(b))
    }

    @number_groups()
  } else {
    @flood(stand_ins)
  }
}

// Most species have so few sites that it's quickest to compare every pair, into a word of bits
// each.
simd fn Partition.compare_all(edit self, stand_ins: Cloud) {
  require stand_ins.size <= 64
  proved require @of_site.size == stand_ins.size
  claim keeps_together(@of_site, stand_ins, @reach)

  @near.grow_to(64 * 8, 0)
  edit near = @near[..64 * 8]
  for number in 0..min(stand_ins.blocks, 8) {
    block = stand_ins.block(number)
    for site in 0..stand_ins.size {
      invariant every other in 0..stand_ins.size {
        every earlier in 0..number + Int(other < site) {
          is_marked(
            near[8 * other + earlier],
            earlier,
            stand_ins,
            stand_ins.direction(other),
            @reach,
          )
        }
      }

      near[8 * site + number] = block.within(stand_ins.direction(site), @reach.separation)
    }
  }

  var unreached = first_bits(stand_ins.size)
  @count = 0
  while unreached != 0 {
    invariant has_spread(@of_site, unreached, 0, @count, stand_ins, @reach)

    var frontier = unreached & ~masks.clear_first_set_bit(unreached)
    while frontier != 0 {
      invariant has_spread(@of_site, unreached, frontier, @count, stand_ins, @reach)

      unreached &= ~frontier
      site = masks.first_set_bit(frontier)
      @of_site[site] = u32(@count)
      neighbors = word_at(near, site)
      prove every other in 0..stand_ins.size {
        has_bit(neighbors, other)
          == @reach.spans(stand_ins.direction(other), stand_ins.direction(site))
      } by {
        prove is_marked(
          near[8 * site + other / 8],
          other / 8,
          stand_ins,
          stand_ins.direction(site),
          @reach,
        )
      }

      prove every other in 0..stand_ins.size {
        has_bit(neighbors, other)
          == @reach.spans(stand_ins.direction(site), stand_ins.direction(other))
      }

      frontier = masks.clear_first_set_bit(frontier) | (neighbors & unreached)
    }

    @count += 1
  }
}

inline fn first_bits(count: Size) -> u64 {
  claim every bit in 0..64 { has_bit(result, bit) == (bit < count) }

  if count >= 64 { u64.max_value() } else { (u64(1) << count) - 1 }
}

// Returns the lanes of eight blocks as one word.
inline fn word_at(bytes: [u8], number: Size) -> u64 {
  claim 8 * number + 8 <= bytes.size
  claim every bit in 0..64 {
    has_bit(result, bit) == has_lane(bytes[8 * number + bit / 8], bit % 8)
  }

  bytes.load_le64(8 * number)
}

const no_cluster = Cluster { leader: globe.center, start: 0, end: 0 }

// Sets `of_site` to each site's cluster. Gives up once it seems to be heading for too many.
simd fn Partition.cover(edit self, stand_ins: Cloud, most_leaders: Size) -> Bool {
  proved require @of_site.size == stand_ins.size
  claim if result {
    @has_leaders() and every site, number in @of_site { @is_in(number, stand_ins.direction(site)) }
  }

  words = stand_ins.size.ceil_div(64)
  @clusters.clear()
  @leaders.clear()
  @members.clear()
  @near.grow_to(8 * words, 0)
  @uncovered.clear()
  for word in 0..words {
    invariant @uncovered.size == word

    @uncovered.push(first_bits(stand_ins.size - 64 * word))
  }

  spec var seats = range_list(0, stand_ins.size).map(_ => -1)
  var covered: Size = 0
  for first in 0..words {
    invariant @uncovered.size == words and every site, seat in seats {
      seat >= 0 or (site >= 64 * first and has_bit(@uncovered[site / 64], site % 64))
    }

    while @uncovered[first] != 0 {
      invariant @has_leaders() and @has_seated(seats, stand_ins, no_cluster, @members.size * lanes)
      invariant @uncovered.size == words and every site, seat in seats {
        seat >= 0 or (site >= 64 * first and has_bit(@uncovered[site / 64], site % 64))
      }

      number = u32(@clusters.size)
      if number >= most_leaders / 32 and number * stand_ins.size > most_leaders * covered {
        return false
      }

      leader = stand_ins.direction(64 * first + masks.first_set_bit(@uncovered[first]))
      stand_ins.mark_within(leader, @reach.separation, 8 * first, edit @near)
      start = @members.size
      var size: Size = 0
      for word in first..words {
        invariant @members.size == start + (size + lanes - 1) / lanes
        invariant @has_seated(
          seats,
          stand_ins,
          Cluster { leader, start, end: @members.size },
          start * lanes + size,
        )
        invariant @uncovered.size == words and every site, seat in seats {
          seat >= 0 or (site >= 64 * first and has_bit(@uncovered[site / 64], site % 64))
        }

        var near = word_at(@near, word) & @uncovered[word]
        @uncovered[word] ^= near
        while near != 0 {
          invariant @has_seated(
            seats,
            stand_ins,
            Cluster { leader, start, end: @members.size },
            start * lanes + size,
          )
          invariant every site, seat in seats {
            seat >= 0
              or (site >= 64 * first and has_bit(@uncovered[site / 64], site % 64))
              or (site / 64 == word and has_bit(near, site % 64))
          }

          invariant every bit in 0..min(64, stand_ins.size - 64 * word) {
            if has_bit(near, bit) { @reach.spans(stand_ins.direction(64 * word + bit), leader) }
          }

          site = 64 * word + masks.first_set_bit(near)
          near = masks.clear_first_set_bit(near)
          @of_site[site] = number
          cloud.add_to_blocks(edit @members, size, stand_ins.direction(site))
          spec seats = seats.with_item_at(site, start * lanes + size)
          size += 1
        }
      }

      covered += size
      cloud.add_to_blocks(edit @leaders, number, leader)
      @clusters.push(Cluster { leader, start, end: @members.size })
    }
  }

  true
}

// Two clusters can touch only if their leaders are within three reaches. Nearer ones are tried
// first, since they usually do touch, and that joins most of the others.
simd fn Partition.join_clusters(edit self) {
  spec given = old self
  proved require @has_leaders()
  claim @forest.roots.size == @clusters.size and every b in 0..@clusters.size {
    every a in 0..b {
      if given.are_touching(a, b) { @forest.joins(a, b) }
    }
  }

  @forest.restart(@clusters.size)
  @distant_pairs.clear()
  for later in 0..@clusters.size {
    leader = @clusters[later].leader
    prove every a in 0..later {
      if given.are_touching(a, later) {
        globe.separation(@clusters[a].leader, leader) <= @reach.times(3)
      }
    } by {
      leaders_are_close(given, a, later)
    }

    for block in 0..later.ceil_div(lanes) {
      invariant @has_tried_before(given, block * lanes, later)

      var close = @leaders[block].within(leader, @reach.times(3))
      spec var tried = 0
      while close != 0 {
        invariant 0 <= tried <= lanes and @has_tried_before(given, block * lanes + tried, later)
        invariant every lane in 0..tried { not has_lane(close, lane) }
        invariant every lane in tried..min(lanes, later - block * lanes) {
          if given.are_touching(block * lanes + lane, later) { has_lane(close, lane) }
        }

        earlier = block * lanes + take_first_lane(edit close)
        if earlier >= later { break }
        if globe.separation(leader, @clusters[earlier].leader) / 3 <= @reach.separation {
          @join_if_touching(u32(earlier), u32(later), proof_only(given))
        } else {
          @distant_pairs.push((u32(earlier), u32(later)))
        }

        spec tried = earlier - block * lanes + 1
      }
    }
  }

  while @distant_pairs.pop() is some((earlier, later)) {
    invariant @has_tried_before(given, 0, @clusters.size)

    @join_if_touching(earlier, later, proof_only(given))
  }
}

inline fn Partition.join_if_touching(edit self, a: u32, b: u32, given: ProofOnly<Partition>) {
  proved require given.clusters == @clusters and given.members == @members and given.reach == @reach
  claim @forest.keeps_joins_of(old @forest)
  claim if given.are_touching(a, b) { @forest.joins(a, b) }

  (a_root, b_root) = (@forest.root(a), @forest.root(b))
  if a_root != b_root and @touch(@clusters[a], @clusters[b]) { @forest.join(a_root, b_root) }
}

simd fn Partition.touch(self, a: Cluster, b: Cluster) -> Bool {
  claim if not result and a.start <= a.end <= @members.size and b.start <= b.end <= @members.size {
    every there: Direction {
      if has_direction(@members[b.start..b.end], there) { not @reaches(a, there) }
    }
  }

  blocks = @members[b.start..b.end]
  for block in blocks {
    var facing = block.within(a.leader, @reach.times(2))
    prove every lane in 0..lanes {
      has_lane(facing, lane) or not @reaches(a, block.direction(lane))
    } by {
      reached_is_close(self, a, block.direction(lane))
    }

    while facing != 0 {
      invariant every lane in 0..lanes {
        has_lane(facing, lane) or not @reaches(a, block.direction(lane))
      }

      stand_in = block.direction(take_first_lane(edit facing))
      if cloud.any_within(@members[a.start..a.end], stand_in, @reach.separation) { return true }
    }
  }

  false
}

// Gives each site the number of its cluster's group.
fn Partition.number_groups(edit self) {
  claim every a in 0..@of_site.size {
    every b in 0..@of_site.size {
      if (old @forest).joins((old @of_site)[a], (old @of_site)[b]) { @of_site[a] == @of_site[b] }
    }
  }

  @count = @forest.number_trees()
  for edit group in @of_site { group = @forest.numbers[group] }
}

// A site leaves the grid as it's reached, so that no later search has to look at it.
fn Partition.flood(edit self, stand_ins: Cloud) {
  proved require @of_site.size == stand_ins.size
  claim keeps_together(@of_site, stand_ins, @reach)

  var unreached = Grid.new(@reach)
  for owner in 0..stand_ins.size {
    invariant unreached.reach == @reach and every stand_in: StandIn {
      unreached.count_of(stand_in) == Int(stand_in.owner < owner and is_among(stand_in, stand_ins))
    }

    unreached.add(StandIn { direction: stand_ins.direction(owner), owner })
  }

  var is_reached = List.filled(stand_ins.size, false)
  var frontier = List<StandIn>()
  var left = stand_ins.size
  @count = 0
  for first in 0..stand_ins.size {
    invariant unreached.reach == @reach
      and frontier.is_empty()
      and left == is_reached.count_of(false)
    invariant has_the_rest(unreached, frontier, is_reached, stand_ins)
    invariant has_flooded(@of_site, @count, unreached, is_reached, stand_ins)
    invariant every earlier in 0..first { is_reached[earlier] }

    if is_reached[first] { continue }
    unreached.move_near(stand_ins.direction(first), edit frontier)
    while frontier.pop() is some(reached) {
      invariant unreached.reach == @reach and left == is_reached.count_of(false)
      invariant has_the_rest(unreached, frontier, is_reached, stand_ins)
      invariant has_flooded(@of_site, @count, unreached, is_reached, stand_ins)
      invariant every earlier in 0..first { is_reached[earlier] }
      invariant unreached.count_of(stand_in_at(first, stand_ins)) == 0

      prove is_among(reached, stand_ins)
        and not is_reached[reached.owner]
        and reached == stand_in_at(reached.owner, stand_ins)
      @of_site[reached.owner] = u32(@count)
      is_reached[reached.owner] = true
      left -= 1
      prove has_the_rest(unreached, frontier, is_reached, stand_ins)
      if left > frontier.size {
        unreached.move_near(reached.direction, edit frontier)
      } else {
        prove every other in 0..stand_ins.size {
          unreached.count_of(stand_in_at(other, stand_ins)) == 0
        } by {
          frontier_is_smaller(unreached, frontier, is_reached, stand_ins, other)
        }
      }

      prove every other in 0..stand_ins.size {
        @reach.spans(reached.direction, stand_ins.direction(other))
          == @reach.spans(stand_ins.direction(other), reached.direction)
      }
    }

    prove every other in 0..stand_ins.size {
      is_reached[other] or unreached.count_of(stand_in_at(other, stand_ins)) == 1
    }

    @count += 1
  }
}
