// Finds which sites are joined by a chain of sites, with each in reach of the next.
//
// A site that nothing covers yet becomes a leader, and covers the others in its reach. That leaves
// far fewer clusters than sites, and only those whose leaders are close have to be compared.
import masks
import ./cloud { Block, Cloud, has_lane, lanes }
import ./globe { Direction }
import ./grid { Grid, Landmark, Reach }

// Its sites are in `members[start..end]`. It's on the same island as the cluster `parent`.
data Cluster { leader: Direction, start: Size, end: Size, parent: u32 }

// `of_site` has each site's island. They're numbered in the order of their first sites.
pub type Islands {
  pub readonly reach: Reach,
  pub readonly of_site: List<u32> = [],
  pub readonly count: Size = 0,
  uncovered: List<u64> = [],  // a bit for each site
  near: List<u8> = [],
  clusters: List<Cluster> = [],
  leaders: List<Block> = [],
  members: List<Block> = [],
  distant_pairs: List<(u32, u32)> = [],
}

pub fn Islands.new(reach: Reach) -> Islands { Islands { reach } }

// Whether no two sites that are in reach of each other are on different islands.
pub spec fn keeps_together(of_site: [u32], sites: Cloud, reach: Reach) -> Bool {
  of_site.size == sites.size and every a in 0..sites.size {
    every b in 0..sites.size {
      if reach.spans(sites.direction(a), sites.direction(b)) { of_site[a] == of_site[b] }
    }
  }
}

// Each leader looks at every site, so with more of them than this it's quicker to use a grid.
const default_most_leaders = 1024

pub fn Islands.find(edit self, sites: Cloud, most_leaders: Size = default_most_leaders) {
  claim @of_site.size == sites.size

  @of_site.clear()
  @of_site.grow_to(sites.size, 0)
  if sites.size <= min(64, most_leaders) {
    @compare_all(sites)
  } else if @cover(sites, most_leaders) {
    @join_clusters()
    @number_islands()
  } else {
    @flood(sites)
  }
}

// Most species have so few sites that it's quickest to compare every pair, into a word of bits
// each.
simd fn Islands.compare_all(edit self, sites: Cloud) {
  require sites.size <= 64
  proved require @of_site.size == sites.size
  claim keeps_together(@of_site, sites, @reach)

  @near.grow_to(64 * 8, 0)
  edit near = @near[..64 * 8]
  for number in 0..min(sites.blocks, 8) {
    invariant every site in 0..sites.size {
      every earlier in 0..number {
        is_marked(near[8 * site + earlier], earlier, sites, sites.direction(site), @reach)
      }
    }

    block = sites.block(number)
    for site in 0..sites.size {
      invariant every other in 0..sites.size {
        every earlier in 0..number + Int(other < site) {
          is_marked(near[8 * other + earlier], earlier, sites, sites.direction(other), @reach)
        }
      }

      near[8 * site + number] = block.within(sites.direction(site), @reach.separation)
    }
  }

  var unreached = first_bits(sites.size)
  @count = 0
  while unreached != 0 {
    invariant has_spread(@of_site, unreached, 0, @count, sites, @reach)

    var frontier = unreached & ~masks.clear_first_set_bit(unreached)
    while frontier != 0 {
      invariant has_spread(@of_site, unreached, frontier, @count, sites, @reach)

      unreached &= ~frontier
      site = masks.first_set_bit(frontier)
      @of_site[site] = u32(@count)
      neighbors = word_at(near, site)
      prove every other in 0..sites.size {
        has_bit(neighbors, other) == @reach.spans(sites.direction(other), sites.direction(site))
      } by {
        prove is_marked(near[8 * site + other / 8], other / 8, sites, sites.direction(site), @reach)
      }

      prove every other in 0..sites.size {
        has_bit(neighbors, other) == @reach.spans(sites.direction(site), sites.direction(other))
      }

      frontier = masks.clear_first_set_bit(frontier) | (neighbors & unreached)
    }

    @count += 1
  }
}

inline fn first_bits(count: Size) -> u64 {
  claim every bit in 0..64 { has_bit(result, bit) == (bit < count) }

  if count >= 64 { u64.max_value() } else { (u64(1) << count) - 1 }
}

// Returns the lanes of eight blocks as one word.
inline fn word_at(bytes: [u8], number: Size) -> u64 {
  claim 8 * number + 8 <= bytes.size
  claim every bit in 0..64 {
    has_bit(result, bit) == has_lane(bytes[8 * number + bit / 8], bit % 8)
  }

  bytes.load_le64(8 * number)
}

// Whether a byte has a bit for each site of this block that's in reach.
spec fn is_marked(bits: u8, block: Int, sites: Cloud, from: Direction, reach: Reach) -> Bool {
  0 <= block < sites.blocks and every lane in 0..lanes {
    has_lane(bits, lane) == reach.spans(sites.direction(block * lanes + lane), from)
  }
}

// Whether each finished site's neighbors are on its island, or are about to be put on it.
spec fn has_spread(
  of_site: [u32],
  unreached: u64,
  frontier: u64,
  island: Int,
  sites: Cloud,
  reach: Reach,
) -> Bool {
  of_site.size == sites.size <= 64 and every a in 0..sites.size {
    every b in 0..sites.size {
      if not has_bit(unreached, a)
          and not has_bit(frontier, a)
          and reach.spans(sites.direction(a), sites.direction(b)) {
        if has_bit(frontier, b) {
          of_site[a] == island
        } else {
          not has_bit(unreached, b) and of_site[a] == of_site[b]
        }
      }
    }
  }
}

// Sets `of_site` to each site's cluster. Gives up once it seems to be heading for too many.
simd fn Islands.cover(edit self, sites: Cloud, most_leaders: Size) -> Bool {
  words = sites.size.ceil_div(64)
  @clusters.clear()
  @leaders.clear()
  @members.clear()
  @near.grow_to(8 * words, 0)
  @uncovered.clear()
  for word in 0..words { @uncovered.push(first_bits(sites.size - 64 * word)) }

  var covered: Size = 0
  for first in 0..words {
    while @uncovered[first] != 0 {
      number = u32(@clusters.size)
      if number >= most_leaders / 32 and number * sites.size > most_leaders * covered {
        return false
      }

      leader = sites.direction(64 * first + masks.first_set_bit(@uncovered[first]))
      sites.mark_within(leader, @reach.separation, 8 * first, edit @near)
      start = @members.size
      var size: Size = 0
      for word in first..words {
        var near = @near.load_le64(8 * word) & @uncovered[word]
        @uncovered[word] ^= near
        while near != 0 {
          site = 64 * word + masks.first_set_bit(near)
          near = masks.clear_first_set_bit(near)
          @of_site[site] = number
          cloud.add_to_blocks(edit @members, size, sites.direction(site))
          size += 1
        }
      }

      covered += size
      cloud.add_to_blocks(edit @leaders, number, leader)
      @clusters.push(Cluster { leader, start, end: @members.size, parent: number })
    }
  }

  true
}

// Two clusters can touch only if their leaders are within three reaches. Nearer ones are tried
// first, since they usually do touch, and that joins most of the others.
simd fn Islands.join_clusters(edit self) {
  @distant_pairs.clear()
  for later in 1..@clusters.size {
    leader = @clusters[later].leader
    for block in 0..later.ceil_div(lanes) {
      var close = @leaders[block].within(leader, @reach.times(3))
      while close != 0 {
        earlier = block * lanes + close.trailing_zeros()
        close &= close - 1
        if earlier >= later { break }
        if globe.separation(leader, @clusters[earlier].leader) / 3 <= @reach.separation {
          @join_if_touching(u32(earlier), u32(later))
        } else {
          @distant_pairs.push((u32(earlier), u32(later)))
        }
      }
    }
  }

  while @distant_pairs.pop() is some((earlier, later)) { @join_if_touching(earlier, later) }
}

inline fn Islands.join_if_touching(edit self, a: u32, b: u32) {
  (a_root, b_root) = (@root(a), @root(b))
  if a_root != b_root and @touch(@clusters[a], @clusters[b]) {
    @clusters[max(a_root, b_root)].parent = min(a_root, b_root)
  }
}

// Returns the first cluster of this one's island, and shortens the way there.
inline fn Islands.root(edit self, cluster: u32) -> u32 {
  var at = cluster
  while @clusters[at].parent != at {
    @clusters[at].parent = @clusters[@clusters[at].parent].parent
    at = @clusters[at].parent
  }

  at
}

simd fn Islands.touch(self, a: Cluster, b: Cluster) -> Bool {
  for block in @members[b.start..b.end] {
    var facing = block.within(a.leader, @reach.times(2))
    while facing != 0 {
      site = block.direction(facing.trailing_zeros())
      facing &= facing - 1
      if cloud.any_within(@members[a.start..a.end], site, @reach.separation) { return true }
    }
  }

  false
}

// A parent comes before its children, so it has its island's number by the time that they ask.
fn Islands.number_islands(edit self) {
  @count = 0
  for number in 0..@clusters.size {
    parent = @clusters[number].parent
    @clusters[number].parent = if parent == number { u32(@count) } else { @clusters[parent].parent }
    @count += Int(parent == number)
  }

  for edit island in @of_site { island = @clusters[island].parent }
}

// A site leaves the grid as it's reached, so that no later search has to look at it.
fn Islands.flood(edit self, sites: Cloud) {
  var unreached = Grid.new(@reach)
  for owner in 0..sites.size {
    unreached.add(Landmark { direction: sites.direction(owner), owner })
  }

  var is_reached = List.filled(sites.size, false), frontier = List<Landmark>(), left = sites.size
  @count = 0
  for first in 0..sites.size {
    if is_reached[first] { continue }
    unreached.move_near(sites.direction(first), edit frontier)
    while frontier.pop() is some(site) {
      @of_site[site.owner] = u32(@count)
      is_reached[site.owner] = true
      left -= 1
      if left > frontier.size { unreached.move_near(site.direction, edit frontier) }
    }

    @count += 1
  }
}
