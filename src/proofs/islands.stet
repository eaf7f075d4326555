// The lemmas about finding islands, and the words that only those and its helpers use.
part of islands

// Whether a byte has a bit for each site of this block that's in reach.
spec fn is_marked(bits: u8, block: Int, stand_ins: Cloud, from: Direction, reach: Reach) -> Bool {
  0 <= block < stand_ins.blocks and every lane in 0..lanes {
    has_lane(bits, lane) == reach.spans(stand_ins.direction(block * lanes + lane), from)
  }
}

// Whether each finished site's neighbors are on its island, or are about to be put on it.
spec fn has_spread(
  of_site: [u32],
  unreached: u64,
  frontier: u64,
  island: Int,
  stand_ins: Cloud,
  reach: Reach,
) -> Bool {
  of_site.size == stand_ins.size <= 64 and every a in 0..stand_ins.size {
    every b in 0..stand_ins.size {
      if not has_bit(unreached, a)
          and not has_bit(frontier, a)
          and reach.spans(stand_ins.direction(a), stand_ins.direction(b)) {
        if has_bit(frontier, b) {
          of_site[a] == island
        } else {
          not has_bit(unreached, b) and of_site[a] == of_site[b]
        }
      }
    }
  }
}

// Whether a place is one of a cluster's sites.
spec fn Islands.is_in(self, number: Int, place: Direction) -> Bool {
  @clusters.get(number) is some(cluster)
    and cluster.start <= cluster.end <= @members.size
    and has_direction(@members[cluster.start..cluster.end], place)
    and @reach.spans(place, cluster.leader)
}

spec fn Islands.has_leaders(self) -> Bool {
  @leaders.size == (@clusters.size + lanes - 1) / lanes
    and every number, cluster in @clusters { seated_at(@leaders, number) == cluster.leader }
}

// Whether each site that has a seat is in its cluster, which may be the `last` one that's not
// listed yet. No seat is taken from `free` on.
spec fn Islands.has_seated(self, seats: [Int], stand_ins: Cloud, last: Cluster, free: Int) -> Bool {
  seats.size == stand_ins.size and @of_site.size == stand_ins.size and every site, seat in seats {
    cluster = @clusters.get(@of_site[site]) else last
    seat < 0
      or (seat < free
        and @of_site[site] <= @clusters.size - Int(last.end == 0)
        and cluster.start * lanes <= seat < cluster.end * lanes <= @members.size * lanes
        and seated_at(@members, seat) == stand_ins.direction(site)
        and @reach.spans(stand_ins.direction(site), cluster.leader))
  }
}

// Whether some site of one cluster is in reach of some site of another.
spec fn Islands.are_touching(self, a: Int, b: Int) -> Bool {
  any here: Direction {
    any there: Direction {
      @is_in(a, here) and @is_in(b, there) and @reach.spans(here, there)
    }
  }
}

// Whether each two clusters that touch have been joined or put off, up to this pair of them.
// `given` has the clusters.
spec fn Islands.has_tried_before(self, given: Islands, earlier: Int, later: Int) -> Bool {
  @forest.roots.size == given.clusters.size and every b in 0..min(later + 1, given.clusters.size) {
    every a in 0..b {
      if (b < later or a < earlier) and given.are_touching(a, b) {
        @forest.joins(a, b) or any pair in @distant_pairs { pair.0 == a and pair.1 == b }
      }
    }
  }
}

proof fn leaders_are_close(islands: Islands, a: Int, b: Int) {
  require 0 <= a < islands.clusters.size, 0 <= b < islands.clusters.size
  claim if islands.are_touching(a, b) {
    globe.separation(islands.clusters[a].leader, islands.clusters[b].leader)
      <= islands.reach.times(3)
  }

  (first, second) = (islands.clusters[a].leader, islands.clusters[b].leader)
  prove every here: Direction {
    every there: Direction {
      if islands.is_in(a, here) and islands.is_in(b, there) and islands.reach.spans(here, there) {
        globe.separation(first, second) <= islands.reach.times(3)
      }
    }
  } by {
    grid.steps_add_up(islands.reach, first, here, there, second)
  }
}

// Whether a place is in reach of one of a cluster's sites.
spec fn Islands.reaches(self, cluster: Cluster, there: Direction) -> Bool {
  cluster.start <= cluster.end <= @members.size and any here: Direction {
    has_direction(@members[cluster.start..cluster.end], here)
      and @reach.spans(here, cluster.leader)
      and @reach.spans(here, there)
  }
}

proof fn reached_is_close(islands: Islands, cluster: Cluster, there: Direction) {
  claim if islands.reaches(cluster, there) {
    globe.separation(there, cluster.leader) <= islands.reach.times(2)
  }
}

spec fn is_among(stand_in: StandIn, stand_ins: Cloud) -> Bool {
  stand_in.owner < stand_ins.size and stand_in.direction == stand_ins.direction(stand_in.owner)
}

spec fn stand_in_at(site: Size, stand_ins: Cloud) -> StandIn {
  StandIn {
    direction: if site < stand_ins.size { stand_ins.direction(site) } else { globe.center },
    owner: site,
  }
}

// Whether each site that hasn't been reached is either in the grid or on the frontier, just once.
spec fn has_the_rest(
  unreached: Grid,
  frontier: [StandIn],
  is_reached: [Bool],
  stand_ins: Cloud,
) -> Bool {
  is_reached.size == stand_ins.size and every stand_in: StandIn {
    unreached.count_of(stand_in) >= 0
      and unreached.count_of(stand_in) + frontier.count_of(stand_in)
        == Int(is_among(stand_in, stand_ins) and not is_reached[stand_in.owner])
  }
}

// Whether each reached site's neighbors are on its island, or are about to be put on it.
spec fn has_flooded(
  of_site: [u32],
  island: Int,
  unreached: Grid,
  is_reached: [Bool],
  stand_ins: Cloud,
) -> Bool {
  of_site.size == stand_ins.size
    and is_reached.size == stand_ins.size
    and every a in 0..stand_ins.size {
      every b in 0..stand_ins.size {
        if is_reached[a] and unreached.reach.spans(stand_ins.direction(a), stand_ins.direction(b)) {
          if is_reached[b] {
            of_site[a] == of_site[b]
          } else {
            of_site[a] == island and unreached.count_of(stand_in_at(b, stand_ins)) == 0
          }
        }
      }
    }
}

// If a site is still in the grid, the frontier isn't all that's left.
proof fn frontier_is_smaller(
  unreached: Grid,
  frontier: [StandIn],
  is_reached: [Bool],
  stand_ins: Cloud,
  site: Size,
) {
  require has_the_rest(unreached, frontier, is_reached, stand_ins), site < stand_ins.size
  claim unreached.count_of(stand_in_at(site, stand_ins)) == 0
    or frontier.size < is_reached.count_of(false)

  if unreached.count_of(stand_in_at(site, stand_ins)) != 0 {
    spec found = frontier + [stand_in_at(site, stand_ins)]
    spec left = range_list(0, stand_ins.size).filter(other => not is_reached[other])
    prove every stand_in in found {
      found.count_of(stand_in) == 1
        and is_among(stand_in, stand_ins)
        and not is_reached[stand_in.owner]
    }

    prove every a in 0..found.size {
      every b in 0..found.size { a == b or found[a].owner != found[b].owner }
    }

    prove every stand_in in found { left.has(stand_in.owner) } by {
      shuffles.only_at(range_list(0, stand_ins.size), stand_in.owner)
    }

    pigeonhole(found, stand_in => Int(stand_in.owner), left)
    prove left.size == is_reached.count_of(false)
  }
}
