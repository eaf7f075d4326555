// The lemmas about finding groups, and the words that only those and its helpers use.
part of partition

// Whether a byte has a bit for each site of this block that's in reach.
spec fn is_marked(bits: u8, block: Int, stand_ins: Cloud, from: Direction, reach: Reach) -> Bool {
  0 <= block < stand_ins.blocks and every lane in 0..lanes {
    has_lane(bits, lane) == reach.spans(stand_ins.direction(block * lanes + lane), from)
  }
}

// Whether each finished site's neighbors are in its group, or are about to be put in it.
spec fn has_spread(
  of_site: [u32],
  unreached: u64,
  frontier: u64,
  group: Int,
  stand_ins: Cloud,
  reach: Reach,
) -> Bool {
  of_site.size == stand_ins.size <= 64 and every a in 0..stand_ins.size {
    every b in 0..stand_ins.size {
      if not has_bit(unreached, a)
          and not has_bit(frontier, a)
          and reach.spans(stand_ins.direction(a), stand_ins.direction(b)) {
        if has_bit(frontier, b) {
          of_site[a] == group
        } else {
          not has_bit(unreached, b) and of_site[a] == of_site[b]
        }
      }
    }
  }
}

// Whether a place is one of a cluster's sites.
spec fn Partition.is_in(self, number: Int, place: Direction) -> Bool {
  @clusters.get(number) is some(cluster)
    and cluster.start <= cluster.end <= @members.size
    and has_direction(@members[cluster.start..cluster.end], place)
    and @reach.spans(place, cluster.leader)
}

spec fn Partition.has_leaders(self) -> Bool {
  @leaders.size == (@clusters.size + lanes - 1) / lanes
    and every number, cluster in @clusters { seated_at(@leaders, number) == cluster.leader }
}

// Whether each site that has a seat is in its cluster, which may be the `last` one that's not
// listed yet. No seat is taken from `free` on.
spec fn Partition.has_seated(
  self,
  seats: [Int],
  stand_ins: Cloud,
  last: Cluster,
  free: Int,
) -> Bool {
  seats.size == stand_ins.size and @of_site.size == stand_ins.size and every site, seat in seats {
    cluster = @clusters.get(@of_site[site]) else last
    seat < 0
      or (seat < free
        and @of_site[site] <= @clusters.size - Int(last.end == 0)
        and cluster.start * lanes <= seat < cluster.end * lanes <= @members.size * lanes
        and seated_at(@members, seat) == stand_ins.direction(site)
        and @reach.spans(stand_ins.direction(site), cluster.leader))
  }
}

// Whether some site of one cluster is in reach of some site of another.
spec fn Partition.are_touching(self, a: Int, b: Int) -> Bool {
  any here: Direction {
    any there: Direction {
      @is_in(a, here) and @is_in(b, there) and @reach.spans(here, there)
    }
  }
}

// Whether each two clusters that touch have been joined or put off, up to this pair of them.
// `given` has the clusters.
spec fn Partition.has_tried_before(self, given: Partition, earlier: Int, later: Int) -> Bool {
  @forest.roots.size == given.clusters.size and every b in 0..min(later + 1, given.clusters.size) {
    every a in 0..b {
      if (b < later or a < earlier) and given.are_touching(a, b) {
        @forest.joins(a, b) or any pair in @distant_pairs { pair.0 == a and pair.1 == b }
      }
    }
  }
}

proof fn leaders_are_close(partition: Partition, a: Int, b: Int) {
  require 0 <= a < partition.clusters.size, 0 <= b < partition.clusters.size
  claim if partition.are_touching(a, b) {
    globe.separation(partition.clusters[a].leader, partition.clusters[b].leader)
      <= partition.reach.times(3)
  }

  (first, second) = (partition.clusters[a].leader, partition.clusters[b].leader)
  prove every here: Direction {
    every there: Direction {
      if partition.is_in(a, here)
          and partition.is_in(b, there)
          and partition.reach.spans(here, there) {
        globe.separation(first, second) <= partition.reach.times(3)
      }
    }
  } by {
    grid.steps_add_up(partition.reach, first, here, there, second)
  }
}

// Whether a place is in reach of one of a cluster's sites.
spec fn Partition.reaches(self, cluster: Cluster, there: Direction) -> Bool {
  cluster.start <= cluster.end <= @members.size and any here: Direction {
    has_direction(@members[cluster.start..cluster.end], here)
      and @reach.spans(here, cluster.leader)
      and @reach.spans(here, there)
  }
}

proof fn reached_is_close(partition: Partition, cluster: Cluster, there: Direction) {
  claim if partition.reaches(cluster, there) {
    globe.separation(there, cluster.leader) <= partition.reach.times(2)
  }
}

spec fn is_among(stand_in: StandIn, stand_ins: Cloud) -> Bool {
  stand_in.owner < stand_ins.size and stand_in.direction == stand_ins.direction(stand_in.owner)
}

spec fn stand_in_at(site: Size, stand_ins: Cloud) -> StandIn {
  StandIn {
    direction: if site < stand_ins.size { stand_ins.direction(site) } else { globe.center },
    owner: site,
  }
}

// Whether each site that hasn't been reached is either in the grid or on the frontier, just once.
spec fn has_the_rest(
  unreached: Grid,
  frontier: [StandIn],
  is_reached: [Bool],
  stand_ins: Cloud,
) -> Bool {
  is_reached.size == stand_ins.size and every stand_in: StandIn {
    unreached.count_of(stand_in) >= 0
      and unreached.count_of(stand_in) + frontier.count_of(stand_in)
        == Int(is_among(stand_in, stand_ins) and not is_reached[stand_in.owner])
  }
}

// Whether each reached site's neighbors are in its group, or are about to be put in it.
spec fn has_flooded(
  of_site: [u32],
  group: Int,
  unreached: Grid,
  is_reached: [Bool],
  stand_ins: Cloud,
) -> Bool {
  of_site.size == stand_ins.size
    and is_reached.size == stand_ins.size
    and every a in 0..stand_ins.size {
      every b in 0..stand_ins.size {
        if is_reached[a] and unreached.reach.spans(stand_ins.direction(a), stand_ins.direction(b)) {
          if is_reached[b] {
            of_site[a] == of_site[b]
          } else {
            of_site[a] == group and unreached.count_of(stand_in_at(b, stand_ins)) == 0
          }
        }
      }
    }
}

// If a site is still in the grid, the frontier isn't all that's left.
proof fn frontier_is_smaller(
  unreached: Grid,
  frontier: [StandIn],
  is_reached: [Bool],
  stand_ins: Cloud,
  site: Size,
) {
  require has_the_rest(unreached, frontier, is_reached, stand_ins), site < stand_ins.size
  claim unreached.count_of(stand_in_at(site, stand_ins)) == 0
    or frontier.size < is_reached.count_of(false)

  if unreached.count_of(stand_in_at(site, stand_ins)) != 0 {
    spec found = frontier + [stand_in_at(site, stand_ins)]
    spec left = range_list(0, stand_ins.size).filter(other => not is_reached[other])
    prove every stand_in in found {
      found.count_of(stand_in) == 1
        and is_among(stand_in, stand_ins)
        and not is_reached[stand_in.owner]
    }

    prove every a in 0..found.size {
      every b in 0..found.size { a == b or found[a].owner != found[b].owner }
    }

    prove every stand_in in found { left.has(stand_in.owner) } by {
      shuffles.only_at(range_list(0, stand_ins.size), stand_in.owner)
    }

    pigeonhole(found, stand_in => Int(stand_in.owner), left)
    prove left.size == is_reached.count_of(false)
  }
}
