// Sorts records into groups that are separated by empty ground.
//
// A well known species has thousands of records in the same few places. So records are first
// thinned to sites, which are cubes a quarter of the reach across, and only the sites are linked.
import ./cloud { Cloud }
import ./globe { Direction }
import ./grid { CubeKey, Grid, Landmark, Lattice, Reach }

// One real record stands for each site. `site_of` has the site of each of the cloud's records.
pub data Sites { directions: List<Direction>, site_of: List<Size> }

pub fn thin(cloud: Cloud, reach: Reach) -> Sites {
  lattice = Lattice.new(reach.chord / 4)
  var numbers = Map<CubeKey, Size>(), directions = List<Direction>()
  var site_of = List<Size>.filled(cloud.size, 0)
  for i in 0..cloud.size {
    direction = cloud.direction(i)
    site = numbers.get_or_insert(lattice.cube(direction), directions.size)
    site_of[i] = site
    if site == directions.size {
      directions.push(direction)
    } else if direction < directions[site] {
      // Taking the least, and not the first, keeps the order of the records from mattering.
      directions[site] = direction
    }
  }

  Sites { directions, site_of }
}

// A stretch of some list.
pub data Span { start: Size, end: Size }

pub inline fn Span.size(self) -> Size { @end - @start }

// `records` is a span of the `order` that `link` filled, and `sites` of the linker's `sites`.
pub data Group { records: Span, sites: Span }

// `sites` has those of every group since the linker was cleared.
pub type Linker {
  reach: Reach,
  min_records: Int,
  pub readonly groups: List<Group> = [],
  pub readonly sites: List<Direction> = [],
}

pub fn Linker.new(reach: Reach, min_records: Int) -> Linker { Linker { reach, min_records } }

pub fn Linker.clear(edit self) { @sites.clear() }

// Finds each group that has enough records, in the order of their first records. Two sites are in
// the same group if a chain of sites joins them, with each in reach of the next.
//
// `order` gets the cloud's indexes, a group at a time, and lastly those that are in no group.
pub fn Linker.link(edit self, records: Cloud, edit order: [u32]) {
  require order.size == records.size

  thinned = thin(records, @reach)
  (group_of, group_count) = flood(thinned.directions, @reach)
  var members = List.filled(group_count, List<u32>()), rest = List<u32>(), at: Size = 0
  for i, site in thinned.site_of {
    if thinned.directions[site] == globe.center {
      rest.push(u32(i))
    } else {
      members[group_of[site]].push(u32(i))
    }
  }

  var sites = List.filled(group_count, List<Direction>())
  for site, direction in thinned.directions { sites[group_of[site]].push(direction) }
  @groups.clear()
  for number, group in members {
    if group.size < @min_records {
      rest.extend(group)
      continue
    }

    order[at..at + group.size].copy_from(group)
    @groups.push(Group {
      records: Span { start: at, end: at + group.size },
      sites: Span { start: @sites.size, end: @sites.size + sites[number].size },
    })

    @sites.extend(sites[number])
    at += group.size
  }

  order[at..].copy_from(rest)
}

// Returns each site's group, and the number of groups. A site leaves the grid as it's reached, so
// that no later search has to look at it.
fn flood(sites: [Direction], reach: Reach) -> (List<Size>, Size) {
  var unreached = Grid.new(reach)
  for owner, direction in sites {
    if direction != globe.center { unreached.add(Landmark { direction, owner }) }
  }

  var group_of = List<Size>.filled(sites.size, 0), is_reached = List.filled(sites.size, false)
  var frontier = List<Landmark>(), group_count: Size = 0, left = sites.size
  for first, direction in sites {
    if is_reached[first] or direction == globe.center { continue }
    unreached.move_near(direction, edit frontier)
    while frontier.pop() is some(site) {
      group_of[site.owner] = group_count
      is_reached[site.owner] = true
      left -= 1
      if left > frontier.size { unreached.move_near(site.direction, edit frontier) }
    }

    group_count += 1
  }

  (group_of, group_count)
}
