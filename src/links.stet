// Sorts records into groups that are separated by empty ground.
//
// A well known species has thousands of records in the same few places. So records are first
// thinned to sites, which are cubes a quarter of the reach across, and only the sites are linked.
import ./cloud { Cloud }
import ./globe { Direction }
import ./grid { CubeKey, Grid, Landmark, Lattice, Reach }

// One real record stands for each site. `site_of` has the site of each of the cloud's records.
pub data Sites { directions: List<Direction>, site_of: List<Size> }

pub fn thin(cloud: Cloud, reach: Reach) -> Sites {
  lattice = Lattice.new(reach.chord / 4)
  var numbers = Map<CubeKey, Size>(), directions = List<Direction>()
  var site_of = List<Size>.filled(cloud.size(), 0)
  for i in 0..cloud.size() {
    direction = cloud.direction(i)
    site = numbers.get_or_insert(lattice.cube(direction), directions.size)
    site_of[i] = site
    if site == directions.size {
      directions.push(direction)
    } else if direction < directions[site] {
      // Taking the least, and not the first, keeps the order of the records from mattering.
      directions[site] = direction
    }
  }

  Sites { directions, site_of }
}

// Returns each group that has at least `min_records` records. Two sites are in the same group if
// a chain of sites joins them, with each in reach of the next.
pub fn groups(cloud: Cloud, reach: Reach, min_records: Int) -> List<Cloud> {
  sites = thin(cloud, reach)
  (group_of, group_count) = flood(sites.directions, reach)
  var members = List.filled(group_count, List<Size>())
  for i, site in sites.site_of { members[group_of[site]].push(i) }
  members.filter_map(group => if group.size >= min_records { cloud.select(group) } else { none })
}

// Returns each site's group, and the number of groups. A site leaves the grid as it's reached, so
// that no later search has to look at it.
fn flood(sites: [Direction], reach: Reach) -> (List<Size>, Size) {
  var unreached = Grid.new(reach)
  for owner, direction in sites { unreached.add(Landmark { direction, owner }) }

  var group_of = List<Size>.filled(sites.size, 0), is_reached = List.filled(sites.size, false)
  var frontier = List<Landmark>(), group_count: Size = 0, left = sites.size
  for first, direction in sites {
    if is_reached[first] { continue }
    unreached.move_near(direction, edit frontier)
    while frontier.pop() is some(site) {
      group_of[site.owner] = group_count
      is_reached[site.owner] = true
      left -= 1
      if left > frontier.size { unreached.move_near(site.direction, edit frontier) }
    }

    group_count += 1
  }

  (group_of, group_count)
}
