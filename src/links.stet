// Sorts records into groups that are separated by empty ground.
import ./cloud { Cloud }
import ./globe { Direction }
import ./grid { Reach }
import ./islands { Islands }
import ./sites { Sites }
import ./span { Span }

// `records` is a span of the `order` that `link` filled, and `sites` of the linker's `sites`.
pub data Group { records: Span, sites: Span }

// `sites` has those of every group since the linker was cleared.
pub type Linker {
  min_records: Int,
  pub readonly groups: List<Group> = [],
  pub readonly sites: List<Direction> = [],
  thinned: Sites,
  linked: Islands,
  islands: List<Island> = [],
  next_record: List<Size> = [],
}

// Some sites that are linked. Its `label` is its number among the groups, from 1, or 0 if it has
// too few records to be one.
data Island { records: Size = 0, sites: Size = 0, label: u32 = 0 }

pub fn Linker.new(reach: Reach, min_records: Int) -> Linker {
  Linker { min_records, thinned: Sites.new(reach), linked: Islands.new(reach) }
}

pub fn Linker.clear(edit self) { @sites.clear() }

// Finds each group that has enough records, in the order of their first records. Two sites are in
// the same group if a chain of sites joins them, with each in reach of the next.
//
// `order` gets the cloud's indexes, a group at a time, and lastly those that are in no group.
pub fn Linker.link(edit self, records: Cloud, edit order: [u32]) {
  require order.size == records.size

  @thinned.thin(records)
  @linked.find(@thinned.cloud)
  @islands.clear()
  @islands.grow_to(@linked.count, Island {})
  for site, number in @linked.of_site {
    edit island = @islands[number]
    island.records += @thinned.sizes[site]
    island.sites += 1
  }

  @lay_out_groups()
  for site, number in @linked.of_site {
    label = @islands[number].label
    @thinned.label(site, label)
    if label == 0 { continue }
    edit sites = @groups[label - 1].sites
    @sites[sites.end] = @thinned.cloud.direction(site)
    sites.end += 1
  }

  @thinned.sort_records(edit @next_record, edit order)
}

// Makes room for each group's records and sites. Its span of sites starts out empty.
fn Linker.lay_out_groups(edit self) {
  var records: Size = 0, sites = @sites.size
  @groups.clear()
  @next_record.clear()
  @next_record.push(0)
  for edit island in @islands {
    if island.records < @min_records { continue }
    @groups.push(Group {
      records: Span { start: records, end: records + island.records },
      sites: Span { start: sites, end: sites },
    })

    @next_record.push(records)
    island.label = u32(@groups.size)
    records += island.records
    sites += island.sites
  }

  @next_record[0] = records
  @sites.grow_to(sites, globe.center)
}

// Adds these records' sites to `sites`, without linking them.
pub fn Linker.thin(edit self, records: Cloud) -> Span {
  start = @sites.size
  @thinned.thin(records)
  for site in 0..@thinned.cloud.size { @sites.push(@thinned.cloud.direction(site)) }
  Span { start, end: @sites.size }
}
