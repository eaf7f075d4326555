// Sorts records into groups that are separated by empty ground.
import ./cloud { Cloud }
import ./globe { Direction }
import ./grid { Reach }
import ./partition { Partition }
import ./shuffles { is_shuffle, same_counts }
import ./sites { Sites, has_site, have_room }
import ./span { Span }

part proofs/links

// `records` is a span of the `order` that `link` filled, and `stand_ins` of the linker's.
pub data Group { records: Span, stand_ins: Span }

// `stand_ins` has those of every group since the linker was cleared.
pub type Linker {
  pub readonly groups: List<Group> = [],
  pub readonly stand_ins: List<Direction> = [],
  sites: Sites,
  partition: Partition,
  sizes: List<GroupSize> = [],
  next_record: List<Size> = [],  // by bucket
}
  claim @partition.reach == @sites.reach

// How much room a group needs.
data GroupSize { records: Size = 0, stand_ins: Size = 0 }

pub fn Linker.new(reach: Reach) -> Linker {
  claim result.reach() == reach

  Linker { sites: Sites.new(reach), partition: Partition.new(reach) }
}

pub spec fn Linker.reach(self) -> Reach { @sites.reach }

pub fn Linker.clear(edit self) { @stand_ins.clear() }

// Whether these can stand for some records: each is one of the records, and each record is in
// reach of one.
pub spec fn stand_for(
  stand_ins: [Direction],
  members: [u32],
  records: Cloud,
  reach: Reach,
) -> Bool {
  (every member in members {
    member < records.size
      and has_site(records.direction(member), reach)
      and any stand_in in stand_ins { reach.spans(stand_in, records.direction(member)) }
  })
    and every stand_in in stand_ins {
      any member in members {
        member < records.size and records.direction(member) == stand_in
      }
    }
}

// Whether each group's records start where the last one's end.
pub spec fn are_in_a_row(groups: [Group]) -> Bool {
  every number, group in groups {
    group.records.start == end_of(groups, number) and group.records.start <= group.records.end
  }
}

// Returns where the records of the first `count` groups end.
pub spec fn end_of(groups: [Group], count: Int) -> Int { groups.get(count - 1)?.records.end else 0 }

// Finds the groups, in the order of their first records. Two sites are in the same group if a chain
// of stand-ins joins them, with each in reach of the next.
//
// `order` gets the cloud's indexes, a group at a time, and lastly those that have no site.
pub fn Linker.link(edit self, records: Cloud, edit order: [u32]) {
  require order.size == records.size
  claim @reach() == (old self).reach() and (old @stand_ins).is_prefix_of(@stand_ins)
  claim is_shuffle(order) and order.size < 1 << 32 and are_in_a_row(@groups)
  claim every group in @groups {
    group.stand_ins.start <= group.stand_ins.end <= @stand_ins.size
  }

  claim every group in @groups {
    if group.records.end <= order.size {
      stand_for(group.stand_ins.of(@stand_ins), group.records.of(order), records, @reach())
    }
  }

  // No group stops short of a record whose stand-in is in reach of one of its own.
  claim every group in @groups {
    if group.records.end <= order.size {
      every member in group.records.of(order) {
        every other in order {
          if @are_neighbors(member, other) { group.records.of(order).has(other) }
        }
      }
    }
  }

  @sites.thin(records)
  @partition.find(@sites.stand_ins)
  @measure_groups()
  @lay_out_groups()
  @gather_stand_ins()

  spec homes = @sites.of_record
  spec keys = @sites.record_buckets()
  spec starts = @next_record
  prove every number in 0..@groups.size {
    every record, site in homes { (keys[record] == number + 1) == (@group_of(site) == number) }
  }

  prove every number, group in @groups {
    keys.count_of(number + 1) == group.records.end - group.records.start
  } by {
    same_counts(keys, number + 1, @record_groups(), number)
  }

  prove every bucket in 1..starts.size {
    starts[bucket] == @groups[bucket - 1].records.start
      and starts[bucket] + keys.count_of(bucket) == @groups[bucket - 1].records.end
  }

  @sites.sort_records(edit @next_record, edit order)

  prove every number, group in @groups {
    every at, record in order {
      (group.records.start <= at < group.records.end) == (keys[record] == number + 1)
    }
  }

  prove every number, group in @groups {
    if group.records.end <= order.size {
      stand_for(group.stand_ins.of(@stand_ins), group.records.of(order), records, @reach())
    }
  } by {
    spec members = group.records.of(order)
    prove every member in members { member < homes.size and @group_of(homes[member]) == number }

    prove every record, site in homes {
      if @group_of(site) == number { members.has(u32(record)) }
    } by {
      shuffles.is_in_span(order, u32(record), group.records.start, group.records.end)
    }

    they_stand_for_members(self, records, number, group.stand_ins.of(@stand_ins), members)
  }
}

// Whether the stand-ins of two records that were just linked are in reach of each other.
pub spec fn Linker.are_neighbors(self, a: u32, b: u32) -> Bool {
  (here, there) = (@sites.of_record.get(a) else -1, @sites.of_record.get(b) else -1)
  0 <= here < @sites.stand_ins.size
    and 0 <= there < @sites.stand_ins.size
    and @reach().spans(@sites.stand_ins.direction(here), @sites.stand_ins.direction(there))
}

fn Linker.measure_groups(edit self) {
  spec homes = old @sites.of_record
  proved require @partition.of_site.size == @sites.stand_ins.size <= @sites.sizes.size
  proved require every site in 0..@sites.stand_ins.size {
    @sites.sizes[site] == homes.count_of(site)
  }

  claim every number, size in @sizes {
    size.records == @record_groups().count_of(number)
      and size.stand_ins == @partition.of_site.count(other => other == number)
  }

  @sizes.clear()
  @sizes.grow_to(@partition.count, GroupSize {})
  for site, number in @partition.of_site {
    invariant every other, counted in @sizes {
      counted.records == records_on(other, @partition.of_site[..site], homes)
        and counted.stand_ins == @partition.of_site[..site].count(each => each == other)
    }

    prove every other in 0..@sizes.size {
      records_on(other, @partition.of_site[..site + 1], homes)
        == records_on(other, @partition.of_site[..site], homes)
          + if other == number { homes.count_of(site) } else { 0 }
    } by {
      one_more_site(other, @partition.of_site, site, homes)
    }

    edit size = @sizes[number]
    size.records += @sites.sizes[site]
    size.stand_ins += 1
  }
}

// Makes room for each group's records and stand-ins. Its span of stand-ins starts out empty.
fn Linker.lay_out_groups(edit self) {
  claim @groups.size == @sizes.size
    and is_layout(@groups, @sizes)
    and (old @stand_ins).is_prefix_of(@stand_ins)
  claim @next_record.size == @groups.size + 1 and every number, group in @groups {
    @next_record[number + 1] == group.records.start
      and group.records.end <= @next_record[0]
      and old @stand_ins.size <= group.stand_ins.start <= @stand_ins.size
      and group.stand_ins.start == group.stand_ins.end
  }

  var records: Size = 0, stand_ins = @stand_ins.size
  @groups.clear()
  @next_record.clear()
  @next_record.push(0)
  for at, size in @sizes {
    invariant @groups.size == at and is_layout(@groups, @sizes)
    invariant records == end_of(@groups, @groups.size) and stand_ins >= @stand_ins.size

    invariant @next_record.size == @groups.size + 1 and every number, group in @groups {
      @next_record[number + 1] == group.records.start
        and group.records.end <= records
        and @stand_ins.size <= group.stand_ins.start == group.stand_ins.end
        and group.stand_ins.start + @sizes[number].stand_ins <= stand_ins
    }

    @groups.push(Group {
      records: Span { start: records, end: records + size.records },
      stand_ins: Span { start: stand_ins, end: stand_ins },
    })

    @next_record.push(records)
    records += size.records
    stand_ins += size.stand_ins
  }

  @next_record[0] = records
  @stand_ins.grow_to(stand_ins, globe.center)
}

// Puts each site's stand-in among its group's. Its bucket is the group's number plus one.
fn Linker.gather_stand_ins(edit self) {
  spec of_site = old @partition.of_site
  proved require of_site.size == @sites.stand_ins.size
  proved require @groups.size == @sizes.size and is_layout(@groups, @sizes)
  proved require every number, size in @sizes {
    size.stand_ins == of_site.count(other => other == number)
  }

  proved require every group in @groups {
    group.stand_ins.start == group.stand_ins.end <= @stand_ins.size
  }

  claim @groups.size == old @groups.size and @stand_ins.size == old @stand_ins.size
  claim every number, group in @groups {
    group.records == (old @groups)[number].records
      and group.stand_ins.start <= group.stand_ins.end <= @stand_ins.size
      and @are_stand_ins_of(number, group.stand_ins.of(@stand_ins))
  }

  claim every site, number in of_site {
    number < @groups.size and @sites.bucket_of(site) == number + 1
  }

  claim every at, was in old @stand_ins {
    @stand_ins[at] == was or any group in old @groups { group.stand_ins.start <= at }
  }

  spec var places = List<Int>()
  spec var origins = range_list(0, @stand_ins.size)
  for site, number in @partition.of_site {
    invariant @groups.size == old @groups.size and @stand_ins.size == old @stand_ins.size
    invariant places.size == site and origins.size == @stand_ins.size
    invariant every other, group in @groups {
      group.records == (old @groups)[other].records
        and group.stand_ins.start == (old @groups)[other].stand_ins.start
        and group.stand_ins.end
          == group.stand_ins.start + of_site[..site].count(each => each == other)
        and group.stand_ins.end <= @stand_ins.size
    }

    invariant every done in 0..site {
      of_site[done] < @groups.size and @sites.bucket_of(done) == of_site[done] + 1
    }

    invariant every other, group in @groups {
      every done, at in places {
        if of_site[done] == other {
          group.stand_ins.start <= at < group.stand_ins.end
            and @stand_ins[at] == @sites.stand_ins.direction(done)
        }
      }
    }

    invariant every other, group in @groups {
      every at in group.stand_ins.start..group.stand_ins.end {
        0 <= origins[at] < site
          and of_site[origins[at]] == other
          and @stand_ins[at] == @sites.stand_ins.direction(origins[at])
      }
    }

    invariant every at, was in old @stand_ins {
      @stand_ins[at] == was or any group in old @groups { group.stand_ins.start <= at }
    }

    @sites.set_bucket(site, number + 1)
    place = @groups[number].stand_ins.end
    spec places += [Int(place)]
    prove of_site[..site].count(each => each == number) < @sizes[number].stand_ins
    prove every other, group in @groups {
      group.stand_ins.end - group.stand_ins.start <= @sizes[other].stand_ins
    }

    prove every group in @groups {
      not (group.stand_ins.start <= places[site] < group.stand_ins.end)
    }

    @stand_ins[place] = @sites.stand_ins.direction(site)
    spec origins = origins.with_item_at(place, site)
    @groups[number].stand_ins.end += 1
  }
}

// Adds these records' stand-ins to `stand_ins`, without linking them.
pub fn Linker.thin(edit self, records: Cloud) -> Span {
  claim @reach() == (old self).reach() and (old @stand_ins).is_prefix_of(@stand_ins)
  claim result.start <= result.end <= @stand_ins.size
  claim every record in 0..records.size {
    if has_site(records.direction(record), @reach()) {
      any stand_in in result.of(@stand_ins) { @reach().spans(stand_in, records.direction(record)) }
    }
  }

  claim every stand_in in result.of(@stand_ins) {
    any record in 0..records.size { records.direction(record) == stand_in }
  }

  start = @stand_ins.size
  @sites.thin(records)
  for site in 0..@sites.stand_ins.size {
    invariant @stand_ins.size == start + site and (old @stand_ins).is_prefix_of(@stand_ins)
    invariant every done in 0..site { @stand_ins[start + done] == @sites.stand_ins.direction(done) }

    @stand_ins.push(@sites.stand_ins.direction(site))
  }

  Span { start, end: @stand_ins.size }
}
