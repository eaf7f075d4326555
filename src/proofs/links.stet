// The lemmas about linking, and the words that only those and its helpers use.
part of links

// It's the same for the same directions in another cloud.
pub proof fn still_stand_for(
  stand_ins: [Direction],
  a: ([u32], Cloud),
  b: ([u32], Cloud),
  reach: Reach,
) {
  require stand_for(stand_ins, a.0, a.1, reach), a.0.size == b.0.size
  require every at, member in b.0 {
    member < b.1.size and b.1.direction(member) == a.1.direction(a.0[at])
  }

  claim stand_for(stand_ins, b.0, b.1, reach)
}

spec fn Linker.group_of(self, site: Int) -> Int {
  if 0 <= site < @partition.of_site.size { @partition.of_site[site] } else { -1 }
}

spec fn Linker.record_groups(self) -> [Int] { @sites.of_record.map(site => @group_of(site)) }

// Whether these are the stand-ins of just one group's sites.
spec fn Linker.are_stand_ins_of(self, number: Int, directions: [Direction]) -> Bool {
  (every site in 0..@sites.stand_ins.size {
    if @group_of(site) == number { directions.has(@sites.stand_ins.direction(site)) }
  })
    and every direction in directions {
      any site in 0..@sites.stand_ins.size {
        @group_of(site) == number and @sites.stand_ins.direction(site) == direction
      }
    }
}

proof fn they_stand_for_members(
  linker: Linker,
  records: Cloud,
  number: Int,
  directions: [Direction],
  members: [u32],
) {
  spec homes = linker.sites.of_record

  require number >= 0, linker.sites.are_of(records), linker.are_stand_ins_of(number, directions)
  require every member in members {
    member < homes.size and linker.group_of(homes[member]) == number
  }

  require every record, site in homes {
    if linker.group_of(site) == number {
      any member in members { member == record }
    }
  }

  claim stand_for(directions, members, records, linker.reach())
}

// Counts a group's records, given the groups of the first sites, and each record's site.
spec fn records_on(number: Int, of_site: [u32], homes: [Int]) -> Int {
  homes.count(site => 0 <= site < of_site.size and of_site[site] == number)
}

proof fn one_more_site(number: Int, of_site: [u32], site: Int, homes: [Int]) {
  require 0 <= site < of_site.size
  claim records_on(number, of_site[..site + 1], homes)
    == records_on(number, of_site[..site], homes)
      + if of_site[site] == number { homes.count_of(site) } else { 0 }
}

// Whether each group has its own room for its records and stand-ins.
spec fn is_layout(groups: [Group], sizes: [GroupSize]) -> Bool {
  groups.size <= sizes.size
    and are_in_a_row(groups)
    and (every number, group in groups {
      group.records.end - group.records.start == sizes[number].records
    })
    and every later in 0..groups.size {
      every earlier in 0..later {
        groups[earlier].records.end <= groups[later].records.start
          and groups[earlier].stand_ins.start + sizes[earlier].stand_ins
            <= groups[later].stand_ins.start
      }
    }
}
