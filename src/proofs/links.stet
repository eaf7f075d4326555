// The lemmas about linking, and the words that only those and its helpers use.
part of links

// It's the same for the same directions in another cloud.
pub proof fn still_stand_for(
  stand_ins: [Direction],
  a: ([u32], Cloud),
  b: ([u32], Cloud),
  reach: Reach,
) {
  require stand_for(stand_ins, a.0, a.1, reach), a.0.size == b.0.size
  require every at, member in b.0 {
    member < b.1.size and b.1.direction(member) == a.1.direction(a.0[at])
  }

  claim stand_for(stand_ins, b.0, b.1, reach)
}

spec fn Linker.island_of(self, site: Int) -> Int {
  if 0 <= site < @linked.of_site.size { @linked.of_site[site] } else { -1 }
}

spec fn Linker.record_islands(self) -> [Int] { @sites.of_record.map(site => @island_of(site)) }

// Whether these are the stand-ins of just one island's sites.
spec fn Linker.are_stand_ins_of(self, island: Int, directions: [Direction]) -> Bool {
  (every site in 0..@sites.stand_ins.size {
    if @island_of(site) == island { directions.has(@sites.stand_ins.direction(site)) }
  })
    and every direction in directions {
      any site in 0..@sites.stand_ins.size {
        @island_of(site) == island and @sites.stand_ins.direction(site) == direction
      }
    }
}

proof fn they_stand_for_members(
  linker: Linker,
  records: Cloud,
  island: Int,
  directions: [Direction],
  members: [u32],
) {
  spec homes = linker.sites.of_record

  require island >= 0, linker.sites.are_of(records), linker.are_stand_ins_of(island, directions)
  require every member in members {
    member < homes.size and linker.island_of(homes[member]) == island
  }

  require every record, site in homes {
    if linker.island_of(site) == island {
      any member in members { member == record }
    }
  }

  claim stand_for(directions, members, records, linker.reach())
}

// Counts an island's records, given the islands of the first sites, and each record's site.
spec fn records_on(island: Int, of_site: [u32], homes: [Int]) -> Int {
  homes.count(site => 0 <= site < of_site.size and of_site[site] == island)
}

proof fn one_more_site(island: Int, of_site: [u32], site: Int, homes: [Int]) {
  require 0 <= site < of_site.size
  claim records_on(island, of_site[..site + 1], homes)
    == records_on(island, of_site[..site], homes)
      + if of_site[site] == island { homes.count_of(site) } else { 0 }
}

// Whether each group has its own room for its island's records and stand-ins.
spec fn is_layout(groups: [Group], islands: [Island]) -> Bool {
  groups.size <= islands.size
    and are_in_a_row(groups)
    and (every number, group in groups {
      group.records.end - group.records.start == islands[number].records
    })
    and every later in 0..groups.size {
      every earlier in 0..later {
        groups[earlier].records.end <= groups[later].records.start
          and groups[earlier].stand_ins.start + islands[earlier].stand_ins
            <= groups[later].stand_ins.start
      }
    }
}
