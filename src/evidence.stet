// How well some records are vouched for, and what it means to be better supported.
import ./records { Records }

pub data Evidence {
  records: Size,
  collections: u32,
  support: Int,        // a point for each binary digit of each collection's count of records
  is_confirmed: Bool,  // one of the records was reviewed as right
  is_one_sided: Bool,  // three quarters of them come from one collection
}

// The better supported have the lower ranks.
pub inline fn Evidence.rank(self) -> (Bool, Int, Int) { (not @is_confirmed, -@support, -@records) }

pub inline fn Evidence.is_better_than(self, other: Evidence) -> Bool { @rank() < other.rank() }

pub fn has_right(records: [u32], species: Records) -> Bool {
  not species.decisions.is_empty() and records.any(record => species.decision(record) is :right)
}

// Counts records by collection. `counts` is all zeros between calls.
pub type Witnesses { counts: List<u32> = [], seen: List<u32> = [] }

pub fn Witnesses.new() -> Witnesses { Witnesses {} }

// Each collection is one witness. Doubling its records adds only a point, so that a single
// careless collection doesn't outvote several that agree.
pub fn Witnesses.weigh(edit self, records: [u32], species: Records) -> Evidence {
  collections = species.collections[..]
  var at: Size = 0
  while at < records.size {
    collection = collections[records[at]]
    start = at
    at += 1
    while at < records.size and collections[records[at]] == collection { at += 1 }
    @counts.grow_to(Int(collection) + 1, 0)
    if @counts[collection] == 0 { @seen.push(collection) }
    @counts[collection] += u32(at - start)
  }

  var support = 0, largest_share = 0
  for collection in @seen {
    count = replace(edit @counts[collection], 0)
    support += count.bit_width()
    largest_share = max(largest_share, count)
  }

  evidence = Evidence {
    records: records.size,
    collections: u32(@seen.size),
    support,
    is_confirmed: has_right(records, species),
    is_one_sided: 4 * largest_share >= 3 * records.size,
  }

  @seen.clear()
  evidence
}
