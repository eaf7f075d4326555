// A roll call of the records, which is taken as they're read and again as they're assessed.
//
// Each step in between is proved to keep them, but no proof follows them from core to core. So the
// two rolls are compared before anything is printed.
import ./span { Span }

// `checksum` depends on which records were called and under which species, but not on their order
// or on how they were divided into spans.
pub data Roll { records: Int = 0, checksum: u64 = 0 }

// Calls some of a page's records. `species` is the fingerprint of their species.
pub inline fn Roll.call(edit self, species: u64, page: u32, records: Span) {
  @records += records.size()
  @checksum +%= boundary(species, page, records.end) -% boundary(species, page, records.start)
}

pub fn Roll.add(edit self, other: Roll) {
  @records += other.records
  @checksum +%= other.checksum
}

// A hash of the place just before a record. Where two spans meet, it cancels out.
inline fn boundary(species: u64, page: u32, index: Size) -> u64 {
  var mixed = species ^ ((u64(page) << 32) +% u64(index))
  mixed = (mixed ^ (mixed >> 30)) *% 0xbf58_476d_1ce4_e5b9
  mixed = (mixed ^ (mixed >> 27)) *% 0x94d0_49bb_1331_11eb
  mixed ^ (mixed >> 31)
}
