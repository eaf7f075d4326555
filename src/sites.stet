// Thins records to sites, which are cubes a quarter of the reach across.
//
// A well known species has thousands of records in the same few places, so only sites are linked.
// One real record stands for each: the one with the least direction, so that the order of the
// records doesn't matter.
import ./cloud { Cloud, lanes }
import ./globe { unit }
import ./grid { CubeKey, Lattice, Reach }

// An entry of a hash table. `least` has a record's x in its high half and its index in its low
// half, so that taking a minimum nearly always picks the right record without a branch.
data Slot {
  cube: CubeKey = no_cube,
  least: Int = Int.max_value(),
  records: u32 = 0,
  label: u32 = 0,
}

const no_cube = -1

// Sites are numbered in the order of their first records. `slots` is empty but for those in `used`.
pub type Sites {
  lattice: Lattice,
  pub readonly cloud: Cloud = Cloud.new(),
  slots: List<Slot> = [],
  used: List<u32> = [],
  used_count: Size = 0,
  slot_of_record: List<u32> = [],
  slot_of_site: List<u32> = [],
  stand_ins: List<u32> = [],
}

pub fn Sites.new(reach: Reach) -> Sites { Sites { lattice: Lattice.new(reach.chord / 4) } }

// The table starts small enough to stay in the cache, and most species never fill it.
const most_first_slots = 1 << 13

// Finds the sites of these records. Those at the Earth's center have none.
pub fn Sites.thin(edit self, records: Cloud) {
  var bits = u64(min(8 * records.size + 2 * lanes, most_first_slots - 1)).bit_width()
  while not @fill_table(records, bits) { bits += 2 }

  nowhere = @lattice.cube(globe.center)
  @slot_of_site.clear()
  @stand_ins.clear()
  for slot in @used[..@used_count] {
    if @slots[slot].cube != nowhere {
      @slot_of_site.push(slot)
      @stand_ins.push(u32.wrap(@slots[slot].least))
    }
  }

  @cloud.select(records, @stand_ins)
}

// Returns false if a table of 2^bits slots gets too full.
simd fn Sites.fill_table(edit self, records: Cloud, bits: Int) -> Bool {
  require 4 <= bits <= 32

  for slot in @used[..@used_count] { @slots[slot] = Slot {} }
  size = 1 << bits
  @slots.grow_to(size, Slot {})
  @used.grow_to(size / 2, 0)
  @slot_of_record.grow_to(records.blocks * lanes, 0)
  edit slots = @slots[..size]
  var used_count: Size = 0, number: Size = 0
  while number < records.blocks and used_count <= size / 4 {
    block = records.block(number)
    var cubes = [0; lanes], homes = [0; lanes], ranks = [0; lanes]
    for lane in 0..lanes { cubes[lane] = @lattice.cube(block.direction(lane)) }
    for lane in 0..lanes { homes[lane] = Int(scatter(cubes[lane]) >> (64 - bits)) }
    for lane in 0..lanes { ranks[lane] = (Int(block.xs[lane]) + unit) << 32 }
    for lane in 0..min(lanes, records.size - number * lanes) {
      index = u32(number * lanes + lane)
      var at = homes[lane]
      while (slots[at].cube != cubes[lane]) & (slots[at].cube != no_cube) {
        at = (at + 1) & (size - 1)
      }

      edit slot = slots[at]
      @used[used_count] = u32(at)
      used_count += Int(slot.records == 0)
      @slot_of_record[index] = u32(at)
      slot.cube = cubes[lane]
      slot.records += 1
      rank = ranks[lane] | Int(index)
      if (rank ^ slot.least) >> 32 != 0 {
        slot.least = min(slot.least, rank)
      } else if records.direction(index) < records.direction(u32.wrap(slot.least)) {
        slot.least = rank
      }
    }

    number += 1
  }

  @used_count = used_count
  number == records.blocks
}

inline fn scatter(cube: CubeKey) -> u64 { u64.wrap(cube) *% 0x9e37_79b9_7f4a_7c15 }

pub inline fn Sites.records_at(self, site: Size) -> u32 { @slots[@slot_of_site[site]].records }

// Gives a label to all of a site's records. The rest have the label 0.
pub inline fn Sites.label(edit self, site: Size, label: u32) {
  @slots[@slot_of_site[site]].label = label
}

// Sorts the records' indexes by label, into `order`. `next` has where each label's indexes start,
// and is left with where they end.
pub fn Sites.sort_records(self, edit next: [u32], edit order: [u32]) {
  for index, slot in @slot_of_record[..order.size] {
    edit at = next[@slots[slot].label]
    order[at] = u32(index)
    at += 1
  }
}
