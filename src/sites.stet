// Thins records to sites, which are cubes a quarter of the reach across.
//
// A well known species has thousands of records in the same few places, so only sites are linked.
// One real record stands for each: the one with the least direction, so that the order of the
// records doesn't matter.
import ./cloud { Cloud, lanes }
import ./globe { Axis, Direction, unit }
import ./grid { CubeKey, Lattice, Reach }

// An entry of a hash table. `cube` is one more than its key, or 0 in an empty slot. `xy` has the
// least direction's x in its high half and its y in its low half, so that they compare as one
// number.
data Slot { cube: u64 = 0, xy: Packed = (1 << 62) + (1 << 31), z: Axis = 0, records: u32 = 0 }

type Packed = Int where 0 <= it < (1 << 62) + (1 << 32)

inline fn Slot.least(self) -> Direction {
  Direction { x: i32((@xy >> 32) - unit), y: i32((@xy & 0xffff_ffff) - unit), z: @z }
}

// Sites are numbered in the order of their first records. `slots` is empty between calls.
pub type Sites {
  lattice: Lattice,
  pub readonly cloud: Cloud = Cloud.new(),
  pub readonly sizes: List<u32> = [],  // how many records each site has
  slots: List<Slot> = [],
  labels: List<u32> = [],  // by slot
  slot_of_site: List<u32> = [],
  slot_of_record: List<u32> = [],
  batch: Batch = Batch {},
}

pub fn Sites.new(reach: Reach) -> Sites { Sites { lattice: Lattice.new(reach.chord / 4) } }

// The table starts small enough to stay in the cache, and most species never fill it.
const most_first_slots = 1 << 13

// Finds the sites of these records. Those at the Earth's center have none.
pub fn Sites.thin(edit self, records: Cloud) {
  var bits = u64(min(16 * records.size + lanes, most_first_slots - 1)).bit_width()
  while not @fill_table(records, bits) { bits += 2 }

  nowhere = u64(@lattice.cube(globe.center)) + 1
  if @slot_of_site.find_where(slot => @slots[slot].cube == nowhere) is some(site) {
    slot = @slot_of_site.remove(site)
    (@slots[slot], @labels[slot]) = (Slot {}, 0)
  }

  @sizes.grow_to(@slot_of_site.size, 0)
  @cloud.fill_by(@slot_of_site.size, site => {
    slot = replace(edit @slots[@slot_of_site[site]], Slot {})
    @sizes[site] = slot.records
    slot.least()
  })
}

// Returns false if a table of 2^bits slots gets too full.
fn Sites.fill_table(edit self, records: Cloud, bits: Int) -> Bool {
  require 4 <= bits <= 32

  size = 1 << bits
  @slots.grow_to(size, Slot {})
  @labels.grow_to(size, 0)
  @slot_of_record.grow_to(records.blocks * lanes, 0)
  @slot_of_site.clear()
  for first in 0..records.size by batch_size {
    count = min(records.size - first, batch_size)
    if @slot_of_site.size + count > size / 4 {
      for slot in @slot_of_site { @slots[slot] = Slot {} }
      return false
    }

    @batch.load(records, first, count, @lattice, bits)
    if first > 0 { @batch.count_known(edit @slots[..size]) }
    @batch.enter(edit @slots[..size])
    @slot_of_site.extend(@batch.new_slots[..@batch.new_count])
    @slot_of_record[first..first + count].copy_from(@batch.homes[..count])
  }

  true
}

const batch_size = 256

// Some records on their way into the table, in steps that each have no branch to mispredict.
// `homes` has each one's slot, and `waiting` has those that are still to be entered.
data Batch {
  cubes: [u64; batch_size] = [0; batch_size],
  xys: [Packed; batch_size] = [0; batch_size],
  zs: [Axis; batch_size] = [0; batch_size],
  homes: [u32; batch_size] = [0; batch_size],
  waiting: [u8; batch_size] = [0; batch_size],
  waiting_count: Count = 0,
  new_slots: [u32; batch_size] = [0; batch_size],
  new_count: Count = 0,
}

type Count = Int where 0 <= it <= batch_size

simd fn Batch.load(
  edit self,
  records: Cloud,
  first: Size,
  count: Count,
  lattice: Lattice,
  bits: Int,
) {
  require 4 <= bits <= 32

  var cubes = [0; lanes]
  for number in 0..(count + lanes - 1) / lanes {
    block = records.block(first / lanes + number)
    at = number * lanes
    for lane in 0..lanes { cubes[lane] = lattice.cube(block.direction(lane)) }
    for lane in 0..lanes { @cubes[at + lane] = u64.wrap(cubes[lane]) +% 1 }
    for lane in 0..lanes { @homes[at + lane] = u32(scatter(cubes[lane]) >> (64 - bits)) }
    for lane in 0..lanes {
      @xys[at + lane] = ((Int(block.xs[lane]) + unit) << 32) | (Int(block.ys[lane]) + unit)
    }

    for lane in 0..lanes { @zs[at + lane] = block.zs[lane] }
    for lane in 0..lanes { @waiting[at + lane] = u8(at + lane) }
  }

  @waiting_count = count
}

// Most of a common species' records are in a known site, and don't stand for it.
fn Batch.count_known(edit self, edit slots: [Slot]) {
  var waiting = 0
  for i in 0..@waiting_count {
    edit slot = slots[@homes[i]]
    is_known = (slot.cube == @cubes[i]) & (slot.xy < @xys[i])
    slot.records += u32(is_known)
    @waiting[waiting] = u8(i)
    waiting += Int(not is_known)
  }

  @waiting_count = waiting
}

fn Batch.enter(edit self, edit slots: [Slot]) {
  var new_count = 0
  for turn in 0..@waiting_count {
    i = @waiting[turn]
    cube = @cubes[i]
    var home = @homes[i]
    while min(slots[home].cube, slots[home].cube ^ cube) != 0 {
      home = if Int(home) + 1 == slots.size { 0 } else { home + 1 }
      @homes[i] = home
    }

    edit slot = slots[home]
    @new_slots[new_count] = home
    new_count += Int(slot.cube == 0)
    slot.cube = cube
    slot.records += 1
    is_less = @xys[i] < slot.xy + Int(@zs[i] < slot.z)
    slot.z = [slot.z, @zs[i]][Int(is_less)]
    slot.xy = min(slot.xy, @xys[i])
  }

  @new_count = new_count
}

inline fn scatter(cube: CubeKey) -> u64 { u64.wrap(cube) *% 0x9e37_79b9_7f4a_7c15 }

// Gives a label to all of a site's records. Those that have no site have the label 0.
pub inline fn Sites.label(edit self, site: Size, label: u32) {
  @labels[@slot_of_site[site]] = label
}

// Sorts the records' indexes by label, into `order`. `next` has where each label's indexes start,
// and is left with where they end.
pub fn Sites.sort_records(self, edit next: [Size], edit order: [u32]) {
  require order.size < 1 << 32

  labels = @labels[..]
  for index, slot in @slot_of_record[..order.size] {
    edit at = next[labels[slot]]
    order[at] = u32(index)
    at += 1
  }
}
