// Thins records to sites, which are cubes a quarter of the reach across.
//
// A well known species has thousands of records in the same few places, so only sites are linked.
// Distances to a site are measured to one of its records, its stand-in. That's the one with the
// least direction, so that the order of the records doesn't matter.
import ./cloud { Cloud, lanes }
import ./globe { Axis, Direction, unit }
import ./grid { CubeKey, Lattice, Reach }
import ./shuffles { found_once, is_shuffle, same_counts }

part proofs/sites

// An entry of a hash table. `cube` is one more than its key, or 0 in an empty slot. `xy` has the
// least direction's x in its high half and its y in its low half, so that they compare as one
// number.
data Slot { cube: u64 = 0, xy: Packed = (1 << 62) + (1 << 31), z: Axis = 0, records: u32 = 0 }

type Packed = Int where 0 <= it < (1 << 62) + (1 << 32)

inline fn Slot.least(self) -> Direction {
  Direction { x: i32((@xy >> 32) - unit), y: i32((@xy & 0xffff_ffff) - unit), z: @z }
}

// Sites are numbered in the order of their first records.
pub type Sites {
  pub readonly reach: Reach,
  lattice: Lattice,
  pub readonly stand_ins: Cloud = Cloud.new(),
  pub readonly sizes: List<u32> = [],  // how many records each site has
  table: Table = Table {},
  buckets: List<u32> = [],                                        // by slot
  pub readonly of_record: ProofOnly<List<Int>> = proof_only([]),  // a site, or `no_site`
}
  claim @lattice == lattice_for(@reach) and @lattice.is_finer_than(2 * (@reach.chord / 4))
  claim is_clear(@table.slots)
  claim @stand_ins.size == @table.slot_of_site.size
    and @of_record.size <= @table.slot_of_record.size
  claim every slot: u32 { @table.slot_of_site.count_of(slot) <= 1 }
  claim every slot in @table.slot_of_site { slot < @buckets.size }
  claim every record, site in @of_record {
    slot = @table.slot_of_record[record]
    if site == no_site {
      @buckets.get(slot) == 0 and not @table.slot_of_site.has(slot)
    } else {
      0 <= site < @stand_ins.size and @table.slot_of_site[site] == slot
    }
  }

pub const no_site = -1

spec fn lattice_for(reach: Reach) -> Lattice { Lattice.new(max(reach.chord / 4, 20_000)) }

// A record has no site if it's in the cube at the Earth's center.
pub spec fn has_site(direction: Direction, reach: Reach) -> Bool {
  lattice_for(reach).cube(direction) != lattice_for(reach).cube(globe.center)
}

pub fn Sites.new(reach: Reach) -> Sites {
  claim result.reach == reach

  Sites { reach, lattice: Lattice.new(reach.chord / 4) }
}

// The table starts small enough to stay in the cache, and most species never fill it.
const most_first_slots = 1 << 13

// Whether these are the records' sites. Each record that has one is in its reach and is counted in
// its size, and one of those records stands for it.
pub spec fn Sites.are_of(self, records: Cloud) -> Bool {
  @of_record.size == records.size
    and @sizes.size >= @stand_ins.size
    and (every record, site in @of_record {
      if has_site(records.direction(record), @reach) {
        0 <= site < @stand_ins.size
          and @reach.spans(@stand_ins.direction(site), records.direction(record))
      } else {
        site == no_site
      }
    })
    and (every site in 0..@stand_ins.size { @sizes[site] == @of_record.count_of(site) })
    and every site in 0..@stand_ins.size {
      any record in 0..records.size {
        @of_record[record] == site and records.direction(record) == @stand_ins.direction(site)
      }
    }
}

// Finds the sites of these records.
pub fn Sites.thin(edit self, records: Cloud) {
  claim @reach == old @reach and @are_of(records)

  var bits = u64(min(16 * records.size + lanes, most_first_slots - 1)).bit_width()
  while not @table.fill(records, @lattice, bits) {
    invariant is_clear(@table.slots)

    bits += 2
  }

  spec full = @table.slots
  spec homes = @table.slot_of_record[..records.size]
  @buckets.grow_to(@table.slots.size, 0)
  @table.drop_cube(key_of(globe.center, @lattice), edit @buckets)
  spec kept = @table.slot_of_site
  @stand_ins.fill_by(
    @table.slot_of_site.size,
    site => @table.slots[@table.slot_of_site[site]].least(),
  )
  @table.empty(edit @sizes)
  @of_record = proof_only(homes.map(slot => site_in(kept, slot)))

  prove every record, slot in homes {
    kept.has(slot) == has_site(records.direction(record), @reach)
  }

  prove every site, slot in kept {
    every record, home in homes { (@of_record[record] == site) == (home == slot) }
  } by {
    found_once(kept, site)
  }

  prove every site, slot in kept { @of_record.count_of(site) == homes.count_of(slot) } by {
    same_counts(@of_record, site, homes, slot)
  }

  prove every site, slot in kept {
    any record in 0..records.size {
      homes[record] == slot and records.direction(record) == @stand_ins.direction(site)
    }
  }

  prove every site, slot in kept {
    key_of(@stand_ins.direction(site), @lattice) == full[slot].cube
  }

  prove every record, site in @of_record {
    if site != no_site {
      @reach.spans(@stand_ins.direction(site), records.direction(record))
    }
  } by {
    grid.cube_is_in_reach(@lattice, @reach, @stand_ins.direction(site), records.direction(record))
  }
}

inline fn key_of(direction: Direction, lattice: Lattice) -> u64 { u64(lattice.cube(direction)) + 1 }

data Table {
  slots: List<Slot> = [],
  slot_of_site: List<u32> = [],
  slot_of_record: List<u32> = [],
  batch: Batch = Batch {},
}

spec fn is_clear(slots: [Slot]) -> Bool {
  slots.size <= 1 << 32 and every slot in slots { slot == Slot {} }
}

// Returns false if a table of 2^bits slots gets too full.
fn Table.fill(edit self, records: Cloud, lattice: Lattice, bits: Int) -> Bool {
  require 4 <= bits <= 32
  proved require is_clear(@slots)
  claim if not result { is_clear(@slots) }
  claim if result {
    is_index_of(@slot_of_site, @slots)
      and records.size <= @slot_of_record.size
      and are_homes(@slots, @slot_of_record[..records.size], records, lattice)
  }

  size = 1 << bits
  @slots.grow_to(size, Slot {})
  @slot_of_record.grow_to(records.blocks * lanes, 0)
  @slot_of_site.clear()
  var first: Size = 0
  while first < records.size {
    // Between batches, the table holds just the records before `first`.
    invariant is_index_of(@slot_of_site, @slots)
      and first <= records.size <= @slot_of_record.size
      and are_homes(@slots, @slot_of_record[..first], records, lattice)

    count = min(records.size - first, batch_size)
    if @slot_of_site.size + count > size / 4 {
      var sizes = List<u32>()
      @empty(edit sizes)
      return false
    }

    spec before = @slots
    spec earlier = @slot_of_record[..first]
    @batch.load(records, first, count, lattice, bits)
    if first > 0 { @batch.count_known(edit @slots) }
    @batch.enter(edit @slots, size, proof_only(before))
    proof batch_adds_homes(@batch, before, @slots, earlier, records, lattice)
    @slot_of_site.extend(@batch.new_slots[..@batch.new_count])
    @slot_of_record[first..first + count].copy_from(@batch.homes[..count])
    first += count
  }

  true
}

// Only one slot can have a cube, but a loop spares the proof from showing that.
fn Table.drop_cube(edit self, cube: u64, edit buckets: [u32]) {
  proved require is_index_of(@slot_of_site, @slots) and cube != 0
  claim is_index_of(@slot_of_site, @slots) and @slot_of_record == old @slot_of_record
  claim @slots.size == old @slots.size
  claim every at, was in old @slots {
    if was.cube == cube { @slots[at].cube == 0 and buckets.get(at) == 0 } else { @slots[at] == was }
  }

  while @slot_of_site.find_where(slot => @slots[slot].cube == cube) is some(site) {
    invariant every at, was in old @slots {
      @slots[at] == was or (was.cube == cube and @slots[at].cube == 0 and buckets.get(at) == 0)
    }

    slot = @slot_of_site.remove(site)
    (@slots[slot], buckets[slot]) = (Slot {}, 0)
  }
}

// Clears the slots, and gives `sizes` the number of records that each site had.
fn Table.empty(edit self, edit sizes: List<u32>) {
  proved require is_index_of(@slot_of_site, @slots)
  claim is_clear(@slots) and sizes.size >= @slot_of_site.size
  claim @slot_of_site == old @slot_of_site and @slot_of_record == old @slot_of_record
  claim every site, slot in @slot_of_site { (old @slots).get(slot)?.records == sizes[site] }

  sizes.grow_to(@slot_of_site.size, 0)
  for site, slot in @slot_of_site {
    invariant is_index_of(@slot_of_site[site..], @slots) and @slots.size == old @slots.size
    invariant every at, slot in @slots { slot.cube == 0 or slot == (old @slots)[at] }

    sizes[site] = replace(edit @slots[slot], Slot {}).records
  }
}

const batch_size = 256

// Some records on their way into the table, in steps that each have no branch to mispredict.
// `homes` has each one's slot, and `waiting` has those that are still to be entered.
data Batch {
  cubes: [u64; batch_size] = [0; batch_size],
  xys: [Packed; batch_size] = [0; batch_size],
  zs: [Axis; batch_size] = [0; batch_size],
  homes: [u32; batch_size] = [0; batch_size],
  waiting: [u8; batch_size] = [0; batch_size],
  waiting_count: Count = 0,
  new_slots: [u32; batch_size] = [0; batch_size],
  new_count: Count = 0,
  entered: ProofOnly<List<Int>> = proof_only([]),  // each one's slot, or `waits`
}

const waits = -1

type Count = Int where 0 <= it <= batch_size

simd fn Batch.load(
  edit self,
  records: Cloud,
  first: Size,
  count: Count,
  lattice: Lattice,
  bits: Int,
) {
  require 4 <= bits <= 32
  proved require first % lanes == 0 and first + count <= records.size
  claim @entered.size == count and @waiting_count == count and @is_of(records, first, lattice)
  claim @entered.all(home => home == waits) and @is_waiting(0) and @has_no_blank()

  var cubes = [0; lanes]
  for number in 0..(count + lanes - 1) / lanes {
    invariant every i in 0..number * lanes {
      @cubes[i] == key_of(records.direction(first + i), lattice)
        and @xys[i] == packed(records.direction(first + i))
        and @zs[i] == records.direction(first + i).z
        and @waiting[i] == i
    }

    block = records.block(first / lanes + number)
    at = number * lanes
    for lane in 0..lanes { cubes[lane] = lattice.cube(block.direction(lane)) }
    for lane in 0..lanes { @cubes[at + lane] = u64.wrap(cubes[lane]) +% 1 }
    for lane in 0..lanes { @homes[at + lane] = u32(scatter(cubes[lane]) >> (64 - bits)) }
    for lane in 0..lanes {
      @xys[at + lane] = ((Int(block.xs[lane]) + unit) << 32) | (Int(block.ys[lane]) + unit)
    }

    for lane in 0..lanes { @zs[at + lane] = block.zs[lane] }
    for lane in 0..lanes { @waiting[at + lane] = u8(at + lane) }
  }

  @waiting_count = count
  @entered = proof_only(range_list(0, count).map(_ => waits))
}

// Most of a common species' records are in a known site, and don't stand for it.
fn Batch.count_known(edit self, edit slots: [Slot]) {
  proved require @entered.size == @waiting_count and @entered.all(home => home == waits)
  proved require @has_no_blank() and every slot in slots { slot.cube != 0 or slot == Slot {} }
  claim @has_same_records(old self) and @is_entered(slots, old slots) and @is_waiting(0)
  claim every at, slot in slots { slot.cube == (old slots)[at].cube }

  var waiting = 0
  for i in 0..@waiting_count {
    invariant every later in i..@waiting_count { @entered[later] == waits }
    invariant every k: u8 {
      @waiting[..waiting].count_of(k) == Int(k < i and @entered[k] == waits)
    }

    edit slot = slots[@homes[i]]
    is_known = (slot.cube == @cubes[i]) & (slot.xy < @xys[i])
    slot.records += u32(is_known)
    @waiting[waiting] = u8(i)
    waiting += Int(not is_known)
    @entered =
      proof_only(if is_known { @entered.with_item_at(i, Int(@homes[i])) } else { @entered })
  }

  @waiting_count = waiting
}

// Only the first `size` slots are in use. `before` has them as they were before this batch.
fn Batch.enter(edit self, edit slots: [Slot], size: Size, before: ProofOnly<List<Slot>>) {
  proved require @has_no_blank() and @is_entered(slots, before) and @is_waiting(0)
  claim @has_same_records(old self) and @is_entered(slots, before)
  claim every home in @entered { home != waits }
  claim every at: u32 {
    @new_slots[..@new_count].count_of(at)
      == Int(at < slots.size and (old slots)[at].cube == 0 and slots[at].cube != 0)
  }

  var new_count = 0
  for turn in 0..@waiting_count {
    invariant @has_same_records(old self) and @is_entered(slots, before) and @is_waiting(turn)
    invariant every at, was in old slots { was.cube == 0 or slots[at].cube == was.cube }
    invariant every at: u32 {
      @new_slots[..new_count].count_of(at)
        == Int(at < slots.size and (old slots)[at].cube == 0 and slots[at].cube != 0)
    }

    i = @waiting[turn]
    cube = @cubes[i]
    prove @waiting[turn..@waiting_count] == [i] + @waiting[turn + 1..@waiting_count]
    prove @waiting[turn..@waiting_count].count_of(i) > 0
    prove @entered.get(i) == waits
    home = slot_for(cube, @homes[i], slots, size)
    @homes[i] = home
    @entered = proof_only(@entered.with_item_at(i, Int(home)))

    edit slot = slots[home]
    @new_slots[new_count] = home
    new_count += Int(slot.cube == 0)
    slot.cube = cube
    slot.records += 1
    is_less = @xys[i] < slot.xy + Int(@zs[i] < slot.z)
    slot.z = [slot.z, @zs[i]][Int(is_less)]
    slot.xy = min(slot.xy, @xys[i])
  }

  @new_count = new_count
}

// Returns the first slot from this one on that has the cube, or is empty.
inline fn slot_for(cube: u64, first: u32, slots: [Slot], size: Size) -> u32 {
  claim result < slots.size and (slots[result].cube == 0 or slots[result].cube == cube)

  var home = first
  while min(slots[home].cube, slots[home].cube ^ cube) != 0 {
    home = if Int(home) + 1 == size { 0 } else { home + 1 }
  }

  home
}

inline fn scatter(cube: CubeKey) -> u64 { u64.wrap(cube) *% 0x9e37_79b9_7f4a_7c15 }

pub spec fn Sites.bucket_of(self, site: Int) -> Int {
  if 0 <= site < @stand_ins.size { @buckets[@table.slot_of_site[site]] } else { 0 }
}

pub spec fn Sites.record_buckets(self) -> [Int] { @of_record.map(site => @bucket_of(site)) }

// Chooses the bucket that a site's records are sorted into. Those that have no site go in bucket 0.
pub inline fn Sites.set_bucket(edit self, site: Size, bucket: u32) {
  claim every other in 0..@stand_ins.size {
    @bucket_of(other) == if other == site { bucket } else { (old self).bucket_of(other) }
  }

  @buckets[@table.slot_of_site[site]] = bucket
}

// Whether each bucket's records have room, from its start on, without running into another's.
pub spec fn have_room(buckets: [Int], starts: [Size]) -> Bool {
  every a in 0..starts.size {
    every b in 0..starts.size {
      a == b
        or starts[a] + buckets.count_of(a) <= starts[b]
        or starts[b] + buckets.count_of(b) <= starts[a]
    }
  }
}

pub spec fn is_place_for(at: Int, bucket: Int, buckets: [Int], starts: [Size]) -> Bool {
  0 <= bucket < starts.size and starts[bucket] <= at < starts[bucket] + buckets.count_of(bucket)
}

// Sorts the records' indexes by bucket, into `order`. `next` has where each bucket's indexes start,
// and is left with where they end.
pub fn Sites.sort_records(self, edit next: [Size], edit order: [u32]) {
  spec keys = @record_buckets()
  require order.size < 1 << 32
  proved require order.size == @of_record.size and have_room(keys, next)
  claim is_shuffle(order)
  claim every at, record in order {
    record < keys.size and is_place_for(at, keys[record], keys, old next)
  }

  spec var places = List<Int>()
  buckets = @buckets[..]
  for index, slot in @table.slot_of_record[..order.size] {
    invariant places.size == index
    invariant every bucket in 0..next.size {
      next[bucket] == (old next)[bucket] + keys[..index].count_of(bucket)
    }

    invariant every record, place in places {
      0 <= place < order.size
        and order[place] == record
        and is_place_for(place, keys[record], keys, old next)
        and place < next[keys[record]]
    }

    edit at = next[buckets[slot]]
    prove keys[index] == buckets[slot]
    prove keys[..index].count_of(keys[index]) < keys.count_of(keys[index])
    prove is_place_for(at, keys[index], keys, old next)
    prove every place in places { place != at }
    spec places += [Int(at)]
    order[at] = u32(index)
    at += 1
  }

  proof shuffles.is_inverse(order, places)
}
