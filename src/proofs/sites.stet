// The lemmas about the hash table of sites, and the words that only those and its helpers use.
part of sites

spec fn site_in(slot_of_site: [u32], slot: u32) -> Int {
  claim if result == no_site {
    not slot_of_site.has(slot)
  } else {
    slot_of_site.get(result) == slot
  }

  slot_of_site.find_where(other => other == slot) else no_site
}

// Whether `listed` has each slot that's in use, just once.
spec fn is_index_of(listed: [u32], slots: [Slot]) -> Bool {
  slots.size <= 1 << 32
    and (every at: u32 {
      listed.count_of(at) == Int(at < slots.size and slots[at].cube != 0)
    })
    and every slot in slots { slot.cube != 0 or slot == Slot {} }
}

// Whether the slots hold just the first records. Each one's home is the slot for its cube.
spec fn are_homes(slots: [Slot], homes: [u32], records: Cloud, lattice: Lattice) -> Bool {
  homes.size <= records.size
    and (every record, home in homes {
      home < slots.size and slots[home].cube == key_of(records.direction(record), lattice)
    })
    and (every at: u32 { at >= slots.size or slots[at].records == homes.count_of(at) })
    and every at, slot in slots {
      if slot.cube != 0 {
        any record, home in homes { home == at and slot.stands_for(records.direction(record)) }
      }
    }
}

spec fn Slot.stands_for(self, direction: Direction) -> Bool {
  @xy == packed(direction) and @z == direction.z
}

spec fn packed(direction: Direction) -> Int {
  (direction.x + unit) * (1 << 32) + direction.y + unit
}

proof fn batch_adds_homes(
  batch: Batch,
  before: [Slot],
  slots: [Slot],
  earlier: [u32],
  records: Cloud,
  lattice: Lattice,
) {
  spec count = batch.entered.size

  require batch.is_of(records, earlier.size, lattice), batch.is_entered(slots, before)
  require every home in batch.entered { home != waits }
  require are_homes(before, earlier, records, lattice)

  claim are_homes(slots, earlier + batch.homes[..count], records, lattice)

  spec homes = earlier + batch.homes[..count]
  prove every i in 0..count { homes[earlier.size + i] == batch.entered[i] }
  prove every i, home in earlier { homes[i] == home }
}

// Whether these are the records from `first` on.
spec fn Batch.is_of(self, records: Cloud, first: Int, lattice: Lattice) -> Bool {
  @entered.size <= batch_size
    and 0 <= first <= records.size - @entered.size
    and every i in 0..@entered.size {
      @cubes[i] == key_of(records.direction(first + i), lattice)
        and @xys[i] == packed(records.direction(first + i))
        and @zs[i] == records.direction(first + i).z
    }
}

// Whether the slots are as they were before, with the records that have been entered added to them.
spec fn Batch.is_entered(self, slots: [Slot], before: [Slot]) -> Bool {
  slots.size == before.size
    and @entered.size <= batch_size
    and (every i, home in @entered {
      home == waits or (home == @homes[i] and home < slots.size and slots[home].cube == @cubes[i])
    })
    and (every at, slot in slots { slot.records == before[at].records + @entered.count_of(at) })
    and (every at, slot in slots { before[at].cube == 0 or slot.cube == before[at].cube })
    and (every slot in slots { slot.cube != 0 or slot == Slot {} })
    and every at, slot in slots {
      (slot.cube == before[at].cube and slot.xy == before[at].xy and slot.z == before[at].z)
        or any i, home in @entered { home == at and slot.xy == @xys[i] and slot.z == @zs[i] }
    }
}

// Whether `waiting` has each of the other records just once, from this turn on.
spec fn Batch.is_waiting(self, turn: Int) -> Bool {
  0 <= turn <= @waiting_count and every i: u8 {
    @waiting[turn..@waiting_count].count_of(i) == Int(@entered.get(i) == waits)
  }
}

spec fn Batch.has_same_records(self, other: Batch) -> Bool {
  @cubes == other.cubes
    and @xys == other.xys
    and @zs == other.zs
    and @entered.size == other.entered.size
}

spec fn Batch.has_no_blank(self) -> Bool {
  @entered.size <= batch_size
    and every i in 0..@entered.size { @cubes[i] != 0 and @xys[i] < Slot {}.xy }
}
