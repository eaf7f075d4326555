// A set of fingerprints, in 9 to 18 bytes for each. A Set takes several times that.

// An empty slot has 0. A fingerprint's top bits pick its first slot.
pub type Seen { slots: List<u64> = List.filled(64, 0), count: Size = 0 }
  claim can_find_all(@slots)

pub spec fn Seen.has(self, fingerprint: u64) -> Bool { @slots.has(fingerprint | 1) }

// Whether a search for each fingerprint comes to it before it comes to an empty slot.
spec fn can_find_all(slots: [u64]) -> Bool {
  every at, kept in slots {
    kept == 0 or is_full(slots, first_slot(kept, slots.size), at)
  }
}

// The slots wrap around.
spec fn is_full(slots: [u64], start: Int, end: Int) -> Bool {
  every at, kept in slots {
    is_between = if start <= end { start <= at < end } else { start <= at or at < end }
    kept != 0 or not is_between
  }
}

inline fn first_slot(fingerprint: u64, slots: Size) -> Int { Int(fingerprint.mul_high(u64(slots))) }

pub fn Seen.new() -> Seen { Seen {} }

// Returns false if it has this fingerprint already, or one that differs only in its last bit.
pub fn Seen.add(edit self, fingerprint: u64) -> Bool {
  claim result == not (old self).has(fingerprint)
  claim every other: u64 {
    @has(other) == ((old self).has(other) or other | 1 == fingerprint | 1)
  }

  if 8 * @count >= 7 * @slots.size { @slots = doubled(@slots) }
  is_new = insert(edit @slots, fingerprint | 1)
  @count += Int(is_new)
  is_new
}

fn doubled(slots: [u64]) -> List<u64> {
  claim can_find_all(result)
    and every kept: u64 { kept == 0 or result.has(kept) == slots.has(kept) }

  var larger = List<u64>.filled(2 * slots.size, 0)
  for kept in slots {
    if kept != 0 { _ = insert(edit larger, kept) }
  }

  larger
}

fn insert(edit slots: [u64], fingerprint: u64) -> Bool {
  proved require can_find_all(slots) and fingerprint != 0
  claim can_find_all(slots) and result == not (old slots).has(fingerprint)
  claim every other: u64 {
    other == 0 or slots.has(other) == ((old slots).has(other) or other == fingerprint)
  }

  first = first_slot(fingerprint, slots.size)
  var at = first
  while slots[at] != 0 {
    invariant every passed, kept in slots {
      is_passed = if first <= at { first <= passed < at } else { first <= passed or passed < at }
      not is_passed or (kept != 0 and kept != fingerprint)
    }

    if slots[at] == fingerprint { return false }
    at = if at + 1 == slots.size { 0 } else { at + 1 }
  }

  slots[at] = fingerprint
  true
}
