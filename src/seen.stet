// A set of fingerprints, in 9 to 18 bytes for each. A Set takes several times that.

// An empty slot has 0. A fingerprint's top bits pick its first slot.
pub type Seen { slots: List<u64> = List.filled(64, 0), count: Size = 0 }

pub fn Seen.new() -> Seen { Seen {} }

// Returns false if it has this fingerprint already, or one that differs only in its last bit.
pub fn Seen.add(edit self, fingerprint: u64) -> Bool {
  if 8 * @count >= 7 * @slots.size {
    for kept in replace(edit @slots, List.filled(2 * @slots.size, 0)) {
      if kept != 0 { _ = insert(edit @slots, kept) }
    }
  }

  is_new = insert(edit @slots, fingerprint | 1)
  @count += Int(is_new)
  is_new
}

fn insert(edit slots: [u64], fingerprint: u64) -> Bool {
  var at = Int(fingerprint.mul_high(u64(slots.size)))
  while slots[at] != 0 {
    if slots[at] == fingerprint { return false }
    at = if at + 1 == slots.size { 0 } else { at + 1 }
  }

  slots[at] = fingerprint
  true
}
