// Remembers the numbers that were last found for short cells, which is far quicker than a Map.
import ./scan { text_bytes }

// A short cell with its separator, and then zeros. A longer cell's matches nothing.
data Key { words: [u64; 4] = [0; 4] }

inline fn Key.of(text: [u8], start: u16, size: u16) -> Key {
  require text.size == text_bytes

  var key = Key {}
  kept = key_masks[if size <= 32 { size } else { 0 }]
  for k in 0..4 { key.words[k] = text.load_le64(Int(start) + 8 * k) & kept[k] }
  key
}

const key_masks: List<[u64; 4]> = List.filled_by(33, size => {
  bytes = List.filled_by(32, at => if at < size { u8(0xff) } else { 0 })
  [bytes.load_le64(0), bytes.load_le64(8), bytes.load_le64(16), bytes.load_le64(24)]
})

inline fn Key.slot(self) -> Int {
  mixed =
    @words[0] ^ @words[1].rotate_left(13) ^ @words[2].rotate_left(29) ^ @words[3].rotate_left(43)
  Int((mixed *% 0x9e37_79b9_7f4a_7c15) >> (64 - slot_bits))
}

inline fn Key.is_same(self, other: Key) -> Bool {
  var difference: u64 = 0
  for k in 0..4 { difference |= @words[k] ^ other.words[k] }
  difference == 0 and @words[0] != 0
}

const slot_bits = 12

data Entry { key: Key = Key {}, number: u32 = 0 }

pub type Recent { entries: List<Entry> } where entries.size == 1 << slot_bits

pub fn Recent.new() -> Recent { Recent { entries: List.filled(1 << slot_bits, Entry {}) } }

// The cell is in a window's text, and its `size` includes its separator.
pub inline fn Recent.number(
  edit self,
  text: [u8],
  start: u16,
  size: u16,
  find: fn() -> u32,
) -> u32 {
  require text.size == text_bytes

  key = Key.of(text, start, size)
  edit entry = @entries[key.slot()]
  if not key.is_same(entry.key) { entry = Entry { key, number: find() } }
  entry.number
}
