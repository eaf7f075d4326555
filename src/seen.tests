test "a Seen agrees with a Set as it grows" (extra: List<u64>) {
  var seen = Seen.new(), model = Set<u64>()
  spread = List.filled_by(300, i => u64(i % 200) *% 0x9e37_79b9_7f4a_7c15)
  for fingerprint in extra + spread + extra {
    expect seen.add(fingerprint) == model.add(fingerprint | 1)
  }
}
