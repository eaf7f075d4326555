// Words and lemmas for proofs that no record is lost or repeated when a list is rearranged.

// Whether a list has each of its own indexes just once.
pub spec fn is_shuffle(order: [u32]) -> Bool {
  every index: u32 { order.count_of(index) == Int(index < order.size) }
}

// If each index can be found in a list, it has no room for anything else.
pub proof fn is_inverse(order: [u32], places: [Int]) {
  require places.size == order.size
  require every index, place in places { 0 <= place < order.size and order[place] == index }
  claim every at, index in order { index < places.size and places[index] == at }
  claim is_shuffle(order)

  pigeonhole_in_range(places, place => place, 0, order.size)
  prove every at, index in order { index < places.size and places[index] == at } by {
    prove any place in places { place == at }
  }

  prove every index: u32 { order.count_of(index) == Int(index < order.size) } by {
    if index < order.size { only_at(order, places[index]) }
  }
}

proof fn only_at(items: [u32], at: Int) {
  require 0 <= at < items.size, every other, item in items { item != items[at] or other == at }
  claim items.count_of(items[at]) == 1
}

pub proof fn found_once(items: [u32], at: Int) {
  require 0 <= at < items.size, items.count_of(items[at]) <= 1
  claim every other, item in items { item != items[at] or other == at }
}

pub proof fn same_counts<T: Exact, U: Exact>(xs: [T], x: T, ys: [U], y: U) {
  require xs.size == ys.size, every i in 0..xs.size { identical(xs[i], x) == identical(ys[i], y) }
  claim xs.count_of(x) == ys.count_of(y)
}

// An index is in some stretch of a shuffle, if it's nowhere else.
pub proof fn is_in_span(order: [u32], index: u32, start: Int, end: Int) {
  require is_shuffle(order), index < order.size, 0 <= start <= end <= order.size
  require every at, other in order { other != index or start <= at < end }
  claim order[start..end].has(index)

  prove order.has(index)
}
