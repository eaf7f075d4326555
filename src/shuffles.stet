// Words and lemmas for proofs that no record is lost or repeated when a list is rearranged.

// Whether a list has each of its own indexes just once.
pub spec fn is_shuffle(order: [u32]) -> Bool {
  every index: u32 { order.count_of(index) == Int(index < order.size) }
}

// If each index can be found in a list, it has no room for anything else.
pub proof fn is_inverse(order: [u32], places: [Int]) {
  require places.size == order.size
  require every index, place in places { 0 <= place < order.size and order[place] == index }
  claim every at, index in order { index < places.size and places[index] == at }
  claim is_shuffle(order)

  pigeonhole_in_range(places, place => place, 0, order.size)

  prove every index: u32 { order.count_of(index) == Int(index < order.size) } by {
    if index < order.size { only_at(order, places[index]) }
  }
}

pub proof fn only_at<T: Exact>(items: [T], at: Int) {
  require 0 <= at < items.size,
    every other, item in items { not identical(item, items[at]) or other == at }
  claim items.count_of(items[at]) == 1
}

pub proof fn found_once<T: Exact>(items: [T], at: Int) {
  require 0 <= at < items.size, items.count_of(items[at]) <= 1
  claim every other, item in items { not identical(item, items[at]) or other == at }
}

pub proof fn same_counts<T: Exact, U: Exact>(xs: [T], x: T, ys: [U], y: U) {
  require xs.size == ys.size, every i in 0..xs.size { identical(xs[i], x) == identical(ys[i], y) }
  claim xs.count_of(x) == ys.count_of(y)
}

// An index is in some stretch of a shuffle, if it's nowhere else.
pub proof fn is_in_span(order: [u32], index: u32, start: Int, end: Int) {
  require is_shuffle(order), index < order.size, 0 <= start <= end <= order.size
  require every at, other in order { other != index or start <= at < end }
  claim order[start..end].has(index)
}

// Taking a list's items in a shuffled order loses and repeats none.
pub proof fn keeps_counts(order: [u32], items: [u32], taken: [u32]) {
  require is_shuffle(order),
    items.size == order.size,
    taken.size == order.size,
    order.size <= 1 << 32
  require every at, index in order { items.get(index) == taken[at] }
  claim every item: u32 { taken.count_of(item) == items.count_of(item) }

  spec indexes = order.map(index => Int(index))
  spec all = range_list(0, order.size)
  prove every index in indexes + all { indexes.count_of(index) == all.count_of(index) } by {
    same_counts(indexes, index, order, u32(index))
    only_at(all, index)
  }

  permutation_map(indexes, all, index => items.get(index) else 0)
  prove indexes.map(index => items.get(index) else 0) == taken
  prove all.map(index => items.get(index) else 0) == items
}
