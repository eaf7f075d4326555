// Keeps track of which items have been joined, directly or through others.

// An item's parent is in the same tree, and doesn't come after it. `roots` has each one's first.
pub type Forest {
  parents: List<u32> = [],
  pub readonly numbers: List<u32> = [],  // each item's tree, once they've been numbered
  pub readonly roots: ProofOnly<List<Int>> = proof_only([]),
}
  claim @roots.size == @parents.size and every item, parent in @parents {
    parent <= item and @roots[item] == if parent == item { item } else { @roots[parent] }
  }

pub fn Forest.new() -> Forest { Forest {} }

pub spec fn Forest.joins(self, a: Int, b: Int) -> Bool { @roots.get(a) == @roots.get(b) }

pub spec fn Forest.keeps_joins_of(self, earlier: Forest) -> Bool {
  @roots.size == earlier.roots.size and every a in 0..@roots.size {
    every b in 0..@roots.size {
      if earlier.joins(a, b) { @joins(a, b) }
    }
  }
}

// Starts again with this many items, none of them joined.
pub fn Forest.restart(edit self, size: Size) {
  claim @roots.size == size

  @parents.clear()
  for item in 0..size { @parents.push(u32(item)) }
  @roots = proof_only(range_list(0, size))
}

// Returns the first item of this one's tree, and shortens the way there.
pub inline fn Forest.root(edit self, item: u32) -> u32 {
  claim @roots == old @roots and @roots.get(item) == Int(result) and @is_root(result)
  claim every other: u32 { @is_root(other) == (old self).is_root(other) }

  var at = item
  while @parents[at] != at {
    invariant @roots.get(at) == @roots.get(item) and @parents.size == old @parents.size

    @parents[at] = @parents[@parents[at]]
    at = @parents[at]
  }

  at
}

pub spec fn Forest.is_root(self, item: u32) -> Bool { @parents.get(item) == item }

pub inline fn Forest.join(edit self, a: u32, b: u32) {
  proved require @is_root(a) and @is_root(b)
  claim @keeps_joins_of(old self)
  claim every x in 0..@roots.size {
    every y in 0..@roots.size {
      if (old @roots)[x] == a and (old @roots)[y] == b { @joins(x, y) }
    }
  }

  @parents[max(a, b)] = min(a, b)
  @roots = proof_only(@roots.map(root => if root == max(a, b) { Int(min(a, b)) } else { root }))
}

// Numbers the trees in the order of their first items, and returns how many there are.
pub fn Forest.number_trees(edit self) -> Size {
  claim @numbers.size == @roots.size and every a in 0..@roots.size {
    every b in 0..@roots.size {
      if @joins(a, b) { @numbers[a] == @numbers[b] }
    }
  }

  var count: Size = 0
  @numbers.clear()
  for item, parent in @parents {
    invariant @numbers.size == item
    invariant every done in 0..item {
      0 <= @roots[done] <= done and @numbers[done] == @numbers[@roots[done]]
    }

    // A parent comes before its children, so it has its number by the time that they ask.
    @numbers.push(if parent == item { u32(count) } else { @numbers[parent] })
    count += Int(parent == item)
  }

  count
}
