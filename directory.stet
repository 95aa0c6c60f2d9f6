// The levels of the tree above its leaves, and the list of free leaves. Both are in ordinary memory
// and follow from the leaves' headers, so they cost no flushes, and a cut can't leak a leaf.
//
// The first leaf is always in use, and its `low` is 0. Any other leaf is free if its `low` is 0.
// A leaf's `high` is the next larger `low`, so one store to a header moves a whole range of keys
// from one leaf to another.

import sorted { SortedMap }
import ./first_line { first_leaf }
import ./largest
import ./leaf {
  Entry, Leaf, is_ascending, key_at, low_at, low_of, vacant, value_in, words_per_leaf,
}

part spec/directory, proofs/directory

pub type Directory {
  // Each leaf's start, by its `high`.
  starts: SortedMap<u64, Size>,
  free: List<Size>,
}
  claim @starts.is_valid()
  claim every later in 0..@free.size {
    every earlier in 0..later { @free[earlier] != @free[later] }
  }

// Reads a device's first line and every leaf. Returns none if either breaks its rules.
pub fn Directory.read(words: [u64]) -> Directory? {
  proved require words.size >= first_leaf + words_per_leaf
  claim (result is not none) == is_tree(words)
  claim if result is some(directory) { directory.describes(words) }

  if not first_line.is_well_formed(words) or low_of(words, first_leaf) != 0 { return none }

  (used, free) = read_headers(words)
  var directory = Directory { starts: SortedMap.new(), free }
  for i, (_, start) in used {
    invariant every leaf: Leaf {
      directory.has(leaf) == any done in 0..i { leaf == listed_leaf(used, done) }
    }

    leaf = Leaf { start, high: if i + 1 < used.size { used[i + 1].0 } else { vacant } }
    proof listed_leaf_is_a_leaf(words, used, i)
    if not leaf.is_well_formed(words) { return none }
    directory.put(leaf)
  }

  proof sound_leaves_are_a_tree(words, used)
  directory
}

// Returns the `low` and the start of each leaf that's in use, in order, and the free leaves'
// starts.
fn read_headers(words: [u64]) -> (List<(u64, Size)>, List<Size>) {
  proved require words.size >= first_leaf
  claim lists_used(words, result.0, 0) and is_sorted_by_low(result.0)
  claim lists_free(words, result.1, 0)

  // `allocate` takes the last of `free`, so going backward has it use the lowest addresses first.
  var used = List<(u64, Size)>(), free = List<Size>()
  for number in reverse 0..first_line.size_in_leaves(words) {
    start = first_leaf + number * words_per_leaf
    low = low_of(words, start)
    if low == 0 and start != first_leaf { free.push(start) } else { used.push((low, start)) }
  }

  used.sort()
  (used, free)
}

pub fn Directory.leaf_for(self, key: u64) -> Leaf {
  proved require key < vacant and any words: List<u64> { @describes(words) }
  claim every words: List<u64> {
    if @describes(words) { is_leaf_for(words, result, key) }
  }

  var above = @starts.iter().greater_than(key)
  proof above.is_ascending_when_valid()
  prove every words: List<u64> {
    if @describes(words) {
      above.entries().first() is some(entry)
        and is_leaf_for(words, Leaf { start: entry.value, high: entry.key }, key)
    }
  } by {
    first_above_is_home(self, words, key)
  }

  found = above.next() else never
  Leaf { start: found.value, high: found.key }
}

pub fn Directory.previous(self, words: [u64], leaf: Leaf) -> Leaf? {
  proved require @describes(words) and is_leaf(words, leaf)
  claim (result is none) == (leaf.start == first_leaf)
  claim if result is some(left) {
    is_leaf(words, left) and left.high == low_at(words, leaf.start)
  }

  if leaf.start == first_leaf { none } else { @leaf_for(low_of(words, leaf.start) - 1) }
}

pub fn Directory.next(self, leaf: Leaf) -> Leaf? {
  proved require any words: List<u64> { @describes(words) }
  claim (result is none) == (leaf.high == vacant)
  claim every words: List<u64> {
    if @describes(words) and is_leaf(words, leaf) and result is some(right) {
      is_leaf(words, right) and leaf.high == low_at(words, right.start)
    }
  }

  if leaf.high == vacant { none } else { @leaf_for(leaf.high) }
}

// Returns the leaves in order.
pub fn Directory.leaves(self) -> List<Leaf> {
  claim every leaf in result { @has(leaf) }

  var leaves = List<Leaf>()
  for found in @starts.iter() {
    invariant every entry in _rest.entries() { @has(Leaf { start: entry.value, high: entry.key }) }

    leaves.push(Leaf { start: found.value, high: found.key })
  }

  leaves
}

// Returns the leaves' entries from key `first` to key `last`, or the first `limit` of them.
pub fn Directory.scan(self, words: [u64], first: u64, last: u64, limit: Size?) -> List<Entry> {
  proved require @describes(words)
  claim is_scan(words, first, last, limit, result, vacant)

  // It reads no leaf but the one for `first`, and those that may add to the result.
  claim before Leaf.scan(leaf, found: so_far) {
    is_leaf_for(words, leaf, first)
      or (first < low_at(words, leaf.start) <= last and so_far.size != limit)
  }

  var found = List<Entry>()
  spec var reached = first
  above = @starts.iter().greater_than(first)
  proof above.is_ascending_when_valid()
  for next in above {
    // The scan is right for every key that's less than `reached`.
    invariant is_scan(words, first, last, limit, found, reached)
    invariant @has_above(reached, _rest.entries())
    invariant (reached == first and found.is_empty())
      or (first < reached <= last and found.size != limit and is_boundary(words, reached))

    leaf = Leaf { start: next.value, high: next.key }
    proof first_above_is_home(self, words, reached)
    prove is_leaf_for(words, leaf, reached)
    proof leaf_has_its_range(words, leaf)
    spec before = found
    leaf.scan(words, first, last, limit, edit found)
    proof scan_goes_on(words, leaf, first, last, limit, before, found, reached)
    if leaf.high > last or found.size == limit { return found }
    spec reached = leaf.high
  }

  proof if reached < vacant { first_above_is_home(self, words, reached) }
  found
}

// Adds a leaf, in place of any that has the same `high`.
pub fn Directory.put(edit self, leaf: Leaf) {
  claim @free == old @free
  claim every other: Leaf {
    @has(other) == if other.high == leaf.high { other == leaf } else { (old self).has(other) }
  }

  _ = @starts.put(leaf.high, leaf.start)
}

// Gives a leaf a greater `high`, in place of any leaf that has that one.
pub fn Directory.widen(edit self, leaf: Leaf, high: u64) {
  claim @free == old @free
  claim every other: Leaf {
    @has(other)
      == if other.high == high {
        other.start == leaf.start
      } else {
        other.high != leaf.high and (old self).has(other)
      }
  }

  _ = @starts.remove(leaf.high)
  @put(Leaf { start: leaf.start, high })
}

pub fn Directory.free_leaves(self) -> Size { @free.size }

// Returns the start of a leaf that was free.
pub fn Directory.allocate(edit self) -> Size? {
  claim every leaf: Leaf { @has(leaf) == (old self).has(leaf) }
  claim every start: Size {
    @is_free(start) == ((old self).is_free(start) and result != start)
  }

  claim @free_leaves() == max((old self).free_leaves() - 1, 0)
  claim (result is none) == ((old self).free_leaves() == 0)
  claim if result is some(start) { (old self).is_free(start) }
  claim if result is none {
    identical(self, old self) and every start: Size { not @is_free(start) }
  }

  @free.pop()
}

// Gives a leaf's keys to the leaf before it, and frees it.
pub fn Directory.join(edit self, left: Leaf, right: Leaf) {
  proved require not @is_free(right.start)
  claim @free_leaves() == (old self).free_leaves() + 1
  claim every start: Size {
    @is_free(start) == ((old self).is_free(start) or start == right.start)
  }

  claim every other: Leaf {
    @has(other)
      == if other.high == right.high {
        other.start == left.start
      } else {
        other.high != left.high and (old self).has(other)
      }
  }

  @widen(left, right.high)
  @free.push(right.start)
}
