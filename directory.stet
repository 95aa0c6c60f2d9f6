// The levels of the tree above its leaves, and the list of free leaves. Both are in ordinary memory
// and follow from the leaves' headers, so they cost no flushes, and a cut can't leak a leaf.
//
// The first leaf is always in use, and its `low` is 0. Any other leaf is free if its `low` is 0.
// A leaf's `high` is the next larger `low`, so one store to a header moves a whole range of keys
// from one leaf to another.

import sorted { SortedMap }
import ./device { words_per_line }
import ./leaf { Leaf, low_of, vacant, words_per_leaf }

// The line before the first leaf is for the largest key.
pub const first_leaf = words_per_line

pub type Directory {
  // Each leaf's start, by its `high`.
  starts: SortedMap<u64, Size>,
  free: List<Size>,
}

// Reads every leaf on a device. Returns none if they aren't something that a tree could have left.
pub fn Directory.read(words: [u64]) -> Directory? {
  if low_of(words, first_leaf) != 0 { return none }

  var used = List<(u64, Size)>(), free = List<Size>()
  for number in reverse 0..(words.size - first_leaf) / words_per_leaf {
    start = first_leaf + number * words_per_leaf
    low = low_of(words, start)
    if low == 0 and start != first_leaf { free.push(start) } else { used.push((low, start)) }
  }

  used.sort()
  var directory = Directory { starts: SortedMap.new(), free }
  for i, (_, start) in used {
    leaf = Leaf { start, high: if i + 1 < used.size { used[i + 1].0 } else { vacant } }
    if not leaf.is_well_formed(words) { return none }
    directory.put(leaf)
  }

  directory
}

pub fn Directory.leaf_for(self, key: u64) -> Leaf {
  var above = @starts.iter().greater_than(key)
  found = above.next() else panic("the last leaf's high is above every key that a leaf can have")
  Leaf { start: found.value, high: found.key }
}

pub fn Directory.previous(self, words: [u64], leaf: Leaf) -> Leaf? {
  if leaf.start == first_leaf { none } else { @leaf_for(low_of(words, leaf.start) - 1) }
}

pub fn Directory.next(self, leaf: Leaf) -> Leaf? {
  if leaf.high == vacant { none } else { @leaf_for(leaf.high) }
}

// Visits the leaves in order, from the one for `key`, until `visit` returns false.
pub fn Directory.each_from(self, key: u64, visit: fn(Leaf) -> Bool) {
  for found in @starts.iter().greater_than(key) {
    if not visit(Leaf { start: found.value, high: found.key }) { return }
  }
}

// Adds a leaf, in place of any that has the same `high`.
pub fn Directory.put(edit self, leaf: Leaf) { _ = @starts.put(leaf.high, leaf.start) }

// Returns the start of a leaf that was free.
pub fn Directory.allocate(edit self) -> Size? { @free.pop() }

// Gives a leaf's keys to the leaf before it, and frees it.
pub fn Directory.join(edit self, left: Leaf, right: Leaf) {
  _ = @starts.remove(left.high)
  @put(Leaf { start: left.start, high: right.high })
  @free.push(right.start)
}
