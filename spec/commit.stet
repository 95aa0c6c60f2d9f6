// What one store to a leaf's header does to a tree. None of this is ever run.

part of logless

// The keys from `from` up to `to` are now just these entries, and no other key has changed.
spec fn has_replaced(before: [u64], after: [u64], from: u64, to: u64, entries: [Entry]) -> Bool {
  every key: u64 {
    lookup(after, key)
      == if from <= key < to { listed_value(entries, key) } else { lookup(before, key) }
  }
}

// The entries are in order, and have keys from `from` up to `to`.
spec fn is_run_between(entries: [Entry], from: u64, to: u64) -> Bool {
  is_ascending(entries) and every entry in entries { from <= entry.key < to }
}

// The leaf at `start` now has this `low`, and no other header differs.
spec fn has_new_low(before: [u64], after: [u64], start: Int, low: u64) -> Bool {
  after.size == before.size and low_at(after, start) == low and every other in 0..before.size {
    if is_start(before, other) and other != start { low_at(after, other) == low_at(before, other) }
  }
}

// The leaf is full, and `moved` could fill a leaf for the end of its range.
spec fn can_split_off(words: [u64], full: Leaf, moved: [Entry]) -> Bool {
  is_leaf(words, full)
    and full.gap(words) == slots
    and 1 <= moved.size <= slots
    and low_at(words, full.start) < moved[0].key
    and is_run_between(moved, moved[0].key, full.high)
}

// A leaf that was free now has the end of `full`'s range, with just the `moved` entries.
spec fn is_split_off(before: [u64], after: [u64], full: Leaf, moved: [Entry]) -> Bool {
  opaque
  any right: Leaf { has_taken_over(before, after, full, right, moved) }
}

spec fn has_taken_over(
  before: [u64],
  after: [u64],
  full: Leaf,
  right: Leaf,
  moved: [Entry],
) -> Bool {
  opaque
  moved.size > 0
    and has_split_leaves(before, after, full, Leaf { start: full.start, high: moved[0].key }, right)
    and stays_safe_to_copy(before, after)
    and has_same_slots(before, after, full.start)
    and right.has_gap_at(after, moved.size)
    and (every slot in 0..slots { right.is_staged(after, slot, 0, moved) })
    and has_replaced(before, after, moved[0].key, full.high, moved)
}

// `high` is the end of the right leaf or its first key, and the left one has room for `moved`.
spec fn can_widen(words: [u64], left: Leaf, right: Leaf, high: u64, moved: [Entry]) -> Bool {
  are_neighbors(words, left, right)
    and left.high < high <= right.high
    and (high == right.high or high == key_at(words, right.start, 0))
    and is_run_between(moved, left.high, high)
    and count_below(words, left.start, left.high, slots) + moved.size <= slots
}

// `after` has the leaves of `before`, except that `left` now ends at `high`.
spec fn has_wider_leaf(before: [u64], after: [u64], left: Leaf, high: u64) -> Bool {
  every leaf: Leaf {
    is_leaf(after, leaf)
      == if leaf.high == high {
        leaf.start == left.start
      } else {
        leaf.high != left.high and is_leaf(before, leaf)
      }
  }
}

// That's so, and the range that `left` has gained has just the `moved` entries.
spec fn is_widened(
  before: [u64],
  after: [u64],
  left: Leaf,
  right: Leaf,
  high: u64,
  moved: [Entry],
) -> Bool {
  opaque
  is_tree(after)
    and stays_safe_to_copy(before, after)
    and has_new_low(before, after, right.start, if high == right.high { 0 } else { high })
    and has_wider_leaf(before, after, left, high)
    and has_replaced(before, after, left.high, high, moved)
}
