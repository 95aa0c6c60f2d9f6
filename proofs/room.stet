// Why a dense tree stays dense, and so can't run out of leaves before `lines_for` says it may.

part of logless

proof fn keys_below_rises(words: [u64], from: Int, to: Int) {
  require 0 <= from <= to
  decreases to
  claim keys_below(words, from) <= keys_below(words, to)
  claim if every key: u64 { not from <= key < to or lookup(words, key) is none } {
    keys_below(words, from) == keys_below(words, to)
  }

  if from < to { keys_below_rises(words, from, to - 1) }
}

// The counts follow from the lookups, so they're known for whatever a cut leaves.
proof fn counts_differ_by_one_key(before: [u64], after: [u64], key: u64) {
  require every other: u64 {
    other == key or lookup(after, other) == lookup(before, other)
  }

  spec gained = Int(lookup(after, key) is not none) - Int(lookup(before, key) is not none)
  claim every end: u64 {
    keys_below(after, end) == keys_below(before, end) + if key < end { gained } else { 0 }
  }
}

proof fn same_keys_count_the_same(before: [u64], after: [u64], from: Int, to: Int) {
  require 0 <= from <= to
  require every key: u64 {
    not from <= key < to or lookup(after, key) == lookup(before, key)
  }

  decreases to
  claim keys_below(after, to) - keys_below(after, from)
    == keys_below(before, to) - keys_below(before, from)

  if from < to { same_keys_count_the_same(before, after, from, to - 1) }
}

// Only keys from `from` up to `to` differ, so every count that covers those differs by as much.
proof fn counts_differ_in_range(before: [u64], after: [u64], from: Int, to: Int) {
  require 0 <= from <= to <= largest.key + 1
  require every key: u64 {
    from <= key < to or lookup(after, key) == lookup(before, key)
  }

  spec gained = keys_below(after, to) - keys_below(before, to)
  claim key_count(after) == key_count(before) + gained

  claim keys_below(after, from) == keys_below(before, from)

  claim every end: u64 {
    if end <= from { keys_below(after, end) == keys_below(before, end) }
  }

  claim every end: u64 {
    if end >= to { keys_below(after, end) == keys_below(before, end) + gained }
  }
}

internal proof fn one_key_is_counted(before: [u64], after: [u64], key: u64, value: u64?) {
  require differs_at_most(before, after, key, value)
  claim key_count(after) - key_count(before)
    == Int(lookup(after, key) is not none) - Int(lookup(before, key) is not none)
}

proof fn slots_count_keys(words: [u64], leaf: Leaf, used: Int, slot: Int) {
  require is_tree(words) and is_leaf(words, leaf) and is_divide(words, leaf.start, leaf.high, used)
  require 0 <= slot <= used <= slots
  decreases slot

  spec low = low_at(words, leaf.start)
  spec next = if slot < used { key_at(words, leaf.start, slot) } else { leaf.high }
  claim keys_below(words, next) - keys_below(words, low) == slot - Int(leaf.gap(words) < slot)

  leaf_has_its_range(words, leaf)
  if slot > 0 {
    slots_count_keys(words, leaf, used, slot - 1)
    key = key_at(words, leaf.start, slot - 1)
    if key < next { keys_below_rises(words, key + 1, next) }
  }
}

proof fn entries_count_keys(words: [u64], leaf: Leaf) {
  require is_tree(words) and is_leaf(words, leaf)
  claim keys_in(words, leaf) == leaf.entry_count(words)
  claim if leaf.gap(words) == slots or key_at(words, leaf.start, leaf.gap(words)) >= leaf.high {
    keys_in(words, leaf) == leaf.gap(words)
  }

  count_finds_divide(words, leaf.start, leaf.high, slots)
  used = count_below(words, leaf.start, leaf.high, slots)
  slots_count_keys(words, leaf, used, used)
}

// The leaf and its neighbors would have enough keys with one fewer in it.
spec fn can_spare_a_key(words: [u64], leaf: Leaf) -> Bool {
  every other: Leaf {
    is_thick = keys_in(words, leaf) + keys_in(words, other) > fewest_in_pair
    (not are_neighbors(words, other, leaf) or (is_thick and keys_in(words, leaf) > 1))
      and (not are_neighbors(words, leaf, other) or is_thick)
  }
}

// A leaf has at most one neighbor on each side, and the code's count of each one's keys is right.
proof fn neighbors_are_counted(words: [u64]) {
  require is_tree(words)
  claim every leaf: Leaf {
    if is_leaf(words, leaf) {
      keys_in(words, leaf) == leaf.entry_count(words) >= 0 and low_at(words, leaf.start) < leaf.high
    }
  } by {
    entries_count_keys(words, leaf)
  }

  claim every a: Leaf {
    every b: Leaf {
      if is_leaf(words, a) and is_leaf(words, b) and a != b {
        a.high != b.high and low_at(words, a.start) != low_at(words, b.start)
      }
    }
  }
}

internal proof fn zeros_are_dense(words: [u64]) {
  require every word in words { word == 0 }
  claim is_dense(words)
}

proof fn same_keys_stay_dense(before: [u64], after: [u64]) {
  require has_same_leaves(before, after)
  require every key: u64 {
    key == largest.key or lookup(after, key) == lookup(before, key)
  }

  claim if is_dense(before) { is_dense(after) }

  counts_differ_by_one_key(before, after, largest.key)
}

proof fn change_stays_dense(before: [u64], after: [u64], leaf: Leaf, key: u64, value: u64?) {
  require is_tree(before) and is_dense(before) and is_leaf_for(before, leaf, key)
  require has_same_leaves(before, after) and differs_at_most(before, after, key, value)
  require value is not none or can_spare_a_key(before, leaf)
  claim is_dense(after)

  counts_differ_by_one_key(before, after, key)
  prove every left: Leaf {
    every right: Leaf {
      if are_neighbors(after, left, right) { is_dense_pair(after, left, right) }
    }
  } by {
    leaves_are_apart(before, right, leaf)
    prove are_neighbors(before, left, right) and is_dense_pair(before, left, right)
  }
}

// `parted` has the leaves of `whole`, but with `left` and `right` in place of `full`.
spec fn has_split_leaves(whole: [u64], parted: [u64], full: Leaf, left: Leaf, right: Leaf) -> Bool {
  is_tree(whole)
    and is_tree(parted)
    and is_leaf(whole, full)
    and is_split(whole, parted, full, left, right)
    and every leaf: Leaf {
      is_leaf(parted, leaf)
        == (leaf == left or leaf == right or (leaf != full and is_leaf(whole, leaf)))
    }
}

proof fn split_stays_dense(
  whole: [u64],
  parted: [u64],
  full: Leaf,
  left: Leaf,
  right: Leaf,
  entry: Entry,
  moved: Int,
) {
  require has_split_leaves(whole, parted, full, left, right) and is_leaf_for(whole, full, entry.key)
  require differs_at_most(whole, parted, entry.key, entry.value)
  require full.gap(whole) == slots and right.has_gap_at(parted, moved)
  require key_at(parted, right.start, moved) >= right.high
  require moved == moved_by_split or (moved == 1 and full.high == vacant)
  claim if is_dense(whole) { is_dense(parted) } by {
    counts_differ_by_one_key(whole, parted, entry.key)
    entries_count_keys(whole, full)
    entries_count_keys(parted, right)
    leaf_has_its_range(whole, full)
    prove keys_in(parted, right) == moved and keys_in(parted, left) >= fewest_in_pair
    prove every a: Leaf {
      every b: Leaf {
        if are_neighbors(parted, a, b) { is_dense_pair(parted, a, b) }
      }
    } by {
      leaves_are_apart(parted, a, left)
      leaves_are_apart(parted, b, left)
      keys_below_rises(parted, low_at(parted, a.start), a.high)
      if a == right {
        prove are_neighbors(whole, full, b) and is_dense_pair(whole, full, b)
      } else {
        if b != left and b != right {
          prove are_neighbors(whole, a, b) and is_dense_pair(whole, a, b)
        }
      }
    }
  }
}

// The key is gone if it was the right leaf's. If it's the left one's, it can go next.
proof fn merge_stays_dense(
  parted: [u64],
  whole: [u64],
  merged: Leaf,
  left: Leaf,
  right: Leaf,
  key: u64,
) {
  require has_split_leaves(whole, parted, merged, left, right)
  require low_at(parted, left.start) <= key < right.high and lookup(parted, key) is not none
  require differs_at_most(parted, whole, key, none)
    and (lookup(whole, key) is none) == (key >= left.high)
  claim if is_dense(parted) {
    is_dense(whole) and (key >= left.high or can_spare_a_key(whole, merged))
  } by {
    counts_differ_by_one_key(parted, whole, key)
    prove are_neighbors(parted, left, right) and is_dense_pair(parted, left, right)

    prove every a: Leaf {
      every b: Leaf {
        if are_neighbors(whole, a, b) {
          spare = Int(key < left.high and (a == merged or b == merged))
          keys_in(whole, b) >= 1 + Int(key < left.high and b == merged)
            and keys_in(whole, a) + keys_in(whole, b) >= fewest_in_pair + spare
        }
      }
    } by {
      leaves_are_apart(whole, a, merged)
      was_a = if a == merged { right } else { a }
      was_b = if b == merged { left } else { b }
      prove are_neighbors(parted, was_a, was_b) and is_dense_pair(parted, was_a, was_b)
    }
  }
}

// How many leaves before the address `end` have a `low` of at least `from`.
spec fn leaves_from(words: [u64], from: u64, end: Int) -> Int {
  opaque

  require end >= 0
  decreases end
  claim result >= 0

  if end == 0 { return 0 }
  leaves_from(words, from, end - 1)
    + Int(is_start(words, end - 1) and low_at(words, end - 1) >= from)
}

proof fn every_leaf_is_counted(words: [u64], end: Int) {
  require 0 <= end <= words.size
  decreases end
  claim leaves_from(words, 0, end) * words_per_leaf + first_leaf
    >= min(end, words.size - words_per_leaf + 1)
  claim if every start in 0..end { not is_start(words, start) or low_at(words, start) < vacant } {
    leaves_from(words, vacant, end) == 0
  }

  if end > 0 { every_leaf_is_counted(words, end - 1) }
}

proof fn one_leaf_has_a_range(words: [u64], leaf: Leaf, end: Int) {
  require is_tree(words) and has_no_free_leaf(words) and is_leaf(words, leaf)
  require 0 <= end <= words.size <= Size.max_items()
  decreases end
  claim leaves_from(words, low_at(words, leaf.start), end)
    <= leaves_from(words, leaf.high, end) + Int(leaf.start < end)

  if end > 0 { one_leaf_has_a_range(words, leaf, end - 1) }
}

// Counting in pairs from this leaf on, each pair has enough keys, and `full` has that many more.
proof fn pairs_have_enough_keys(words: [u64], leaf: Leaf, full: Leaf) {
  require is_tree(words) and is_dense(words) and has_no_free_leaf(words)
  require words.size <= Size.max_items() and leaves_from(words, vacant, words.size) == 0
  require is_leaf(words, leaf) and is_leaf(words, full) and keys_in(words, full) == slots

  spec low = low_at(words, leaf.start)

  decreases vacant - low

  claim keys_below(words, vacant) - keys_below(words, low)
    >= leaves_from(words, low, words.size) / 2 * fewest_in_pair
      + if low <= low_at(words, full.start) { slots - fewest_in_pair } else { 0 }

  keys_below_rises(words, low, leaf.high)
  if leaf.high < vacant {
    next = leaf_after(words, leaf)
    one_leaf_has_a_range(words, next, words.size)
    prove is_dense_pair(words, leaf, next)
    if next.high < vacant { pairs_have_enough_keys(words, leaf_after(words, next), full) }
  }
}

spec fn leaf_after(words: [u64], leaf: Leaf) -> Leaf {
  opaque

  require is_tree(words) and is_leaf(words, leaf) and leaf.high < vacant
  require words.size <= Size.max_items()
  claim are_neighbors(words, leaf, result) and leaf.high < result.high

  proof key_has_a_leaf(words, leaf.high)

  Leaf { start: home_of(words, leaf.high), high: high_of(words, leaf.high) }
}

proof fn full_tree_has_many_keys(words: [u64], full: Leaf) {
  require is_tree(words) and words.size <= Size.max_items()
  require is_leaf(words, full) and full.gap(words) == slots
  claim if is_dense(words) and has_no_free_leaf(words) { is_past_its_room(words) } by {
    prove every start in 0..words.size {
      not is_start(words, start) or low_at(words, start) < vacant
    } by {
      leaf_has_its_range(words, Leaf { start, high: high_of(words, low_at(words, start)) })
    }

    every_leaf_is_counted(words, words.size)
    entries_count_keys(words, full)
    pairs_have_enough_keys(words, Leaf { start: home_of(words, 0), high: high_of(words, 0) }, full)
  }
}
