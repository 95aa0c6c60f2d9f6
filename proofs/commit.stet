// Why staging changes nothing that a reader sees, and the store to a header then changes it all.

part of logless

proof fn staged_run_is_read(words: [u64], leaf: Leaf, first: Int, from: u64, run: [Entry]) {
  require is_run_between(run, from, leaf.high) and 0 <= first <= slots - run.size
  require every slot in 0..first { key_at(words, leaf.start, slot) < from }
  require every slot in first..slots { leaf.is_staged(words, slot, first, run) }
  claim every key: u64 {
    if from <= key < leaf.high { value_in(words, leaf.start, key) == listed_value(run, key) }
  }
}

proof fn free_leaf_is_unseen(before: [u64], after: [u64], start: Int) {
  require is_tree(before) and is_start(before, start) and not is_in_use(before, start)
  require is_same_outside(before, after, start)
  claim reads_the_same(before, after)

  other_leaves_read_the_same(before, after, start)
}

proof fn recorded_size_is_unseen(words: [u64]) {
  require is_tree(words) and first_leaf + 2 * words_per_leaf <= words.size <= Size.max_items()

  spec after = first_line.with_size(words)
  claim has_same_leaves(words, after) and has_same_entries(words, after)

  other_leaves_read_the_same(words, after, 0)
  same_keys_stay_dense(words, after)
}

proof fn staging_in_free_leaf_is_safe(before: [u64], words: [u64], start: Int, entries: [Entry]) {
  require has_same_entries(before, words) and is_start(words, start) and not is_in_use(words, start)
  claim every now: Writer {
    if now.leaves_old_or_new(words) and is_staging(words, now.device.words, start, 0, entries) {
      keeps_entries(before, now.device)
    }
  } by {
    prove every image: List<u64> {
      if now.device.could_leave(image) { has_same_entries(before, image) }
    } by {
      free_leaf_is_unseen(words, image, start)
      same_keys_stay_dense(words, image)
    }
  }
}

// A free leaf has been given a `low` inside `full`'s range, and no other header differs.
spec fn is_split(whole: [u64], parted: [u64], full: Leaf, left: Leaf, right: Leaf) -> Bool {
  parted.size == whole.size
    and left.start == full.start
    and right.high == full.high
    and is_start(whole, right.start)
    and not is_in_use(whole, right.start)
    and low_at(whole, full.start) < left.high < full.high
    and low_at(parted, right.start) == left.high
    and every start in 0..whole.size {
      if is_start(whole, start) and start != right.start {
        low_at(parted, start) == low_at(whole, start)
      }
    }
}

// What a split does to the leaves, and to each key's home. A merge undoes the same.
proof fn split_parts_one_leaf(whole: [u64], parted: [u64], full: Leaf, left: Leaf, right: Leaf) {
  require is_split(whole, parted, full, left, right)
  require has_one_leaf_per_key(whole) and is_leaf(whole, full)
  claim has_one_leaf_per_key(parted)
  claim every leaf: Leaf {
    is_leaf(parted, leaf)
      == (leaf == left or leaf == right or (leaf != full and is_leaf(whole, leaf)))
  }

  claim every key: u64 {
    if key < vacant {
      home_of(parted, key)
        == if left.high <= key < right.high { right.start } else { home_of(whole, key) }
    }
  }

  prove every key: u64 {
    high_of(parted, key)
      == if low_at(whole, full.start) <= key < left.high { left.high } else { high_of(whole, key) }
  }

  prove high_of(whole, left.high) == full.high
}

proof fn splitting_off_is_committed(
  words: [u64],
  staged: [u64],
  full: Leaf,
  left: Leaf,
  right: Leaf,
  moved: [Entry],
) {
  require is_tree(words) and can_split_off(words, full, moved) and words.size <= Size.max_items()
  require is_start(words, right.start) and not is_in_use(words, right.start)
  require left.start == full.start and left.high == moved[0].key and right.high == full.high
  require is_same_outside(first_line.with_size(words), staged, right.start)
  require every slot in 0..slots { right.is_staged(staged, slot, 0, moved) }

  spec after = with_low(staged, right.start, left.high)
  claim is_split_off(words, after, full, moved)
    and has_split_leaves(words, after, full, left, right)
  claim every leaf: Leaf {
    if is_leaf(words, leaf) and leaf != full { leaf.high != left.high and leaf.high != right.high }
  }

  split_parts_one_leaf(words, after, full, left, right)

  prove every slot in 0..slots { right.is_staged(after, slot, 0, moved) }
  gap_is_the_first(right, after, moved.size)
  same_slots_read_the_same(words, after, full.start)
  prove every leaf: Leaf {
    if is_leaf(words, leaf) { leaf.is_sound(after) }
  } by {
    same_slots_read_the_same(words, after, leaf.start)
  }

  prove has_split_leaves(words, after, full, left, right)
  staged_run_is_read(after, right, 0, left.high, moved)
  prove every key: u64 {
    lookup(after, key)
      == if left.high <= key < right.high { listed_value(moved, key) } else { lookup(words, key) }
  } by {
    if key < vacant and not left.high <= key < right.high {
      same_slots_read_the_same(words, after, home_of(words, key))
    }
  }

  prove has_taken_over(words, after, full, right, moved)
}

proof fn vacant_slots_are_unseen(
  before: [u64],
  after: [u64],
  left: Leaf,
  used: Int,
  moved: [Entry],
) {
  require left.is_sound(before)
    and 0 <= used <= slots
    and is_divide(before, left.start, left.high, used)
  require every entry in moved { entry.key >= left.high }
  require is_staging(before, after, left.start, used, moved)
  claim left.differs_at_most(before, after, vacant, none)
  claim left.has_gap_at(after, left.gap(before)) and is_divide(after, left.start, left.high, used)
}

proof fn staging_in_vacant_slots_is_safe(words: [u64], left: Leaf, used: Int, moved: [Entry]) {
  require is_tree(words) and is_leaf(words, left)
  require 0 <= used <= slots and is_divide(words, left.start, left.high, used)
  require every entry in moved { entry.key >= left.high }
  claim every now: Writer {
    if now.leaves_old_or_new(words)
        and is_staging(words, now.device.words, left.start, used, moved) {
      keeps_entries(words, now.device)
    }
  } by {
    prove every image: List<u64> {
      if now.device.could_leave(image) { has_same_entries(words, image) }
    } by {
      vacant_slots_are_unseen(words, image, left, used, moved)
      leaf_differs_as_tree_does(words, image, left, vacant, none)
      same_keys_stay_dense(words, image)
    }
  }
}

proof fn wider_leaf_is_sound(words: [u64], wider: Leaf, left: Leaf, used: Int, moved: [Entry]) {
  require left.is_sound(words) and wider.start == left.start and left.high < wider.high
  require 0 <= used <= slots - moved.size and is_divide(words, left.start, left.high, used)
  require is_ascending(moved) and every entry in moved { left.high <= entry.key < wider.high }
  require every slot in used..slots { wider.is_staged(words, slot, used, moved) }
  claim wider.is_sound(words)
}

proof fn low_can_reach_first_key(before: [u64], after: [u64], leaf: Leaf) {
  require leaf.is_sound(before) and after.size == before.size
  require has_same_slots(before, after, leaf.start)
  require low_at(after, leaf.start) == key_at(before, leaf.start, 0) < leaf.high
  claim leaf.is_sound(after)
}

// What raising or clearing the right leaf's `low` does to the leaves, and to each key's home.
proof fn header_widens_one_leaf(before: [u64], after: [u64], left: Leaf, right: Leaf, high: u64) {
  require is_tree(before) and are_neighbors(before, left, right) and left.high < high <= right.high
  require has_new_low(before, after, right.start, if high == right.high { 0 } else { high })
  claim has_one_leaf_per_key(after) and has_wider_leaf(before, after, left, high)
  claim every key: u64 {
    if key < vacant {
      home_of(after, key) == if left.high <= key < high { left.start } else { home_of(before, key) }
    }
  }

  leaf_has_its_range(before, left)
  leaf_has_its_range(before, right)
  prove every key: u64 {
    high_of(after, key)
      == if low_at(before, left.start) <= key < high { high } else { high_of(before, key) }
  }
}

proof fn widening_is_committed(
  words: [u64],
  staged: [u64],
  wider: Leaf,
  left: Leaf,
  right: Leaf,
  used: Int,
  moved: [Entry],
) {
  require is_tree(words) and can_widen(words, left, right, wider.high, moved)
  require wider.start == left.start
  require 0 <= used <= slots - moved.size and is_divide(words, left.start, left.high, used)
  require is_staging(words, staged, left.start, used, moved)
  require every slot in used..slots { wider.is_staged(staged, slot, used, moved) }

  spec low = if wider.high == right.high { 0 } else { wider.high }
  spec after = with_low(staged, right.start, low)
  claim is_widened(words, after, left, right, wider.high, moved)

  leaf_has_its_range(words, left)
  leaf_has_its_range(words, right)
  only_one_leaf_differs(words, staged, left.start)
  only_the_header_differs(staged, right.start, low)
  header_widens_one_leaf(words, after, left, right, wider.high)
  prove every start in 0..words.size {
    if is_start(words, start) and start != left.start { has_same_slots(words, after, start) }
  }

  vacant_slots_are_unseen(words, staged, left, used, moved)
  wider_leaf_is_sound(staged, wider, left, used, moved)
  same_slots_read_the_same(staged, after, left.start)
  if wider.high < right.high { low_can_reach_first_key(words, after, right) }
  prove every leaf: Leaf {
    if is_leaf(after, leaf) { leaf.is_sound(after) }
  } by {
    if leaf != wider { same_slots_read_the_same(words, after, leaf.start) }
  }

  prove is_tree(after)
  prove stays_safe_to_copy(words, after)
  staged_run_is_read(staged, wider, used, left.high, moved)
  prove every key: u64 {
    lookup(after, key)
      == if left.high <= key < wider.high { listed_value(moved, key) } else { lookup(words, key) }
  } by {
    if key < vacant and home_of(after, key) != left.start {
      same_slots_read_the_same(words, after, home_of(words, key))
    }
  }
}

proof fn drop_stays_dense(parted: [u64], whole: [u64], merged: Leaf, left: Leaf, right: Leaf) {
  require has_split_leaves(whole, parted, merged, left, right)
  require every key: u64 {
    lookup(whole, key) == if left.high <= key < right.high { none } else { lookup(parted, key) }
  }

  require keys_in(parted, left) >= min(keys_in(parted, right), fewest_in_pair - 1)
  claim key_count(whole) == key_count(parted) - keys_in(parted, right)
  claim if is_dense(parted) { is_dense(whole) } by {
    prove every a: Leaf {
      every b: Leaf {
        if are_neighbors(whole, a, b) { is_dense_pair(whole, a, b) }
      }
    } by {
      leaves_are_apart(whole, a, merged)
      was_a = if a == merged { right } else { a }
      was_b = if b == merged { left } else { b }
      prove are_neighbors(parted, was_a, was_b) and is_dense_pair(parted, was_a, was_b)
    }
  }

  counts_differ_in_range(parted, whole, left.high, right.high)
  keys_below_rises(whole, left.high, right.high)
}

proof fn boundary_stays_dense(before: [u64], after: [u64], left: Leaf, right: Leaf, first: u64) {
  require is_tree(before) and are_neighbors(before, left, right) and left.high < first < right.high
  require has_new_low(before, after, right.start, first)
  require has_wider_leaf(before, after, left, first)
  require has_no_keys(before, left.high, first - 1)
  require every key: u64 { lookup(after, key) == lookup(before, key) }
  claim if is_dense(before) { is_dense(after) } by {
    keys_below_rises(before, left.high, first)
    prove every a: Leaf {
      every b: Leaf {
        if are_neighbors(after, a, b) { is_dense_pair(after, a, b) }
      }
    } by {
      was_a = if a.high == first { left } else { a }
      was_b = if b.high == first { left } else { b }
      prove are_neighbors(before, was_a, was_b) and is_dense_pair(before, was_a, was_b)
    }
  }
}

// This is cited before the boundary moves, so that it also covers a move that's cut.
proof fn boundary_takes_only_its_range(words: [u64], left: Leaf, right: Leaf, high: u64) {
  require is_tree(words) and can_widen(words, left, right, high, [])
  require high < right.high
    or left.entry_count(words) >= min(right.entry_count(words), fewest_in_pair - 1)

  claim every after: List<u64> {
    if is_widened(words, after, left, right, high, []) {
      is_range_outcome(words, after, left.high, high - 1)
        and (high < right.high or key_count(after) == key_count(words) - right.entry_count(words))
    }
  } by {
    if high == right.high {
      entries_count_keys(words, left)
      entries_count_keys(words, right)
      drop_stays_dense(words, after, Leaf { start: left.start, high }, left, right)
    } else {
      first_key_is_the_least(words, right)
      boundary_stays_dense(words, after, left, right, high)
    }
  }
}
