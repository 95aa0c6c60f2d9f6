// Why a split changes nothing until it commits, and then adds at most its new key.

part of logless

proof fn last_entries_are_a_range(words: [u64], full: Leaf, entry: Entry, all: [Entry], kept: Int) {
  require lists_range(words, full, low_at(words, full.start), entry.key, entry.value, all)
  require 0 < kept < all.size
  claim lists_range(words, full, all[kept].key, entry.key, entry.value, all[kept..])
  claim low_at(words, full.start) < all[kept].key
}

proof fn free_leaf_is_unseen(before: [u64], after: [u64], start: Int) {
  require is_tree(before) and is_start(before, start) and not is_in_use(before, start)
  require is_same_outside(before, after, start)
  claim reads_the_same(before, after)

  other_leaves_read_the_same(before, after, start)
}

proof fn recorded_size_is_unseen(words: [u64]) {
  require is_tree(words) and first_leaf + 2 * words_per_leaf <= words.size <= Size.max_items()

  spec after = first_line.with_size(words)
  claim has_same_leaves(words, after) and has_same_entries(words, after)

  other_leaves_read_the_same(words, after, 0)
  same_keys_stay_dense(words, after)
}

proof fn staging_in_free_leaf_is_safe(before: [u64], words: [u64], start: Int, entries: [Entry]) {
  require has_same_entries(before, words) and is_start(words, start) and not is_in_use(words, start)
  claim every now: Writer {
    if now.leaves_old_or_new(words) and is_staging(words, now.device.words, start, 0, entries) {
      keeps_entries(before, now.device)
    }
  } by {
    prove every image: List<u64> {
      if now.device.could_leave(image) { has_same_entries(before, image) }
    } by {
      free_leaf_is_unseen(words, image, start)
      same_keys_stay_dense(words, image)
    }
  }
}

proof fn kept_entries_are_an_outcome(words: [u64], key: u64, value: u64) {
  claim every memory: Device {
    if keeps_entries(words, memory) { is_all_or_nothing(words, memory, key, value) }
  }
}

// A free leaf has been given a `low` inside `full`'s range, and no other header differs.
spec fn is_split(whole: [u64], parted: [u64], full: Leaf, left: Leaf, right: Leaf) -> Bool {
  parted.size == whole.size
    and left.start == full.start
    and right.high == full.high
    and is_start(whole, right.start)
    and not is_in_use(whole, right.start)
    and low_at(whole, full.start) < left.high < full.high
    and low_at(parted, right.start) == left.high
    and every start in 0..whole.size {
      if is_start(whole, start) and start != right.start {
        low_at(parted, start) == low_at(whole, start)
      }
    }
}

// What a split does to the leaves, and to each key's home. A merge undoes the same.
proof fn split_parts_one_leaf(whole: [u64], parted: [u64], full: Leaf, left: Leaf, right: Leaf) {
  require is_split(whole, parted, full, left, right)
  require has_one_leaf_per_key(whole) and is_leaf(whole, full)
  claim has_one_leaf_per_key(parted)
  claim every leaf: Leaf {
    is_leaf(parted, leaf)
      == (leaf == left or leaf == right or (leaf != full and is_leaf(whole, leaf)))
  }

  claim every key: u64 {
    if key < vacant {
      home_of(parted, key)
        == if left.high <= key < right.high { right.start } else { home_of(whole, key) }
    }
  }

  prove every key: u64 {
    high_of(parted, key)
      == if low_at(whole, full.start) <= key < left.high { left.high } else { high_of(whole, key) }
  }

  prove high_of(whole, left.high) == full.high
}

// Giving a free leaf its `low` gives it the end of `full`'s range, with just the staged entries.
proof fn free_leaf_takes_over(
  words: [u64],
  staged: [u64],
  full: Leaf,
  left: Leaf,
  right: Leaf,
  moved: [Entry],
) {
  require is_tree(words) and is_leaf(words, full) and full.gap(words) == slots
  require is_start(words, right.start) and not is_in_use(words, right.start)
  require left.start == full.start and right.high == full.high
  require 1 <= moved.size <= slots and low_at(words, full.start) < left.high == moved[0].key
  require is_ascending(moved) and every entry in moved { left.high <= entry.key < right.high }
  require words.size <= Size.max_items()
  require is_same_outside(first_line.with_size(words), staged, right.start)
  require every slot in 0..slots { right.is_staged(staged, slot, 0, moved) }

  spec after = with_low(staged, right.start, left.high)
  claim has_split_leaves(words, after, full, left, right) and right.has_gap_at(after, moved.size)
  claim every slot in 0..slots { right.is_staged(after, slot, 0, moved) }
  claim has_same_slots(words, after, full.start) and stays_safe_to_copy(words, after)
  claim every leaf: Leaf {
    if is_leaf(words, leaf) and leaf != full { leaf.high != left.high and leaf.high != right.high }
  }

  claim every key: u64 {
    lookup(after, key)
      == if left.high <= key < right.high {
        value_in(after, right.start, key)
      } else {
        lookup(words, key)
      }
  } by {
    if key < vacant and not left.high <= key < right.high {
      same_slots_read_the_same(words, after, home_of(words, key))
    }
  }

  split_parts_one_leaf(words, after, full, left, right)

  prove every slot in 0..slots { right.is_staged(after, slot, 0, moved) }
  gap_is_the_first(right, after, moved.size)
  same_slots_read_the_same(words, after, full.start)
  prove every leaf: Leaf {
    if is_leaf(words, leaf) { leaf.is_sound(after) }
  } by {
    same_slots_read_the_same(words, after, leaf.start)
  }
}

proof fn split_is_committed(
  words: [u64],
  staged: [u64],
  full: Leaf,
  left: Leaf,
  right: Leaf,
  entry: Entry,
  moved: [Entry],
) {
  require is_tree(words) and is_leaf_for(words, full, entry.key) and full.gap(words) == slots
  require is_start(words, right.start) and not is_in_use(words, right.start)
  require left.start == full.start and right.high == full.high
  require 1 <= moved.size <= slots and low_at(words, full.start) < left.high == moved[0].key
  require lists_range(words, full, left.high, entry.key, entry.value, moved)
  require words.size <= Size.max_items()
  require is_same_outside(first_line.with_size(words), staged, right.start)
  require every slot in 0..slots { right.is_staged(staged, slot, 0, moved) }

  spec after = with_low(staged, right.start, left.high)
  claim differs_at_most(words, after, entry.key, entry.value) and is_tree(after)
  claim stays_safe_to_copy(words, after)
  claim is_split(words, after, full, left, right) and right.has_gap_at(after, moved.size)
  claim key_at(after, right.start, 0) == left.high
  claim moved.size == slots or key_at(after, right.start, moved.size) >= right.high
  claim every leaf: Leaf {
    is_leaf(after, leaf)
      == (leaf == left or leaf == right or (leaf != full and is_leaf(words, leaf)))
  }

  claim every leaf: Leaf {
    if is_leaf(words, leaf) and leaf != full { leaf.high != left.high and leaf.high != right.high }
  }

  claim if entry.key < left.high {
    left.gap(after) < slots
      and value_in(after, left.start, entry.key) == value_in(words, left.start, entry.key)
  } else {
    lookup(after, entry.key) == entry.value
  }

  free_leaf_takes_over(words, staged, full, left, right, moved)
  staged_entries_are_read(words, full, after, right, 0, left.high, entry.key, entry.value, moved)
}
