// Why a merge changes nothing until it commits, and then removes at most its key.

part of logless

// With one entry fewer, they'd have too few.
spec fn is_thin_pair(words: [u64], left: Leaf, right: Leaf) -> Bool {
  left.entry_count(words) + right.entry_count(words) <= fewest_in_pair
}

proof fn vacant_slots_are_unseen(
  before: [u64],
  after: [u64],
  left: Leaf,
  used: Int,
  moved: [Entry],
) {
  require left.is_sound(before)
    and 0 <= used <= slots
    and is_divide(before, left.start, left.high, used)
  require every entry in moved { entry.key >= left.high }
  require is_staging(before, after, left.start, used, moved)
  claim left.differs_at_most(before, after, vacant, none)
  claim left.has_gap_at(after, left.gap(before)) and is_divide(after, left.start, left.high, used)
}

proof fn staging_in_vacant_slots_is_safe(
  words: [u64],
  left: Leaf,
  used: Int,
  moved: [Entry],
  key: u64,
) {
  require is_tree(words) and is_leaf(words, left)
  require 0 <= used <= slots and is_divide(words, left.start, left.high, used)
  require every entry in moved { entry.key >= left.high }
  claim every now: Writer {
    if now.leaves_old_or_new(words)
        and is_staging(words, now.device.words, left.start, used, moved) {
      is_all_or_nothing(words, now.device, key, none)
    }
  } by {
    prove every image: List<u64> {
      if now.device.could_leave(image) { is_outcome(words, image, key, none) }
    } by {
      vacant_slots_are_unseen(words, image, left, used, moved)
      leaf_differs_as_tree_does(words, image, left, vacant, none)
      same_keys_stay_dense(words, image)
    }
  }
}

proof fn merged_leaf_is_sound(words: [u64], merged: Leaf, left: Leaf, used: Int, moved: [Entry]) {
  require left.is_sound(words) and merged.start == left.start and left.high < merged.high
  require 0 <= used <= slots - moved.size and is_divide(words, left.start, left.high, used)
  require is_ascending(moved) and every entry in moved { left.high <= entry.key < merged.high }
  require every slot in used..slots { merged.is_staged(words, slot, used, moved) }
  claim merged.is_sound(words)
}

proof fn merge_is_a_split_undone(
  parted: [u64],
  whole: [u64],
  merged: Leaf,
  left: Leaf,
  right: Leaf,
) {
  require is_tree(parted) and are_neighbors(parted, left, right)
  require merged.start == left.start and merged.high == right.high
  require whole.size == parted.size and low_at(whole, right.start) == 0
  require every start in 0..whole.size {
    if is_start(whole, start) and start != right.start {
      low_at(whole, start) == low_at(parted, start)
    }
  }

  claim is_split(whole, parted, merged, left, right)
  claim has_one_leaf_per_key(whole) and is_leaf(whole, merged)
}

// Freeing `right` gives its range to `merged`, with just the entries that were staged.
proof fn freed_leaf_is_replaced(
  words: [u64],
  staged: [u64],
  merged: Leaf,
  left: Leaf,
  right: Leaf,
  used: Int,
  moved: [Entry],
) {
  require is_tree(words) and are_neighbors(words, left, right)
  require merged.start == left.start and merged.high == right.high
  require 0 <= used <= slots - moved.size and is_divide(words, left.start, left.high, used)
  require is_ascending(moved) and every entry in moved { left.high <= entry.key < right.high }
  require is_staging(words, staged, left.start, used, moved)
  require every slot in used..slots { merged.is_staged(staged, slot, used, moved) }

  spec after = with_low(staged, right.start, 0)
  claim is_tree(after) and is_split(after, words, merged, left, right)
  claim stays_safe_to_copy(words, after)
  claim every leaf: Leaf {
    is_leaf(after, leaf)
      == (leaf == merged
        or (leaf.high != left.high and leaf.high != right.high and is_leaf(words, leaf)))
  }

  claim every key: u64 {
    lookup(after, key)
      == if left.high <= key < right.high {
        value_in(staged, left.start, key)
      } else {
        lookup(words, key)
      }
  } by {
    if key < vacant and home_of(after, key) != left.start {
      same_slots_read_the_same(words, after, home_of(words, key))
    }
  }

  only_one_leaf_differs(words, staged, left.start)
  only_the_header_differs(staged, right.start, 0)
  merge_is_a_split_undone(words, after, merged, left, right)
  split_parts_one_leaf(after, words, merged, left, right)

  prove every start in 0..words.size {
    if is_start(words, start) and start != left.start { has_same_slots(words, after, start) }
  }

  vacant_slots_are_unseen(words, staged, left, used, moved)
  merged_leaf_is_sound(staged, merged, left, used, moved)
  same_slots_read_the_same(staged, after, left.start)
  prove every leaf: Leaf {
    if is_leaf(after, leaf) { leaf.is_sound(after) }
  } by {
    if leaf != merged { same_slots_read_the_same(words, after, leaf.start) }
  }

  leaf_has_its_range(after, merged)
}

proof fn merge_is_committed(
  words: [u64],
  staged: [u64],
  merged: Leaf,
  left: Leaf,
  right: Leaf,
  used: Int,
  key: u64,
  moved: [Entry],
) {
  require is_tree(words) and are_neighbors(words, left, right)
  require merged.start == left.start and merged.high == right.high
  require 0 <= used <= slots - moved.size and is_divide(words, left.start, left.high, used)
  require lists_range(words, right, left.high, key, none, moved)
  require is_staging(words, staged, left.start, used, moved)
  require every slot in used..slots { merged.is_staged(staged, slot, used, moved) }

  spec after = with_low(staged, right.start, 0)
  claim differs_at_most(words, after, key, none) and is_tree(after)
  claim stays_safe_to_copy(words, after)
  claim is_split(after, words, merged, left, right)
  claim every leaf: Leaf {
    is_leaf(after, leaf)
      == (leaf == merged
        or (leaf.high != left.high and leaf.high != right.high and is_leaf(words, leaf)))
  }

  claim lookup(after, key) == if left.high <= key < right.high { none } else { lookup(words, key) }

  leaf_has_its_range(words, right)
  freed_leaf_is_replaced(words, staged, merged, left, right, used, moved)
  staged_entries_are_read(words, right, staged, merged, used, left.high, key, none, moved)
}
