// Why a raise changes nothing until its last store, which moves just its own entry.

part of logless

proof fn nothing_is_changed(before: [u64], memory: Device) {
  require has_same_entries(before, memory.words) and not memory.has_unsaved_stores()
  claim keeps_entries(before, memory)

  memory.keeps_everything()
}

// Whatever only removes keys from a range that has none changes nothing.
proof fn empty_range_loses_nothing(before: [u64], words: [u64], first: u64, last: u64) {
  require has_same_entries(before, words) and has_no_keys(words, first, last)
  claim every memory: Device {
    if only_removes(words, memory, first, last) {
      keeps_entries(before, memory) and has_same_entries(before, memory.words)
    }
  }
}

proof fn first_key_is_the_least(words: [u64], leaf: Leaf) {
  require is_tree(words) and is_leaf(words, leaf)

  spec first = key_at(words, leaf.start, 0)
  claim leaf.is_sound(words)
  claim has_no_keys(words, low_at(words, leaf.start), min(first, leaf.high) - 1)
  claim if first < leaf.high {
    lookup(words, first) is not none
  } else {
    keys_in(words, leaf) == leaf.entry_count(words) == 0
  }
}

// The right leaf's `low` has gone up to `first`, and no other header differs.
spec fn is_boundary_moved(
  before: [u64],
  after: [u64],
  left: Leaf,
  right: Leaf,
  first: u64,
) -> Bool {
  is_tree(before)
    and are_neighbors(before, left, right)
    and left.high < first < right.high
    and after.size == before.size
    and low_at(after, right.start) == first
    and every start in 0..before.size {
      if is_start(before, start) and start != right.start {
        low_at(after, start) == low_at(before, start)
      }
    }
}

// `after` has the leaves of `before`, except that `left` now ends at `first`.
spec fn has_wider_leaf(before: [u64], after: [u64], left: Leaf, first: u64) -> Bool {
  every leaf: Leaf {
    is_leaf(after, leaf)
      == if leaf.high == first {
        leaf.start == left.start
      } else {
        leaf.high != left.high and is_leaf(before, leaf)
      }
  }
}

proof fn boundary_widens_one_leaf(
  before: [u64],
  after: [u64],
  left: Leaf,
  right: Leaf,
  first: u64,
) {
  require is_boundary_moved(before, after, left, right, first)
  claim has_one_leaf_per_key(after) and has_wider_leaf(before, after, left, first)
  claim every key: u64 {
    if key < vacant {
      home_of(after, key)
        == if left.high <= key < first { left.start } else { home_of(before, key) }
    }
  }

  leaf_has_its_range(before, left)
  leaf_has_its_range(before, right)
  prove every key: u64 {
    high_of(after, key)
      == if low_at(before, left.start) <= key < first { first } else { high_of(before, key) }
  }
}

proof fn boundary_stays_dense(before: [u64], after: [u64], left: Leaf, right: Leaf, first: u64) {
  require is_boundary_moved(before, after, left, right, first)
  require has_wider_leaf(before, after, left, first)
  require has_no_keys(before, left.high, first - 1)
  require every key: u64 { lookup(after, key) == lookup(before, key) }
  claim if is_dense(before) { is_dense(after) } by {
    keys_below_rises(before, left.high, first)
    prove every a: Leaf {
      every b: Leaf {
        if are_neighbors(after, a, b) { is_dense_pair(after, a, b) }
      }
    } by {
      was_a = if a.high == first { left } else { a }
      was_b = if b.high == first { left } else { b }
      prove are_neighbors(before, was_a, was_b) and is_dense_pair(before, was_a, was_b)
    }
  }
}

proof fn boundary_is_committed(
  words: [u64],
  staged: [u64],
  wider: Leaf,
  left: Leaf,
  right: Leaf,
  used: Int,
) {
  require is_tree(words) and are_neighbors(words, left, right) and wider.start == left.start
  require left.high < wider.high < right.high and wider.high == key_at(words, right.start, 0)
  require 0 <= used <= slots and is_divide(words, left.start, left.high, used)
  require is_staging(words, staged, left.start, used, [])
  require every slot in used..slots { wider.is_staged(staged, slot, used, []) }

  spec after = with_low(staged, right.start, wider.high)
  claim has_same_entries(words, after)
  claim is_boundary_moved(words, after, left, right, wider.high)
  claim has_wider_leaf(words, after, left, wider.high)

  only_one_leaf_differs(words, staged, left.start)
  only_the_header_differs(staged, right.start, wider.high)
  boundary_widens_one_leaf(words, after, left, right, wider.high)

  vacant_slots_are_unseen(words, staged, left, used, [])
  merged_leaf_is_sound(staged, wider, left, used, [])
  same_slots_read_the_same(staged, after, left.start)
  first_key_is_the_least(words, right)
  low_can_reach_first_key(words, after, right)
  prove every leaf: Leaf {
    if is_leaf(after, leaf) { leaf.is_sound(after) }
  } by {
    if leaf != wider { same_slots_read_the_same(words, after, leaf.start) }
  }

  prove every key: u64 { lookup(after, key) == lookup(words, key) } by {
    if key < vacant and home_of(after, key) != left.start {
      same_slots_read_the_same(words, after, home_of(words, key))
    }
  }

  boundary_stays_dense(words, after, left, right, wider.high)
}

proof fn low_can_reach_first_key(before: [u64], after: [u64], leaf: Leaf) {
  require leaf.is_sound(before) and after.size == before.size
  require has_same_slots(before, after, leaf.start)
  require low_at(after, leaf.start) == key_at(before, leaf.start, 0) < leaf.high
  claim leaf.is_sound(after)
}

proof fn raised_key_is_counted(before: [u64], after: [u64], key: u64, new_key: u64, end: Int) {
  require is_raised(before, after, key, new_key) and key < new_key and end >= 0
  require lookup(before, key) is not none and lookup(before, new_key) is none
  decreases end
  claim keys_below(after, end) == keys_below(before, end) - Int(key < end <= new_key)

  if end > 0 { raised_key_is_counted(before, after, key, new_key, end - 1) }
}

proof fn leaf_is_raised_as_tree_is(
  before: [u64],
  after: [u64],
  leaf: Leaf,
  key: u64,
  new_key: u64,
) {
  require is_tree(before) and is_leaf_for(before, leaf, key) and key < new_key < leaf.high
  require lookup(before, key) is not none and lookup(before, new_key) is none
  require leaf.is_raised(before, after, key, new_key)
  claim has_same_leaves(before, after) and is_raised(before, after, key, new_key)
  claim if is_dense(before) { is_dense(after) } by {
    prove every other: Leaf {
      if is_leaf(before, other) { keys_in(after, other) == keys_in(before, other) }
    } by {
      // Both keys are in one leaf, so no leaf starts or ends between them.
      raised_key_is_counted(before, after, key, new_key, low_at(before, other.start))
      raised_key_is_counted(before, after, key, new_key, other.high)
    }
  }

  only_one_leaf_differs(before, after, leaf.start)
  other_leaves_read_the_same(before, after, leaf.start)
  leaf_has_its_range(after, leaf)
}

// This is cited before the raise, so that it also covers one that's cut.
proof fn leaf_raise_is_safe(before: [u64], writer: Writer, leaf: Leaf, key: u64, new_key: u64) {
  spec words = writer.device.words

  require keeps_entries(before, writer.device) and has_same_entries(before, words)
  require is_leaf_for(words, leaf, key) and key < new_key < leaf.high
  require lookup(before, key) is not none and lookup(before, new_key) is none

  claim every after: List<u64> {
    if leaf.is_raised(words, after, key, new_key) {
      has_same_leaves(words, after)
        and is_later_tree(before, after)
        and is_raised(before, after, key, new_key)
    }
  } by {
    leaf_is_raised_as_tree_is(words, after, leaf, key, new_key)
  }

  claim every now: Writer {
    if leaf.only_raised(writer, now, key, new_key) { only_raises(before, now.device, key, new_key) }
  } by {
    prove every image: List<u64> {
      if leaf.differs_at_most(words, image, vacant, none) { has_same_entries(before, image) }
    } by {
      leaf_differs_as_tree_does(words, image, leaf, vacant, none)
      same_keys_stay_dense(words, image)
    }
  }
}
