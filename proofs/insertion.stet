// Why an insertion leaves the leaves that `is_insertion` describes.

part of logless

// What the code finds in a key's leaf is what the keys' values say.
proof fn leaf_is_seen_from_key(words: [u64], leaf: Leaf, key: u64) {
  require is_tree(words) and is_leaf_for(words, leaf, key)
  claim high_of(words, key) == leaf.high and low_for(words, key) == low_at(words, leaf.start)
  claim leaf.is_sound(words) and lookup(words, key) == value_in(words, leaf.start, key)
  claim size_for(words, key) == leaf.entry_count(words)
  claim (size_for(words, key) == slots) == (leaf.gap(words) == slots)
  claim keys_above(words, key) == leaf.entries_above(words, key)
  claim if leaf.gap(words) == slots {
    (keys_above(words, key) == 0) == (key_at(words, leaf.start, slots - 1) <= key)
  }

  leaf_has_its_range(words, leaf)
  entries_count_keys(words, leaf)
  count_finds_divide(words, leaf.start, leaf.high, slots)
  count_finds_divide(words, leaf.start, key + 1, slots)
  used = count_below(words, leaf.start, leaf.high, slots)
  place = count_below(words, leaf.start, key + 1, slots)
  slots_count_keys(words, leaf, used, place)
  keys_below_rises(
    words,
    key + 1,
    if place < used { key_at(words, leaf.start, place) } else { leaf.high },
  )
}

proof fn change_in_leaf_is_an_insertion(before: [u64], leaf: Leaf, key: u64, value: u64) {
  require is_tree(before) and is_leaf_for(before, leaf, key)
  claim every after: List<u64> {
    if has_same_leaves(before, after)
        and differs_at_most(before, after, key, value)
        and lookup(after, key) == value
        and not needs_split(before, key) {
      is_insertion(before, after, key)
    }
  } by {
    same_headers_find_the_same(before, after)
    prove is_parted_at(before, after, key, leaf.high)
  }
}

proof fn split_parts_the_keys(
  whole: [u64],
  parted: [u64],
  full: Leaf,
  left: Leaf,
  right: Leaf,
  key: u64,
) {
  require has_split_leaves(whole, parted, full, left, right) and is_leaf_for(whole, full, key)
  require whole.size <= Size.max_items()
  claim is_parted_at(whole, parted, key, left.high)

  leaf_has_its_range(whole, full)
  leaf_has_its_range(parted, left)
  leaf_has_its_range(parted, right)
  prove every other: u64 {
    if other < vacant and not low_at(whole, full.start) <= other < full.high {
      low_for(parted, other) == low_for(whole, other)
        and high_of(parted, other) == high_of(whole, other)
    }
  } by {
    key_has_a_leaf(whole, other)
  }
}

// This also covers adding the key to the left leaf afterward.
proof fn split_is_an_insertion(
  whole: [u64],
  parted: [u64],
  full: Leaf,
  left: Leaf,
  right: Leaf,
  entry: Entry,
  moved: Int,
) {
  require has_split_leaves(whole, parted, full, left, right) and is_leaf_for(whole, full, entry.key)
  require whole.size <= Size.max_items() and differs_at_most(whole, parted, entry.key, entry.value)
  require full.gap(whole) == slots and value_in(whole, full.start, entry.key) is none
  require entry.key < left.high or lookup(parted, entry.key) == entry.value
  require right.has_gap_at(parted, moved) and key_at(parted, right.start, moved) >= right.high
  require key_at(parted, right.start, 0) == left.high
  require if full.high == vacant and key_at(whole, full.start, slots - 1) < entry.key {
    left.high == entry.key
  } else {
    moved == moved_by_split
  }

  claim every after: List<u64> {
    if has_same_leaves(parted, after)
        and differs_at_most(whole, after, entry.key, entry.value)
        and lookup(after, entry.key) == entry.value {
      is_insertion(whole, after, entry.key)
    }
  } by {
    leaf_is_seen_from_key(whole, full, entry.key)
    split_parts_the_keys(whole, after, full, left, right, entry.key)
    leaf_has_its_range(parted, right)
    entries_count_keys(parted, right)
    same_keys_count_the_same(parted, after, left.high, right.high)
    prove lookup(parted, left.high) is not none
  }
}
