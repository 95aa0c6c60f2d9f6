// Why a merge changes nothing until it commits, and then removes at most its key.

part of logless

// With one entry fewer, they'd have too few.
spec fn is_thin_pair(words: [u64], left: Leaf, right: Leaf) -> Bool {
  left.entry_count(words) + right.entry_count(words) <= fewest_in_pair
}

// This is cited before the merge, so that it also covers one that's cut.
proof fn merge_removes_at_most_its_key(
  words: [u64],
  left: Leaf,
  right: Leaf,
  key: u64,
  moved: [Entry],
) {
  require is_tree(words) and are_neighbors(words, left, right)
  require low_at(words, left.start) <= key < right.high and lookup(words, key) is not none
  require lists_range(words, right, left.high, key, none, moved)

  spec merged = Leaf { start: left.start, high: right.high }
  claim every after: List<u64> {
    if is_widened(words, after, left, right, right.high, moved) {
      is_key_outcome(words, after, key, none)
        and not has_same_headers(words, after)
        and is_leaf_for(after, merged, key)
        and (lookup(after, key) is none) == (key >= left.high)
        and (key >= left.high or not is_dense(words) or can_spare_a_key(after, merged))
    }
  } by {
    leaf_has_its_range(words, right)
    range_is_listed(words, right, left.high, key, none, moved)

    // Freeing the right leaf undoes a split.
    prove has_split_leaves(after, words, merged, left, right)
    merge_stays_dense(words, after, merged, left, right, key)
  }
}
