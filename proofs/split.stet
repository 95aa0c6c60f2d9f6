// Why a split changes nothing until it commits, and then adds at most its new key.

part of logless

proof fn last_entries_are_a_range(words: [u64], full: Leaf, entry: Entry, all: [Entry], kept: Int) {
  require lists_range(words, full, low_at(words, full.start), entry.key, entry.value, all)
  require 0 < kept < all.size
  claim lists_range(words, full, all[kept].key, entry.key, entry.value, all[kept..])
  claim low_at(words, full.start) < all[kept].key
}

// This is cited before the split, so that it also covers one that's cut.
proof fn split_adds_at_most_its_key(words: [u64], full: Leaf, entry: Entry, moved: [Entry]) {
  require is_tree(words) and words.size <= Size.max_items() and is_leaf_for(words, full, entry.key)
  require can_split_off(words, full, moved) and value_in(words, full.start, entry.key) is none
  require lists_range(words, full, moved[0].key, entry.key, entry.value, moved)
  require if is_overrun(words, full, entry.key) {
    moved.size == 1 and moved[0] == entry
  } else {
    moved.size == moved_by_split
  }

  spec left = Leaf { start: full.start, high: moved[0].key }
  claim every parted: List<u64> {
    every right: Leaf {
      if has_taken_over(words, parted, full, right, moved) {
        is_key_outcome(words, parted, entry.key, entry.value)
          and not has_same_headers(words, parted)
          and is_leaf(parted, left)
          and (if entry.key < left.high {
            is_leaf_for(parted, left, entry.key)
              and left.gap(parted) < slots
              and value_in(parted, left.start, entry.key) is none
          } else {
            lookup(parted, entry.key) == entry.value and is_insertion(words, parted, entry.key)
          })
          and every after: List<u64> {
            if has_same_leaves(parted, after)
                and differs_at_most(words, after, entry.key, entry.value)
                and lookup(after, entry.key) == entry.value {
              is_insertion(words, after, entry.key)
            }
          }
      }
    }
  } by {
    leaf_has_its_range(words, full)
    range_is_listed(words, full, left.high, entry.key, entry.value, moved)
    split_stays_dense(words, parted, full, left, right, entry, moved.size)
    split_is_an_insertion(words, parted, full, left, right, entry, moved.size)
  }
}
