// What an insertion does to the leaves, as seen from each key. None of this is ever run.

part of logless

spec fn low_for(words: [u64], key: u64) -> u64 { low_at(words, home_of(words, key)) }

// How many keys are in the leaf for this one.
spec fn size_for(words: [u64], key: u64) -> Int {
  keys_below(words, high_of(words, key)) - keys_below(words, low_for(words, key))
}

// How many of those are greater.
spec fn keys_above(words: [u64], key: u64) -> Int {
  keys_below(words, high_of(words, key)) - keys_below(words, key + 1)
}

pub spec fn needs_split(words: [u64], key: u64) -> Bool {
  key < vacant and lookup(words, key) is none and size_for(words, key) == slots
}

// Every key's leaf has the range that it had, except that the leaf for `key` now ends at `at`, and
// another has the rest of its range.
spec fn is_parted_at(before: [u64], after: [u64], key: u64, at: u64) -> Bool {
  opaque
  every other: u64 {
    if other < vacant {
      low_for(after, other)
          == (if at <= other < high_of(before, key) { at } else { low_for(before, other) })
        and high_of(after, other)
          == (if low_for(before, key) <= other < at { at } else { high_of(before, other) })
    }
  }
}

// The key is there now, and no other key has changed. If its leaf was full, a new one has the last
// few entries, or just this key if it's above all the others.
pub spec fn is_insertion(before: [u64], after: [u64], key: u64) -> Bool {
  opaque
  high = high_of(before, key)
  at = high_of(after, low_for(before, key))
  after.size == before.size
    and is_tree(after)
    and lookup(after, key) is not none
    and (every other: u64 {
      other == key or lookup(after, other) == lookup(before, other)
    })
    and is_parted_at(before, after, key, at)
    and if not needs_split(before, key) {
      at == high
    } else if high == vacant and keys_above(before, key) == 0 {
      at == key
    } else {
      low_for(before, key) < at < high
        and lookup(after, at) is not none
        and keys_below(after, high) - keys_below(after, at) == moved_by_split
    }
}
