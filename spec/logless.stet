// What a change may do to a tree. None of this is ever run.

part of logless

// `after` is a tree that reads as `before` does, except that `key` may now have `value`. A value of
// none means that the key is gone.
pub spec fn differs_at_most(before: [u64], after: [u64], key: u64, value: u64?) -> Bool {
  opaque
  after.size == before.size and is_tree(after) and every other: u64 {
    lookup(after, other) == lookup(before, other)
      or (other == key and lookup(after, other) == value)
  }
}

// That's true of all that a cut could leave on the device.
pub spec fn is_all_or_nothing(before: [u64], memory: Device, key: u64, value: u64?) -> Bool {
  opaque
  every image: List<u64> {
    if memory.could_leave(image) { differs_at_most(before, image, key, value) }
  }
}

pub spec fn has_no_free_leaf(words: [u64]) -> Bool {
  every start: Size {
    if is_start(words, start) { is_in_use(words, start) }
  }
}

// No leaf has been split or merged.
pub spec fn has_same_headers(before: [u64], after: [u64]) -> Bool {
  after.size == before.size and every start in 0..before.size {
    if is_start(before, start) { low_at(after, start) == low_at(before, start) }
  }
}
