// What a change may do to a tree. None of this is ever run.

part of logless

// `after` is a tree of the same size, which is still dense and safe to copy if `before` was.
pub spec fn is_later_tree(before: [u64], after: [u64]) -> Bool {
  after.size == before.size and is_tree(after) and stays_dense_and_safe(before, after)
}

spec fn stays_dense_and_safe(before: [u64], after: [u64]) -> Bool {
  (is_dense(after) or not is_dense(before)) and stays_safe_to_copy(before, after)
}

// `after` is a tree that reads as `before` does, except that `key` may now have `value`. A value of
// none means that the key is gone.
pub spec fn differs_at_most(before: [u64], after: [u64], key: u64, value: u64?) -> Bool {
  opaque
  after.size == before.size and is_tree(after) and every other: u64 {
    lookup(after, other) == lookup(before, other)
      or (other == key and lookup(after, other) == value)
  }
}

// That's so, and it's still dense and safe to copy if it was.
pub spec fn is_key_outcome(before: [u64], after: [u64], key: u64, value: u64?) -> Bool {
  differs_at_most(before, after, key, value) and stays_dense_and_safe(before, after)
}

// That's true of all that a cut could leave on the device. This is what the public calls promise.
pub spec fn is_all_or_nothing(before: [u64], memory: Device, key: u64, value: u64?) -> Bool {
  opaque
  every image: List<u64> {
    if memory.could_leave(image) { is_key_outcome(before, image, key, value) }
  }
}

// That's true of the words now, and of all that a cut could leave since `earlier`. Every step
// inside a call claims this, because in a batch a cut could also undo the keys that came before.
spec fn has_only_set(earlier: Writer, now: Writer, key: u64, value: u64?) -> Bool {
  opaque
  now.follows(earlier)
    and is_key_outcome(earlier.device.words, now.device.words, key, value)
    and every image: List<u64> {
      if now.device.could_leave(image) and not earlier.device.could_leave(image) {
        is_key_outcome(earlier.device.words, image, key, value)
      }
    }
}

// An earlier name for `is_key_outcome`, which other programs' claims may still use.
pub spec fn is_outcome(before: [u64], after: [u64], key: u64, value: u64?) -> Bool {
  is_key_outcome(before, after, key, value)
}

// The last entry before `end` that has this key, or -1.
spec fn last_entry(entries: [Entry], key: u64, end: Int) -> Int {
  opaque

  require 0 <= end <= entries.size
  decreases end
  claim -1 <= result < end and (result == -1 or entries[result].key == key)
  claim every later in result + 1..end { entries[later].key != key }

  if end == 0 or entries[end - 1].key == key { return end - 1 }
  last_entry(entries, key, end - 1)
}

// The value that a batch gives a key, if it lists it.
pub spec fn listed_value(entries: [Entry], key: u64) -> u64? {
  at = last_entry(entries, key, entries.size)
  if at >= 0 { some(entries[at].value) } else { none }
}

// A key's value once the whole batch has happened.
pub spec fn value_after(words: [u64], entries: [Entry], key: u64) -> u64? {
  listed_value(entries, key) else lookup(words, key)
}

// No key has changed, unless it and all the smaller keys are as the batch leaves them.
pub spec fn is_batch_outcome(before: [u64], after: [u64], entries: [Entry]) -> Bool {
  opaque
  is_later_tree(before, after) and every key: u64 {
    lookup(after, key) == lookup(before, key) or every smaller: u64 {
      smaller > key or lookup(after, smaller) == value_after(before, entries, smaller)
    }
  }
}

// That's true of all that a cut could leave on the device.
pub spec fn inserts_in_order(before: [u64], memory: Device, entries: [Entry]) -> Bool {
  opaque
  every image: List<u64> {
    if memory.could_leave(image) { is_batch_outcome(before, image, entries) }
  }
}

// The batch has happened for just the keys that are less than `end`.
pub spec fn is_done_below(before: [u64], after: [u64], entries: [Entry], end: Int) -> Bool {
  opaque
  is_later_tree(before, after) and every key: u64 {
    lookup(after, key)
      == if key < end { value_after(before, entries, key) } else { lookup(before, key) }
  }
}

// The entries are in order, and all of them belong in leaves.
internal spec fn is_for_leaves(batch: [Entry]) -> Bool {
  is_ascending(batch) and every entry in batch { entry.key < vacant }
}

// No key has changed, except that those from `first` to `last` may be gone.
pub spec fn is_range_outcome(before: [u64], after: [u64], first: u64, last: u64) -> Bool {
  opaque
  is_later_tree(before, after) and every key: u64 {
    lookup(after, key) == lookup(before, key)
      or (first <= key <= last and lookup(after, key) is none)
  }
}

// That's true of all that a cut could leave on the device.
pub spec fn only_removes(before: [u64], memory: Device, first: u64, last: u64) -> Bool {
  opaque
  every image: List<u64> {
    if memory.could_leave(image) { is_range_outcome(before, image, first, last) }
  }
}

pub spec fn has_no_keys(words: [u64], first: Int, last: Int) -> Bool {
  every key: u64 {
    if first <= key <= last { lookup(words, key) is none }
  }
}

// The key is there, and the new one is below it, reaches the next one or is the largest.
pub spec fn is_bad_raise(words: [u64], key: u64, new_key: u64) -> Bool {
  lookup(words, key) is not none
    and new_key != key
    and (new_key < key or new_key == largest.key or not has_no_keys(words, key + 1, new_key))
}

// The value of `key`, if it had one, has moved to `new_key`. No other key has changed.
pub spec fn is_raised(before: [u64], after: [u64], key: u64, new_key: u64) -> Bool {
  opaque
  every other: u64 {
    lookup(after, other) == value_once_raised(before, key, new_key, other)
  }
}

spec fn value_once_raised(words: [u64], key: u64, new_key: u64, other: u64) -> u64? {
  if other == new_key { return lookup(words, key) else lookup(words, other) }
  if other == key { none } else { lookup(words, other) }
}

// No key has changed, though the leaves may have.
pub spec fn has_same_entries(before: [u64], after: [u64]) -> Bool {
  is_later_tree(before, after) and every key: u64 { lookup(after, key) == lookup(before, key) }
}

// That's true of all that a cut could leave on the device.
spec fn keeps_entries(before: [u64], memory: Device) -> Bool {
  opaque
  every image: List<u64> {
    if memory.could_leave(image) { has_same_entries(before, image) }
  }
}

// The raise has happened wholly or not at all.
pub spec fn is_raise_outcome(before: [u64], after: [u64], key: u64, new_key: u64) -> Bool {
  has_same_entries(before, after)
    or (is_later_tree(before, after) and is_raised(before, after, key, new_key))
}

// That's true of all that a cut could leave on the device.
pub spec fn only_raises(before: [u64], memory: Device, key: u64, new_key: u64) -> Bool {
  opaque
  every image: List<u64> {
    if memory.could_leave(image) { is_raise_outcome(before, image, key, new_key) }
  }
}

pub spec fn has_no_free_leaf(words: [u64]) -> Bool {
  every start: Size {
    if is_start(words, start) { is_in_use(words, start) }
  }
}

// No leaf has been split or merged.
pub spec fn has_same_headers(before: [u64], after: [u64]) -> Bool {
  after.size == before.size and every start in 0..before.size {
    if is_start(before, start) { low_at(after, start) == low_at(before, start) }
  }
}

spec fn are_neighbors(words: [u64], left: Leaf, right: Leaf) -> Bool {
  is_leaf(words, left) and is_leaf(words, right) and left.high == low_at(words, right.start)
}

// How many keys that are less than `end` have a value.
spec fn keys_below(words: [u64], end: Int) -> Int {
  opaque

  require end >= 0
  decreases end
  claim result >= 0

  if end == 0 { return 0 }
  keys_below(words, end - 1)
    + Int(end - 1 <= largest.key and lookup(words, u64(end - 1)) is not none)
}

spec fn keys_in(words: [u64], leaf: Leaf) -> Int {
  keys_below(words, leaf.high) - keys_below(words, low_at(words, leaf.start))
}

pub spec fn key_count(words: [u64]) -> Int { keys_below(words, largest.key + 1) }

// Only the first leaf may be empty, and each two neighbors have enough keys between them. That's so
// of any tree that began on a new device, but `open` doesn't ask for it.
pub spec fn is_dense(words: [u64]) -> Bool {
  opaque
  every left: Leaf {
    every right: Leaf {
      if are_neighbors(words, left, right) { is_dense_pair(words, left, right) }
    }
  }
}

spec fn is_dense_pair(words: [u64], left: Leaf, right: Leaf) -> Bool {
  keys_in(words, right) >= 1 and keys_in(words, left) + keys_in(words, right) >= fewest_in_pair
}

// `lines_for` would ask for a larger device than this, for one more key.
pub spec fn is_past_its_room(words: [u64]) -> Bool {
  words.size < words_per_line * room_for(key_count(words) + 1)
}

pub spec fn room_for(keys: Int) -> Int { keys / 8 * 8 + 5 }

// The device has power and has saved everything, and the directory is up to date.
spec fn is_at_rest(writer: Writer, directory: Directory) -> Bool {
  writer.device.has_power()
    and writer.is_idle()
    and not writer.device.has_unsaved_stores()
    and directory.describes(writer.device.words)
}
