// What a forecast says, in terms of the keys' values. None of this is ever run.

part of logless

// A `Forecast`, and the splits that it has counted.
pub spec data Outlook { end: Int = 0, size: Int = 0, split_off: Int = 0, splits: Int = 0 }

// The leaf that a later key would find.
spec fn Outlook.at(self, words: [u64], key: u64) -> Outlook {
  end = high_of(words, key)
  above = keys_above(words, key)
  if end != @end {
    Outlook { end, size: size_for(words, key), splits: @splits }
  } else if above < @split_off {
    Outlook { ..self, size: moved_by_split, split_off: above / moved_by_split * moved_by_split }
  } else {
    self
  }
}

// The leaf that would have that key, once it was inserted.
spec fn Outlook.with_key(self, words: [u64], key: u64) -> Outlook {
  there = @at(words, key)
  above = keys_above(words, key)
  if lookup(words, key) is not none { return there }
  if there.size < slots { return Outlook { ..there, size: there.size + 1 } }

  parted = Outlook { ..there, splits: there.splits + 1 }
  if above == 0 and there.end == vacant {
    Outlook { ..parted, size: 1 }
  } else if above - there.split_off < moved_by_split {
    Outlook { ..parted, size: moved_by_split }
  } else {
    Outlook {
      ..parted,
      size: slots + 1 - moved_by_split,
      split_off: there.split_off + moved_by_split,
    }
  }
}

// The outlook after a batch's first entries.
pub spec fn outlook_after(words: [u64], batch: [Entry], done: Int) -> Outlook {
  opaque

  require 0 <= done <= batch.size
  decreases done
  claim 0 <= result.splits <= done

  if done == 0 { return Outlook {} }
  outlook_after(words, batch, done - 1).with_key(words, batch[done - 1].key)
}

// `now` is a tree that `before` became by inserting keys that are less than `from`, and the outlook
// is right about the leaf that each key from there on would find in it.
pub spec fn foresees(outlook: Outlook, before: [u64], now: [u64], from: Int) -> Bool {
  opaque
  is_tree(before)
    and is_tree(now)
    and now.size == before.size <= Size.max_items()
    and outlook.split_off >= 0
    and outlook.split_off % moved_by_split == 0
    and (every key: u64 { key < from or lookup(now, key) == lookup(before, key) })
    and every key: u64 {
      not from <= key < vacant or foresees_leaf(outlook, before, now, key)
    }
}

spec fn foresees_leaf(outlook: Outlook, before: [u64], now: [u64], key: u64) -> Bool {
  opaque
  there = outlook.at(before, key)
  end = high_of(before, key)
  high = high_of(now, key)
  outlook.end <= end
    and size_for(now, key) == there.size
    and keys_below(before, end) - keys_below(before, high) == there.split_off
    and (high == end or (high < end and lookup(before, high) is not none))
}

pub spec fn splits_for(words: [u64], batch: [Entry]) -> Int {
  outlook_after(words, batch, batch.size).splits
}

// A batch that's in order, without any entry for the largest key.
pub spec fn leaf_entries(batch: [Entry]) -> [Entry] {
  if batch.last()?.key == largest.key { batch[..batch.size - 1] } else { batch }
}

pub spec fn Tree.free_leaves(self) -> Int { @directory.free_leaves() }
