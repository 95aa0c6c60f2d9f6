// Why a forecast counts just the splits that a batch goes on to make.

part of logless

// A greater key is in the same leaf, or in a later one.
proof fn keys_share_a_leaf(words: [u64], key: u64, later: u64) {
  require is_tree(words) and key <= later < vacant and words.size <= Size.max_items()
  claim low_for(words, key) <= key < high_of(words, key)
  claim low_for(words, later) <= later < high_of(words, later)
  claim if later < high_of(words, key) {
    low_for(words, later) == low_for(words, key) and high_of(words, later) == high_of(words, key)
  } else {
    low_for(words, later) >= high_of(words, key)
  }
}

// Of two keys, the greater has more keys up to it, if it's there itself.
proof fn key_is_counted_from(words: [u64], key: u64, other: u64) {
  claim if other < key {
    keys_below(words, other + 1) <= keys_below(words, key)
  } else {
    keys_below(words, other + 1) >= keys_below(words, key) + Int(lookup(words, key) is not none)
  }
}

internal proof fn splits_only_rise(words: [u64], batch: [Entry], done: Int, end: Int) {
  require 0 <= done <= end <= batch.size
  decreases end
  claim outlook_after(words, batch, done).splits <= outlook_after(words, batch, end).splits

  if done < end { splits_only_rise(words, batch, done, end - 1) }
}

// The outlook is right about the next key's own leaf.
proof fn next_leaf_is_foreseen(outlook: Outlook, before: [u64], now: [u64], from: Int, key: u64) {
  require foresees(outlook, before, now, from) and from <= key < vacant

  spec there = outlook.at(before, key)
  claim foresees_leaf(outlook, before, now, key) and lookup(now, key) == lookup(before, key)
  claim 0 <= there.size <= slots and there.split_off >= 0 and there.split_off % moved_by_split == 0
  claim keys_above(now, key) == keys_above(before, key) - there.split_off >= 0
  claim (high_of(now, key) == high_of(before, key)) == (there.split_off == 0)
  claim outlook.with_key(before, key).splits == outlook.splits + Int(needs_split(now, key))

  leaf_is_seen_from_key(now, Leaf { start: home_of(now, key), high: high_of(now, key) }, key)
  same_keys_count_the_same(before, now, key + 1, high_of(now, key))
  key_is_counted_from(before, high_of(now, key), high_of(before, key) - 1)
}

// A key past the leaf of the one that was inserted finds its leaf as it was.
proof fn later_leaf_is_foreseen(
  outlook: Outlook,
  before: [u64],
  now: [u64],
  after: [u64],
  from: Int,
  key: u64,
  later: u64,
) {
  require foresees(outlook, before, now, from) and from <= key < later < vacant
  require is_insertion(now, after, key) and later >= high_of(now, key)
  claim foresees_leaf(outlook.with_key(before, key), before, after, later)

  next_leaf_is_foreseen(outlook, before, now, from, key)
  next_leaf_is_foreseen(outlook, before, now, from, later)
  keys_share_a_leaf(before, key, later)
  keys_share_a_leaf(now, key, later)
  key_is_counted_from(before, high_of(now, key), later)
  prove low_for(after, later) == low_for(now, later)
    and high_of(after, later) == high_of(now, later)
  same_keys_count_the_same(now, after, low_for(now, later), high_of(now, later))
  there = outlook.at(before, later)
  next = outlook.with_key(before, key).at(before, later)
  prove next.size == there.size and next.split_off == there.split_off
}

// A key that was in the same leaf finds it with one more key, or finds one of its two parts.
proof fn same_leaf_is_foreseen(
  outlook: Outlook,
  before: [u64],
  now: [u64],
  after: [u64],
  from: Int,
  key: u64,
  later: u64,
) {
  require foresees(outlook, before, now, from) and from <= key < later < high_of(now, key)
  require is_insertion(now, after, key)
  claim foresees_leaf(outlook.with_key(before, key), before, after, later)

  low = low_for(now, key)
  high = high_of(now, key)
  at = high_of(after, low)
  next_leaf_is_foreseen(outlook, before, now, from, key)
  keys_share_a_leaf(before, key, later)
  keys_share_a_leaf(now, key, later)
  key_is_counted_from(before, high, later)
  key_is_counted_from(before, at, later)
  key_is_counted_from(before, at, key)
  key_is_counted_from(after, key, high - 1)
  counts_differ_by_one_key(now, after, key)
  same_keys_count_the_same(before, after, key + 1, high)
  prove low_for(after, later) == (if at <= later { at } else { low })
  prove high_of(after, later) == (if at <= later { high } else { at })
  if at > key {
    same_keys_count_the_same(before, after, at, high)
  } else {
    keys_below_rises(after, at, key)
  }
}

// This is cited before the next key is inserted, by itself or in a batch.
internal proof fn next_key_is_foreseen(before: [u64], now: [u64], batch: [Entry], done: Int) {
  require is_for_leaves(batch) and 0 <= done < batch.size

  spec outlook = outlook_after(before, batch, done)
  spec next = outlook_after(before, batch, done + 1)
  spec key = batch[done].key
  spec from = reached(batch, done)

  require foresees(outlook, before, now, from)

  claim next.splits == outlook.splits + Int(needs_split(now, key))
  claim every after: List<u64> {
    if is_insertion(now, after, key) { foresees(next, before, after, reached(batch, done + 1)) }
  } by {
    prove every later: u64 {
      if key < later < vacant { foresees_leaf(next, before, after, later) }
    } by {
      if later < high_of(now, key) {
        same_leaf_is_foreseen(outlook, before, now, after, from, key, later)
      } else {
        later_leaf_is_foreseen(outlook, before, now, after, from, key, later)
      }
    }
  }

  next_leaf_is_foreseen(outlook, before, now, from, key)
}

// No leaf starts above this key, and no key from it on is in a leaf.
spec fn is_past_the_end(words: [u64], key: u64) -> Bool {
  every later: u64 {
    if key <= later < vacant {
      lookup(words, later) is none and high_of(words, later) == vacant
    }
  }
}

// Past the end, one split is followed by keys that fill its leaf.
proof fn run_takes_one_leaf(words: [u64], batch: [Entry], done: Int, next: Int) {
  require is_for_leaves(batch) and 0 <= done < next <= min(done + slots, batch.size)
  require is_past_the_end(words, batch[done].key)

  spec there = outlook_after(words, batch, done).at(words, batch[done].key)

  require there.size == slots and there.split_off == 0
  decreases next

  claim outlook_after(words, batch, next)
    == Outlook { end: vacant, size: next - done, splits: there.splits + 1 }

  keys_below_rises(words, batch[next - 1].key + 1, vacant)
  if next > done + 1 { run_takes_one_leaf(words, batch, done, next - 1) }
}

// `after` has a new last leaf, with just this run.
spec fn is_appended(before: [u64], after: [u64], run: [Entry]) -> Bool {
  opaque
  run.size > 0
    and is_done_below(before, after, run, vacant)
    and is_parted_at(before, after, run[0].key, run[0].key)
    and keys_below(after, vacant) - keys_below(after, run[0].key) == run.size
}

proof fn next_run_is_foreseen(
  before: [u64],
  now: [u64],
  full: Leaf,
  batch: [Entry],
  done: Int,
  next: Int,
) {
  require is_for_leaves(batch) and 0 <= done < next <= min(done + slots, batch.size)

  spec outlook = outlook_after(before, batch, done)
  spec key = batch[done].key

  require foresees(outlook, before, now, reached(batch, done))
  require is_leaf_for(now, full, key) and is_overrun(now, full, key)

  claim outlook_after(before, batch, next).splits == outlook.splits + 1
  claim every after: List<u64> {
    if is_appended(now, after, batch[done..next]) {
      foresees(outlook_after(before, batch, next), before, after, reached(batch, next))
    }
  } by {
    prove every later: u64 {
      later < reached(batch, next) or lookup(after, later) == lookup(now, later)
    }

    prove every later: u64 {
      if reached(batch, next) <= later < vacant {
        foresees_leaf(outlook_after(before, batch, next), before, after, later)
      }
    } by {
      keys_below_rises(before, later + 1, vacant)
      prove low_for(after, later) == key and high_of(after, later) == vacant
    }
  }

  next_leaf_is_foreseen(outlook, before, now, reached(batch, done), key)
  leaf_has_its_range(now, full)
  leaf_is_seen_from_key(now, full, key)
  prove every later: u64 {
    if key <= later < vacant {
      lookup(before, later) is none and high_of(before, later) == vacant
    }
  } by {
    keys_share_a_leaf(before, key, later)
  }

  run_takes_one_leaf(before, batch, done, next)
}
