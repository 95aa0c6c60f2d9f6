// What a leaf's words mean. The claims are written in these terms, and none of this is ever run.

part of leaf

pub spec fn low_at(words: [u64], start: Int) -> u64 {
  opaque
  words.get(start) else 0
}

pub spec fn key_at(words: [u64], start: Int, slot: Int) -> u64 {
  opaque
  ~(words.get(start + 2 + 2 * slot) else 0)
}

pub spec fn value_at(words: [u64], start: Int, slot: Int) -> u64 {
  opaque
  words.get(start + 3 + 2 * slot) else 0
}

// The last slot before `end` that has this key, or -1.
pub spec fn last_slot(words: [u64], start: Int, key: u64, end: Int) -> Int {
  opaque

  require end >= 0
  decreases end
  claim -1 <= result < end and (result == -1 or key_at(words, start, result) == key)
  claim every slot in result + 1..end { key_at(words, start, slot) != key }

  if end == 0 or key_at(words, start, end - 1) == key { return end - 1 }
  last_slot(words, start, key, end - 1)
}

// A key's value in the leaf at `start`.
pub spec fn value_in(words: [u64], start: Int, key: u64) -> u64? {
  slot = last_slot(words, start, key, slots)
  if slot >= 0 { some(value_at(words, start, slot)) } else { none }
}

pub spec fn Leaf.fits(self, words: [u64]) -> Bool {
  @start % words_per_line == 0 and @start + words_per_leaf <= words.size
}

// A slot's key and value are always in the same cache line.
pub spec fn Leaf.line_of(self, slot: Int) -> Int { (@start + 2 + 2 * slot) / words_per_line }

pub spec fn Leaf.is_gap(self, words: [u64], slot: Int) -> Bool {
  key_at(words, @start, slot) >= @high
    or (slot + 1 < slots and key_at(words, @start, slot) == key_at(words, @start, slot + 1))
}

// The leaf keeps its rules, and this is its duplicate, or else its first vacant slot. For a full
// leaf, it's `slots`.
pub spec fn Leaf.has_gap_at(self, words: [u64], gap: Int) -> Bool {
  @fits(words)
    and 0 <= gap <= slots
    and low_at(words, @start) < @high
    and (every slot in 0..slots { low_at(words, @start) <= key_at(words, @start, slot) })
    and (every slot in 0..gap { key_at(words, @start, slot) < @high })
    and (gap == slots or @is_gap(words, gap))
    and every later in 0..slots {
      every earlier in 0..later {
        key_at(words, @start, later) >= @high
          or key_at(words, @start, earlier) < key_at(words, @start, later)
          or (earlier == gap and later == gap + 1 and key_at(words, @start, gap) < @high)
      }
    }
}

// The first slot from `slot` on that's vacant or a duplicate, or else `slots`.
spec fn Leaf.gap_from(self, words: [u64], slot: Int) -> Int {
  opaque

  require 0 <= slot <= slots
  decreases slots - slot
  claim slot <= result <= slots and (result == slots or @is_gap(words, result))
  claim every earlier in slot..result { not @is_gap(words, earlier) }

  if slot == slots or @is_gap(words, slot) { slot } else { @gap_from(words, slot + 1) }
}

pub spec fn Leaf.gap(self, words: [u64]) -> Int { @gap_from(words, 0) }

pub spec fn Leaf.is_sound(self, words: [u64]) -> Bool { @has_gap_at(words, @gap(words)) }

// How many of the slots before `end` have keys that are less than `bound`.
pub spec fn count_below(words: [u64], start: Int, bound: u64, end: Int) -> Int {
  opaque

  require end >= 0
  decreases end
  claim 0 <= result <= end

  if end == 0 { return 0 }
  count_below(words, start, bound, end - 1) + Int(key_at(words, start, end - 1) < bound)
}

// The slots before `divide` are just the ones whose keys are less than `bound`.
pub spec fn is_divide(words: [u64], start: Int, bound: u64, divide: Int) -> Bool {
  every slot in 0..slots { (slot < divide) == (key_at(words, start, slot) < bound) }
}

pub spec fn Leaf.entry_count(self, words: [u64]) -> Int {
  used = count_below(words, @start, @high, slots)
  used - Int(@gap(words) < used)
}

// How many entries have keys that are greater than this one, which is less than `high`.
pub spec fn Leaf.entries_above(self, words: [u64], key: u64) -> Int {
  used = count_below(words, @start, @high, slots)
  place = count_below(words, @start, u64(min(key + 1, vacant)), slots)
  used - place - Int(place <= @gap(words) < used)
}

// `found` is `before`, and then the entries from `first` to `last` whose keys are less than `end`.
// It leaves one out only if it has reached its limit with lesser keys.
pub spec fn Leaf.has_scanned(
  self,
  words: [u64],
  first: u64,
  last: u64,
  limit: Size?,
  before: [Entry],
  found: [Entry],
  end: u64,
) -> Bool {
  before.size <= found.size
    and (every i in 0..before.size { found[i] == before[i] })
    and (if limit is some(most) and before.size <= most { found.size <= most } else { true })
    and (every i in before.size..found.size {
      first <= found[i].key <= last
        and low_at(words, @start) <= found[i].key < end
        and value_in(words, @start, found[i].key) == found[i].value
        and every earlier in before.size..i { found[earlier].key < found[i].key }
    })
    and every key: u64 {
      if first <= key <= last and key < end and value_in(words, @start, key) is some(value) {
        found.has(Entry { key, value })
          or (found.size == limit and every i in before.size..found.size { found[i].key < key })
      }
    }
}

// These are the leaf's entries, each once and in order.
pub spec fn Leaf.has_entries(self, words: [u64], entries: [Entry]) -> Bool {
  is_ascending(entries)
    and (every entry in entries {
      low_at(words, @start) <= entry.key < @high
        and value_in(words, @start, entry.key) == entry.value
    })
    and every key: u64 {
      if key < @high and value_in(words, @start, key) is some(value) {
        entries.has(Entry { key, value })
      }
    }
}

pub spec fn is_ascending(entries: [Entry]) -> Bool {
  every later in 0..entries.size {
    every earlier in 0..later { entries[earlier].key < entries[later].key }
  }
}

// Only the slots of the leaf at `start` differ.
pub spec fn is_same_outside(before: [u64], after: [u64], start: Int) -> Bool {
  opaque
  after.size == before.size and every address in 0..before.size {
    start < address < start + words_per_leaf or after[address] == before[address]
  }
}

// The leaf is sound in `after`, and reads as it did in `before`, except that `key` may now have
// `value`. A value of none means that the key is gone.
pub spec fn Leaf.differs_at_most(self, before: [u64], after: [u64], key: u64, value: u64?) -> Bool {
  opaque
  is_same_outside(before, after, @start) and @is_sound(after) and every other: u64 {
    if other < @high {
      value_in(after, @start, other) == value_in(before, @start, other)
        or (other == key and value_in(after, @start, other) == value)
    }
  }
}

// That's true of the words now, and of all that a cut could leave since `earlier`.
pub spec fn Leaf.only_set(self, earlier: Writer, now: Writer, key: u64, value: u64?) -> Bool {
  opaque
  now.follows(earlier)
    and @differs_at_most(earlier.device.words, now.device.words, key, value)
    and every image: List<u64> {
      if now.device.could_leave(image) and not earlier.device.could_leave(image) {
        @differs_at_most(earlier.device.words, image, key, value)
      }
    }
}

// No reader can tell that anything was stored, with or without a cut.
pub spec fn Leaf.only_shifted(self, earlier: Writer, now: Writer) -> Bool {
  @only_set(earlier, now, vacant, none)
}

// The leaf is sound in `after`, and reads as it did in `before`, except that the value of `key` has
// moved to `new_key`.
pub spec fn Leaf.is_raised(self, before: [u64], after: [u64], key: u64, new_key: u64) -> Bool {
  opaque
  is_same_outside(before, after, @start)
    and @is_sound(after)
    and value_in(after, @start, key) is none
    and value_in(after, @start, new_key) == value_in(before, @start, key)
    and every other: u64 {
      if other < @high and other != key and other != new_key {
        value_in(after, @start, other) == value_in(before, @start, other)
      }
    }
}

// Whatever a cut could leave since `earlier` either is like that, or reads as it did.
pub spec fn Leaf.only_raised(self, earlier: Writer, now: Writer, key: u64, new_key: u64) -> Bool {
  opaque
  every image: List<u64> {
    if now.device.could_leave(image) and not earlier.device.could_leave(image) {
      @differs_at_most(earlier.device.words, image, vacant, none)
        or @is_raised(earlier.device.words, image, key, new_key)
    }
  }
}

pub spec fn Leaf.has_no_duplicate(self, words: [u64]) -> Bool {
  @is_sound(words) and (@gap(words) == slots or key_at(words, @start, @gap(words)) >= @high)
}

// Only slots from `first` on differ, and each has its old key, its entry's key or none.
pub spec fn is_staging(
  before: [u64],
  after: [u64],
  start: Int,
  first: Int,
  entries: [Entry],
) -> Bool {
  is_same_outside(before, after, start) and every slot in 0..slots {
    if slot < first {
      key_at(after, start, slot) == key_at(before, start, slot)
        and value_at(after, start, slot) == value_at(before, start, slot)
    } else {
      key_at(after, start, slot) == key_at(before, start, slot)
        or key_at(after, start, slot) == vacant
        or (slot - first < entries.size and key_at(after, start, slot) == entries[slot - first].key)
    }
  }
}

// The slot is as `stage` leaves it.
pub spec fn Leaf.is_staged(self, words: [u64], slot: Int, first: Int, entries: [Entry]) -> Bool {
  if entries.get(slot - first) is some(entry) {
    key_at(words, @start, slot) == entry.key and value_at(words, @start, slot) == entry.value
  } else {
    key_at(words, @start, slot) >= @high
  }
}

// The words after a store to a leaf's header.
pub spec fn with_low(words: [u64], start: Int, low: u64) -> [u64] {
  opaque

  require 0 <= start < words.size
  claim result.size == words.size

  words.with_item_at(start, low)
}
