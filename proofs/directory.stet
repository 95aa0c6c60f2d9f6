// Why the directory finds the leaves that the headers describe.

part of directory

// A leaf of a tree is the home of just the keys from its `low` to its `high`.
pub proof fn leaf_has_its_range(words: [u64], leaf: Leaf) {
  require is_tree(words) and is_leaf(words, leaf)
  claim leaf.is_sound(words) and is_in_use(words, leaf.start)
  claim every key: u64 {
    if key < vacant {
      (home_of(words, key) == leaf.start) == (low_at(words, leaf.start) <= key < leaf.high)
    }
  }

  claim every key: u64 {
    if low_at(words, leaf.start) <= key < leaf.high {
      high_of(words, key) == leaf.high and lookup(words, key) == value_in(words, leaf.start, key)
    }
  }
}

pub proof fn key_has_a_leaf(words: [u64], key: u64) {
  require is_tree(words) and key < vacant and words.size <= Size.max_items()
  claim is_leaf_for(words, Leaf { start: home_of(words, key), high: high_of(words, key) }, key)
}

// Two leaves of a tree have no key in common.
pub proof fn leaves_are_apart(words: [u64], a: Leaf, b: Leaf) {
  require is_tree(words) and is_leaf(words, a) and is_leaf(words, b)
  claim a == b or a.high <= low_at(words, b.start) or b.high <= low_at(words, a.start)
}

pub proof fn zeros_are_an_empty_tree(words: [u64]) {
  require words.size >= first_leaf + words_per_leaf and every word in words { word == 0 }
  claim is_tree(words) and every key: u64 { lookup(words, key) is none }
}

proof fn entries_are_leaves(directory: Directory) {
  spec entries = directory.starts.entries()
  claim every entry in entries { directory.has(Leaf { start: entry.value, high: entry.key }) }
}

// The leaf for a key is the directory's first one whose `high` is above it.
proof fn first_above_is_home(directory: Directory, words: [u64], key: u64) {
  require directory.describes(words) and key < vacant and words.size <= Size.max_items()

  spec entries = directory.starts.entries()
  spec home = Leaf { start: home_of(words, key), high: high_of(words, key) }
  claim is_leaf_for(words, home, key)
  claim any entry in entries { entry.key == home.high and entry.value == home.start }
  claim every entry in entries {
    if key < entry.key <= home.high { entry.key == home.high and entry.value == home.start }
  } by {
    entries_are_leaves(directory)
  }
}

// These are the directory's entries whose `high` is above a key, in order.
spec fn Directory.has_above(self, key: u64, entries: [sorted.Entry<u64, Size>]) -> Bool {
  (every later in 0..entries.size {
    every earlier in 0..later { entries[earlier].key < entries[later].key }
  })
    and (every entry in entries { entry.key > key and @starts.entries().has(entry) })
    and every entry in @starts.entries() { entry.key <= key or entries.has(entry) }
}

spec fn is_boundary(words: [u64], key: u64) -> Bool {
  key == vacant or low_at(words, home_of(words, key)) == key
}

proof fn scan_goes_on(
  words: [u64],
  leaf: Leaf,
  first: u64,
  last: u64,
  limit: Size?,
  before: [Entry],
  found: [Entry],
  reached: u64,
) {
  require is_tree(words) and is_leaf_for(words, leaf, reached)
  require reached == first or reached == low_at(words, leaf.start)
  require is_scan(words, first, last, limit, before, reached)
  require before.is_empty() or before.size != limit
  require leaf.has_scanned(words, first, last, limit, before, found, leaf.high)
  claim is_scan(words, first, last, limit, found, leaf.high)
  claim is_boundary(words, leaf.high)
}

// `used` has the `low` and the start of each leaf that's in use, once.
spec fn lists_used(words: [u64], used: [(u64, Size)], from: Int) -> Bool {
  (every each in used {
    each.1 >= from and is_in_use(words, each.1) and each.0 == low_at(words, each.1)
  })
    and (every start: Size {
      if start >= from and is_in_use(words, start) { used.has((low_at(words, start), start)) }
    })
    and every later in 0..used.size {
      every earlier in 0..later { used[earlier].1 != used[later].1 }
    }
}

spec fn lists_free(words: [u64], free: [Size], from: Int) -> Bool {
  (every start: Size {
    free.has(start) == (start >= from and is_start(words, start) and not is_in_use(words, start))
  })
    and every later in 0..free.size {
      every earlier in 0..later { free[earlier] != free[later] }
    }
}

spec fn is_sorted_by_low(used: [(u64, Size)]) -> Bool {
  every later in 0..used.size {
    every earlier in 0..later { used[earlier].0 <= used[later].0 }
  }
}

spec fn listed_leaf(used: [(u64, Size)], i: Int) -> Leaf {
  require 0 <= i < used.size

  Leaf { start: used[i].1, high: if i + 1 < used.size { used[i + 1].0 } else { vacant } }
}

proof fn listed_leaf_is_a_leaf(words: [u64], used: [(u64, Size)], i: Int) {
  require lists_used(words, used, 0) and is_sorted_by_low(used) and 0 <= i < used.size

  spec leaf = listed_leaf(used, i)
  claim if used[i].0 < leaf.high or is_tree(words) { is_leaf(words, leaf) }
}

proof fn sound_leaves_are_a_tree(words: [u64], used: [(u64, Size)]) {
  require lists_used(words, used, 0) and is_sorted_by_low(used)
  require first_line.is_sound(words)
  require is_start(words, first_leaf) and low_at(words, first_leaf) == 0
  require words.size <= Size.max_items()
  require every i in 0..used.size { is_checked(words, used, i) }
  claim is_tree(words)
  claim every leaf: Leaf {
    is_leaf(words, leaf) == any i in 0..used.size { leaf == listed_leaf(used, i) }
  }

  prove every i in 0..used.size { is_leaf(words, listed_leaf(used, i)) }

  prove every later in 0..used.size {
    every earlier in 0..later { used[earlier].0 < used[later].0 }
  }
}

spec fn is_checked(words: [u64], used: [(u64, Size)], i: Int) -> Bool {
  require 0 <= i < used.size

  listed_leaf(used, i).is_sound(words)
}
