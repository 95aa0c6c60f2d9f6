// What a device's words mean as a whole, with no directory to help. None of this is ever run.

part of directory

pub spec fn is_start(words: [u64], start: Int) -> Bool {
  0 <= start <= words.size - words_per_leaf and start % words_per_leaf == first_leaf
}

pub spec fn is_in_use(words: [u64], start: Int) -> Bool {
  is_start(words, start) and (start == first_leaf or low_at(words, start) != 0)
}

// The start of the leaf for a key, which has the greatest `low` that isn't above the key.
pub spec fn home_of(words: [u64], key: u64) -> Int { home_before(words, key, words.size) }

spec fn home_before(words: [u64], key: u64, end: Int) -> Int {
  opaque

  require end >= 0
  decreases end
  claim result == first_leaf or (is_start(words, result) and 0 < low_at(words, result) <= key)
  claim every start in 0..end {
    if is_start(words, start) and low_at(words, start) <= key {
      low_at(words, start) <= low_at(words, result)
    }
  }

  if end == 0 { return first_leaf }
  best = home_before(words, key, end - 1)
  is_better = is_start(words, end - 1) and low_at(words, best) < low_at(words, end - 1) <= key
  if is_better { end - 1 } else { best }
}

// The least `low` that's above a key, or else `vacant`.
pub spec fn high_of(words: [u64], key: u64) -> u64 {
  start = next_before(words, key, words.size)
  if start >= 0 { low_at(words, start) } else { vacant }
}

spec fn next_before(words: [u64], key: u64, end: Int) -> Int {
  opaque

  require end >= 0
  decreases end
  claim result == -1 or (is_start(words, result) and low_at(words, result) > key)
  claim every start in 0..end {
    if is_start(words, start) and low_at(words, start) > key {
      result >= 0 and low_at(words, result) <= low_at(words, start)
    }
  }

  if end == 0 { return -1 }
  best = next_before(words, key, end - 1)
  low = low_at(words, end - 1)
  if is_start(words, end - 1) and low > key and (best < 0 or low < low_at(words, best)) {
    end - 1
  } else {
    best
  }
}

pub spec fn is_leaf(words: [u64], leaf: Leaf) -> Bool {
  opaque
  is_in_use(words, leaf.start) and leaf.high == high_of(words, low_at(words, leaf.start))
}

pub spec fn is_leaf_for(words: [u64], leaf: Leaf, key: u64) -> Bool {
  is_leaf(words, leaf) and low_at(words, leaf.start) <= key < leaf.high
}

// Every key belongs to just one leaf, and the first line and each leaf keep their rules.
pub spec fn is_tree(words: [u64]) -> Bool {
  opaque
  first_line.is_sound(words) and has_one_leaf_per_key(words) and every leaf: Leaf {
    if is_leaf(words, leaf) { leaf.is_sound(words) }
  }
}

pub spec fn has_one_leaf_per_key(words: [u64]) -> Bool {
  is_start(words, first_leaf) and low_at(words, first_leaf) == 0 and every a in 0..words.size {
    every b in 0..words.size {
      if is_in_use(words, a) and is_in_use(words, b) and a != b {
        low_at(words, a) != low_at(words, b)
      }
    }
  }
}

// The value that the words give a key.
pub spec fn lookup(words: [u64], key: u64) -> u64? {
  opaque
  if key == largest.key {
    largest.value_in(words)
  } else {
    value_in(words, home_of(words, key), key)
  }
}

// `found` has the entries from `first` to `last` whose keys are less than `end`, each once and in
// order. It leaves one out only if it has reached its limit with lesser keys.
pub spec fn is_scan(
  words: [u64],
  first: u64,
  last: u64,
  limit: Size?,
  found: [Entry],
  end: Int,
) -> Bool {
  is_ascending(found)
    and found.size <= (limit else found.size)
    and (every entry in found {
      first <= entry.key <= last and entry.key < end and lookup(words, entry.key) == entry.value
    })
    and every key: u64 {
      if first <= key <= last and key < end and lookup(words, key) is some(value) {
        found.has(Entry { key, value })
          or (found.size == limit and every entry in found { entry.key < key })
      }
    }
}

pub spec fn Directory.has(self, leaf: Leaf) -> Bool {
  opaque
  @starts.value_of(leaf.high) == leaf.start
}

pub spec fn Directory.is_free(self, start: Size) -> Bool { @free.has(start) }

// The words are a tree, and the directory has just its leaves and its free ones.
pub spec fn Directory.describes(self, words: [u64]) -> Bool {
  opaque
  is_tree(words)
    and (every leaf: Leaf { @has(leaf) == is_leaf(words, leaf) })
    and every start: Size {
      @is_free(start) == (is_start(words, start) and not is_in_use(words, start))
    }
}
