// Why a change to one leaf, or to the largest key, is a change to just one key of the tree.

part of logless

spec fn has_same_slots(before: [u64], after: [u64], start: Int) -> Bool {
  opaque
  every slot in 0..slots {
    key_at(after, start, slot) == key_at(before, start, slot)
      and value_at(after, start, slot) == value_at(before, start, slot)
  }
}

// A directory that describes one describes the other, and `after` is as safe to copy.
spec fn has_same_leaves(before: [u64], after: [u64]) -> Bool {
  has_same_headers(before, after)
    and is_tree(after)
    and stays_safe_to_copy(before, after)
    and every leaf: Leaf { is_leaf(after, leaf) == is_leaf(before, leaf) }
}

proof fn same_slots_read_the_same(before: [u64], after: [u64], start: Int) {
  require has_same_slots(before, after, start)
  claim every key: u64 { value_in(after, start, key) == value_in(before, start, key) }
  claim every leaf: Leaf {
    if leaf.start == start
        and leaf.fits(after)
        and low_at(after, start) == low_at(before, start)
        and leaf.is_sound(before) {
      leaf.is_sound(after) and leaf.gap(after) == leaf.gap(before)
    }
  }
}

proof fn same_headers_find_the_same(before: [u64], after: [u64]) {
  require has_same_headers(before, after) and has_one_leaf_per_key(before)
  claim has_one_leaf_per_key(after)
  claim every key: u64 { home_of(after, key) == home_of(before, key) }
  claim every leaf: Leaf { is_leaf(after, leaf) == is_leaf(before, leaf) }
}

// No header differs, and no slot does but those of the leaf at `start`, which is sound or unused.
proof fn other_leaves_read_the_same(before: [u64], after: [u64], start: Int) {
  require is_tree(before) and has_same_headers(before, after) and first_line.is_sound(after)
  require first_line.recorded_size(after) >= first_line.recorded_size(before)
  require has_no_stray_header(after) == has_no_stray_header(before)
  require every other in 0..before.size {
    if is_start(before, other) and other != start { has_same_slots(before, after, other) }
  }

  require every leaf: Leaf {
    if leaf.start == start and is_leaf(before, leaf) { leaf.is_sound(after) }
  }

  claim has_same_leaves(before, after)
  claim every key: u64 {
    if key != largest.key and home_of(before, key) != start {
      lookup(after, key) == lookup(before, key)
    }
  } by {
    same_headers_find_the_same(before, after)
  }

  prove every leaf: Leaf {
    if is_leaf(before, leaf) and leaf.start != start { leaf.is_sound(after) }
  }
}

proof fn only_one_leaf_differs(before: [u64], after: [u64], start: Int) {
  require is_start(before, start) and is_same_outside(before, after, start)
  claim has_same_headers(before, after)
    and lookup(after, largest.key) == lookup(before, largest.key)
  claim every other in 0..before.size {
    if is_start(before, other) and other != start { has_same_slots(before, after, other) }
  }
}

proof fn leaf_differs_as_tree_does(before: [u64], after: [u64], leaf: Leaf, key: u64, value: u64?) {
  require is_tree(before)
    and is_leaf(before, leaf)
    and leaf.differs_at_most(before, after, key, value)
  claim has_same_leaves(before, after) and differs_at_most(before, after, key, value)

  other_leaves_read_the_same(before, after, leaf.start)
}

// A call starts with everything saved, so all that a cut could leave comes from its own stores.
proof fn call_is_all_or_nothing(writer: Writer, key: u64, value: u64?) {
  require is_tree(writer.device.words) and not writer.device.has_unsaved_stores()
  claim every now: Writer {
    if has_only_set(writer, now, key, value) {
      now.follows(writer) and is_all_or_nothing(writer.device.words, now.device, key, value)
    }
  }

  writer.device.keeps_everything()
}

internal proof fn words_are_a_key_outcome(before: [u64], memory: Device, key: u64, value: u64?) {
  require is_all_or_nothing(before, memory, key, value)
  claim is_key_outcome(before, memory.words, key, value)
}

// This is cited before the change, so that it also covers a change that's cut. `earlier` is the
// writer before any split or merge that led up to it.
proof fn leaf_change_is_safe(earlier: Writer, writer: Writer, leaf: Leaf, key: u64, value: u64?) {
  spec before = earlier.device.words
  spec words = writer.device.words

  require has_only_set(earlier, writer, key, value) and is_leaf_for(words, leaf, key)
  require value is not none or not is_dense(before) or can_spare_a_key(words, leaf)

  claim every now: Writer {
    if leaf.only_set(writer, now, key, value) {
      has_only_set(earlier, now, key, value)
        and has_same_leaves(words, now.device.words)
        and lookup(now.device.words, key) == value_in(now.device.words, leaf.start, key)
    }
  } by {
    leaf_differs_as_tree_does(words, now.device.words, leaf, key, value)
    prove every image: List<u64> {
      if leaf.differs_at_most(words, image, key, value) {
        is_key_outcome(before, image, key, value)
      }
    } by {
      leaf_differs_as_tree_does(words, image, leaf, key, value)
      if is_dense(before) { change_stays_dense(words, image, leaf, key, value) }
    }
  }
}

proof fn largest_differs_as_tree_does(before: [u64], after: [u64], value: u64?) {
  require is_tree(before) and largest.differs_at_most(before, after, value)
  claim has_same_leaves(before, after) and differs_at_most(before, after, largest.key, value)

  other_leaves_read_the_same(before, after, 0)
}

proof fn largest_change_is_safe(writer: Writer, value: u64?) {
  spec words = writer.device.words

  require is_tree(words)

  claim every now: Writer {
    if largest.only_set(writer, now, value) {
      has_only_set(writer, now, largest.key, value) and has_same_leaves(words, now.device.words)
    }
  } by {
    prove every image: List<u64> {
      if largest.differs_at_most(words, image, value) {
        is_key_outcome(words, image, largest.key, value)
      }
    } by {
      largest_differs_as_tree_does(words, image, value)
      same_keys_stay_dense(words, image)
    }
  }
}

// A split and a merge each stage some entries, and then commit with one store to a header.

// These are the entries from key `from` up to the leaf's `high`, once `key` has been given `value`.
spec fn lists_range(
  words: [u64],
  leaf: Leaf,
  from: u64,
  key: u64,
  value: u64?,
  entries: [Entry],
) -> Bool {
  is_ascending(entries)
    and (every entry in entries {
      from <= entry.key < leaf.high
        and entry.value
          == if entry.key == key { value } else { value_in(words, leaf.start, entry.key) }
    })
    and every other: u64 {
      if from <= other < leaf.high
          and (if other == key { value } else { value_in(words, leaf.start, other) })
            is some(found) {
        entries.has(Entry { key: other, value: found })
      }
    }
}

proof fn range_is_listed(
  words: [u64],
  leaf: Leaf,
  from: u64,
  key: u64,
  value: u64?,
  entries: [Entry],
) {
  require lists_range(words, leaf, from, key, value, entries)
  claim every other: u64 {
    if from <= other < leaf.high {
      listed_value(entries, other)
        == if other == key { value } else { value_in(words, leaf.start, other) }
    }
  }
}

proof fn only_the_header_differs(words: [u64], start: Int, low: u64) {
  require is_start(words, start)

  spec after = with_low(words, start, low)
  claim low_at(after, start) == low and lookup(after, largest.key) == lookup(words, largest.key)
  claim every other in 0..words.size {
    if is_start(words, other) and other != start { low_at(after, other) == low_at(words, other) }
  }

  claim every other in 0..words.size {
    if is_start(words, other) { has_same_slots(words, after, other) }
  }
}

// Both are trees, with the same leaves and the same entries.
spec fn reads_the_same(before: [u64], after: [u64]) -> Bool {
  has_same_leaves(before, after) and every key: u64 { lookup(after, key) == lookup(before, key) }
}
