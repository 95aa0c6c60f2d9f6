// Why a raise changes nothing until its last store, which moves just its own entry.

part of logless

proof fn saved_words_keep_entries(before: [u64], memory: Device) {
  require has_same_entries(before, memory.words) and not memory.has_unsaved_stores()
  claim keeps_entries(before, memory)

  memory.keeps_everything()
}

// Whatever only removes keys from a range that has none changes nothing.
proof fn empty_range_loses_nothing(before: [u64], words: [u64], first: u64, last: u64) {
  require has_same_entries(before, words) and has_no_keys(words, first, last)
  claim every memory: Device {
    if only_removes(words, memory, first, last) {
      keeps_entries(before, memory) and has_same_entries(before, memory.words)
    }
  }
}

proof fn first_key_is_the_least(words: [u64], leaf: Leaf) {
  require is_tree(words) and is_leaf(words, leaf)

  spec first = key_at(words, leaf.start, 0)
  claim leaf.is_sound(words)
  claim has_no_keys(words, low_at(words, leaf.start), min(first, leaf.high) - 1)
  claim if first < leaf.high {
    lookup(words, first) is not none
  } else {
    keys_in(words, leaf) == leaf.entry_count(words) == 0
  }
}

proof fn raised_key_is_counted(before: [u64], after: [u64], key: u64, new_key: u64, end: Int) {
  require is_raised(before, after, key, new_key) and key < new_key and end >= 0
  require lookup(before, key) is not none and lookup(before, new_key) is none
  decreases end
  claim keys_below(after, end) == keys_below(before, end) - Int(key < end <= new_key)

  if end > 0 { raised_key_is_counted(before, after, key, new_key, end - 1) }
}

proof fn leaf_is_raised_as_tree_is(
  before: [u64],
  after: [u64],
  leaf: Leaf,
  key: u64,
  new_key: u64,
) {
  require is_tree(before) and is_leaf_for(before, leaf, key) and key < new_key < leaf.high
  require lookup(before, key) is not none and lookup(before, new_key) is none
  require leaf.is_raised(before, after, key, new_key)
  claim has_same_leaves(before, after) and is_raised(before, after, key, new_key)
  claim if is_dense(before) { is_dense(after) } by {
    prove every other: Leaf {
      if is_leaf(before, other) { keys_in(after, other) == keys_in(before, other) }
    } by {
      // Both keys are in one leaf, so no leaf starts or ends between them.
      raised_key_is_counted(before, after, key, new_key, low_at(before, other.start))
      raised_key_is_counted(before, after, key, new_key, other.high)
    }
  }

  only_one_leaf_differs(before, after, leaf.start)
  other_leaves_read_the_same(before, after, leaf.start)
  leaf_has_its_range(after, leaf)
}

// This is cited before the raise, so that it also covers one that's cut.
proof fn leaf_raise_is_safe(before: [u64], writer: Writer, leaf: Leaf, key: u64, new_key: u64) {
  spec words = writer.device.words

  require keeps_entries(before, writer.device) and has_same_entries(before, words)
  require is_leaf_for(words, leaf, key) and key < new_key < leaf.high
  require lookup(before, key) is not none and lookup(before, new_key) is none

  claim every after: List<u64> {
    if leaf.is_raised(words, after, key, new_key) {
      has_same_leaves(words, after)
        and is_later_tree(before, after)
        and is_raised(before, after, key, new_key)
    }
  } by {
    leaf_is_raised_as_tree_is(words, after, leaf, key, new_key)
  }

  claim every now: Writer {
    if leaf.only_raised(writer, now, key, new_key) { only_raises(before, now.device, key, new_key) }
  } by {
    prove every image: List<u64> {
      if leaf.differs_at_most(words, image, vacant, none) { has_same_entries(before, image) }
    } by {
      leaf_differs_as_tree_does(words, image, leaf, vacant, none)
      same_keys_stay_dense(words, image)
    }
  }
}
