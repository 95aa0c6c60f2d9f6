// Why a copy that opens has the original's entries, and a longer copy always opens.

part of logless

// The copy is long enough for every leaf that's in use.
spec fn has_every_leaf(original: [u64], copied: [u64]) -> Bool {
  every start in 0..original.size {
    if is_in_use(original, start) { is_start(copied, start) }
  }
}

proof fn copied_leaves_read_the_same(original: [u64], copied: [u64]) {
  require is_tree(original) and is_copy(original, copied) and has_every_leaf(original, copied)
  require has_no_stray_header(original)
  claim every key: u64 { lookup(copied, key) == lookup(original, key) }
  claim if first_line.is_sound(copied) { is_tree(copied) }
  claim is_protected(copied) == is_protected(original) and has_no_stray_header(copied)

  prove is_start(copied, first_leaf)
  prove every start: Int { is_in_use(copied, start) == is_in_use(original, start) }
  prove every start: Int {
    if is_in_use(original, start) {
      low_at(copied, start) == low_at(original, start) and has_same_slots(original, copied, start)
    }
  }

  prove has_one_leaf_per_key(copied)
  prove every key: u64 { home_of(copied, key) == home_of(original, key) }
  prove every key: u64 { high_of(copied, key) == high_of(original, key) }
  prove every leaf: Leaf {
    if is_leaf(copied, leaf) { leaf.is_sound(copied) }
  } by {
    prove is_leaf(original, leaf)
    same_slots_read_the_same(original, copied, leaf.start)
  }
}

internal proof fn copy_reads_the_same(original: [u64], copied: [u64]) {
  require is_tree(original) and has_no_stray_header(original) and is_copy(original, copied)
  claim if copied.size >= original.size { is_tree(copied) }
  claim if copied.size >= original.size or (is_protected(original) and is_tree(copied)) {
    is_protected(copied) == is_protected(original)
      and has_no_stray_header(copied)
      and every key: u64 { lookup(copied, key) == lookup(original, key) }
  }

  if copied.size >= original.size or (is_protected(original) and is_tree(copied)) {
    copied_leaves_read_the_same(original, copied)
  }
}
