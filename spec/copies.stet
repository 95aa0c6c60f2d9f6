// What makes a device safe to copy to one of another size. None of this is ever run.

part of logless

// `copied` has the original's words as far as they fit, and any others are zero.
pub spec fn is_copy(original: [u64], copied: [u64]) -> Bool {
  opaque
  every address in 0..copied.size { copied[address] == (original.get(address) else 0) }
}

// The recorded size takes in every leaf that a split has put to use. That's so of any tree that
// began on a new device, but an earlier version's devices have no recorded size.
pub spec fn is_protected(words: [u64]) -> Bool {
  opaque
  every start in 0..words.size {
    if is_in_use(words, start) and start != first_leaf {
      start < first_leaf + first_line.recorded_size(words) * words_per_leaf
    }
  }
}

// Any lines after the last whole leaf have nothing that a longer copy would take for a `low`.
pub spec fn has_no_stray_header(words: [u64]) -> Bool {
  low_at(words, words.size - (words.size - first_leaf) % words_per_leaf) == 0
}

// `after` has no new stray header. It's protected, unless `before` wasn't and no free leaf has been
// put to use since.
pub spec fn stays_safe_to_copy(before: [u64], after: [u64]) -> Bool {
  opaque
  has_no_new_leaf = every start in 0..after.size {
    if is_in_use(after, start) { is_in_use(before, start) }
  }

  has_no_stray_header(after) == has_no_stray_header(before)
    and (is_protected(after) or (not is_protected(before) and has_no_new_leaf))
}
