// Raises a key in its slot. If the new key is past its leaf's range, that range is extended first.

part of logless

// The tree has `key`, and no other up to and including `new_key`. The caller finishes the writer.
fn raise_key(edit writer: Writer, edit directory: Directory, key: u64, new_key: u64) {
  spec words = old writer.device.words
  proved require is_at_rest(writer, directory) and lookup(words, key) is not none
  proved require key < new_key < largest.key and has_no_keys(words, key + 1, new_key)
  claim fails == not writer.device.has_power()
  claim writer.follows(old writer) and only_raises(words, writer.device, key, new_key)
  claim if succeeds {
    directory.describes(writer.device.words) and is_raised(words, writer.device.words, key, new_key)
  }

  claim if succeeds and is_dense(words) { writer.total_due() <= (old writer).total_due() + 8 }

  home = leaf_for_both(edit writer, edit directory, key, new_key)
  proof leaf_has_its_range(writer.device.words, home)
  proof leaf_raise_is_safe(words, writer, home, key, new_key)
  home.raise(edit writer, key, new_key)
}

// Returns the leaf for `key`, once its range also has `new_key`. The tree has no key above the
// first of those, up to and including the second.
fn leaf_for_both(edit writer: Writer, edit directory: Directory, key: u64, new_key: u64) -> Leaf {
  spec words = old writer.device.words
  proved require is_at_rest(writer, directory)
  proved require key < new_key < vacant and has_no_keys(words, key + 1, new_key)
  claim terminates
  claim fails == not writer.device.has_power()
  claim writer.follows(old writer) and keeps_entries(words, writer.device)
  claim if succeeds {
    is_at_rest(writer, directory) and has_same_entries(words, writer.device.words)
  }

  claim if succeeds {
    is_leaf_for(writer.device.words, result, key) and new_key < result.high
  }

  claim if succeeds and is_dense(words) { writer.total_due() <= (old writer).total_due() + 5 }

  proof saved_words_keep_entries(words, writer.device)
  var home = directory.leaf_for(key)
  while home.high <= new_key {
    invariant is_at_rest(writer, directory) and writer.follows(old writer)
    invariant is_leaf_for(writer.device.words, home, key)

    // No entry has changed so far, and no cut could have changed one.
    invariant keeps_entries(words, writer.device) and has_same_entries(words, writer.device.words)
    invariant if is_dense(words) {
      writer.total_due() <= (old writer).total_due() + if new_key < home.high { 5 } else { 0 }
    }

    decreases vacant - home.high

    right = directory.next(home) else never
    proof first_key_is_the_least(writer.device.words, right)

    // Going all the way to the next key lets later raises up to there take one store. No call
    // leaves an empty leaf here, but `open` accepts one that was written by hand, and it's freed.
    high = right.first_key(writer.device.words) else right.high
    proof empty_range_loses_nothing(words, writer.device.words, home.high, high - 1)
    home = move_boundary(edit writer, edit directory, home, right, high)
  }

  home
}
