// Extends a leaf's range, so that its last key can be raised where it is.

part of logless

// Returns the leaf for `key`, once its range also has `new_key`. The tree has no key above the
// first of those, up to and including the second.
fn leaf_for_both(edit writer: Writer, edit directory: Directory, key: u64, new_key: u64) -> Leaf {
  spec words = old writer.device.words
  proved require is_at_rest(writer, directory)
  proved require key < new_key < vacant and has_no_keys(words, key + 1, new_key)
  claim terminates
  claim fails == not writer.device.has_power()
  claim writer.follows(old writer) and keeps_entries(words, writer.device)
  claim if succeeds {
    is_at_rest(writer, directory) and has_same_entries(words, writer.device.words)
  }

  claim if succeeds {
    is_leaf_for(writer.device.words, result, key) and new_key < result.high
  }

  claim if succeeds and is_dense(words) { writer.total_due() <= (old writer).total_due() + 5 }

  proof nothing_is_changed(words, writer.device)
  var home = directory.leaf_for(key)
  while home.high <= new_key {
    invariant is_at_rest(writer, directory) and writer.follows(old writer)
    invariant is_leaf_for(writer.device.words, home, key)
    invariant keeps_entries(words, writer.device) and has_same_entries(words, writer.device.words)
    invariant if is_dense(words) {
      writer.total_due() <= (old writer).total_due() + if new_key < home.high { 5 } else { 0 }
    }

    decreases vacant - home.high

    right = directory.next(home) else never
    proof first_key_is_the_least(writer.device.words, right)

    // Going all the way to the next key lets later raises up to there take one store. No call
    // leaves an empty leaf here, but `open` accepts one that was written by hand, and it's freed.
    high = right.first_key(writer.device.words) else right.high
    proof empty_range_loses_nothing(words, writer.device.words, home.high, high - 1)
    home = move_boundary(edit writer, edit directory, home, right, high)
  }

  home
}
