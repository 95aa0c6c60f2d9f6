// Removes a range of keys. A leaf that lies wholly inside it goes with one store, and the other
// keys go one at a time.

part of logless

// Returns how many keys there were from `first` to `last`.
fn Tree.remove_keys(edit self, first: u64, last: u64) -> Int {
  spec words = (old self).device().words
  proved require @device().has_power()
  claim fails == not @device().has_power()
  claim @writer.follows(old @writer) and only_removes(words, @device(), first, last)
  claim if succeeds { has_no_keys(@device().words, first, last) }
  claim if succeeds { result == key_count(words) - key_count(@device().words) }

  dropped = drop_leaves(edit @writer, edit @directory, first, last)

  // Only a few leaves' keys are left. Taking the last one first shifts the fewest entries.
  rest = @scan(first, last)
  spec swept = @words()
  for at, entry in reverse rest {
    // No cut so far could have touched another key, and the range has just the keys before `at`.
    invariant only_removes(words, @device(), first, last)
    invariant key_count(@device().words) == key_count(swept) - (rest.size - at)
    invariant every left in 0..at { lookup(@device().words, rest[left].key) is not none }
    invariant every key: u64 {
      if first <= key <= last and lookup(@device().words, key) is not none {
        any left in 0..at { rest[left].key == key }
      }
    }

    spec now = @words()
    proof removals_add_up(words, now, first, last)
    _ = @remove(entry.key)
    proof one_key_is_counted(now, @words(), entry.key, none)
  }

  dropped + rest.size
}

// Frees all but a few of the leaves that can only have keys from `first` to `last`. Returns how
// many keys went with them.
fn drop_leaves(edit writer: Writer, edit directory: Directory, first: u64, last: u64) -> Int {
  spec words = old writer.device.words
  proved require is_at_rest(writer, directory)
  claim terminates
  claim fails == not writer.device.has_power()
  claim writer.follows(old writer) and only_removes(words, writer.device, first, last)
  claim if succeeds { is_at_rest(writer, directory) }
  claim if succeeds { result == key_count(words) - key_count(writer.device.words) }
  claim if succeeds { 0 <= result <= slots * directory.free_leaves() }

  proof nothing_is_removed(writer.device, first, last)
  if first == largest.key { return 0 }

  var left = directory.leaf_for(first), removed = 0
  while directory.next(left) is some(right) and right.high - 1 <= last {
    invariant is_at_rest(writer, directory) and writer.follows(old writer)
    invariant is_leaf(writer.device.words, left) and first < left.high
    invariant only_removes(words, writer.device, first, last)
    invariant removed == key_count(words) - key_count(writer.device.words)
    invariant 0 <= removed <= slots * directory.free_leaves()
    decreases vacant - left.high

    proof leaf_has_its_range(writer.device.words, right)
    proof words_are_a_range_outcome(words, writer.device, first, last)
    proof removals_add_up(words, writer.device.words, first, last)
    size = right.size(writer.device.words)
    if can_stand_in(left.size(writer.device.words), size) {
      left = move_boundary(edit writer, edit directory, left, right, right.high)
      removed += size
    } else {
      left = right
    }
  }

  removed
}

// Whether a leaf with `left` keys has enough to be next to whatever follows one with `right`. A cut
// could stop the removal there, and `lines_for` relies on each pair of neighbors. A leaf that has
// to stay is larger than the last one that stayed, so only a few do.
fn can_stand_in(left: Int, right: Int) -> Bool { left >= min(right, fewest_in_pair - 1) }
