// Removes the leaves that lie wholly inside a range of keys, with one store for each.

part of logless

// Frees all but a few of the leaves that can only have keys from `first` to `last`. Returns how
// many keys went with them.
fn drop_leaves(edit writer: Writer, edit directory: Directory, first: u64, last: u64) -> Int {
  spec words = old writer.device.words
  proved require is_at_rest(writer, directory)
  claim terminates
  claim fails == not writer.device.has_power()
  claim writer.follows(old writer) and only_removes(words, writer.device, first, last)
  claim if succeeds { is_at_rest(writer, directory) }
  claim if succeeds { result == key_count(words) - key_count(writer.device.words) }
  claim if succeeds { 0 <= result <= slots * directory.free_leaves() }

  proof nothing_is_removed(writer.device, first, last)
  if first == largest.key { return 0 }

  var left = directory.leaf_for(first), removed = 0
  while directory.next(left) is some(right) and right.high - 1 <= last {
    invariant is_at_rest(writer, directory) and writer.follows(old writer)
    invariant is_leaf(writer.device.words, left) and first < left.high
    invariant only_removes(words, writer.device, first, last)
    invariant removed == key_count(words) - key_count(writer.device.words)
    invariant 0 <= removed <= slots * directory.free_leaves()
    decreases vacant - left.high

    proof leaf_has_its_range(writer.device.words, right)
    proof words_are_a_range_outcome(words, writer.device, first, last)
    proof removals_add_up(words, writer.device.words, first, last)
    size = right.size(writer.device.words)
    if can_stand_in(left.size(writer.device.words), size) {
      left = drop_leaf(edit writer, edit directory, left, right)
      removed += size
    } else {
      left = right
    }
  }

  removed
}

// Whether a leaf with `left` keys has enough to be next to whatever follows one with `right`. A cut
// could stop the removal there, and `lines_for` relies on each pair of neighbors. A leaf that has
// to stay is larger than the last one that stayed, so only a few do.
fn can_stand_in(left: Int, right: Int) -> Bool { left >= min(right, fewest_in_pair - 1) }

// A merge that moves no entries. The left leaf's vacant slots may still have keys of the right
// one's range, so those are cleared first. Returns the left leaf with its new `high`.
fn drop_leaf(edit writer: Writer, edit directory: Directory, left: Leaf, right: Leaf) -> Leaf {
  spec words = old writer.device.words
  proved require is_at_rest(writer, directory)
    and are_neighbors(words, left, right)
    and right.high > 0
  proved require can_stand_in(left.entry_count(words), right.entry_count(words))
  claim fails == not writer.device.has_power()
  claim writer.follows(old writer)
  claim only_removes(words, writer.device, left.high, right.high - 1)
  claim if succeeds {
    is_at_rest(writer, directory)
      and is_leaf(writer.device.words, result)
      and low_at(writer.device.words, result.start) == low_at(words, left.start)
      and result.high == right.high
      and directory.free_leaves() == (old directory).free_leaves() + 1
      and key_count(writer.device.words) == key_count(words) - right.entry_count(words)
  }

  merged = Leaf { start: left.start, high: right.high }
  used = left.used_slots(writer.device.words)
  proof clearing_vacant_slots_is_safe(words, left, right, used)
  merged.stage(edit writer, used, [])

  spec staged = writer.device.words
  proof drop_is_committed(words, staged, merged, left, right, used)
  right.set_low(edit writer, 0)
  directory.join(left, right)
  writer.finish()
  merged
}
