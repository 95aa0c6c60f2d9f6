// Removes the leaves that lie wholly inside a range of keys, with one store for each.

part of logless

// Frees all but a few of the leaves that can only have keys from `first` to `last`. Returns how
// many keys went with them.
fn drop_leaves(edit writer: Writer, edit directory: Directory, first: u64, last: u64) -> Int {
  if first == largest.key { return 0 }

  var left = directory.leaf_for(first), removed = 0
  while directory.next(left) is some(right) and right.high - 1 <= last {
    size = right.size(writer.device.words)
    if can_stand_in(left.size(writer.device.words), size) {
      left = drop_leaf(edit writer, edit directory, left, right)
      removed += size
    } else {
      left = right
    }
  }

  removed
}

// Whether a leaf with `left` keys has enough to be next to whatever follows one with `right`. A cut
// could stop the removal there, and `lines_for` relies on each pair of neighbors. A leaf that has
// to stay is larger than the last one that stayed, so only a few do.
fn can_stand_in(left: Int, right: Int) -> Bool { left >= min(right, fewest_in_pair - 1) }

// A merge that moves no entries. The left leaf's vacant slots may still have keys of the right
// one's range, so those are cleared first. Returns the left leaf with its new `high`.
fn drop_leaf(edit writer: Writer, edit directory: Directory, left: Leaf, right: Leaf) -> Leaf {
  merged = Leaf { start: left.start, high: right.high }
  merged.stage(edit writer, left.used_slots(writer.device.words), [])
  right.set_low(edit writer, 0)
  directory.join(left, right)
  writer.finish()
  merged
}
