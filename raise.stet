// Extends a leaf's range, so that its last key can be raised where it is.

part of logless

// Returns the leaf for `key`, once its range also has `new_key`. The tree has no key above the
// first of those, up to and including the second.
fn leaf_for_both(edit writer: Writer, edit directory: Directory, key: u64, new_key: u64) -> Leaf {
  var home = directory.leaf_for(key)
  while home.high <= new_key {
    right = directory.leaf_for(home.high)
    home = if right.first_key(writer.device.words) is some(first) {
      move_boundary(edit writer, edit directory, home, right, first)
    } else {
      // No call leaves an empty leaf here, but `open` accepts one that was written by hand.
      drop_leaf(edit writer, edit directory, home, right)
    }
  }

  home
}

// Gives the left leaf all of the right one's range that's below its `first` key, so that later
// raises up to there take one store. The left leaf's vacant slots may still have keys of that
// range, so those are cleared first. Returns the left leaf with its new `high`.
fn move_boundary(
  edit writer: Writer,
  edit directory: Directory,
  left: Leaf,
  right: Leaf,
  first: u64,
) -> Leaf {
  wider = Leaf { start: left.start, high: first }
  used = left.used_slots(writer.device.words)
  wider.stage(edit writer, used, [])
  right.set_low(edit writer, first)
  directory.widen(left, first)
  writer.finish()
  wider
}
