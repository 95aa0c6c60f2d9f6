// The steps that change which leaf has which keys. Every split, merge and moved boundary uses them.
//
// Surviving a cut depends on their order:
// 1. Stage the entries in slots that no reader looks at.
// 2. Commit with one store to a leaf's header, which the writer saves after all that was staged.
// 3. Tell the directory, which a cut loses anyway.

part of logless

// Gives a free leaf the end of a full one's range, from the first of the `moved` entries on, with
// just those in it. That lowers the full leaf's `high`, which vacates its slots for that range
// without a store. Returns that leaf with its new `high`.
fn split_off_leaf(
  edit writer: Writer,
  edit directory: Directory,
  full: Leaf,
  moved: [Entry],
) -> Leaf {
  spec words = old writer.device.words
  proved require writer.device.has_power() and not writer.device.has_unsaved_stores()
  proved require directory.describes(words) and directory.free_leaves() > 0
  proved require can_split_off(words, full, moved)
  claim fails == not writer.device.has_power()
  claim writer.follows(old writer)
  claim every image: List<u64> {
    if writer.device.could_leave(image) {
      has_same_entries(words, image) or is_split_off(words, image, full, moved)
    }
  }

  claim if succeeds {
    is_split_off(words, writer.device.words, full, moved)
      and result == Leaf { start: full.start, high: moved[0].key }
      and directory.describes(writer.device.words)
      and directory.free_leaves() == (old directory).free_leaves() - 1
  }

  left = Leaf { start: full.start, high: moved[0].key }
  right = Leaf { start: directory.allocate() else never, high: full.high }

  // The size goes first, so that the header can still share a flush with the first entries.
  proof writer.device.keeps_everything()
  proof recorded_size_is_unseen(words)
  first_line.record_size(edit writer)
  proof staging_in_free_leaf_is_safe(words, writer.device.words, right.start, moved)
  right.stage(edit writer, 0, moved)

  proof splitting_off_is_committed(words, writer.device.words, full, left, right, moved)
  right.set_low(edit writer, left.high)
  directory.put(left)
  directory.put(right)
  left
}

// Gives the left leaf the right one's range up to `high`, with just the `moved` entries in it. That
// is either all of the range, which frees the right leaf, or what's below its first key. Returns
// the left leaf with its new `high`.
fn widen_leaf(
  edit writer: Writer,
  edit directory: Directory,
  left: Leaf,
  right: Leaf,
  high: u64,
  moved: [Entry],
) -> Leaf {
  spec words = old writer.device.words
  proved require writer.device.has_power() and not writer.device.has_unsaved_stores()
  proved require directory.describes(words) and can_widen(words, left, right, high, moved)
  claim fails == not writer.device.has_power()
  claim writer.follows(old writer)
  claim every image: List<u64> {
    if writer.device.could_leave(image) {
      has_same_entries(words, image) or is_widened(words, image, left, right, high, moved)
    }
  }

  claim if succeeds {
    is_widened(words, writer.device.words, left, right, high, moved)
      and result == Leaf { start: left.start, high }
      and directory.describes(writer.device.words)
      and directory.free_leaves() == (old directory).free_leaves() + Int(high == right.high)
  }

  claim if succeeds { writer.total_due() <= (old writer).total_due() + 5 }

  // This also clears any old keys of the new range that the vacant slots still have.
  wider = Leaf { start: left.start, high }
  used = left.used_slots(writer.device.words)
  proof staging_in_vacant_slots_is_safe(words, left, used, moved)
  wider.stage(edit writer, used, moved)

  proof widening_is_committed(words, writer.device.words, wider, left, right, used, moved)
  is_freed = high == right.high
  right.set_low(edit writer, if is_freed { 0 } else { high })
  if is_freed { directory.join(left, right) } else { directory.widen(left, high) }
  wider
}

// Widens the left leaf without moving any entries, and saves that. If `high` is the right leaf's
// own, its keys are removed with it.
fn move_boundary(
  edit writer: Writer,
  edit directory: Directory,
  left: Leaf,
  right: Leaf,
  high: u64,
) -> Leaf {
  spec words = old writer.device.words
  spec is_freed = high == right.high
  proved require is_at_rest(writer, directory) and can_widen(words, left, right, high, [])
  proved require not is_freed or can_stand_in(left.entry_count(words), right.entry_count(words))
  claim fails == not writer.device.has_power()
  claim writer.follows(old writer) and only_removes(words, writer.device, left.high, high - 1)
  claim if succeeds { writer.total_due() <= (old writer).total_due() + 5 }
  claim if succeeds {
    is_at_rest(writer, directory)
      and is_leaf(writer.device.words, result)
      and low_at(writer.device.words, result.start) == low_at(words, left.start)
      and result.high == high
  }

  claim if succeeds and is_freed {
    directory.free_leaves() == (old directory).free_leaves() + 1
      and key_count(writer.device.words) == key_count(words) - right.entry_count(words)
  }

  proof boundary_takes_only_its_range(words, left, right, high)
  wider = widen_leaf(edit writer, edit directory, left, right, high, [])
  writer.finish()
  wider
}
