// The steps that change which leaf has which keys. Every split, merge and moved boundary uses them.
//
// Surviving a cut depends on their order:
// 1. Stage the entries in slots that no reader looks at.
// 2. Commit with one store to a leaf's header, which the writer saves after all that was staged.
// 3. Tell the directory, which a cut loses anyway.

part of logless

// Gives the left leaf the right one's range up to `high`, with just the `moved` entries in it. That
// is either all of the range, which frees the right leaf, or what's below its first key. Returns
// the left leaf with its new `high`.
fn widen_leaf(
  edit writer: Writer,
  edit directory: Directory,
  left: Leaf,
  right: Leaf,
  high: u64,
  moved: [Entry],
) -> Leaf {
  spec words = old writer.device.words
  proved require writer.device.has_power() and not writer.device.has_unsaved_stores()
  proved require directory.describes(words) and can_widen(words, left, right, high, moved)
  claim fails == not writer.device.has_power()
  claim writer.follows(old writer)
  claim every image: List<u64> {
    if writer.device.could_leave(image) {
      has_same_entries(words, image) or is_widened(words, image, left, right, high, moved)
    }
  }

  claim if succeeds {
    is_widened(words, writer.device.words, left, right, high, moved)
      and result == Leaf { start: left.start, high }
      and directory.describes(writer.device.words)
      and directory.free_leaves() == (old directory).free_leaves() + Int(high == right.high)
  }

  claim if succeeds { writer.total_due() <= (old writer).total_due() + 5 }

  // This also clears any old keys of the new range that the vacant slots still have.
  wider = Leaf { start: left.start, high }
  used = left.used_slots(writer.device.words)
  proof staging_in_vacant_slots_is_safe(words, left, used, moved)
  wider.stage(edit writer, used, moved)

  proof widening_is_committed(words, writer.device.words, wider, left, right, used, moved)
  is_freed = high == right.high
  right.set_low(edit writer, if is_freed { 0 } else { high })
  if is_freed { directory.join(left, right) } else { directory.widen(left, high) }
  wider
}

// Widens the left leaf without moving any entries, and saves that. If `high` is the right leaf's
// own, its keys are removed with it.
fn move_boundary(
  edit writer: Writer,
  edit directory: Directory,
  left: Leaf,
  right: Leaf,
  high: u64,
) -> Leaf {
  spec words = old writer.device.words
  spec is_freed = high == right.high
  proved require is_at_rest(writer, directory) and can_widen(words, left, right, high, [])
  proved require not is_freed or can_stand_in(left.entry_count(words), right.entry_count(words))
  claim fails == not writer.device.has_power()
  claim writer.follows(old writer) and only_removes(words, writer.device, left.high, high - 1)
  claim if succeeds { writer.total_due() <= (old writer).total_due() + 5 }
  claim if succeeds {
    is_at_rest(writer, directory)
      and is_leaf(writer.device.words, result)
      and low_at(writer.device.words, result.start) == low_at(words, left.start)
      and result.high == high
  }

  claim if succeeds and is_freed {
    directory.free_leaves() == (old directory).free_leaves() + 1
      and key_count(writer.device.words) == key_count(words) - right.entry_count(words)
  }

  proof boundary_takes_only_its_range(words, left, right, high)
  wider = widen_leaf(edit writer, edit directory, left, right, high, [])
  writer.finish()
  wider
}
