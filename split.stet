// Makes room in a full leaf, by giving some of its keys to a free one.

part of logless

// A split moves this many entries, which with the header fill exactly two cache lines.
const moved_by_split = 7

// Moves a full leaf's last entries to a free leaf. The new entry goes with those if it's among
// them, and otherwise into the room that they leave.
fn split(edit writer: Writer, edit directory: Directory, full: Leaf, entry: Entry) {
  spec words = old writer.device.words
  proved require writer.device.has_power() and not writer.device.has_unsaved_stores()
  proved require directory.describes(words) and is_leaf_for(words, full, entry.key)
  proved require full.gap(words) == slots and value_in(words, full.start, entry.key) is none
  claim (fails PowerCut(_)) == not writer.device.has_power()
  claim has_only_set(old writer, writer, entry.key, entry.value)
  claim if succeeds {
    directory.describes(writer.device.words)
      and lookup(writer.device.words, entry.key) == entry.value
  }

  claim if succeeds { not has_same_headers(words, writer.device.words) }
  claim if succeeds { is_insertion(words, writer.device.words, entry.key) }
  claim if succeeds { directory.free_leaves() == (old directory).free_leaves() - 1 }
  claim (fails Full(_)) == ((old directory).free_leaves() == 0)
  claim if fails Full(_) and is_dense(words) { is_past_its_room(words) }
  claim if fails Full(_) {
    identical(writer, old writer)
      and identical(directory, old directory)
      and has_no_free_leaf(words)
  }

  proof full_tree_has_many_keys(words, full)
  if directory.free_leaves() == 0 { fail Full {} }

  moved = entries_to_move(writer.device.words, full, entry)
  proof split_adds_at_most_its_key(words, full, entry, moved)
  left = split_off_leaf(edit writer, edit directory, full, moved)
  if entry.key < left.high {
    proof leaf_change_is_safe(old writer, writer, left, entry.key, entry.value)
    left.insert(edit writer, entry)
  }
}

// Returns the last few of a full leaf's entries, counting the new one.
fn entries_to_move(words: [u64], full: Leaf, entry: Entry) -> List<Entry> {
  proved require full.has_gap_at(words, slots) and value_in(words, full.start, entry.key) is none
  proved require low_at(words, full.start) <= entry.key < full.high
  claim if full.high == vacant and key_at(words, full.start, slots - 1) < entry.key {
    result.size == 1 and result[0] == entry
  } else {
    result.size == moved_by_split
  }

  claim low_at(words, full.start) < result[0].key
  claim lists_range(words, full, result[0].key, entry.key, entry.value, result)

  proof gap_is_the_first(full, words, slots)
  var entries = full.entries(words)
  place = entries.partition_point(other => other.key < entry.key)
  entries.insert(place, entry)

  // When keys arrive in order, the old leaf will get no more, so it's left full.
  is_append = place == slots and full.high == vacant
  kept = entries.size - if is_append { 1 } else { moved_by_split }
  proof last_entries_are_a_range(words, full, entry, entries, kept)
  entries.remove_range(0, kept)
  entries
}
