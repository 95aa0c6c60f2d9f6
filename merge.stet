// Frees a leaf that has few keys left, by giving them to the leaf before it.

part of logless

// Returns a leaf and its neighbor, in order, if removing one of its entries would leave them with
// too few. Only the first leaf may be left empty.
fn pair_to_merge(words: [u64], directory: Directory, home: Leaf) -> (Leaf, Leaf)? {
  proved require directory.describes(words) and is_leaf(words, home)
  claim if result is some((left, right)) {
    are_neighbors(words, left, right)
      and (home == left or home == right)
      and (is_thin_pair(words, left, right) or (home == right and right.entry_count(words) == 1))
  }

  claim if result is none and is_dense(words) { can_spare_a_key(words, home) }

  proof neighbors_are_counted(words)
  remaining = home.size(words) - 1
  if remaining >= fewest_in_pair { return none }

  if directory.previous(words, home) is some(left) {
    if remaining == 0 or left.size(words) + remaining < fewest_in_pair { return (left, home) }
  }

  right = try directory.next(home)
  if remaining + right.size(words) < fewest_in_pair { (home, right) } else { none }
}

// Gives the right leaf's entries to the left one, and removes a key. Merging comes before removing,
// so that a cut can't leave a pair with too few entries.
fn merge_without(
  edit writer: Writer,
  edit directory: Directory,
  left: Leaf,
  right: Leaf,
  key: u64,
) {
  spec words = old writer.device.words
  proved require writer.device.has_power() and not writer.device.has_unsaved_stores()
  proved require directory.describes(words) and are_neighbors(words, left, right)
  proved require low_at(words, left.start) <= key < right.high and lookup(words, key) is not none
  proved require is_thin_pair(words, left, right)
    or (key >= left.high and right.entry_count(words) == 1)
  claim fails == not writer.device.has_power()
  claim has_only_set(old writer, writer, key, none)
  claim if succeeds { not has_same_headers(words, writer.device.words) }
  claim if succeeds {
    directory.describes(writer.device.words) and lookup(writer.device.words, key) is none
  }

  moved = entries_without(writer.device.words, right, key)
  proof merge_removes_at_most_its_key(words, left, right, key, moved)
  merged = widen_leaf(edit writer, edit directory, left, right, right.high, moved)

  if key < left.high {
    proof leaf_change_is_safe(old writer, writer, merged, key, none)
    merged.remove(edit writer, key)
  }
}

fn entries_without(words: [u64], leaf: Leaf, key: u64) -> List<Entry> {
  proved require leaf.is_sound(words)
  claim lists_range(words, leaf, low_at(words, leaf.start), key, none, result)
  claim result.size <= leaf.entry_count(words)
  claim if key < leaf.high and value_in(words, leaf.start, key) is not none {
    result.size < leaf.entry_count(words)
  }

  leaf.entries(words).filter(entry => entry.key != key)
}
