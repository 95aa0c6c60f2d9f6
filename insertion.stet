// Gives one key its value. The caller finishes the writer, so a batch's keys can share flushes.

part of logless

// Returns the key's previous value, and whether a leaf was split.
fn insert_key(edit writer: Writer, edit directory: Directory, entry: Entry) -> (u64?, Bool) {
  proved require writer.device.has_power() and directory.describes(writer.device.words)

  if entry.key == largest.key {
    previous = largest.get(writer.device.words)
    proof largest_change_is_safe(writer, entry.value)
    largest.put(edit writer, entry.value)
    return (previous, false)
  }

  home = directory.leaf_for(entry.key)
  insert_at(edit writer, edit directory, home, entry)
}

// The same, for a key that belongs in the leaf `home`.
fn insert_at(
  edit writer: Writer,
  edit directory: Directory,
  home: Leaf,
  entry: Entry,
) -> (u64?, Bool) {
  spec words = old writer.device.words
  proved require writer.device.has_power() and directory.describes(words)
  proved require is_leaf_for(words, home, entry.key)
  claim (fails PowerCut(_)) == not writer.device.has_power()
  claim has_only_set(old writer, writer, entry.key, entry.value)
  claim if succeeds {
    directory.describes(writer.device.words)
      and lookup(writer.device.words, entry.key) == entry.value
      and result.0 == lookup(words, entry.key)
  }

  claim if succeeds { result.1 == not has_same_headers(words, writer.device.words) }
  claim if succeeds and not result.1 { writer.flushes_once(old writer) }
  claim if succeeds {
    is_insertion(words, writer.device.words, entry.key)
      and directory.free_leaves()
        == (old directory).free_leaves() - Int(needs_split(words, entry.key))
  }

  claim (fails Full(_)) == (needs_split(words, entry.key) and (old directory).free_leaves() == 0)
  claim if fails Full(_) {
    lookup(words, entry.key) is none
      and has_no_free_leaf(words)
      and (is_past_its_room(words) or not is_dense(words))
      and identical(directory, old directory)
      and (identical(writer, old writer) or not (old writer).is_idle())
  }

  proof leaf_is_seen_from_key(words, home, entry.key)
  proof change_in_leaf_is_an_insertion(words, home, entry.key, entry.value)
  proof leaf_change_is_safe(writer, writer, home, entry.key, entry.value)
  if home.find(writer.device.words, entry.key) is some(slot) {
    previous = home.value(writer.device.words, slot)
    home.replace(edit writer, slot, entry.value)
    return (previous, false)
  }

  is_full = home.first_gap(writer.device.words) is none
  if is_full {
    writer.finish()  // A split starts with all of a batch's earlier stores saved.
    split(edit writer, edit directory, home, entry)
  } else {
    home.insert(edit writer, entry)
  }

  (none, is_full)
}
