// Removes one key, from the first line or from its leaf, which may be merged with a neighbor.

part of logless

// Returns the key's previous value, and whether two leaves were merged. The caller finishes the
// writer.
fn remove_key(edit writer: Writer, edit directory: Directory, key: u64) -> (u64?, Bool) {
  spec words = old writer.device.words
  proved require is_at_rest(writer, directory)
  claim fails == not writer.device.has_power()
  claim has_only_set(old writer, writer, key, none)
  claim if succeeds {
    directory.describes(writer.device.words)
      and lookup(writer.device.words, key) is none
      and result.0 == lookup(words, key)
  }

  claim if succeeds { result.1 == not has_same_headers(words, writer.device.words) }

  if key == largest.key {
    previous = largest.get(writer.device.words)
    proof largest_change_is_safe(writer, none)
    largest.remove(edit writer)
    return (previous, false)
  }

  home = directory.leaf_for(key)
  proof leaf_has_its_range(words, home)
  slot = home.find(writer.device.words, key) else return (none, false)
  previous = home.value(writer.device.words, slot)
  if pair_to_merge(writer.device.words, directory, home) is some((left, right)) {
    merge_without(edit writer, edit directory, left, right, key)
    return (previous, true)
  }

  proof leaf_change_is_safe(writer, writer, home, key, none)
  home.remove(edit writer, key)
  (previous, false)
}
