// Adds a batch as inserting its keys in ascending order would, and leaves the same leaves. The
// writer isn't finished between keys, so those that share a line share its flush.

part of logless

// Returns each key's last entry, in order of key.
fn latest_entries(entries: [Entry]) -> List<Entry> {
  var latest = entries.reversed()
  latest.sort_by(entry => entry.key)
  latest.dedup_by(entry => entry.key)
  latest
}

// Inserts entries that are in order, and that there's room for. Returns how many keys were new.
fn insert_ascending(edit writer: Writer, edit directory: Directory, batch: [Entry]) -> Int {
  var done = 0, added = 0
  while done < batch.size {
    home = directory.leaf_for(batch[done].key)
    if home.high == vacant and home.is_full_below(writer.device.words, batch[done].key) {
      run = batch[done..min(done + slots, batch.size)]
      append_leaf(edit writer, edit directory, home, run)
      done += run.size
      added += run.size
    } else {
      (previous, _) = insert_at(edit writer, edit directory, home, batch[done])
      done += 1
      added += Int(previous is none)
    }
  }

  added
}

// Starts a new last leaf with entries that are above all of the tree's. A split would give it only
// the first of them, so a leaf that had been used would have each line flushed twice: once to clear
// its old keys, and again to fill it.
fn append_leaf(edit writer: Writer, edit directory: Directory, full: Leaf, run: [Entry]) {
  writer.finish()
  left = Leaf { start: full.start, high: run[0].key }
  right = Leaf { start: directory.allocate() else fail Full {}, high: vacant }
  right.stage(edit writer, 0, run)
  right.set_low(edit writer, left.high)
  directory.put(left)
  directory.put(right)
}
