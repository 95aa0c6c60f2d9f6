// Adds a batch with the stores that inserting its keys in ascending order would make. The writer
// isn't finished between them, so keys that share a line share its flush.

part of logless

// Returns each key's last entry, in order of key.
fn latest_entries(entries: [Entry]) -> List<Entry> {
  var latest = entries.reversed()
  latest.sort_by(entry => entry.key)
  latest.dedup_by(entry => entry.key)
  latest
}

// Inserts entries that are in order, and that there's room for. Returns how many keys were new.
fn insert_ascending(edit writer: Writer, edit directory: Directory, batch: [Entry]) -> Int {
  var added = 0
  for entry in batch {
    home = directory.leaf_for(entry.key)
    (previous, _) = insert_at(edit writer, edit directory, home, entry)
    added += Int(previous is none)
  }

  added
}
