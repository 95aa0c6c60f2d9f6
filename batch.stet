// Adds a batch as inserting its keys in ascending order would, and leaves the same leaves. The
// writer isn't finished between keys, so those that share a line share its flush.

part of logless

// Returns how many keys were new, and how many were already there. The caller finishes the writer.
fn insert_entries(edit writer: Writer, edit directory: Directory, entries: [Entry]) -> (Int, Int) {
  spec words = old writer.device.words
  proved require is_at_rest(writer, directory)
  claim (fails PowerCut(_)) == not writer.device.has_power()
  claim writer.follows(old writer) and inserts_in_order(words, writer.device, entries)
  claim if succeeds {
    directory.describes(writer.device.words)
      and is_done_below(words, writer.device.words, entries, largest.key + 1)
  }

  claim if succeeds {
    result.0 == key_count(writer.device.words) - key_count(words)
  }

  claim if succeeds { result.0 + result.1 == latest_entries(entries).size }
  claim (fails Full(_))
    == (splits_for(words, leaf_entries(latest_entries(entries))) > (old directory).free_leaves())
  claim if fails Full(_) {
    identical(writer, old writer) and identical(directory, old directory)
  }

  // The largest key isn't kept in a leaf, so it needs no room and can't be part of a run.
  proof nothing_is_inserted(writer.device, entries)
  batch = latest_entries(entries)
  in_leaves = batch[..batch.partition_point(entry => entry.key < largest.key)]
  proof largest_key_is_last(batch, in_leaves.size)
  needed = leaves_needed(writer.device.words, directory, in_leaves)
  if needed > directory.free_leaves() { fail Full {} }

  proof leaves_come_first(words, in_leaves, entries)
  var added = insert_ascending(edit writer, edit directory, in_leaves)
  if batch.get(in_leaves.size) is some(top) {
    proof batch_goes_on(words, writer, entries, largest.key, top)
    (previous, _) = insert_key(edit writer, edit directory, top)
    added += Int(previous is none)
  }

  (added, batch.size - added)
}

// Returns each key's last entry, in order of key.
internal fn latest_entries(entries: [Entry]) -> List<Entry> {
  claim is_ascending(result)
  claim every key: u64 { listed_value(result, key) == listed_value(entries, key) }

  // The sort is stable, and `dedup_by` keeps the first of equal keys. Reversing the list beforehand
  // makes that the one which was listed last.
  var latest = entries.reversed()
  latest.sort_by(entry => entry.key)
  latest.dedup_by(entry => entry.key)
  latest
}

// Inserts entries that are in order, and that there's room for. Returns how many keys were new.
fn insert_ascending(edit writer: Writer, edit directory: Directory, batch: [Entry]) -> Int {
  spec words = old writer.device.words
  proved require is_at_rest(writer, directory) and is_for_leaves(batch)
  proved require splits_for(words, batch) <= directory.free_leaves()
  claim fails == not writer.device.has_power() and not (fails Full(_))
  claim writer.follows(old writer) and inserts_in_order(words, writer.device, batch)
  claim if succeeds {
    directory.describes(writer.device.words)
      and is_done_below(words, writer.device.words, batch, vacant)
  }

  claim if succeeds { 0 <= result <= batch.size }
  claim if succeeds { result == key_count(writer.device.words) - key_count(words) }

  proof nothing_is_inserted(writer.device, batch)
  var done = 0, added = 0
  while done < batch.size {
    invariant directory.describes(writer.device.words) and 0 <= added <= done <= batch.size

    // Just the first entries have happened.
    invariant is_done_below(words, writer.device.words, batch, reached(batch, done))

    // A cut could only have left fewer of them.
    invariant inserts_in_order(words, writer.device, batch)

    // The forecast has been right so far, so the leaves that are still free are enough.
    invariant foresees(
      outlook_after(words, batch, done),
      words,
      writer.device.words,
      reached(batch, done),
    )
    invariant directory.free_leaves()
      == (old directory).free_leaves() - outlook_after(words, batch, done).splits
    decreases batch.size - done

    home = directory.leaf_for(batch[done].key)
    if home.high == vacant and home.is_full_below(writer.device.words, batch[done].key) {
      run = batch[done..min(done + slots, batch.size)]
      proof run_goes_on(words, writer.device.words, batch, done, done + run.size)
      proof next_run_is_foreseen(words, writer.device.words, home, batch, done, done + run.size)
      proof splits_only_rise(words, batch, done + run.size, batch.size)
      append_leaf(edit writer, edit directory, home, run)
      done += run.size
      added += run.size
    } else {
      proof batch_goes_on(words, writer, batch, reached(batch, done), batch[done])
      proof next_key_is_foreseen(words, writer.device.words, batch, done)
      proof splits_only_rise(words, batch, done + 1, batch.size)
      (previous, _) = insert_at(edit writer, edit directory, home, batch[done])
      done += 1
      added += Int(previous is none)
    }
  }

  added
}

// Starts a new last leaf with entries that are above all of the tree's. A split would give it only
// the first of them, so a leaf that had been used would have each line flushed twice: once to clear
// its old keys, and again to fill it.
fn append_leaf(edit writer: Writer, edit directory: Directory, full: Leaf, run: [Entry]) {
  spec words = old writer.device.words
  proved require writer.device.has_power()
    and directory.describes(words)
    and directory.free_leaves() > 0
  proved require is_for_leaves(run) and 1 <= run.size <= slots
  proved require is_leaf_for(words, full, run[0].key) and is_overrun(words, full, run[0].key)
  claim fails == not writer.device.has_power()
  claim writer.follows(old writer) and inserts_in_order(words, writer.device, run)
  claim if succeeds {
    directory.describes(writer.device.words)
      and directory.free_leaves() == (old directory).free_leaves() - 1
      and is_appended(words, writer.device.words, run)
      and key_count(writer.device.words) == key_count(words) + run.size
  }

  writer.finish()
  proof append_adds_its_run(words, full, run)
  _ = split_off_leaf(edit writer, edit directory, full, run)
}
