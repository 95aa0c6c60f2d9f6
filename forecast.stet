// Counts the splits that a batch will make, so that it can be refused before it stores anything.
//
// The keys come in ascending order, so all the keys above the latest one are the tree's own. That
// leaves little to keep track of, and the work doesn't grow with the tree.

part of logless

type KeyCount = Int where 0 <= it <= slots

// The leaf that the latest key would have gone to.
data Forecast {
  // The `high` of the leaf on the device that this one is, or would have been split from.
  end: u64 = 0,
  size: KeyCount = 0,
  // How many keys are between this leaf and `end`. They're in leaves of `moved_by_split` each.
  split_off: KeyCount = 0,
}

// Returns how many free leaves it takes to insert these entries, which are in order.
fn leaves_needed(words: [u64], directory: Directory, batch: [Entry]) -> Int {
  proved require directory.describes(words) and is_for_leaves(batch)
  claim result == splits_for(words, batch)

  var forecast = Forecast {}, splits = 0
  for done, entry in batch {
    invariant outlook_after(words, batch, done)
      == Outlook { end: forecast.end, size: forecast.size, split_off: forecast.split_off, splits }

    home = directory.leaf_for(entry.key)
    proof leaf_is_seen_from_key(words, home, entry.key)
    above = home.count_above(words, entry.key)
    forecast = forecast.moved_to(home.high, home.size(words), above)
    if home.find(words, entry.key) is none {
      splits += Int(forecast.size == slots)
      forecast = forecast.with_new_key(above)
    }
  }

  splits
}

// Moves on to a key whose leaf on the device has this `high` and `size`, with `above` greater keys.
fn Forecast.moved_to(self, high: u64, size: KeyCount, above: KeyCount) -> Forecast {
  if high != @end { return Forecast { end: high, size } }
  if above >= @split_off { return self }

  Forecast { end: @end, size: moved_by_split, split_off: above / moved_by_split * moved_by_split }
}

// Adds that key, and splits a full leaf where `entries_to_move` would.
fn Forecast.with_new_key(self, above: KeyCount) -> Forecast {
  if @size < slots { return Forecast { ..self, size: @size + 1 } }
  if above == 0 and @end == vacant { return Forecast { ..self, size: 1 } }
  if above - @split_off < moved_by_split { return Forecast { ..self, size: moved_by_split } }

  Forecast { end: @end, size: slots + 1 - moved_by_split, split_off: @split_off + moved_by_split }
}
