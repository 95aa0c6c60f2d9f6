// Why a batch happens in order of key, wherever it's cut.

part of logless

// The least key that's above the first `done` entries.
internal spec fn reached(batch: [Entry], done: Int) -> Int {
  if 0 < done <= batch.size { batch[done - 1].key + 1 } else { 0 }
}

spec fn lists_nothing(entries: [Entry], from: Int, to: Int) -> Bool {
  every key: u64 { not from <= key < to or listed_value(entries, key) is none }
}

proof fn done_is_an_outcome(before: [u64], after: [u64], entries: [Entry], end: Int) {
  about is_done_below(before, after, entries, end)

  require is_done_below(before, after, entries, end)

  claim is_batch_outcome(before, after, entries)
}

proof fn nothing_is_inserted(memory: Device, entries: [Entry]) {
  require is_tree(memory.words) and not memory.has_unsaved_stores()
  claim is_done_below(memory.words, memory.words, entries, 0)
  claim inserts_in_order(memory.words, memory, entries)

  memory.keeps_everything()
}

// This is cited before the next key is set, so that it also covers a change that's cut.
proof fn batch_goes_on(before: [u64], writer: Writer, entries: [Entry], from: Int, next: Entry) {
  spec words = writer.device.words

  require inserts_in_order(before, writer.device, entries)
    and is_done_below(before, words, entries, from)
  require from <= next.key and lists_nothing(entries, from, next.key)
  require listed_value(entries, next.key) == next.value

  claim every now: Writer {
    if has_only_set(writer, now, next.key, next.value) {
      now.follows(writer) and inserts_in_order(before, now.device, entries)
    }
  }

  claim every now: Writer {
    if has_only_set(writer, now, next.key, next.value)
        and lookup(now.device.words, next.key) == next.value {
      is_done_below(before, now.device.words, entries, next.key + 1)
        and key_count(now.device.words) == key_count(words) + Int(lookup(words, next.key) is none)
    }
  }
}

// The same, for the entries from `done` up to `next` at once.
proof fn run_goes_on(before: [u64], words: [u64], batch: [Entry], done: Int, next: Int) {
  require is_for_leaves(batch) and 0 <= done < next <= batch.size
  require is_done_below(before, words, batch, reached(batch, done))

  spec run = batch[done..next]
  claim is_for_leaves(run)
  claim every memory: Device {
    if inserts_in_order(words, memory, run) { inserts_in_order(before, memory, batch) }
  }

  claim every after: List<u64> {
    if is_done_below(words, after, run, vacant) {
      is_done_below(before, after, batch, reached(batch, next))
    }
  }
}

// Leaving out the largest key's entry leaves the start of the same batch.
proof fn leaves_come_first(before: [u64], in_leaves: [Entry], entries: [Entry]) {
  require every key: u64 {
    listed_value(in_leaves, key) == if key < vacant { listed_value(entries, key) } else { none }
  }

  claim every memory: Device {
    if inserts_in_order(before, memory, in_leaves) { inserts_in_order(before, memory, entries) }
  }

  claim every after: List<u64> {
    if is_done_below(before, after, in_leaves, vacant) {
      is_done_below(before, after, entries, vacant)
    }
  }
}

proof fn largest_key_is_last(batch: [Entry], count: Int) {
  require is_ascending(batch) and 0 <= count <= batch.size
  require count == 0 or batch[count - 1].key < vacant
  require count == batch.size or batch[count].key == vacant
  claim is_for_leaves(batch[..count]) and batch.size <= count + 1
  claim listed_value(batch, vacant) == batch.get(count)?.value
  claim every key: u64 {
    listed_value(batch[..count], key) == if key < vacant { listed_value(batch, key) } else { none }
  }
}

// The last leaf is full, and the key is above all that it has.
spec fn is_overrun(words: [u64], leaf: Leaf, key: u64) -> Bool {
  leaf.high == vacant and leaf.gap(words) == slots and key_at(words, leaf.start, slots - 1) < key
}

proof fn append_stays_dense(whole: [u64], parted: [u64], full: Leaf, left: Leaf, right: Leaf) {
  require has_split_leaves(whole, parted, full, left, right) and full.high == vacant
  require every key: u64 {
    if left.high <= key < vacant {
      lookup(whole, key) is none
    } else {
      lookup(parted, key) == lookup(whole, key)
    }
  }

  require keys_in(whole, full) == slots and keys_in(parted, right) >= 1
  claim key_count(parted) == key_count(whole) + keys_in(parted, right)
  claim if is_dense(whole) { is_dense(parted) } by {
    prove every a: Leaf {
      every b: Leaf {
        if are_neighbors(parted, a, b) { is_dense_pair(parted, a, b) }
      }
    } by {
      leaf_has_its_range(parted, a)
      leaf_has_its_range(parted, b)
      leaves_are_apart(parted, a, right)
      leaves_are_apart(parted, b, right)
      leaves_are_apart(parted, a, left)
      if b != right {
        was_b = if b == left { full } else { b }
        prove are_neighbors(whole, a, was_b) and is_dense_pair(whole, a, was_b)
      }
    }
  }

  counts_differ_in_range(whole, parted, left.high, vacant)
  keys_below_rises(whole, left.high, vacant)
  prove keys_in(parted, left) == slots
}

// This is cited before the leaf is added, so that it also covers a cut.
proof fn append_adds_its_run(words: [u64], full: Leaf, run: [Entry]) {
  require is_for_leaves(run) and 1 <= run.size <= slots and words.size <= Size.max_items()
  require is_tree(words)
    and is_leaf_for(words, full, run[0].key)
    and is_overrun(words, full, run[0].key)
  claim can_split_off(words, full, run)

  spec left = Leaf { start: full.start, high: run[0].key }
  claim every after: List<u64> {
    every right: Leaf {
      if has_taken_over(words, after, full, right, run) {
        is_appended(words, after, run) and key_count(after) == key_count(words) + run.size
      }
    }
  } by {
    entries_count_keys(words, full)
    entries_count_keys(after, right)
    append_stays_dense(words, after, full, left, right)
    split_parts_the_keys(words, after, full, left, right, left.high)
  }

  leaf_has_its_range(words, full)
}
