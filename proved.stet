// The rules that span several calls, in the package's own calls: what survives a power cut, when
// room can run out, and which copies of a device open. This file is only here for its proofs, and
// the package's users can't import it.

import ./directory { lookup, zeros_are_an_empty_tree }
import ./logless {
  Device, Entry, Full, Tree, copy_reads_the_same, foresees, has_no_stray_header, is_all_or_nothing,
  is_batch_outcome, is_copy, is_dense, is_for_leaves, is_later_tree, is_key_outcome, is_protected,
  is_raise_outcome, is_range_outcome, key_count, latest_entries, leaf_entries, lines_for,
  listed_value, next_key_is_foreseen, one_key_is_counted, outlook_after, reached, room_for,
  splits_for, splits_only_rise, words_are_a_key_outcome, zeros_are_dense,
}

// Makes a change, which any cut that was arranged may stop at any store. Then it restarts the
// device in any way, and opens it again. A value of none removes the key. It also returns whether
// the change finished.
pub fn change_and_restart(take tree: Tree, key: u64, value: u64?, seed: Int) -> (Tree, Bool) {
  proved require tree.device().has_power()

  // What a cut leaves can always be opened.
  claim succeeds and result.0.device().has_steady_power()

  // A change that finished survives, and one that didn't either happened or didn't.
  claim if succeeds {
    result.0.get(key) == value or (not result.1 and result.0.get(key) == tree.get(key))
  }

  // No other key is touched, so all the earlier changes survive too.
  claim if succeeds {
    every other: u64 { other == key or result.0.get(other) == tree.get(other) }
  }

  // The same of the words, which also stay dense.
  claim if succeeds {
    is_key_outcome(tree.device().words, result.0.device().words, key, value)
  }

  spec before = tree.device().words
  is_finished = change(edit tree, key, value)
  var device = tree.close()
  proof if is_finished { device.keeps_everything() }
  device.restart(seed)
  prove is_key_outcome(before, device.words, key, value)
  (Tree.open(device), is_finished)
}

fn change(edit tree: Tree, key: u64, value: u64?) -> Bool {
  proved require tree.device().has_power()
  claim is_all_or_nothing((old tree).device().words, tree.device(), key, value)
  claim if result {
    lookup(tree.device().words, key) == value and not tree.device().has_unsaved_stores()
  }

  _ = if value is some(inserted) {
    tree.insert(key, inserted) catch _ { return false }
  } else {
    tree.remove(key) catch _ { return false }
  }

  true
}

// The same for a batch.
pub fn batch_and_restart(take tree: Tree, entries: [Entry], seed: Int) -> (Tree, Bool) {
  proved require tree.device().has_power()
  claim succeeds and result.0.device().has_steady_power()
  claim if succeeds { is_later_tree(tree.device().words, result.0.device().words) }

  // A batch that finished survives, and no key is touched that it doesn't list.
  claim if succeeds {
    every key: u64 {
      result.0.get(key) == (listed_value(entries, key) else tree.get(key))
        or (not result.1 and result.0.get(key) == tree.get(key))
    }
  }

  // No key has changed unless all of the batch's smaller keys have their new values.
  claim if succeeds {
    every key: u64 {
      every entry in entries {
        if entry.key < key and result.0.get(key) != tree.get(key) {
          result.0.get(entry.key) == listed_value(entries, entry.key)
        }
      }
    }
  }

  spec before = tree.device().words
  var is_finished = true
  _ = tree.insert_batch(entries) catch _ { is_finished = false }
  var device = tree.close()
  proof if is_finished { device.keeps_everything() }
  device.restart(seed)
  prove is_batch_outcome(before, device.words, entries)
  (Tree.open(device), is_finished)
}

// The same for a range removal.
pub fn range_and_restart(take tree: Tree, first: u64, last: u64, seed: Int) -> (Tree, Bool) {
  proved require tree.device().has_power()
  claim succeeds and result.0.device().has_steady_power()
  claim if succeeds { is_later_tree(tree.device().words, result.0.device().words) }

  // No key outside the range is touched. One inside is gone, or if it was cut, may be as it was.
  claim if succeeds {
    every key: u64 {
      if first <= key <= last {
        result.0.get(key) is none or (not result.1 and result.0.get(key) == tree.get(key))
      } else {
        result.0.get(key) == tree.get(key)
      }
    }
  }

  spec before = tree.device().words
  var is_finished = true
  _ = tree.remove_range(first, last) catch _ { is_finished = false }
  var device = tree.close()
  proof if is_finished { device.keeps_everything() }
  device.restart(seed)
  prove is_range_outcome(before, device.words, first, last)
  (Tree.open(device), is_finished)
}

// The same for a raise.
pub fn raise_and_restart(take tree: Tree, key: u64, new_key: u64, seed: Int) -> (Tree, Bool) {
  proved require tree.device().has_power()
  claim succeeds and result.0.device().has_steady_power()
  claim if succeeds { is_later_tree(tree.device().words, result.0.device().words) }

  // The value is under just one of the two keys, which is the new one if the raise finished.
  claim if succeeds and new_key != key and tree.get(key) is some(value) {
    (result.0.get(key) is none and result.0.get(new_key) == value)
      or (not result.1
        and result.0.get(key) == value
        and result.0.get(new_key) == tree.get(new_key))
  }

  // No other entry is lost or overwritten, and no key appears but the new one, with that value.
  claim if succeeds {
    every other: u64 {
      result.0.get(other) == tree.get(other)
        or (other == key and new_key != key and result.0.get(other) is none)
        or (other == new_key and tree.get(other) is none and result.0.get(other) == tree.get(key))
    }
  }

  spec before = tree.device().words
  var is_finished = true
  _ = tree.raise(key, new_key) catch _ { is_finished = false }
  var device = tree.close()
  proof if device.has_power() { device.keeps_everything() }
  device.restart(seed)
  prove is_raise_outcome(before, device.words, key, new_key)
  (Tree.open(device), is_finished)
}

pub type Change = one(u64, u64?) | batch(List<Entry>) | range(u64, u64) | raise(u64, u64)

pub spec fn Change.gives(self, key: u64, value: u64) -> Bool {
  match self {
    :one(changed, given) => changed == key and given == value
    :batch(entries) => listed_value(entries, key) == value
    :range(_, _) | :raise(_, _) => false
  }
}

// A change, with a cut at one of its stores if it makes that many, and a restart.
pub data Step { change: Change, stores: Size, seed: Int } where stores >= 1

// One of the steps before `end` gave this value to the key, or to one that was later raised to it.
pub spec fn was_given(steps: [Step], end: Int, key: u64, value: u64) -> Bool {
  require 0 <= end <= steps.size
  decreases end

  if end == 0 { return false }
  latest = steps[end - 1].change
  latest.gives(key, value)
    or was_given(steps, end - 1, key, value)
    or (latest is :raise(from, to) and to == key and was_given(steps, end - 1, from, value))
}

// Starts with a new device, and returns the tree after any number of changes and cuts.
pub fn tree_after(lines: Size, steps: [Step]) -> Tree {
  require 5 <= lines <= 1 << 53
  claim succeeds and result.device().lines() == lines and is_dense(result.device().words)
  claim if succeeds { result.device().has_steady_power() }
  claim if succeeds {
    is_protected(result.device().words) and has_no_stray_header(result.device().words)
  }

  // A lookup never gives another key's value, or one that nobody stored.
  claim if succeeds {
    every key: u64 {
      if result.get(key) is some(value) { was_given(steps, steps.size, key, value) }
    }
  }

  device = Device(lines)
  proof zeros_are_an_empty_tree(device.words)
  proof zeros_are_dense(device.words)  // Each step then keeps it so.
  var tree = Tree.open(device)
  for done, step in steps {
    invariant every key: u64 {
      if lookup(tree.device().words, key) is some(value) { was_given(steps, done, key, value) }
    }

    tree.cut_power_after(step.stores)
    (tree, _) = match step.change {
      :one(key, value) => change_and_restart(tree, key, value, step.seed)
      :batch(entries) => batch_and_restart(tree, entries, step.seed)
      :range(first, last) => range_and_restart(tree, first, last, step.seed)
      :raise(key, new_key) => raise_and_restart(tree, key, new_key, step.seed)
    }
  }

  tree
}

// Tries one more insertion on a device of `lines_for(keys)`, and returns the tree if it's refused.
pub fn tree_that_refuses(keys: Size, steps: [Step], key: u64, value: u64) -> Tree? {
  require keys <= 1 << 52

  // It's only refused if the key is new, and the tree already has that many.
  claim if succeeds and result is some(tree) {
    tree.get(key) is none and key_count(tree.device().words) >= keys
  }

  var tree = tree_after(lines_for(keys), steps)
  _ = tree.insert(key, value) catch Full(_) { return tree }
  none
}

// How many of these entries have keys that aren't in the tree.
pub spec fn new_keys(words: [u64], batch: [Entry]) -> Int {
  batch.count(entry => lookup(words, entry.key) is none)
}

// Inserts entries one at a time, and returns whether one of them is refused.
fn is_refused_singly(take tree: Tree, batch: [Entry]) -> Bool {
  spec words = (old tree).device().words
  proved require tree.device().has_steady_power() and is_for_leaves(batch)
  claim succeeds and result == (splits_for(words, batch) > tree.free_leaves())
  claim if succeeds and result and is_dense(words) {
    words.size < 8 * room_for(key_count(words) + new_keys(words, batch))
  }

  spec free = tree.free_leaves()
  for done, entry in batch {
    spec outlook = outlook_after(words, batch, done)

    invariant tree.device().has_steady_power() and is_later_tree(words, tree.device().words)

    // The batch's forecast is right about single insertions too.
    invariant foresees(outlook, words, tree.device().words, reached(batch, done))
    invariant tree.free_leaves() == free - outlook.splits
    invariant key_count(tree.device().words) == key_count(words) + new_keys(words, batch[..done])

    spec now = tree.device().words
    proof next_key_is_foreseen(words, now, batch, done)
    proof splits_only_rise(words, batch, done + 1, batch.size)
    _ = tree.insert(entry.key, entry.value) catch Full(_) { return true }
    proof words_are_a_key_outcome(now, tree.device(), entry.key, entry.value)
    proof one_key_is_counted(now, tree.device().words, entry.key, entry.value)
  }

  false
}

// Returns whether a batch is refused, and whether inserting its keys one at a time, in ascending
// order, would be. The largest key needs no room, so it's left out of those.
pub fn refusals(take tree: Tree, entries: [Entry]) -> (Bool, Bool) {
  spec words = (old tree).device().words
  proved require tree.device().has_steady_power()
  claim succeeds and result.0 == result.1
  claim if succeeds and result.0 and is_dense(words) {
    words.size < 8 * room_for(key_count(words) + new_keys(words, latest_entries(entries)))
  }

  batch = latest_entries(entries)
  in_leaves = if batch.last()?.key == u64.max_value() { batch[..batch.size - 1] } else { batch[..] }
  is_single_refused = is_refused_singly(tree, in_leaves)
  _ = tree.insert_batch(entries) catch Full(_) { return (true, is_single_refused) }
  (false, is_single_refused)
}

// Tries one more batch on a device of `lines_for(keys)`, and returns the tree if it's refused.
pub fn tree_that_refuses_batch(keys: Size, steps: [Step], entries: [Entry]) -> Tree? {
  require keys <= 1 << 52

  // It's only refused if the tree would then have more than that many.
  claim if succeeds and result is some(tree) {
    key_count(tree.device().words) + new_keys(tree.device().words, latest_entries(entries)) > keys
  }

  tree = tree_after(lines_for(keys), steps)
  if refusals(tree, entries).0 { tree } else { none }
}

// Opens another device, which may be a copy of the tree's, of any size.
pub fn open_copy(tree: Tree, take copied: Device) -> Tree? {
  spec words = tree.device().words
  spec is_copied = is_copy(words, old copied.words)
  spec is_whole = is_copied and (old copied).words.size >= words.size
  proved require tree.device().has_power() and has_no_stray_header(words)

  // A copy with zeroed lines added always opens, even if an earlier version made the original.
  claim if is_whole and copied.has_power() and not copied.has_unsaved_stores() {
    result is not none
  }

  // It has just the original's entries, as does any copy of a protected device that opens. The same
  // then goes for copies of the copy.
  claim if result is some(opened) and (is_whole or (is_copied and is_protected(words))) {
    (every key: u64 { opened.get(key) == tree.get(key) })
      and opened.device().has_power()
      and is_protected(opened.device().words) == is_protected(words)
      and has_no_stray_header(opened.device().words)
  }

  proof if is_copied { copy_reads_the_same(words, copied.words) }
  Tree.open(copied) catch _ { return none }
}

// Returns the tree after any number of changes and cuts, and the one on another device if it opens.
pub fn tree_and_copy_after(lines: Size, steps: [Step], take copied: Device) -> (Tree, Tree?) {
  require 5 <= lines <= 1 << 53
  claim succeeds

  // A copy of any size never opens with an entry missing, stale or back from removal.
  claim if succeeds
      and result.1 is some(opened)
      and is_copy(result.0.device().words, copied.words) {
    every key: u64 { opened.get(key) == result.0.get(key) }
  }

  tree = tree_after(lines, steps)
  opened = open_copy(tree, copied)
  (tree, opened)
}
