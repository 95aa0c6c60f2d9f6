// Mixes batches, range removals, raises, single keys and cuts, on a device with no room to spare.

import logless { Device, Entry, Tree, lines_for }
import random
import ./batches { expect_partly_inserted, finish_batch }
import ./helpers { cut_somewhere, largest }
import ./raises { expect_raised_or_not, expect_refused, finish_raise }
import ./ranges { expect_partly_removed, finish_removal }

// The tree never has more keys than this, so nothing may be refused.
const most_keys = 200

// Keys come from both ends of their range.
fn random_key(edit rng: random.Rng) -> u64 {
  if rng.chance(0.97) { u64(rng.below(600)) } else { ~u64(rng.below(3)) }
}

// A batch is scattered, or close together, or past the last key. Keys and values often repeat.
fn random_batch(edit rng: random.Rng, tree: Tree) -> List<Entry> {
  size = rng.below(min(most_keys - tree.scan().size, 60) + 1)
  past_the_end = tree.scan(last: 1 << 32).last().map(entry => entry.key + 1) else 0
  start = if rng.chance(0.4) { past_the_end } else { u64(rng.below(600)) }
  is_scattered = rng.chance(0.3)
  List.filled_by(size, _ => Entry {
    key: if is_scattered { random_key(edit rng) } else { start + u64(rng.below(2 * size)) },
    value: u64(rng.below(3)),
  })
}

fn insert_some(edit rng: random.Rng, edit tree: Tree) {
  before = tree.scan()
  batch = random_batch(edit rng, tree)
  if rng.chance(0.3) {
    cut_somewhere(edit rng, edit tree, (edit cut) => cut.insert_batch(batch).cost)
    expect_partly_inserted(before, tree, batch)
  } else {
    _ = finish_batch(edit tree, batch)
  }
}

fn remove_some(edit rng: random.Rng, edit tree: Tree) {
  before = tree.scan()
  first = random_key(edit rng)
  last = if rng.chance(0.5) {
    first.saturating_add(u64(rng.below(40)))
  } else {
    random_key(edit rng)
  }

  if rng.chance(0.5) {
    cut_somewhere(edit rng, edit tree, (edit cut) => cut.remove_range(first, last).cost)
    expect_partly_removed(before, tree, first, last)
  } else {
    _ = finish_removal(edit tree, first, last)
  }
}

// A leaf's last key is chosen often, since it may have to enter the next leaf's range.
fn raise_one(edit rng: random.Rng, edit tree: Tree) {
  before = tree.scan()
  slots = rng.choice(tree.raw_leaves()) else return
  entry = (if rng.chance(0.5) { slots.last() } else { rng.choice(slots) }) else return
  next = before.first_where(other => other.key > entry.key)?.key else largest
  expect_refused(edit tree, entry.key, next)

  new_key = entry.key + min(u64(rng.below(20)), next - entry.key - 1)
  if rng.chance(0.5) {
    cut_somewhere(edit rng, edit tree, (edit cut) => cut.raise(entry.key, new_key).cost)
    expect_raised_or_not(before, tree, entry.key, new_key)
  } else {
    _ = finish_raise(edit tree, entry.key, new_key)
  }
}

test "a long run of batches, range removals, raises and cuts keeps every rule" (seed: Int) {
  set_time_limit(120s)
  var rng = random.new(seed), tree = Tree.open(Device(lines_for(most_keys)))
  for _ in 0..100 {
    if rng.chance(0.5) {
      insert_some(edit rng, edit tree)
    } else {
      remove_some(edit rng, edit tree)
    }

    // Single removals thin the leaves out, and cutting them leaves duplicates.
    for _ in 0..rng.below(8) {
      entry = rng.choice(tree.scan()) else break
      cut_somewhere(edit rng, edit tree, (edit cut) => cut.remove(entry.key).cost)
    }

    for _ in 0..rng.below(4) { raise_one(edit rng, edit tree) }
  }
}
