// Checks batches from outside the package, against inserting their keys one at a time.

import logless { BatchReceipt, Cost, Device, Entry, Full, PowerCut, Tree, lines_for }
import random
import ./helpers {
  copy_of, entries_for, expect_finished, expect_one_flush_per_change, largest, pairs, span, tens,
  tree_of, trees_after_cuts, with_duplicate,
}

// Returns the entries that count, in order of key.
fn latest(entries: [Entry]) -> List<Entry> {
  var values = Map<u64, u64>()
  for entry in entries { values[entry.key] = entry.value }
  values.map((key, value) => Entry { key, value }).sorted_by(entry => entry.key)
}

fn insert_singly(edit tree: Tree, batch: [Entry]) {
  for entry in latest(batch) { _ = tree.insert(entry.key, entry.value) }
}

// Inserts a batch with no cut, and checks the tree, the receipt and each limit on flushes.
pub fn finish_batch(edit tree: Tree, batch: [Entry]) -> BatchReceipt {
  before = copy tree
  var singly = copy tree
  insert_singly(edit singly, batch)

  tree.start_trace()
  receipt = tree.insert_batch(batch)
  expect tree.scan() == latest(before.scan() + batch)
  expect receipt.added == latest(batch).count(entry => before.get(entry.key) is none)
  expect receipt.existing == latest(batch).size - receipt.added
  expect_finished(tree, receipt.cost)

  expect receipt.cost.flushes <= singly.device().cost.since(before.device().cost).flushes
  expect tree.scan() != before.scan() or receipt.cost == Cost {}
  if batch.all(entry => before.scan(entry.key).is_empty()) {
    expect 10 * receipt.cost.flushes <= 3 * receipt.added + 100
  }

  if receipt.added == 0 { expect_one_flush_per_change(before.device(), tree.device()) }
  receipt
}

// Expects `after` to be `before` with just the batch's keys below some point.
pub fn expect_partly_inserted(before: [Entry], after: Tree, batch: [Entry]) {
  ordered = latest(batch)
  done = ordered.find_where(entry => after.get(entry.key) != entry.value) else ordered.size
  expect after.scan() == latest(before + ordered[..done])
}

fn cut_batch_everywhere(tree: Tree, batch: [Entry]) {
  before = tree.scan()
  for restarted in trees_after_cuts(tree, (edit cut) => cut.insert_batch(batch).cost) {
    expect_partly_inserted(before, restarted, batch)
    var again = copy restarted
    _ = finish_batch(edit again, batch)
  }
}

test "a batch may be in any order, and only a key's last entry counts" {
  var tree = tree_of(5, [])
  expect tree.insert_batch(pairs([(30, 3), (10, 1), (20, 2), (10, 9)]))
    is BatchReceipt { added: 3, existing: 0, .. }
  expect tree.scan() == pairs([(10, 9), (20, 2), (30, 3)])
  expect tree.insert_batch(pairs([(20, 2), (30, 7), (40, 4)]))
    is BatchReceipt { added: 1, existing: 2, .. }
  expect tree.scan() == pairs([(10, 9), (20, 2), (30, 7), (40, 4)])
  expect tree.insert_batch([]) == BatchReceipt { added: 0, existing: 0, cost: Cost {} }
}

test "a batch of new values flushes each line once, and nothing when it's repeated" {
  var tree = tree_of(lines_for(30_000), span(0, 29_999))
  batch = span(5_000, 5_999).map(key => Entry { key: u64(key), value: 7 })
  receipt = finish_batch(edit tree, batch)
  expect receipt.added == 0 and receipt.existing == 1_000 and receipt.cost.flushes == 267
  expect tree.insert_batch(batch) == BatchReceipt { added: 0, existing: 1_000, cost: Cost {} }
}

test "a cut leaves a batch's smallest keys, and never a value that was listed and then replaced" {
  var tree = tree_of(5, [])
  _ = tree.insert_batch(pairs([(10, 1), (20, 2), (30, 3)]))
  batch = pairs([(25, 5), (10, 7), (5, 4), (10, 8)])
  trees = trees_after_cuts(tree, (edit cut) => cut.insert_batch(batch).cost)
  expect Set.of(trees.map(restarted => restarted.scan())) == Set.of([
    pairs([(10, 1), (20, 2), (30, 3)]),
    pairs([(5, 4), (10, 1), (20, 2), (30, 3)]),
    pairs([(5, 4), (10, 8), (20, 2), (30, 3)]),
    pairs([(5, 4), (10, 8), (20, 2), (25, 5), (30, 3)]),
  ])
}

test "a batch among other keys survives every cut, through splits and duplicates" {
  set_time_limit(120s)
  var tree = tree_of(lines_for(60), span(1, 25).map(key => 100 * key))
  if each(false, true) { tree = with_duplicate(tree, 1650) }
  start = each(101, 1001, 1701)
  cut_batch_everywhere(
    tree,
    entries_for(span(start, start + 9)) + pairs([(largest, 1), (2000, 1), (0, 1)]),
  )
}

test "sorted keys take four flushes for each leaf, on a new device or a used one" {
  var tree = tree_of(lines_for(30_000), [])
  batch = entries_for(span(0, 29_999))
  for _ in 0..2 {
    receipt = tree.insert_batch(batch)
    expect receipt.added == 30_000 and receipt.cost.flushes <= 9_010
    expect tree.remove_range().removed == 30_000
  }

  // Here none of the words that the free leaves still have is of any use.
  expect finish_batch(edit tree, entries_for(span(30_000, 59_999))).cost.flushes == 8_000
}

test "a batch past the last key survives every cut, in leaves that had other keys" {
  set_time_limit(120s)
  var tree = tree_of(13, tens(45))
  _ = tree.remove_range(130)
  if each(false, true) { tree = with_duplicate(tree, 5) }
  cut_batch_everywhere(tree, entries_for(span(301, 321)) + pairs([(largest, 1)]))
}

test "a cut batch's restarts come one at a time as they do in the list" {
  set_time_limit(120s)
  var tree = tree_of(21, span(0, 29))
  tree.cut_power_after(30)
  expect tree.insert_batch(entries_for(span(100, 114))) fails PowerCut {}
  cut = tree.close()
  listed = cut.possible_restarts()
  var count = 0
  for restarted in cut.restarts() {
    expect restarted.words == listed[count].words
    expect Tree.open(restarted).scan() == entries_for(span(0, 29))
    count += 1
  }

  expect count == listed.size == 5_103
  expect cut.check_power() fails PowerCut {}
}

// The duplicate crosses the whole of the last leaf, and each line of the free one has old keys.
test "the costliest batch past the last key keeps its limit, even with a device's first split" {
  var tree = tree_of(9, span(1, 30))
  _ = tree.remove_range(15)
  tree.cut_power_after(28)
  expect tree.insert(0, 1) fails PowerCut {}
  tree = Tree.open(copy_of(tree.device(), 13))
  expect finish_batch(edit tree, pairs([(40, 1), (41, 1), (largest, 1)])).cost.flushes == 10
}

test "a batch that doesn't fit is refused whole" {
  var tree = tree_of(5, span(1, 14))
  tree.start_trace()
  expect tree.insert_batch(pairs([(1, 100), (20, 20), (21, 21)])) fails Full {}
  expect tree.device().trace.is_empty()
  expect tree.get(1) == 1 and tree.get(20) is none
  expect tree.insert_batch(pairs([(1, 100), (20, 20), (largest, 7)]))
    is BatchReceipt { added: 2, existing: 1, .. }
}

// Builds the same tree on ever larger devices, until single insertions have room for the batch.
fn expect_refused_like_single_keys(keys: [Int], batch: [Entry]) {
  var leaves = tree_of(lines_for(keys.size), keys).raw_leaves().size
  loop {
    var tree = tree_of(1 + 4 * leaves, keys)
    var singly = copy tree
    insert_singly(edit singly, batch) catch Full(_) {
      tree.start_trace()
      expect tree.insert_batch(batch) fails Full {}
      expect tree.device().trace.is_empty()
      leaves += 1
      continue
    }

    _ = finish_batch(edit tree, batch)
    return
  }
}

test "a batch is refused just when its keys would be, wherever a run of them lands" {
  set_time_limit(120s)
  keys = span(1, 30).map(key => 100 * key)
  start = 100 * each(0..=30) + 1
  for size in 1..=25 {
    expect_refused_like_single_keys(keys, entries_for(span(start, start + size - 1)))
  }
}

test "a batch is refused just when its keys would be, however they're spread" (seed: Int) {
  set_time_limit(120s)
  var rng = random.new(seed)
  keys = List.filled_by(rng.below(60), _ => rng.below(300))
  var batch = List<Int>()
  for _ in 0..1 + rng.below(6) {
    start = rng.below(330)
    batch.extend(List.filled_by(rng.below(25), _ => start + rng.below(30)))
  }

  expect_refused_like_single_keys(
    if rng.chance(0.5) { keys.sorted() } else { keys },
    entries_for(batch),
  )
}

test "batches fit in the room that range removals leave" {
  var tree = tree_of(lines_for(1_000), [])
  for start in 0..9_000 by 300 {
    _ = tree.insert_batch(entries_for(span(start, start + 299)))
    for kept in start..start + 300 by 15 {
      expect tree.remove_range(u64(kept + 1), u64(kept + 14)).removed == 14
    }
  }

  expect tree.scan() == entries_for(span(0, 599).map(key => 15 * key))
}

test "a batch fails without power, even if it's empty" {
  var tree = tree_of(5, [])
  tree.cut_power_after(1)
  expect tree.insert_batch(entries_for([1])) fails PowerCut {}
  expect tree.insert_batch([]) fails PowerCut {}
}
