// Checks raises from outside the package, against a scan with one key changed.

import logless { CannotRaise, Cost, Device, Entry, Full, PowerCut, RaiseReceipt, Tree, lines_for }
import ./helpers {
  entries_for, expect_finished, largest, pairs, reopened, span, tens, tree_of, tree_on,
  trees_after_cuts, with_duplicate, written_by_hand,
}

const one_of_each = Cost { stores: 1, flushes: 1, fences: 1 }

fn raised(entries: [Entry], key: u64, new_key: u64) -> List<Entry> {
  entries.map(entry => if entry.key == key { Entry { ..entry, key: new_key } } else { entry })
}

// Raises a key with no cut, and checks the tree, the receipt and the limits on its cost.
pub fn finish_raise(edit tree: Tree, key: u64, new_key: u64) -> RaiseReceipt {
  before = tree.scan()
  is_ordinary = tree.raw_leaves()
    .any(slots => slots.count(entry => entry.key == key) == 1 and slots.last()?.key != key)

  tree.start_trace()
  receipt = tree.raise(key, new_key)
  expect tree.scan() == raised(before, key, new_key)
  expect receipt.value == before.first_where(entry => entry.key == key)?.value
  expect_finished(tree, receipt.cost)
  if receipt.value is none or new_key == key {
    expect receipt.cost == Cost {}
  } else {
    expect tree.get(key) is none and tree.get(new_key) == receipt.value
    expect if is_ordinary { receipt.cost == one_of_each } else { receipt.cost.flushes <= 10 }
  }

  receipt
}

pub fn expect_refused(edit tree: Tree, key: u64, new_key: u64) {
  before = copy tree
  expect tree.raise(key, new_key) fails CannotRaise {}
  expect tree.device().cost == before.device().cost
  expect tree.scan() == before.scan()
}

pub fn expect_raised_or_not(before: [Entry], after: Tree, key: u64, new_key: u64) {
  expect after.scan() == before or after.scan() == raised(before, key, new_key)
}

// Expects every cut to leave all of a raise or none of it, and repeating the call to finish it.
fn cut_raise_everywhere(tree: Tree, key: u64, new_key: u64) {
  before = tree.scan()
  for restarted in trees_after_cuts(tree, (edit cut) => cut.raise(key, new_key).cost) {
    expect_raised_or_not(before, restarted, key, new_key)
    var again = copy restarted
    _ = finish_raise(edit again, key, new_key)
  }
}

fn three_entries() -> Tree {
  tree_on(Device(lines_for(100)), pairs([(10, 1), (20, 2), (30, 3)]))
}

// The keys 0, 10 and so on up to 440. The leaves start at 0, 150 and 300.
fn three_full_leaves() -> Tree {
  tree = tree_of(lines_for(100), span(0, 44).map(key => 10 * key))
  expect tree.raw_leaves().size == 3
  tree
}

test "a raise keeps its value, and takes one store, one flush and one fence" {
  var tree = three_entries()
  expect finish_raise(edit tree, 20, 29) == RaiseReceipt { value: 2, cost: one_of_each }
  expect tree.scan() == pairs([(10, 1), (29, 2), (30, 3)])
  for device in tree.device().possible_restarts() { expect Tree.open(device).scan() == tree.scan() }
}

test "a key can't be lowered, or reach or pass the next one" {
  var tree = three_entries()
  expect_refused(edit tree, 20, each(u64(30), 35, 19))
}

test "raising a key that isn't there, or a key to itself, costs nothing" {
  var tree = three_entries()
  for new_key in [u64(16), 30, 5, 15, largest] {
    expect finish_raise(edit tree, 15, new_key) == RaiseReceipt { value: none, cost: Cost {} }
  }

  expect finish_raise(edit tree, 20, 20) == RaiseReceipt { value: 2, cost: Cost {} }
}

test "only the largest key can be raised to the largest key" {
  var tree = tree_on(Device(lines_for(100)), pairs([(0, 7), (5, 8)]))
  expect finish_raise(edit tree, 0, 4).value == 7
  expect_refused(edit tree, 5, largest)
  expect finish_raise(edit tree, 5, largest - 1).value == 8
  _ = tree.insert(largest, 9)
  expect finish_raise(edit tree, largest, largest) == RaiseReceipt { value: 9, cost: Cost {} }
  expect_refused(edit tree, largest, 6)
  expect tree.scan() == pairs([(4, 7), (largest - 1, 8), (largest, 9)])
}

test "a raise needs no room" {
  var tree = tree_of(5, tens(15))
  expect tree.insert(85, 85) fails Full {}
  expect finish_raise(edit tree, 80, 85) == RaiseReceipt { value: 80, cost: one_of_each }
  expect finish_raise(edit tree, 150, 1000).value == 150
  expect tree.scan().size == 15
  for entry in pairs([(85, 80), (1000, 150)]) { expect tree.scan().has(entry) }
}

test "a leaf's last key can be raised into the next leaf's range" {
  var tree = three_full_leaves()
  expect finish_raise(edit tree, 150, 159) == RaiseReceipt { value: 150, cost: one_of_each }
  expect_refused(edit tree, 140, 159)
  expect finish_raise(edit tree, 140, 158).value == 140
  expect tree.insert(150, 1).previous is none

  expect each(tree, reopened(tree, seed: 1)).scan(130, 160)
    == pairs([(130, 130), (150, 1), (158, 140), (159, 150), (160, 160)])
}

test "a raise into the next leaf's range survives every cut, and none works without power" {
  var tree = three_full_leaves()
  _ = tree.raise(150, 159)
  cut_raise_everywhere(tree, 140, 158)

  var whole = copy tree
  tree.cut_power_after(each(1..=whole.raise(140, 158).cost.stores))
  expect tree.raise(140, 158) fails PowerCut {}
  expect tree.raise(7, 7) fails PowerCut {}
  expect tree.raise(10, 5) fails PowerCut {}
}

test "a key that keeps creeping toward the next leaf moves the boundary only once" {
  var tree = three_full_leaves()
  _ = tree.remove(150)
  expect finish_raise(edit tree, 140, 149).cost == one_of_each
  expect finish_raise(edit tree, 149, 150).cost.flushes == 2
  for key in u64(150)..159 {
    expect finish_raise(edit tree, key, key + 1).cost == one_of_each
  }
}

test "a raise doesn't bring back the keys that a split left in vacant slots" {
  set_time_limit(120s)

  // The last insertion splits off the keys from 80 on, and uses up the device.
  var tree = tree_of(9, span(0, 14).map(key => 10 * key) + [5])
  for key in 80..each(90, 140) by 10 { _ = tree.remove(u64(key)) }
  if each(false, true) { tree = with_duplicate(tree, 65) }
  if each(false, true) { tree = with_duplicate(tree, 135) }

  next = tree.scan(71)[0].key
  expect_refused(edit tree, 70, next)
  cut_raise_everywhere(tree, 70, each(80, next - 1))
}

test "a raise frees the empty leaves in its way, at a flush each" {
  // These headers start leaves at the keys 100, 200 and 300.
  empty_leaves = written_by_hand(Device(17), [(40, 100), (72, 200), (104, 300)])
  var tree = tree_on(empty_leaves, entries_for(span(1, 8)))
  if each(false, true) {
    _ = tree.insert(360, 1)
    expect_refused(edit tree, 8, 360)
  }

  before = tree.scan()
  for stores in 1..=4 {
    var cut = copy tree
    cut.cut_power_after(stores)
    expect cut.raise(8, 350) fails PowerCut {}
    for device in cut.device().possible_restarts() {
      expect_raised_or_not(before, Tree.open(device), 8, 350)
    }
  }

  expect finish_raise(edit tree, 8, 350).cost == Cost { stores: 4, flushes: 4, fences: 4 }
}

test "raising each of 30,000 keys takes about a flush each" {
  keys = span(0, 29_999).map(key => 100 * key)
  var tree = tree_of(lines_for(30_000), keys), flushes = 0
  for key in keys { flushes += tree.raise(u64(key), u64(key + 50)).cost.flushes }
  expect flushes <= 48_000
  expect tree.scan() == keys.map(key => Entry { key: u64(key + 50), value: u64(key) })
}
