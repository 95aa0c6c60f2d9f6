// What the tests of the tree share.

import logless { CannotRaise, Cost, Device, Entry, Full, PowerCut, Tree, lines_for }
import random

pub const largest: u64 = 0xffff_ffff_ffff_ffff

// The keys from `first` to `last`, including both.
pub fn span(first: Int, last: Int) -> List<Int> { List.filled_by(last - first + 1, i => first + i) }

// The keys 10, 20, 30 and so on.
pub fn tens(count: Int) -> List<Int> { span(1, count).map(key => 10 * key) }

// Each key's value is the key itself.
pub fn entries_for(keys: [Int]) -> List<Entry> {
  keys.map(key => Entry { key: u64(key), value: u64(key) })
}

pub fn with_value(keys: [Int], value: u64) -> List<Entry> {
  keys.map(key => Entry { key: u64(key), value })
}

pub fn pairs(listed: [(u64, u64)]) -> List<Entry> {
  listed.map(((key, value)) => Entry { key, value })
}

// Opens a device, and inserts the entries one at a time.
pub fn tree_on(take device: Device, entries: [Entry]) -> Tree {
  var tree = Tree.open(device)
  for entry in entries { _ = tree.insert(entry.key, entry.value) }
  tree
}

// The same, on a new device and with each key as its own value.
pub fn tree_of(lines: Size, keys: [Int]) -> Tree { tree_on(Device(lines), entries_for(keys)) }

pub fn reopened(take tree: Tree, seed: Int = 0) -> Tree {
  var device = tree.close()
  device.restart(seed)
  Tree.open(device)
}

// Returns the device with these words stored and saved, each at its address.
pub fn written_by_hand(take device: Device, stores: [(Size, u64)]) -> Device {
  for (address, word) in stores {
    device.store(address, word)
    device.flush(address / 8)
  }

  device.fence()
  device
}

// Returns a new device of this size, with the original's words as far as they fit.
pub fn copy_of(original: Device, lines: Size) -> Device {
  words = original.words.first_items(8 * lines)
  written_by_hand(Device(lines), List.filled_by(words.size, address => (address, words[address])))
}

// Cuts a change at one of its stores, and returns the device, which has no power.
fn device_after_cut(
  take tree: Tree,
  stores: Size,
  change: fn(edit Tree) -> Cost fails CannotRaise | Full | PowerCut,
) -> Device {
  tree.cut_power_after(stores)
  expect change(edit tree) fails PowerCut {}
  tree.close()
}

// Opens what a cut left, which has to cost nothing and give a dense tree.
fn open_restart(device: Device) -> Tree {
  tree = Tree.open(device)
  expect tree.device().cost == device.cost
  expect_dense(tree)
  tree
}

// Cuts a change at each of its stores, and returns every tree that could be left.
pub fn trees_after_cuts(
  tree: Tree,
  change: fn(edit Tree) -> Cost fails CannotRaise | Full | PowerCut,
) -> List<Tree> {
  var whole = copy tree, trees = List<Tree>()
  for stores in 1..=change(edit whole).stores {
    for device in device_after_cut(tree, stores, change).possible_restarts() {
      trees.push(open_restart(device))
    }
  }

  trees
}

// Cuts a change at any one of its stores, if it has any, and restarts in any way.
pub fn cut_somewhere(
  edit rng: random.Rng,
  edit tree: Tree,
  change: fn(edit Tree) -> Cost fails CannotRaise | Full | PowerCut,
) {
  var trial = copy tree
  stores = change(edit trial).stores
  if stores == 0 { return }

  var device = device_after_cut(tree, 1 + rng.below(stores), change)
  device.restart(rng.below(1 << 30))
  tree = open_restart(device)
}

// Cuts an insertion before it commits, and keeps all that it had stored. No entry may change.
pub fn with_unfinished_insertion(tree: Tree, key: u64, stores: Size) -> Tree {
  cut = device_after_cut(tree, stores, (edit changed) => changed.insert(key, 1).cost)
  restarts = cut.possible_restarts()
  kept = open_restart(restarts.first_where(each => each.words == cut.words) else panic("none kept"))
  expect_entries(kept, tree.scan())
  expect kept.get(key) is none
  kept
}

// Returns the tree with a duplicate in the leaf for `key`, which must have a greater key and a
// vacant slot. The first two stores of a shift copy a leaf's last entry.
pub fn with_duplicate(tree: Tree, key: u64) -> Tree {
  kept = with_unfinished_insertion(tree, key, stores: 2)
  expect kept.raw_leaves().sum(slots => slots.size) > kept.scan().size
  kept
}

// Expects just these entries, by scan and by lookup alike.
pub fn expect_entries(tree: Tree, entries: [Entry]) {
  expect tree.scan() == entries
  for entry in entries { expect tree.get(entry.key) == entry.value }
}

// Reads the leaves' headers, and expects no more of them in use than `lines_for` allows for. It
// also expects what that relies on, since one thin pair of leaves is hidden by the others' slack:
// only the first leaf is empty, and neighbors have eight keys.
fn expect_dense(tree: Tree) {
  device = tree.device()
  var leaves = 1
  for start in 40..device.words.size - 31 by 32 { leaves += Int(device.words[start] != 0) }
  expect 1 + 4 * leaves <= lines_for(tree.scan().size)

  sizes = tree.raw_leaves().map(slots => Set.of(slots.map(entry => entry.key)).size)
  expect sizes.size == leaves
  for i in 1..leaves { expect sizes[i] >= 1 and sizes[i - 1] + sizes[i] >= 8 }
}

// Expects a call to have saved all its work, and to have reported what's in the device's trace.
pub fn expect_finished(tree: Tree, cost: Cost) {
  trace = tree.device().trace
  expect cost == Cost {
    stores: trace.count(event => event is :store(_, _)),
    flushes: trace.count(event => event is :flush(_)),
    fences: trace.count(event => event is :fence),
  }

  expect not tree.device().has_unsaved_stores()
  expect Tree.open(tree.device()).scan() == tree.scan()
  expect_dense(tree)
}

// Expects the trace to have one flush of each line that differs, and no other.
pub fn expect_one_flush_per_change(before: Device, after: Device) {
  var flushes = List.filled(after.lines(), 0)
  for event in after.trace {
    if event is :flush(line) { flushes[line] += 1 }
  }

  for line, count in flushes {
    expect count == Int(before.words.chunk(line, 8) != after.words.chunk(line, 8))
  }
}
