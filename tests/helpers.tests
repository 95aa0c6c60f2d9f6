// What the tests of the tree share.

import logless { CannotRaise, Cost, Device, Entry, Full, PowerCut, Tree }

pub const largest: u64 = 0xffff_ffff_ffff_ffff

// The keys from `first` to `last`, including both.
pub fn span(first: Int, last: Int) -> List<Int> { List.filled_by(last - first + 1, i => first + i) }

// The keys 10, 20, 30 and so on.
pub fn tens(count: Int) -> List<Int> { span(1, count).map(key => 10 * key) }

// Each key's value is the key itself.
pub fn entries_for(keys: [Int]) -> List<Entry> {
  keys.map(key => Entry { key: u64(key), value: u64(key) })
}

pub fn with_value(keys: [Int], value: u64) -> List<Entry> {
  keys.map(key => Entry { key: u64(key), value })
}

pub fn pairs(listed: [(u64, u64)]) -> List<Entry> {
  listed.map(((key, value)) => Entry { key, value })
}

// Opens a device, and inserts the entries one at a time.
pub fn tree_on(take device: Device, entries: [Entry]) -> Tree {
  var tree = Tree.open(device)
  for entry in entries { _ = tree.insert(entry.key, entry.value) }
  tree
}

// The same, on a new device and with each key as its own value.
pub fn tree_of(lines: Size, keys: [Int]) -> Tree { tree_on(Device(lines), entries_for(keys)) }

pub fn reopened(take tree: Tree, seed: Int = 0) -> Tree {
  var device = tree.close()
  device.restart(seed)
  Tree.open(device)
}

// Returns the device with these words stored and saved, each at its address.
pub fn written_by_hand(take device: Device, stores: [(Size, u64)]) -> Device {
  for (address, word) in stores {
    device.store(address, word)
    device.flush(address / 8)
  }

  device.fence()
  device
}

// Returns a new device of this size, with the original's words as far as they fit.
pub fn copy_of(original: Device, lines: Size) -> Device {
  words = original.words.first_items(8 * lines)
  written_by_hand(Device(lines), List.filled_by(words.size, address => (address, words[address])))
}

// Returns the tree with a duplicate in the leaf for `key`, which must have a greater key and a
// vacant slot. The first two stores of a shift copy a leaf's last entry.
pub fn with_duplicate(take tree: Tree, key: u64) -> Tree {
  tree.cut_power_after(2)
  expect tree.insert(key, 1) fails PowerCut {}
  restarts = tree.device().possible_restarts()
  device = restarts.first_where(each => each.words == tree.device().words) else panic("none kept")
  tree = Tree.open(device)
  expect tree.raw_leaves().sum(slots => slots.size) > tree.scan().size
  tree
}

// Cuts a change at each of its stores, and returns every tree that could be left.
pub fn trees_after_cuts(
  tree: Tree,
  change: fn(edit Tree) -> Cost fails CannotRaise | Full | PowerCut,
) -> List<Tree> {
  var whole = copy tree, trees = List<Tree>()
  for stores in 1..=change(edit whole).stores {
    var cut = copy tree
    cut.cut_power_after(stores)
    expect change(edit cut) fails PowerCut {}
    for device in cut.device().possible_restarts() { trees.push(Tree.open(device)) }
  }

  for restarted in trees { expect_dense(restarted) }
  trees
}

// Expects what `lines_for` relies on: only the first leaf is empty, and neighbors have eight keys.
pub fn expect_dense(tree: Tree) {
  sizes = tree.raw_leaves().map(slots => Set.of(slots.map(entry => entry.key)).size)
  for i in 1..sizes.size { expect sizes[i] >= 1 and sizes[i - 1] + sizes[i] >= 8 }
}

// Expects a call to have saved all its work, and to have reported what's in the device's trace.
pub fn expect_finished(tree: Tree, cost: Cost) {
  trace = tree.device().trace
  expect cost == Cost {
    stores: trace.count(event => event is :store(_, _)),
    flushes: trace.count(event => event is :flush(_)),
    fences: trace.count(event => event is :fence),
  }

  expect Tree.open(tree.device()).scan() == tree.scan()
  expect_dense(tree)
}
