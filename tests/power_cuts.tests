// Checks the rules in NOTES.md from outside the package, against a Map.

import logless { Cost, Device, Entry, PowerCut, Receipt, Tree, lines_for }
import random
import ./helpers { tens }

type Model = Map<u64, u64>
type Change = insert(u64, u64) | remove(u64)

fn apply(edit tree: Tree, change: Change) -> Receipt {
  match change {
    :insert(key, value) => tree.insert(key, value)
    :remove(key) => tree.remove(key)
  }
}

fn changed(take model: Model, change: Change) -> Model {
  match change {
    :insert(key, value) => model[key] = value
    :remove(key) => _ = model.swap_remove(key)
  }

  model
}

fn key_of(change: Change) -> u64 {
  match change {
    :insert(key, _) | :remove(key) => key
  }
}

fn entries_of(model: Model) -> List<Entry> {
  model.map((key, value) => Entry { key, value }).sorted_by(entry => entry.key)
}

// Reads the leaves' headers, and expects no more of them in use than `lines_for` allows for. It
// also expects what that relies on, since one thin pair of leaves is hidden by the others' slack.
fn expect_no_waste(tree: Tree, model: Model) {
  device = tree.device()
  var leaves = 1
  for start in 40..device.words.size - 31 by 32 { leaves += Int(device.words[start] != 0) }
  expect 1 + 4 * leaves <= lines_for(model.size)

  sizes = tree.raw_leaves().map(slots => Set.of(slots.map(entry => entry.key)).size)
  expect sizes.size == leaves
  for i in 1..leaves { expect sizes[i] >= 1 and sizes[i - 1] + sizes[i] >= 8 }
}

// Opens what a cut left, and expects all of `change` or none of it, by scan and by lookup alike.
fn expect_all_or_nothing(device: Device, before: Model, change: Change) -> (Tree, Model) {
  tree = Tree.open(device)
  expect tree.device().cost == device.cost

  key = key_of(change)
  model = if tree.get(key) == before.get(key) { copy before } else { changed(before, change) }
  expect tree.scan() == entries_of(model)
  expect tree.get(key) == model.get(key)
  for other, value in model { expect tree.get(other) == value }
  expect_no_waste(tree, model)
  (tree, model)
}

// Makes a change with no cut, and checks its receipt against the device's trace.
fn finish(edit tree: Tree, edit model: Model, change: Change) -> Receipt {
  words = copy tree.device().words
  tree.start_trace()
  receipt = apply(edit tree, change)
  expect receipt.previous == model.get(key_of(change))
  model = changed(model, change)
  expect tree.scan() == entries_of(model)
  expect not tree.device().has_unsaved_stores()
  expect_no_waste(tree, model)

  trace = tree.device().trace
  expect receipt.cost == Cost {
    stores: trace.count(event => event is :store(_, _)),
    flushes: trace.count(event => event is :flush(_)),
    fences: trace.count(event => event is :fence),
  }

  if change is :insert(_, _) and not receipt.did_split {
    for line in 0..words.size / 8 {
      is_changed = words.chunk(line, 8) != tree.device().words.chunk(line, 8)
      expect trace.count(event => event == :flush(line)) == Int(is_changed)
    }
  }

  receipt
}

// Cuts a change at each of its stores, and checks all that the device could be left with.
fn cut_everywhere(tree: Tree, model: Model, change: Change) {
  var whole = copy tree, after = copy model
  for stores in 1..=finish(edit whole, edit after, change).cost.stores {
    var cut = copy tree
    cut.cut_power_after(stores)
    expect apply(edit cut, change) fails PowerCut {}
    for device in cut.device().possible_restarts() {
      _ = expect_all_or_nothing(device, model, change)
    }
  }
}

// Returns a tree with these keys, whose device has room for this many leaves.
fn tree_and_model(keys: [Int], leaves: Int) -> (Tree, Model) {
  var tree = Tree.open(Device(1 + 4 * leaves)), model = Model()
  for key in keys {
    _ = finish(edit tree, edit model, :insert(u64(key), u64(9000 + key)))
  }

  (tree, model)
}

test "a split survives every cut, in each of three leaves and wherever the new key goes" {
  set_time_limit(120s)
  (tree, model) = tree_and_model(tens(45), 4)
  key = 10 * each(0..=45) + 5
  cut_everywhere(tree, model, :insert(u64(key), 1))
}

test "a split leaves enough keys beside a leaf that has just one" {
  (tree, model) = tree_and_model(tens(16), 3)
  key = 10 * each(0..=15) + 5
  cut_everywhere(tree, model, :insert(u64(key), 1))
}

// Cuts a change at one store, and keeps all that it had stored.
fn cut_at(edit tree: Tree, edit model: Model, change: Change, stores: Size) {
  tree.cut_power_after(stores)
  expect apply(edit tree, change) fails PowerCut {}
  restarts = tree.device().possible_restarts()
  device = restarts.first_where(each => each.words == tree.device().words) else panic("none kept")
  (tree, model) = expect_all_or_nothing(device, model, change)
}

test "a merge survives every cut, whichever leaf has the key, or a leftover duplicate" {
  set_time_limit(120s)
  left_size = each(0..8)
  var (tree, model) = tree_and_model(tens(40), 3)
  for key in tens(15)[left_size..] + tens(30)[23 - left_size..] {
    expect not finish(edit tree, edit model, :remove(u64(key))).did_merge
  }

  // The first two stores of a shift copy a leaf's last entry.
  if left_size > 0 and each(false, true) { cut_at(edit tree, edit model, :insert(5, 1), 2) }
  if left_size < 7 and each(false, true) { cut_at(edit tree, edit model, :insert(165, 1), 2) }

  for key in tens(left_size) + tens(23 - left_size)[15..] {
    var trial = copy tree
    expect trial.remove(u64(key)).did_merge
    cut_everywhere(tree, model, :remove(u64(key)))
  }
}

test "a leaf that was freed can be split into, whatever it had" {
  set_time_limit(120s)
  var (tree, model) = tree_and_model(tens(30), 2)
  for key in tens(30)[15..] {
    cut_everywhere(tree, model, :remove(u64(key)))
    _ = finish(edit tree, edit model, :remove(u64(key)))
  }

  // A split that's cut just before it commits fills the free leaf with keys again.
  cut_at(edit tree, edit model, :insert(145, 1), 14)
  for key in [5, 95, 155] { cut_everywhere(tree, model, :insert(u64(key), 2)) }
}

test "a change to the largest key survives every cut" {
  var (tree, model) = tree_and_model(tens(3), 1)
  top = u64.max_value()
  for change in [Change.insert(top, 1), :insert(top, 2), :remove(top), :insert(top, 3)] {
    cut_everywhere(tree, model, change)
    _ = finish(edit tree, edit model, change)
  }
}

// Keys come from both ends of their range, and values often repeat.
fn random_key(edit rng: random.Rng) -> u64 {
  offset = u64(rng.below(60))
  if rng.chance(0.7) { offset } else { ~offset }
}

fn random_change(edit rng: random.Rng, model: Model, is_growing: Bool) -> Change {
  key = random_key(edit rng)
  if rng.chance(0.1) { return :remove(key) }
  if not is_growing and rng.chance(0.9) { return :remove(rng.choice(model.keys()) else key) }
  :insert(key, if rng.chance(0.3) { u64(rng.below(2)) } else { rng.next() })
}

test "a long run with cut after cut agrees with a Map" (seed: Int) {
  set_time_limit(120s)
  var rng = random.new(seed)
  var (tree, model) = tree_and_model([], 31)
  for step in 0..500 {
    change = random_change(edit rng, model, is_growing: step % 250 < 150)
    var trial = copy tree
    stores = apply(edit trial, change).cost.stores
    if stores > 0 and rng.chance(0.3) {
      tree.cut_power_after(1 + rng.below(stores))
      expect apply(edit tree, change) fails PowerCut {}
      var device = tree.close()
      device.restart(rng.below(1 << 30))
      (tree, model) = expect_all_or_nothing(device, model, change)
    } else {
      _ = finish(edit tree, edit model, change)
    }

    first = random_key(edit rng)
    last = random_key(edit rng)
    limit = rng.below(40)
    in_range = entries_of(model).filter(entry => first <= entry.key <= last)
    expect tree.scan(first, last) == in_range
    expect tree.scan(first, last, limit) == in_range.first_items(limit)
  }
}
