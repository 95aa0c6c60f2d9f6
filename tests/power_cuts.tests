// Cuts single insertions and removals, from outside the package, and checks them against a Map.

import logless { Device, Entry, Receipt, Tree }
import random
import ./helpers {
  cut_somewhere, expect_entries, expect_finished, expect_one_flush_per_change, largest, tens,
  trees_after_cuts, with_duplicate, with_unfinished_insertion,
}

type Model = Map<u64, u64>
type Change = insert(u64, u64) | remove(u64)

fn apply(edit tree: Tree, change: Change) -> Receipt {
  match change {
    :insert(key, value) => tree.insert(key, value)
    :remove(key) => tree.remove(key)
  }
}

fn changed(take model: Model, change: Change) -> Model {
  match change {
    :insert(key, value) => model[key] = value
    :remove(key) => _ = model.swap_remove(key)
  }

  model
}

fn key_of(change: Change) -> u64 {
  match change {
    :insert(key, _) | :remove(key) => key
  }
}

fn entries_of(model: Model) -> List<Entry> {
  model.map((key, value) => Entry { key, value }).sorted_by(entry => entry.key)
}

// Expects a tree that was cut to have all of `change` or none of it, and returns its model.
fn expect_all_or_nothing(tree: Tree, before: Model, change: Change) -> Model {
  key = key_of(change)
  model = if tree.get(key) == before.get(key) { copy before } else { changed(before, change) }
  expect_entries(tree, entries_of(model))
  expect tree.get(key) == model.get(key)
  model
}

// Makes a change with no cut, and checks the tree, the receipt and the limit on flushes.
fn finish_change(edit tree: Tree, edit model: Model, change: Change) -> Receipt {
  before = copy tree.device()
  tree.start_trace()
  receipt = apply(edit tree, change)
  expect receipt.previous == model.get(key_of(change))
  model = changed(model, change)
  expect tree.scan() == entries_of(model)
  expect_finished(tree, receipt.cost)
  if change is :insert(_, _) and not receipt.did_split {
    expect_one_flush_per_change(before, tree.device())
  }

  receipt
}

fn cut_change_everywhere(tree: Tree, model: Model, change: Change) {
  var whole = copy tree, after = copy model
  _ = finish_change(edit whole, edit after, change)
  for restarted in trees_after_cuts(tree, (edit cut) => apply(edit cut, change).cost) {
    _ = expect_all_or_nothing(restarted, model, change)
  }
}

// Returns a tree with these keys, whose device has room for this many leaves.
fn tree_and_model(keys: [Int], leaves: Int) -> (Tree, Model) {
  var tree = Tree.open(Device(1 + 4 * leaves)), model = Model()
  for key in keys {
    _ = finish_change(edit tree, edit model, :insert(u64(key), u64(9000 + key)))
  }

  (tree, model)
}

test "a split survives every cut, in each of three leaves and wherever the new key goes" {
  set_time_limit(120s)
  (tree, model) = tree_and_model(tens(45), 4)
  key = 10 * each(0..=45) + 5
  cut_change_everywhere(tree, model, :insert(u64(key), 1))
}

test "a split leaves enough keys beside a leaf that has just one" {
  (tree, model) = tree_and_model(tens(16), 3)
  key = 10 * each(0..=15) + 5
  cut_change_everywhere(tree, model, :insert(u64(key), 1))
}

test "a merge survives every cut, whichever leaf has the key, or a leftover duplicate" {
  set_time_limit(120s)
  left_size = each(0..8)
  var (tree, model) = tree_and_model(tens(40), 3)
  for key in tens(15)[left_size..] + tens(30)[23 - left_size..] {
    expect not finish_change(edit tree, edit model, :remove(u64(key))).did_merge
  }

  if left_size > 0 and each(false, true) { tree = with_duplicate(tree, 5) }
  if left_size < 7 and each(false, true) { tree = with_duplicate(tree, 165) }

  for key in tens(left_size) + tens(23 - left_size)[15..] {
    var trial = copy tree
    expect trial.remove(u64(key)).did_merge
    cut_change_everywhere(tree, model, :remove(u64(key)))
  }
}

test "a leaf that was freed can be split into, whatever it had" {
  set_time_limit(120s)
  var (tree, model) = tree_and_model(tens(30), 2)
  for key in tens(30)[15..] {
    cut_change_everywhere(tree, model, :remove(u64(key)))
    _ = finish_change(edit tree, edit model, :remove(u64(key)))
  }

  // A split that's cut just before it commits fills the free leaf with keys again.
  tree = with_unfinished_insertion(tree, 145, stores: 14)
  for key in [5, 95, 155] { cut_change_everywhere(tree, model, :insert(u64(key), 2)) }
}

test "a change to the largest key survives every cut" {
  var (tree, model) = tree_and_model(tens(3), 1)
  for change in [
    Change.insert(largest, 1),
    :insert(largest, 2),
    :remove(largest),
    :insert(largest, 3),
  ] {
    cut_change_everywhere(tree, model, change)
    _ = finish_change(edit tree, edit model, change)
  }
}

// Keys come from both ends of their range, and values often repeat.
fn random_key(edit rng: random.Rng) -> u64 {
  offset = u64(rng.below(60))
  if rng.chance(0.7) { offset } else { ~offset }
}

fn random_change(edit rng: random.Rng, model: Model, is_growing: Bool) -> Change {
  key = random_key(edit rng)
  if rng.chance(0.1) { return :remove(key) }
  if not is_growing and rng.chance(0.9) { return :remove(rng.choice(model.keys()) else key) }
  :insert(key, if rng.chance(0.3) { u64(rng.below(2)) } else { rng.next() })
}

test "a long run with cut after cut agrees with a Map" (seed: Int) {
  set_time_limit(120s)
  var rng = random.new(seed)
  var (tree, model) = tree_and_model([], 31)
  for step in 0..500 {
    change = random_change(edit rng, model, is_growing: step % 250 < 150)
    if changed(model, change) != model and rng.chance(0.3) {
      cut_somewhere(edit rng, edit tree, (edit cut) => apply(edit cut, change).cost)
      model = expect_all_or_nothing(tree, model, change)
    } else {
      _ = finish_change(edit tree, edit model, change)
    }

    first = random_key(edit rng)
    last = random_key(edit rng)
    limit = rng.below(40)
    in_range = entries_of(model).filter(entry => first <= entry.key <= last)
    expect tree.scan(first, last) == in_range
    expect tree.scan(first, last, limit) == in_range.first_items(limit)
  }
}
