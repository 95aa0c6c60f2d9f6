// Opens copies of a device that are shorter or longer than it is.

import logless { CannotRaise, Cost, Device, Full, OpenError, Tree }
import random
import ./helpers {
  copy_of, cut_somewhere, largest, span, tree_on, trees_after_cuts, with_value, written_by_hand,
}

fn expect_damaged_copy(tree: Tree, lines: Size) {
  expect Tree.open(copy_of(tree.device(), lines)) fails OpenError.damaged
}

fn expect_damaged_or_same_copy(tree: Tree, lines: Size) {
  copied = Tree.open(copy_of(tree.device(), lines)) catch OpenError.damaged { return }
  expect copied.scan() == tree.scan()
}

type Call = insert | remove | batch | range | raise

// `width` says how many keys a batch or a range takes, and is also the value that's inserted.
fn make_call(edit tree: Tree, call: Call, key: Int, width: Int) -> Cost {
  match call {
    :insert => tree.insert(u64(key), u64(width)).cost
    :remove => tree.remove(u64(key)).cost
    :batch => tree.insert_batch(with_value(span(key, key + width - 1), u64(width))).cost
    :range => tree.remove_range(u64(key), u64(key + width - 1)).cost
    :raise => tree.raise(u64(key), u64(key + 1)).cost
  }
}

test "a copy that would show what a split left behind is refused" {
  var tree = tree_on(Device(21), with_value(span(0, 15).reversed(), 1))
  _ = tree.remove(12)
  _ = tree.insert(13, 2)
  expect_damaged_copy(tree, 5)
  expect Tree.open(copy_of(tree.device(), 4)) fails OpenError.too_small

  whole = Tree.open(copy_of(tree.device(), 21))
  expect whole.scan().size == 15
  expect whole.get(9) == 1 and whole.get(13) == 2 and whole.get(12) is none
}

test "a copy that lacks a leaf is refused, after single keys or a batch" {
  var tree = tree_on(Device(21), with_value(span(0, 44), 1))
  if each(false, true) {
    tree = Tree.open(Device(21))
    _ = tree.insert_batch(with_value(span(0, 44), 1))
  }

  for lines in 5..=12 { expect_damaged_copy(tree, lines) }
  for lines in 13..=20 { expect_damaged_or_same_copy(tree, lines) }
}

test "a short copy is refused once the first split has happened, wherever that was cut" {
  tree = tree_on(Device(21), with_value(span(0, 14), 1))
  call = each(Call.insert, :batch)
  for restarted in trees_after_cuts(tree, (edit cut) => make_call(edit cut, call, 15, 1)) {
    has_split = restarted.get(15) is not none
    expect restarted.scan() == with_value(span(0, 14 + Int(has_split)), 1)
    missing = with_value(if has_split { [] } else { [15] }, 1)
    expect_damaged_copy(tree_on(restarted.device(), missing), 5)
  }
}

test "an earlier version's device is protected from its next split, and so is a longer copy" {
  var stores: List<(Size, u64)> = [(40, 15), (42, largest - 15), (43, 7)]
  for i in 0..15 {
    stores.extend([(10 + 2 * i, largest - u64(i)), (11 + 2 * i, 7)])
  }

  existing = written_by_hand(Device(13), stores)
  var tree = Tree.open(existing)
  expect tree.scan() == with_value(span(0, 15), 7) and tree.device().cost == existing.cost

  tree = tree_on(existing, with_value(span(16, 44), 1))
  expect_damaged_copy(tree, 9)

  longer = copy_of(tree.device(), 21)
  expect Tree.open(longer).scan() == with_value(span(0, 15), 7) + with_value(span(16, 44), 1)
  expect_damaged_copy(tree_on(longer, with_value(span(45, 59), 1)), 13)
}

test "only the first split on a new or lengthened device costs one more of each" {
  first_split = Cost { stores: 4, flushes: 2, fences: 2 }
  later_split = Cost { stores: 3, flushes: 1, fences: 1 }
  var tree = tree_on(Device(21), with_value(span(0, 13), 1))
  expect tree.insert(14, 1).cost == Cost { stores: 2, flushes: 1, fences: 1 }
  expect tree.insert(15, 1).cost == first_split

  tree = tree_on(tree.close(), with_value(span(16, 29), 1))
  expect tree.insert(30, 1).cost == later_split
  tree = tree_on(copy_of(tree.device(), 25), with_value(span(31, 44), 1))
  expect tree.insert(45, 1).cost == first_split
  tree = tree_on(tree.close(), with_value(span(46, 59), 1))
  expect tree.insert(60, 1).cost == later_split
}

test "no short copy opens with other entries, after any calls, cuts and lengthening" (seed: Int) {
  set_time_limit(120s)
  var rng = random.new(seed), tree = Tree.open(Device(5 + rng.below(17)))
  for _ in 0..100 {
    call = Call.all[rng.below(Call.all.size)]
    key = rng.below(150)
    width = 1 + rng.below(40)
    {
      if rng.chance(0.5) {
        cut_somewhere(edit rng, edit tree, (edit cut) => make_call(edit cut, call, key, width))
      } else {
        _ = make_call(edit tree, call, key, width)
      }
    } catch Full(_) | CannotRaise(_) {}

    if rng.chance(0.05) {
      longer = Tree.open(copy_of(tree.device(), tree.device().lines() + rng.below(10)))
      expect longer.scan() == tree.scan()
      tree = longer
    }

    for lines in 5..tree.device().lines() { expect_damaged_or_same_copy(tree, lines) }
  }
}
