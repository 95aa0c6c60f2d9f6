// Checks range removals from outside the package, against a filtered scan.

import logless { Cost, Device, Entry, PowerCut, RangeReceipt, Tree, lines_for }
import ./helpers {
  entries_for, expect_finished, largest, span, tree_of, tree_on, trees_after_cuts, with_duplicate,
  with_value,
}

fn is_inside(entry: Entry, first: u64, last: u64) -> Bool { first <= entry.key <= last }

// Removes a range with no cut, and checks the tree, the receipt and the limit on flushes.
pub fn finish_removal(edit tree: Tree, first: u64, last: u64) -> RangeReceipt {
  before = tree.scan()
  leaves = tree.raw_leaves().count(slots => slots.any(entry => is_inside(entry, first, last)))
  tree.start_trace()
  receipt = tree.remove_range(first, last)
  expect tree.scan() == before.filter(entry => not is_inside(entry, first, last))
  expect receipt.removed == before.count(entry => is_inside(entry, first, last))
  expect receipt.cost.flushes <= 2 * leaves + 250
  expect receipt.removed > 0 or receipt.cost == Cost {}
  expect_finished(tree, receipt.cost)
  receipt
}

// Expects `after` to be `before` without some keys of the range.
pub fn expect_partly_removed(before: [Entry], after: Tree, first: u64, last: u64) {
  expect after.scan()
    == before.filter(entry => not is_inside(entry, first, last) or after.get(entry.key) is not none)
}

fn cut_removal_everywhere(tree: Tree, first: u64, last: u64) {
  before = tree.scan()
  for restarted in trees_after_cuts(tree, (edit cut) => cut.remove_range(first, last).cost) {
    expect_partly_removed(before, restarted, first, last)
    var again = copy restarted
    _ = finish_removal(edit again, first, last)
  }
}

test "a range includes both ends, either may be left out, and one with no keys costs nothing" {
  var tree = tree_of(5, [0, 5, 9])
  _ = tree.insert(largest, largest)
  nothing = RangeReceipt { removed: 0, cost: Cost {} }
  expect tree.remove_range(6, 8) == nothing
  expect tree.remove_range(9, 5) == nothing
  expect tree.remove_range(9).removed == 2
  expect tree.scan() == entries_for([0, 5])
  expect tree.remove_range(last: 0).removed == 1
  expect tree.scan() == entries_for([5])
}

test "the largest key goes only with a range that includes it" {
  var tree = tree_of(13, span(0, 39))
  for key in [largest - 1, largest] { _ = tree.insert(key, 1) }
  first = each(u64(3), largest)
  last = each(u64(0), largest - 1, largest)
  cut_removal_everywhere(tree, first, last)
  _ = finish_removal(edit tree, first, last)
}

test "expiring the oldest keys takes about one flush for each leaf" {
  var tree = tree_of(lines_for(30_000), span(0, 29_999))
  receipt = tree.remove_range(0, 9_999)
  expect receipt.removed == 10_000 and receipt.cost.flushes <= 1_584
  expect tree.scan() == entries_for(span(10_000, 29_999))
}

test "a range removal survives every cut, whichever way its keys arrived" {
  set_time_limit(120s)
  keys = span(0, 99)
  cut_removal_everywhere(tree_of(lines_for(100), each(keys, keys.reversed())), 10, 89)
}

test "a cut may leave a range's smallest keys and take later ones" {
  var tree = tree_on(Device(21), with_value(span(0, 59), 1))
  tree.cut_power_after(1)
  expect tree.remove_range(0, 49) fails PowerCut {}

  var trees = tree.device().possible_restarts().map(device => Tree.open(device))
  expect trees.map(restarted => restarted.scan())
    == [with_value(span(0, 14) + span(30, 59), 1), with_value(span(0, 59), 1)]
  for number, edit restarted in trees {
    expect restarted.remove_range(0, 49).removed == [35, 50][number]
    expect restarted.scan() == with_value(span(50, 59), 1)
  }
}

// Returns a tree whose leaves have these numbers of keys. Leaf n starts at the key 150 * n.
fn tree_with_sizes(sizes: [Int]) -> Tree {
  var tree = tree_of(1 + 4 * sizes.size, span(0, 15 * sizes.size - 1).map(key => 10 * key))
  for number, size in sizes {
    for slot in size..15 { _ = tree.remove(u64(150 * number + 10 * slot)) }
  }

  expect tree.raw_leaves().map(slots => slots.size) == sizes
  tree
}

test "no cut leaves two thin leaves side by side" {
  set_time_limit(120s)
  sizes: List<Int> = each([0, 8, 1, 7, 1, 7, 1], [1, 7, 1, 7, 1, 7], [4, 4, 5, 3, 6, 2, 7, 1, 7])
  cut_removal_everywhere(tree_with_sizes(sizes), each(u64(0), 5, 155), each(u64(599), 755, largest))
}

test "a range removal works on leaves that have duplicates" {
  set_time_limit(120s)
  var tree = tree_with_sizes([9, 4, 14, 6])
  for number in 0..4 { tree = with_duplicate(tree, u64(150 * number + 5)) }
  cut_removal_everywhere(tree, each(u64(0), 30, 80), each(u64(449), 480, largest))
}

test "long runs of thin leaves stay within the limit on flushes" {
  size = each(1..=7)
  var tree = tree_with_sizes(List.filled_by(300, i => if i % 2 == 0 { size } else { 8 - size }))
  _ = finish_removal(edit tree, 5, 44_000)
}

test "the leaves that a range removal frees can be used again" {
  var tree = tree_of(41, [])
  for round in 0..3 {
    for key in 0..150 { _ = tree.insert(u64(1000 * round + key), 1) }
    expect finish_removal(edit tree, 0, largest).removed == 150
  }
}

test "a range removal fails without power, even if it has nothing to do" {
  var tree = tree_of(5, [10])
  tree.cut_power_after(1)
  expect tree.remove_range() fails PowerCut {}
  expect tree.remove_range(9, 5) fails PowerCut {}
}
