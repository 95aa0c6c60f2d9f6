// Checks single insertions, removals and reads by example. tests/ has the rest.

import ./tests/helpers { pairs, reopened, span, tens, tree_of, tree_on, with_value }

fn keys(entries: [Entry]) -> List<u64> { entries.map(entry => entry.key) }

test "a value can be inserted, replaced and found after a restart" {
  var tree = tree_of(5, [])
  expect tree.get(0) is none and tree.scan().is_empty()
  expect tree.insert(0, 0).previous is none
  expect tree.insert(7, 70).previous is none
  expect tree.insert(7, 71).previous == 70

  tree = reopened(tree)
  expect tree.get(0) == 0 and tree.get(7) == 71 and tree.get(8) is none
}

test "a scan includes both ends of its range, and stops at its limit" {
  tree = tree_of(5, [40, 10, 30, 20])
  expect keys(tree.scan()) == [10, 20, 30, 40]
  expect keys(tree.scan(20, 30)) == [20, 30]
  expect keys(tree.scan(11, 39)) == [20, 30]
  expect keys(tree.scan(20, limit: 2)) == [20, 30]
  expect tree.scan(30, 20).is_empty() and tree.scan(limit: 0).is_empty()
}

test "an insertion reports its stores, flushes and fences" {
  var tree = tree_of(5, [10, 20, 30])
  expect tree.insert(40, 1).cost == Cost { stores: 2, flushes: 1, fences: 1 }
  expect tree.insert(5, 1).cost == Cost { stores: 10, flushes: 2, fences: 2 }
  expect tree.insert(5, 2).cost == Cost { stores: 1, flushes: 1, fences: 1 }
  expect tree.insert(5, 2).cost == Cost {}
}

test "a stopped trace keeps what it has, even through a restart, until it's started again" {
  var tree = tree_of(5, [10, 20, 30])
  tree.start_trace()
  _ = tree.insert(40, 1)
  for _ in 0..2 { tree.stop_trace() }
  recorded: List<Event> = [:store(17, 1), :store(16, ~40), :flush(2), :fence]
  expect tree.device().trace == recorded

  expect tree.insert(50, 1).cost == Cost { stores: 2, flushes: 1, fences: 1 }
  tree = reopened(tree)
  _ = tree.insert(60, 1)
  expect tree.device().trace == recorded

  tree.start_trace()
  expect tree.device().trace.is_empty()
  _ = tree.insert(10, 2)
  expect tree.device().trace == [:store(11, 2), :flush(1), :fence]
}

test "a trace can be stopped without power" {
  var tree = tree_of(5, [10])
  tree.start_trace()
  tree.cut_power_after(1)
  expect tree.insert(10, 2) fails PowerCut {}
  tree.stop_trace()

  tree = reopened(tree)
  _ = tree.insert(20, 1)
  expect tree.device().trace == [:store(11, 2)]
}

test "a full device refuses a new key and stays as it was" {
  var tree = tree_of(5, span(0, 14).map(key => 2 * key))
  tree.start_trace()
  expect tree.insert(3, 1) fails Full {}
  expect tree.insert(99, 1) fails Full {}
  expect tree.device().trace.is_empty()
  expect tree.insert(2, 1) succeeds
}

test "a refusal says why" {
  expect "{Full {}}" == "the device has no room for another leaf"
  expect "{CannotRaise {}}" == "a key can't be lowered, or reach the next key or the largest one"
}

test "nothing works from a cut until the device is restarted" {
  var tree = tree_of(5, [10])
  tree.cut_power_after(1)
  expect tree.insert(5, 1) fails PowerCut {}
  expect tree.insert(10, 10) fails PowerCut {}
  expect tree.remove(99) fails PowerCut {}
  expect tree.get(10) fails PowerCut {}
  expect tree.scan() fails PowerCut {}
  expect Tree.open(tree.device()) fails PowerCut {}
  expect keys(reopened(tree).scan()) == [10]
}

test "a cut that was arranged outlasts closing and opening, but not a restart" {
  var tree = tree_on(Device(5), with_value([10], 1))
  tree.cut_power_after(3)
  _ = tree.insert(20, 1)
  is_restarted = each(false, true)
  tree = if is_restarted { reopened(tree) } else { Tree.open(tree.close()) }
  expect tree.insert(20, 1).cost == Cost {} and tree.remove(99).cost == Cost {}

  if is_restarted {
    expect tree.insert(30, 1) succeeds
    expect tree.device().cost == Cost { stores: 6, flushes: 3, fences: 3 }
  } else {
    expect tree.insert(30, 1) fails PowerCut {}
    expect tree.device().cost == Cost { stores: 5, flushes: 2, fences: 2 }
  }
}

test "a tree and its copy each have their own device, which only close gives back" {
  given = Device(5)
  var tree = Tree.open(given)
  _ = tree.insert(1, 1)
  var other = copy tree
  _ = other.insert(2, 1)

  expect Tree.open(given).scan().is_empty()
  expect keys(Tree.open(tree.close()).scan()) == [1]
  expect keys(Tree.open(other.close()).scan()) == [1, 2]
}

// The cut comes at the store that commits a split, so the levels above the leaves are out of date.
test "the leaves aren't shown after a cut" {
  var tree = tree_of(9, span(0, 14))
  tree.cut_power_after(4)
  expect tree.insert(99, 1) fails PowerCut {}
  expect tree.device().words[40] == 99
  expect tree.raw_leaves() fails PowerCut {}
}

test "a split flushes two lines of the new leaf, and the old leaf only for the new key" {
  var tree = tree_of(13, tens(16))  // This has split once.
  var other = copy tree
  expect tree.insert(145, 1)
    == Receipt { previous: none, cost: Cost { stores: 15, flushes: 2, fences: 2 }, did_split: true }
  expect other.insert(75, 1).cost == Cost { stores: 19, flushes: 3, fences: 3 }
  expect keys(reopened(tree).scan(85, 145)) == [90, 100, 110, 120, 130, 140, 145]
  expect keys(reopened(other).scan(70, limit: 4)) == [70, 75, 80, 90]
}

test "keys that arrive in order take one flush each, and fill their leaves" {
  var tree = tree_of(41, [])
  for key in 0..150 {
    is_first_split = key == 15
    expect tree.insert(u64(key), 1).cost.flushes == 1 + Int(is_first_split)
  }

  expect tree.insert(150, 1) fails Full {}
}

test "a removal reports the value and its cost, and frees a slot" {
  var tree = tree_on(Device(5), List.filled_by(15, i => Entry { key: u64(i), value: ~u64(i) }))
  expect tree.remove(99) == Receipt { previous: none, cost: Cost {} }
  expect tree.remove(14)
    == Receipt { previous: ~14, cost: Cost { stores: 1, flushes: 1, fences: 1 } }
  expect tree.remove(0).cost == Cost { stores: 27, flushes: 4, fences: 4 }
  expect tree.insert(99, 1) succeeds
  expect keys(reopened(tree).scan(limit: 2)) == [1, 2]
}

test "keys that a split left behind don't come back when their range does" {
  var tree = tree_of(9, span(1, 15) + [0])
  for key in 9..15 { expect not tree.remove(u64(key)).did_merge }
  expect tree.remove(15).did_merge
  expect keys(tree.scan(7)) == [7, 8]
  expect keys(reopened(tree).scan(7)) == [7, 8]
}

test lines_for {
  0         => 5
  7         => 5
  8         => 13
  100       => 101
  1_000_000 => 1_000_005
}

// Each key goes just past the end of the same full leaf, which mustn't get a new leaf every time.
test "a device of lines_for takes keys that fall towards a full leaf" {
  var tree = tree_of(lines_for(100), span(1, 15))
  for i in 0..85 { expect tree.insert(u64(1000 - i), 1) succeeds }
}

test "past the keys that lines_for allowed for, what was removed may not fit again" {
  var tree = tree_of(lines_for(16), span(0, 74))
  removed = tree.scan(5, 54)
  _ = tree.remove_range(5, 54)
  expect tree.insert_batch(removed) fails Full {}
}

test "a queue runs for ever on a small device" {
  var tree = tree_of(lines_for(20), [])
  for key in 0..2000 {
    if key >= 20 { expect tree.remove(u64(key - 20)).previous == u64(key - 20) }
    _ = tree.insert(u64(key), u64(key))
  }
}

test "leaves that are thinned out make room for other keys" {
  var tree = tree_of(lines_for(300), span(0, 299))
  is_ascending = each(true, false)
  for round in 0..10 {
    present = keys(tree.scan())
    for i, key in if is_ascending { present } else { present.reversed() } {
      if i % 15 != 0 { _ = tree.remove(key) }
    }

    for i in 0..280 { _ = tree.insert(u64(1000 * (round + 1) + i), 1) }
  }

  expect tree.scan().size == 300
}

test "the largest key is a key like any other" {
  top = u64.max_value()
  var tree = reopened(tree_on(Device(5), pairs([(top, 0), (top - 1, 1), (0, top)])))
  expect tree.get(top) == 0 and tree.get(top - 1) == 1
  expect keys(tree.scan()) == [0, top - 1, top]
  expect keys(tree.scan(top)) == [top]
  expect keys(tree.scan(last: top - 1)) == [0, top - 1]
  expect keys(tree.scan(limit: 2)) == [0, top - 1]
  expect tree.remove(top).previous == 0
  expect reopened(tree).get(top) is none
}
