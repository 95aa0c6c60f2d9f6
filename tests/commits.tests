// Checks the exact steps by which one leaf takes over another's keys, from outside the package.

import logless { Cost, Device, Receipt, Tree }
import ./helpers { largest, tens, tree_on, with_value }

// The last insertion splits off the keys from 80 on, to the leaf at address 40. The first leaf
// still has some of them in its vacant slots.
fn split_tree() -> Tree { tree_on(Device(9), with_value([0] + tens(14) + [5], 1)) }

test "a raise clears the vacant slots, then moves the boundary, and then stores its key" {
  var tree = split_tree()
  for key in [u64(80), 90] { _ = tree.remove(key) }
  tree.start_trace()
  _ = tree.raise(70, 95)

  trace = tree.device().trace
  expect trace[..3] == [:store(28, 0), :flush(3), :fence]
  expect trace[3..6] == [:store(40, 100), :flush(5), :fence]
  expect trace[6..] == [:store(26, largest - 95), :flush(3), :fence]
}

test "a range removal clears the vacant slots with one fence, and then frees the next leaf" {
  var tree = split_tree()
  tree.start_trace()
  _ = tree.remove_range(75)

  trace = tree.device().trace
  expect trace[..5] == [:store(38, 0), :store(36, 0), :store(34, 0), :store(32, 0), :flush(4)]
  expect trace[5..9] == [:store(30, 0), :store(28, 0), :flush(3), :fence]
  expect trace[9..] == [:store(40, 0), :flush(5), :fence]
}

test "a merge moves the next leaf's entries, frees it, and then removes its key" {
  var tree = split_tree()
  for key in tens(13)[7..] + [0, 5] { _ = tree.remove(u64(key)) }

  expect tree.remove(70)
    == Receipt { previous: 1, cost: Cost { stores: 10, flushes: 5, fences: 4 }, did_merge: true }
  expect tree.raw_leaves() == [with_value(tens(6) + [140], 1)]
}
