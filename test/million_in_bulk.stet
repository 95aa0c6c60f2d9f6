// Loads and removes a million keys with one call each, and makes small calls on the full device.

import logless { Device, Entry, Full, PowerCut, Tree }
import random

const key_count = 1_000_005  // This fills every leaf.

fn check(holds: Bool, rule: Str) {
  if not holds { panic("{rule}") }
}

fn is_refused(edit tree: Tree, batch: [Entry]) -> Bool {
  _ = tree.insert_batch(batch) catch Full(_) { return true }
  false
}

// If any of these calls read or copied the tree, they would take as long as 2,000 whole scans.
// They should take about one, and the limit leaves room for noise.
fn check_small_calls(edit tree: Tree) {
  start = Clock.monotonic()
  entries = tree.scan()
  deadline = Clock.monotonic() + (Clock.monotonic() - start) * 100
  for i in 0..key_count - 5 by 510 {
    five = entries[i..i + 5]
    check(is_refused(edit tree, [Entry { key: five[0].key + 1, value: 1 }]), "no leaf is free")
    check(tree.remove_range(five[0].key, five[4].key).removed == 5, "a small range goes")
    check(tree.insert_batch(five).added == 5, "a small batch fits where it was")
    check(Clock.monotonic() < deadline, "a small call doesn't read the whole tree")
  }
}

fn restarted(take tree: Tree) -> Tree {
  var device = tree.close()
  device.restart(1)
  Tree.open(device)
}

fn main() {
  leaves = key_count / 15
  var rng = random.new(1), tree = Tree.open(Device(1 + 4 * leaves))
  entries = List.filled_by(key_count, i => Entry { key: u64(2 * i), value: rng.next() })
  var shuffled = copy entries
  rng.shuffle(edit shuffled)

  check(tree.insert_batch(shuffled).cost.flushes == 1 + 4 * leaves, "each line is flushed once")
  check_small_calls(edit tree)
  check(tree.scan() == entries, "the tree has the batch")

  removal = tree.remove_range()
  check(removal.removed == key_count and tree.scan().is_empty(), "the whole range goes")
  check(removal.cost.flushes <= 2 * leaves + 250, "a leaf takes at most two flushes")

  tree.cut_power_after(leaves / 2)
  _ = tree.insert_batch(shuffled) catch PowerCut(_) { tree = restarted(tree) }
  kept = tree.scan()
  check(0 < kept.size < key_count and kept == entries[..kept.size], "a cut keeps the first keys")
  check(tree.insert_batch(entries[kept.size..]).existing == 0, "a loader can carry on")
  check(restarted(tree).scan() == entries, "the whole batch survives")
}
