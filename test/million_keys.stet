// Grows a tree to a million keys and empties it again, with power cuts along the way.

import logless { Device, PowerCut, Tree, lines_for }
import random

const key_count = 1_000_000
const changes_between_cuts = 100_000

fn check(holds: Bool) {
  if not holds { panic("the tree doesn't have what was put in it") }
}

fn change(edit tree: Tree, key: u64, is_insert: Bool) {
  _ = if is_insert { tree.insert(key, ~key) } else { tree.remove(key) }
}

// A scan that didn't stop would read half of the tree on average, so these would take as long as
// 2,000 whole scans. They should take far less than one, and the limit leaves room for noise.
fn check_short_scans(tree: Tree) {
  start = Clock.monotonic()
  entries = tree.scan()
  deadline = Clock.monotonic() + (Clock.monotonic() - start) * 100
  for i in 0..key_count by key_count / 2000 {
    ten = entries[i..i + 10]
    check(tree.scan(ten[0].key, last: ten[9].key) == ten)
    check(tree.scan(ten[0].key, limit: 10) == ten)
    if Clock.monotonic() > deadline { panic("a short scan reads too much of the tree") }
  }
}

fn main() {
  var rng = random.new(1), tree = Tree.open(Device(lines_for(key_count)))
  var keys = List.filled_by(key_count, _ => rng.next())
  for is_insert in [true, false] {
    for done, key in keys {
      if done % changes_between_cuts == 0 { tree.cut_power_after(1 + rng.below(1000)) }
      change(edit tree, key, is_insert) catch PowerCut(_) {
        var device = tree.close()
        device.restart(done)
        tree = Tree.open(device)
        change(edit tree, key, is_insert)
        check(tree.scan().size == if is_insert { done + 1 } else { key_count - done - 1 })
      }
    }

    check(tree.scan().map(entry => entry.key) == if is_insert { keys.sorted() } else { [] })
    for key in keys {
      check(tree.get(key) == if is_insert { some(~key) } else { none })
    }

    if is_insert { check_short_scans(tree) }
    rng.shuffle(edit keys)
  }

  check(tree.raw_leaves().size == 1)
}
