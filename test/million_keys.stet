// Grows a tree to a million keys and empties it again, with power cuts along the way.

import logless { Device, PowerCut, Tree, lines_for }
import random

const key_count = 1_000_000
const changes_between_cuts = 100_000

fn check(holds: Bool) {
  if not holds { panic("the tree doesn't have what was put in it") }
}

fn change(edit tree: Tree, key: u64, is_insert: Bool) {
  _ = if is_insert { tree.insert(key, ~key) } else { tree.remove(key) }
}

fn main() {
  var rng = random.new(1), tree = Tree.open(Device(lines_for(key_count)))
  var keys = List.filled_by(key_count, _ => rng.next())
  for is_insert in [true, false] {
    for done, key in keys {
      if done % changes_between_cuts == 0 { tree.cut_power_after(1 + rng.below(1000)) }
      change(edit tree, key, is_insert) catch PowerCut(_) {
        var device = tree.close()
        device.restart(done)
        tree = Tree.open(device)
        change(edit tree, key, is_insert)
        check(tree.scan().size == if is_insert { done + 1 } else { key_count - done - 1 })
      }
    }

    check(tree.scan().map(entry => entry.key) == if is_insert { keys.sorted() } else { [] })
    for key in keys {
      check(tree.get(key) == if is_insert { some(~key) } else { none })
    }

    rng.shuffle(edit keys)
  }

  check(tree.raw_leaves().size == 1)
}
