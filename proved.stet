// The rules about power cuts, in the package's own calls. This file is only here for its proofs,
// and the package's users can't import it.

import ./directory { lookup, zeros_are_an_empty_tree }
import ./logless {
  Device, Full, Tree, is_all_or_nothing, is_dense, is_outcome, key_count, lines_for,
  zeros_are_dense,
}

// Makes a change, which any cut that was arranged may stop at any store. Then it restarts the
// device in any way, and opens it again. A value of none removes the key. It also returns whether
// the change finished.
pub fn change_and_restart(take tree: Tree, key: u64, value: u64?, seed: Int) -> (Tree, Bool) {
  proved require tree.device().has_power()

  // What a cut leaves can always be opened.
  claim succeeds and result.0.device().has_steady_power()

  // A change that finished survives, and one that didn't either happened or didn't.
  claim if succeeds {
    result.0.get(key) == value or (not result.1 and result.0.get(key) == tree.get(key))
  }

  // No other key is touched, so all the earlier changes survive too.
  claim if succeeds {
    every other: u64 { other == key or result.0.get(other) == tree.get(other) }
  }

  // The same of the words, which also stay dense.
  claim if succeeds {
    is_outcome(tree.device().words, result.0.device().words, key, value)
  }

  spec before = tree.device().words
  is_finished = change(edit tree, key, value)
  var device = tree.close()
  proof if is_finished { device.keeps_everything() }
  device.restart(seed)
  prove is_outcome(before, device.words, key, value)
  (Tree.open(device), is_finished)
}

fn change(edit tree: Tree, key: u64, value: u64?) -> Bool {
  proved require tree.device().has_power()
  claim is_all_or_nothing((old tree).device().words, tree.device(), key, value)
  claim if result {
    lookup(tree.device().words, key) == value and not tree.device().has_unsaved_stores()
  }

  _ = if value is some(inserted) {
    tree.insert(key, inserted) catch _ { return false }
  } else {
    tree.remove(key) catch _ { return false }
  }

  true
}

// A change, with a cut at one of its stores if it makes that many, and a restart.
pub data Step { key: u64, value: u64?, stores: Size, seed: Int } where stores >= 1

// Starts with a new device, and returns the tree after any number of changes and cuts.
pub fn tree_after(lines: Size, steps: [Step]) -> Tree {
  require 5 <= lines <= 1 << 53
  claim succeeds and result.device().lines() == lines and is_dense(result.device().words)

  // A lookup never gives another key's value, or one that nobody stored.
  claim if succeeds {
    every key: u64 {
      if result.get(key) is some(value) {
        any step in steps { step.key == key and step.value == value }
      }
    }
  }

  device = Device(lines)
  proof zeros_are_an_empty_tree(device.words)
  proof zeros_are_dense(device.words)
  var tree = Tree.open(device)
  for step in steps {
    tree.cut_power_after(step.stores)
    (tree, _) = change_and_restart(tree, step.key, step.value, step.seed)
  }

  tree
}

// Tries one more insertion on a device of `lines_for(keys)`, and returns the tree if it's refused.
pub fn tree_that_refuses(keys: Size, steps: [Step], key: u64, value: u64) -> Tree? {
  require keys <= 1 << 52

  // It's only refused if the key is new, and the tree already has that many.
  claim if succeeds and result is some(tree) {
    tree.get(key) is none and key_count(tree.device().words) >= keys
  }

  var tree = tree_after(lines_for(keys), steps)
  _ = tree.insert(key, value) catch Full(_) { return tree }
  none
}
