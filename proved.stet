// The rules about power cuts, in the package's own calls. This file is only here for its proofs,
// and the package's users can't import it.

import ./directory { lookup, zeros_are_an_empty_tree }
import ./logless { Device, Tree, differs_at_most, is_all_or_nothing }

// Makes a change, which any cut that was arranged may stop at any store. Then it restarts the
// device in any way, and opens it again. A value of none removes the key. It also returns whether
// the change finished.
pub fn change_and_restart(take tree: Tree, key: u64, value: u64?, seed: Int) -> (Tree, Bool) {
  proved require tree.device().has_power()

  // What a cut leaves can always be opened.
  claim succeeds and result.0.device().has_steady_power()

  // A change that finished survives, and one that didn't either happened or didn't.
  claim if succeeds {
    result.0.get(key) == value or (not result.1 and result.0.get(key) == tree.get(key))
  }

  // No other key is touched, so all the earlier changes survive too.
  claim if succeeds {
    every other: u64 { other == key or result.0.get(other) == tree.get(other) }
  }

  spec before = tree.device().words
  is_finished = change(edit tree, key, value)
  var device = tree.close()
  proof if is_finished { device.keeps_everything() }
  device.restart(seed)
  prove differs_at_most(before, device.words, key, value)
  prove if is_finished { lookup(device.words, key) == value }
  (Tree.open(device), is_finished)
}

fn change(edit tree: Tree, key: u64, value: u64?) -> Bool {
  proved require tree.device().has_power()
  claim is_all_or_nothing((old tree).device().words, tree.device(), key, value)
  claim if result {
    lookup(tree.device().words, key) == value and not tree.device().has_unsaved_stores()
  }

  _ = if value is some(inserted) {
    tree.insert(key, inserted) catch _ { return false }
  } else {
    tree.remove(key) catch _ { return false }
  }

  true
}

// A change, with a cut at one of its stores if it makes that many, and a restart.
pub data Step { key: u64, value: u64?, stores: Size, seed: Int } where stores >= 1

// Starts with a new device, and looks a key up after any number of cuts.
pub fn get_after(lines: Size, steps: [Step], key: u64) -> u64? {
  require 5 <= lines <= 1 << 40

  // A lookup never gives another key's value, or one that nobody stored.
  claim succeeds
    and (result is none or any step in steps { step.key == key and step.value == result })

  device = Device(lines)
  proof zeros_are_an_empty_tree(device.words)
  var tree = Tree.open(device)
  for done, step in steps {
    spec found = lookup(tree.device().words, key)

    invariant tree.device().has_power()
    invariant found is none or any i in 0..done { steps[i].key == key and steps[i].value == found }

    tree.cut_power_after(step.stores)
    (tree, _) = change_and_restart(tree, step.key, step.value, step.seed)
  }

  tree.get(key)
}
