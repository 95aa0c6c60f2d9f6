// Raises each of a million keys on a full device, so that every boundary between leaves moves.

import logless { Device, Entry, Tree }

const key_count = 1_000_005  // This fills every leaf.

fn main() {
  leaves = key_count / 15
  entries = List.filled_by(key_count, i => Entry { key: u64(i), value: u64(i) })
  var tree = Tree.open(Device(1 + 4 * leaves)), flushes = 0
  _ = tree.insert_batch(entries)

  for entry in reverse entries { flushes += tree.raise(entry.key, entry.key + 1).cost.flushes }
  if flushes != key_count + leaves - 1 { panic("a key or a boundary didn't take one flush") }

  var device = tree.close()
  device.restart(1)
  if Tree.open(device).scan() != entries.map(entry => Entry { ..entry, key: entry.key + 1 }) {
    panic("a raise was lost")
  }
}
