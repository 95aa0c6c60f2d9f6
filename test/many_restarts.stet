// Opens every restart of a cut batch, on a device where a list of them would take 10 GB.

import logless { Device, Entry, PowerCut, Tree, lines_for }
import unix { Process }

fn main() {
  var tree = Tree.open(Device(lines_for(30_000)))
  for key in u64(0)..30 { _ = tree.insert(key, 1) }
  entries = tree.scan()

  tree.cut_power_after(30)
  batch = List.filled_by(15, i => Entry { key: u64(100 + i), value: 1 })
  _ = tree.insert_batch(batch) catch PowerCut(_) {}

  var count = 0
  for restarted in tree.device().restarts() {
    if Tree.open(restarted).scan() != entries { panic("restart {count} has other entries") }
    count += 1
  }

  if count != 5_103 { panic("there were {count} restarts") }
  :ok(_, _, peak) = Process.resource_usage() else panic("the peak memory isn't known")
  if peak >= 100_000_000 { panic("the restarts took {peak} bytes") }
}
