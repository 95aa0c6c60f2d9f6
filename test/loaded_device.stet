// Loads a tree's words into a new device, as a program that had kept them in a file would.

import logless { Device, Tree, lines_for }

const key_count = 100_000

fn load(words: [u64], is_each_line_fenced: Bool) -> Device {
  var device = Device(words.size / 8)
  start = Clock.monotonic()
  for address, word in words { device.store(address, word) }

  // The flushes should take less time than the stores did, and the limit leaves room for noise.
  deadline = Clock.monotonic() + (Clock.monotonic() - start) * 100
  for line in 0..device.lines() {
    device.flush(line)
    if is_each_line_fenced { device.fence() }
    if Clock.monotonic() > deadline { panic("only {line} lines were flushed in time") }
  }

  device.fence()
  device
}

fn main() {
  var tree = Tree.open(Device(lines_for(key_count)))
  for key in 0..key_count { _ = tree.insert(u64(key), ~u64(key)) }

  for is_each_line_fenced in [false, true] {
    loaded = Tree.open(load(tree.device().words, is_each_line_fenced))
    if loaded.scan() != tree.scan() { panic("the loaded tree isn't the one that was kept") }
  }
}
