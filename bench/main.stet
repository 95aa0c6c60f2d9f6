// Times each operation, and counts its flushes and fences. The argument is the number of keys.

import logless { CannotRaise, Device, Entry, Full, PowerCut, Tree, lines_for }
import random

// Runs `work`, which makes `count` operations, and prints their averages.
fn measure(
  name: Str,
  edit tree: Tree,
  count: Int,
  work: fn(edit Tree) fails CannotRaise | Full | PowerCut,
) {
  earlier = tree.device().cost
  start = Clock.monotonic()
  work(edit tree)
  nanoseconds = (Clock.monotonic() - start).micros() * 1000
  cost = tree.device().cost.since(earlier)
  columns = [nanoseconds, cost.flushes, cost.fences].map(
    total => (F64(total) / F64(count)).to_fixed(2).pad_start(10)
  )
  Console.print("{name.pad_end(20)}{columns.join("")}")
}

fn run(order: Str, keys: [u64]) {
  var tree = Tree.open(Device(lines_for(keys.size)))
  measure("insert, {order}", edit tree, keys.size, (edit index) => {
    for key in keys { _ = index.insert(key, ~key) }
  })

  start = Clock.monotonic()
  tree = Tree.open(tree.close())
  opening = Clock.monotonic() - start

  measure("get", edit tree, keys.size, (edit index) => {
    for key in keys {
      if index.get(key) != ~key { panic("a key was lost") }
    }
  })

  measure("scan, per entry", edit tree, keys.size, (edit index) => {
    if index.scan().size != keys.size { panic("a scan missed or repeated a key") }
  })

  measure("remove", edit tree, keys.size, (edit index) => {
    for key in keys {
      if index.remove(key).previous != ~key { panic("a key was lost") }
    }
  })

  Console.print("opening took {opening}\n")
}

// Measures a batch, and then the same keys one at a time.
fn compare_batch(name: Str, tree: Tree, batch: [Entry]) {
  var together = copy tree, singly = copy tree
  measure(name, edit together, batch.size, (edit index) => { _ = index.insert_batch(batch) })
  measure("  one at a time", edit singly, batch.size, (edit index) => {
    for entry in batch { _ = index.insert(entry.key, entry.value) }
  })
}

// Measures removing these entries, which are in order, by ranges of `size` and then one at a time.
fn compare_ranges(name: Str, tree: Tree, entries: [Entry], size: Size) {
  var together = copy tree, singly = copy tree
  measure(name, edit together, entries.size, (edit index) => {
    for part in entries.chunks(size) {
      _ = index.remove_range(part[0].key, part[part.size - 1].key)
    }
  })

  measure("  one at a time", edit singly, entries.size, (edit index) => {
    for entry in entries { _ = index.remove(entry.key) }
  })
}

fn run_in_bulk(size: Size) {
  var tree = Tree.open(Device(lines_for(2 * size)))
  loaded = List.filled_by(size, i => Entry { key: u64(i) << 32, value: u64(i) + 1 })
  compare_batch("batch, past the end", tree, loaded)
  _ = tree.insert_batch(loaded)
  compare_batch("batch, new values", tree, loaded.map(entry => Entry { ..entry, value: 0 }))
  between = loaded.map(entry => Entry { ..entry, key: entry.key + 1 })
  compare_batch("batch, in each gap", tree, between)

  // This gap is in the middle of a leaf, so each key has others to shift.
  crowd = List.filled_by(size, i => Entry { key: (10 << 32) + u64(i) + 1, value: u64(i) })
  compare_batch("batch, in one gap", tree, crowd)
  compare_ranges("one range", tree, loaded, size)
  compare_ranges("ranges of 100", tree, loaded, 100)
}

// Measures raising each of these keys by `step`, and then removing and inserting them instead.
fn compare_raises(name: Str, tree: Tree, keys: [u64], step: u64) {
  var in_place = copy tree, moved = copy tree
  measure(name, edit in_place, keys.size, (edit index) => {
    for key in keys { _ = index.raise(key, key + step) }
  })

  measure("  remove and insert", edit moved, keys.size, (edit index) => {
    for key in keys {
      value = index.remove(key).previous else panic("a key was lost")
      _ = index.insert(key + step, value)
    }
  })
}

fn run_raises(size: Size) {
  var keys = List.filled_by(size, i => u64(100 * i)), tree = Tree.open(Device(lines_for(size)))
  for key in keys { _ = tree.insert(key, key) }
  compare_raises("raise, ascending", tree, keys, 50)

  // Each key takes the next one's old place, so every leaf's last key moves a boundary.
  keys.reverse()
  compare_raises("raise, descending", tree, keys, 100)
}

fn main() -> u8 {
  count = match Env.args() {
    [] => some(1_000_000)
    [argument] => argument.to_int()
    else => none
  }

  if count is not some(size) or size < 1 {
    Log.line("usage: bench [number of keys]")
    return 2
  }

  Console.print("{size.with_commas().pad_end(20)}        ns   flushes    fences")
  var keys = List.filled_by(size, i => u64(i))
  run("ascending", keys)
  keys.reverse()
  run("descending", keys)
  var rng = random.new(1)
  rng.shuffle(edit keys)
  run("random", keys)
  run_in_bulk(size)
  run_raises(size)
  0
}
