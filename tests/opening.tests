// Checks what `open` accepts and refuses, from outside the package.

import logless { CannotRaise, Cost, Device, Entry, Full, OpenError, PowerCut, Tree }
import random
import ./helpers {
  copy_of, cut_somewhere, largest, reopened, span, tens, tree_of, tree_on, trees_after_cuts,
  with_value, written_by_hand,
}

test "a device that's too small or has unsaved stores isn't opened" {
  expect Tree.open(Device(each(0..5))) fails OpenError.too_small

  var memory = Device(5)
  memory.store(0, 1)
  expect Tree.open(memory) fails OpenError.unsaved_stores
}

fn refusal_of(device: Device) -> Text {
  _ = Tree.open(device) catch e { return "{e}" }
  "it opened"
}

test "open reports lost power first, then size, then unsaved stores, and then damage" {
  var small = Device(4)
  small.store(0, 2)
  expect refusal_of(small) == "the device has no room for a tree"
  small.cut_power_after(1)
  expect small.store(0, 2) fails PowerCut {}
  expect refusal_of(small) == "the device has lost power"

  var device = Device(5)
  device.store(0, 2)
  expect refusal_of(device) == "the device has stores that aren't saved"
  device.flush(0)
  expect refusal_of(device) == "the device has stores that aren't saved"
  device.fence()
  expect refusal_of(device) == "the device has something other than a tree"
}

// Damage to the leaves.

// Returns a device with leaves for the keys 10 to 150 and 160 to 300, and a free one. They start at
// the addresses 8, 40 and 72.
fn two_full_leaves() -> Device { tree_of(13, tens(30)).close() }

test "a device that no cut could have left is refused" {
  expect Tree.open(written_by_hand(two_full_leaves(), [(10, ~20)])) succeeds  // One duplicate

  damage: List<List<(Size, u64)>> = [
    [(10, ~20), (14, ~40)],  // Two duplicates
    [(10, ~25)],             // Keys out of order
    [(12, 0)],               // A vacant slot before a used one
    [(42, ~155)],            // A key below its leaf's low
    [(8, 5)],                // No leaf for the smallest keys
    [(72, 160)],             // Two leaves for the same keys
    [(72, ~0)],              // A leaf for no keys
  ]

  for stores in damage {
    expect Tree.open(written_by_hand(two_full_leaves(), stores)) fails OpenError.damaged
  }
}

test "a damaged device is refused, or else works as an index" (address: u8, word: u16, key: u16) {
  stored = if each(false, true) { ~u64(word % 400) } else { u64(word % 400) }
  device = written_by_hand(two_full_leaves(), [(Int(address) % 104, stored)])
  var tree = Tree.open(device) catch OpenError.damaged { return }

  _ = tree.insert(u64(key), 1) catch Full(_) {}
  for entry in tree.scan() { expect tree.remove(entry.key).previous == entry.value }
  expect reopened(tree).scan().is_empty()
}

// Damage to the first line.

// What some other format might begin with.
const mark: u64 = 5498700876355030352

test "a device that begins with another format's mark is refused" {
  expect Tree.open(written_by_hand(Device(5), [(0, mark), (1, 3)])) fails OpenError.damaged
  expect Tree.open(written_by_hand(Device(5), [(each(2..8), mark)])) fails OpenError.damaged
}

test "the largest key's value opens, with or without the word that reveals it" {
  expect Tree.open(written_by_hand(Device(5), [(0, 1), (1, 3)])).scan()
    == [Entry { key: largest, value: 3 }]
  expect Tree.open(written_by_hand(Device(5), [(1, 3)])).scan().is_empty()
}

// A device may be a longer copy of any smaller one, and may have split there.
test "a small number opens only in a word where some tree has it" {
  lines = each(5..=21)
  var trees: List<Tree> = [tree_of(lines, [])]
  for smaller in 9..=lines { trees.push(tree_of(smaller, span(0, 15))) }
  for address in 2..8 {
    for word in u64(0)..200 {
      device = written_by_hand(Device(lines), [(address, word)])
      if trees.any(tree => tree.device().words[address] == word) {
        expect Tree.open(device) succeeds
      } else {
        expect Tree.open(device) fails OpenError.damaged
      }
    }
  }
}

// Copies that are shorter or longer than their device.

fn expect_damaged_copy(tree: Tree, lines: Size) {
  expect Tree.open(copy_of(tree.device(), lines)) fails OpenError.damaged
}

fn expect_damaged_or_same_copy(tree: Tree, lines: Size) {
  copied = Tree.open(copy_of(tree.device(), lines)) catch OpenError.damaged { return }
  expect copied.scan() == tree.scan()
}

type Call = insert | remove | batch | range | raise

// `width` says how many keys a batch or a range takes, and is also the value that's inserted.
fn make_call(edit tree: Tree, call: Call, key: Int, width: Int) -> Cost {
  match call {
    :insert => tree.insert(u64(key), u64(width)).cost
    :remove => tree.remove(u64(key)).cost
    :batch => tree.insert_batch(with_value(span(key, key + width - 1), u64(width))).cost
    :range => tree.remove_range(u64(key), u64(key + width - 1)).cost
    :raise => tree.raise(u64(key), u64(key + 1)).cost
  }
}

test "a copy that would show what a split left behind is refused" {
  var tree = tree_on(Device(21), with_value(span(0, 15).reversed(), 1))
  _ = tree.remove(12)
  _ = tree.insert(13, 2)
  expect_damaged_copy(tree, 5)
  expect Tree.open(copy_of(tree.device(), 4)) fails OpenError.too_small

  whole = Tree.open(copy_of(tree.device(), 21))
  expect whole.scan().size == 15
  expect whole.get(9) == 1 and whole.get(13) == 2 and whole.get(12) is none
}

test "a copy that lacks a leaf is refused, after single keys or a batch" {
  var tree = tree_on(Device(21), with_value(span(0, 44), 1))
  if each(false, true) {
    tree = Tree.open(Device(21))
    _ = tree.insert_batch(with_value(span(0, 44), 1))
  }

  for lines in 5..=12 { expect_damaged_copy(tree, lines) }
  for lines in 13..=20 { expect_damaged_or_same_copy(tree, lines) }
}

test "a short copy is refused once the first split has happened, wherever that was cut" {
  tree = tree_on(Device(21), with_value(span(0, 14), 1))
  call = each(Call.insert, :batch)
  for restarted in trees_after_cuts(tree, (edit cut) => make_call(edit cut, call, 15, 1)) {
    has_split = restarted.get(15) is not none
    expect restarted.scan() == with_value(span(0, 14 + Int(has_split)), 1)
    missing = with_value(if has_split { [] } else { [15] }, 1)
    expect_damaged_copy(tree_on(restarted.device(), missing), 5)
  }
}

test "an earlier version's device is protected from its next split, and so is a longer copy" {
  var stores: List<(Size, u64)> = [(40, 15), (42, largest - 15), (43, 7)]
  for i in 0..15 {
    stores.extend([(10 + 2 * i, largest - u64(i)), (11 + 2 * i, 7)])
  }

  existing = written_by_hand(Device(13), stores)
  var tree = Tree.open(existing)
  expect tree.scan() == with_value(span(0, 15), 7) and tree.device().cost == existing.cost

  tree = tree_on(existing, with_value(span(16, 44), 1))
  expect_damaged_copy(tree, 9)

  longer = copy_of(tree.device(), 21)
  expect Tree.open(longer).scan() == with_value(span(0, 15), 7) + with_value(span(16, 44), 1)
  expect_damaged_copy(tree_on(longer, with_value(span(45, 59), 1)), 13)
}

test "only the first split on a new or lengthened device costs one more of each" {
  first_split = Cost { stores: 4, flushes: 2, fences: 2 }
  later_split = Cost { stores: 3, flushes: 1, fences: 1 }
  var tree = tree_on(Device(21), with_value(span(0, 13), 1))
  expect tree.insert(14, 1).cost == Cost { stores: 2, flushes: 1, fences: 1 }
  expect tree.insert(15, 1).cost == first_split

  tree = tree_on(tree.close(), with_value(span(16, 29), 1))
  expect tree.insert(30, 1).cost == later_split
  tree = tree_on(copy_of(tree.device(), 25), with_value(span(31, 44), 1))
  expect tree.insert(45, 1).cost == first_split
  tree = tree_on(tree.close(), with_value(span(46, 59), 1))
  expect tree.insert(60, 1).cost == later_split
}

test "a copy may lack spare lines, or leaves that were added since the latest split" {
  entries = with_value(span(0, 44), 1)
  original = tree_on(Device(23), entries)
  for lines in [21, 22] {
    expect Tree.open(copy_of(original.device(), lines)).scan() == entries
  }

  expect_damaged_copy(original, 20)

  var longer = Tree.open(copy_of(original.device(), 29))
  _ = longer.insert(44, 2)
  expect Tree.open(copy_of(longer.device(), 21)).scan() == longer.scan()
  expect longer.insert(45, 1).cost == Cost { stores: 4, flushes: 2, fences: 2 }
  for lines in [21, 28] { expect_damaged_copy(longer, lines) }
}

test "a device that uses leaves past its recorded size opens, and its next split mends that" {
  entries = with_value(span(0, 44), 1)
  var tree = Tree.open(written_by_hand(tree_on(Device(21), entries).close(), [(2, 2)]))
  expect tree.scan() == entries
  expect tree.insert(45, 1).cost == Cost { stores: 4, flushes: 2, fences: 2 }
  expect tree.device().words[2] == 5
  expect_damaged_copy(tree, 20)
}

test "no short copy opens with other entries, after any calls, cuts and lengthening" (seed: Int) {
  set_time_limit(120s)
  var rng = random.new(seed), tree = Tree.open(Device(5 + rng.below(17)))
  for _ in 0..100 {
    call = Call.all[rng.below(Call.all.size)]
    key = rng.below(150)
    width = 1 + rng.below(40)
    {
      if rng.chance(0.5) {
        cut_somewhere(edit rng, edit tree, (edit cut) => make_call(edit cut, call, key, width))
      } else {
        _ = make_call(edit tree, call, key, width)
      }
    } catch Full(_) | CannotRaise(_) {}

    if rng.chance(0.05) {
      longer = Tree.open(copy_of(tree.device(), tree.device().lines() + rng.below(10)))
      expect longer.scan() == tree.scan()
      tree = longer
    }

    for lines in 5..tree.device().lines() { expect_damaged_or_same_copy(tree, lines) }
  }
}
