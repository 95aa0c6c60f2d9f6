// Checks what `open` accepts in a device's first line.

import logless { Device, Entry, OpenError, Tree }
import ./helpers { largest, span, tree_of, written_by_hand }

// What some other format might begin with.
const mark: u64 = 5498700876355030352

test "a device that begins with another format's mark is refused" {
  expect Tree.open(written_by_hand(Device(5), [(0, mark), (1, 3)])) fails OpenError.damaged
  expect Tree.open(written_by_hand(Device(5), [(each(2..8), mark)])) fails OpenError.damaged
}

test "the largest key's value opens, with or without the word that reveals it" {
  expect Tree.open(written_by_hand(Device(5), [(0, 1), (1, 3)])).scan()
    == [Entry { key: largest, value: 3 }]
  expect Tree.open(written_by_hand(Device(5), [(1, 3)])).scan().is_empty()
}

// A device may be a longer copy of any smaller one, and may have split there.
test "a small number opens only in a word where some tree has it" {
  lines = each(5..=21)
  var trees: List<Tree> = [tree_of(lines, [])]
  for smaller in 9..=lines { trees.push(tree_of(smaller, span(0, 15))) }
  for address in 2..8 {
    for word in u64(0)..200 {
      device = written_by_hand(Device(lines), [(address, word)])
      if trees.any(tree => tree.device().words[address] == word) {
        expect Tree.open(device) succeeds
      } else {
        expect Tree.open(device) fails OpenError.damaged
      }
    }
  }
}
