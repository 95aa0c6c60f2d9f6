// Checks what `open` accepts in a device's first line.

import logless { Entry, OpenError, Tree }
import ./helpers { largest, written_by_hand }

// What some other format might begin with.
const mark: u64 = 5498700876355030352

test "a device that begins with another format's mark is refused" {
  expect Tree.open(written_by_hand(5, [(0, mark), (1, 3)])) fails OpenError.damaged
  expect Tree.open(written_by_hand(5, [(each(2..8), mark)])) fails OpenError.damaged
}

test "the largest key's value opens, with or without the word that reveals it" {
  expect Tree.open(written_by_hand(5, [(0, 1), (1, 3)])).scan()
    == [Entry { key: largest, value: 3 }]
  expect Tree.open(written_by_hand(5, [(1, 3)])).scan().is_empty()
}
