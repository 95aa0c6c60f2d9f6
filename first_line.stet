// The device's first cache line, which comes before the leaves.
//
//     | 1 if the largest key is there | its value | recorded size | 0 | 0 | 0 | 0 | 0 |
//
// No leaf points to another, so a copy that has lost its last leaves still looks like a tree. The
// recorded size gives it away. That's how many leaves the device had room for when its latest split
// began, or 0 if no split has recorded it.

import ./device { words_per_line }
import ./largest
import ./leaf { words_per_leaf }
import ./writer { Writer }

part spec/first_line

// The first leaf's address, which is also this line's length.
pub const first_leaf = words_per_line

const size_address = 2

pub fn is_well_formed(words: [u64]) -> Bool {
  proved require words.size >= first_leaf
  claim result == is_sound(words)

  recorded = words[size_address]
  largest.is_well_formed(words)
    and (recorded == 0 or 2 <= recorded <= size_in_leaves(words))
    and words[size_address + 1..first_leaf].all(word => word == 0)
}

// Saves the device's size. That costs nothing if it's recorded already.
pub fn record_size(edit writer: Writer) {
  proved require writer.device.has_power() and writer.device.words.size >= first_leaf
  claim fails == not writer.device.has_power()
  claim writer.has_stored_in_order(old writer) and writer.follows(old writer)
  claim writer.device.words == with_size(old writer.device.words)
  claim if succeeds { not writer.device.has_unsaved_stores() }

  writer.store(size_address, u64(size_in_leaves(writer.device.words)))
  writer.finish()
}

// Returns how many leaves fit after the first line.
pub fn size_in_leaves(words: [u64]) -> Size {
  proved require words.size >= first_leaf

  (words.size - first_leaf) / words_per_leaf
}
