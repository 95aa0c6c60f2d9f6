// The device's first cache line, which comes before the leaves.
//
//     | 1 if the largest key is there | its value | recorded size | 0 | 0 | 0 | 0 | 0 |
//
// No leaf points to another, so a copy that has lost its last leaves still looks like a tree. The
// recorded size gives it away. That's how many leaves the device had room for when its latest split
// began, or 0 if no split has recorded it.

import ./device { words_per_line }
import ./largest
import ./leaf { words_per_leaf }
import ./writer { Writer }

const size_address = 2

pub spec fn recorded_size(words: [u64]) -> Int { words.get(2) else 0 }

// The line is one that calls and cuts could have left, on this device or a shorter one. The value
// outlasts its key, so it can be anything. A split needs room for two leaves.
pub spec fn is_sound(words: [u64]) -> Bool {
  words.size >= words_per_line + recorded_size(words) * words_per_leaf
    and recorded_size(words) != 1
    and words[0] <= 1
    and every address in 3..words_per_line { words[address] == 0 }
}

// The words once the device's own size has been recorded.
pub spec fn with_size(words: [u64]) -> [u64] {
  opaque

  require words_per_line <= words.size <= Size.max_items()
  claim result.size == words.size

  words.with_item_at(2, u64((words.size - words_per_line) / words_per_leaf))
}

pub fn is_well_formed(words: [u64]) -> Bool {
  proved require words.size >= words_per_line
  claim result == is_sound(words)

  recorded = words[size_address]
  largest.is_well_formed(words)
    and (recorded == 0 or 2 <= recorded <= size_in_leaves(words))
    and words[size_address + 1..words_per_line].all(word => word == 0)
}

// Saves the device's size. That costs nothing if it's recorded already.
pub fn record_size(edit writer: Writer) {
  proved require writer.device.has_power() and writer.device.words.size >= words_per_line
  claim fails == not writer.device.has_power()
  claim writer.has_stored_in_order(old writer) and writer.follows(old writer)
  claim writer.device.words == with_size(old writer.device.words)
  claim if succeeds { not writer.device.has_unsaved_stores() }

  writer.store(size_address, u64(size_in_leaves(writer.device.words)))
  writer.finish()
}

// Returns how many leaves fit after the first line.
pub fn size_in_leaves(words: [u64]) -> Size {
  proved require words.size >= words_per_line

  (words.size - words_per_line) / words_per_leaf
}
