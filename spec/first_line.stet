// What the first line's words mean. None of this is ever run.

part of first_line

pub spec fn recorded_size(words: [u64]) -> Int { words.get(2) else 0 }

// The line is one that calls and cuts could have left, on this device or a shorter one. The value
// outlasts its key, so it can be anything. A split needs room for two leaves.
pub spec fn is_sound(words: [u64]) -> Bool {
  words.size >= first_leaf + recorded_size(words) * words_per_leaf
    and recorded_size(words) != 1
    and words[0] <= 1
    and every address in 3..first_leaf { words[address] == 0 }
}

// The words once the device's own size has been recorded.
pub spec fn with_size(words: [u64]) -> [u64] {
  opaque

  require first_leaf <= words.size <= Size.max_items()
  claim result.size == words.size

  words.with_item_at(2, u64((words.size - first_leaf) / words_per_leaf))
}
