// The device's first cache line, which comes before the leaves.
//
//     | 1 if the largest key is there | its value | 0 | 0 | 0 | 0 | 0 | 0 |

import ./device { words_per_line }
import ./largest

// The line is one that calls and cuts could have left. The value outlasts its key, so it can be
// anything.
pub spec fn is_sound(words: [u64]) -> Bool {
  words.size >= words_per_line
    and words[0] <= 1
    and every address in 2..words_per_line { words[address] == 0 }
}

pub fn is_well_formed(words: [u64]) -> Bool {
  proved require words.size >= words_per_line
  claim result == is_sound(words)

  largest.is_well_formed(words) and words[2..words_per_line].all(word => word == 0)
}
