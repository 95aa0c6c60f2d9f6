// Why a range removal takes only its own keys, and leaves a dense tree wherever it's cut.

part of logless

proof fn nothing_is_removed(memory: Device, first: u64, last: u64) {
  require is_tree(memory.words) and not memory.has_unsaved_stores()
  claim only_removes(memory.words, memory, first, last)

  memory.keeps_everything()
}

proof fn words_are_a_range_outcome(before: [u64], memory: Device, first: u64, last: u64) {
  require only_removes(before, memory, first, last)
  claim is_range_outcome(before, memory.words, first, last)
}

// Whatever removes a key of the range, or a part of it, keeps to the range.
proof fn removals_add_up(before: [u64], words: [u64], first: u64, last: u64) {
  require is_range_outcome(before, words, first, last)
  claim every memory: Device {
    every key: u64 {
      if is_all_or_nothing(words, memory, key, none) and first <= key <= last {
        only_removes(before, memory, first, last)
      }
    }
  }

  claim every memory: Device {
    every from: u64 {
      every to: u64 {
        if only_removes(words, memory, from, to) and first <= from and to <= last {
          only_removes(before, memory, first, last)
        }
      }
    }
  }
}
