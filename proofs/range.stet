// Why a range removal takes only its own keys, and leaves a dense tree wherever it's cut.

part of logless

proof fn nothing_is_removed(memory: Device, first: u64, last: u64) {
  require is_tree(memory.words) and not memory.has_unsaved_stores()
  claim only_removes(memory.words, memory, first, last)

  memory.keeps_everything()
}

proof fn words_are_a_range_outcome(before: [u64], memory: Device, first: u64, last: u64) {
  require only_removes(before, memory, first, last)
  claim is_range_outcome(before, memory.words, first, last)
}

// Whatever removes a key of the range, or a part of it, keeps to the range.
proof fn removals_add_up(before: [u64], words: [u64], first: u64, last: u64) {
  require is_range_outcome(before, words, first, last)
  claim every memory: Device {
    every key: u64 {
      if is_all_or_nothing(words, memory, key, none) and first <= key <= last {
        only_removes(before, memory, first, last)
      }
    }
  }

  claim every memory: Device {
    every from: u64 {
      every to: u64 {
        if only_removes(words, memory, from, to) and first <= from and to <= last {
          only_removes(before, memory, first, last)
        }
      }
    }
  }
}

proof fn clearing_vacant_slots_is_safe(words: [u64], left: Leaf, right: Leaf, used: Int) {
  require is_tree(words) and is_leaf(words, left) and left.high < right.high
  require 0 <= used <= slots and is_divide(words, left.start, left.high, used)
  claim every now: Writer {
    if now.leaves_old_or_new(words) and is_staging(words, now.device.words, left.start, used, []) {
      only_removes(words, now.device, left.high, right.high - 1)
    }
  }

  staging_in_vacant_slots_is_safe(words, left, used, [], left.high)
}

proof fn drop_stays_dense(parted: [u64], whole: [u64], merged: Leaf, left: Leaf, right: Leaf) {
  require has_split_leaves(whole, parted, merged, left, right)
  require every key: u64 {
    lookup(whole, key) == if left.high <= key < right.high { none } else { lookup(parted, key) }
  }

  require keys_in(parted, left) >= min(keys_in(parted, right), fewest_in_pair - 1)
  claim key_count(whole) == key_count(parted) - keys_in(parted, right)
  claim if is_dense(parted) { is_dense(whole) } by {
    prove every a: Leaf {
      every b: Leaf {
        if are_neighbors(whole, a, b) { is_dense_pair(whole, a, b) }
      }
    } by {
      leaves_are_apart(whole, a, merged)
      was_a = if a == merged { right } else { a }
      was_b = if b == merged { left } else { b }
      prove are_neighbors(parted, was_a, was_b) and is_dense_pair(parted, was_a, was_b)
    }
  }

  counts_differ_in_range(parted, whole, left.high, right.high)
  keys_below_rises(whole, left.high, right.high)
}

proof fn drop_is_committed(
  words: [u64],
  staged: [u64],
  merged: Leaf,
  left: Leaf,
  right: Leaf,
  used: Int,
) {
  require is_tree(words) and are_neighbors(words, left, right)
  require merged.start == left.start and merged.high == right.high
  require right.high > 0
  require left.entry_count(words) >= min(right.entry_count(words), fewest_in_pair - 1)
  require 0 <= used <= slots and is_divide(words, left.start, left.high, used)
  require is_staging(words, staged, left.start, used, [])
  require every slot in used..slots { merged.is_staged(staged, slot, used, []) }

  spec after = with_low(staged, right.start, 0)
  claim is_range_outcome(words, after, left.high, right.high - 1) and is_tree(after)
  claim key_count(after) == key_count(words) - right.entry_count(words)
  claim is_split(after, words, merged, left, right)
  claim every leaf: Leaf {
    is_leaf(after, leaf)
      == (leaf == merged
        or (leaf.high != left.high and leaf.high != right.high and is_leaf(words, leaf)))
  }

  freed_leaf_is_replaced(words, staged, merged, left, right, used, [])

  entries_count_keys(words, left)
  entries_count_keys(words, right)
  drop_stays_dense(words, after, merged, left, right)
}
