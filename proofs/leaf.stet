// Why a leaf reads the same after each store of a shift.

part of leaf

pub proof fn count_finds_divide(words: [u64], start: Int, bound: u64, end: Int) {
  require end >= 0
  decreases end

  spec count = count_below(words, start, bound, end)
  spec is_divided = every slot in 0..end { (slot < count) == (key_at(words, start, slot) < bound) }
  claim if every slot in 0..count { key_at(words, start, slot) < bound } { is_divided }
  claim if every later in 0..end {
    every earlier in 0..later {
      key_at(words, start, earlier) < bound or key_at(words, start, later) >= bound
    }
  } {
    is_divided
  }

  if end > 0 { count_finds_divide(words, start, bound, end - 1) }
}

// The words after one store to a slot.

spec fn with_key(words: [u64], start: Int, slot: Int, key: u64) -> [u64] {
  opaque

  require 0 <= start <= words.size - words_per_leaf and 0 <= slot < slots
  claim result.size == words.size and is_same_outside(words, result, start)
  claim low_at(result, start) == low_at(words, start) and key_at(result, start, slot) == key
  claim every other in 0..slots {
    other == slot or key_at(result, start, other) == key_at(words, start, other)
  }

  claim every other in 0..slots {
    value_at(result, start, other) == value_at(words, start, other)
  }

  words.with_item_at(start + 2 + 2 * slot, ~key)
}

spec fn with_value(words: [u64], start: Int, slot: Int, value: u64) -> [u64] {
  opaque

  require 0 <= start <= words.size - words_per_leaf and 0 <= slot < slots
  claim result.size == words.size and is_same_outside(words, result, start)
  claim low_at(result, start) == low_at(words, start) and value_at(result, start, slot) == value
  claim every other in 0..slots { key_at(result, start, other) == key_at(words, start, other) }
  claim every other in 0..slots {
    other == slot or value_at(result, start, other) == value_at(words, start, other)
  }

  words.with_item_at(start + 3 + 2 * slot, value)
}

spec fn Leaf.with_hidden(self, words: [u64], slot: Int) -> [u64] {
  require @fits(words) and 0 <= slot < slots

  next = key_at(words, @start, slot + 1)
  with_key(words, @start, slot, if slot + 1 < slots and next < @high { next } else { vacant })
}

spec fn Leaf.belongs_in_gap(self, words: [u64], gap: Int, key: u64) -> Bool {
  low_at(words, @start) <= key < min(@high, key_at(words, @start, gap))
    and (gap == 0 or key_at(words, @start, gap - 1) < key)
}

spec fn Leaf.has_moved_gap_right(self, before: [u64], after: [u64], from: Int, to: Int) -> Bool {
  @has_gap_at(after, to)
    and (if to == from {
      after == before
    } else {
      key_at(after, @start, to - 1) == key_at(before, @start, to)
    })
    and every slot in to + 1..slots { key_at(after, @start, slot) == key_at(before, @start, slot) }
}

// What a reader makes of each kind of store.

pub proof fn gap_is_the_first(leaf: Leaf, words: [u64], gap: Int) {
  require leaf.has_gap_at(words, gap)
  claim leaf.gap(words) == gap
}

proof fn value_in_gap_is_unseen(leaf: Leaf, words: [u64], gap: Int, value: u64) {
  require leaf.has_gap_at(words, gap) and gap < slots

  spec after = with_value(words, leaf.start, gap, value)
  claim leaf.has_gap_at(after, gap) and leaf.differs_at_most(words, after, vacant, none)
}

proof fn entry_moves_right(leaf: Leaf, words: [u64], gap: Int) {
  require leaf.has_gap_at(words, gap) and 0 < gap < slots
  require value_at(words, leaf.start, gap) == value_at(words, leaf.start, gap - 1)

  spec after = with_key(words, leaf.start, gap, key_at(words, leaf.start, gap - 1))
  claim leaf.has_gap_at(after, gap - 1) and leaf.differs_at_most(words, after, vacant, none)
}

proof fn entry_moves_left(leaf: Leaf, words: [u64], gap: Int) {
  require leaf.has_gap_at(words, gap) and gap + 1 < slots
  require key_at(words, leaf.start, gap) < leaf.high
  require value_at(words, leaf.start, gap) == value_at(words, leaf.start, gap + 1)

  spec after = leaf.with_hidden(words, gap + 1)
  claim leaf.has_gap_at(after, gap + 1) and leaf.differs_at_most(words, after, vacant, none)
}

proof fn new_key_is_seen(leaf: Leaf, words: [u64], gap: Int, key: u64) {
  require leaf.has_gap_at(words, gap) and gap < slots and leaf.belongs_in_gap(words, gap, key)

  spec after = with_key(words, leaf.start, gap, key)
  spec value = value_at(words, leaf.start, gap)
  claim leaf.differs_at_most(words, after, key, value)
  claim value_in(after, leaf.start, key) == value
}

proof fn hidden_key_is_gone(leaf: Leaf, words: [u64], slot: Int) {
  spec key = key_at(words, leaf.start, slot)

  require leaf.has_no_duplicate(words) and 0 <= slot < slots and key < leaf.high

  spec after = leaf.with_hidden(words, slot)
  claim leaf.has_gap_at(after, slot) and leaf.differs_at_most(words, after, key, none)
  claim value_in(after, leaf.start, key) is none
}

proof fn raised_key_is_seen(leaf: Leaf, words: [u64], slot: Int, new_key: u64) {
  spec key = key_at(words, leaf.start, slot)

  require leaf.is_sound(words) and 0 <= slot < slots and key < new_key < leaf.high
  require every other in 0..slots {
    other == slot or not key <= key_at(words, leaf.start, other) <= new_key
  }

  spec after = with_key(words, leaf.start, slot, new_key)
  claim leaf.is_raised(words, after, key, new_key)
}

// How the stores of a change add up.

proof fn one_store_is_a_change(leaf: Leaf, a: Writer, b: Writer, key: u64, value: u64?) {
  about b.has_stored_in_order(a), leaf.differs_at_most(a.device.words, b.device.words, key, value)

  require b.has_stored_in_order(a)
  require leaf.differs_at_most(a.device.words, b.device.words, key, value)

  claim leaf.only_set(a, b, key, value)
}

proof fn a_shift_is_a_change(leaf: Leaf, a: Writer, b: Writer, key: u64, value: u64?) {
  about leaf.only_set(a, b, key, value)

  require leaf.only_shifted(a, b)

  claim leaf.only_set(a, b, key, value)
}

proof fn changes_add_up(leaf: Leaf, a: Writer, b: Writer, c: Writer, key: u64, value: u64?) {
  about leaf.only_set(a, b, key, value), leaf.only_set(b, c, key, value)

  require leaf.only_set(a, b, key, value) and leaf.only_set(b, c, key, value)

  claim leaf.only_set(a, c, key, value)
}

proof fn one_more_store(leaf: Leaf, a: Writer, b: Writer, c: Writer, key: u64, value: u64?) {
  about leaf.only_set(a, b, key, value), c.has_stored_in_order(b)

  require leaf.only_set(a, b, key, value) and c.has_stored_in_order(b)
  require leaf.differs_at_most(b.device.words, c.device.words, key, value)

  claim leaf.only_set(a, c, key, value)
}
