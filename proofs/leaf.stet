// Why a leaf reads the same after each store of a shift.

part of leaf

proof fn count_finds_divide(words: [u64], start: Int, bound: u64, end: Int) {
  require end >= 0
  decreases end

  spec count = count_below(words, start, bound, end)
  spec is_divided = every slot in 0..end { (slot < count) == (key_at(words, start, slot) < bound) }
  claim if every slot in 0..count { key_at(words, start, slot) < bound } { is_divided }
  claim if every later in 0..end {
    every earlier in 0..later {
      key_at(words, start, earlier) < bound or key_at(words, start, later) >= bound
    }
  } {
    is_divided
  }

  if end > 0 { count_finds_divide(words, start, bound, end - 1) }
}
