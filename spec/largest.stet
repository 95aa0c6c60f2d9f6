// What the largest key's two words mean. None of this is ever run.

part of largest

pub spec fn value_in(words: [u64]) -> u64? {
  if words.get(0) == 0 { none } else { words.get(1) }
}

// No other word differs, and the key has either the value that it had or this one.
pub spec fn differs_at_most(before: [u64], after: [u64], value: u64?) -> Bool {
  after.size == before.size
    and (every address in 2..before.size { after[address] == before[address] })
    and (after.get(0) == before.get(0) or after.get(0) == u64(value is not none))
    and (value_in(after) == value_in(before) or value_in(after) == value)
}

// That's true of the words now, and of all that a cut could leave since `earlier`.
pub spec fn only_set(earlier: Writer, now: Writer, value: u64?) -> Bool {
  opaque
  now.follows(earlier)
    and differs_at_most(earlier.device.words, now.device.words, value)
    and every image: List<u64> {
      if now.device.could_leave(image) and not earlier.device.could_leave(image) {
        differs_at_most(earlier.device.words, image, value)
      }
    }
}
