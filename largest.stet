// The entry for the largest key. Leaves use that key to mark vacant slots, so it's kept apart, in
// the device's first cache line.

import ./writer { Writer }

pub const key: u64 = 0xffff_ffff_ffff_ffff

const presence_address = 0
const value_address = 1

pub spec fn value_in(words: [u64]) -> u64? {
  if words.get(0) == 0 { none } else { words.get(1) }
}

// No other word differs, and the key has either the value that it had or this one.
pub spec fn differs_at_most(before: [u64], after: [u64], value: u64?) -> Bool {
  after.size == before.size
    and (every address in 2..before.size { after[address] == before[address] })
    and (after.get(0) == before.get(0) or after.get(0) == u64(value is not none))
    and (value_in(after) == value_in(before) or value_in(after) == value)
}

// That's true of the words now, and of all that a cut could leave since `earlier`.
pub spec fn only_set(earlier: Writer, now: Writer, value: u64?) -> Bool {
  opaque
  now.follows(earlier)
    and differs_at_most(earlier.device.words, now.device.words, value)
    and every image: List<u64> {
      if now.device.could_leave(image) and not earlier.device.could_leave(image) {
        differs_at_most(earlier.device.words, image, value)
      }
    }
}

pub fn is_well_formed(words: [u64]) -> Bool {
  proved require words.size > value_address

  words[presence_address] <= 1
}

pub fn get(words: [u64]) -> u64? {
  proved require words.size > value_address
  claim result == value_in(words)

  if words[presence_address] == 0 { none } else { words[value_address] }
}

// As in a leaf, the value is stored before the word that reveals it.
pub fn put(edit writer: Writer, value: u64) {
  proved require writer.device.has_power() and writer.device.words.size > value_address
  claim fails == not writer.device.has_power()
  claim only_set(old writer, writer, value) and writer.flushes_once(old writer)
  claim if succeeds { value_in(writer.device.words) == value }

  writer.store(value_address, value)
  writer.store(presence_address, 1)
}

pub fn remove(edit writer: Writer) {
  proved require writer.device.has_power() and writer.device.words.size > value_address
  claim fails == not writer.device.has_power()
  claim only_set(old writer, writer, none) and value_in(writer.device.words) is none

  writer.store(presence_address, 0)
}
