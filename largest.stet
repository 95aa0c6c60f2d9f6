// The entry for the largest key. Leaves use that key to mark vacant slots, so it's kept apart, in
// the device's first cache line.

import ./writer { Writer }

pub const key: u64 = 0xffff_ffff_ffff_ffff

const presence_address = 0
const value_address = 1

pub spec fn value_in(words: [u64]) -> u64? {
  if words.get(0) == 0 { none } else { words.get(1) }
}

pub fn get(words: [u64]) -> u64? {
  proved require words.size > value_address
  claim result == value_in(words)

  if words[presence_address] == 0 { none } else { words[value_address] }
}

// As in a leaf, the value is stored before the word that reveals it.
pub fn put(edit writer: Writer, value: u64) {
  writer.store(value_address, value)
  writer.store(presence_address, 1)
}

pub fn remove(edit writer: Writer) { writer.store(presence_address, 0) }
