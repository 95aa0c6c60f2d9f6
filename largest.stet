// The entry for the largest key. Leaves use that key to mark vacant slots, so it's kept apart, in
// the device's first cache line.

import ./leaf { vacant }
import ./writer { Writer }

part spec/largest

pub const key = vacant

const presence_address = 0
const value_address = 1

pub fn is_well_formed(words: [u64]) -> Bool {
  proved require words.size > value_address

  words[presence_address] <= 1
}

pub fn get(words: [u64]) -> u64? {
  proved require words.size > value_address
  claim result == value_in(words)

  if words[presence_address] == 0 { none } else { words[value_address] }
}

// As in a leaf, the value is stored before the word that reveals it.
pub fn put(edit writer: Writer, value: u64) {
  proved require writer.device.has_power() and writer.device.words.size > value_address
  claim fails == not writer.device.has_power()
  claim only_set(old writer, writer, value) and writer.flushes_once(old writer)
  claim if succeeds { value_in(writer.device.words) == value }

  writer.store(value_address, value)
  writer.store(presence_address, 1)
}

pub fn remove(edit writer: Writer) {
  proved require writer.device.has_power() and writer.device.words.size > value_address
  claim fails == not writer.device.has_power()
  claim only_set(old writer, writer, none) and value_in(writer.device.words) is none

  writer.store(presence_address, 0)
}
