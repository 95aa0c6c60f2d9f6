// A leaf's code only compares keys, so these tests try every shape of leaf: each number of entries,
// each place for a leftover duplicate, and each place for the key that's changed.

import ./device { Device, PowerCut, line_of }

const subject = Leaf { start: 0, high: 1000 }

// The keys are 10, 20, 30 and so on.
fn sample_entries(size: Int) -> List<Entry> {
  List.filled_by(size, i => Entry { key: u64(10 * i + 10), value: u64(7000 + i) })
}

// Lays the leaf out by hand. Its gaps have junk for values, and its vacant slots have keys in no
// order, starting with `high` itself.
fn sample_device(entries: [Entry], duplicate: Int?) -> Device {
  var layout = entries.list(), device = Device(4)
  if duplicate is some(slot) {
    layout.insert(slot, Entry { key: entries[slot].key, value: 666 })
  }

  for junk in 0..15 - layout.size { layout.push(Entry { key: u64(1000 + junk % 3), value: 667 }) }
  for slot, entry in layout {
    device.store(2 + 2 * slot, ~entry.key)
    device.store(3 + 2 * slot, entry.value)
  }

  for line in 0..4 { device.flush(line) }
  device.fence()
  device
}

fn duplicate_places(size: Int) -> List<Int?> {
  var places: List<Int?> = [none]
  if size < 15 {
    for slot in 0..size { places.push(slot) }
  }

  places
}

// Expects the leaf to have one of two sets of entries, by scan and by lookup alike.
fn expect_either(device: Device, before: [Entry], after: [Entry]) {
  entries = subject.entries(device.words)
  expect entries == before or entries == after
  expect subject.used_slots(device.words) <= entries.size + 1

  for key in 0..=160 by 5 {
    found = subject.find(device.words, u64(key)).map(slot => subject.value(device.words, slot))
    expect found == entries.first_where(entry => entry.key == u64(key))?.value
  }
}

// Cuts a change at each of its stores, and checks all that the device could be left with. Returns
// the device after the whole change, with its trace. That has just `duplicates` leftover slots.
fn cut_everywhere(
  device: Device,
  after: [Entry],
  change: fn(edit Writer) fails PowerCut,
  duplicates: Int = 0,
) -> Device {
  before = subject.entries(device.words)
  var whole = Writer(device)
  whole.start_trace()
  change(edit whole)
  whole.finish()
  expect not whole.device.has_unsaved_stores()
  expect_either(whole.device, after, after)
  expect subject.used_slots(whole.device.words) == after.size + duplicates

  for stores in 1..=whole.device.cost.since(device.cost).stores {
    var cut = Writer(device)
    cut.cut_power_after(stores)
    expect change(edit cut) fails PowerCut {}
    for restarted in cut.device.possible_restarts() { expect_either(restarted, before, after) }
  }

  whole.device
}

test "readers skip a duplicate and the vacant slots" {
  for size in 0..=15 {
    entries = sample_entries(size)
    for duplicate in duplicate_places(size) {
      expect_either(sample_device(entries, duplicate), entries, entries)
    }
  }
}

test "every insertion survives every cut, and flushes each line that it changes once" {
  set_time_limit(120s)
  size = each(0..15)
  entries = sample_entries(size)
  for duplicate in duplicate_places(size) {
    before = sample_device(entries, duplicate)
    for place in 0..=size {
      // The value is also a neighbor's, which mustn't make either look like a duplicate.
      entry = Entry { key: u64(10 * place + 5), value: u64(7000 + place) }
      expected = entries[..place] + [entry] + entries[place..]
      after = cut_everywhere(before, expected, (edit writer) => subject.insert(edit writer, entry))

      for line in 0..4 {
        is_changed = after.trace.any(event => event is :store(at, _) and line_of(at) == line)
        expect after.trace.count(event => event == :flush(line)) == Int(is_changed)
      }
    }
  }
}

test "every removal survives every cut" {
  set_time_limit(120s)
  size = each(1..=15)
  entries = sample_entries(size)
  for duplicate in duplicate_places(size) {
    before = sample_device(entries, duplicate)
    for place, entry in entries {
      expected = entries[..place] + entries[place + 1..]
      _ = cut_everywhere(before, expected, (edit writer) => subject.remove(edit writer, entry.key))
    }
  }
}

test "every raise survives every cut, and takes one store unless its key has a duplicate" {
  set_time_limit(120s)
  size = each(1..=15)
  entries = sample_entries(size)
  for duplicate in duplicate_places(size) {
    before = sample_device(entries, duplicate)
    for place, entry in entries {
      raised = Entry { ..entry, key: entry.key + 5 }
      is_used_up = duplicate == place and place == size - 1
      after = cut_everywhere(
        before,
        entries[..place] + [raised] + entries[place + 1..],
        (edit writer) => subject.raise(edit writer, entry.key, raised.key),
        duplicates: Int(duplicate is not none and not is_used_up),
      )

      expect after.cost.since(before.cost).stores == if duplicate == place { 3 } else { 1 }
    }
  }
}
