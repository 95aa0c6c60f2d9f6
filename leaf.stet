// A leaf of the tree: four cache lines on the device, which hold up to 15 entries in key order.
//
//     | low | unused | key 0 | value 0 | key 1 | value 1 | ... | key 14 | value 14 |
//
// Two rules make a leaf readable after any store:
// - A slot is vacant if its key is at least the leaf's `high`. The vacant slots come last.
// - A slot is a duplicate if the next slot has the same key. Its value means nothing.
//
// Either kind is a gap, which readers skip. An entry moves by having its value stored in a gap,
// where nobody sees it, and then one store of a key reveals that slot and hides the old one. So a
// leaf has at most one duplicate, and only while a change is unfinished.

import ./device { words_per_line }
import ./writer { Writer }

part spec/leaf, proofs/leaf

pub const slots = 15
pub const words_per_leaf = 4 * words_per_line

// No leaf's `high` is above this key. Keys are stored inverted, so zeroed memory is vacant.
pub const vacant: u64 = 0xffff_ffff_ffff_ffff

pub data Entry { key: u64, value: u64 }

// `start` is the address of the leaf's first word, and all of its keys are less than `high`.
pub data Leaf { start: Size, high: u64 }

// Returns the least key that the leaf at `start` may have, which is also the previous leaf's
// `high`.
pub fn low_of(words: [u64], start: Size) -> u64 {
  proved require start < words.size
  claim result == low_at(words, start)

  words[start]
}

fn Leaf.key_address(self, slot: Int) -> Size {
  proved require @start <= Size.max_items() and 0 <= slot < slots

  @start + 2 + 2 * slot
}

fn Leaf.value_address(self, slot: Int) -> Size {
  proved require @start <= Size.max_items() and 0 <= slot < slots

  @start + 3 + 2 * slot
}

fn Leaf.key(self, words: [u64], slot: Int) -> u64 {
  proved require @fits(words) and 0 <= slot < slots
  claim result == key_at(words, @start, slot)

  ~words[@key_address(slot)]
}

pub fn Leaf.value(self, words: [u64], slot: Int) -> u64 {
  proved require @fits(words) and 0 <= slot < slots
  claim result == value_at(words, @start, slot)

  words[@value_address(slot)]
}

// Counts the slots whose keys are less than `bound`. Unlike a search, it has no branch to
// mispredict, and the four lines are loaded side by side.
fn Leaf.slots_below(self, words: [u64], bound: u64) -> Int {
  proved require @fits(words)
  claim 0 <= result <= slots
  claim result == count_below(words, @start, bound, slots)
  claim if @is_sound(words) and bound <= @high { is_divide(words, @start, bound, result) }

  leaf = words[@start..@start + words_per_leaf]
  var count = 0
  for slot in 0..slots { count += Int(~leaf[2 + 2 * slot] < bound) }

  proof count_finds_divide(words, @start, bound, slots)
  count
}

// Counts the slots that aren't vacant.
pub fn Leaf.used_slots(self, words: [u64]) -> Int {
  proved require @fits(words)
  claim 0 <= result <= slots
  claim result == count_below(words, @start, @high, slots)
  claim if @is_sound(words) { is_divide(words, @start, @high, result) }

  @slots_below(words, @high)
}

fn Leaf.is_duplicate(self, words: [u64], slot: Int) -> Bool {
  proved require @fits(words) and 0 <= slot < slots

  slot + 1 < slots and @key(words, slot) == @key(words, slot + 1)
}

// Returns the leaf's duplicate, or else its first vacant slot, or none if it's full.
pub fn Leaf.first_gap(self, words: [u64]) -> Int? {
  proved require @is_sound(words)
  claim result != slots and @has_gap_at(words, result else slots)
  claim (result else slots) == @gap(words)

  for slot in 0..slots {
    if @key(words, slot) >= @high or @is_duplicate(words, slot) { return slot }
  }

  none
}

// Returns the least of the leaf's keys, or none if it's empty.
pub fn Leaf.first_key(self, words: [u64]) -> u64? {
  proved require @fits(words)

  key = @key(words, 0)
  if key < @high { key } else { none }
}

// Counts the entries.
pub fn Leaf.size(self, words: [u64]) -> Int {
  proved require @is_sound(words)
  claim result == @entry_count(words)

  used = @used_slots(words)
  if @first_gap(words) is some(gap) and gap < used { used - 1 } else { used }
}

// Counts the entries whose keys are greater than this one.
pub fn Leaf.count_above(self, words: [u64], key: u64) -> Int {
  proved require @is_sound(words) and key < @high
  claim result == @entries_above(words, key) and 0 <= result <= slots

  used = @used_slots(words)
  place = @slots_below(words, key + 1)
  used - place - Int(@first_gap(words) is some(gap) and place <= gap < used)
}

// Whether the leaf is full, and all of its keys are less than this one.
pub fn Leaf.is_full_below(self, words: [u64], key: u64) -> Bool {
  proved require @is_sound(words)
  claim result == (@gap(words) == slots and key_at(words, @start, slots - 1) < key)

  @key(words, slots - 1) < key and @first_gap(words) is none
}

// Returns the slot that has a key's value, which is the last one with that key.
pub fn Leaf.find(self, words: [u64], key: u64) -> Int? {
  require key < @high
  proved require @is_sound(words)
  claim if result is some(slot) { 0 <= slot < slots and key_at(words, @start, slot) == key }
  claim (result else -1) == last_slot(words, @start, key, slots)

  slot = @slots_below(words, key + 1) - 1
  if slot >= 0 and @key(words, slot) == key { slot } else { none }
}

// Adds the entries from key `first` to key `last` to a list, until that has `limit` of them.
pub fn Leaf.scan(self, words: [u64], first: u64, last: u64, limit: Size?, edit found: List<Entry>) {
  proved require @is_sound(words)
  claim @has_scanned(words, first, last, limit, old found, found, @high)

  used = @used_slots(words)
  for slot in 0..used {
    spec next = if slot < used { key_at(words, @start, slot) } else { @high }

    invariant @has_scanned(words, first, last, limit, old found, found, next)

    key = @key(words, slot)
    if not @is_duplicate(words, slot) and first <= key <= last and found.size != limit {
      found.push(Entry { key, value: @value(words, slot) })
    }
  }
}

pub fn Leaf.entries(self, words: [u64]) -> List<Entry> {
  proved require @is_sound(words)
  claim @has_entries(words, result) and result.size == @entry_count(words)

  var entries = List<Entry>()
  entries.reserve(slots + 1)
  used = @used_slots(words)
  for slot in 0..used {
    spec next = if slot < used { key_at(words, @start, slot) } else { @high }

    invariant @has_scanned(words, 0, vacant, none, [], entries, next)
    invariant entries.size == slot - Int(@gap(words) < slot)

    if not @is_duplicate(words, slot) {
      entries.push(Entry { key: @key(words, slot), value: @value(words, slot) })
    }
  }

  entries
}

// Returns the slots that aren't vacant, including any duplicate.
pub fn Leaf.raw_slots(self, words: [u64]) -> List<Entry> {
  proved require @fits(words)

  List.filled_by(@used_slots(words), slot => Entry {
    key: @key(words, slot),
    value: @value(words, slot),
  })
}

// Whether the leaf keeps the rules above, as it does after any cut.
pub fn Leaf.is_well_formed(self, words: [u64]) -> Bool {
  proved require @fits(words)
  claim result == @is_sound(words)

  var floor = low_of(words, @start), duplicates = 0
  if floor >= @high { return false }

  used = @used_slots(words)
  spec gap = @gap(words)
  for slot in 0..used {
    invariant floor
      == if slot == 0 { low_at(words, @start) } else { key_at(words, @start, slot - 1) }
    invariant every done in 0..slot {
      low_at(words, @start) <= key_at(words, @start, done) <= floor < @high
    }

    invariant Int(gap < slot) <= duplicates <= slot
    invariant if @is_sound(words) { duplicates == Int(gap < slot) }
    invariant if duplicates <= 1 and slot > 0 and slot < slots and slot - 1 != gap {
      key_at(words, @start, slot) != floor
    }

    invariant if duplicates <= 1 {
      every later in 0..slot {
        every earlier in 0..later {
          key_at(words, @start, earlier) < key_at(words, @start, later)
            or (earlier == gap and later == gap + 1)
        }
      }
    }

    key = @key(words, slot)
    if not floor <= key < @high { return false }
    floor = key
    duplicates += Int(@is_duplicate(words, slot))
  }

  proof count_finds_divide(words, @start, @high, slots)
  duplicates <= 1
}

// Gives another value to the key that `find` found in this slot.
pub fn Leaf.replace(self, edit writer: Writer, slot: Int, value: u64) {
  spec words = old writer.device.words
  spec key = key_at(words, @start, slot)
  proved require writer.device.has_power() and @is_sound(words)
  proved require slot >= 0 and slot == last_slot(words, @start, key, slots)
  claim fails == not writer.device.has_power()
  claim writer.flushes_once(old writer)
  claim @only_set(old writer, writer, key, value) and writer.follows(old writer)
  claim value_in(writer.device.words, @start, key) == value

  @set_value(edit writer, slot, value)
}

fn Leaf.set_value(self, edit writer: Writer, slot: Int, value: u64) {
  proved require writer.device.has_power() and @fits(writer.device.words) and 0 <= slot < slots
  claim fails == not writer.device.has_power()
  claim writer.has_only_entered(old writer, @line_of(slot))
  claim writer.has_stored_in_order(old writer) and writer.follows(old writer)
  claim writer.device.words == with_value(old writer.device.words, @start, slot, value)

  writer.store(@value_address(slot), value)
}

fn Leaf.set_key(self, edit writer: Writer, slot: Int, key: u64) {
  proved require writer.device.has_power() and @fits(writer.device.words) and 0 <= slot < slots
  claim fails == not writer.device.has_power()
  claim writer.has_only_entered(old writer, @line_of(slot))
  claim writer.has_stored_in_order(old writer) and writer.follows(old writer)
  claim writer.device.words == with_key(old writer.device.words, @start, slot, key)

  writer.store(@key_address(slot), ~key)
}

// Adds a new key to a leaf that isn't full. If a cut left a duplicate, this uses it up. The gap
// moves one way, so no line is flushed twice.
pub fn Leaf.insert(self, edit writer: Writer, entry: Entry) {
  spec words = old writer.device.words
  require entry.key < @high
  proved require writer.device.has_power() and @is_sound(words) and @gap(words) < slots
  proved require entry.key >= low_at(words, @start) and value_in(words, @start, entry.key) is none
  claim fails == not writer.device.has_power()
  claim if succeeds { writer.flushes_once(old writer) }
  claim @only_set(old writer, writer, entry.key, entry.value)
  claim if succeeds {
    value_in(writer.device.words, @start, entry.key) == entry.value
  }

  gap = @first_gap(writer.device.words) else never
  place = @slots_below(writer.device.words, entry.key)
  if gap >= place {
    @move_gap_left(edit writer, gap, place)
    @fill_gap(edit writer, place, entry)
  } else {
    @move_gap_right(edit writer, gap, place - 1)
    @fill_gap(edit writer, place - 1, entry)
  }
}

// Removes a key that the leaf has. One store hides it, and the rest close the gap.
pub fn Leaf.remove(self, edit writer: Writer, key: u64) {
  spec words = old writer.device.words
  proved require writer.device.has_power() and @is_sound(words)
  proved require key < @high and value_in(words, @start, key) is not none
  claim fails == not writer.device.has_power()
  claim @only_set(old writer, writer, key, none)
  claim if succeeds { value_in(writer.device.words, @start, key) is none }

  // A duplicate that a cut left goes first, so that cuts can't pile them up.
  if @first_gap(writer.device.words) is some(gap) { @close_gap(edit writer, gap) }

  slot = @find(writer.device.words, key) else never
  proof hidden_key_is_gone(self, writer.device.words, slot)
  @hide(edit writer, slot)
  prove @only_set(old writer, writer, key, none)
  @close_gap(edit writer, slot)
}

// Gives an entry a greater key, which is in the leaf's range and below the next entry's.
pub fn Leaf.raise(self, edit writer: Writer, key: u64, new_key: u64) {
  spec words = old writer.device.words
  proved require writer.device.has_power() and @is_sound(words)
  proved require key < new_key < @high and value_in(words, @start, key) is not none
  proved require every other: u64 {
    if key < other <= new_key { value_in(words, @start, other) is none }
  }

  claim fails == not writer.device.has_power()
  claim writer.follows(old writer) and @only_raised(old writer, writer, key, new_key)
  claim if succeeds { @is_raised(words, writer.device.words, key, new_key) }
  claim if succeeds { writer.total_due() <= (old writer).total_due() + 3 }

  var slot = @find(writer.device.words, key) else never
  prove every later in slot + 1..slots { key_at(words, @start, later) > new_key } by {
    prove value_in(words, @start, key_at(words, @start, later)) is not none
  }

  // The new key would reveal a duplicate of the old one, so the entry first moves into that slot.
  if slot > 0 and @is_duplicate(writer.device.words, slot - 1) {
    @move_gap_right(edit writer, slot - 1, slot)
    slot -= 1
  }

  proof raised_key_is_seen(self, writer.device.words, slot, new_key)
  prove @is_raised(words, with_key(writer.device.words, @start, slot, new_key), key, new_key)
  @set_key(edit writer, slot, new_key)
}

// Moves a duplicate past the last entry, where it's vacant. A vacant slot is already there.
fn Leaf.close_gap(self, edit writer: Writer, gap: Int) {
  proved require writer.device.has_power() and @has_gap_at(writer.device.words, gap) and gap < slots
  claim fails == not writer.device.has_power()
  claim @only_shifted(old writer, writer)
  claim if succeeds { @has_no_duplicate(writer.device.words) }

  @move_gap_right(edit writer, gap, @used_slots(writer.device.words) - 1)
}

// The value has to go first, since the key is what reveals it. The entry is either a new one that
// belongs in the gap, or the one on its left.
fn Leaf.fill_gap(self, edit writer: Writer, gap: Int, entry: Entry) {
  spec words = old writer.device.words
  spec is_new = @belongs_in_gap(words, gap, entry.key)
  spec is_moved = gap > 0
    and entry.key == key_at(words, @start, gap - 1)
    and entry.value == value_at(words, @start, gap - 1)
  proved require writer.device.has_power() and @has_gap_at(words, gap) and gap < slots
  proved require is_new or is_moved
  claim fails == not writer.device.has_power()
  claim writer.has_only_entered(old writer, @line_of(gap))
  claim if is_new { @only_set(old writer, writer, entry.key, entry.value) }
  claim if is_new and succeeds {
    value_in(writer.device.words, @start, entry.key) == entry.value
  }

  claim if is_moved { @only_shifted(old writer, writer) }
  claim if is_moved and succeeds {
    @has_gap_at(writer.device.words, gap - 1) and every slot in 0..gap {
      key_at(writer.device.words, @start, slot) == key_at(words, @start, slot)
    }
  }

  proof value_in_gap_is_unseen(self, words, gap, entry.value)
  @set_value(edit writer, gap, entry.value)
  prove @only_shifted(old writer, writer)
  proof if is_new { new_key_is_seen(self, writer.device.words, gap, entry.key) }
  proof if is_moved { entry_moves_right(self, writer.device.words, gap) }
  @set_key(edit writer, gap, entry.key)
}

// Filling a gap with the entry on its left turns that entry's old slot into a duplicate.
fn Leaf.move_gap_left(self, edit writer: Writer, from: Int, to: Int) {
  spec words = old writer.device.words
  proved require writer.device.has_power() and @has_gap_at(words, from) and 0 <= to <= from < slots
  claim fails == not writer.device.has_power()
  claim if succeeds { writer.can_sweep_on(old writer, @line_of(to), -1) }
  claim @only_shifted(old writer, writer)
  claim if succeeds {
    @has_gap_at(writer.device.words, to) and every slot in 0..=to {
      key_at(writer.device.words, @start, slot) == key_at(words, @start, slot)
    }
  }

  for slot in reverse to..from {
    // The gap has got this far, and no cut on the way could have shown it to a reader.
    invariant @has_gap_at(writer.device.words, slot) and @only_shifted(old writer, writer)
    invariant writer.can_sweep_on(old writer, @line_of(slot), -1)

    key = @key(writer.device.words, slot)
    @fill_gap(edit writer, slot + 1, Entry { key, value: @value(writer.device.words, slot) })
  }
}

// A duplicate already has the key of the entry on its right. It takes that entry's value too, and
// is revealed when the entry's old slot is hidden.
fn Leaf.move_gap_right(self, edit writer: Writer, from: Int, to: Int) {
  spec words = old writer.device.words
  proved require writer.device.has_power() and @has_gap_at(words, from)
  proved require to <= from or (to < slots and key_at(words, @start, to) < @high)
  claim fails == not writer.device.has_power()
  claim if succeeds { writer.can_sweep_on(old writer, @line_of(max(from, to)), 1) }
  claim if succeeds {
    writer.total_due() <= (old writer).total_due() + 2 * max(to - from, 0)
  }

  claim @only_shifted(old writer, writer)
  claim if succeeds {
    @has_moved_gap_right(words, writer.device.words, from, max(from, to))
  }

  for slot in from..to {
    // As above, no cut so far could have shown the gap to a reader.
    invariant @only_shifted(old writer, writer)
    invariant writer.can_sweep_on(old writer, @line_of(slot), 1)
    invariant writer.total_due() <= (old writer).total_due() + 2 * (slot - from)
    invariant @has_moved_gap_right(words, writer.device.words, from, slot)

    value = @value(writer.device.words, slot + 1)
    proof value_in_gap_is_unseen(self, writer.device.words, slot, value)
    @set_value(edit writer, slot, value)
    proof entry_moves_left(self, writer.device.words, slot)
    @hide(edit writer, slot + 1)
  }
}

// Turns a slot into a gap with one store: a duplicate of the next slot, or vacant if it's the last.
fn Leaf.hide(self, edit writer: Writer, slot: Int) {
  proved require writer.device.has_power() and @fits(writer.device.words) and 0 <= slot < slots
  claim fails == not writer.device.has_power()
  claim writer.has_only_entered(old writer, @line_of(slot))
  claim writer.has_stored_in_order(old writer) and writer.follows(old writer)
  claim writer.device.words == @with_hidden(old writer.device.words, slot)

  next = if slot + 1 < slots { @key(writer.device.words, slot + 1) } else { vacant }
  @set_key(edit writer, slot, if next < @high { next } else { vacant })
}

// Writes the slots from `first` on, with these entries and then vacant ones. The slots have to be
// out of every reader's sight until the next `set_low`, so their order doesn't matter. The header's
// line comes last, so that in a split it's flushed just once.
pub fn Leaf.stage(self, edit writer: Writer, first: Int, entries: [Entry]) {
  spec words = old writer.device.words
  require first + entries.size <= slots
  proved require first >= 0 and @fits(words)
  proved require writer.device.has_power() and not writer.device.has_unsaved_stores()
  claim fails == not writer.device.has_power()
  claim writer.follows(old writer) and writer.leaves_old_or_new(words)
  claim is_staging(words, writer.device.words, @start, first, entries)
  claim if succeeds { writer.total_due() <= (old writer).total_due() + 4 }
  claim if succeeds {
    every slot in first..slots { @is_staged(writer.device.words, slot, first, entries) }
  }

  proof writer.device.keeps_everything()
  for slot in reverse first..slots {
    invariant every address in 0..@start + 2 + 2 * slot {
      writer.device.words[address] == words[address]
    }

    invariant is_staging(words, writer.device.words, @start, first, entries)
    invariant every done in slot..slots { @is_staged(writer.device.words, done, first, entries) }
    invariant writer.total_due() == (old writer).total_due()
      or writer.total_due() - (old writer).total_due()
        <= @line_of(slots - 1) - @line_of(slot) + Int(writer.is_on(@line_of(slot)))

    if entries.get(slot - first) is some(entry) {
      writer.store_hidden(@value_address(slot), entry.value)
      writer.store_hidden(@key_address(slot), ~entry.key)
    } else if @key(writer.device.words, slot) < @high {
      writer.store_hidden(@key_address(slot), ~vacant)
    }
  }
}

pub fn Leaf.set_low(self, edit writer: Writer, low: u64) {
  proved require writer.device.has_power() and @fits(writer.device.words)
  claim fails == not writer.device.has_power()
  claim writer.has_stored_in_order(old writer) and writer.follows(old writer)
  claim writer.device.words == with_low(old writer.device.words, @start, low)

  writer.store(@start, low)
}
