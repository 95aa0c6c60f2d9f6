// An ordered index from u64 keys to u64 values, on simulated persistent memory. It needs no log,
// because whatever a power cut leaves on the device can be read as it is.
//
// This file has the public calls and their promises. The work is in the parts that it lists, and
// spec/ defines the terms that the claims use.

pub module

// Every index, sum and `never` in the package has to be proved safe, apart from its counters.
must only panic explicitly

import ./device { line_of, words_per_line }
import ./directory {
  Directory, has_one_leaf_per_key, high_of, home_of, is_in_use, is_leaf, is_leaf_for, is_scan,
  is_start, is_tree, key_has_a_leaf, leaf_has_its_range, leaves_are_apart, lookup,
}
import ./first_line { first_leaf }
import ./largest
import ./leaf {
  Leaf, count_below, count_finds_divide, gap_is_the_first, is_ascending, is_divide, is_same_outside,
  is_staging, key_at, low_at, slots, vacant, value_at, value_in, with_low, words_per_leaf,
}
import ./writer { Writer }

part batch
part commit
part forecast
part insertion
part merge
part raise
part range
part removal
part split
part spec/commit
part spec/copies
part spec/forecast
part spec/insertion
part spec/logless
part proofs/batch
part proofs/commit
part proofs/copies
part proofs/forecast
part proofs/insertion
part proofs/logless
part proofs/merge
part proofs/raise
part proofs/range
part proofs/room
part proofs/split

pub type Cost = device.Cost
pub type Device = device.Device
pub type Entry = leaf.Entry
pub type Event = device.Event
pub type PowerCut = device.PowerCut
pub type Restarts = device.Restarts

// Two neighboring leaves are merged before they have fewer entries than this between them.
const fewest_in_pair = 8

// What an operation found, and what it cost.
pub data Receipt { previous: u64?, cost: Cost, did_split: Bool = false, did_merge: Bool = false }

// How many of a batch's keys were new, how many were already there, and what the batch cost.
pub data BatchReceipt { added: Int, existing: Int, cost: Cost }

// How many keys a range had, and what removing them cost.
pub data RangeReceipt { removed: Int, cost: Cost }

// The value of the key that was to be raised, if it was there, and what raising it cost.
pub data RaiseReceipt { value: u64?, cost: Cost }

// An insertion or a batch needed more new leaves than the device has room for. Nothing was changed.
pub data Full {}

Full is Shown {
  fn text(self) -> Text { "the device has no room for another leaf" }
}

// A raise's new key was below the old one, reached the tree's next key, or was the largest key.
// Nothing was changed.
pub data CannotRaise {}

CannotRaise is Shown {
  fn text(self) -> Text {
    "a key can't be lowered, or reach the next key or the largest one"
  }
}

pub type OpenError = too_small | unsaved_stores | damaged

OpenError is Shown {
  fn text(self) -> Text {
    match self {
      :too_small => "the device has no room for a tree"
      :unsaved_stores => "the device has stores that aren't saved"
      :damaged => "the device has something other than a tree"
    }
  }
}

pub type Tree { writer: Writer, directory: Directory }
  claim if @writer.device.has_power() {
    @directory.describes(@writer.device.words)
      and @writer.is_idle()
      and not @writer.device.has_unsaved_stores()
  }

// Returns a size of device, in cache lines, that's never Full while it has at most this many keys,
// whatever is inserted and removed. Keys that are only ever inserted need a good deal less.
pub fn lines_for(keys: Size) -> Size {
  require keys <= 1 << 52
  claim result == room_for(keys) and result <= keys + 5

  leaves = keys / fewest_in_pair * 2 + 1
  line_of(first_leaf + leaves * words_per_leaf)
}

// Opens the tree that's on a device, without writing to it. A new device has an empty tree.
pub fn Tree.open(take memory: Device) -> Tree fails OpenError | PowerCut {
  claim if succeeds { identical(result.device(), old memory) }
  claim succeeds
    == (memory.has_power() and not memory.has_unsaved_stores() and is_tree(memory.words))

  memory.check_power()
  if memory.words.size < first_leaf + words_per_leaf { fail OpenError.too_small }

  // An operation could build on such a store and finish, and a later cut would then undo it.
  if memory.has_unsaved_stores() { fail OpenError.unsaved_stores }

  Tree {
    directory: Directory.read(memory.words) else fail OpenError.damaged,
    writer: Writer(memory),
  }
}

// The device, to look at or to copy.
pub fn Tree.device(self) -> read Device { @writer.device }

// Gives the device back. There's nothing to save, since each operation saves its own work.
pub fn Tree.close(take self) -> Device {
  claim identical(result, @device())

  (take @writer).close()
}

// Arranges for the power to fail at one of the next stores, counting from 1. That operation and all
// later ones fail with PowerCut. To carry on, restart the device and open it again.
pub fn Tree.cut_power_after(edit self, stores: Size) {
  require stores >= 1
  claim @device().words == (old self).device().words
  claim @device().has_power() == (old self).device().has_power()
  claim if @device().has_power() { @device().stores_to_cut() == stores }

  @writer.cut_power_after(stores)
}

// Has the device record each store, flush and fence from now on, in its `trace`.
pub fn Tree.start_trace(edit self) {
  claim @device().words == (old self).device().words
  claim @device().stores_to_cut() == (old self).device().stores_to_cut()

  @writer.start_trace()
}

// Has the device add nothing more to its `trace`, which keeps what it has. This needs no power.
pub fn Tree.stop_trace(edit self) {
  claim @device().words == (old self).device().words
  claim @device().stores_to_cut() == (old self).device().stores_to_cut()
  claim @device().trace == (old self).device().trace

  @writer.stop_trace()
}

// Returns each leaf's slots as they are on the device, with any duplicate that a cut has left. This
// is for seeing how the tree works. To read its entries, use `scan`.
pub fn Tree.raw_leaves(self) -> List<List<Entry>> fails PowerCut {
  claim fails == not @device().has_power()

  @writer.device.check_power()
  words = @words()
  @directory.leaves().map(current => current.raw_slots(words))
}

// A cut can leave the directory out of date, so nothing may read the words until a restart.
fn Tree.words(self) -> [u64] {
  proved require @writer.device.has_power()

  @writer.device.words
}

// Returns a key's value. Like a scan, this never stores, flushes or fences.
pub fn Tree.get(self, key: u64) -> u64? fails PowerCut {
  claim never panics
  claim fails == not @device().has_power()
  claim if succeeds { result == lookup(@device().words, key) }

  @writer.device.check_power()
  if key == largest.key { return largest.get(@words()) }

  home = @directory.leaf_for(key)
  home.value(@words(), try home.find(@words(), key))
}

// Returns the entries from key `first` to key `last`, including both, in order. If there are more
// than `limit`, it returns the first ones.
pub fn Tree.scan(self, first: u64 = 0, last: u64 = largest.key, limit: Size? = none) -> List<Entry>
    fails PowerCut {
  claim fails == not @device().has_power()

  // No key is repeated, each has the value that `get` gives it, and none is left out but by
  // `limit`.
  claim if succeeds {
    is_scan(@device().words, first, last, limit, result, largest.key + 1)
  }

  // It makes one pass over the leaves, which stops where the caller's range or limit does.
  claim Directory.scan.calls.size <= 1
  claim before Directory.scan(_, _, from, to, most) {
    from == first and to == last and most == limit
  }

  @writer.device.check_power()
  var found = @directory.scan(@words(), first, last, limit)
  if last == largest.key and found.size != limit and largest.get(@words()) is some(value) {
    found.push(Entry { key: largest.key, value })
  }

  found
}

// Adds a key or replaces its value. Once this has returned, the change survives any cut.
pub fn Tree.insert(edit self, key: u64, value: u64) -> Receipt fails Full | PowerCut {
  spec earlier_device = (old self).device()

  // Whatever a cut leaves, during this call or after it, only this key has changed, and to this
  // value.
  claim if earlier_device.has_power() {
    is_all_or_nothing(earlier_device.words, @device(), key, value)
  }

  claim if succeeds {
    lookup(@device().words, key) == value and not @device().has_unsaved_stores()
  }

  claim if succeeds { result.previous == lookup(earlier_device.words, key) }
  claim if succeeds { result.cost == @device().cost.since(earlier_device.cost) }

  // Unless it splits a leaf, it flushes no line more than once.
  claim if succeeds {
    result.did_split == not has_same_headers(earlier_device.words, @device().words)
  }

  claim if succeeds and not result.did_split {
    every line: Size {
      @device().flushes_of(line) <= earlier_device.flushes_of(line) + 1
    }
  }

  claim (fails PowerCut(_)) == not @device().has_power()
  claim if earlier_device.has_steady_power() { @device().has_steady_power() }
  claim if not earlier_device.has_power() { identical(self, old self) }

  // A refusal changes nothing, on the device or above it. It's only for a new key, with no leaf
  // free.
  claim if fails Full(_) { identical(self, old self) }
  claim if fails Full(_) {
    lookup(@device().words, key) is none and has_no_free_leaf(@device().words)
  }

  // It takes a free leaf just when the key's own is full, and is refused if there's none.
  claim if earlier_device.has_power() {
    (fails Full(_)) == (needs_split(earlier_device.words, key) and (old self).free_leaves() == 0)
  }

  claim if succeeds and key != largest.key {
    is_insertion(earlier_device.words, @device().words, key)
      and @free_leaves() == (old self).free_leaves() - Int(needs_split(earlier_device.words, key))
  }

  // A dense tree is never refused the keys that `lines_for` allowed for.
  claim if fails Full(_) and is_dense(@device().words) { is_past_its_room(@device().words) }

  @writer.device.check_power()
  proof call_is_all_or_nothing(@writer, key, value)
  earlier = @writer.device.cost
  (previous, did_split) = insert_key(edit @writer, edit @directory, Entry { key, value })
  @writer.finish()
  Receipt { previous, cost: @writer.device.cost.since(earlier), did_split }
}

// Adds each key or replaces its value, in any order. If a key is listed more than once, only its
// last entry counts. Once this has returned, all of it survives any cut. After a cut before then,
// the keys below some point have their new values, and the others are as they were.
pub fn Tree.insert_batch(edit self, entries: [Entry]) -> BatchReceipt fails Full | PowerCut {
  spec earlier_device = (old self).device()

  // Whatever a cut leaves, during this call or after it, no key has changed unless all of the
  // batch's smaller keys have their new values.
  claim if earlier_device.has_power() { inserts_in_order(earlier_device.words, @device(), entries) }
  claim if succeeds {
    is_done_below(earlier_device.words, @device().words, entries, largest.key + 1)
      and not @device().has_unsaved_stores()
  }

  claim if succeeds {
    result.added == key_count(@device().words) - key_count(earlier_device.words)
  }

  claim if succeeds {
    result.added + result.existing == latest_entries(entries).size
  }

  claim if succeeds { result.cost == @device().cost.since(earlier_device.cost) }
  claim (fails PowerCut(_)) == not @device().has_power()
  claim if earlier_device.has_steady_power() { @device().has_steady_power() }
  claim if not earlier_device.has_power() { identical(self, old self) }

  // A refusal changes nothing, on the device or above it. proved.stet shows that single insertions
  // would be refused too.
  claim if fails Full(_) { identical(self, old self) }
  claim if earlier_device.has_power() {
    (fails Full(_))
      == (splits_for(earlier_device.words, leaf_entries(latest_entries(entries)))
        > (old self).free_leaves())
  }

  @writer.device.check_power()
  earlier = @writer.device.cost
  (added, existing) = insert_entries(edit @writer, edit @directory, entries)
  @writer.finish()
  BatchReceipt { added, existing, cost: @writer.device.cost.since(earlier) }
}

// Removes a key, if it's there. Once this has returned, the change survives any cut.
pub fn Tree.remove(edit self, key: u64) -> Receipt fails PowerCut {
  spec earlier_device = (old self).device()

  // Whatever a cut leaves, during this call or after it, no key has changed but this one, by going.
  claim if earlier_device.has_power() {
    is_all_or_nothing(earlier_device.words, @device(), key, none)
  }

  claim if succeeds {
    lookup(@device().words, key) is none and not @device().has_unsaved_stores()
  }

  claim if succeeds { result.previous == lookup(earlier_device.words, key) }
  claim if succeeds { result.cost == @device().cost.since(earlier_device.cost) }
  claim if succeeds {
    result.did_merge == not has_same_headers(earlier_device.words, @device().words)
  }

  claim fails == not @device().has_power()
  claim if earlier_device.has_steady_power() { @device().has_steady_power() }
  claim if not earlier_device.has_power() { identical(self, old self) }

  @writer.device.check_power()
  proof call_is_all_or_nothing(@writer, key, none)
  earlier = @writer.device.cost
  (previous, did_merge) = remove_key(edit @writer, edit @directory, key)
  @writer.finish()
  Receipt { previous, cost: @writer.device.cost.since(earlier), did_merge }
}

// Removes the keys from `first` to `last`, including both. Once this has returned, that survives
// any cut. A cut before then may leave any of them, and repeating the call removes the rest.
pub fn Tree.remove_range(edit self, first: u64 = 0, last: u64 = largest.key) -> RangeReceipt
    fails PowerCut {
  spec earlier_device = (old self).device()

  // Whatever a cut leaves, during this call or after it, only keys of the range have changed, by
  // going.
  claim if earlier_device.has_power() { only_removes(earlier_device.words, @device(), first, last) }
  claim if succeeds {
    not @device().has_unsaved_stores() and every key: u64 {
      if first <= key <= last { lookup(@device().words, key) is none }
    }
  }

  claim if succeeds {
    result.removed == key_count(earlier_device.words) - key_count(@device().words)
  }

  claim if succeeds { result.cost == @device().cost.since(earlier_device.cost) }
  claim fails == not @device().has_power()
  claim if earlier_device.has_steady_power() { @device().has_steady_power() }
  claim if not earlier_device.has_power() { identical(self, old self) }

  @writer.device.check_power()
  earlier = @writer.device.cost
  removed = @remove_keys(first, last)
  RangeReceipt { removed, cost: @writer.device.cost.since(earlier) }
}

// Gives an entry a greater key, if it's there. That has to be below the tree's next key, and can't
// be the largest u64. Once this has returned, the change survives any cut.
pub fn Tree.raise(edit self, key: u64, new_key: u64) -> RaiseReceipt fails CannotRaise | PowerCut {
  spec earlier_device = (old self).device()

  // Whatever a cut leaves, during this call or after it, the raise has happened wholly or not at
  // all.
  claim if earlier_device.has_power() { only_raises(earlier_device.words, @device(), key, new_key) }
  claim if succeeds {
    is_raised(earlier_device.words, @device().words, key, new_key)
      and not @device().has_unsaved_stores()
  }

  claim if succeeds { result.value == lookup(earlier_device.words, key) }
  claim if succeeds { result.cost == @device().cost.since(earlier_device.cost) }
  claim if succeeds and is_dense(earlier_device.words) { result.cost.flushes <= 10 }
  claim if succeeds and (result.value is none or new_key == key) { identical(self, old self) }
  claim (fails PowerCut(_)) == not @device().has_power()
  claim if earlier_device.has_steady_power() { @device().has_steady_power() }
  claim if not earlier_device.has_power() { identical(self, old self) }

  // A refusal changes nothing, on the device or above it. Room has nothing to do with it.
  claim if fails CannotRaise(_) { identical(self, old self) }
  claim if earlier_device.has_power() {
    (fails CannotRaise(_)) == is_bad_raise(earlier_device.words, key, new_key)
  }

  value = @get(key)
  proof saved_words_keep_entries(@words(), @writer.device)
  if value is none or new_key == key { return RaiseReceipt { value, cost: Cost {} } }
  if not key < new_key < largest.key { fail CannotRaise {} }

  in_the_way = @scan(key + 1, new_key, limit: 1)
  if not in_the_way.is_empty() { fail CannotRaise {} }

  earlier = @writer.device.cost
  raise_key(edit @writer, edit @directory, key, new_key)
  @writer.finish()
  RaiseReceipt { value, cost: @writer.device.cost.since(earlier) }
}
