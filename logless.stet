// An ordered index from u64 keys to u64 values, on simulated persistent memory. It needs no log,
// because whatever a power cut leaves on the device can be read as it is.

pub module

import ./device
import ./leaf { Leaf, vacant, words_per_leaf }
import ./writer { Writer }

pub type Cost = device.Cost
pub type Device = device.Device
pub type Entry = leaf.Entry
pub type PowerCut = device.PowerCut

pub const largest_key: u64 = 0xffff_ffff_ffff_ffff

// What an operation found, and what it cost.
pub data Receipt { previous: u64?, cost: Cost }

// An insertion needed a new leaf, and the device has no room for one. Nothing was changed.
pub data Full {}

Full is Shown {
  fn text(self) -> Text { "the device has no room for another leaf" }
}

pub type OpenError = too_small | unsaved_stores

OpenError is Shown {
  fn text(self) -> Text {
    match self {
      :too_small => "the device has no room for a tree"
      :unsaved_stores => "the device has stores that aren't saved"
    }
  }
}

pub type Tree { writer: Writer, root: Leaf }

// Opens the tree that's on a device, without writing to it. A new device has an empty tree.
pub fn Tree.open(take memory: Device) -> Tree fails OpenError | device.PowerCut {
  memory.check_power()
  if memory.words.size < words_per_leaf { fail OpenError.too_small }

  // An operation could build on such a store and finish, and a later cut would then undo it.
  if memory.has_unsaved_stores() { fail OpenError.unsaved_stores }

  Tree { writer: Writer(memory), root: Leaf { start: 0, high: vacant } }
}

// The device, to look at or to copy.
pub fn Tree.device(self) -> read Device { @writer.device }

// Gives the device back. There's nothing to save, since each operation saves its own work.
pub fn Tree.close(take self) -> Device { take @writer.device }

// Arranges for the power to fail at one of the next stores, counting from 1. That operation and all
// later ones fail with PowerCut. To carry on, restart the device and open it again.
pub fn Tree.cut_power_after(edit self, stores: Size) {
  require stores >= 1

  @writer.device.cut_power_after(stores)
}

// Has the device record each store, flush and fence from now on, in its `trace`.
pub fn Tree.start_trace(edit self) { @writer.device.start_trace() }

fn Tree.words(self) -> [u64] { @writer.device.words }

// Returns a key's value. Like a scan, this never stores, flushes or fences.
pub fn Tree.get(self, key: u64) -> u64? fails device.PowerCut {
  @writer.device.check_power()
  @root.value(@words(), try @root.find(@words(), key))
}

// Returns the entries from key `first` to key `last`, including both, in order. If there are more
// than `limit`, it returns the first ones.
pub fn Tree.scan(self, first: u64 = 0, last: u64 = largest_key, limit: Size? = none) -> List<Entry>
    fails device.PowerCut {
  @writer.device.check_power()
  var found = List<Entry>()
  @root.each(@words(), entry => {
    if first <= entry.key <= last and found.size != limit { found.push(entry) }
  })

  found
}

// Adds a key or replaces its value. Once this has returned, the change survives any cut.
pub fn Tree.insert(edit self, key: u64, value: u64) -> Receipt fails Full | device.PowerCut {
  @writer.device.check_power()
  earlier = @writer.device.cost
  var previous: u64? = none
  if @root.find(@words(), key) is some(slot) {
    previous = @root.value(@words(), slot)
    @root.set_value(edit @writer, slot, value)
  } else {
    if @root.first_gap(@words()) is none { fail Full {} }
    @root.insert(edit @writer, Entry { key, value })
  }

  @writer.finish()
  Receipt { previous, cost: @writer.device.cost.since(earlier) }
}
