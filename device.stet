// The simulated persistent memory.
//
// A store changes one eight-byte word in the cache. It's only sure to survive a power cut once its
// line has been flushed, and a fence has followed. Until then the device may write the line back at
// any moment, or never, whatever happens to other lines.

pub module

pub const words_per_line = 8

// An amount of work that a device has been asked to do.
pub data Cost { stores: Int = 0, flushes: Int = 0, fences: Int = 0 }

// Returns the work that was done between two readings of a device's cost.
pub fn Cost.since(self, earlier: Cost) -> Cost {
  Cost {
    stores: @stores - earlier.stores,
    flushes: @flushes - earlier.flushes,
    fences: @fences - earlier.fences,
  }
}

// A store has a word's address and its new contents. A flush has a line's number.
pub type Event = store(Size, u64) | flush(Size) | fence

// A store that a cut could still undo. This is the simulator's bookkeeping, and no reader sees it.
type UnsavedStore { address: Size, previous: u64, is_flushed: Bool = false }

pub type Device {
  // What a load sees, which includes the stores that aren't saved yet.
  pub readonly words: List<u64>,
  // All the work since the device was made.
  pub readonly cost: Cost = Cost {},
  // What has happened since the latest call of `start_trace`, if there was one.
  pub readonly trace: List<Event> = [],
  is_tracing: Bool = false,
  unsaved: List<UnsavedStore> = [],
}

// Returns a device with this many cache lines, all zero.
pub fn Device.new(lines: Size) -> Device {
  Device { words: List.filled(lines * words_per_line, u64(0)) }
}

pub fn line_of(address: Size) -> Size { address / words_per_line }

pub fn Device.lines(self) -> Size { @words.size / words_per_line }

pub fn Device.has_unsaved_stores(self) -> Bool { not @unsaved.is_empty() }

pub fn Device.store(edit self, address: Size, word: u64) {
  require address < @words.size

  @unsaved.push(UnsavedStore { address, previous: @words[address] })
  @words[address] = word
  @cost.stores += 1
  @record(:store(address, word))
}

// Starts to write back a line's stores so far. Like a fence, it looks at every unsaved store.
pub fn Device.flush(edit self, line: Size) {
  require line < @lines()

  for edit store in @unsaved {
    if line_of(store.address) == line { store.is_flushed = true }
  }

  @cost.flushes += 1
  @record(:flush(line))
}

// Waits until every store that has been flushed is saved.
pub fn Device.fence(edit self) {
  @unsaved.retain(store => not store.is_flushed)
  @cost.fences += 1
  @record(:fence)
}

// Empties `trace`, and records each later store, flush and fence there.
pub fn Device.start_trace(edit self) {
  @trace.clear()
  @is_tracing = true
}

fn Device.record(edit self, event: Event) {
  if @is_tracing { @trace.push(event) }
}
