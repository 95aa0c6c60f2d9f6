// The simulated persistent memory.
//
// A store changes one eight-byte word in the cache. It's only sure to survive a power cut once its
// line has been flushed, and a fence has followed. Until then the device may write the line back at
// any moment, or never, whatever happens to other lines. A write-back is a snapshot of its line,
// so a cut keeps the first few of a line's unsaved stores, and loses the rest.

pub module

import random

part restarts, spec/device, proofs/device

pub const words_per_line = 8

// An amount of work that a device has been asked to do.
pub data Cost { stores: Int = 0, flushes: Int = 0, fences: Int = 0 }

// Returns the work that was done between two readings of a device's cost.
pub fn Cost.since(self, earlier: Cost) -> Cost {
  require @is_reading() and earlier.is_reading()
  claim earlier.stores + result.stores == @stores
  claim earlier.flushes + result.flushes == @flushes
  claim earlier.fences + result.fences == @fences

  Cost {
    stores: @stores - earlier.stores,
    flushes: @flushes - earlier.flushes,
    fences: @fences - earlier.fences,
  }
}

fn Cost.is_reading(self) -> Bool { @stores >= 0 and @flushes >= 0 and @fences >= 0 }

Cost is Shown {
  fn text(self) -> Text {
    stores = @stores.with_noun("store", "stores")
    "{stores}, {@flushes.with_noun("flush", "flushes")}, {@fences.with_noun("fence", "fences")}"
  }
}

// A store has a word's address and its new contents. A flush has a line's number.
pub type Event = store(Size, u64) | flush(Size) | fence

// The device has lost power, and does no more work until it's restarted.
pub data PowerCut {}

PowerCut is Shown {
  fn text(self) -> Text { "the device has lost power" }
}

type Power = on | cut_after(Size) | off

// A line as it was just before one of its unsaved stores, which is how a cut could still leave it.
// This is the simulator's bookkeeping, and no reader sees it.
type Snapshot = [u64; words_per_line]

// A flush that's waiting for a fence, with a snapshot for each store that it will save.
type PendingFlush { line: Size, snapshots: List<Snapshot> }

pub type Device {
  // What a load sees, which includes the stores that aren't saved yet.
  pub readonly words: List<u64>,
  // All the work since the device was made.
  pub readonly cost: Cost = Cost {},
  // What happened from the latest call of `start_trace`, if there was one, until it was stopped.
  pub readonly trace: List<Event> = [],
  is_tracing: Bool = false,
  power: Power = :on,
  // Each line's snapshots since its latest flush, oldest first.
  unflushed: Map<Size, List<Snapshot>> = Map(),
  // The flushes since the latest fence, of lines that had something to save.
  pending: List<PendingFlush> = [],
  // The line of each flush so far.
  flushed: ProofOnly<List<Size>> = proof_only([]),
}
  claim @flushed.size == @cost.flushes
  claim @cost.is_reading() and @power != :cut_after(0)
  claim @words.size % words_per_line == 0
  claim every line, _ in @unflushed { line < @words.size / words_per_line }
  claim every flush in @pending { flush.line < @words.size / words_per_line }

  // Nothing but a store, a flush or a fence is counted, and no count is ever reset.
  claim every pub method except [store, flush, fence] { @cost == old @cost }

  // Nothing else moves or cancels a cut that has been arranged.
  claim every pub method except [store, cut_power_after, restart] { @power == old @power }

// Returns a device with this many cache lines, all zero.
pub fn Device.new(lines: Size) -> Device {
  claim result.words.size == lines * words_per_line and every word in result.words { word == 0 }
  claim result.has_steady_power() and not result.has_unsaved_stores()

  Device { words: List.filled(lines * words_per_line, u64(0)) }
}

pub fn line_of(address: Size) -> Size { address / words_per_line }

pub fn Device.lines(self) -> Size { @words.size / words_per_line }

pub fn Device.has_unsaved_stores(self) -> Bool {
  not (@unflushed.is_empty() and @pending.is_empty())
}

pub fn Device.store(edit self, address: Size, word: u64) fails PowerCut {
  require address < @words.size
  claim fails == not @has_power()
  claim @has_counted(old self, stores: Int((old self).has_power()), flushes: 0, fences: 0)
  claim if (old self).has_steady_power() { @has_steady_power() }
  claim if not (old self).has_power() { identical(self, old self) }
  claim if (old self).has_power() { @words == (old @words).with_item_at(address, word) }
  claim every line: Size { @flushes_of(line) == (old self).flushes_of(line) }

  // A cut that was arranged comes at just the store that it names.
  claim @stores_to_cut() == (old self).stores_to_cut().map(left => max(left - 1, 0))

  // A cut can leave what it could before, or else this line as it is now.
  claim every image: List<u64> {
    every line in 0..@words.size / words_per_line {
      @could_leave_line(image, line)
        == ((old self).could_leave_line(image, line) or is_same_line(@words, image, line))
    }
  }

  // No fence can save this store, until its line is flushed again.
  claim every image: List<u64> {
    every line in 0..@words.size / words_per_line {
      @fence_could_leave_line(image, line)
        == ((old self).fence_could_leave_line(image, line) or is_same_line(@words, image, line))
    }
  }

  claim every line: Int {
    if line != address / words_per_line {
      @is_saved(line) == (old self).is_saved(line)
        and @is_flushed(line) == (old self).is_flushed(line)
    }
  }

  @check_power()
  line = line_of(address)
  @unflushed.get_or_insert(line, []).push(snapshot_of(@words, line))
  @words[address] = word
  @cost.stores += 1
  @record(:store(address, word))

  if @power is :cut_after(stores) {
    @power = if stores > 1 { :cut_after(stores - 1) } else { :off }
    @check_power()
  }
}

// Starts to write back a line's stores so far.
pub fn Device.flush(edit self, line: Size) fails PowerCut {
  require line < @lines()
  claim fails == not @has_power()
  claim @has_counted(old self, stores: 0, flushes: Int(succeeds), fences: 0)
  claim @words == old @words
  claim every other: Size {
    @flushes_of(other) == (old self).flushes_of(other) + Int(succeeds and other == line)
  }

  // A flush saves nothing by itself.
  claim every image: List<u64> { @could_leave(image) == (old self).could_leave(image) }
  claim every other: Int {
    @is_saved(other) == (old self).is_saved(other)
      and @is_flushed(other) == ((old self).is_flushed(other) or (succeeds and other == line))
  }

  // It has the next fence save this line as it is now, and no other.
  claim every image: List<u64> {
    every other: Int {
      @fence_could_leave_line(image, other)
        == if succeeds and other == line {
          is_same_line(@words, image, other)
        } else {
          (old self).fence_could_leave_line(image, other)
        }
    }
  }

  @check_power()
  if @unflushed.swap_remove(line) is some(snapshots) {
    @pending.push(PendingFlush { line, snapshots })
  }

  @cost.flushes += 1
  @flushed = proof_only(@flushed + [line])
  @record(:flush(line))
}

// Waits until every store that has been flushed is saved.
pub fn Device.fence(edit self) fails PowerCut {
  claim fails == not @has_power()
  claim @has_counted(old self, stores: 0, flushes: 0, fences: Int(succeeds))
  claim @words == old @words
  claim every line: Size { @flushes_of(line) == (old self).flushes_of(line) }
  claim every image: List<u64> {
    if @could_leave(image) { (old self).could_leave(image) }
  }

  claim every line: Int {
    if succeeds { @is_saved(line) == (old self).is_flushed(line) }
  }

  // It saves nothing that wasn't flushed, so a cut can still undo all of that.
  claim every image: List<u64> {
    every line: Int {
      @fence_could_leave_line(image, line) == (old self).fence_could_leave_line(image, line)
        and (fails or @could_leave_line(image, line) == @fence_could_leave_line(image, line))
    }
  }

  @check_power()
  @pending.clear()
  @cost.fences += 1
  @record(:fence)
}

// Empties `trace`, and records each later store, flush and fence there.
pub fn Device.start_trace(edit self) {
  @trace.clear()
  @is_tracing = true
}

// Adds nothing more to `trace`, which keeps what it has. This needs no power.
pub fn Device.stop_trace(edit self) { @is_tracing = false }

fn Device.record(edit self, event: Event) {
  if @is_tracing { @trace.push(event) }
}

pub fn Device.check_power(self) fails PowerCut {
  if @power is :off { fail PowerCut {} }
}

// Arranges for the power to fail after this many more stores. The last of them reaches the cache,
// and then fails with PowerCut. A cut at a flush or a fence could leave nothing that a cut at the
// store before it couldn't.
pub fn Device.cut_power_after(edit self, stores: Size) {
  require stores >= 1
  claim @stores_to_cut() == if (old self).has_power() { stores } else { 0 }

  if @power is not :off { @power = :cut_after(stores) }
}

fn snapshot_of(words: [u64], line: Size) -> Snapshot {
  proved require line < words.size / words_per_line

  var snapshot: Snapshot = [0; words_per_line]
  snapshot.copy_from(words.chunk(line, words_per_line))
  snapshot
}
