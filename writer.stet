// Stores words so that they're saved in order, with as few flushes and fences as that takes.
//
// The stores to one line are saved in order anyway, so a line is only flushed as the writer leaves
// it. Code that moves through memory in one direction therefore flushes each line once.

import ./device { Device, is_same_line, line_of, words_per_line }

part proofs/writer

pub type Writer {
  pub readonly device: Device,
  // The line that has stores which haven't been flushed.
  dirty_line: Size? = none,
  is_fence_due: Bool = false,
}
  claim if @dirty_line is some(line) { line < @device.lines() }
  claim every line: Size {
    @dirty_line == line or @device.is_saved(line) or (@is_fence_due and @device.is_flushed(line))
  }

// The writer hasn't been used since it was made or last finished.
pub spec fn Writer.is_idle(self) -> Bool { @dirty_line is none and not @is_fence_due }

// The device is the same size as it was, and has only lost power if a cut was arranged.
pub spec fn Writer.follows(self, earlier: Writer) -> Bool {
  @device.words.size == earlier.device.words.size
    and (@device.has_steady_power() or not earlier.device.has_steady_power())
}

// There's just one more thing that a cut can leave, which is every word as it is now.
pub spec fn Writer.has_stored_in_order(self, earlier: Writer) -> Bool {
  opaque
  @follows(earlier) and every image: List<u64> {
    if @device.could_leave(image) { earlier.device.could_leave(image) or image == @device.words }
  }
}

// How many times a line will have been flushed, if the writer finishes now.
pub spec fn Writer.flushes_due(self, line: Size) -> Int {
  opaque
  @device.flushes_of(line) + Int(@dirty_line == line)
}

// Since `earlier`, the writer has stayed where it was, or has gone straight to this line.
pub spec fn Writer.has_only_entered(self, earlier: Writer, line: Int) -> Bool {
  (@dirty_line == earlier.dirty_line or (@dirty_line is some(dirty) and dirty == line))
    and every other: Size {
      @flushes_due(other)
        == earlier.flushes_due(other) + Int(@dirty_line == other and earlier.dirty_line != other)
    }
}

// Since `earlier`, no line has become due for more than one flush.
pub spec fn Writer.flushes_once(self, earlier: Writer) -> Bool {
  every line: Size { @flushes_due(line) <= earlier.flushes_due(line) + 1 }
}

// That's so, and would still be after a store to line `at` and then to lines beyond it. `step` is 1
// if those are above it, and -1 if they're below.
pub spec fn Writer.can_sweep_on(self, earlier: Writer, at: Int, step: Int) -> Bool {
  @flushes_once(earlier) and every line: Size {
    @flushes_due(line) == earlier.flushes_due(line)
      or (if step > 0 { line < at } else { line > at })
      or (line == at and @dirty_line == line)
  }
}

// A cut can only leave each word as it is now, or as it is in `base`.
pub spec fn Writer.leaves_old_or_new(self, base: [u64]) -> Bool {
  opaque
  base.size == @device.words.size and every image: List<u64> {
    if @device.could_leave(image) { is_mix(image, base, @device.words) }
  }
}

pub spec fn is_mix(image: [u64], a: [u64], b: [u64]) -> Bool {
  image.size == a.size == b.size and every address in 0..image.size {
    image[address] == a[address] or image[address] == b[address]
  }
}

pub fn Writer.new(take device: Device) -> Writer {
  proved require not device.has_unsaved_stores()
  claim result.is_idle() and identical(result.device, device)

  Writer { device }
}

pub fn Writer.close(take self) -> Device { take @device }

pub fn Writer.start_trace(edit self) { @device.start_trace() }

pub fn Writer.cut_power_after(edit self, stores: Size) {
  require stores >= 1

  @device.cut_power_after(stores)
}

// Stores a word that can only survive a cut if all the earlier stores do.
pub fn Writer.store(edit self, address: Size, word: u64) {
  proved require address < @device.words.size and @device.has_power()
  claim @follows(old self) and fails == not @device.has_power()
  claim @device.words == (old @device.words).with_item_at(address, word)
  claim @has_stored_in_order(old self) and @has_only_entered(old self, address / words_per_line)

  if @device.words[address] == word { return }

  @enter(line_of(address))
  @fence()
  proof only_this_line_is_unsaved(@device, address, word)
  @device.store(address, word)
}

// Stores a word that no reader looks at yet, so it needn't wait for the earlier stores.
pub fn Writer.store_hidden(edit self, address: Size, word: u64) {
  proved require address < @device.words.size and @device.has_power()
  claim @follows(old self) and fails == not @device.has_power()
  claim @device.words == (old @device.words).with_item_at(address, word)
  claim every base: List<u64> {
    if (old self).leaves_old_or_new(base) and base[address] == (old @device.words)[address] {
      @leaves_old_or_new(base)
    }
  }

  if @device.words[address] == word { return }

  @enter(line_of(address))
  proof only_this_word_is_new(@device, address, word)
  @device.store(address, word)
}

// Saves all the stores so far.
pub fn Writer.finish(edit self) {
  proved require @device.has_power()
  claim succeeds and @is_idle() and not @device.has_unsaved_stores()
  claim @only_saved_since(old self)
  claim every line: Size { @device.flushes_of(line) == (old self).flushes_due(line) }

  @flush()
  @fence()
  proof @device.keeps_saved_lines()
}

fn Writer.enter(edit self, line: Size) {
  proved require line < @device.lines() and @device.has_power()
  claim succeeds and @only_saved_since(old self) and @dirty_line == line
  claim @has_only_entered(old self, line)

  if @dirty_line != line { @flush() }
  @dirty_line = line
}

fn Writer.flush(edit self) {
  proved require @device.has_power()
  claim succeeds and @only_saved_since(old self) and @dirty_line is none
  claim every line: Size { @flushes_due(line) == (old self).flushes_due(line) }

  line = @dirty_line.take() else return
  @device.flush(line)
  @is_fence_due = true
}

fn Writer.fence(edit self) {
  proved require @device.has_power()
  claim succeeds and @only_saved_since(old self)
  claim @dirty_line == old @dirty_line and not @is_fence_due
  claim every line: Size { @flushes_due(line) == (old self).flushes_due(line) }

  if not @is_fence_due { return }

  @device.fence()
  @is_fence_due = false
}

// No word has changed, and a cut can leave nothing that it couldn't before.
pub spec fn Writer.only_saved_since(self, earlier: Writer) -> Bool {
  @follows(earlier)
    and @device.has_power()
    and @device.words == earlier.device.words
    and every image: List<u64> {
      if @device.could_leave(image) { earlier.device.could_leave(image) }
    }
}
