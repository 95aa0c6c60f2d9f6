// Stores words so that they're saved in order, with as few flushes and fences as that takes.
//
// The stores to one line are saved in order anyway, so a line is only flushed as the writer leaves
// it. Code that moves through memory in one direction therefore flushes each line once.

import ./device { Device, is_same_line, line_of, words_per_line }

part spec/writer, proofs/writer

pub type Writer {
  pub readonly device: Device,
  // The line that has stores which haven't been flushed.
  dirty_line: Size? = none,
  is_fence_due: Bool = false,
}
  claim if @dirty_line is some(line) { line < @device.lines() }
  claim every line: Size {
    @dirty_line == line or @device.is_saved(line) or (@is_fence_due and @device.is_flushed(line))
  }

pub fn Writer.new(take device: Device) -> Writer {
  proved require not device.has_unsaved_stores()
  claim result.is_idle() and identical(result.device, device)

  Writer { device }
}

pub fn Writer.close(take self) -> Device { take @device }

pub fn Writer.start_trace(edit self) { @device.start_trace() }

pub fn Writer.stop_trace(edit self) { @device.stop_trace() }

pub fn Writer.cut_power_after(edit self, stores: Size) {
  require stores >= 1

  @device.cut_power_after(stores)
}

// Stores a word that can only survive a cut if all the earlier stores do.
pub fn Writer.store(edit self, address: Size, word: u64) {
  proved require address < @device.words.size and @device.has_power()
  claim @follows(old self) and fails == not @device.has_power()
  claim @device.words == (old @device.words).with_item_at(address, word)
  claim @has_stored_in_order(old self) and @has_only_entered(old self, address / words_per_line)

  if @device.words[address] == word { return }

  @enter(line_of(address))
  @fence()
  proof only_this_line_is_unsaved(@device, address, word)
  @device.store(address, word)
}

// Stores a word that no reader looks at yet, so it needn't wait for the earlier stores.
pub fn Writer.store_hidden(edit self, address: Size, word: u64) {
  proved require address < @device.words.size and @device.has_power()
  claim @follows(old self) and fails == not @device.has_power()
  claim @device.words == (old @device.words).with_item_at(address, word)
  claim @has_only_entered(old self, address / words_per_line)
  claim every base: List<u64> {
    if (old self).leaves_old_or_new(base) and base[address] == (old @device.words)[address] {
      @leaves_old_or_new(base)
    }
  }

  if @device.words[address] == word { return }

  @enter(line_of(address))
  proof only_this_word_is_new(@device, address, word)
  @device.store(address, word)
}

// Saves all the stores so far.
pub fn Writer.finish(edit self) {
  proved require @device.has_power()
  claim succeeds and @is_idle() and not @device.has_unsaved_stores()
  claim @only_saved_since(old self)
  claim if (old self).is_idle() { identical(self, old self) }
  claim every line: Size { @device.flushes_of(line) == (old self).flushes_due(line) }
  claim @device.cost.flushes == (old self).total_due()

  @flush()
  @fence()
}

fn Writer.enter(edit self, line: Size) {
  proved require line < @device.lines() and @device.has_power()
  claim succeeds and @only_saved_since(old self) and @dirty_line == line
  claim @has_only_entered(old self, line)

  if @dirty_line != line { @flush() }
  @dirty_line = line
}

fn Writer.flush(edit self) {
  proved require @device.has_power()
  claim succeeds and @only_saved_since(old self) and @dirty_line is none
  claim every line: Size { @flushes_due(line) == (old self).flushes_due(line) }
  claim @total_due() == (old self).total_due()

  line = @dirty_line.take() else return
  @device.flush(line)
  @is_fence_due = true
}

fn Writer.fence(edit self) {
  proved require @device.has_power()
  claim succeeds and @only_saved_since(old self)
  claim @dirty_line == old @dirty_line and not @is_fence_due
  claim every line: Size { @flushes_due(line) == (old self).flushes_due(line) }
  claim @total_due() == (old self).total_due()

  if not @is_fence_due { return }

  @device.fence()
  @is_fence_due = false
}
