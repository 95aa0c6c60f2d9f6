// Stores words so that they're saved in order, with as few flushes and fences as that takes.
//
// The stores to one line are saved in order anyway, so a line is only flushed as the writer leaves
// it. Code that moves through memory in one direction therefore flushes each line once.

import ./device { Device, line_of }

pub type Writer {
  pub device: Device,
  // The line that has stores which haven't been flushed.
  dirty_line: Size? = none,
  is_fence_due: Bool = false,
}

pub fn Writer.new(take device: Device) -> Writer { Writer { device } }

// Stores a word that can only survive a cut if all the earlier stores do.
pub fn Writer.store(edit self, address: Size, word: u64) {
  if @device.words[address] == word { return }

  @enter(line_of(address))
  @fence()
  @device.store(address, word)
}

// Stores a word that no reader looks at yet, so it needn't wait for the earlier stores.
pub fn Writer.store_hidden(edit self, address: Size, word: u64) {
  if @device.words[address] == word { return }

  @enter(line_of(address))
  @device.store(address, word)
}

// Saves all the stores so far.
pub fn Writer.finish(edit self) {
  @flush()
  @fence()
}

fn Writer.enter(edit self, line: Size) {
  if @dirty_line != line { @flush() }
  @dirty_line = line
}

fn Writer.flush(edit self) {
  line = @dirty_line.take() else return
  @device.flush(line)
  @is_fence_due = true
}

fn Writer.fence(edit self) {
  if not @is_fence_due { return }

  @device.fence()
  @is_fence_due = false
}
