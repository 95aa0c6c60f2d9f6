// The terms of the writer's claims. None of this is ever run.

part of writer

// The writer hasn't been used since it was made or last finished.
pub spec fn Writer.is_idle(self) -> Bool { @dirty_line is none and not @is_fence_due }

// The device is the same size as it was, and has only lost power if a cut was arranged.
pub spec fn Writer.follows(self, earlier: Writer) -> Bool {
  @device.words.size == earlier.device.words.size
    and (@device.has_steady_power() or not earlier.device.has_steady_power())
}

// There's just one more thing that a cut can leave, which is every word as it is now.
pub spec fn Writer.has_stored_in_order(self, earlier: Writer) -> Bool {
  opaque
  @follows(earlier) and every image: List<u64> {
    if @device.could_leave(image) { earlier.device.could_leave(image) or image == @device.words }
  }
}

// How many times a line will have been flushed, if the writer finishes now.
pub spec fn Writer.flushes_due(self, line: Size) -> Int {
  opaque
  @device.flushes_of(line) + Int(@dirty_line == line)
}

// The same, for all the lines together.
pub spec fn Writer.total_due(self) -> Int { @device.cost.flushes + Int(@dirty_line is not none) }

pub spec fn Writer.is_on(self, line: Int) -> Bool { @dirty_line is some(dirty) and dirty == line }

// Since `earlier`, the writer has stayed where it was, or has gone straight to this line.
pub spec fn Writer.has_only_entered(self, earlier: Writer, line: Int) -> Bool {
  (@dirty_line == earlier.dirty_line or @is_on(line))
    and @total_due() == earlier.total_due() + Int(@dirty_line != earlier.dirty_line)
    and every other: Size {
      @flushes_due(other)
        == earlier.flushes_due(other) + Int(@dirty_line == other and earlier.dirty_line != other)
    }
}

// Since `earlier`, no line has become due for more than one flush.
pub spec fn Writer.flushes_once(self, earlier: Writer) -> Bool {
  every line: Size { @flushes_due(line) <= earlier.flushes_due(line) + 1 }
}

// That's so, and would still be after a store to line `at` and then to lines beyond it. `step` is 1
// if those are above it, and -1 if they're below.
pub spec fn Writer.can_sweep_on(self, earlier: Writer, at: Int, step: Int) -> Bool {
  @flushes_once(earlier) and every line: Size {
    @flushes_due(line) == earlier.flushes_due(line)
      or (if step > 0 { line < at } else { line > at })
      or (line == at and @dirty_line == line)
  }
}

// A cut can only leave each word as it is now, or as it is in `base`.
pub spec fn Writer.leaves_old_or_new(self, base: [u64]) -> Bool {
  opaque
  base.size == @device.words.size and every image: List<u64> {
    if @device.could_leave(image) { is_mix(image, base, @device.words) }
  }
}

spec fn is_mix(image: [u64], a: [u64], b: [u64]) -> Bool {
  image.size == a.size == b.size and every address in 0..image.size {
    image[address] == a[address] or image[address] == b[address]
  }
}

// No word has changed, and a cut can leave nothing that it couldn't before.
pub spec fn Writer.only_saved_since(self, earlier: Writer) -> Bool {
  @follows(earlier)
    and @device.has_power()
    and @device.words == earlier.device.words
    and every image: List<u64> {
      if @device.could_leave(image) { earlier.device.could_leave(image) }
    }
}
