// Why each of the device's operations does what it claims to what a cut can keep.

part of device

// A line's flushed stores come before its others.
spec fn is_flushed_in_order(stores: [UnsavedStore]) -> Bool {
  every later in 0..stores.size {
    every earlier in 0..later {
      if stores[later].is_flushed and not stores[earlier].is_flushed {
        stores[earlier].address / words_per_line != stores[later].address / words_per_line
      }
    }
  }
}

proof fn store_adds_a_moment(words: [u64], stores: [UnsavedStore], address: Size, word: u64) {
  require address < words.size

  spec now = words.with_item_at(address, word)
  claim every image: List<u64> {
    every line: Int {
      had_line(now, stores + [UnsavedStore { address, previous: words[address] }], image, line)
        == (had_line(words, stores, image, line) or is_same_line(now, image, line))
    }
  }
}

proof fn flushes_are_ignored(
  words: [u64],
  a: [UnsavedStore],
  b: [UnsavedStore],
  image: [u64],
  line: Int,
) {
  require a.size == b.size
  require every i in 0..a.size {
    a[i].address == b[i].address and a[i].previous == b[i].previous
  }

  decreases a.size
  claim had_line(words, a, image, line) == had_line(words, b, image, line)

  if a.size > 0 {
    last = a.size - 1
    flushes_are_ignored(undone(words, a[last], line), a[..last], b[..last], image, line)
  }
}

proof fn other_lines_are_ignored(a: [u64], b: [u64], stores: [UnsavedStore], line: Int) {
  require is_same_line(a, b, line)
  decreases stores.size
  claim every image: List<u64> {
    had_line(a, stores, image, line) == had_line(b, stores, image, line)
  }

  if stores.size > 0 {
    last = stores.size - 1
    other_lines_are_ignored(
      undone(a, stores[last], line),
      undone(b, stores[last], line),
      stores[..last],
      line,
    )
  }
}

proof fn only_the_line_is_compared(
  words: [u64],
  stores: [UnsavedStore],
  a: [u64],
  b: [u64],
  line: Int,
) {
  require is_same_line(a, b, line)
  decreases stores.size
  claim had_line(words, stores, a, line) == had_line(words, stores, b, line)

  if stores.size > 0 {
    last = stores.size - 1
    only_the_line_is_compared(undone(words, stores[last], line), stores[..last], a, b, line)
  }
}

// A line with no unsaved stores can only be as it is now.
proof fn saved_line_stays(words: [u64], stores: [UnsavedStore], image: [u64], line: Int) {
  require every store in stores { store.address / words_per_line != line }
  decreases stores.size
  claim had_line(words, stores, image, line) == is_same_line(words, image, line)

  if stores.size > 0 {
    saved_line_stays(words, stores[..stores.size - 1], image, line)
  }
}

proof fn fence_adds_nothing(words: [u64], stores: [UnsavedStore], image: [u64], line: Int) {
  require is_flushed_in_order(stores)
  decreases stores.size

  spec left = stores.filter(store => not store.is_flushed)
  claim if had_line(words, left, image, line) { had_line(words, stores, image, line) }

  if stores.size > 0 {
    latest = stores[stores.size - 1]
    earlier = stores[..stores.size - 1]
    if latest.is_flushed and latest.address / words_per_line == line {
      saved_line_stays(words, left, image, line)
    } else {
      fence_adds_nothing(undone(words, latest, line), earlier, image, line)
    }
  }
}

// A cut always could leave the words as they are, and a saved line can't be any other way.
pub proof fn Device.keeps_saved_lines(self) {
  claim @could_leave(@words)
  claim @has_unsaved_stores() == any line: Size { not @is_saved(line) } by {
    if @has_unsaved_stores() { prove not @is_saved(line_of(@unsaved[0].address)) }
  }

  claim every line: Int {
    every image: List<u64> {
      if @is_saved(line) {
        @could_leave_line(image, line) == is_same_line(@words, image, line)
      }
    }
  } by {
    saved_line_stays(@words, @unsaved, image, line)
  }
}

// With no unsaved stores, a cut changes nothing.
pub proof fn Device.keeps_everything(self) {
  require not @has_unsaved_stores()
  claim every image: List<u64> { @could_leave(image) == (image == @words) }

  prove every image: List<u64> {
    every address in 0..@words.size {
      if @could_leave(image) { image[address] == @words[address] }
    }
  } by {
    prove @could_leave_line(image, address / words_per_line)
  }
}

// How one line is left has no bearing on any other.
pub proof fn Device.keeps_lines_apart(self, a: [u64], b: [u64]) {
  claim every line: Int {
    if is_same_line(a, b, line) { @could_leave_line(a, line) == @could_leave_line(b, line) }
  } by {
    only_the_line_is_compared(@words, @unsaved, a, b, line)
  }
}
