// What a cut can keep, which every claim about cuts rests on. None of this is ever run.

part of device

// An image is a list of words that the device might have after a restart. Each of its lines is as
// that line is now, or as it was before the last few of its unsaved stores.
pub spec fn Device.could_leave(self, image: [u64]) -> Bool {
  opaque
  image.size == @words.size
    and every line in 0..@words.size / words_per_line { @could_leave_line(image, line) }
}

pub spec fn Device.could_leave_line(self, image: [u64], line: Int) -> Bool {
  had_line(@words, @unsaved, image, line)
}

// Undoes the line's stores, latest first, until it looks as it does in the image.
spec fn had_line(words: [u64], stores: [UnsavedStore], image: [u64], line: Int) -> Bool {
  opaque

  decreases stores.size

  if is_same_line(words, image, line) { return true }
  if stores.size == 0 { return false }
  latest = stores[stores.size - 1]
  had_line(undone(words, latest, line), stores[..stores.size - 1], image, line)
}

spec fn undone(words: [u64], store: UnsavedStore, line: Int) -> [u64] {
  if store.address / words_per_line == line and store.address < words.size {
    words.with_item_at(store.address, store.previous)
  } else {
    words
  }
}

pub spec fn is_same_line(words: [u64], image: [u64], line: Int) -> Bool {
  image.size == words.size and every address in 0..words.size {
    if address / words_per_line == line { image[address] == words[address] }
  }
}

// No cut can undo a store to this line.
pub spec fn Device.is_saved(self, line: Int) -> Bool {
  every store in @unsaved { store.address / words_per_line != line }
}

// The next fence will save this line.
pub spec fn Device.is_flushed(self, line: Int) -> Bool {
  every store in @unsaved { store.address / words_per_line != line or store.is_flushed }
}

pub spec fn Device.has_counted(
  self,
  earlier: Device,
  stores: Int,
  flushes: Int,
  fences: Int,
) -> Bool {
  @cost.stores == earlier.cost.stores + stores
    and @cost.flushes == earlier.cost.flushes + flushes
    and @cost.fences == earlier.cost.fences + fences
}

pub spec fn Device.flushes_of(self, line: Size) -> Int { @flushed.count_of(line) }

pub spec fn Device.has_power(self) -> Bool { @power is not :off }

// The power is on, and no cut has been arranged.
pub spec fn Device.has_steady_power(self) -> Bool { @power is :on }
