// What a cut can keep, which every claim about cuts rests on. None of this is ever run.

part of device

// An image is a list of words that the device might have after a restart. Each of its lines is as
// that line is now, or as it was just before one of its unsaved stores.
pub spec fn Device.could_leave(self, image: [u64]) -> Bool {
  opaque
  image.size == @words.size
    and every line in 0..@words.size / words_per_line { @could_leave_line(image, line) }
}

pub spec fn Device.could_leave_line(self, image: [u64], line: Int) -> Bool {
  opaque
  is_same_line(@words, image, line)
    or (image.size == @words.size and any snapshot: Snapshot {
      @could_go_back(line, snapshot) and has_snapshot(image, line, snapshot)
    })
}

// A cut could leave the line this way even if a fence came first.
pub spec fn Device.fence_could_leave_line(self, image: [u64], line: Int) -> Bool {
  opaque
  is_same_line(@words, image, line)
    or (image.size == @words.size and any snapshot: Snapshot {
      @is_unflushed(line, snapshot) and has_snapshot(image, line, snapshot)
    })
}

// The snapshot was taken before a store to this line, which no flush and fence have saved yet.
spec fn Device.could_go_back(self, line: Int, snapshot: Snapshot) -> Bool {
  opaque
  @is_unflushed(line, snapshot)
    or any flush in @pending { flush.line == line and flush.snapshots.has(snapshot) }
}

spec fn Device.is_unflushed(self, line: Int, snapshot: Snapshot) -> Bool {
  Size.of(line) is some(key) and @unflushed.get(key) is some(taken) and taken.has(snapshot)
}

// `restarted` has words that a cut could leave, with all of them saved and the power back on.
pub spec fn Device.could_restart_as(self, restarted: Device) -> Bool {
  @could_leave(restarted.words)
    and restarted.has_steady_power()
    and not restarted.has_unsaved_stores()
}

// The device whose restarts these are, as it was then.
pub spec fn Restarts.cut_device(self) -> Device { @cut }

spec fn has_snapshot(image: [u64], line: Int, snapshot: Snapshot) -> Bool {
  opaque
  every address in 0..image.size {
    if address / words_per_line == line { image[address] == snapshot[address % words_per_line] }
  }
}

pub spec fn is_same_line(words: [u64], image: [u64], line: Int) -> Bool {
  image.size == words.size and every address in 0..words.size {
    if address / words_per_line == line { image[address] == words[address] }
  }
}

// No cut can undo a store to this line.
pub spec fn Device.is_saved(self, line: Int) -> Bool {
  @is_flushed(line) and every flush in @pending { flush.line != line }
}

// The next fence will save this line.
pub spec fn Device.is_flushed(self, line: Int) -> Bool {
  every other, _ in @unflushed { other != line }
}

pub spec fn Device.has_counted(
  self,
  earlier: Device,
  stores: Int,
  flushes: Int,
  fences: Int,
) -> Bool {
  @cost.stores == earlier.cost.stores + stores
    and @cost.flushes == earlier.cost.flushes + flushes
    and @cost.fences == earlier.cost.fences + fences
}

pub spec fn Device.flushes_of(self, line: Size) -> Int { @flushed.count_of(line) }

pub spec fn Device.has_power(self) -> Bool { @power is not :off }

// The power is on, and no cut has been arranged.
pub spec fn Device.has_steady_power(self) -> Bool { @power is :on }

// The store at which the power will fail, counting from 1. It's 0 if the power has failed, and none
// if no cut has been arranged.
pub spec fn Device.stores_to_cut(self) -> Int? {
  match @power {
    :on => none
    :cut_after(stores) => some(Int(stores))
    :off => some(0)
  }
}
