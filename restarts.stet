// Brings the power back, with any one of the things that a cut could leave, or with each in turn.

part of device

// Cuts the power if it's still on, and brings it back. The seed chooses which unsaved stores were
// written back in time.
pub fn Device.restart(edit self, seed: Int) {
  claim (old self).could_restart_as(self)

  var rng = random.new(seed)
  by_line = @snapshots_by_line()
  @restart_with_everything()
  for line, snapshots in by_line {
    invariant (old self).could_leave(@words)

    lose_stores(edit @words, line, snapshots, lost: rng.below(snapshots.size + 1))
  }
}

// A line's snapshots, oldest first, and how many of its stores the next restart loses.
type UnsavedLine { line: Size, snapshots: List<Snapshot>, lost: Size = 0 }
  claim @lost <= @snapshots.size

// The lines' `lost` counts are the digits of an odometer, which passes through every restart.
pub type Restarts {
  // The restart that loses nothing, which the others are copied from.
  whole: Device,
  lines: List<UnsavedLine>,
  is_finished: Bool = false,
  cut: ProofOnly<Device>,
}
  claim @cut.could_restart_as(@whole)
  claim every unsaved in @lines {
    unsaved.line < @whole.lines()
      and every snapshot in unsaved.snapshots { @cut.could_go_back(unsaved.line, snapshot) }
  }

// Gives a restarted copy of the device for each thing that a cut could leave. Each copy is only
// made when it's asked for, so a loop over them needs the memory of a few devices.
pub fn Device.restarts(self) -> Restarts {
  claim identical(result.cut_device(), self)

  var whole = copy self, lines = List<UnsavedLine>()
  whole.restart_with_everything()
  for line, snapshots in @snapshots_by_line() { lines.push(UnsavedLine { line, snapshots }) }
  Restarts { whole, lines, cut: proof_only(self) }
}

// Lists all of `restarts` at once. Each is a whole copy of the device, and their number is
// exponential in the number of lines that have unsaved stores.
pub fn Device.possible_restarts(self) -> List<Device> {
  claim every restarted in result { @could_restart_as(restarted) }

  @restarts().list()
}

pub Restarts is Iterator {
  fn next(edit self) -> Device? {
    claim identical(@cut_device(), (old self).cut_device())
    claim if result is some(restarted) { @cut_device().could_restart_as(restarted) }

    if @is_finished { return none }

    var restarted = copy @whole
    for unsaved in @lines {
      invariant @cut.could_restart_as(restarted)

      lose_stores(edit restarted.words, unsaved.line, unsaved.snapshots, unsaved.lost)
    }

    @advance()
    restarted
  }
}

fn Restarts.advance(edit self) {
  for edit unsaved in reverse @lines {
    if unsaved.lost < unsaved.snapshots.size {
      unsaved.lost += 1
      return
    }

    unsaved.lost = 0
  }

  @is_finished = true
}

// Returns a snapshot for each unsaved store, oldest first.
fn Device.snapshots_by_line(self) -> Map<Size, List<Snapshot>> {
  claim every line, snapshots in result {
    line < @lines() and every snapshot in snapshots { @could_go_back(line, snapshot) }
  }

  var by_line = Map<Size, List<Snapshot>>()
  for flush in @pending {
    by_line.get_or_insert(flush.line, []).extend(flush.snapshots)
  }

  for line, snapshots in @unflushed { by_line.get_or_insert(line, []).extend(snapshots) }
  by_line
}

// Restarts as though every store had been written back in time.
fn Device.restart_with_everything(edit self) {
  @unflushed = Map()
  @pending = []
  @power = :on
}

// Undoes a line's last few stores, given the snapshot from before each one.
fn lose_stores(edit words: List<u64>, line: Size, snapshots: [Snapshot], lost: Size) {
  proved require line < words.size / words_per_line and lost <= snapshots.size
  claim words.size == old words.size
  claim if lost == 0 {
    words == old words
  } else {
    has_snapshot(words, line, snapshots[snapshots.size - lost])
  }

  claim every other: Int { other == line or is_same_line(old words, words, other) }

  if lost > 0 {
    words.chunk(line, words_per_line).copy_from(snapshots[snapshots.size - lost])
  }
}
