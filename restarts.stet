// Goes through all that a cut could leave, with one restarted device at a time.

part of device

// A line's snapshots, oldest first, and how many of its stores the next restart loses.
type UnsavedLine { line: Size, snapshots: List<Snapshot>, lost: Size = 0 }
  claim @lost <= @snapshots.size

// The lines' `lost` counts are the digits of an odometer, which passes through every restart.
pub type Restarts {
  // The restart that loses nothing, which the others are copied from.
  whole: Device,
  lines: List<UnsavedLine>,
  is_finished: Bool = false,
  cut: ProofOnly<Device>,
}
  claim @cut.could_restart_as(@whole)
  claim every unsaved in @lines {
    unsaved.line < @whole.lines()
      and every snapshot in unsaved.snapshots { @cut.could_go_back(unsaved.line, snapshot) }
  }

// Gives a restarted copy of the device for each thing that a cut could leave. Each copy is only
// made when it's asked for, so a loop over them needs the memory of a few devices.
pub fn Device.restarts(self) -> Restarts {
  claim identical(result.cut_device(), self)

  var whole = copy self, lines = List<UnsavedLine>()
  whole.restart_with_everything()
  for line, snapshots in @snapshots_by_line() { lines.push(UnsavedLine { line, snapshots }) }
  Restarts { whole, lines, cut: proof_only(self) }
}

pub Restarts is Iterator {
  fn next(edit self) -> Device? {
    claim identical(@cut_device(), (old self).cut_device())
    claim if result is some(restarted) {
      @cut_device().could_leave(restarted.words)
        and restarted.has_steady_power()
        and not restarted.has_unsaved_stores()
    }

    if @is_finished { return none }

    var restarted = copy @whole
    for unsaved in @lines {
      invariant @cut.could_restart_as(restarted)

      if unsaved.lost > 0 {
        snapshot = unsaved.snapshots[unsaved.snapshots.size - unsaved.lost]
        restore(edit restarted.words, unsaved.line, snapshot)
      }
    }

    @advance()
    restarted
  }
}

fn Restarts.advance(edit self) {
  for edit unsaved in reverse @lines {
    if unsaved.lost < unsaved.snapshots.size {
      unsaved.lost += 1
      return
    }

    unsaved.lost = 0
  }

  @is_finished = true
}
