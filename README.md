# Tree Without a Log

An ordered index from `u64` keys to `u64` values, on simulated persistent memory. It shifts sorted
entries one word at a time, in an order that leaves at most one duplicate for readers to skip. So
whatever a power cut leaves can be read as it is, with no log and no repair.

Add it to a program with `stet add PATH/TO/THIS/FOLDER pmem/logless`, and then:

```stet
import pmem/logless { Device, PowerCut, Tree, lines_for }

fn main() {
  var tree = Tree.open(Device(lines_for(1000)))
  for key in [u64(10), 20, 30] { _ = tree.insert(key, key * 10) }
  Console.print("{tree.insert(40, 400).cost}")  // 2 stores, 1 flush, 1 fence

  // The power fails at the third store of the next insertion.
  tree.cut_power_after(3)
  _ = tree.insert(15, 150) catch PowerCut(_) { Console.print("cut") }

  var device = tree.close()
  device.restart(seed: 7)  // The seed chooses which unsaved stores survive.
  tree = Tree.open(device)
  for entry in tree.scan(10, 30) { Console.print("{entry.key}={entry.value}") }  // 10, 20 and 30
}
```

| Call | What it does |
|-|-|
| `Device(lines)` | Makes a zeroed device of 64-byte lines. `lines_for(keys)` is always enough for that many keys. |
| `Tree.open(device)`, `close()` | Take the device and give it back. Only the one that `close` returns has the changes. A new device has an empty tree. |
| `insert(key, value)` | Adds a key or replaces its value, and splits a full leaf. It fails with `Full` if there's no room. |
| `remove(key)` | Removes a key, and merges thin leaves. |
| `get(key)`, `scan(first, last, limit)` | Read, with no flush or fence. A range includes both ends, and each argument of `scan` is optional. |
| `cut_power_after(stores)` | Makes that store, and every later read or change, fail with `PowerCut`. |
| `device.restart(seed)`, `device.possible_restarts()` | Bring the power back with one of the things that a cut could leave, or list all of them, each as a whole copy. |
| `start_trace()`, `device().trace`, `raw_leaves()` | Show each store, flush and fence, and the slots as they are on the device. To see the slots after a cut, restart and open it first. |

`insert` and `remove` return a `Receipt`, which has the key's `previous` value, the `cost` in stores,
flushes and fences, and `did_split` and `did_merge`.

## How it works
`stet build demo/main.stet -o tmp/demo && tmp/demo` cuts one insertion at each of its stores:

```text
Inserting 15=150 takes 8 stores, 2 flushes, 2 fences. A cut can leave:

store  the leaf's slots                     what a scan shows
    1  10=100 20=200 30=300 40=400          10=100 20=200 30=300 40=400
    2  10=100 20=200 30=300 40=400 40=400   10=100 20=200 30=300 40=400
    3  10=100 20=200 30=300 40=300 40=400   10=100 20=200 30=300 40=400
    4  10=100 20=200 30=300 30=300 40=400   10=100 20=200 30=300 40=400
    5  10=100 20=200 30=200 30=300 40=400   10=100 20=200 30=300 40=400
    6  10=100 20=200 20=200 30=300 40=400   10=100 20=200 30=300 40=400
    7  10=100 20=150 20=200 30=300 40=400   10=100 20=200 30=300 40=400
    8  10=100 15=150 20=200 30=300 40=400   10=100 15=150 20=200 30=300 40=400
```

- **The device** saves lines in any order unless they're flushed and fenced. The stores to one line
  are saved in order (device.stet, and see NOTES.md).
- **A leaf** has 15 entries in four lines. Of two slots with the same key, only the second counts, so
  the first can be given another value unseen (leaf.stet). A shift flushes a line as it leaves it
  (writer.stet).
- **A split or a merge** copies entries to where no reader looks, and commits with one store to a
  leaf's header (split.stet and merge.stet).
- **The levels above the leaves** are in ordinary memory, and cost no flushes. The price is that
  `open` reads every leaf, which takes 10 to 50 ms for a million keys (directory.stet).

## What it costs
`stet build bench/main.stet -o tmp/bench && tmp/bench` gives these averages for a million keys.

| Order of keys | Insert: flushes, fences | Remove: flushes, fences |
|-|-|-|
| Ascending | 1.00, 1.00 | 2.60, 2.53 |
| Random | 2.28, 2.28 | 2.03, 1.96 |
| Descending | 3.86, 3.86 | 1.00, 1.00 |

With random keys, a lookup took about 0.6 µs, an insertion 1.3 µs and a removal 2.1 µs. Those are the
simulator's times, and it adds no delay for a flush. It keeps 64 bytes for each store until that's
saved.

## What's proved, and what's tested
Proved, for a cut at any store and any way in which the device could then be left:
- What's left can be opened. The insertion or removal happened wholly or not at all, and no other key
  changed, even in a split or a merge. So a lookup never gives another key's value.
- An operation that finished survives.
- A scan has each key in its range once, in order, with the value that a lookup gives it. It leaves
  out only the keys past its limit, and reads no leaf after the one where its range or limit ends.
- An insertion that finishes without a split flushes no line more than once, even after a cut.
- A device that starts new at `lines_for(n)` refuses a key only if it has n others already, whatever
  was inserted, removed and cut. `lines_for(n)` is at most n + 5.
- `Full` changes nothing, on the device or in the levels above the leaves. Apart from that, a lookup,
  a scan or a change fails only if the power does.
- A receipt has the key's previous value, says whether a leaf was split or merged, and costs what
  the device's counters went up by. Those count each store, flush and fence once, and nothing else
  changes them.
- The device saves a store for sure only once its line has been flushed after it, and then fenced.
- The device loses power at just the store that `cut_power_after` names, unless it's restarted or
  given another cut first.
- `open` changes nothing. It accepts a device just when that has power, has no unsaved stores, and
  holds a tree whose leaves keep their rules.

The claims are on the calls in logless.stet and device.stet, and proved.stet puts those calls together
from a new device on. spec/ defines their terms, and proofs/ has the lemmas.

Where the proofs stop:
- They're about the simulated device. spec/device.stet says what a cut can keep, and the simulator's
  restarts are proved to keep to that. Hardware that saves one line's words out of order wouldn't
  (see NOTES.md).
- They rely on the claims of std and of Stet's `sorted` and `random` packages.
- There are no checksums, so `open` can miss a value, a key or a header that something else has
  overwritten. It also accepts thin leaves that were written by hand, and `lines_for` promises
  nothing for those.

Only tested:
- That `possible_restarts` leaves nothing out, and that seeds reach all of those restarts.
- The trace, what `raw_leaves` shows, and which error `open` gives.
- That an insertion flushes no line that it didn't change, and the exact cost of chosen operations.
  No claim limits the flushes of a split or a removal, or the fences of anything.
- That a short scan of a million keys is quick, and that a store, a flush or a fence is, however much
  of the device is unsaved.

The tests also check the proved rules against a Map. They cut every insertion and removal in every
shape of leaf at each of its stores, do the same for chosen splits and merges, and make long random
runs with cut after cut. Generated runs of the device's own calls are checked against a model.

Every index and sum in the package is proved safe, except that the device's three counters are
checked for overflow at run time. The directory's SortedMap would panic at 2^48 leaves. Those are
the three guards and the one `panic` that `stet add` reports. Arguments are checked at run time too,
such as an address that's given to `Device.store`.
