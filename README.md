# Tree Without a Log

An ordered index from `u64` keys to `u64` values, on simulated persistent memory. It shifts sorted
entries one word at a time, in an order that leaves at most one duplicate for readers to skip. So
whatever a power cut leaves can be read as it is, with no log and no repair.

Add it to a program with `stet add PATH/TO/THIS/FOLDER pmem/logless`, and then:

```stet
import pmem/logless { Device, PowerCut, Tree, lines_for }

fn main() {
  var tree = Tree.open(Device(lines_for(1000)))
  for key in [u64(10), 20, 30] { _ = tree.insert(key, key * 10) }
  Console.print("{tree.insert(40, 400).cost}")  // 2 stores, 1 flush, 1 fence

  // The power fails at the third store of the next insertion.
  tree.cut_power_after(3)
  _ = tree.insert(15, 150) catch PowerCut(_) { Console.print("cut") }

  var device = tree.close()
  device.restart(seed: 7)  // The seed chooses which unsaved stores survive.
  tree = Tree.open(device)
  for entry in tree.scan(10, 30) { Console.print("{entry.key}={entry.value}") }  // 10, 20 and 30
}
```

| Call | What it does |
|-|-|
| `Device(lines)` | Makes a zeroed device of 64-byte lines. `lines_for(keys)` is always enough for that many keys. |
| `Tree.open(device)`, `close()` | Take the device and give it back. A new device has an empty tree. |
| `insert(key, value)` | Adds a key or replaces its value, and splits a full leaf. It fails with `Full` if there's no room. |
| `remove(key)` | Removes a key, and merges thin leaves. |
| `get(key)`, `scan(first, last, limit)` | Read, with no flush or fence. A range includes both ends, and each argument of `scan` is optional. |
| `cut_power_after(stores)` | Makes that store, and every later read or change, fail with `PowerCut`. |
| `device.restart(seed)`, `device.possible_restarts()` | Bring the power back with one of the things that a cut could leave, or list all of them. |
| `start_trace()`, `device().trace`, `raw_leaves()` | Show each store, flush and fence, and the slots as they are on the device. |

`insert` and `remove` return a `Receipt`, which has the key's `previous` value, the `cost` in stores,
flushes and fences, and `did_split` and `did_merge`.

## How it works
`stet build demo/main.stet -o tmp/demo && tmp/demo` cuts one insertion at each of its stores:

```text
Inserting 15=150 takes 8 stores, 2 flushes, 2 fences. A cut can leave:

store  the leaf's slots                     what a scan shows
    1  10=100 20=200 30=300 40=400          10=100 20=200 30=300 40=400
    2  10=100 20=200 30=300 40=400 40=400   10=100 20=200 30=300 40=400
    3  10=100 20=200 30=300 40=300 40=400   10=100 20=200 30=300 40=400
    4  10=100 20=200 30=300 30=300 40=400   10=100 20=200 30=300 40=400
    5  10=100 20=200 30=200 30=300 40=400   10=100 20=200 30=300 40=400
    6  10=100 20=200 20=200 30=300 40=400   10=100 20=200 30=300 40=400
    7  10=100 20=150 20=200 30=300 40=400   10=100 20=200 30=300 40=400
    8  10=100 15=150 20=200 30=300 40=400   10=100 15=150 20=200 30=300 40=400
```

- **The device** saves lines in any order unless they're flushed and fenced. The stores to one line
  are saved in order (device.stet, and see NOTES.md).
- **A leaf** has 15 entries in four lines. Of two slots with the same key, only the second counts, so
  the first can be given another value unseen (leaf.stet). A shift flushes a line as it leaves it
  (writer.stet).
- **A split or a merge** copies entries to where no reader looks, and commits with one store to a
  leaf's header (logless.stet).
- **The levels above the leaves** are in ordinary memory, and cost no flushes. The price is that
  `open` reads every leaf, which takes about 25 ms for a million keys (directory.stet).

## What it costs
`stet build bench/main.stet -o tmp/bench && tmp/bench` gives these averages for a million keys.

| Order of keys | Insert: flushes, fences | Remove: flushes, fences |
|-|-|-|
| Ascending | 1.00, 1.00 | 2.60, 2.53 |
| Random | 2.28, 2.28 | 2.03, 1.96 |
| Descending | 3.86, 3.86 | 1.00, 1.00 |

With random keys, a lookup took about 0.2 µs, an insertion 0.5 µs and a removal 0.8 µs. Those are the
simulator's times, and it adds no delay for a flush.

## What's proved, and what's tested
Proved:
- A receipt's cost is what the device's counters went up by during that operation.
- An insertion that fails with `Full` leaves the device as it was, and so does opening a tree.

The rules about power cuts are only tested. The tests cut an operation at each of its stores, and
check everything that the device could then be left with. They do so for every insertion and removal
in every shape of leaf, and for chosen splits and merges. Long random runs, with cut after cut, are
compared with a Map. They check that:
- A lookup never gives another key's value, and every finished operation survives.
- The operation that was cut happened wholly or not at all.
- A scan has each key in its range once, in order, and never a duplicate.
- An insertion without a split flushes each line that it changes once, even after a cut.
- The device's counters agree with its trace, and `lines_for` gives enough room.

Indexes and sums are checked at run time. `open` checks each leaf's order, and refuses a device that
breaks it. There are no checksums, so it can't notice a value that something else has overwritten.
