# Tree Without a Log

This package is an ordered index from `u64` keys to `u64` values, kept on simulated persistent memory.
It's for engineers who write sample software for such memory, and who need an index that survives a
power failure while it saves as seldom as it can. Whatever a failure leaves can be read as it is, with
no log and no repair. You can make the power fail at any step, and every change reports what it cost.

This page uses a few terms for what the simulated *device* does:
- A *store* writes one eight-byte word. Eight words make a cache *line*.
- A *flush* asks the device to save a line, and a *fence* waits for the flushes before it. A store is
  only sure to be saved once its line has been flushed and then fenced.
- A *cut* is a power failure. It may keep or lose the stores that weren't yet sure to be saved.
- A *restart* brings the power back, with one of the things that the cut could have left.

The index is a *tree*, which keeps its entries in *leaves* of up to 15. It splits a leaf that's full,
and merges leaves that have grown thin.

## A first example
In your program's folder, run `stet add PATH/TO/THIS/FOLDER pmem/logless`. Then put this in
src/main.stet:

```stet
import pmem/logless { Device, PowerCut, Tree, lines_for }

fn main() {
  var tree = Tree.open(Device(lines_for(100)))
  _ = tree.insert(10, 100)
  Console.print("Inserting 30 took {tree.insert(30, 300).cost}.")

  // The power fails at the third store of the next insertion.
  tree.cut_power_after(3)
  _ = tree.insert(20, 200) catch PowerCut(_) { Console.print("Inserting 20 was cut.") }

  var device = tree.close()
  device.restart(seed: 7)  // The seed chooses which unsaved stores survive.
  for entry in Tree.open(device).scan() { Console.print("{entry.key}={entry.value}") }
}
```

`stet run src/main.stet` shows that the two insertions which finished have survived:

```text
Inserting 30 took 2 stores, 1 flush, 1 fence.
Inserting 20 was cut.
10=100
30=300
```

## Using a tree
| Call | What it does |
|-|-|
| `Device(lines)` | Makes a zeroed device, which has an empty tree. |
| `lines_for(keys)` | Returns enough lines for that many keys. |
| `Tree.open(device)` | Takes a device, and opens its tree. |
| `close()` | Gives the device back. |
| `get(key)` | Returns a key's value, if it has one. |
| `scan(first, last, limit)` | Returns a range's entries, in order. |
| `insert(key, value)` | Adds a key, or replaces its value. |
| `insert_batch(entries)` | Adds or replaces many keys. |
| `remove(key)` | Removes a key. |
| `remove_range(first, last)` | Removes a range's keys, and frees its leaves. |
| `raise(key, new_key)` | Gives an entry a greater key, and keeps its value. |

- **Only the device that `close` returns has the changes.** The one that you gave to `open` doesn't.
- A range includes both ends, and each argument of `scan` and `remove_range` is optional.
- `get` and `scan` never flush or fence.
- `insert` fails with `Full` if there's no room, and so does a batch whose keys don't all fit. Nothing
  is changed then.
- A batch may list its keys in any order. Only a key's last entry counts.
- A raise needs no room. It fails with `CannotRaise`, and changes nothing, if the new key is below the
  old one, reaches or passes the tree's next key, or is the largest `u64`. Raising a key that isn't
  there, or raising a key to itself, costs nothing and is never refused.

Each change returns a receipt, whose `cost` counts its stores, flushes and fences.

| Call | Its receipt | What else that has |
|-|-|-|
| `insert`, `remove` | `Receipt` | The key's `previous` value, `did_split` and `did_merge`. |
| `insert_batch` | `BatchReceipt` | How many keys were `added`, and how many were `existing`. |
| `remove_range` | `RangeReceipt` | How many keys were `removed`. |
| `raise` | `RaiseReceipt` | The entry's `value`, or none if the old key isn't there. |

## Cutting the power
| Call | What it does |
|-|-|
| `cut_power_after(stores)` | Arranges a cut at that store from now, counting from 1. |
| `device.restart(seed)` | Restarts the device in the way that the seed chooses. |
| `device.restarts()` | Gives a copy for each possible restart, one at a time. |
| `device.possible_restarts()` | Lists the same copies at once, in the same order. |
| `start_trace()`, `stop_trace()` | Record each store, flush and fence in the device's `trace`. |
| `device()` | Lets you read a tree's device, or copy it. |
| `raw_leaves()` | Shows the leaves' slots as they are on the device. |

The store that's cut, and every later read or change, fails with `PowerCut`. So does `raw_leaves`. To
carry on, close the tree, restart its device and open that.

A cut leaves a change to one key, or a raise, wholly done or not at all. It leaves a batch done up to
some key, so a loader can carry on from there. It may leave any of a range's keys, even the smallest,
and repeating the call removes the rest.

To try everything that a cut could leave, write `for restarted in device.restarts() { … }`, and stop
whenever you like. That takes the memory of a few devices, and leaves the cut one as it is. A cut batch
can have thousands of restarts, so **`possible_restarts` is only for very small devices.**

**A trace grows until it's stopped,** even through a restart, and can still be read afterward. Starting
it empties it. You can start or stop one on a tree or on a device, with or without power.

## Sizing a device
A device that starts new at `lines_for(n)` has room for any n keys, whatever came before. It often
takes more, but **past n keys, an insertion can be refused even though the device has held more.**
A device of `lines_for(16)` takes the 75 keys 0 to 74 in order. Remove 5 to 54, and putting them back
fails with `Full`, because splits among other keys leave leaves half full. So size a device for
the most keys that it will ever have.

A device never grows, but you can store its words at the same addresses of a longer new one, flush
and fence them, and open that. The tree can then use the added room.

## What opening notices
`open` writes nothing. It fails with `PowerCut` if the device has no power, `too_small` if it has
fewer than five lines, and `unsaved_stores` if it has any. It fails with `damaged` for:
- **A copy that was cut short.** One only opens if it has just the entries of the whole device, and
  may be refused even then. A device from an earlier version of this package still opens, but its
  short copies aren't noticed until its next split.
- **A first line that no call or cut could have left,** such as another format's mark.
- **Leaves that break their rules,** such as keys out of order, or two leaves for the same keys.

There are no checksums, so **other damage may not be noticed.** That includes a flipped bit, a zeroed
header, and a short copy that was padded with zeros again. Keys can then be missing, have wrong
values, or be back after they were removed. A device that was never a tree still opens if it happens
to look like one, as a zeroed device does, and the next change writes over it.

## How it works
An insertion shifts a leaf's sorted entries one word at a time, in an order that leaves at most one
duplicate for readers to skip. The demo shows this by cutting one insertion at each of its stores. Run
it from this folder, with `stet build demo/main.stet -o tmp/demo && tmp/demo`:

```text
Inserting 15=150 takes 8 stores, 2 flushes, 2 fences. A cut can leave:

store  the leaf's slots                     what a scan shows
    1  10=100 20=200 30=300 40=400          10=100 20=200 30=300 40=400
    2  10=100 20=200 30=300 40=400 40=400   10=100 20=200 30=300 40=400
    3  10=100 20=200 30=300 40=300 40=400   10=100 20=200 30=300 40=400
    4  10=100 20=200 30=300 30=300 40=400   10=100 20=200 30=300 40=400
    5  10=100 20=200 30=200 30=300 40=400   10=100 20=200 30=300 40=400
    6  10=100 20=200 20=200 30=300 40=400   10=100 20=200 30=300 40=400
    7  10=100 20=150 20=200 30=300 40=400   10=100 20=200 30=300 40=400
    8  10=100 15=150 20=200 30=300 40=400   10=100 15=150 20=200 30=300 40=400
```

- **The device** saves lines in any order unless they're flushed and fenced. The stores to one line
  are saved in order, so a cut keeps the first few of them and loses the rest (device.stet and
  restarts.stet).
- **A leaf** has 15 entries in four lines. Of two slots with the same key, only the second counts, so
  the first can be given another value unseen (leaf.stet). A shift flushes a line as it leaves it
  (writer.stet).
- **A split or a merge** copies entries to where no reader looks, and commits with one store to a
  leaf's header, which says where its range of keys begins (commit.stet).
- **The first line** has the largest key's entry, and the device's size. A split saves that size
  before it uses another leaf, which is how `open` knows a short copy (first_line.stet).
- **A batch** first counts the leaves that it will need (forecast.stet). Then it inserts its keys in
  ascending order, and keys in the same line share a flush. Past the tree's last key, it fills a whole
  leaf at a time (batch.stet).
- **A range removal** frees each leaf inside the range with one store to its header. The keys at the
  ends go one at a time, and so do those of a few leaves that keep a cut from leaving two thin ones
  side by side (range.stet).
- **A raise** overwrites the key in its slot. If the new key is in the next leaf's range, one store to
  that leaf's header first moves the boundary up to that leaf's first key (raise.stet).
- **The levels above the leaves** are in ordinary memory, and cost no flushes. The price is that
  `open` reads every leaf, which takes 10 to 50 ms for a million keys (directory.stet).

## What it costs
`stet build bench/main.stet -o tmp/bench && tmp/bench` gives these averages for a million keys.

| Order of keys | Insert: flushes, fences | Remove: flushes, fences |
|-|-|-|
| Ascending | 1.00, 1.00 | 2.60, 2.53 |
| Random | 2.28, 2.28 | 2.03, 1.96 |
| Descending | 3.86, 3.86 | 1.00, 1.00 |

With random keys, a lookup took about 0.6 µs, an insertion 1.3 µs and a removal 2.1 µs. Those are the
simulator's times, and it adds no delay for a flush. It keeps 64 bytes for each store until that's
saved.

The first split on a device takes one more store, flush and fence, to record its size. So does the
first after it's lengthened, or after it comes from an earlier version. The limits below include that.

It also measures batches and ranges of a million keys, beside the same keys one at a time in
ascending order. All but the first row start with a million keys in full leaves.

| Call | Flushes, fences for each key | One at a time |
|-|-|-|
| A batch above every key in the tree | 0.27, 0.13 | 1.00, 1.00 |
| A batch of new values for keys that are there | 0.27, 0.27 | 1.00, 1.00 |
| A batch with a new key after each one that's there | 1.80, 1.80 | 1.93, 1.93 |
| A batch that all lands between two keys in the middle of a leaf | 2.00, 2.00 | 2.00, 2.00 |
| One range with every key | 0.07, 0.07 | 2.60, 2.53 |
| Ranges of 100 keys, oldest first | 0.42, 0.41 | 2.60, 2.53 |

So a batch of new keys saves little or nothing where it lands among others. Its smallest key has to
go in first, and each one shifts its greater neighbors again. These limits hold for any call:
- A batch uses no more flushes than its keys would, one at a time in ascending order.
- A batch above every key in the tree uses at most 0.3 flushes a key, plus 10.
- A batch that adds no key flushes each line that it changes once, and no other.
- A range removal uses at most two flushes for each leaf that holds its keys, plus 250.
- A call that changes nothing costs nothing.

It also raises each of a million keys, which start 100 apart in full leaves.

| Raise | Flushes, fences for each key | Removing and inserting |
|-|-|-|
| By 50, smallest first | 1.00, 1.00 | 4.80, 4.80 |
| By 100, largest first, which moves every boundary between leaves | 1.07, 1.07 | 5.00, 5.00 |

A raise takes one store, one flush and one fence, unless it takes a leaf's last key into the next
leaf's range, or a cut left a duplicate of its key. Those take at most ten flushes.

## What's proved, and what's tested
`stet prove` proves these rules, for a cut at any store and any way in which the device could then be
left:
- What's left can be opened. A change to one key happened wholly or not at all, and no other key
  changed, even in a split or a merge. So a lookup never gives another key's value.
- In a batch, no key has changed unless all of the batch's smaller keys have their new values. A key
  only ever gets the value of its last entry, and one that isn't listed isn't touched.
- A range removal touches no key outside its range. Each key inside is gone or has its old value, and
  once the call finishes they're all gone.
- A raise leaves its value under just one of its two keys, and no other entry is lost or overwritten.
  It takes at most ten flushes, and costs nothing if the key isn't there or stays the same.
- A raise that would change a key is refused just when the new key is lower, reaches or passes the
  tree's next key, or is the largest `u64`.
- An operation that finished survives.
- A scan has each key in its range once, in order, with the value that a lookup gives it. It leaves
  out only the keys past its limit, and reads no leaf after the one where its range or limit ends.
- An `insert` that finishes without a split flushes no line more than once, even after a cut.
- A device that starts new at `lines_for(n)` refuses a key or a batch only if it would then have more
  than n keys, whatever keys, batches, ranges, raises and cuts came before. `lines_for(n)` is at most
  n + 5.
- A batch is refused just when inserting its keys one at a time, in ascending order, would be.
- A call that's refused, with `Full` or `CannotRaise`, changes nothing. Otherwise a lookup, a scan or
  a change fails only if the power does.
- Receipts are right about a key's previous value, a raise's value, the counts of keys, and whether an
  `insert` split a leaf or a `remove` merged two.
- A receipt's cost is what the device's counters went up by. They count each store, flush and fence
  once, and nothing else changes them.
- The device saves a store for sure only once its line has been flushed after it, and then fenced.
- The device loses power at just the store that `cut_power_after` names, unless it's restarted or
  given another cut first.
- `open` changes nothing. It accepts a device just when that has power, has no unsaved stores, and
  holds a tree whose first line and leaves keep their rules.
- If a device started new, a copy that was cut short either doesn't open or has just the whole
  device's entries, whatever calls, cuts and lengthening came before. An earlier version's device is
  the same once a split has given it another leaf.
- A copy with zeroed lines added opens, with the same entries.

The claims are on the calls in logless.stet, device.stet and restarts.stet, and proved.stet puts those
calls together from a new device on. spec/ defines their terms, and proofs/ has the lemmas.

The proofs have these limits:
- They're about the simulated device. spec/device.stet says what a cut can keep, and the simulator's
  restarts are proved to keep to that. On hardware that saves one line's words out of order, a cut
  could give a key another key's value.
- They rely on the claims of std and of Stet's `sorted` and `random` packages.
- Those about copies need each word that was copied to be right. They also leave out a device that
  something else gave a header in the spare lines after its last whole leaf.
- `open` also accepts empty or nearly empty leaves that were written by hand. With those, room can run
  out before `lines_for` says. A raise, a range removal or a batch above every key can also go over
  its limit on flushes, and removing a range with no keys may not be free.

These rules are only tested, by `stet test --scripts`:
- `restarts` leaves nothing out, comes to an end, and keeps to its order and its memory. Seeds reach
  all of those restarts, and `possible_restarts` just collects them.
- A trace records what happened until it's stopped, `raw_leaves` shows the right slots, and `open`
  gives the right error.
- The rules for the first line allow nothing that calls and cuts couldn't leave there.
- An earlier version's device opens, and only a first split costs more.
- An `insert` flushes no line that it didn't change, and chosen operations have their exact costs.
  No claim limits the flushes of a split or a removal, or the fences of anything.
- A batch and a range removal keep to the five limits under "What it costs". It also costs nothing to
  `insert` a value that's already there, or to `remove` a key that isn't.
- An ordinary raise takes just one store, one flush and one fence.
- A short scan, a small batch and a small range are quick in a million keys. The last two are quick
  even if the device is full.
- A store, a flush or a fence is quick, however much of the device is unsaved.

The tests also check the proved rules against a Map. They cut every insertion, removal and raise in
every shape of leaf at each of its stores, do the same for chosen splits, merges, batches, ranges and
raises that move a boundary, and make long random runs with cut after cut. Those check each batch
against single insertions too, and others try every short copy after each call. Generated runs of the
device's own calls are checked against a model.

A bad argument panics, such as an address past the end of the device. Every index and sum in the
package is proved safe, apart from the device's three counters. `stet add` reports:
- Three guards, which check those counters for overflow at run time.
- One `panic`, which the directory's SortedMap would reach at 2^48 leaves.
- Three loops that may not end. `stet prove` shows that those in range.stet and raise.stet do end.
  The other collects the restarts for `possible_restarts`.
