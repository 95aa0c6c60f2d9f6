# Reviews

## 2027-01-07, at 2b5c69e
**No bug found.** All of this was tried from callers outside the package:
- 4.8 million random insertions, removals, batches, ranges and raises, against a sorted list. They
  used nearly full devices, repeated keys and values, and keys around 0, 2^63 and the largest. Of
  those, 838,000 were cut and restarted, and every possible restart was opened for a fifth of them.
- The limits on flushes that are only tested, in the same runs. All held. The worst range took 55
  flushes beyond two a leaf (250 allowed), the worst batch above every key 6.5 beyond 0.3 a key (10
  allowed), and the worst raise 6 (10 allowed).
- Batches of a million entries in eight patterns, including sorted, reversed and all one key. Each
  took under 0.1 s, and small calls afterward took microseconds. A queue of 1,000 keys ran through
  five million on a device of `lines_for(1000)`.
- Devices of 0 to 6 lines, extreme seeds, and a cut arranged before `close`. The README's example
  (through `stet add`), its demo and its tables of flushes all came out as it says.

### For the owner to decide
These are gaps that README.md or NOTES.md already names. Each could hurt a user, worst first.

1. **A damaged device can open and give wrong answers, with no warning.** No cut can do this, and
   NOTES.md allows it. Should `open` notice any of these?
   - Insert 0 to 44 in order, and copy just the first nine lines to a `Device(9)`, like an image
     that was cut short. It opens without 30 to 44.
   - In the same tree, zero word 40, which is the second leaf's header. It opens without 15 to 29.
   - Insert 15 down to 0 with the value 1, remove 12, set 13 to 2, and zero word 40. It opens with 12
     back again, and 13 has its old value.
2. **Hardware that saved one line's words out of order would pair a key with another key's value.**
   Insert 10=100 and 20=200, and remove 20. Then save only the key of an insertion of 30, by storing
   `~30` in word 12. A scan gives 30=200. The simulator never does this, as NOTES.md says.
3. **`possible_restarts` needs a very small device after a cut batch.** It was left as it is when a
   cut had several hundred outcomes, and now there can be 5,103. On `lines_for(1000)`, as in the
   README's example, insert 0 to 14 and cut a batch of 100 to 114 at its 30th store. Listing the
   restarts took 360 MB, which would be about 10 GB for 30,000 keys. Should README.md give a size?
4. **The device that was given to `Tree.open` never sees the changes.** Open a tree on `mine`, insert
   a key, restart `mine` and open that. It's empty, as though a finished insertion had been lost,
   and nothing warns. Only the device from `close` has the key, as README.md says.
5. **Empty leaves written by hand break the limits on cost and room.** This is the open question in
   NOTES.md. With 20 of them, starting at 100, 200, ..., 2000, raising 1 to 5000 took 21 flushes, and
   removing the range 50 to 5000 took 19 though it had no keys. With four of them, a device of
   `lines_for(16)` refused the last of the keys 0 to 15.

## 2027-01-07, second review, at 2fb3342
**No bug found.** This one looked where the review above didn't, also from outside the package:
- **Older versions.** 600,000 calls with cuts gave the same answers, costs, traces and words as at
  e272e3d (before raises), and 600,000 single-key calls did as at fe9a417 (before batches). Devices
  went between e272e3d and this version 20,000 times, with cut raises, and always read the same.
- **Cuts, judged without the simulator.** A separate model worked out from the trace what a cut could
  leave at each store, flush and fence of 9,239 calls. `possible_restarts` listed just those at every
  store. All 2.9 million images opened and kept the rules. Repeating the call always finished it and
  was never refused, even in the 598 calls that needed the last free leaf.
- **Trees built to cost the most,** with thin, full and growing leaves, duplicates, and old keys in
  every vacant slot. In three million tries, the worst range took 78 flushes beyond two a leaf (250
  allowed), the worst batch above every key 8.1 beyond 0.3 a key (10 allowed), and the worst raise 6.
  No batch took more than its single insertions. The worst insertion took 7, and the worst removal 11.
- **Ways to use it.** Paging through a million keys, reading the cost or the trace around each call,
  and keeping the tree in a Map were all quick, even in a `--dev` build. Four tasks could each change
  a copy, or share one tree through a port. The package and a caller both pass `stet release`.

### For the owner to decide
The five gaps above still stand. These are three more that README.md or NOTES.md names, worst first,
and a measure of the first one above.

6. **Past the keys that `lines_for` allowed for, what was just removed may not fit back in.** A device
   of `lines_for(16)` takes the 75 keys 0 to 74, and nothing says that it's past its promise. Remove
   the range 5 to 54, and a batch of those same entries is refused as `Full`. One at a time, the 29th
   is refused, with 53 keys in the tree. Undoing a raise can fail too: with the keys 0, 10, ..., 740,
   raise 150 to 159 and 140 to 158, and remove 159. Inserting 150 is then refused, so the entry is
   out of the tree. Should README.md warn that a key that once fit may not fit again?
7. **A trace can't be turned off, and outlives a restart and `open`.** After one `start_trace`, a
   million insertions and a million removals among 1,000 keys took 242 MB, against 13 MB without it.
   Only NOTES.md says so. Should there be a way to stop it?
8. **A cut range removal can leave its smallest keys and take later ones.** Insert 0 to 59 in order,
   and cut the removal of 0 to 49 at its first store. One restart has 0 to 14 and 30 to 59. README.md
   allows that, but a caller who expires old keys, and takes the smallest one left as its progress,
   would think that 15 to 29 were still there. A cut batch does go in order.

On gap 1: each of the 104,960 bits of a device with 200 random keys was flipped in turn. `open`
refused 3,183 of those, and 25,783 opened with wrong entries. None panicked, and each that opened
could be emptied and loaded again. A device that was never a tree can open too: with just a magic
number in word 0 and 3 in word 1, a scan gives the largest key with the value 3.

## What the owner decided
`open` now refuses short copies and foreign first lines (part of gap 1). Restarts can be taken one at
a time (3), README.md warns about room (6), and a trace can be stopped (7). The rest stay as
README.md and NOTES.md describe them.
