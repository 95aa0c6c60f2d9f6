# Reviews

## 2027-01-07, at 2b5c69e
**No bug found.** All of this was tried from callers outside the package:
- 4.8 million random insertions, removals, batches, ranges and raises, against a sorted list. They
  used nearly full devices, repeated keys and values, and keys around 0, 2^63 and the largest. Of
  those, 838,000 were cut and restarted, and every possible restart was opened for a fifth of them.
- The limits on flushes that are only tested, in the same runs. All held. The worst range took 55
  flushes beyond two a leaf (250 allowed), the worst batch above every key 6.5 beyond 0.3 a key (10
  allowed), and the worst raise 6 (10 allowed).
- Batches of a million entries in eight patterns, including sorted, reversed and all one key. Each
  took under 0.1 s, and small calls afterward took microseconds. A queue of 1,000 keys ran through
  five million on a device of `lines_for(1000)`.
- Devices of 0 to 6 lines, extreme seeds, and a cut arranged before `close`. The README's example
  (through `stet add`), its demo and its tables of flushes all came out as it says.

### For the owner to decide
These are gaps that README.md or NOTES.md already names. Each could hurt a user, worst first.

1. **A damaged device can open and give wrong answers, with no warning.** No cut can do this, and
   NOTES.md allows it. Should `open` notice any of these?
   - Insert 0 to 44 in order, and copy just the first nine lines to a `Device(9)`, like an image
     that was cut short. It opens without 30 to 44.
   - In the same tree, zero word 40, which is the second leaf's header. It opens without 15 to 29.
   - Insert 15 down to 0 with the value 1, remove 12, set 13 to 2, and zero word 40. It opens with 12
     back again, and 13 has its old value.
2. **Hardware that saved one line's words out of order would pair a key with another key's value.**
   Insert 10=100 and 20=200, and remove 20. Then save only the key of an insertion of 30, by storing
   `~30` in word 12. A scan gives 30=200. The simulator never does this, as NOTES.md says.
3. **`possible_restarts` needs a very small device after a cut batch.** It was left as it is when a
   cut had several hundred outcomes, and now there can be 5,103. On `lines_for(1000)`, as in the
   README's example, insert 0 to 14 and cut a batch of 100 to 114 at its 30th store. Listing the
   restarts took 360 MB, which would be about 10 GB for 30,000 keys. Should README.md give a size?
4. **The device that was given to `Tree.open` never sees the changes.** Open a tree on `mine`, insert
   a key, restart `mine` and open that. It's empty, as though a finished insertion had been lost,
   and nothing warns. Only the device from `close` has the key, as README.md says.
5. **Empty leaves written by hand break the limits on cost and room.** This is the open question in
   NOTES.md. With 20 of them, starting at 100, 200, ..., 2000, raising 1 to 5000 took 21 flushes, and
   removing the range 50 to 5000 took 19 though it had no keys. With four of them, a device of
   `lines_for(16)` refused the last of the keys 0 to 15.
