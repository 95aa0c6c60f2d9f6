# Notes

## Rules that always hold
1. After a cut at any store, the device opens, and a lookup never gives another key's value.
2. Every operation that finished survives a cut.
3. An insertion, a removal or a raise that was cut either happened or didn't, and no other key is
   touched. So a raised entry is under just one of its two keys.
4. After a cut in a batch, no key has changed unless all of the batch's smaller keys have their new
   values. A key that's listed twice only ever gets its last entry's value.
5. A range removal never touches a key outside its range, wherever it's cut. Each key inside is gone
   or has its old value, and repeating the call finishes the job.
6. A scan shows each key in its range once, in order, and never a leftover duplicate. It reads no
   further than the leaf where its range or its limit ends.
7. A device that starts new at `lines_for(n)` has room for any n keys, whatever calls and cuts came
   before. Leaves that are freed can be used again.
8. Only a new key is refused for lack of room, and a batch only if inserting its keys one at a time,
   in ascending order, would be. A call that's refused, with `Full` or `CannotRaise`, changes nothing.
9. The flushes and fences that an operation reports are the ones that it used.
10. Each call keeps to its limit on flushes:
    - An insertion of one key without a split flushes each cache line that it changes at most twice.
    - A batch never uses more flushes than its keys would, one at a time in ascending order. If they
      are all above the tree's, it uses at most 0.3 a key, plus 10. If none is new, it flushes each
      line that it changes once, and no other.
    - A range removal uses at most two for each leaf that holds keys of the range, plus 250.
    - A raise uses at most ten. It takes one store, one flush and one fence, unless its key is the
      last in its leaf or a cut left a duplicate of that key.
11. `open` refuses a device as damaged if its first line holds anything that no call or cut could
    have left there.
12. A short copy of a device never opens with entries missing, stale or back from removal. A copy with
    zeroed lines added always opens, and can use that room. An earlier version's device opens too,
    and its short copies are noticed from its next split on. All this costs one store, one flush and
    one fence, in the first split on a new, earlier or lengthened device, and rule 10 includes that.
13. Going through the restarts one at a time gives just what the list gives, in its order. It takes
    the memory of a few devices, however many restarts there are, and doesn't change the cut device.
14. A stopped trace keeps what it recorded, and gets nothing more until it's started again.

## Other rules
- Every `u64` can be a key or a value, and values may repeat.
- Splits and merges happen by themselves. There's no call that asks for one.
- A range whose first key is above its last has no keys.
- A batch counts each of its keys once, however often it's listed. A key that already has the
  batch's value counts as already there.
- Without power, a call fails even if it would have changed nothing.
- A duplicate that a cut left may stay until a key is next added to its leaf or removed from it.
  Raising the duplicated key passes the duplicate on to the leaf's next key, if there is one.
- A tree has one owner, so nothing reads it while it's being changed. A copy has its own device, and
  using a device after `Tree.open` took it is no error.
- A copy that has lost only free leaves is refused too, unless they were added since the latest split
  or there hasn't been one. Losing spare lines after the last whole leaf doesn't matter.
- A device that an earlier version has split since it was lengthened counts as that version's. It
  opens, though it may use leaves past its recorded size.
- Thin or empty leaves that were written by hand are outside rule 7, and outside rule 10's limits for
  a range removal, a raise and a batch above every key. Freeing an empty one costs a flush, and a
  raise frees each that its key enters or crosses.
- A restart cancels a cut that was arranged and hasn't come. The counters carry on.
- `restarts` goes through those of the device as it was at that call, whatever is done to it later.
  They have the same words more than once if different stores would leave them.
- Stopping a trace does nothing if none is running.
- `lines_for` takes at most 2^52 keys, and `Cost.since` takes no negative counts. Both panic otherwise.
