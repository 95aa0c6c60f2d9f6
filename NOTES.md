# Notes

## Open questions
None.

## Rules that always hold
1. After a cut at any store, a lookup never gives me another key's value.
2. Every operation that finished survives a cut.
3. A change to one key that was cut either happened or didn't, and no other key is touched.
4. A scan shows each key in its range once, in order. It never shows a leftover duplicate.
5. An insertion of one key without a split flushes each cache line that it changes at most twice.
   That limit isn't for a batch, which has its own (rules 13 to 15).
6. The flushes and fences that an operation reports are the ones that it used.
7. A device that starts new at `lines_for(n)` has room for any n keys, whatever came before. That
   includes batches, range removals, raises and cuts.
8. An insertion or a batch that's refused with `Full` changes nothing.
9. A scan reads no further than the leaf where its range or its limit ends.
10. After a cut in a batch, no key has changed unless all of the batch's smaller keys have their new
    values. A key that's listed twice only ever gets its last entry's value.
11. A range removal never touches a key outside its range, wherever it's cut. Each key inside is gone
    or has its old value, and repeating the call finishes the job.
12. A batch is refused only if inserting its keys one at a time, in ascending order, would be too. A
    range removal is never refused, and the leaves that it frees can be used again.
13. A batch never uses more flushes than those single insertions would.
14. A batch whose keys are above all of the tree's uses at most 0.3 flushes a key, plus 10.
15. A batch that adds no key flushes each line that it changes once, and no other.
16. A range removal uses at most two flushes for each leaf that holds keys of the range, plus 250.
17. A raise that was cut either happened or didn't. The value is under just one of its two keys, and
    no other key is touched.
18. A raise that's refused changes nothing. It's never refused for lack of room.
19. A raise takes one store, one flush and one fence, unless its key is the last in its leaf or a cut
    left a duplicate of that key. No raise takes more than ten flushes.
20. `open` refuses a device as damaged if its first line holds anything that no call or cut could
    have left there.
21. A short copy of a device never opens with entries missing, stale or back from removal, whatever
    calls and cuts came before. A device from an earlier version gets this at its next split.
22. A whole device always opens after a cut. So does a copy with zeroed lines added, which can use
    that room, and so does a device from an earlier version.
23. Rule 21 costs one store, one flush and one fence, in the first split on a new, earlier or
    lengthened device, and nothing after that. The limits above include it.
24. Going through the restarts one at a time gives just what the list gives, in its order. It takes
    the memory of a few devices, however many restarts there are, and doesn't change the cut device.
25. A stopped trace keeps what it recorded, and gets nothing more until it's started again.

## Other rules
- One line's stores are saved in order, so a cut keeps the first few of them and loses the rest.
- Only the leaves are persistent. `open` rebuilds the levels above them, and writes nothing.
- `open` needn't notice other damage, such as a flipped bit or a zeroed header.
- A copy that has lost only free leaves is refused too, unless they were added since the latest split
  or there hasn't been one. Losing spare lines after the last whole leaf doesn't matter.
- A device that an earlier version has split since it was lengthened counts as that version's. It
  opens, though it may use leaves past its recorded size.
- `open` accepts thin or empty leaves that were written by hand. Rules 7, 14, 16 and 19 don't cover
  those. Freeing an empty one costs a flush, and a raise frees each that its key enters or crosses.
- `possible_restarts` is for small devices only. On a large one, use `restarts`.
- `restarts` goes through those of the device as it was at that call, whatever is done to it later.
- Using a device after `Tree.open` took it is no error. Only `close` gives the changes back.
- Every `u64` can be a key or a value, and values may repeat.
- Splits and merges happen by themselves. There's no call that asks for one.
- A duplicate that a cut left may stay until a key is next added to its leaf or removed from it.
  Raising the duplicated key passes the duplicate on to the leaf's next key, if there is one.
- A call that changes nothing costs nothing: storing values that are already there, an empty batch,
  removing a key that isn't there or a range with no keys, or a first key above the last. Without
  power, those fail too.
- A batch counts each of its keys once, however often it's listed. A key that already has the
  batch's value counts as already there.
- A small batch or range stays quick in a tree of a million keys, even if the device is full.
- A device never grows. Past the keys that `lines_for` allowed for, an insertion can fail with `Full`
  while other leaves have room. Replacing a value and removing a key never fail that way.
- `lines_for` takes at most 2^52 keys, and `Cost.since` takes no negative counts. Both panic otherwise.
- `open` also refuses a device that has fewer than five lines, has no power, or has unsaved stores.
- A restart cancels a cut that was arranged and hasn't come. The counters and the trace carry on.
- A trace grows until it's stopped. Stopping needs no power, and does nothing if none is running.
- The restarts have the same words more than once if different stores would leave them.
- A tree has one owner, so nothing reads it while it's being changed. A copy has its own device.
