# Notes

## Open questions
- **May the words of one cache line be saved out of order?** The spec says that lines may be written
  back in any order, and is silent on the words inside one. We take a write-back to be a snapshot
  of its line, as on x86, so a cut keeps the first few of a line's stores and loses the rest. If
  words could overtake each other, every store of a shift would need a flush of its own, and the
  spec's two flushes for a line couldn't be met.
- **Do the tree's upper levels have to be persistent?** The spec asks for as few flushes as
  possible, so only the leaves are on the device. The levels above are rebuilt in ordinary memory
  when a tree is opened, which reads every leaf and writes nothing.
- **Does `open` have to notice damage that no cut could do?** The spec only speaks of cuts, so there
  are no checksums. If something else zeroes a leaf's header, the device opens without that leaf's
  keys. Leaves that were written by hand can be so thin that `Full` comes before `lines_for` says.
  A checksum would cost more stores and flushes for each change.
- **Should `possible_restarts` work on a large device?** It returns a whole copy for each outcome,
  and one cut of a tree can have several hundred. At a million keys each copy is 64 MB, so use
  `restart(seed)` there. The alternative is a new call that visits the outcomes one at a time.
- **Should using a device after `Tree.open` took it be an error?** Today the tree silently gets a
  copy, so the caller's own device never sees the changes. Only `close` gives the changed one back.
  Making both types `unique` would refuse that, but also the copies that let a caller try each cut.

## Rules that always hold
1. After a cut at any store, a lookup never gives me another key's value.
2. Every operation that finished survives a cut.
3. The operation that was cut either happened or didn't, and no other key is touched.
4. A scan shows each key in its range once, in order. It never shows a leftover duplicate.
5. An insertion without a split flushes each cache line that it changes at most twice.
6. The flushes and fences that an operation reports are the ones that it used.
7. A device that starts new at `lines_for(n)` has room for any n keys, whatever came before.
8. An insertion that's refused with `Full` changes nothing.
9. A scan reads no further than the leaf where its range or its limit ends.

## Other rules
- Every `u64` can be a key or a value, and values may repeat.
- Splits and merges happen by themselves. There's no call that asks for one.
- A duplicate that a cut left may stay until a key is next added to its leaf or removed from it.
- Storing the value that a key already has, or removing a key that isn't there, costs nothing.
- A device never grows. Past the keys that `lines_for` allowed for, an insertion can fail with `Full`
  while other leaves have room. Replacing a value and removing a key never fail that way.
- `lines_for` takes at most 2^52 keys, and `Cost.since` takes no negative counts. Both panic otherwise.
- `open` also refuses a device that has fewer than five lines, has no power, or has unsaved stores.
- A restart cancels a cut that was arranged and hasn't come. The counters and the trace carry on.
- A trace can't be turned off, and grows until `start_trace` empties it.
- `possible_restarts` lists the same words more than once if different stores would leave them.
- A tree has one owner, so nothing reads it while it's being changed. A copy has its own device.
