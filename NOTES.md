# Notes

## What must always hold
1. A claim that was withdrawn is never shown again, whatever merges were open and whenever the
   process was killed. It adds to no COUNT, and a word that only withdrawn claims hold is never
   suggested, even while a segment still stores it.
2. What was acknowledged is never lost or undone, even by a second driver, and what wasn't is wholly
   done or not done at all.
3. A folder that a kill or a power cut left still opens, with everything that was acknowledged. The
   only exceptions are README.md's limits on kills and power cuts.
4. A merge or a checkpoint never changes what a search finds, or what's suggested.
5. A search finds exactly the visible claims that match, oldest document first. Making one of a
   phrase's words a prefix never loses a claim that the phrase matched.
6. Suggestions are in R19's order. Each begins with the prefix, none is listed twice, and no
   candidate that's left out would come before one that's listed.
7. A refused operation changes nothing, and nor does `suggest`.
8. A folder that breaks R16 is refused, as is one with a changed byte in a live segment. A folder
   that's refused is left exactly as it was found, and opening never deletes a segment numbered
   above the next segment number.
9. A sound segment opens with the same claims, and is searched alike, whichever format it's in.
10. Words are read by Unicode 17.0's tables. Other tables must not slip in unnoticed.
11. A merge deletes its inputs only after its output file has been found intact.
12. On a sound disk, a merge that wasn't dropped ends properly, whether other indexes are nested or
    run side by side, and even if its background workers have stopped.

## Other rules
### Opening
- Opening checks the journal, then each live segment by ascending number, then how they fit
  together, and reports the first breach.
- These are `damaged journal`: an `M` record with no inputs, a `C` record whose SEG is `-` when COUNT
  isn't 0 or the other way round, and a live segment at or above the next segment number.
- A record that lacks only its LF is always torn, even if its CRC happens to be right for all but
  its last byte too.
- A segment with no claims is never written, but is accepted.
- Once its checks pass, opening replaces the journal by a flushed copy of its complete records, by
  way of `journal.tmp`. If there's no room for the copy, it writes the last record again, and cuts
  and flushes the journal in place.
- On a disk that can't lock FOLDER, the driver stops with `storage`.

### Merges
- A listed segment number above 2^63-1 is well formed and not live, so it gives `unknown`.
- A `merge end` that gets `error full` leaves the merge open. That check comes before the wait for
  the worker, and an empty output needs no number.
- A merge's file isn't intact if it can't be read back at `merge end`, or has given way to a link or
  a subfolder. So that's `error storage` too, and doesn't stop the driver.
- `merge drop` and the end of input delete the merge's temporary file.
- A worker that finds a file under its name can't write. That file is deleted too.
- In the library, opening a folder drops the open merges of any earlier Index on it.
- In the library, all indexes share the workers. `run_beside` doesn't wait for a merge that's being
  built, which is begun again later, but it does wait for one that's being written, on any folder.

### Files and streams
- Once number 2^63-1 has been used, a checkpoint writes 2^63 as the next number.
- A subfolder is never deleted, even if it has a segment's or a temporary file's name. A write that
  needs that name fails with `storage`.
- FOLDER may be a link, but no link inside it is followed. A link named `seg-S` that isn't live
  counts as a stray segment, wherever it leads.
- The index keeps to the folder that it opened, even if that's renamed or FOLDER comes to lead to
  another. But a worker then can't write, so until it's reopened `merge end` gives `error storage`.
- Failing to delete a file, to read standard input or to write a reply is `storage`, exit 4.
- A CR is no line end: it belongs to the last field. The line limit doesn't count the LF.
- Any one argument is FOLDER, even one that begins with a hyphen.
