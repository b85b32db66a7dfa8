# Notes

## Open questions about the spec
- **R16's changed LF can clash with "a folder that a kill left still opens".** About one torn record
  in 2^32 has, by chance, the right CRC for all but its last byte, as if `C 2 - 0 1,5` were cut to
  `C 2 - 0 1,` and had the CRC of `C 2 - 0 1`. Those are the very bytes of an acknowledged retraction
  whose LF has been changed, so rule 1 wins: it's `damaged journal`, and no file is changed. Is that
  acceptable? A record that lacks only its LF is always torn, even with such a match.

## What must always hold
1. A claim that I withdrew is never shown again, whatever merges were open and whenever the process
   was killed.
2. What was acknowledged is never lost, and what wasn't is wholly done or not done at all.
3. A merge or a checkpoint never changes what a search finds.
4. A search finds exactly the visible claims that match, oldest document first, whichever format
   holds them.
5. A folder that breaks R16 is refused, and a folder that's refused is left exactly as it was found.
6. A refused operation changes nothing.
7. A folder that a kill or a power cut left still opens, with everything that was acknowledged. The
   exceptions are README.md's limits on power cuts, such as a last record that holds zero bytes, and
   the open question above.
8. Opening never deletes a segment numbered above the next segment number.
9. Every folder that opened before format 2 still opens with the same claims, and a changed byte in
   a live segment of either format is refused.
10. Making one of a phrase's words a prefix never loses a claim that the phrase matched.
11. Words are read by Unicode 17.0's tables. Other tables must not slip in unnoticed.
12. Every word that `suggest` lists begins with the prefix, and none is listed twice.
13. Suggestions are in R19's order, and no candidate that's left out would come before one that's
    listed.
14. `suggest` changes nothing.
15. By rule 1, a withdrawn claim adds to no COUNT, and a word that only withdrawn claims hold is never
    suggested, even while a segment still stores it. So a merge never changes a suggestion.
16. A second driver never undoes what the first acknowledged.
17. A merge deletes its inputs only after its output file has been found intact.
18. On a sound disk, a merge that wasn't dropped ends properly, whether other indexes are nested or
    run side by side, and even if its background workers have stopped.

## Other rules
- A segment is well formed only if its `T` lines are exactly those that its texts give by its
  format's rule. One with no claims is never written, but is accepted.
- These are `damaged journal`: an `M` record with no inputs, a `C` record whose SEG is `-` when COUNT
  isn't 0 or the other way round, and a live segment at or above the next segment number.
- Opening checks the journal, then each live segment by ascending number, then how they fit
  together, and reports the first breach.
- Once its checks pass, opening replaces the journal by a flushed copy of its complete records, by
  way of `journal.tmp`. Otherwise a record whose flush had failed could be shown and then lost at a
  power cut. If there's no room for the copy, it writes the last record again, and cuts and flushes
  the journal in place.
- Once number 2^63-1 has been used, a checkpoint writes 2^63 as the next number.
- A listed segment number above 2^63-1 is well formed and not live, so it gives `unknown`.
- A `merge end` that gets `error full` leaves the merge open. That check comes before the wait for
  the worker, and an empty output needs no number.
- A merge's file that can't be read back at `merge end`, or has given way to a link or a subfolder,
  isn't intact. So that's `error storage` too, and doesn't stop the driver.
- `merge drop` and the end of input delete the merge's temporary file.
- A worker that finds a file under its name can't write. That file is deleted too.
- A subfolder is never deleted, even if it has a segment's or a temporary file's name. A write that
  needs that name fails with `storage`.
- FOLDER may be a link, but no link inside it is followed. A link named `seg-S` that isn't live
  counts as a stray segment, wherever it leads.
- The index keeps to the folder that it opened, even if that's renamed or FOLDER comes to lead to
  another. But a worker then can't write, so until it's reopened `merge end` gives `error storage`.
- The driver's lock is an exclusive `flock` on FOLDER itself. On a disk that can't give one, the
  driver stops with `storage`. The library neither takes the lock nor heeds it.
- In the library, opening a folder drops the open merges of any earlier Index on it.
- In the library, all indexes share the workers. `run_beside` doesn't wait for a merge that's being
  built, which is begun again later, but it does wait for one that's being written, on any folder.
- Failing to delete a file, to read standard input or to write a reply is `storage`, exit 4.
- A CR is no line end: it belongs to the last field. The line limit doesn't count the LF.
- Any one argument is FOLDER, even one that begins with a hyphen.
