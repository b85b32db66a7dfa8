# Reviews

## 2027-01-06: independent review
Tried on the built driver: 1,000 random folders of 1,200 operations against a new model written from
the spec, with odd text, damaged lines and every file's bytes compared; odd folder names; links,
pipes and subfolders; files cut short or replaced; a limit on file size; closed, non-blocking and
idle streams; a million claims; and 100,000 segments. Tried on the library: copying, closing and
reopening an index. The model found no difference, so the queue order, the refusals, parsing and the
files' text, which are only tested, all held. After the fixes, `stet test --for 5m`, which injects
several faults at once, passed.

### Bugs found, all fixed
1. FOLDER is a link that's repointed while the driver runs, or is renamed and another index takes
   its name. A commit should go to the folder that was opened. It was acknowledged and lost, and
   destroyed the other index. Links inside the folder were followed too.
2. A library user stores an Index and uses the variable again. There should be one writer. There
   were two, and the folder ended up damaged. Ending a merge after `close` panicked.
3. A library user reopens a folder with merges open. New merges should work. An old worker's file
   blocked its name, and closing the old index deleted a new merge's output.
4. Many small merges in a large index should each be quick. Merging down 50,000 one-claim segments
   took 94 s (now 7), and 10,000 merges beside a million dead documents took 45 s (now 2).

### For the owner to decide
The spec asked for these or allowed them, so the review left them. The owner has since decided: R16
now refuses the cases of 1 that no kill could leave, and README.md gives the rest as limits.
1. **A journal that's cut short loses data with no warning.** Remove its last byte after a commit
   that retracts: the claim is a hit again. Do so after a checkpoint: the index opens empty, and
   every segment is deleted. No kill can tear an `S` record, so that case could be refused.
2. **A swapped segment can bring back a withdrawn claim.** Retract `a` in segment 1, merge that into
   2, and copy an old `seg-1` over `seg-2`: `a` is a hit. Checking COUNT, as NOTES.md asks, wouldn't
   catch it. Each segment's CRC in the journal would, but that changes the format.
3. **Nothing notices a second user of the folder.** Even a search by a second driver deletes an open
   merge's output, and the first then stops with `storage`. If an older journal is copied in while
   the driver runs, the next commit is acknowledged, and the folder then won't open. A lock would
   stop the first, but the spec says that none is taken.
4. **A huge AND query is slow,** since each word reads all its postings. On a million claims, a
   pasted 65 KB article took 19 s (0.01 s in quotes), and one common word repeated 21,000 times
   hadn't finished after 6 minutes. The spec sets no limit on a query's time.
5. **A new segment gets the default permissions,** even if a merge's inputs were private. To keep an
   index private, set the folder's mode.
