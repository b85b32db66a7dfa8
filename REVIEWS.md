# Reviews

## 2027-01-06: independent review
Tried on the built driver: 1,000 random folders of 1,200 operations against a new model written from
the spec, with odd text, damaged lines and every file's bytes compared; odd folder names; links,
pipes and subfolders; files cut short or replaced; a limit on file size; closed, non-blocking and
idle streams; a million claims; and 100,000 segments. Tried on the library: copying, closing and
reopening an index. The model found no difference, so the queue order, the refusals, parsing and the
files' text, which are only tested, all held. After the fixes, `stet test --for 5m`, which injects
several faults at once, passed.

### Bugs found, all fixed
1. FOLDER is a link that's repointed while the driver runs, or is renamed and another index takes
   its name. A commit should go to the folder that was opened. It was acknowledged and lost, and
   destroyed the other index. Links inside the folder were followed too.
2. A library user stores an Index and uses the variable again. There should be one writer. There
   were two, and the folder ended up damaged. Ending a merge after `close` panicked.
3. A library user reopens a folder with merges open. New merges should work. An old worker's file
   blocked its name, and closing the old index deleted a new merge's output.
4. Many small merges in a large index should each be quick. Merging down 50,000 one-claim segments
   took 94 s (now 7), and 10,000 merges beside a million dead documents took 45 s (now 2).

### For the owner to decide
The spec asked for these or allowed them, so the review left them. The owner has since decided: R16
now refuses the cases of 1 that no kill could leave, and README.md gives the rest as limits.
1. **A journal that's cut short loses data with no warning.** Remove its last byte after a commit
   that retracts: the claim is a hit again. Do so after a checkpoint: the index opens empty, and
   every segment is deleted. No kill can tear an `S` record, so that case could be refused.
2. **A swapped segment can bring back a withdrawn claim.** Retract `a` in segment 1, merge that into
   2, and copy an old `seg-1` over `seg-2`: `a` is a hit. Checking COUNT, as NOTES.md asks, wouldn't
   catch it. Each segment's CRC in the journal would, but that changes the format.
3. **Nothing notices a second user of the folder.** Even a search by a second driver deletes an open
   merge's output, and the first then stops with `storage`. If an older journal is copied in while
   the driver runs, the next commit is acknowledged, and the folder then won't open. A lock would
   stop the first, but the spec says that none is taken.
4. **A huge AND query is slow,** since each word reads all its postings. On a million claims, a
   pasted 65 KB article took 19 s (0.01 s in quotes), and one common word repeated 21,000 times
   hadn't finished after 6 minutes. The spec sets no limit on a query's time.
5. **A new segment gets the default permissions,** even if a merge's inputs were private. To keep an
   index private, set the folder's mode.

## 2027-01-06: second review, after format 2, prefixes and suggestions
Tried on the built driver, with no bug found:
- 1,000 random folders of 1,200 operations against a new model written from the spec, with odd text,
  prefixes, curly quotes, suggestions, mixed formats, numbers near 2^63, and every file's bytes
  compared. `words` on each character that Python's Unicode 14 tables assign and a TEXT may hold, and
  on Rust's Unicode 17 letters and numbers.
- 64 KB texts and queries of marks, symbols and prefixes; 300,000 claims, before and after revising
  half and merging (`suggest` took under 0.1 s); the same claims written by the format 1 program; and
  25,000 open merges.
- 400 sessions sent KILL, TERM, INT or HUP; 782 changed or shortened files; odd folder names; an
  index inside another; and replies piped back in.

Tried on the library: README.md's example, odd texts for `suggest`, and two indexes in one process.

### Bug found, since fixed
1. **In the library, using a second index can make the first's merge fail.** Run this where neither
   `a` nor `b` exists:

       workers.run_beside(() => {
         var index = Index.open("a")
         for s in 1..=5 {
           for i in 0..50_000 { index.add(Claim { id: "c{s}-{i}", verdict: :mixed, text: "w{i}" }) }
           _ = index.commit()
         }
         for s in 1..=5 { _ = index.begin_merge("m{s}", [s]) }
         workers.run_beside(() => Index.open("b").close())
         for s in 1..=5 { _ = index.end_merge("m{s}") }
         index.close()
       })

   All five merges should end (R9). Each folder has one Index, inside its own `run_beside` as in
   README.md's `demo`, and the spec only fails a merge this way if its worker can't write. But
   `end_merge("m5")` failed with `MergeUnwritten`, the driver's `error storage`, in 20 runs of 20 on
   a sound disk. Without the line that opens `b`, it failed in none.

   It doesn't need nesting or five merges. Two tasks under `tasks.all`, each with its own folder and
   `run_beside`, each merged two of six segments of 1,000 claims: one merge failed in 10 runs of 20.
   With one `run_beside` around both, none did. A merge that's begun inside `run_beside` and ended
   just after it also failed, every time. No claim was lost, only the merge.

### For the owner to decide
The spec asked for these or allowed them, so they aren't counted as bugs. The owner has since decided:
R20 rules out 1, R16 refuses 2, and the rest stay.
1. **A second driver that only reads can undo an acknowledged retraction, with no warning.** On
   300,000 claims, start a second driver for one `suggest`. In the 2 s that it takes to open, give the
   first `retract c1` and `commit`, which replies `committed 301`. Both exit 0, and at the next opening
   `show c1` shows the claim. An acknowledged addition is lost in the same way. You chose to take no
   lock, but the first review saw only failures that stop with a message, and README.md says only
   "can break the first's work". A search box makes a second driver likelier.
2. **One changed byte in the journal can bring back a withdrawn claim.** Commit a retraction, and
   change the journal's last LF to `*` or a tab. The folder opens, and `show` gives the claim, since
   R16 takes that record for torn. No kill leaves a whole record followed by such a byte, so it could
   be refused. A change to any other byte was refused.
3. **R11 still misses some pasted text.** `cause` misses `vaccines<U+200B>cause`, since dropping the
   zero-width space joins the words, though README.md says that invisible characters don't hide one.
   `vaccines` misses `𝐯𝐚𝐜𝐜𝐢𝐧𝐞𝐬`, `covid` misses `ｃｏｖｉｄ`, `co2` misses `CO₂`, `lodz` misses
   `Łódź`, and `biden` misses `Bidenʼs` (U+02BC).
4. **A skipped run passes its `NOT` to the next word.** `tax NOT $ cuts` is read as `tax NOT cuts`, so
   it finds `Tax rises` and misses `Tax cuts work`, with no error.
5. **A suggested word may find nothing.** Add U+05DC U+05B7 U+034F U+05B4 U+05DD, the end of
   "Jerusalem" in pointed Hebrew. `suggest` lists it with COUNT 1, but a search for the word as listed
   gives `hits 0`: with U+034F dropped, R11 puts the two vowels in the other order. This is rare.

## 2027-01-06: third review, of what the second didn't try
Tried on the built driver, which gave no wrong reply and lost no claim:
- About 1,900 runs of a session that recovers, commits, merges and checkpoints, with each of its file
  system calls in turn failed or killed by `strace`. This found the bug below.
- 36,000 folders with a changed, repeated, moved or missing line but right CRCs, against a new model
  of R16 and R17. The 4,300 that opened were then used and reopened.
- 200 sessions of overlapping merges with slow flushes, and a worker's flush that took 35 s.
- 48,000 rounds of revising and merging in one process, with no growth in memory or open files.
  Dropping merges of 400,000 claims midway, and committing beside four, on four cores and on one.
- A segment of 4.5 GB, an unreadable parent or subfolder, and a low limit on open files.

Tried on the library: queries built by hand (empty, 1,000 deep, extreme gaps), and time limits on
opening, committing and ending a merge. The code was unchanged, so the second review's bug was still open.

### Bug found, since fixed
1. **A failed flush prints two lines on standard error.** This is minor. Where `db` doesn't exist, run:

       printf 'add a true x\ncommit\n' |
         strace -f -o /dev/null -P "$PWD/db/commit.tmp" -e inject=fsync:error=EIO tmp/main db

   SPEC.md's Failures says that this stops the driver with one line, `storage`. It exits 4, as it
   should, but a caller that reads the first line gets the wrong one:

       A file failed to close as it was dropped, so its last writes may be lost. To handle that, call Disk.close. (said once an hour)
       storage

   It's the same with ENOSPC or EDQUOT, and for a flush of the journal, `journal.tmp` or the folder.
   If a worker's flush fails, the extra line is printed too, and the driver goes on.

### For the owner to decide
The spec asked for these or allowed them, so they aren't counted as bugs. The owner has since decided:
R9 rules out 1, and the rest stay.
1. **If an open merge's file is damaged, `merge end` deletes the only good copy.** Commit `a`, commit
   `b`, and give `merge begin m`. Once `merge-m.tmp` is written, empty it. `merge end m` replies
   `merged 3 claims 2 purged 0` and deletes both inputs, and the driver exits 0. The next opening
   stops with `damaged seg-3`, and both claims are gone. README.md names the gap: the file isn't read
   back. It takes another program or a faulty disk, but a merge may stay open for any time. If the
   file is deleted instead, the driver stops with `storage` and no committed claim is lost.
2. **A merge that's short of memory crashes the driver.** 400,000 claims of 25 words take 410 MB. With
   `STET_MEMORY=700M`, standing in for a container's limit, they open and can be searched. Merging
   them all exits 101 with a stack trace, which Failures doesn't list. The folder still opens. The
   merge alone could be dropped, as when its worker can't write.
3. **A no-break space or a tab beside an operator makes it a word, with no error.** Add `Tax cuts` and
   `Moon landing`. `tax OR moon` finds both, and `tax OR<U+00A0>moon` finds neither. Pasted text often
   has such spaces. In the library, a line break does the same. Also, `tax -cuts` finds `Tax cuts`,
   which most search boxes would leave out.
4. **Naming the wrong folder can destroy files in it.** Take a folder that's no index, with a note
   `journal` of one line without an LF, and a file `merge-notes.tmp`. `segments` exits 0, having
   emptied the first and deleted the second (R16, R17). The note began `my only note`, as no torn
   record could.
5. **A read-only index can't be searched.** After `chmod -R a-w db`, as for a backup, opening stops
   with `storage`, even though there's nothing to recover. README.md doesn't say so.
6. **In the library, a time limit counts as a disk failure.** If `tasks.limit_waits` runs out while
   `commit` or `end_merge` is flushing, every later commit and merge fails until the folder is
   reopened, which drops the pending changes. `tasks.limit_waits(0s, () => index.commit())` shows it.
