# Segmented claim phrase index

Stores fact checkers' claims with their verdicts in a folder, and searches them by Boolean, phrase
and proximity queries. A withdrawn claim is never shown again, even if its segment was being merged
or the process is killed. SPEC.md has the operations and the files, and NOTES.md has the choices
that it left open.

## Running it
`stet build` writes the driver to tmp/main. It takes a folder, and answers one operation a line.

    tmp/main db <<'END'
    add c1 false The moon landing was faked
    add c2 true Tax cuts raise state tax revenue
    commit
    search "moon landing" OR cuts NEAR/1 state
    merge begin m 1
    retract c1
    commit
    merge end m
    search NOT verdict:mixed
    END

The two searches reply `hits 2 c1 c2` and `hits 1 c2`.

The engine is the library in src/index.stet, with a method for each operation but `words`, which is
`words.split`:

    import ./claims { Claim }
    import ./index { Index }
    import ./query
    import ./workers

    pub fn demo(folder: Path) {
      workers.run_beside(() => {
        var index = Index.open(folder)
        index.add(Claim { id: "c1", verdict: :is_false, text: "The moon landing was faked" })
        _ = index.commit()
        for id in index.search(query.parse("moon")) { Console.print(id) }
        index.close()
      })
    }

An Index can't be copied, and a folder has one at a time. After opening a folder again, do nothing
with its earlier Index but close it. Indexes on other folders may be nested or run side by side, with
one `run_beside` or several. A merge that's still open when its workers stop can be ended later.

The index is held in memory. A million claims of 20 words took about 6 s to add, 5 s to open and
700 MB to hold. Merging them all took 6 s and 1.7 GB. **Running out of memory ends the driver,** even
in a merge, as a kill would. It exits with 101 and prints a stack trace. The folder still opens, with
all that was acknowledged.

In the library, a time limit counts as a disk failure. If `tasks.limit_waits` runs out while `commit`
or `end_merge` is writing, every later commit and merge fails until the folder is reopened, which
drops the pending changes.

## How words are read
Case, accents, curly quotes and soft hyphens don't hide a word, so `election` finds
`“L’Élection”`. `words TEXT` shows how a text is read. `vaccin*` matches any word that begins with
`vaccin`, even in a phrase or beside `NEAR`, and a phrase may be in “curly quotes”.
- **Accents no longer tell words apart.** `résumé` and `resume` are the same word.
- **Zero-width spaces join words.** With only U+200B between them, `vaccines` and `cause` are the one
  word `vaccinescause`, which `cause` doesn't find.
- **Styled letters aren't folded.** `vaccines` doesn't find `𝐯𝐚𝐜𝐜𝐢𝐧𝐞𝐬`, and `covid` doesn't find
  `ｃｏｖｉｄ`.
- **Some look-alikes stay apart too.** `co2` doesn't find `CO₂`, `lodz` doesn't find `Łódź`, and
  `biden` doesn't find `Bidenʼs` if its apostrophe is U+02BC, which is a letter.
- **Chinese and the like are split only at separators.** `疫苗安全` is one word, which `疫苗*` finds
  and `安全` doesn't.
- **The tables are Unicode 17.0's,** and stored segments depend on them. The build stops if the
  toolchain has another version, and a test has a checksum of how every character is read. Other
  tables need a new segment format.
- **Older folders open as they are,** and are searched by the new rules at once. A `segment 1` file
  that isn't plain ASCII takes about twice as long to open as it did, since it's indexed by both
  rules. Merging it, even alone, writes `segment 2`, which the older program can't open.

## Limits of queries
None of these gives an error.
- **Only a plain space sets off an operator** from a word. With a no-break space or a tab after `OR`,
  `tax OR moon` asks for `tax` and the phrase `"or moon"`. In the library, a line break does the same.
- **`-` doesn't negate.** `tax -cuts` means `tax cuts`. Write `tax NOT cuts`.
- **`NOT $ cuts` means `NOT cuts`.** A run without words is skipped, so its `NOT` goes to what follows.

## Suggesting words
`suggest TEXT` completes TEXT's last word, for a search box. It lists up to ten words, commonest
first, each with the number of claims that hold it, so `suggest new vacc` might reply
`suggestions 2 vaccine:3 vaccination:1`. In the library, `index.suggest(text)` returns a List of
`Suggestion { word, count }`.
- **Only visible claims count.** An addition counts once it's committed, and a withdrawn claim stops
  counting at its commit, with no need for a merge.
- **Rarely, a suggested word finds nothing.** Pointed Hebrew can have U+034F between two vowels, as
  at the end of "Jerusalem". The word is listed without it, and a search for that spelling puts the
  vowels in the other order.
- **Each call counts afresh,** so no other operation pays for it. On 300,000 claims of 25 words, in
  up to 300 segments, prefixes of two or three letters took from under 1 ms to 50 ms for the
  commonest, and one letter up to 0.2 s.
- **Merging keeps it quick,** since it looks in every segment, as a search does. With those claims
  in 30,000 to 300,000 segments, two or three letters took 40 to 300 ms.

## Looking after a folder
- **FOLDER must be writable,** even to search it. A read-only one stops the driver with `storage`.
- **FOLDER must be the index's own.** Opening takes any file with one of the index's names for its
  own, so it may empty a note named `journal`, and deletes `merge-notes.tmp`.
- **Restore a backup whole, into an empty folder.** Don't mix files from different times. If an
  older journal is copied in while the driver runs, the next commit is still acknowledged, and the
  folder may then be refused.
- **A short journal isn't always noticed.** Opening stops with `damaged journal`, and changes no
  file, if the journal is a torn checkpoint or a segment is numbered above the journal's next one.
  But a journal that has lost only its last records, with no such segment to show it, can't be told
  from a kill, so it still opens. Those commits are undone, a claim that they withdrew comes back,
  and a segment with the next number is deleted. That includes an emptied journal beside only `seg-1`.
- **A changed byte in the journal is refused,** even if it's the last LF. The exception is a zero in
  place of that LF, which a power cut can leave too, so that record is dropped as torn.
- **A power cut can leave a folder that's refused.** If the journal's last record spans two sectors,
  the disk may keep the second, with the LF, and leave zero bytes for the first. That's
  `damaged journal`, and no file is changed, since the record could be an acknowledged retraction.
- **Very rarely, a kill can leave a folder that's refused.** About one torn record in 2^32 has, by
  chance, the right CRC for all but its last byte. Those are the very bytes of an acknowledged record
  whose LF was changed, so that's `damaged journal` too, and no file is changed.
- **A live segment that's swapped** for another well-formed one is outside the promises. Opening may
  not notice, and a withdrawn claim can come back.
- **One driver has a folder at a time.** Another stops at once with `busy`, exit 5, and changes
  nothing. The lock is an `flock` on the folder, which ends with the driver, even at a kill. On a
  network disk it may keep out only the drivers on the same machine.
- **The library takes no lock, and heeds none.** Its callers have to keep to one process, with no
  driver beside it. Even opening a folder that another process is using can undo that one's commits.
- **The folder's mode is what keeps an index private.** New segments get default permissions.
- **A query's time has no limit.** A very long one can take minutes on a large index.
- **After `storage`, make room before reopening.** Opening saves a record whose flush had failed by
  copying the journal. With no room for that, a power cut may still lose that record and those after
  it, and the folder may then be refused.

## What's proved
These hold for every call of the library that returns, so long as nothing else changes the folder's
files. That no call panics is only tested, and so is the driver's reading of lines and writing of
replies. R1 to R20 and P1 to P7 are SPEC.md's rules and promises.

**Searching** (src/index.stet, search.stet, segment.stet, words.stet)
- Given a parsed query, a search returns every visible claim that matches, once each and oldest
  first, and nothing else. Matching is R11, R14, R15 and R12's prefixes, stated on the claim's own
  text and verdict, so it's the same for either format. Parsing the query, including which words
  are prefixes, is only tested. The toolchain's Unicode tables are taken as given.
- Making one of a parsed phrase's words a prefix loses no claim that the phrase matched, and none of
  its occurrences.
- `words.split` gives exactly R11's words, even by its shortcut for plain ASCII.
- **P2 and P3** (src/positions.stet). Phrase starts and proximity are exactly as R14 says, and the
  lists that a search passes to P2 are always ascending.
- `show` gives the visible claim that has the ID, and refuses if there's none. No ID is visible twice.
- `segments` gives each live segment once, in order, with its true counts (src/catalog.stet).

**Suggesting** (src/index.stet, catalog.stet, segment.stet, suggestions.stet)
- Every word that `Index.suggest` lists begins with the text's last word, and none is listed twice.
  A text without words gets none.
- Each count is the number of visible claims whose text has the word, and a word that only withdrawn
  claims hold is never listed.
- There are at most ten, in R19's order. A candidate is left out only if ten are listed that all
  come before it.
- It changes nothing: the compiler checks that it only reads the index, and uses no file.

**Changing** (src/index.stet, catalog.stet)
- `add`, `retract` and `revise` are refused exactly when R2 says, and change only their own ID.
- A commit that succeeds makes the claims just what the pending changes said. The documents that it
  hides are those of the retracted IDs. That additions are numbered in queue order, and when a
  commit is `nothing` or `full`, are only tested.
- While an index is open, nothing but a commit changes which claims are visible, or their verdicts,
  texts or order. So no merge or checkpoint brings back a withdrawn claim. That it stays withdrawn
  after a restart or a kill is tested (P6), and only the parts under "Saving and reopening" are proved.
- A call that the engine refuses changes nothing in memory. Which word it's refused with is only
  tested.

**Merging** (src/layout.stet, choice.stet, catalog.stet, index.stet)
- **P1.** The step that puts a merge in place in memory accepts exactly the valid merges. It leaves
  the same documents visible, takes only the purged ones out of the dead set, and leaves the other
  segments alone. No document is ever in two segments.
- **P4.** If no segments are listed, `merge begin` takes the two with the fewest visible claims that
  aren't already being merged. Ties go to the lower number.
- `merge begin` succeeds exactly when R8 says, and open merges never share a segment.
- A merge is planned to purge just the documents that were withdrawn when it began, and building
  that plan keeps all the others unchanged.
- A merge that has an output is recorded, and its inputs are deleted, only after its file has been
  read back and has matched, in every byte, what the worker reports having written.
- The worker that carries out the plan is only tested, though its output in memory is checked as
  below. When `merge end` succeeds, and the numbers in its reply, are only tested too.

**Saving and reopening** (src/folder.stet, journal.stet, catalog.stet)
- Each commit's and merge's record, and each checkpoint, is a true account of the state in memory.
  Replaying that record succeeds, and gives the same counters, live segments and dead set.
- If opening reads back that state and the same segments, it accepts them, and the same claims are
  visible.
- Opening's last check refuses exactly these: a document or segment number that hasn't been given
  out, a document in two segments, a dead document in none, and an ID that's visible twice.
- Those three start from records and segments that have already been read. Reading the files is only
  tested: both that they read back as they were written, and that a damaged journal is refused, such
  as one with a wrong CRC or a missing commit.
- A commit's segment is written, flushed and renamed before its record is appended. A commit or a
  merge succeeds only once its record is flushed, and a merge deletes its inputs only after that.
- Once a commit, a checkpoint or the recording of a merge has failed to write, none of them writes
  again until the folder is reopened. A worker's failure changes no claim or live segment.
- The driver reads the journal and the segments only once it has locked the folder (src/main.stet).
  One that finds it locked stops without recovering it. That the lock keeps others out until the
  driver ends is only tested.
- Opening cuts and deletes nothing until its checks have passed, so a folder that it finds damaged is
  left as it was. It never deletes a segment numbered above the journal's next number.
- Only tested: that opening refuses a folder with such a segment or a torn checkpoint, which other
  files it deletes, the names that files are written under, and what a disk keeps in a crash.

## What's checked as it runs
- On opening, each live segment is indexed afresh from its claims, and has to give the file's bytes
  in the file's format. That sound files in format 1 pass this is only tested.
- Before a merge is recorded, its output in memory has to hold just the documents that P1 keeps, each
  as it is in the inputs, or the program panics. The proofs about `merge end` rest on that check.
  That a right output passes it is only tested.
- The driver can't touch a file outside FOLDER (package.stet). Before a worker writes, it checks
  that FOLDER is still the folder that was opened.

## What's only tested
- **P5.** Replies agree with a model that scans a list, over random sessions with reopenings,
  prefixes, suggestions and both formats.
- **P6.** Simulated kills, power cuts and disk failures leave each change whole or absent, keep
  what was acknowledged, and bring back no withdrawn claim. `stet test --thorough` tries every single
  fault of its sessions, some of which begin by recovering a used folder. Several faults at once
  need `--for`. test/kill.py also kills the real program.
- **P7.** Each byte of a sample segment, in each format, is changed in turn. Opening fails and
  changes no file.
- Each byte of some sample journals is given every other value, and that's damage, but for a zero
  in place of the last LF. Generated records that are torn at any byte are ignored.
- A random session's checkpoint is refused wherever it's cut after its `S`. Each of a session's
  earlier journals, put beside its last segments, is refused or opens just as R16 says.
- Generated records and segments read back as they were written, and after each step of a random
  session, opening the folder gives the state that's in memory.
- An index keeps to its own folder if that's moved, and an earlier index's workers don't touch a
  folder that has been opened again.
- However three drivers overlap, each is turned away or has all of its work kept. A second is `busy` by
  any path, and the folder is free after a kill.
- A merge whose file is changed, cut, lengthened, removed or replaced is dropped, and its inputs stay.
- On a sound disk, every merge that isn't dropped ends, while three indexes run side by side and
  workers start and stop at random. It also ends if a panic has stopped its worker.
- Whichever flush fails, standard error has only `storage`, or nothing if the driver goes on
  (test/flush.py, which needs `strace`). A development build also logs the disk calls that failed.
- A small commit or merge costs about as much in a large index as in a small one (test/growth.py).
- Reading operations and queries, writing replies, the order of refusals, and the limits.
