# Segmented claim phrase index

This program keeps fact checkers' claims, each with its verdict, in a folder, and searches them by
words, phrases and nearness. A claim that has been withdrawn is never shown again, even if the index
was being merged at the time or the process is killed.

It's a library, and a command called the driver that offers all of it. SPEC.md gives the exact rules
and the files' formats, and NOTES.md gives the rules that SPEC.md leaves out.

## Running it
`stet build` writes the driver to tmp/main. It takes a folder, which it makes if that's absent. It
reads one operation from each line of its input, and prints one reply for each. Run this where there
is no `db` yet:

    tmp/main db <<'END'
    add c1 false The moon landing was faked
    add c2 true Tax cuts raise state tax revenue
    commit
    search "moon landing" OR cuts NEAR/1 state
    merge begin m 1
    retract c1
    commit
    merge end m
    search NOT verdict:mixed
    END

It replies:

    pending
    pending
    committed 1
    hits 2 c1 c2
    merging m 1
    pending
    committed 2
    merged 2 claims 2 purged 0
    hits 1 c2

A change is pending until it's committed, and only then can a search see it. Each commit that adds
claims writes them to a new file, called a *segment*, and a *journal* records which segments are in
use and which claims are withdrawn. A *merge* joins segments in the background, and purges the claims
that had been withdrawn when it began. Above, `c1` is withdrawn during the merge, so the new segment
still stores it, but no search finds it. A claim is *visible* if it's committed and not withdrawn.

### Operations
| Operation | What it does | Its reply |
|-|-|-|
| `add ID VERDICT TEXT` | Queues a new claim. | `pending` |
| `retract ID` | Queues a claim's withdrawal. | `pending` |
| `revise ID VERDICT TEXT` | Queues a claim's replacement. | `pending` |
| `commit` | Saves all the pending changes at once. | `committed N`, or `nothing` |
| `rollback` | Drops the pending changes. | `rolled back` |
| `search QUERY` | Lists the claims that match, oldest first. | `hits N ID …` |
| `show ID` | Shows one claim. | `claim ID VERDICT TEXT` |
| `words TEXT` | Shows how a text is split into words. | `words N WORD …` |
| `suggest TEXT` | Completes the text's last word. | `suggestions N WORD:COUNT …` |
| `segments` | Lists the segments, and counts their claims. | `segments S:VISIBLE/STORED …` |
| `merge begin NAME [S …]` | Begins to merge those segments, or else the two smallest free ones. | `merging NAME S …` |
| `merge end NAME` | Waits for the merge, and puts its segment in use. | `merged S claims C purged P` |
| `merge drop NAME` | Abandons the merge. | `dropped NAME` |
| `checkpoint` | Shortens the journal. | `checkpointed` |

An ID or a NAME has 1 to 64 lower-case letters, digits and hyphens. A VERDICT is `true`, `false`,
`mixed` or `unproven`. A TEXT or a QUERY is the rest of the line, and may have up to 65,536 bytes.

An operation that's refused gets a reply such as `error unknown`, and the driver goes on. At the end
of its input, it drops any pending changes and open merges, and exits with 0. It exits with 2 for
wrong arguments, 3 for a damaged folder, 4 if the disk fails, and 5 if another driver has the folder.

### Queries
| Query | It finds the claims that |
|-|-|
| `moon` | have that word. |
| `vaccin*` | have a word that begins with `vaccin`. |
| `"moon landing"` | have those words together, in that order. |
| `cuts NEAR/1 state` | have both, in either order, with at most one word between. |
| `cuts BEFORE/1 state` | have both, in that order, with at most one word between. |
| `verdict:false` | have that verdict. |
| `tax cuts`, or `tax AND cuts` | match both sides. |
| `tax OR moon` | match either side. |
| `NOT tax` | don't match. |

`NOT` binds most tightly and `OR` least, and parentheses group, up to 100 deep. Each side of `NEAR`
or `BEFORE` is a word or a phrase, and the gap may be from 0 to 1000.

### The library
The library is src/index.stet. It has a method for each operation but `words`, which is
`words.split`:

    import ./claims { Claim }
    import ./index { Index }
    import ./query
    import ./workers

    pub fn demo(folder: Path) {
      workers.run_beside(() => {
        var index = Index.open(folder)
        index.add(Claim { id: "c1", verdict: :is_false, text: "The moon landing was faked" })
        _ = index.commit()
        for id in index.search(query.parse("moon")) { Console.print(id) }
        index.close()
      })
    }

An Index can't be copied, and a folder has one at a time. After opening a folder again, do nothing
with its earlier Index but close it. Indexes on other folders may be nested or run side by side, with
one `run_beside` or several. A merge that's still open when its workers stop can be ended later.

In the library, a time limit counts as a disk failure. If `tasks.limit_waits` runs out while `commit`
or `end_merge` is writing, every later commit and merge fails until the folder is reopened, which
drops the pending changes.

### Size and speed
The index is held in memory. A million claims of 20 words took about 6 s to add, 5 s to open and
700 MB to hold. Merging them all took 6 s and 1.7 GB. **Running out of memory ends the driver,** even
in a merge, as a kill would. It exits with 101 and prints a stack trace. The folder still opens, with
all that was acknowledged.

## How words are read
Case, accents, curly quotes and soft hyphens don't hide a word, so `election` finds
`“L’Élection”`. `words TEXT` shows how a text is read. `vaccin*` matches any word that begins with
`vaccin`, even in a phrase or beside `NEAR`, and a phrase may be in “curly quotes”.
- **Accents no longer tell words apart.** `résumé` and `resume` are the same word.
- **Zero-width spaces join words.** With only U+200B between them, `vaccines` and `cause` are the one
  word `vaccinescause`, which `cause` doesn't find.
- **Styled letters aren't folded.** `vaccines` doesn't find `𝐯𝐚𝐜𝐜𝐢𝐧𝐞𝐬`, and `covid` doesn't find
  `ｃｏｖｉｄ`.
- **Some look-alikes stay apart too.** `co2` doesn't find `CO₂`, `lodz` doesn't find `Łódź`, and
  `biden` doesn't find `Bidenʼs` if its apostrophe is U+02BC, which is a letter.
- **Chinese and the like are split only at separators.** `疫苗安全` is one word, which `疫苗*` finds
  and `安全` doesn't.
- **The tables are Unicode 17.0's,** and stored segments depend on them. The build stops if the
  toolchain has another version, and a test has a checksum of how every character is read. Other
  tables need a new segment format.
- **Older folders open as they are,** and are searched by the new rules at once. A `segment 1` file
  that isn't plain ASCII takes about twice as long to open as it did, since it's indexed by both
  rules. Merging it, even alone, writes `segment 2`, which the older program can't open.

## Limits of queries
None of these gives an error.
- **Only a plain space sets off an operator** from a word. With a no-break space or a tab after `OR`,
  `tax OR moon` asks for `tax` and the phrase `"or moon"`. In the library, a line break does the same.
- **`-` doesn't negate.** `tax -cuts` means `tax cuts`. Write `tax NOT cuts`.
- **`NOT $ cuts` means `NOT cuts`.** A run without words is skipped, so its `NOT` goes to what follows.
- **A query's time has no limit.** A very long one can take minutes on a large index.

## Suggesting words
`suggest TEXT` completes TEXT's last word, for a search box. It lists up to ten words, commonest
first, each with the number of claims that hold it, so `suggest new vacc` might reply
`suggestions 2 vaccine:3 vaccination:1`. In the library, `index.suggest(text)` returns a List of
`Suggestion { word, count }`.
- **Only visible claims count.** An addition counts once it's committed, and a withdrawn claim stops
  counting at its commit, with no need for a merge.
- **Rarely, a suggested word finds nothing.** Pointed Hebrew can have U+034F between two vowels, as
  at the end of "Jerusalem". The word is listed without it, and a search for that spelling puts the
  vowels in the other order.
- **Each call counts afresh,** so no other operation pays for it. On 300,000 claims of 25 words, in
  up to 300 segments, prefixes of two or three letters took from under 1 ms to 50 ms for the
  commonest, and one letter up to 0.2 s.
- **Merging keeps it quick,** since it looks in every segment, as a search does. With those claims
  in 30,000 to 300,000 segments, two or three letters took 40 to 300 ms.

## Looking after a folder
- **FOLDER must be writable,** even to search it. A read-only one stops the driver with `storage`.
- **FOLDER must be the index's own.** Opening takes any file with one of the index's names for its
  own, so it may empty a note named `journal`, and deletes `merge-notes.tmp`.
- **Restore a backup whole, into an empty folder.** Don't mix files from different times. If an
  older journal is copied in while the driver runs, the next commit is still acknowledged, and the
  folder may then be refused.
- **A short journal isn't always noticed.** Opening stops with `damaged journal`, and changes no
  file, if the journal is a torn checkpoint or a segment is numbered above the journal's next one.
  But a journal that has lost only its last records, with no such segment to show it, can't be told
  from a kill, so it still opens. Those commits are undone, a claim that they withdrew comes back,
  and a segment with the next number is deleted. That includes an emptied journal beside only `seg-1`.
- **A changed byte in the journal is refused,** even if it's the last LF. The exception is a zero in
  place of that LF, which a power cut can leave too, so that record is dropped as torn.
- **A power cut can leave a folder that's refused.** If the journal's last record spans two sectors,
  the disk may keep the second, with the LF, and leave zero bytes for the first. That's
  `damaged journal`, and no file is changed, since the record could be an acknowledged retraction.
- **Very rarely, a kill can leave a folder that's refused.** About one torn record in 2^32 has, by
  chance, the right CRC for all but its last byte. Those are the very bytes of an acknowledged record
  whose LF was changed, so that's `damaged journal` too, and no file is changed.
- **A live segment that's swapped** for another well-formed one is outside the promises. Opening may
  not notice, and a withdrawn claim can come back.
- **One driver has a folder at a time.** Another stops at once with `busy`, exit 5, and changes
  nothing. The lock is an `flock` on the folder, which ends with the driver, even at a kill. On a
  network disk it may keep out only the drivers on the same machine.
- **The library takes no lock, and heeds none.** Its callers have to keep to one process, with no
  driver beside it. Even opening a folder that another process is using can undo that one's commits.
- **The folder's mode is what keeps an index private.** New segments get default permissions.
- **After `storage`, make room before reopening.** Opening saves a record whose flush had failed by
  copying the journal. With no room for that, a power cut may still lose that record and those after
  it, and the folder may then be refused.

## What's proved
`stet prove` proves these for every call of the library that returns, so long as nothing else changes
the folder's files. That no call panics is only tested, and so is the driver's reading of lines and
writing of replies.

### Searching
- Given a parsed query, a search returns every visible claim that matches, once each and oldest
  first, and nothing else. That covers phrases, prefixes, `NEAR` and `BEFORE`. Matching is stated on
  the claim's own text and verdict, so it's the same in either format of segment. Parsing the query,
  including which words are prefixes, is only tested.
- Making one of a parsed phrase's words a prefix loses no claim that the phrase matched, and none of
  its occurrences.
- `words.split` gives exactly the words that SPEC.md defines, even by its shortcut for plain ASCII.
  The toolchain's Unicode tables are taken as given.
- `show` gives the visible claim that has the ID, and refuses if there's none. No ID is visible twice.
- The catalog's answer to `segments` has each segment in use once, in order, with its true counts.

### Suggesting
- Every word that's suggested begins with the text's last word, and none is listed twice. A text
  without words gets none.
- Each count is the number of visible claims whose text has the word, and a word that only withdrawn
  claims hold is never listed.
- There are at most ten, with the highest count first and ties in byte order. A word is left out only
  if ten are listed that all come before it.
- Suggesting changes nothing. The compiler checks that it only reads the index, and uses no file.

### Changing claims
- `add` is refused exactly when the ID is present, and `retract` and `revise` exactly when it's
  absent, counting the pending changes. Each changes only its own ID.
- A commit that succeeds makes the claims just what the pending changes said, and hides only those
  that were retracted or revised. That additions are numbered in the order of the queue, and when a
  commit gets `nothing` or `error full`, are only tested.
- While an index is open, nothing but a commit changes which claims are visible, or their verdicts,
  texts or order. So no merge or checkpoint brings back a withdrawn claim. That it stays withdrawn
  after a restart or a kill is tested, and only the parts under "Saving and reopening" are proved.
- A call that the library refuses changes nothing in memory. Which word it's refused with is only
  tested.

### Merging
- `merge begin` succeeds exactly when its name isn't open, and its segments are all different, in
  use, and in no other merge. So open merges never share a segment.
- If no segments are listed, it takes the two free ones with the fewest visible claims, and ties go
  to the lower number. It's refused if there aren't two.
- A merge is planned to purge just the claims that had been withdrawn when it began, and building
  that plan keeps all the others unchanged.
- Given a fresh segment number, the step that puts a merge in place in memory accepts it exactly when
  it has inputs, all different and in use, and it purges only withdrawn claims that they hold. The
  same claims stay visible, only the purged ones stop being listed as withdrawn, and the other
  segments are left alone. No stored claim is ever in two segments.
- A merge that makes a segment is recorded, and its inputs are deleted, only after its file has been
  read back and has matched, in every byte, what the worker reports having written.
- The worker that carries out the plan is only tested, though what it builds is checked as below.
  When `merge end` succeeds, and the numbers in its reply, are only tested too.

### Saving and reopening
- The journal's record of each commit, merge and checkpoint is a true account of the state in memory.
  Replaying that record succeeds, and gives the same counters, segments and withdrawn claims.
- If opening reads back that state and the same segments, it accepts them, and the same claims are
  visible.
- Opening's last check refuses exactly these: a claim or a segment whose number hasn't been given
  out, a stored claim in two segments, a withdrawn claim in none, and an ID that's visible twice.
- Those three start from records and segments that have already been read. Reading the files is only
  tested: both that they read back as they were written, and that a damaged journal is refused, such
  as one with a wrong checksum or a missing commit.
- A commit's segment is written, flushed and renamed before its record is appended. A commit or a
  merge succeeds only once its record is flushed, and a merge deletes its inputs only after that.
- Once a commit, a checkpoint or the recording of a merge has failed to write, none of them writes
  again until the folder is reopened. A worker's failure changes no claim or segment in use.
- The driver reads the journal and the segments only once it has locked the folder. One that finds it
  locked stops without recovering it. That the lock keeps others out until the driver ends is only
  tested.
- Opening cuts and deletes nothing until its checks have passed, so a folder that it finds damaged is
  left as it was. It never deletes a segment numbered above the journal's next number.
- It's only tested that opening refuses a folder with such a segment or a torn checkpoint. So are the
  other files that it deletes, the names that files are written under, and what a disk keeps in a
  crash.

## What's checked as it runs
- On opening, each segment in use is indexed afresh from its claims, and has to give the file's bytes
  in the file's format. That sound files in format 1 pass this is only tested.
- Before a merge is recorded, the segment that it built has to hold just the claims that it should
  keep, each as it is in the inputs, or the program panics. The proofs about `merge end` rest on that
  check. That a right segment passes it is only tested.
- The driver can't touch a file outside FOLDER, by the limits in package.stet. Before a worker
  writes, it checks that FOLDER is still the folder that was opened.

## What's only tested
`stet test --thorough --scripts` runs these tests.
- The driver's replies agree with a simple model that scans a list, over random sessions with
  reopenings, prefixes, suggestions and both formats.
- Simulated kills, power cuts and disk failures leave each change whole or absent, keep what was
  acknowledged, and bring back no withdrawn claim. The tests try nearly every single fault of their
  sessions, some of which begin by recovering a used folder. Trying several faults at once needs
  `--for`. test/kill.py also kills the real program.
- When each byte of a sample segment, in each format, is changed in turn, opening fails and changes
  no file.
- When each byte of some sample journals is given every other value, that's damage, but for a zero
  in place of the last LF. Generated records that are torn at any byte are ignored.
- A random session's checkpoint is refused wherever it's cut after its `S`. Each of a session's
  earlier journals, put beside its last segments, is refused if they show that it's old, and
  otherwise opens.
- Generated records and segments read back as they were written, and after each step of a random
  session, opening the folder gives the state that's in memory.
- An index keeps to its own folder if that's moved, and an earlier index's workers don't touch a
  folder that has been opened again.
- However three drivers overlap, each is turned away or has all of its work kept. A second is `busy`
  by any path, and the folder is free after a kill.
- A merge whose file is changed, cut, lengthened, removed or replaced is dropped, and its inputs stay.
- On a sound disk, every merge that isn't dropped ends, while three indexes run side by side and
  workers start and stop at random. It also ends if a panic has stopped its worker.
- Whichever flush fails, standard error has only `storage`, or nothing if the driver goes on. That's
  test/flush.py, which needs `strace`. A development build also logs the disk calls that failed.
- A small commit or merge costs about as much in a large index as in a small one (test/growth.py).
- Operations and queries are read, and replies are written, as SPEC.md says, with its order of
  refusals and its limits.
