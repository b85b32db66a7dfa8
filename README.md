# Segmented claim phrase index

Stores fact checkers' claims with their verdicts in a folder, and searches them by Boolean, phrase
and proximity queries. A withdrawn claim is never shown again, even if its segment was being merged
or the process is killed. SPEC.md has the operations and the files, and NOTES.md has the choices
that it left open.

## Running it
`stet build` writes the driver to tmp/main. It takes a folder, and answers one operation a line.

    tmp/main db <<'END'
    add c1 false The moon landing was faked
    add c2 true Tax cuts raise state tax revenue
    commit
    search "moon landing" OR cuts NEAR/1 state
    merge begin m 1
    retract c1
    commit
    merge end m
    search NOT verdict:mixed
    END

The two searches reply `hits 2 c1 c2` and `hits 1 c2`.

The engine is the library in src/index.stet, with a method for each operation:

    import ./claims { Claim }
    import ./index { Index }
    import ./query
    import ./workers

    pub fn demo(folder: Path) {
      workers.run_beside(() => {
        var index = Index.open(folder)
        index.add(Claim { id: "c1", verdict: :is_false, text: "The moon landing was faked" })
        _ = index.commit()
        for id in index.search(query.parse("moon")) { Console.print(id) }
        index.close()
      })
    }

The index is held in memory. A million claims of 20 words took about 6 s to add, 5 s to open and
650 MB to hold. Merging them all took 6 s and 1.7 GB.

## What's proved
- **P1** (src/layout.stet). A merge is accepted exactly when it's valid. It leaves the same documents
  visible, takes only B out of the dead set, and leaves the other segments alone. No document is
  ever in two segments.
- **P2 and P3** (src/positions.stet). Given the words' positions, phrase starts and proximity are
  exactly as R14 says. Finding those positions is only tested.
- **P4** (src/choice.stet). Of the segments that it's offered, the merge choice takes the first two
  by count and then number. Which are offered, and their counts, are only tested.
- A search never returns a dead document, and its hits are in document order. Of the documents that
  were there, a commit hides just those that it's told to. Finding an ID's document, for `retract`
  or `show`, is only tested.
- The order of writes (src/folder.stet). A commit's segment is written, flushed and renamed before
  its record is appended. A commit or a merge succeeds only once its record is flushed, and a merge
  deletes its inputs only after that. Opening cuts and deletes nothing until its checks have passed.
  That the right bytes go to the right files is only tested.

## What's checked as it runs
- On opening, each live segment is indexed afresh from its claims, and has to give the file's bytes.
- Before a merge is recorded, its output has to hold just the documents that P1 keeps.
- The driver can't touch a file outside FOLDER (package.stet).

## What's only tested
- **P5.** Replies agree with a model that scans a list, over random sessions with reopenings.
- **P6.** Simulated kills, power cuts and disk failures leave each change whole or absent, keep
  what was acknowledged, and bring back no withdrawn claim. test/kill.py also kills the real program.
- **P7.** Each byte of a sample segment is changed in turn. Opening fails and changes no file.
- Reading operations, queries, words and the journal, the order of refusals, and the limits.
