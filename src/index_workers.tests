// Merges in the background, while workers and other indexes come and go (R7).
import io
import random
import sim
import system { FakeDisk }
import tasks
import ./fake_disk { files_in }
import ./index { Index, Merged, free_segments, hits, index_of, open_merges }
import ./workers

with Fs, Disk, FileInfo, FileControl = FakeDisk.new()

// Begins, ends and drops merges of one segment each, and leaves some open. Between those steps,
// workers come and go: they're nested, and stop at their body's end or at a time limit.
fn churn_merges(edit index: Index, edit rng: random.Rng, depth: Size) {
  for _ in 0..rng.below(12) {
    name = "m{rng.below(6)}"
    match rng.below(6) {
      0 if depth > 0 => workers.run_beside(() => churn_merges(edit index, edit rng, depth - 1))
      1 => _ = tasks.within(1ms * rng.below(5), () => workers.run_beside(() => {
        _ = tasks.sleep(forever)
      }))
      2 if open_merges(index).has(name) => index.drop_merge(name)
      _ if open_merges(index).has(name) => { expect index.end_merge(name).claims == 1 }
      else => _ = index.begin_merge(name, [free_segments(index)[0]])
    }
  }
}

test "more merges than workers run beside commits and drops, in any order" {
  simulate(only: [], () => workers.run_beside(() => {
    var index = index_of("a b c d e f")
    for number in 1..=6 { _ = index.begin_merge("m{number}", [number]) }
    index.drop_merge("m1")
    index.drop_merge("m6")
    index.retract("b")
    _ = index.commit()
    _ = index.begin_merge("m1", [1, 6])
    for name in ["m5", "m1", "m2", "m3"] { _ = index.end_merge(name) }
    expect hits(index, "moon") == "acdef"
    index.close()
  }))

  expect io.list_names("db") == ["journal", "seg-10", "seg-4", "seg-7", "seg-8", "seg-9"]
  expect hits(Index.open("db"), "moon") == "acdef"
}

test "a merge of an index that wasn't closed doesn't block its name after reopening" {
  workers.run_beside(() => {
    var index = index_of("a b c d e f")
    for number in 1..=6 { _ = index.begin_merge("m{number}", [number]) }
    index = Index.open("db")
    _ = tasks.sleep(1s)
    _ = index.begin_merge("m6", [1])
    expect index.end_merge("m6") == Merged { segment: 7, claims: 1, purged: 0 }
  })
}

test "once a folder is reopened, nothing that an earlier index began touches it" {
  (count, delay, is_closed_late) = (each(1, 6), each(0ms, 3ms, 9ms, 1s), each(false, true))
  simulate(only: [], () => workers.run_beside(() => {
    var earlier = index_of("a b c d e f")
    for number in 1..=count { _ = earlier.begin_merge("m{number}", [number]) }
    _ = tasks.sleep(delay)

    var index = Index.open("./db")
    opened = files_in("db")
    _ = tasks.sleep(1s)
    expect files_in("db") == opened

    for number in 1..=6 { _ = index.begin_merge("m{number}", [7 - number]) }
    _ = tasks.sleep(1s)
    if is_closed_late { earlier.close() }
    for number in 1..=6 { expect index.end_merge("m{number}").claims == 1 }
  }))

  expect hits(Index.open("db"), "moon") == "abcdef"
}

test "opening a folder leaves another's merges alone" {
  workers.run_beside(() => {
    var index = index_of("a b")
    _ = index.begin_merge("m", [])
    _ = Index.open("db/inner")
    expect index.end_merge("m").claims == 2
  })
}

test "five merges all end, though another folder is opened and closed beside them" {
  simulate(only: [:slow], () => workers.run_beside(() => {
    var index = index_of("a b c d e")
    for number in 1..=5 { _ = index.begin_merge("m{number}", [number]) }
    workers.run_beside(() => Index.open("other").close())
    for number in 1..=5 { expect index.end_merge("m{number}").claims == 1 }
    index.close()
  }))
}

test "a merge ends after its workers have stopped" {
  var index = index_of("a b")
  workers.run_beside(() => { _ = index.begin_merge("m", []) })
  expect index.end_merge("m") == Merged { segment: 3, claims: 2, purged: 0 }
}

test "on a sound disk, every merge that isn't dropped ends, whichever workers come and go" (
  seed: u64,
) {
  set_time_limit(120s)
  simulate(only: [:slow], () => tasks.each_index(3, at => {
    path: Path = "db{at}"
    var rng = random.new(seed +% u64(at)), index = index_of("a b c d e f", path)
    workers.run_beside(() => churn_merges(edit index, edit rng, 2))
    for name in open_merges(index) { expect index.end_merge(name).claims == 1 }
    expect io.list_names(path).all(name => not name.ends_with(".tmp"))
    expect hits(Index.open(path), "moon") == "abcdef"
  }))
}

test "a merge ends though a panic has stopped the worker that had it" {
  sim.allow_panics(1)
  delay = each(0ms, 1ms, 3ms, 1s)
  var index = index_of("a b")
  _ = index.begin_merge("m", [])
  simulate(only: [:slow], () => {
    expect tasks.isolated(() => workers.run_beside(() => {
      _ = tasks.sleep(delay)
      panic("a bug beside another index")
    })) fails tasks.StopReport { .. }

    expect index.end_merge("m") == Merged { segment: 3, claims: 2, purged: 0 }
  })
}
