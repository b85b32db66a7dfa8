import file_details
import io
import random
import sim
import system { FakeDisk }
import tasks
import ./fake_disk { copy_folder, files_in, refusal_of }
import ./layout { Layout }
import ./model { Step }
import ./query
import ./random_steps { draw_step }
import ./samples { claim_of, journal_of, segment_of }

with Fs, Disk, FileInfo, FileControl = FakeDisk.new()

fn Index.hits(self, text: Str) -> Text { @search(query.parse(text)).join("") }

test "only what's committed is seen, and it's there after reopening" {
  var index = Index.open("db")
  index.add(claim_of("a true moon"))
  expect index.hits("moon") == ""
  expect index.show("a") fails Refusal.unknown
  expect index.commit() == 1

  index.retract("a")
  expect index.hits("moon") == "a"
  index = Index.open("db")
  expect index.show("a") == claim_of("a true moon")
}

test "a commit with no surviving change writes nothing" {
  var index = Index.open("db")
  index.add(claim_of("a true moon"))
  if each(true, false) { index.retract("a") } else { index.rollback() }
  expect index.commit() is none
  expect io.list_names("db") == ["journal"] and io.read("db/journal").is_empty()
}

test "revising a pending addition queues it last" {
  var index = Index.open("db")
  expect index.revise(claim_of("a true moon")) fails Refusal.unknown
  index.add(claim_of("a true moon"))
  index.add(claim_of("b true moon"))
  index.revise(claim_of("a false moon"))
  expect index.commit() == 1
  expect index.hits("moon") == "ba" and index.hits("verdict:false") == "a"
}

fn Index.suggested(self, text: Str) -> Text {
  @suggest(text).map(each => "{each.word}:{each.count}").join(" ")
}

test "suggestions complete the last word, and count each committed claim once" {
  var index = Index.open("db")
  index.add(claim_of("a true Moon, moon, moons"))
  expect index.suggested("moo") == ""
  expect index.commit() == 1
  index.add(claim_of("b true Honeymoon moons"))
  expect index.suggested("moo") == "moon:1 moons:1"
  expect index.commit() == 2
  expect index.suggested(each("moo", "moon", "honey MÔ*")) == "moons:2 moon:1"
  expect index.suggested(each("", "*", "oon", "moonset")) == ""
}

test "a withdrawn claim's words aren't suggested or counted, though they're still stored" {
  var index = Index.open("db")
  for fields in ["a true moon mock", "b true moon mole", "c true moon moss"] {
    index.add(claim_of(fields))
  }

  expect index.commit() == 1
  _ = index.begin_merge("m", [1])
  index.retract("a")
  index.revise(claim_of("b false moss"))
  expect index.suggested("mo") == "moon:3 mock:1 mole:1 moss:1"
  expect index.commit() == 2
  expect index.suggested("mo") == "moss:2 moon:1"
  expect index.end_merge("m") == Merged { segment: 3, claims: 3, purged: 0 }
  expect index.suggested("mo") == "moss:2 moon:1"
  expect Index.open("db").suggested("mo") == "moss:2 moon:1"
}

test "a word that's eleventh in each segment can be first in the index" {
  var index = Index.open("db")
  for id in ["a", "b"] {
    index.add(claim_of("{id} true pz {List.filled_by(10, n => "p{id}{n}").join(" ")}"))
    _ = index.commit()
  }

  expect index.suggested("p") == "pz:2 pa0:1 pa1:1 pa2:1 pa3:1 pa4:1 pa5:1 pa6:1 pa7:1 pa8:1"
}

test "a checkpoint leaves pending changes pending" {
  var index = Index.open("db")
  index.add(claim_of("a true moon"))
  index.checkpoint()
  expect Index.open("db").hits("moon") == ""
  expect index.commit() == 1
  expect Index.open("db").hits("moon") == "a"
}

test "the last numbers can be used, and then a commit is refused and stays pending" {
  top = Int.max_value()
  io.make_folders("db")
  io.save("db/journal", journal_of(["S {top - 2} {top} {top} - -"]))
  var index = Index.open("db")
  index.add(claim_of("a true moon"))
  index.add(claim_of("b true moon"))
  expect index.commit() fails Refusal.full
  index.retract("b")
  expect index.commit() == top - 1

  index.checkpoint()
  expect io.read_text("db/journal")
    == journal_of(["S {top - 1} 9223372036854775808 9223372036854775808 {top} -"])
  index = Index.open("db")
  index.retract("a")
  expect index.commit() == top
}

// Has a segment for each ID, in order.
fn index_of(ids: Str, path: Path = "db") -> Index {
  var index = Index.open(path)
  for id in ids.words() {
    index.add(claim_of("{id} true moon"))
    _ = index.commit()
  }

  index
}

test "a merge's checks are made in order" {
  var index = index_of("a b c")
  expect index.begin_merge("m", [2, 1]) == [1, 2]
  expect index.begin_merge("m", [9, 9]) fails Refusal.exists
  expect index.begin_merge("n", [9, 9]) fails Refusal.listed_twice
  expect index.begin_merge("n", [1, 9]) fails Refusal.unknown
  expect index.begin_merge("n", [3, 1]) fails Refusal.busy
  expect index.begin_merge("n", []) fails Refusal.few
  expect index.end_merge("n") fails Refusal.unknown
  expect index.drop_merge("n") fails Refusal.unknown

  index.drop_merge("m")
  expect index.begin_merge("m", []) == [1, 2]
  expect index.end_merge("m") == Merged { segment: 4, claims: 2, purged: 0 }
}

test "a worker writes in the background, and its file goes when the merge is dropped" {
  workers.run_beside(() => {
    var index = index_of("a b")
    _ = index.begin_merge("m", [])
    _ = tasks.sleep(1s)
    expect io.exists("db/merge-m.tmp")
    if each(true, false) { index.drop_merge("m") } else { index.close() }
    expect io.list_names("db") == ["journal", "seg-1", "seg-2"]
  })
}

test "a merge whose worker can't write is dropped, and its inputs stay live" {
  workers.run_beside(() => {
    var index = index_of("a b")
    Fs.free_bytes = 5
    _ = index.begin_merge("m", [])
    expect index.end_merge("m") fails MergeUnwritten {}
    expect io.list_names("db") == ["journal", "seg-1", "seg-2"] and index.hits("moon") == "ab"

    Fs.free_bytes = 1000
    _ = index.begin_merge("m", [])
    expect index.end_merge("m").segment == 3
  })
}

// Lets a worker write a merge's file, passes its bytes to `tamper`, and ends the merge. That has to
// succeed if `tamper` says that the file is intact, and else leave everything as it was before.
fn check_tampering(tamper: fn([u8]) -> Bool fails io.Error) {
  var index = index_of("a b")
  before = files_in("db")
  workers.run_beside(() => {
    _ = index.begin_merge("m", [])
    _ = tasks.sleep(1s)
  })

  if not tamper(io.read("db/merge-m.tmp")) {
    expect index.end_merge("m") fails MergeUnwritten {}
    expect files_in("db") == before and index.hits("moon") == "ab"
    expect index.begin_merge("m", []) == [1, 2]
  }

  expect index.end_merge("m") == Merged { segment: 3, claims: 2, purged: 0 }
  expect Index.open("db").hits("moon") == "ab"
}

type Edit = flip(u8) | insert(u8) | delete | cut | append(u8) | keep_crc

test "a merge ends only if every byte of its file is as it was written" (change: Edit, place: u8) {
  check_tampering(written => {
    var bytes = copy written
    at = Int(place) % bytes.size
    match change {
      :flip(bits) => bytes[at] ^= bits
      :insert(byte) => bytes.insert(at, byte)
      :delete => _ = bytes.remove(at)
      :cut => bytes.truncate(at)
      :append(byte) => bytes.push(byte)
      :keep_crc => {
        polynomial: [u8; 5] = [0x41, 0x06, 0x71, 0xdb, 0x01]
        start = min(at, bytes.size - polynomial.size)
        for offset, bits in polynomial { bytes[start + offset] ^= bits }
      }
    }

    io.save("db/merge-m.tmp", bytes)
    bytes == written
  })
}

test "a merge is dropped if its file has gone, or is a link or another sound segment" {
  check_tampering(_ => {
    io.rename("db/merge-m.tmp", "moved")
    match each("gone", "link", "segment") {
      "link" => file_details.make_symlink("../moved", "db/merge-m.tmp")
      "segment" => io.save("db/merge-m.tmp", segment_of(1, ["a true noon", "b true noon"]).encode())
      else => {}
    }

    false
  })
}

test "a merge's file goes even if it was there before the worker could write it" {
  var index = index_of("a b")
  before = files_in("db")
  _ = index.begin_merge("m", [])
  io.save("db/merge-m.tmp", "")
  expect index.end_merge("m") fails MergeUnwritten {}
  expect files_in("db") == before
}

test "a subfolder in place of a merge's file is neither installed nor deleted" {
  workers.run_beside(() => {
    var index = index_of("a b")
    _ = index.begin_merge("m", [])
    _ = tasks.sleep(1s)
    io.remove("db/merge-m.tmp")
    io.make_folders("db/merge-m.tmp")
    if each(true, false) {
      expect index.end_merge("m") fails MergeUnwritten {}
    } else {
      index.drop_merge("m")
    }

    expect io.list_names("db") == ["journal", "merge-m.tmp", "seg-1", "seg-2"]
  })
}

test "a merge that needs a segment number when none is left stays open" {
  top = Int.max_value()
  io.make_folders("db")
  io.save("db/journal", journal_of(["S 0 1 {top} - -"]))
  var index = index_of("a")
  _ = index.begin_merge("m", [top])
  expect index.end_merge("m") fails Refusal.full
  index.drop_merge("m")

  index.retract("a")
  _ = index.commit()
  _ = index.begin_merge("m", [top])
  expect index.end_merge("m") == Merged { segment: none, claims: 0, purged: 1 }
}

test "more merges than workers run beside commits and drops, in any order" {
  simulate(only: [], () => workers.run_beside(() => {
    var index = index_of("a b c d e f")
    for number in 1..=6 { _ = index.begin_merge("m{number}", [number]) }
    index.drop_merge("m1")
    index.drop_merge("m6")
    index.retract("b")
    _ = index.commit()
    _ = index.begin_merge("m1", [1, 6])
    for name in ["m5", "m1", "m2", "m3"] { _ = index.end_merge(name) }
    expect index.hits("moon") == "acdef"
    index.close()
  }))

  expect io.list_names("db") == ["journal", "seg-10", "seg-4", "seg-7", "seg-8", "seg-9"]
  expect Index.open("db").hits("moon") == "acdef"
}

// Takes the step if it changes anything, and ignores a refusal.
fn Index.attempt(edit self, step: Step) {
  {
    match step {
      :add(entry) => @add(claim_of(entry.fields()))
      :retract(id) => @retract(id)
      :revise(entry) => @revise(claim_of(entry.fields()))
      :commit => _ = @commit()
      :rollback => @rollback()
      :begin_merge(name, listed) => _ = @begin_merge(name, listed)
      :end_merge(name) => _ = @end_merge(name)
      :drop_merge(name) => @drop_merge(name)
      :checkpoint => @checkpoint()
      :search(_) | :suggest(_) | :show(_) | :segments => {}
    }
  } catch Refusal(_) {}
}

test "after every step, opening the folder gives the state that's in memory" (seed: u64) {
  var rng = random.new(seed), index = Index.open("db")
  for _ in 0..60 {
    step = draw_step(edit rng, index.segments().map(each => each.number))
    index.attempt(step)

    // Opening the folder itself would drop the index's open merges.
    copy_folder("db", "copy")
    reopened = Index.open("copy")
    expect reopened.catalog.layout == index.catalog.layout
    expect reopened.segments() == index.segments()
    everything = query.parse("NOT q")
    expect reopened.catalog.search(everything) == index.catalog.search(everything)
  }
}

test "a commit goes to the folder that was opened, and not to one that has taken its name" {
  var index = index_of("a")
  io.rename("db", "moved")
  _ = index_of("p q")
  index.add(claim_of("b true moon"))
  expect index.commit() == 2
  expect Index.open("moved").hits("moon") == "ab" and Index.open("db").hits("moon") == "pq"
}

test "whenever another folder takes its name, an index keeps to its own" (seed: u64) {
  workers.run_beside(() => {
    var rng = random.new(seed), index = index_of("a b c"), others = Map<Text, List<u8>>()
    moved_at = rng.below(40)
    for at in 0..60 {
      if at == moved_at {
        io.rename("db", "moved")
        _ = index_of("p q r s")
        others = files_in("db")
      }

      step = draw_step(edit rng, index.segments().map(each => each.number))
      index.attempt(step) catch MergeUnwritten(_) { expect at >= moved_at }
    }

    layout = copy index.catalog.layout
    index.close()
    expect files_in("db") == others
    expect Index.open("moved").catalog.layout == layout
  })
}

test "a merge of an index that wasn't closed doesn't block its name after reopening" {
  workers.run_beside(() => {
    var index = index_of("a b c d e f")
    for number in 1..=6 { _ = index.begin_merge("m{number}", [number]) }
    index = Index.open("db")
    _ = tasks.sleep(1s)
    _ = index.begin_merge("m6", [1])
    expect index.end_merge("m6") == Merged { segment: 7, claims: 1, purged: 0 }
  })
}

test "once a folder is reopened, nothing that an earlier index began touches it" {
  (count, delay, is_closed_late) = (each(1, 6), each(0ms, 3ms, 9ms, 1s), each(false, true))
  simulate(only: [], () => workers.run_beside(() => {
    var earlier = index_of("a b c d e f")
    for number in 1..=count { _ = earlier.begin_merge("m{number}", [number]) }
    _ = tasks.sleep(delay)

    var index = Index.open("./db")
    opened = files_in("db")
    _ = tasks.sleep(1s)
    expect files_in("db") == opened

    for number in 1..=6 { _ = index.begin_merge("m{number}", [7 - number]) }
    _ = tasks.sleep(1s)
    if is_closed_late { earlier.close() }
    for number in 1..=6 { expect index.end_merge("m{number}").claims == 1 }
  }))

  expect Index.open("db").hits("moon") == "abcdef"
}

test "opening a folder leaves another's merges alone" {
  workers.run_beside(() => {
    var index = index_of("a b")
    _ = index.begin_merge("m", [])
    _ = Index.open("db/inner")
    expect index.end_merge("m").claims == 2
  })
}

test "five merges all end, though another folder is opened and closed beside them" {
  simulate(only: [:slow], () => workers.run_beside(() => {
    var index = index_of("a b c d e")
    for number in 1..=5 { _ = index.begin_merge("m{number}", [number]) }
    workers.run_beside(() => Index.open("other").close())
    for number in 1..=5 { expect index.end_merge("m{number}").claims == 1 }
    index.close()
  }))
}

test "a merge ends after its workers have stopped" {
  var index = index_of("a b")
  workers.run_beside(() => { _ = index.begin_merge("m", []) })
  expect index.end_merge("m") == Merged { segment: 3, claims: 2, purged: 0 }
}

// Begins, ends and drops merges of one segment each, and leaves some open. Between those steps,
// workers come and go: they're nested, and stop at their body's end or at a time limit.
fn churn_merges(edit index: Index, edit rng: random.Rng, depth: Size) {
  for _ in 0..rng.below(12) {
    name = "m{rng.below(6)}"
    match rng.below(6) {
      0 if depth > 0 => workers.run_beside(() => churn_merges(edit index, edit rng, depth - 1))
      1 => _ = tasks.within(1ms * rng.below(5), () => workers.run_beside(() => {
        _ = tasks.sleep(forever)
      }))
      2 if index.merges.has(name) => index.drop_merge(name)
      _ if index.merges.has(name) => { expect index.end_merge(name).claims == 1 }
      else => {
        free = index.segments().map(each => each.number).filter(number => index.free.has(number))
        _ = index.begin_merge(name, [free[0]])
      }
    }
  }
}

test "on a sound disk, every merge that isn't dropped ends, whichever workers come and go" (
  seed: u64,
) {
  set_time_limit(120s)
  simulate(only: [:slow], () => tasks.each_index(3, at => {
    path: Path = "db{at}"
    var rng = random.new(seed +% u64(at)), index = index_of("a b c d e f", path)
    workers.run_beside(() => churn_merges(edit index, edit rng, 2))
    for name in index.merges.keys() { expect index.end_merge(name).claims == 1 }
    expect io.list_names(path).all(name => not name.ends_with(".tmp"))
    expect Index.open(path).hits("moon") == "abcdef"
  }))
}

test "a merge ends though a panic has stopped the worker that had it" {
  sim.allow_panics(1)
  delay = each(0ms, 1ms, 3ms, 1s)
  var index = index_of("a b")
  _ = index.begin_merge("m", [])
  simulate(only: [:slow], () => {
    expect tasks.isolated(() => workers.run_beside(() => {
      _ = tasks.sleep(delay)
      panic("a bug beside another index")
    })) fails tasks.StopReport { .. }

    expect index.end_merge("m") == Merged { segment: 3, claims: 2, purged: 0 }
  })
}

test "a checkpoint of any state is refused if it's cut anywhere after its S" (seed: u64) {
  var rng = random.new(seed), index = Index.open("db")
  for _ in 0..rng.below(60) {
    index.attempt(draw_step(edit rng, index.segments().map(each => each.number)))
  }

  index.checkpoint()
  index.close()
  whole = io.read("db/journal")
  Fs.files["db/commit.tmp"] = []
  for size in "01234567 S".size..whole.size {
    Fs.files["db/journal"] = copy whole[..size]
    expect refusal_of("db") == "damaged journal"
  }

  Fs.files["db/journal"] = whole
  expect refusal_of("db") is none
}

// What to expect of a folder whose journal is from when the layout was `earlier`, and whose
// segments are those of `latest`.
fn refusal_due(earlier: Layout, latest: Layout) -> Text? {
  if earlier.segments.keys().filter(number => not latest.segments.has(number)).min() is some(gone) {
    return "missing seg-{gone}"
  }

  next = earlier.used.segment + 1
  if latest.segments.keys().any(number => number > next) { "damaged journal" } else { none }
}

test "any earlier journal is refused if the segments show that it's old, and else opens" (
  seed: u64,
) {
  var rng = random.new(seed), index = Index.open("db"), history = Map<List<u8>, Layout>()
  for _ in 0..60 {
    history[io.read("db/journal")] = index.catalog.layout
    index.attempt(draw_step(edit rng, index.segments().map(each => each.number)))
  }

  latest = copy index.catalog.layout
  index.close()
  for records, earlier in history {
    copy_folder("db", "copy")
    Fs.files["copy/journal"] = concat([records, ["", "1234abcd C"][rng.below(2)]])
    Fs.files["copy/commit.tmp"] = []
    refusal = refusal_of("copy")
    expect refusal == refusal_due(earlier, latest)
    if refusal is none { expect Index.open("copy").catalog.layout == earlier }
  }
}
