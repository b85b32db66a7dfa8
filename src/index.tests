// Commits, checkpoints and reopening. The index_*.tests files have the library's other tests, and
// use the `pub` helpers here.
import io
import random
import system { FakeDisk }
import ./fake_disk { copy_folder, files_in }
import ./layout { Layout }
import ./model { Step }
import ./query
import ./random_steps { draw_step }
import ./samples { claim_of, journal_of }

with Fs, Disk, FileInfo, FileControl = FakeDisk.new()

// Has a segment for each ID, in order.
pub fn index_of(ids: Str, path: Path = "db") -> Index {
  var index = Index.open(path)
  for id in ids.words() {
    index.add(claim_of("{id} true moon"))
    _ = index.commit()
  }

  index
}

pub fn hits(index: Index, text: Str) -> Text { index.search(query.parse(text)).join("") }

// Takes the step if it changes anything, and ignores a refusal.
pub fn attempt(edit index: Index, step: Step) {
  {
    match step {
      :add(entry) => index.add(claim_of(entry.fields()))
      :retract(id) => index.retract(id)
      :revise(entry) => index.revise(claim_of(entry.fields()))
      :commit => _ = index.commit()
      :rollback => index.rollback()
      :begin_merge(name, listed) => _ = index.begin_merge(name, listed)
      :end_merge(name) => _ = index.end_merge(name)
      :drop_merge(name) => index.drop_merge(name)
      :checkpoint => index.checkpoint()
      :search(_) | :suggest(_) | :show(_) | :segments => {}
    }
  } catch Refusal(_) {}
}

pub fn layout_of(index: Index) -> Layout { index.catalog.layout }

pub fn live_segments(index: Index) -> List<Int> { index.segments().map(each => each.number) }

pub fn free_segments(index: Index) -> List<Int> {
  live_segments(index).filter(number => index.free.has(number))
}

pub fn open_merges(index: Index) -> List<Name> { index.merges.keys() }

test "only what's committed is seen, and it's there after reopening" {
  var index = Index.open("db")
  index.add(claim_of("a true moon"))
  expect hits(index, "moon") == ""
  expect index.show("a") fails Refusal.unknown
  expect index.commit() == 1

  index.retract("a")
  expect hits(index, "moon") == "a"
  index = Index.open("db")
  expect index.show("a") == claim_of("a true moon")
}

test "a commit with no surviving change writes nothing" {
  var index = Index.open("db")
  index.add(claim_of("a true moon"))
  if each(true, false) { index.retract("a") } else { index.rollback() }
  expect index.commit() is none
  expect io.list_names("db") == ["journal"] and io.read("db/journal").is_empty()
}

test "revising a pending addition queues it last" {
  var index = Index.open("db")
  expect index.revise(claim_of("a true moon")) fails Refusal.unknown
  index.add(claim_of("a true moon"))
  index.add(claim_of("b true moon"))
  index.revise(claim_of("a false moon"))
  expect index.commit() == 1
  expect hits(index, "moon") == "ba" and hits(index, "verdict:false") == "a"
}

test "a checkpoint leaves pending changes pending" {
  var index = Index.open("db")
  index.add(claim_of("a true moon"))
  index.checkpoint()
  expect hits(Index.open("db"), "moon") == ""
  expect index.commit() == 1
  expect hits(Index.open("db"), "moon") == "a"
}

test "the last numbers can be used, and then a commit is refused and stays pending" {
  top = Int.max_value()
  io.make_folders("db")
  io.save("db/journal", journal_of(["S {top - 2} {top} {top} - -"]))
  var index = Index.open("db")
  index.add(claim_of("a true moon"))
  index.add(claim_of("b true moon"))
  expect index.commit() fails Refusal.full
  index.retract("b")
  expect index.commit() == top - 1

  index.checkpoint()
  expect io.read_text("db/journal")
    == journal_of(["S {top - 1} 9223372036854775808 9223372036854775808 {top} -"])
  index = Index.open("db")
  index.retract("a")
  expect index.commit() == top
}

test "after every step, opening the folder gives the state that's in memory" (seed: u64) {
  var rng = random.new(seed), index = Index.open("db")
  for _ in 0..60 {
    step = draw_step(edit rng, live_segments(index))
    attempt(edit index, step)

    // Opening the folder itself would drop the index's open merges.
    copy_folder("db", "copy")
    reopened = Index.open("copy")
    expect reopened.catalog.layout == index.catalog.layout
    expect reopened.segments() == index.segments()
    everything = query.parse("NOT q")
    expect reopened.catalog.search(everything) == index.catalog.search(everything)
  }
}

test "a commit goes to the folder that was opened, and not to one that has taken its name" {
  var index = index_of("a")
  io.rename("db", "moved")
  _ = index_of("p q")
  index.add(claim_of("b true moon"))
  expect index.commit() == 2
  expect hits(Index.open("moved"), "moon") == "ab" and hits(Index.open("db"), "moon") == "pq"
}

test "whenever another folder takes its name, an index keeps to its own" (seed: u64) {
  workers.run_beside(() => {
    var rng = random.new(seed), index = index_of("a b c"), others = Map<Text, List<u8>>()
    moved_at = rng.below(40)
    for at in 0..60 {
      if at == moved_at {
        io.rename("db", "moved")
        _ = index_of("p q r s")
        others = files_in("db")
      }

      step = draw_step(edit rng, live_segments(index))
      attempt(edit index, step) catch MergeUnwritten(_) { expect at >= moved_at }
    }

    layout = copy index.catalog.layout
    index.close()
    expect files_in("db") == others
    expect Index.open("moved").catalog.layout == layout
  })
}
