import io
import system { FakeDisk }
import ./query
import ./samples { claim_of, journal_of }

with Fs, Disk, FileInfo, FileControl = FakeDisk.new()

fn Index.hits(self, text: Str) -> Text { @search(query.parse(text)).join("") }

test "only what's committed is seen, and it's there after reopening" {
  var index = Index.open("db")
  index.add(claim_of("a true moon"))
  expect index.hits("moon") == ""
  expect index.show("a") fails Refusal.unknown
  expect index.commit() == 1

  index.retract("a")
  expect index.hits("moon") == "a"
  index = Index.open("db")
  expect index.show("a") == claim_of("a true moon")
}

test "a commit with no surviving change writes nothing" {
  var index = Index.open("db")
  index.add(claim_of("a true moon"))
  if each(true, false) { index.retract("a") } else { index.rollback() }
  expect index.commit() is none
  expect io.list_names("db") == ["journal"] and io.read("db/journal").is_empty()
}

test "revising a pending addition queues it last" {
  var index = Index.open("db")
  expect index.revise(claim_of("a true moon")) fails Refusal.unknown
  index.add(claim_of("a true moon"))
  index.add(claim_of("b true moon"))
  index.revise(claim_of("a false moon"))
  expect index.commit() == 1
  expect index.hits("moon") == "ba" and index.hits("verdict:false") == "a"
}

test "a checkpoint leaves pending changes pending" {
  var index = Index.open("db")
  index.add(claim_of("a true moon"))
  index.checkpoint()
  expect Index.open("db").hits("moon") == ""
  expect index.commit() == 1
  expect Index.open("db").hits("moon") == "a"
}

test "the last numbers can be used, and then a commit is refused and stays pending" {
  top = Int.max_value()
  io.make_folders("db")
  io.save("db/journal", journal_of(["S {top - 2} {top} {top} - -"]))
  var index = Index.open("db")
  index.add(claim_of("a true moon"))
  index.add(claim_of("b true moon"))
  expect index.commit() fails Refusal.full
  index.retract("b")
  expect index.commit() == top - 1

  index.checkpoint()
  expect io.read_text("db/journal")
    == journal_of(["S {top - 1} 9223372036854775808 9223372036854775808 {top} -"])
  index = Index.open("db")
  index.retract("a")
  expect index.commit() == top
}
