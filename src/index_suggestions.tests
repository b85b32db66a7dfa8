// Suggestions, through the library (R19).
import system { FakeDisk }
import ./index { Index, Merged }
import ./samples { claim_of }

with Fs, Disk, FileInfo, FileControl = FakeDisk.new()

fn Index.suggested(self, text: Str) -> Text {
  @suggest(text).map(each => "{each.word}:{each.count}").join(" ")
}

test "suggestions complete the last word, and count each committed claim once" {
  var index = Index.open("db")
  index.add(claim_of("a true Moon, moon, moons"))
  expect index.suggested("moo") == ""
  expect index.commit() == 1
  index.add(claim_of("b true Honeymoon moons"))
  expect index.suggested("moo") == "moon:1 moons:1"
  expect index.commit() == 2
  expect index.suggested(each("moo", "moon", "honey MÔ*")) == "moons:2 moon:1"
  expect index.suggested(each("", "*", "oon", "moonset")) == ""
}

test "a withdrawn claim's words aren't suggested or counted, though they're still stored" {
  var index = Index.open("db")
  for fields in ["a true moon mock", "b true moon mole", "c true moon moss"] {
    index.add(claim_of(fields))
  }

  expect index.commit() == 1
  _ = index.begin_merge("m", [1])
  index.retract("a")
  index.revise(claim_of("b false moss"))
  expect index.suggested("mo") == "moon:3 mock:1 mole:1 moss:1"
  expect index.commit() == 2
  expect index.suggested("mo") == "moss:2 moon:1"
  expect index.end_merge("m") == Merged { segment: 3, claims: 3, purged: 0 }
  expect index.suggested("mo") == "moss:2 moon:1"
  expect Index.open("db").suggested("mo") == "moss:2 moon:1"
}

test "a word that's eleventh in each segment can be first in the index" {
  var index = Index.open("db")
  for id in ["a", "b"] {
    index.add(claim_of("{id} true pz {List.filled_by(10, n => "p{id}{n}").join(" ")}"))
    _ = index.commit()
  }

  expect index.suggested("p") == "pz:2 pa0:1 pa1:1 pa2:1 pa3:1 pa4:1 pa5:1 pa6:1 pa7:1 pa8:1"
}
