test "TEXT is the whole rest of the line" {
  expect parse("add a true  x y ") == :add(Claim { id: "a", verdict: :is_true, text: " x y " })
  expect parse("revise a mixed  ") == :revise(Claim { id: "a", verdict: :mixed, text: " " })
}

test "an unknown operation" {
  expect parse(
    each("fly", " ", " commit", "Commit", "commit\r", "\u{feff}commit")
  ) fails BadLine.operation
}

test "a missing field is reported before a malformed one" {
  expect parse(
    each("add", "add ", "add  ", "add A", "add A ", "add A maybe", "revise A maybe ")
  ) fails BadLine.missing
  expect parse(each("retract", "show ", "search", "search ")) fails BadLine.missing
}

test "a malformed, empty or extra field" {
  expect parse(
    each("add A true x", "add a maybe x", "add a true x\r", "add  true x", "add a  x")
  ) fails BadLine.syntax
  expect parse(
    each("commit ", "segments 1", "show a b", "show a ", "retract  a", "retract  ")
  ) fails BadLine.syntax
}

test "invalid UTF-8 is reported before all but an overlong line" {
  invalid: [u8; 1] = [0xff]
  expect parse(concat([each("fly ", "add ", "search "), invalid])) fails BadLine.syntax
  expect parse(concat(["x".repeat(69_999), invalid])) fails BadLine.syntax
  expect parse(concat(["x".repeat(70_000), invalid])) fails BadLine.long
}

test "TEXT and QUERY may have 65,536 bytes, and more is reported before a malformed field" {
  longest = "x".repeat(65_536)
  expect parse("{each("add a true", "search")} {longest}") succeeds
  expect parse("{each("add A maybe", "search")} {longest}(") fails BadLine.long
}

expect parse("search  ") fails BadLine.query

test "the TEXT of `words` is checked as in `add`" {
  expect parse("words  x y ") == :words(" x y ")
  expect parse(each("words", "words ")) fails BadLine.missing
  expect parse("words a{each("\t", "\r", "\u{7f}")}") fails BadLine.syntax
  expect parse("words {"é".repeat(32_768)}") succeeds
  expect parse("words {"\u{ad}".repeat(32_768)}\t") fails BadLine.long
}

test "the TEXT of `suggest` is checked as in `words`" {
  expect parse("suggest  x y ") == :suggest(" x y ")
  expect parse(each("suggest", "suggest ")) fails BadLine.missing
  expect parse("suggest a{each("\t", "\r", "\u{7f}")} b") fails BadLine.syntax
  expect parse("suggest {"é".repeat(32_768)}") succeeds
  expect parse("suggest {"\u{ad}".repeat(32_768)}\t") fails BadLine.long
}

test "merge operations" {
  expect parse("merge begin m") == :begin_merge("m", [])
  expect parse("merge begin 1 3 2 3") == :begin_merge("1", [3, 2, 3])
  expect parse("merge end m") == :end_merge("m") and parse("merge drop m") == :drop_merge("m")
  expect parse(each("merge", "merge ", "merge  end m", "merge stop m")) fails BadLine.operation
  expect parse(
    each("merge begin", "merge begin ", "merge end", "merge drop ")
  ) fails BadLine.missing
  expect parse(
    "merge begin {each("M", " 1", "m ", "m 0", "m 01", "m -1", "m 1  2")}"
  ) fails BadLine.syntax
  expect parse("merge end m 1") fails BadLine.syntax
}

test "segment numbers that are too large stay apart, and stay the same" {
  huge = "9".repeat(30)
  expect parse("merge begin m {huge} {huge}0 {huge}") == :begin_merge("m", [-1, -2, -1])
}
