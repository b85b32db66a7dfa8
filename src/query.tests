fn whole(texts: [Str]) -> Phrase { texts.map(text => Term { word: text }) }

fn word(text: Str) -> Query { :phrase(whole([text])) }

fn nested(levels: Size) -> Text { "{"(".repeat(levels)}a{")".repeat(levels)}" }

test "NOT binds tighter than AND, and AND tighter than OR" {
  expect parse(each("a OR NOT b c", "a OR NOT b AND c", " a OR((NOT b)c) "))
    == :any_of([word("a"), :all_of([:negation(word("b")), word("c")])])
}

test "a run or a quotation is a phrase, split into words" {
  expect parse(each("covid-19", `"COVID 19"`, `"(covid) 19"`, "covid\t19"))
    == :phrase(whole(["covid", "19"]))
  expect parse(`a"b"c`) == :all_of([word("a"), word("b"), word("c")])
}

test "operators are only known by their exact spelling, outside quotes" {
  expect parse(each("and", `"AND"`, "AND,")) == word("and")
  expect parse("near/1") == :phrase(whole(["near", "1"]))
  expect parse("Verdict:true") == :phrase(whole(["verdict", "true"]))
  expect parse("verdict:true") == :verdict(:is_true)
}

test "proximity joins two phrases, and binds tighter than NOT" {
  expect parse(`"a b" BEFORE/0 c`)
    == :near(whole(["a", "b"]), Proximity { max_gap: 0, is_ordered: true }, whole(["c"]))
  expect parse("NOT a NEAR/1000 b")
    == :negation(:near(whole(["a"]), Proximity { max_gap: 1000, is_ordered: false }, whole(["b"])))
}

test "a “ with a ” after it ends a run, and opens a phrase up to the first ”" {
  expect parse(each("“a b”", "“a “b”", `“a" b”`, "“(a) b””", `"a “b" ”`)) == parse(`"a b"`)
  expect parse("a“b”c”") == parse("a b c")
  expect parse("NOT“a”OR“b”NEAR/1“c”") == parse("NOT a OR b NEAR/1 c")
  expect parse(`“a "b” c"`) fails BadQuery {}
  expect parse(each("“”", "a “ - ”")) fails BadQuery {}
}

test "any other curly quote is punctuation" {
  expect parse(each("a“b", "a”b", "”a“b", "a-b“")) == parse(`"a b"`)
  expect parse(each("“a b", "a b”", "”a b“", "“a” “b", "‘a b’")) == parse("a b")
  expect parse("a OR“ b") == parse("a or b")
}

test "a run without words is skipped, and what's left has to fit the grammar" {
  expect parse(each("a -", "— a *", "(… a \u{ad})", "NOT - NOT a")) == word("a")
  expect parse("a - NEAR/1 - b") == parse("a NEAR/1 b")
  expect parse(each("-", "a (-)", "a OR -", "NOT -", "a NEAR/1 -")) fails BadQuery {}
}

test "operators and verdict tests aren't folded, and only U+0020 ends them" {
  expect parse("a O\u{ad}R b") == parse("a or b")
  expect parse("a\u{a0}OR\u{a0}b") == parse("a-or-b")
  expect parse("vérdict:true") == parse("verdict-true")
  expect parse(each("verdict:true\u{200b}", "verdict:true”", "a NEAR/1\u{ad} b")) fails BadQuery {}
}

test "a * directly after a folded word makes it a prefix" {
  prefix = Term { word: "e", is_prefix: true }
  expect parse(each("e*", "É*", "e\u{301}*", "e\u{200b}*", "*e**", `"e*"`, "“e*”", "(e*)"))
    == :phrase([prefix])
  expect parse(each("e*x", `"e* x"`)) == :phrase([prefix, Term { word: "x" }])
  expect parse("❤\u{fe0f}*") == :phrase([Term { word: "❤", is_prefix: true }])
  expect parse("OR*") == :phrase([Term { word: "or", is_prefix: true }])
}

test "any other * only separates" {
  expect parse(each("*e", "e.*", "e *", `"e *"`, `"e"*`, "“e”*", "e\u{ff0a}")) == word("e")
  expect parse(each("*", `"*"`, "verdict:true*", "a NEAR/1* b")) fails BadQuery {}
}

test "a bad token is an error" {
  expect parse(each(`""`, `a "b`, `a "-"`, "verdict:", "verdict:TRUE")) fails BadQuery {}
  expect parse(
    "a {each("NEAR", "BEFORE")}/{each("", "01", "1001", "-1", "1x")} b"
  ) fails BadQuery {}
}

test "the whole query has to fit the grammar" {
  expect parse(
    each(" ", "()", "(a", "a)", "a AND", "AND a", "a OR", "a AND OR b", "a AND AND b", "NOT")
  ) fails BadQuery {}
  expect parse(
    each(
      "a NEAR/1 b NEAR/1 c",
      "(a) NEAR/1 b",
      "a NEAR/1 (b)",
      "a NEAR/1 NOT b",
      "a NEAR/1",
      "verdict:true NEAR/1 a",
    )
  ) fails BadQuery {}
}

test "parentheses nest to 100, and NOT chains have no limit" {
  expect parse(nested(100)) == word("a")
  expect parse(nested(each(101, 30_000))) fails BadQuery {}
  expect parse("NOT ".repeat(16_000) + "a") == word("a")
  expect parse("NOT ".repeat(16_001) + "a") == :negation(word("a"))
}
