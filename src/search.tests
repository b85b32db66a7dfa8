import ./query
import ./samples { segment_of }

// Returns the IDs that match, run together.
fn found(text: Str) -> Text {
  segment = segment_of(1, [
    "a true tax cuts raise state tax revenue",
    "b false The STATE cuts tax",
    "c false COVID-19 is 5G",
    "d mixed ?!",
  ])
  matching_rows(segment, query.parse(text)).map(row => segment.documents[row].content.id).join("")
}

test "words and phrases" {
  expect found("Tax") == "ab" and found("moon") == ""
  expect found(`"tax cuts"`) == "a" and found(`"cuts tax"`) == "b" and found(`"tax moon"`) == ""
  expect found("covid-19") == "c" and found(`"5g is"`) == "" and found(`"tax tax"`) == ""
}

test "AND, OR, NOT and verdicts" {
  expect found("state verdict:false") == "b"
  expect found("revenue OR 5g OR moon") == "ac"
  expect found("NOT tax") == "cd"
  expect found("NOT (verdict:false NOT tax) AND NOT verdict:true") == "bd"
  expect found("verdict:unproven") == ""
}

test "proximity" {
  expect found("cuts NEAR/1 state") == "ab" and found("cuts NEAR/0 state") == "b"
  expect found("state BEFORE/9 cuts") == "b" and found("tax NEAR/9 moon") == ""
  expect found("tax NEAR/2 tax") == "" and found("tax NEAR/3 tax") == "a"
  expect found(`"tax cuts" BEFORE/1 tax`) == "" and found(`"tax cuts" BEFORE/2 tax`) == "a"
  expect found(`"tax cuts" NEAR/9 cuts`) == ""
}

test "a prefix matches any one word that begins with it" {
  expect found("tax*") == "ab" and found("taxe*") == "" and found("ax*") == ""
  expect found("c*") == "abc" and found("NOT r*") == "bcd" and found("0* OR z*") == ""
  expect found(`"t* r*"`) == "a" and found(`"t* s*"`) == "b" and found(`"t* s* c* t*"`) == "b"
  expect found(`"t* s* c* t"`) == ""
}

test "one word can't stand on both sides of a proximity operator" {
  expect found("s* NEAR/9 state") == "" and found("s* NEAR/9 st*") == ""
  expect found("r* NEAR/1 r*") == "" and found("r* BEFORE/2 r*") == "a"
}
