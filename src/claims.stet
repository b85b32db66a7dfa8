// A claim, and the rules for each of its fields.

pub const max_text_bytes = 65_536
const max_name_bytes = 64
const name_bytes = ascii_set("abcdefghijklmnopqrstuvwxyz0123456789-")
const control_bytes = ascii_set_where(c => c < 0x20 or c == 0x7f)

// A claim's ID or a merge's name.
pub type Name = Text where is_name(it)

pub type ClaimText = Text where is_claim_text(it)

pub table Verdict | word: Str {
  is_true         | "true"
  is_false        | "false"
  mixed           | "mixed"
  unproven        | "unproven"
}

pub data Claim { id: Name, verdict: Verdict, text: ClaimText }

pub fn is_name(text: Str) -> Bool {
  1 <= text.size <= max_name_bytes and text.skip(0, name_bytes) == text.size
}

pub fn is_claim_text(text: Str) -> Bool {
  1 <= text.size <= max_text_bytes and text.find_in(control_bytes) is none
}

pub fn Verdict.parse(word: Str) -> Verdict? {
  for verdict in Verdict.all {
    if verdict.word == word { return verdict }
  }

  none
}

// Reads `ID VERDICT TEXT`.
pub fn Claim.parse(fields: Str) -> Claim? {
  (id, some(rest)) = fields.cut(' ') else return none
  (verdict, some(text)) = rest.cut(' ') else return none
  Claim { id: try Name.of(id), verdict: try Verdict.parse(verdict), text: try ClaimText.of(text) }
}

// Writes `ID VERDICT TEXT`.
pub fn Claim.fields(self) -> Text { "{@id} {@verdict.word} {@text}" }

test "a name has 1 to 64 lower-case letters, digits and hyphens" {
  expect is_name(each("a", "-", "c-19")) and is_name("x".repeat(64))
  expect not is_name(each("", "A", "a b", "a_b", "é")) and not is_name("x".repeat(65))
}

test "a text has 1 to 65,536 bytes, and no ASCII control" {
  expect is_claim_text(each(" ", "~", "\u{80}")) and is_claim_text("é".repeat(32_768))
  expect not is_claim_text(each("", "a\tb", "\u{1f}", "\u{7f}"))
  expect not is_claim_text("x".repeat(65_537))
}

test "a claim's fields read back as they were written" {
  fields = each("a true x", "b false  two  spaces ", "c mixed é", "d unproven ?")
  expect Claim.parse(fields)?.fields() == fields
  expect Claim.parse(each("a true", "a true ", "a True x", " true x", "a  true x")) is none
}
