// Splits a text into words (R11).

// Every byte of a code point above U+007F is at least 0x80, so words can be found byte by byte.
fn is_word_byte(byte: u8) -> Bool { byte is 'a'..='z' | 'A'..='Z' | '0'..='9' | 0x80..=0xff }

// Calls `visit` with each word, in order and with its ASCII letters in lower case.
pub fn each_word(text: Str, visit: fn(Str)) {
  lowered = text.lower_ascii()
  var start = 0
  for at, byte in lowered.bytes {
    if is_word_byte(byte) { continue }
    if start < at { visit(lowered[start..at]) }
    start = at + 1
  }

  if start < lowered.size { visit(lowered[start..]) }
}

pub fn split(text: Str) -> List<Text> {
  var words = List<Text>()
  each_word(text, word => words.push(word))
  words
}

expect split("COVID-19 is  5G!") == ["covid", "19", "is", "5g"]
expect split("don't_stop") == ["don", "t", "stop"]
expect split("ÉCOLE\u{a0}x—y z") == ["École\u{a0}x—y", "z"]
expect split(" ?! @[`\{/: ").is_empty()
