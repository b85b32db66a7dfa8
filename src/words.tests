import crc

fn legacy_words(text: Str) -> List<Text> {
  folded = fold(text, :legacy)
  var found = List<Text>()
  for word in Runs(folded, :legacy) { found.push(word) }
  found
}

test "ASCII is read alike by both rules" {
  (text, expected) = each<(Str, List<Text>)>(
    ("COVID-19 is  5G!", ["covid", "19", "is", "5g"]),
    ("don't_stop", ["don", "t", "stop"]),
    (" ?! @[`\{/: ", []),
  )
  expect split(text) == expected and legacy_words(text) == expected
}

expect legacy_words("ÉCOLE\u{a0}x—y z") == ["École\u{a0}x—y", "z"]
expect split("ÉCOLE\u{a0}x—y z") == ["ecole", "x", "y", "z"]

test "what's dropped doesn't separate, and its neighbors aren't dropped" {
  dropped = each("\u{300}", "\u{36f}", "\u{fe00}", "\u{fe0f}", "\u{ad}", "\u{feff}", "\u{e0067}")
  expect split("a{dropped}b") == ["ab"] and split(dropped).is_empty()
  expect split("a\u{2ff}b\u{371}c\u{fe10}d\u{e0100}") == ["a", "b\u{371}c", "d\u{e0100}"]
}

test "the steps are taken in order" {
  // If U+0345 were folded before it was dropped, it would become an iota.
  expect split(each("ᾳ", "ᾼ", "α\u{345}")) == ["α"]

  // Marks are put in order before anything between them is dropped.
  expect split("a\u{5b1}\u{5b0}") == ["a\u{5b0}\u{5b1}"]
  expect split("a\u{5b1}\u{34f}\u{5b0}") == ["a\u{5b1}\u{5b0}"]
}

test "decomposition is only canonical, and isn't undone" {
  expect split("한 Ａ ½ Ⅷ") == ["\u{1112}\u{1161}\u{11ab}", "ａ", "½", "ⅷ"]
}

test "a symbol of category So is a word by itself, and any other symbol separates" {
  expect split("a💉💉b©Ⓐ") == ["a", "💉", "💉", "b", "©", "ⓐ"]
  expect split("❤\u{20e3}a") == ["❤", "\u{20e3}a"]
  expect split("a€b≠c´d\u{e000}e\u{10ffff}f") == ["a", "b", "c", "d", "e", "f"]
}

test "texts that are canonically equivalent have the same words" (text: Text) {
  expect split(unicode.nfc(text)) == split(text) and split(unicode.nfd(text)) == split(text)
}

// If this fails, format 2's files may no longer open. Don't just record the new checksum.
test "every character is read as it was when format 2 began" {
  set_time_limit(120s)
  expect tables_version == "17.0.0"
  expect split("\u{16ea0}\u{1faea}") == ["\u{16ebb}", "\u{1faea}"]  // These are new in 17.0.

  // The marks show where the character is put among others.
  var checksum: u32 = 0
  for code in 0..=0x10ffff {
    char = Char.of(u32(code)) else continue
    checksum = crc.crc32(checksum, split("\u{5b9}{char}\u{5b0}").join(" "))
  }

  expect checksum.hex(8) == "b479b2d6"
}
