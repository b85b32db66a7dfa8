// Splits a text into words (R11).

// Every byte of a code point above U+007F is at least 0x80, so words can be found byte by byte.
fn is_word_byte(byte: u8) -> Bool { byte is 'a'..='z' | 'A'..='Z' | '0'..='9' | 0x80..=0xff }

// R11: the words are the maximal runs of ASCII letters, ASCII digits and code points above U+007F.
pub spec fn runs_in(bytes: [u8]) -> [[u8]] {
  claim result.size <= bytes.size

  bytes.split_where(byte => is_separator(byte)).filter(run => run.size > 0)
}

spec fn is_separator(byte: u8) -> Bool { not (byte.is_letter() or byte.is_digit() or byte > 0x7f) }

pub spec fn words_in(text: Str) -> [[u8]] { runs_in(text.lower_ascii().bytes) }

// Yields a text's words in order, without changing their case.
pub type Runs { rest: Str }

pub fn Runs.new(text: Str) -> Runs {
  claim result.remaining() == runs_in(text.bytes)

  Runs { rest: text }
}

pub spec fn Runs.remaining(self) -> [[u8]] { runs_in(@rest.bytes) }

pub Runs is Iterator {
  fn next(edit self) -> Str? {
    claim if result is some(run) {
      (old self).remaining() == [run.bytes] + @remaining()
    } else {
      (old self).remaining().size == 0 and @remaining().size == 0
    }

    proof skip_gap(@rest.bytes, @rest.bytes.find_where(is_word_byte) else @rest.size)
    start = @rest.bytes.find_where(is_word_byte) else return none
    from_run = @rest[start..]
    end = from_run.bytes.find_where(byte => not is_word_byte(byte)) else from_run.size
    @rest = from_run[end..]
    from_run[..end]
  }
}

proof fn skip_gap(bytes: [u8], size: Int) {
  require 0 <= size <= bytes.size, every at in 0..size { is_separator(bytes[at]) }
  claim runs_in(bytes) == runs_in(bytes[size..])

  if size > 0 { skip_gap(bytes[1..], size - 1) }
}

// Returns the words, with their ASCII letters in lower case.
pub fn split(text: Str) -> List<Text> {
  claim result.map(word => word.bytes) == words_in(text)

  lowered = text.lower_ascii()
  var words = List<Text>()
  for word in Runs(lowered) { words.push(word) }
  words
}

expect split("COVID-19 is  5G!") == ["covid", "19", "is", "5g"]
expect split("don't_stop") == ["don", "t", "stop"]
expect split("ÉCOLE\u{a0}x—y z") == ["École\u{a0}x—y", "z"]
expect split(" ?! @[`\{/: ").is_empty()
