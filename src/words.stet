// Splits a text into words (R11).
import unicode
import unicode/forms

// Format 2's files have to match these tables exactly, so other tables would have sound segments
// refused as damaged. This stops the build if the toolchain's change. They'd need a new format.
type TablesVersion = Text where it == "17.0.0"
pub const tables_version: TablesVersion = unicode.version

// `current` is R11. `legacy` is the rule that it replaced, and only segment/formats.stet asks
// for it, to check a file in format 1.
pub type Rule = current | legacy

// What a character is to R11's step 4.
type Role = in_run | alone | separator

// The words of a text, as the spec has them.
pub spec fn words_in(text: Str) -> [[u8]] { words_by(text, :current) }

pub spec fn words_by(text: Str, rule: Rule) -> [[u8]] {
  opaque
  runs_in(folded_form(text, rule), rule)
}

pub spec fn folded_form(text: Str, rule: Rule) -> [u8] {
  opaque
  if rule is :legacy { return text.lower_ascii().bytes }
  decomposed = forms.normalize_spec(:nfd, utf8_chars(text))
  unicode.fold_full_spec(decomposed.filter(code => is_kept(code)))
}

spec fn is_kept(code: Int) -> Bool {
  not (0x300 <= code <= 0x36f or 0xfe00 <= code <= 0xfe0f)
    and char_of(code) is some(char)
    and unicode.category(char).label != "Cf"
}

pub spec fn runs_in(bytes: [u8], rule: Rule) -> [[u8]] {
  opaque

  decreases bytes.size
  claim result.size <= bytes.size

  char = char_at(bytes, 0) else return []
  width = utf8_width(bytes[0])
  size = run_end(bytes, 0, rule)
  if size > 0 { return [bytes[..size]] + runs_in(bytes[size..], rule) }
  if is_symbol(char, rule) { return [bytes[..width]] + runs_in(bytes[width..], rule) }
  runs_in(bytes[width..], rule)
}

spec fn run_end(bytes: [u8], at: Int, rule: Rule) -> Int {
  require 0 <= at <= bytes.size
  decreases bytes.size - at
  claim at <= result <= bytes.size

  char = char_at(bytes, at) else return at
  if joins_run(char, rule) { run_end(bytes, at + utf8_width(bytes[at]), rule) } else { at }
}

spec fn char_at(bytes: [u8], at: Int) -> Char? {
  if 0 <= at < bytes.size and utf8_whole(bytes, at) { char_of(utf8_point(bytes, at)) } else { none }
}

spec fn char_of(code: Int) -> Char? {
  if 0 <= code <= 0x10ffff { Char.of(u32(code)) } else { none }
}

spec fn joins_run(char: Char, rule: Rule) -> Bool {
  match rule {
    :current => unicode.category(char).label[0] is 'L' | 'M' | 'N'
    :legacy => char.lower_ascii() is 'a'..='z' or char.is_digit() or Int(char) > 0x7f
  }
}

spec fn is_symbol(char: Char, rule: Rule) -> Bool {
  rule is :current and unicode.category(char).label == "So"
}

// R11's steps 1 to 3.
pub fn fold(text: Str, rule: Rule = :current) -> Text {
  claim result.bytes == folded_form(text, rule)

  proof ascii_is_only_lowered(text)
  if rule is :legacy or text.is_ascii() { return text.lower_ascii() }

  proof forms.form_matches_spec(:nfd, text)
  chars = unicode.nfd(text).char_list()
  proof dropping_by_code(chars)
  unicode.fold_full(Text.from_chars(chars.filter(char => not is_dropped(char))))
}

fn is_dropped(char: Char) -> Bool {
  claim result == not is_kept(Int(char))

  char is '\u{300}'..='\u{36f}' | '\u{fe00}'..='\u{fe0f}' or unicode.category(char) is :format
}

fn role(char: Char, rule: Rule) -> Role {
  claim (result is :in_run) == joins_run(char, rule)
  claim (result is :alone) == is_symbol(char, rule)

  if char is 'a'..='z' | 'A'..='Z' | '0'..='9' { return :in_run }
  if char <= '\u{7f}' { return :separator }
  if rule is :legacy { return :in_run }

  match unicode.category(char) {
    :uppercase_letter | :lowercase_letter | :titlecase_letter | :modifier_letter | :other_letter =>
      :in_run
    :nonspacing_mark | :spacing_mark | :enclosing_mark => :in_run
    :decimal_number | :letter_number | :other_number => :in_run
    :other_symbol => :alone
    else => :separator
  }
}

// Yields the words of a text that has been folded, in order. `rest` is what follows the last one.
pub type Runs { pub readonly rest: Str, rule: Rule }

pub fn Runs.new(folded: Str, rule: Rule = :current) -> Runs {
  claim result.remaining() == runs_in(folded.bytes, rule)

  Runs { rest: folded, rule }
}

pub spec fn Runs.remaining(self) -> [[u8]] { runs_in(@rest.bytes, @rule) }

pub Runs is Iterator {
  fn next(edit self) -> Str? {
    claim if result is some(run) {
      (old self).remaining() == [run.bytes] + @remaining()
    } else {
      (old self).remaining().size == 0 and @remaining().size == 0
    }

    while decode(@rest, 0) is some((char, width)) {
      invariant @rule == old @rule and @remaining() == (old self).remaining()

      size = match role(char, @rule) {
        :in_run => run_size(@rest, @rule)
        :alone => width
        :separator => {
          @rest = @rest[width..]
          continue
        }
      }

      word = @rest[..size]
      @rest = @rest[size..]
      return word
    }

    none
  }
}

// Returns how many bytes the run at the start takes.
fn run_size(bytes: [u8], rule: Rule) -> Size {
  claim result == run_end(bytes, 0, rule)

  var size = 0
  while decode(bytes, size) is some((char, width)) and role(char, rule) is :in_run {
    invariant 0 <= size <= bytes.size and run_end(bytes, size, rule) == run_end(bytes, 0, rule)

    size += width
  }

  size
}

// std's own claims don't say which character it is, so this does.
fn decode(bytes: [u8], at: Int) -> (Char, Size)? {
  claim char_at(bytes, at) == if result is some((char, _)) { some(char) } else { none }
  claim if result is some((_, width)) { width == utf8_width(bytes[at]) }

  bytes.decode_char(at)
}

pub fn split(text: Str) -> List<Text> {
  claim result.map(word => word.bytes) == words_in(text)

  folded = fold(text)
  var words = List<Text>()
  for word in Runs(folded) { words.push(word) }
  words
}

// Plain ASCII needs none of the tables.
proof fn ascii_is_only_lowered(text: Str) {
  claim if text.is_ascii() { folded_form(text, :current) == text.lower_ascii().bytes }

  if not text.is_ascii() { return }
  forms.form_matches_spec(:nfd, text)
  ascii_folds_by_byte(text.bytes)
  prove every code in 0..128 { is_kept(code) }
  prove utf8_chars(text).filter(code => is_kept(code)) == utf8_chars(text)
}

proof fn ascii_folds_by_byte(bytes: [u8]) {
  require every byte in bytes { byte < 128 }
  claim utf8_chars(bytes) == bytes.map(byte => Int(byte))
  claim unicode.fold_full_spec(utf8_chars(bytes)) == bytes.map(byte => byte.lower_ascii())

  if bytes.size > 0 { ascii_folds_by_byte(bytes[1..]) }
}

proof fn dropping_by_code(chars: [Char]) {
  claim chars.filter(char => not is_dropped(char)).map(char => Int(u32(char)))
    == chars.map(char => Int(u32(char))).filter(code => is_kept(code))

  if chars.size > 0 { dropping_by_code(chars[..chars.size - 1]) }
}
