// A slow model of the driver that scans a list of claims (P5). It's written from the spec, and
// calls none of the program's code. A letter stands for a word, so a phrase is a string of them, in
// which a capital is that word as a prefix.
import crc

pub type Test =
  | phrase(Text)
  | near(Text, gap: Int, Text)
  | before(Text, gap: Int, Text)
  | verdict(Text)
  | negation(Test)
  | both(Test, Test)
  | either(Test, Test)

pub data Entry { id: Text, verdict: Text, letters: Text }

pub type Step =
  | add(Entry)
  | retract(id: Text)
  | revise(Entry)
  | commit
  | rollback
  | search(Test)
  | suggest(letters: Text)
  | show(id: Text)
  | segments
  | begin_merge(name: Text, List<Int>)
  | end_merge(name: Text)
  | drop_merge(name: Text)
  | checkpoint

// A word as R11 reads it, as a claim has it, and as a query has it.
table spellings(letter: u8) -> (Str, Str, Str) {
  'x' or 'X' => ("ma", "MÀ", "mA\u{301}")
  'y' or 'Y' => ("masse", "Ma\u{ad}ße", "MASSE")
  'z' or 'Z' => ("❤", "❤\u{fe0f}", "❤\u{200d}")
  'a'        => ("m", "M", "ḿ")
  'b'        => ("m2", "M2", "m2")
  'c'        => ("m10", "m10", "M10")
  'd'        => ("mas", "más", "MAS")
  'e'        => ("mass", "Maß", "mass")
  'f'        => ("masses", "Masses", "maßes")
  'g'        => ("me", "mé", "ME")
  'h'        => ("mz", "MŽ", "mz")
  'i'        => ("mø", "MØ", "mø")
  'j'        => ("mσ", "MΣ", "mς")
  'k'        => ("ama", "AMA", "ama")
  else       => ("q", "Q", "q")
}

fn spell(phrase: Str) -> Text {
  phrase.bytes
    .map(letter => "{spellings(letter).2}{if letter is 'A'..='Z' { "*" } else { ", " }}")
    .join("")
}

pub fn Entry.fields(self) -> Text {
  "{@id} {@verdict} (“{@letters.bytes.map(letter => spellings(letter).1).join("*—")}”)"
}

fn Test.spelling(self) -> Text {
  match self {
    :phrase(letters) => "\"{spell(letters)}\""
    :near(left, gap, right) => "\"{spell(left)}\" NEAR/{gap} \"{spell(right)}\""
    :before(left, gap, right) => "\"{spell(left)}\" BEFORE/{gap} \"{spell(right)}\""
    :verdict(verdict) => "verdict:{verdict}"
    :negation(inner) => "NOT {inner.spelling()}"
    :both(left, right) => "({left.spelling()} {right.spelling()})"
    :either(left, right) => "({left.spelling()} OR {right.spelling()})"
  }
}

fn spaced(numbers: [Int]) -> Text { numbers.map(number => " {number}").join("") }

pub fn Step.line(self) -> Text {
  match self {
    :add(entry) => "add {entry.fields()}"
    :retract(id) => "retract {id}"
    :revise(entry) => "revise {entry.fields()}"
    :commit => "commit"
    :rollback => "rollback"
    :search(test) => "search {test.spelling()}"
    :suggest(letters) => "suggest ({spell(letters)}"
    :show(id) => "show {id}"
    :segments => "segments"
    :begin_merge(name, listed) => "merge begin {name}{spaced(listed)}"
    :end_merge(name) => "merge end {name}"
    :drop_merge(name) => "merge drop {name}"
    :checkpoint => "checkpoint"
  }
}

fn occurs_at(letters: Str, phrase: Str, start: Int) -> Bool {
  for offset, wanted in phrase.bytes {
    letter = letters.get(start + offset) else return false
    is_prefix = wanted is 'A'..='Z' and spellings(letter).0.starts_with(spellings(wanted).0)
    if letter != wanted and not is_prefix { return false }
  }

  true
}

fn is_before(letters: Str, left: Str, gap: Int, right: Str) -> Bool {
  for start in 0..letters.size {
    for other in 0..letters.size {
      end = start + left.size - 1
      are_there = occurs_at(letters, left, start) and occurs_at(letters, right, other)
      if are_there and 0 <= other - end - 1 <= gap { return true }
    }
  }

  false
}

fn Test.holds(self, entry: Entry) -> Bool {
  match self {
    :phrase(letters) => any start in 0..entry.letters.size {
      occurs_at(entry.letters, letters, start)
    }
    :near(left, gap, right) =>
      is_before(entry.letters, left, gap, right) or is_before(entry.letters, right, gap, left)
    :before(left, gap, right) => is_before(entry.letters, left, gap, right)
    :verdict(verdict) => entry.verdict == verdict
    :negation(inner) => not inner.holds(entry)
    :both(left, right) => left.holds(entry) and right.holds(entry)
    :either(left, right) => left.holds(entry) or right.holds(entry)
  }
}

data Stored { entry: Entry, segment: Int, is_dead: Bool = false, purged_by: Text? = none }

pub type Model {
  stored: List<Stored> = [],  // oldest first
  commits: Int = 0,
  last_segment: Int = 0,
  added: List<Entry> = [],
  retracted: List<Text> = [],
  merges: Map<Text, List<Int>> = Map(),
}

pub fn Model.new() -> Model { Model {} }

// Drops what doesn't outlast a run of the driver.
pub fn Model.reopen(edit self) {
  (@added, @retracted, @merges) = ([], [], Map())
  for edit each in @stored { each.purged_by = none }
}

pub fn Model.live_segments(self) -> List<Int> {
  Set.of(@stored.map(each => each.segment)).keys().sorted()
}

pub fn Model.next_segment(self) -> Int { @last_segment + 1 }

fn Model.visible(self) -> List<Entry> {
  @stored.filter(each => not each.is_dead).map(each => each.entry)
}

fn Model.visible_in(self, segment: Int) -> Int {
  @stored.count(each => each.segment == segment and not each.is_dead)
}

fn Model.is_present(self, id: Str) -> Bool {
  @added.any(entry => entry.id == id)
    or (@visible().any(entry => entry.id == id) and not @retracted.has(id))
}

pub fn Model.reply(edit self, step: Step) -> Text {
  match step {
    :add(entry) => @add(entry)
    :retract(id) => @retract(id)
    :revise(entry) => if @retract(entry.id) == "pending" { @add(entry) } else { "error unknown" }
    :commit => @commit()
    :rollback => {
      (@added, @retracted) = ([], [])
      "rolled back"
    }
    :search(test) => {
      hits = @visible().filter(entry => test.holds(entry))
      "hits {hits.size}" + hits.map(entry => " {entry.id}").join("")
    }
    :suggest(letters) => @suggest(letters)
    :show(id) => {
      visible = @visible()
      if visible.first_where(entry => entry.id == id) is some(entry) {
        "claim {entry.fields()}"
      } else {
        "error unknown"
      }
    }
    :segments => "segments"
      + @live_segments()
        .map(
          number => " {number}:{@visible_in(number)}/{@stored.count(each => each.segment == number)}"
        )
        .join("")
    :begin_merge(name, listed) => @begin_merge(name, listed)
    :end_merge(name) => @end_merge(name)
    :drop_merge(name) => {
      if @merges.swap_remove(name) is none { return "error unknown" }
      for edit each in @stored {
        if each.purged_by == name { each.purged_by = none }
      }

      "dropped {name}"
    }
    :checkpoint => "checkpointed"
  }
}

fn Model.suggest(self, typed: Str) -> Text {
  prefix = spellings(typed.bytes.last() else return "suggestions 0").0
  visible = @visible()
  var candidates = List<(Int, Text)>()
  for letter in "abcdefghijkqxyz".bytes {
    word = spellings(letter).0
    count = visible.count(entry => entry.letters.bytes.has(letter))
    if count > 0 and word.starts_with(prefix) { candidates.push((-count, word)) }
  }

  candidates.sort()
  listed = candidates.first_items(10)
  "suggestions {listed.size}" + listed.map(each => " {each.1}:{-each.0}").join("")
}

fn Model.add(edit self, entry: Entry) -> Text {
  if @is_present(entry.id) { return "error exists" }
  @added.push(entry)
  "pending"
}

fn Model.retract(edit self, id: Str) -> Text {
  if not @is_present(id) { return "error unknown" }
  if @added.find_where(entry => entry.id == id) is some(at) {
    @added.remove(at)
  } else {
    @retracted.push(id)
  }

  "pending"
}

fn Model.commit(edit self) -> Text {
  if @added.is_empty() and @retracted.is_empty() { return "nothing" }
  for edit each in @stored {
    if @retracted.has(each.entry.id) { each.is_dead = true }
  }

  if not @added.is_empty() { @last_segment += 1 }
  for entry in @added { @stored.push(Stored { entry, segment: @last_segment }) }
  (@added, @retracted) = ([], [])
  @commits += 1
  "committed {@commits}"
}

fn Model.begin_merge(edit self, name: Str, listed: [Int]) -> Text {
  free = @live_segments().filter(number => not @merges.any((_, inputs) => inputs.has(number)))
  if @merges.has(name) { return "error exists" }
  if Set.of(listed).size < listed.size { return "error syntax" }
  if listed.any(number => not @live_segments().has(number)) { return "error unknown" }
  if listed.any(number => not free.has(number)) { return "error busy" }
  if listed.is_empty() and free.size < 2 { return "error few" }

  smallest = free.sorted_by(number => @visible_in(number))  // The sort is stable.
  inputs = (if listed.is_empty() { smallest[..2] } else { listed }).sorted()
  for edit each in @stored {
    if each.is_dead and inputs.has(each.segment) { each.purged_by = name }
  }

  @merges[name] = inputs
  "merging {name}{spaced(inputs)}"
}

fn Model.end_merge(edit self, name: Str) -> Text {
  inputs = @merges.swap_remove(name) else return "error unknown"
  purged = @stored.count(each => each.purged_by == name)
  @stored.retain(each => each.purged_by != name)
  kept = @stored.count(each => inputs.has(each.segment))
  if kept == 0 { return "merged - claims 0 purged {purged}" }

  @last_segment += 1
  for edit each in @stored {
    if inputs.has(each.segment) { each.segment = @last_segment }
  }

  "merged {@last_segment} claims {kept} purged {purged}"
}

// Rewrites a segment's file in format 1, from its `D` lines.
pub fn in_format_1(file: Str) -> Text {
  var body: Text = "segment 1\n", lists = Map<Text, Text>()
  for line in file.lines() {
    ["D", document, _, _, text] = line.split_n(' ', 5) else continue
    body.add("{line}\n")
    blanked = Text.from_chars(text.lower_ascii().char_list().map(char => {
      if char is 'a'..='z' | '0'..='9' or char > '\u{7f}' { char } else { ' ' }
    }))

    var seen = Set<Text>()
    for position, word in blanked.words().list() {
      lists.get_or_insert(word, "")
        .add(if seen.has(word) { ",{position}" } else { " {document}:{position}" })
      seen.add(word)
    }
  }

  for word in lists.keys().sorted() { body.add("T {word}{lists[word]}\n") }
  "{body}E {crc.crc32(0, body).hex(8)}\n"
}
