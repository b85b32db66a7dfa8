// An immutable group of claims with the positions of their words, and its file format.
import bitset { BitSet }
import crc
import ./claims { Claim, Verdict }
import ./decimals
import ./positions { Position }
import ./words { Rule }

// The formats differ only in the rule that their `T` lines follow.
table header(rule: Rule) -> Str {
  :legacy  => "segment 1"
  :current => "segment 2"
}

pub data Document { number: Int, content: Claim }

pub spec fn Document.has_word_at(self, word: Str, position: Int, rule: Rule) -> Bool {
  words.words_in(@content.text, rule).get(position) == some(word.bytes)
}

pub spec fn Document.has_word(self, word: Str) -> Bool {
  any position: Int { @has_word_at(word, position, :current) }
}

pub spec fn Document.has_prefix_at(self, prefix: Str, position: Int) -> Bool {
  any word: Text {
    word.starts_with(prefix) and @has_word_at(word, position, :current)
  }
}

// Every occurrence of one word or prefix, by row and then by position. A row is an index into a
// segment's documents, and is repeated for each of its positions.
pub type Postings {
  pub readonly rows: List<Size> = [],
  pub readonly positions: List<Position> = [],
}
  claim @rows.size == @positions.size
  claim every i in 0..@rows.size {
    every j in 0..i { is_earlier(@rows[j], @positions[j], @rows[i], @positions[i]) }
  }

spec fn is_earlier(row: Int, position: Int, other_row: Int, other_position: Int) -> Bool {
  row < other_row or (row == other_row and position < other_position)
}

pub spec fn Postings.has(self, row: Int, position: Int) -> Bool {
  any at in 0..@rows.size {
    @rows[at] == row and @positions.get(at) is some(p) and p == position
  }
}

spec fn Postings.ends_before(self, row: Int, position: Int) -> Bool {
  every at in 0..@rows.size { is_earlier(@rows[at], @positions[at], row, position) }
}

fn Postings.push(edit self, row: Size, position: Position) {
  proved require @ends_before(row, position)
  claim every r: Int {
    every p: Int {
      @has(r, p) == ((old self).has(r, p) or (r == row and p == position))
    }
  }

  @rows.push(row)
  @positions.push(position)
}

pub type Segment {
  pub readonly documents: List<Document>,
  pub readonly postings: Map<Text, Postings>,
  vocabulary: List<Text>,                // the postings' words, in byte order
  pub readonly word_counts: List<Size>,  // by row
  rows_by_verdict: [BitSet; 4],
}
  claim every i in 0..@documents.size {
    every j in 0..i { @documents[j].number < @documents[i].number }
  }
  // The postings have every word of every document, and nothing else. They follow R11, whichever
  // format the segment was read from.
  claim indexes(@postings, @documents, :current, @documents.size, 0)
  claim @vocabulary == @postings.keys().sorted()
  claim counts_words(@word_counts, @documents, :current)
  claim indexes_verdicts(@rows_by_verdict, @documents)

pub spec fn is_posted(postings: Map<Text, Postings>, word: Str, row: Int, position: Int) -> Bool {
  postings.get(word) is some(entry) and entry.has(row, position)
}

// Says whether the postings are those of the words that come before this row and position.
spec fn indexes(
  postings: Map<Text, Postings>,
  documents: [Document],
  rule: Rule,
  end_row: Int,
  end_position: Int,
) -> Bool {
  every word: Text {
    every row: Int {
      every position: Int {
        is_posted(postings, word, row, position)
          == (is_earlier(row, position, end_row, end_position)
            and 0 <= row < documents.size
            and documents[row].has_word_at(word, position, rule))
      }
    }
  }
}

spec fn counts_words(counts: [Size], documents: [Document], rule: Rule) -> Bool {
  counts.size == documents.size and every row, document in documents {
    counts[row] == words.words_in(document.content.text, rule).size
  }
}

spec fn indexes_verdicts(rows_by_verdict: [BitSet; 4], documents: [Document]) -> Bool {
  every verdict: Verdict {
    every row: Int {
      rows_by_verdict[Int(verdict)].has(row)
        == (0 <= row < documents.size and documents[row].content.verdict == verdict)
    }
  }
}

// Indexes documents, which have to be in ascending order of number.
pub fn Segment.new(take documents: List<Document>) -> Segment {
  require is_ascending(documents)
  claim identical(result.documents, old documents)

  var rows_by_verdict = [BitSet(), BitSet(), BitSet(), BitSet()]
  for row, document in documents { rows_by_verdict[Int(document.content.verdict)].add(row) }

  (postings, word_counts) = index_words(documents, :current)
  vocabulary = postings.keys().sorted()
  Segment { documents, postings, vocabulary, word_counts, rows_by_verdict }
}

// Returns each word's postings, and how many words each document has.
fn index_words(documents: [Document], rule: Rule) -> (Map<Text, Postings>, List<Size>) {
  claim indexes(result.0, documents, rule, documents.size, 0)
  claim counts_words(result.1, documents, rule)

  var postings = Map<Text, Postings>(), counts = List<Size>()
  for row, document in documents {
    // Rows are indexed in order, which keeps each word's postings in order.
    invariant every _, entry in postings { entry.ends_before(row, 0) }

    // The rows before this one are indexed in full.
    invariant indexes(postings, documents, rule, row, 0)
    invariant counts_words(counts, documents[..row], rule)

    folded = words.fold(document.content.text, rule)
    spec all = words.words_in(document.content.text, rule)
    var position = 0
    for word in words.Runs(folded, rule) {
      invariant position >= 0 and every _, entry in postings { entry.ends_before(row, position) }
      invariant position <= all.size and _rest.remaining() == all[position..]
      invariant indexes(postings, documents, rule, row, position)

      postings.get_or_insert(word, Postings {}).push(row, Position(position))
      position += 1
    }

    counts.push(position)
  }

  (postings, counts)
}

fn is_ascending(documents: [Document]) -> Bool {
  every row in 1..documents.size { documents[row - 1].number < documents[row].number }
}

pub spec fn Segment.has_numbers(self, numbers: [Int]) -> Bool {
  numbers.size == @documents.size
    and every row in 0..numbers.size { numbers[row] == @documents[row].number }
}

pub fn Segment.document_numbers(self) -> List<Int> {
  claim @has_numbers(result)

  @documents.map(document => document.number)
}

// Says whether the documents that have the same number in both segments are the same.
pub fn Segment.agrees_with(self, other: Segment) -> Bool {
  claim result == every theirs in other.documents {
    every ours in @documents { ours.number != theirs.number or ours == theirs }
  }

  other.documents.all(theirs => if @find(theirs.number) is some(ours) {
    ours == theirs
  } else {
    true
  })
}

fn Segment.find(self, number: Int) -> read Document? {
  claim if result is some(found) {
    @documents.has(found) and found.number == number
  } else {
    every document in @documents { document.number != number }
  }

  document = try @documents.get(@documents.partition_point(each => each.number < number))
  if document.number == number { document } else { none }
}

pub fn Segment.rows_with(self, verdict: Verdict) -> read BitSet {
  claim every row, document in @documents {
    result.has(row) == (document.content.verdict == verdict)
  }

  @rows_by_verdict[Int(verdict)]
}

pub fn Postings.positions_in(self, row: Size) -> [Position] {
  claim positions.is_ascending(result)
  claim every position: Int { positions.includes(result, position) == @has(row, position) }

  start = @rows.partition_point(other => other < row)
  @positions[start..@rows.partition_point(other => other <= row)]
}

// Joins the postings of all the words that begin with the prefix.
pub fn Segment.prefix_postings(self, prefix: Str) -> Postings {
  claim every row: Int {
    every position: Int {
      result.has(row, position)
        == (@documents.get(row) is some(document) and document.has_prefix_at(prefix, position))
    }
  }

  matching = starting_with(@vocabulary, prefix)
  prove every word: Text {
    matching.has(word) == (@postings.has(word) and word.starts_with(prefix))
  }

  joined(@postings, matching)
}

fn joined(postings: Map<Text, Postings>, keys: [Text]) -> Postings {
  claim every row: Int {
    every position: Int {
      result.has(row, position) == any key in keys { is_posted(postings, key, row, position) }
    }
  }

  var pairs = List<(Size, Position)>()
  for at, key in keys {
    invariant every row: Int {
      every position: Int {
        has_pair(pairs, row, position)
          == any i in 0..at { is_posted(postings, keys[i], row, position) }
      }
    }

    postings[key].add_to(edit pairs)
  }

  Postings.of(pairs)
}

spec fn has_pair(pairs: [(Size, Position)], row: Int, position: Int) -> Bool {
  any pair in pairs { pair.0 == row and pair.1 == position }
}

fn Postings.add_to(self, edit pairs: List<(Size, Position)>) {
  claim every r: Int {
    every p: Int {
      has_pair(pairs, r, p) == (has_pair(old pairs, r, p) or @has(r, p))
    }
  }

  for at, row in @rows { pairs.push((row, @positions[at])) }
}

fn Postings.of(take pairs: List<(Size, Position)>) -> Postings {
  claim every r: Int {
    every p: Int { result.has(r, p) == has_pair(old pairs, r, p) }
  }

  pairs.sort()
  pairs.dedup()
  prove every r: Int {
    every p: Int { has_pair(pairs, r, p) == has_pair(old pairs, r, p) }
  }

  Postings { rows: pairs.map(pair => pair.0), positions: pairs.map(pair => pair.1) }
}

// How many of the documents hold the word, and aren't dead.
pub spec fn holders(documents: [Document], word: Str, dead: Set<Int>) -> Int {
  documents.count(document => document.has_word(word) and not dead.has(document.number))
}

// For each word that begins with the prefix, adds how many documents hold it and aren't dead. A
// word that only dead ones hold gets no entry.
pub fn Segment.add_holders(self, prefix: Str, dead: Set<Int>, edit counts: Map<Text, Int>) {
  claim every word: Text {
    counts.get(word)
      == if word.starts_with(prefix) {
        raised((old counts).get(word), holders(@documents, word, dead))
      } else {
        (old counts).get(word)
      }
  }

  matching = starting_with(@vocabulary, prefix)
  prove matching.all_distinct(word => word)
  prove every word: Text {
    matching.has(word) == (@postings.has(word) and word.starts_with(prefix))
  }

  prove every word: Text { @postings.has(word) or holders(@documents, word, dead) == 0 } by {
    rows_hold_word(self, word)
  }

  for at, word in matching {
    invariant every w: Text {
      counts.get(w)
        == if matching[..at].has(w) {
          raised((old counts).get(w), holders(@documents, w, dead))
        } else {
          (old counts).get(w)
        }
    }

    prove not matching[..at].has(word)
    count = @count_holders(word, dead)
    if count > 0 { counts.get_or_insert(word, 0) += count }
  }
}

spec fn raised(count: Int?, more: Int) -> Int? {
  if more > 0 { some((count else 0) + more) } else { count }
}

fn Segment.count_holders(self, word: Str, dead: Set<Int>) -> Size {
  proved require @postings.has(word)
  claim result == holders(@documents, word, dead)

  proof rows_hold_word(self, word)
  rows = @postings[word].rows
  var count = 0, next_row = 0
  for at, row in rows {
    invariant next_row == if at == 0 { 0 } else { rows[at - 1] + 1 }
    invariant 0 <= next_row <= @documents.size
    invariant count == holders(@documents[..next_row], word, dead)

    if row < next_row { continue }  // The document repeats the word.
    proof no_holders_between(@documents, next_row, row, word, dead)
    if not dead.has(@documents[row].number) { count += 1 }
    next_row = row + 1
  }

  proof no_holders_between(@documents, next_row, @documents.size, word, dead)
  count
}

fn starting_with(sorted: [Text], prefix: Str) -> [Text] {
  proved require sorted.is_sorted()
  claim every word: Text {
    result.has(word) == (sorted.has(word) and word.starts_with(prefix))
  }

  claim if sorted.all_distinct(word => word) { result.all_distinct(word => word) }

  rest = sorted[sorted.partition_point(word => word < prefix)..]
  rest[..rest.partition_point(word => word.starts_with(prefix))]
}

// Returns the contents of the segment's file, in format 2.
pub fn Segment.encode(self) -> Text { encode_file(:current, @documents, @postings, @vocabulary) }

// Returns what its file would be in format 1. The two rules agree on ASCII, so that's indexed once.
fn Segment.encode_legacy(self) -> Text {
  if @documents.all(document => document.content.text.is_ascii()) {
    return encode_file(:legacy, @documents, @postings, @vocabulary)
  }

  (postings, _) = index_words(@documents, :legacy)
  encode_file(:legacy, @documents, postings, postings.keys().sorted())
}

fn encode_file(
  rule: Rule,
  documents: [Document],
  postings: Map<Text, Postings>,
  vocabulary: [Text],
) -> Text {
  var file = "{header(rule)}\n"
  for document in documents {
    file.add("D {document.number} {document.content.fields()}\n")
  }

  for word in vocabulary {
    file.add("T {word}")
    entry = postings[word]
    for at, row in entry.rows {
      if at > 0 and entry.rows[at - 1] == row {
        file.add(",{entry.positions[at]}")
      } else {
        file.add(" {documents[row].number}:{entry.positions[at]}")
      }
    }

    file.push('\n')
  }

  checksum = crc.crc32(0, file)
  file.add("E {checksum.hex(8)}\n")
  file
}

// Reads a segment's file, or returns none if it isn't well formed. The format and the `D` lines
// decide every other byte, so this indexes them afresh and compares. That checks the version and
// the CRC, and also that the word lists agree with the texts.
pub fn Segment.decode(file: [u8]) -> Segment? {
  claim if result is some(segment) {
    segment.encode().bytes == file or segment.encode_legacy().bytes == file
  }

  (first_line, some(body)) = (try file.utf8()).cut('\n') else return none
  var rest = body, documents = List<Document>()
  while rest.strip_prefix("D ") is some(fields) {
    (line, some(after)) = fields.cut('\n') else return none
    documents.push(try parse_document(line))
    rest = after
  }

  if not is_ascending(documents) { return none }
  segment = Segment(documents)
  expected = if first_line == header(:legacy) { segment.encode_legacy() } else { segment.encode() }
  if expected.bytes == file { segment } else { none }
}

// Reads `DOC ID VERDICT TEXT`.
fn parse_document(line: Str) -> Document? {
  (number, some(fields)) = line.cut(' ') else return none
  Document { number: try decimals.parse_positive(number), content: try Claim.parse(fields) }
}

// A word's rows are those of the documents that hold it.
proof fn rows_hold_word(segment: Segment, word: Str) {
  claim if segment.postings.get(word) is some(entry) {
    every row in entry.rows {
      row < segment.documents.size and segment.documents[row].has_word(word)
    }
  }

  claim every row, document in segment.documents {
    if document.has_word(word) {
      segment.postings.get(word) is some(entry) and entry.rows.has(row)
    }
  }

  prove if segment.postings.get(word) is some(entry) {
    every at, row in entry.rows { is_posted(segment.postings, word, row, entry.positions[at]) }
  }
}

proof fn no_holders_between(
  documents: [Document],
  start: Int,
  end: Int,
  word: Str,
  dead: Set<Int>,
) {
  require 0 <= start <= end <= documents.size
  require every row in start..end { not documents[row].has_word(word) }
  claim holders(documents[..end], word, dead) == holders(documents[..start], word, dead)

  if start < end { no_holders_between(documents, start, end - 1, word, dead) }
}
