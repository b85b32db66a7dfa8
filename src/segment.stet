// An immutable group of claims with the positions of their words. This file builds one, and finds
// its documents.
part segment/postings, segment/prefixes, segment/holders, segment/formats, proofs/segment

import bitset { BitSet }
import crc
import ./claims { Claim, Verdict }
import ./decimals
import ./positions { Position }
import ./words { Rule }

pub data Document { number: Int, content: Claim }

spec fn is_word_at(text: Str, word: Str, position: Int, rule: Rule) -> Bool {
  words.words_by(text, rule).get(position) == some(word.bytes)
}

pub spec fn Document.has_word_at(self, word: Str, position: Int) -> Bool {
  is_word_at(@content.text, word, position, :current)
}

pub spec fn Document.has_word(self, word: Str) -> Bool {
  any position: Int { @has_word_at(word, position) }
}

pub spec fn Document.has_prefix_at(self, prefix: Str, position: Int) -> Bool {
  any word: Text { word.starts_with(prefix) and @has_word_at(word, position) }
}

pub type Segment {
  pub readonly documents: List<Document>,
  pub readonly postings: Map<Text, Postings>,
  vocabulary: List<Text>,                // the postings' words, in byte order
  pub readonly word_counts: List<Size>,  // by row
  rows_by_verdict: [BitSet; 4],
}
  claim every i in 0..@documents.size {
    every j in 0..i { @documents[j].number < @documents[i].number }
  }
  // The postings have every word of every document, and nothing else. They follow R11, whichever
  // format the segment was read from.
  claim indexes(@postings, @documents, :current, @documents.size, 0)
  claim @vocabulary == @postings.keys().sorted()
  claim counts_words(@word_counts, @documents, :current)
  claim indexes_verdicts(@rows_by_verdict, @documents)

// Says whether the postings are those of the words that come before this row and position.
spec fn indexes(
  postings: Map<Text, Postings>,
  documents: [Document],
  rule: Rule,
  end_row: Int,
  end_position: Int,
) -> Bool {
  every word: Text {
    every row: Int {
      every position: Int {
        is_posted(postings, word, row, position)
          == (is_earlier(row, position, end_row, end_position)
            and 0 <= row < documents.size
            and is_word_at(documents[row].content.text, word, position, rule))
      }
    }
  }
}

spec fn counts_words(counts: [Size], documents: [Document], rule: Rule) -> Bool {
  counts.size == documents.size and every row, document in documents {
    counts[row] == words.words_by(document.content.text, rule).size
  }
}

spec fn indexes_verdicts(rows_by_verdict: [BitSet; 4], documents: [Document]) -> Bool {
  every verdict: Verdict {
    every row: Int {
      rows_by_verdict[Int(verdict)].has(row)
        == (0 <= row < documents.size and documents[row].content.verdict == verdict)
    }
  }
}

// Indexes documents, which have to be in ascending order of number.
pub fn Segment.new(take documents: List<Document>) -> Segment {
  require is_ascending(documents)
  claim identical(result.documents, old documents)

  var rows_by_verdict = [BitSet(), BitSet(), BitSet(), BitSet()]
  for row, document in documents { rows_by_verdict[Int(document.content.verdict)].add(row) }

  (postings, word_counts) = index_words(documents, :current)
  vocabulary = postings.keys().sorted()
  Segment { documents, postings, vocabulary, word_counts, rows_by_verdict }
}

// Returns each word's postings, and how many words each document has.
fn index_words(documents: [Document], rule: Rule) -> (Map<Text, Postings>, List<Size>) {
  claim indexes(result.0, documents, rule, documents.size, 0)
  claim counts_words(result.1, documents, rule)

  var postings = Map<Text, Postings>(), counts = List<Size>()
  for row, document in documents {
    // Rows are indexed in order, which keeps each word's postings in order.
    invariant every _, entry in postings { entry.ends_before(row, 0) }

    // The rows before this one are indexed in full.
    invariant indexes(postings, documents, rule, row, 0)
    invariant counts_words(counts, documents[..row], rule)

    folded = words.fold(document.content.text, rule)
    spec all = words.words_by(document.content.text, rule)
    var position = 0
    for word in words.Runs(folded, rule) {
      invariant position >= 0 and every _, entry in postings { entry.ends_before(row, position) }
      invariant position <= all.size and _rest.remaining() == all[position..]
      invariant indexes(postings, documents, rule, row, position)

      postings.get_or_insert(word, Postings {}).push(row, Position(position))
      position += 1
    }

    counts.push(position)
  }

  (postings, counts)
}

fn is_ascending(documents: [Document]) -> Bool {
  every row in 1..documents.size { documents[row - 1].number < documents[row].number }
}

pub spec fn Segment.has_numbers(self, numbers: [Int]) -> Bool {
  numbers.size == @documents.size
    and every row in 0..numbers.size { numbers[row] == @documents[row].number }
}

pub fn Segment.document_numbers(self) -> List<Int> {
  claim @has_numbers(result)

  @documents.map(document => document.number)
}

// Says whether the documents that have the same number in both segments are the same.
pub fn Segment.agrees_with(self, other: Segment) -> Bool {
  claim result == every theirs in other.documents {
    every ours in @documents { ours.number != theirs.number or ours == theirs }
  }

  other.documents.all(theirs => if @find(theirs.number) is some(ours) {
    ours == theirs
  } else {
    true
  })
}

fn Segment.find(self, number: Int) -> read Document? {
  claim if result is some(found) {
    @documents.has(found) and found.number == number
  } else {
    every document in @documents { document.number != number }
  }

  document = try @documents.get(@documents.partition_point(each => each.number < number))
  if document.number == number { document } else { none }
}

pub fn Segment.rows_with(self, verdict: Verdict) -> read BitSet {
  claim every row, document in @documents {
    result.has(row) == (document.content.verdict == verdict)
  }

  @rows_by_verdict[Int(verdict)]
}
