// Runs a query on one segment. It knows nothing of the dead set, which its caller applies.
import bitset { BitSet }
import ./positions { Occurrences }
import ./query { Phrase, Proximity, Query }
import ./segment { Postings, Segment }

// Returns the rows of the documents that match, in ascending order.
pub fn matching_rows(segment: Segment, query: Query) -> List<Size> {
  select(segment, query, among: BitSet().complement(segment.documents.size)).list()
}

// Returns the rows of `among` that match. Each part of an AND or an OR only looks at the rows that
// the earlier parts left undecided.
fn select(segment: Segment, query: Query, take among: BitSet) -> BitSet {
  if among.is_empty() { return among }

  match query {
    :all_of(parts) => for part in parts { among = select(segment, part, among) }
    :any_of(parts) => {
      var undecided = copy among
      for part in parts { undecided.remove_all(select(segment, part, copy undecided)) }
      among.remove_all(undecided)
    }
    :negation(inner) => among.remove_all(select(segment, inner, copy among))
    :verdict(verdict) => among.retain_all(segment.rows_with(verdict))
    :phrase(phrase) => among = select_phrase(segment, phrase, among)
    :near(left, proximity, right) => among = select_near(segment, left, proximity, right, among)
  }

  among
}

fn select_phrase(segment: Segment, phrase: Phrase, among: BitSet) -> BitSet {
  found = look_up(segment, phrase) else return BitSet()
  if phrase.size == 1 { return rows_where(found.rarest(), among, _ => true) }
  rows_where(found.rarest(), among, row => found.occurrences_in(row).starts.size > 0)
}

fn select_near(
  segment: Segment,
  left: Phrase,
  proximity: Proximity,
  right: Phrase,
  among: BitSet,
) -> BitSet {
  first = look_up(segment, left) else return BitSet()
  second = look_up(segment, right) else return BitSet()
  rarer = if first.rarest().size <= second.rarest().size { first.rarest() } else { second.rarest() }
  rows_where(
    rarer,
    among,
    row => positions.are_near(
      first.occurrences_in(row),
      second.occurrences_in(row),
      proximity.max_gap,
      proximity.is_ordered,
    ),
  )
}

// Returns the candidates that are in `among` and pass the test. Repeats are tested only once.
fn rows_where(candidates: [Size], among: BitSet, passes: fn(Size) -> Bool) -> BitSet {
  var rows = BitSet()
  for at, row in candidates {
    if at > 0 and candidates[at - 1] == row { continue }
    if among.has(row) and passes(row) { rows.add(row) }
  }

  rows
}

// The postings of each word of a phrase.
type PhrasePostings { segment: read Segment, words: List<read Postings> } where words.size > 0

// Returns none if the segment lacks one of the words.
fn look_up(segment: Segment, phrase: Phrase) -> PhrasePostings? {
  var words = List<read Postings>()
  for word in phrase { words.push(try segment.postings.get(word)) }
  PhrasePostings { segment, words }
}

// Returns the rows of the least common word, which are the only ones that can hold the phrase.
fn PhrasePostings.rarest(self) -> [Size] {
  (@words.min_by(word => word.rows.size) else panic("a phrase has a word")).rows
}

fn PhrasePostings.occurrences_in(self, row: Size) -> Occurrences {
  length = @words.size

  // A word takes at least a byte. Without this, a huge phrase would be slow even on short claims.
  if length > @segment.documents[row].content.text.size {
    return Occurrences { starts: [], length }
  }

  Occurrences {
    starts: positions.phrase_starts(@words.map(word => word.positions_in(row))),
    length,
  }
}
