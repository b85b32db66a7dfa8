// Runs a query on one segment. It knows nothing of the dead set, which its caller applies.
import bitset { BitSet }
import ./positions { Occurrences }
import ./query { Phrase, Proximity, Query, Term }
import ./segment { Document, Postings, Segment }

// What a query means (R14, R15). This reads only the claim's own text and verdict.
pub spec fn matches(document: Document, query: Query) -> Bool {
  match query {
    :all_of(parts) => every part in parts { matches(document, part) }
    :any_of(parts) => any part in parts { matches(document, part) }
    :negation(inner) => not matches(document, inner)
    :verdict(verdict) => document.content.verdict == verdict
    :phrase(phrase) => has_phrase(document, phrase)
    :near(left, proximity, right) => has_near(document, left, proximity, right)
  }
}

spec fn occurs_at(document: Document, phrase: Phrase, start: Int) -> Bool {
  every offset, term in phrase { has_term_at(document, term, start + offset) }
}

spec fn has_term_at(document: Document, term: Term, position: Int) -> Bool {
  if term.is_prefix {
    document.has_prefix_at(term.word, position)
  } else {
    document.has_word_at(term.word, position)
  }
}

spec fn has_phrase(document: Document, phrase: Phrase) -> Bool {
  any start: Int { occurs_at(document, phrase, start) }
}

spec fn has_near(document: Document, left: Phrase, proximity: Proximity, right: Phrase) -> Bool {
  any l: Int {
    any r: Int {
      occurs_at(document, left, l)
        and occurs_at(document, right, r)
        and (positions.is_before(l, left.size, r, proximity.max_gap)
          or (not proximity.is_ordered
            and positions.is_before(r, right.size, l, proximity.max_gap)))
    }
  }
}

// Making one of a phrase's words a prefix loses none of its occurrences, and so no claim.
pub proof fn prefix_loses_nothing(document: Document, phrase: Phrase, wider: Phrase, at: Size) {
  require at < phrase.size
  require wider == phrase.with_item_at(at, Term { ..phrase[at], is_prefix: true })
  claim every start: Int {
    if occurs_at(document, phrase, start) { occurs_at(document, wider, start) }
  }

  claim if matches(document, :phrase(phrase)) { matches(document, :phrase(wider)) }
}

// Returns the rows of the documents that match, in ascending order.
pub fn matching_rows(segment: Segment, query: Query) -> List<Size> {
  claim every row in result { row < segment.documents.size }
  claim every row, document in segment.documents { result.has(row) == matches(document, query) }
  claim every i in 0..result.size {
    every j in 0..i { result[j] < result[i] }
  }

  select(segment, query, among: BitSet().complement(segment.documents.size)).list()
}

// Returns the rows of `among` that match. Each part of an AND or an OR only looks at the rows that
// the earlier parts left undecided.
fn select(segment: Segment, query: Query, take among: BitSet) -> BitSet {
  claim every row: Int { not result.has(row) or (old among).has(row) }
  claim every row, document in segment.documents {
    result.has(row) == ((old among).has(row) and matches(document, query))
  }

  if among.is_empty() { return among }

  match query {
    :all_of(parts) => for at, part in parts {
      invariant every row, document in segment.documents {
        among.has(row)
          == ((old among).has(row) and every i in 0..at { matches(document, parts[i]) })
      }

      among = select(segment, part, among)
    }
    :any_of(parts) => {
      var undecided = copy among
      for at, part in parts {
        invariant every row, document in segment.documents {
          undecided.has(row)
            == (among.has(row) and every i in 0..at { not matches(document, parts[i]) })
        }

        undecided.remove_all(select(segment, part, copy undecided))
      }

      among.remove_all(undecided)
    }
    :negation(inner) => among.remove_all(select(segment, inner, copy among))
    :verdict(verdict) => among.retain_all(segment.rows_with(verdict))
    :phrase(phrase) => among = select_phrase(segment, phrase, among)
    :near(left, proximity, right) => among = select_near(segment, left, proximity, right, among)
  }

  among
}

fn select_phrase(segment: Segment, phrase: Phrase, among: BitSet) -> BitSet {
  claim every row: Int { not result.has(row) or among.has(row) }
  claim every row, document in segment.documents {
    result.has(row) == (among.has(row) and has_phrase(document, phrase))
  }

  prefixes = expand_prefixes(segment, phrase)
  found = look_up(segment, phrase, prefixes) else return BitSet()
  if phrase.size == 1 { return rows_where(found.rarest(), among, _ => true) }
  rows_where(found.rarest(), among, row => found.is_in(row))
}

fn select_near(
  segment: Segment,
  left: Phrase,
  proximity: Proximity,
  right: Phrase,
  among: BitSet,
) -> BitSet {
  claim every row: Int { not result.has(row) or among.has(row) }
  claim every row, document in segment.documents {
    result.has(row) == (among.has(row) and has_near(document, left, proximity, right))
  }

  left_prefixes = expand_prefixes(segment, left)
  first = look_up(segment, left, left_prefixes) else return BitSet()
  right_prefixes = expand_prefixes(segment, right)
  second = look_up(segment, right, right_prefixes) else return BitSet()
  rarer = if first.rarest().size <= second.rarest().size { first.rarest() } else { second.rarest() }
  rows_where(rarer, among, row => first.is_near(second, proximity, row))
}

// Returns the candidates that are in `among` and pass the test. Repeats are tested only once.
fn rows_where(candidates: [Size], among: BitSet, passes: fn(Size) -> Bool) -> BitSet {
  claim every row: Size {
    result.has(row) == (candidates.has(row) and among.has(row) and passes(row))
  }

  var rows = BitSet()
  for at, row in candidates {
    if at > 0 and candidates[at - 1] == row { continue }
    if among.has(row) and passes(row) { rows.add(row) }
  }

  rows
}

// The postings of each word of a phrase.
type PhrasePostings { segment: read Segment, phrase: ProofOnly<Phrase>, words: List<read Postings> }
  where words.size > 0
  claim @words.size == @phrase.size
    and every at, term in @phrase { are_postings_of(@words[at], @segment, term) }

spec fn are_postings_of(postings: Postings, segment: Segment, term: Term) -> Bool {
  every row: Int {
    every position: Int {
      postings.has(row, position)
        == (segment.documents.get(row) is some(document) and has_term_at(document, term, position))
    }
  }
}

// Returns the postings of each of the phrase's prefixes. One that's repeated is only held once.
// Returns none if it has no prefix, since even an empty Map slows a search of many small segments.
inline fn expand_prefixes(segment: Segment, phrase: Phrase) -> Map<Text, Postings>? {
  claim are_expanded(result, segment, phrase)

  if not phrase.any(term => term.is_prefix) { return none }

  var prefixes = Map<Text, Postings>()
  for term in phrase {
    invariant every word, entry in prefixes {
      are_postings_of(entry, segment, Term { word, is_prefix: true })
    }

    if term.is_prefix and not prefixes.has(term.word) {
      prefixes[term.word] = segment.prefix_postings(term.word)
    }
  }

  prefixes
}

spec fn are_expanded(prefixes: Map<Text, Postings>?, segment: Segment, terms: [Term]) -> Bool {
  every term in terms {
    not term.is_prefix
      or (prefixes is some(map)
        and map.get(term.word) is some(entry)
        and are_postings_of(entry, segment, term))
  }
}

// Returns none if the segment lacks one of the whole words.
fn look_up(segment: Segment, phrase: Phrase, prefixes: Map<Text, Postings>?) -> PhrasePostings? {
  proved require are_expanded(prefixes, segment, phrase)
  claim if result is some(found) {
    identical(found.segment, segment) and found.phrase == phrase
  } else {
    every document in segment.documents { not has_phrase(document, phrase) }
  }

  var words = List<read Postings>()
  for term in phrase {
    if term.is_prefix {
      some(expanded) = prefixes else panic("the prefixes have been expanded")
      words.push(expanded[term.word])
    } else {
      words.push(try segment.postings.get(term.word))
    }
  }

  PhrasePostings { segment, phrase: proof_only(phrase), words }
}

// Returns the rows of the least common word, which are the only ones that can hold the phrase.
fn PhrasePostings.rarest(self) -> [Size] {
  claim every row, document in @segment.documents {
    if has_phrase(document, @phrase) { result.has(row) }
  }

  claim if @phrase.size == 1 {
    every row, document in @segment.documents {
      if result.has(row) { has_phrase(document, @phrase) }
    }
  }

  prove if @phrase.size == 1 {
    every at, row in @words[0].rows {
      @words[0].has(row, @words[0].positions[at])
        and row < @segment.documents.size
        and occurs_at(@segment.documents[row], @phrase, @words[0].positions[at])
    }
  }

  (@words.min_by(word => word.rows.size) else panic("a phrase has a word")).rows
}

fn PhrasePostings.is_in(self, row: Size) -> Bool {
  claim if @segment.documents.get(row) is some(document) { result == has_phrase(document, @phrase) }

  starts = @occurrences_in(row).starts
  prove if starts.size > 0 { positions.includes(starts, starts[0]) }
  starts.size > 0
}

fn PhrasePostings.is_near(self, other: PhrasePostings, proximity: Proximity, row: Size) -> Bool {
  claim if identical(@segment, other.segment) and @segment.documents.get(row) is some(document) {
    result == has_near(document, @phrase, proximity, other.phrase)
  }

  positions.are_near(
    @occurrences_in(row),
    other.occurrences_in(row),
    proximity.max_gap,
    proximity.is_ordered,
  )
}

fn PhrasePostings.occurrences_in(self, row: Size) -> Occurrences {
  claim result.length == @words.size
  claim if @segment.documents.get(row) is some(document) {
    every start: Int {
      positions.includes(result.starts, start) == occurs_at(document, @phrase, start)
    }
  }

  length = @words.size

  // Without this, a huge phrase would be slow even on short claims.
  if length > @segment.word_counts[row] { return Occurrences { starts: [], length } }

  Occurrences {
    starts: positions.phrase_starts(@words.map(word => word.positions_in(row))),
    length,
  }
}
