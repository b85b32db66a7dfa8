// The state of R1, as numbers alone: which documents each live segment holds, and which are dead.

pub type Number = Int where it >= 0

// The highest number of each kind that has been used, or 0. The spec counts by the next number, but
// that wouldn't fit in an Int once 2^63-1 has been used.
pub data Counters { commit: Number = 0, document: Number = 0, segment: Number = 0 }

pub type Layout {
  pub readonly used: Counters = Counters {},
  pub readonly segments: Map<Int, List<Int>> = Map(),
  pub readonly dead: Set<Int> = Set(),
}
  // No document is in two segments.
  claim shares_no_document(@segments)
  // A number that's above the counters is fresh.
  claim is_within(@segments, @used)
  // A dead document is still stored, so a new one is never born dead.
  claim every document in @dead { stores(@segments, document) }

pub spec fn shares_no_document(segments: Map<Int, List<Int>>) -> Bool {
  every a, in_a in segments {
    every b, in_b in segments {
      every document in in_a { a == b or not in_b.has(document) }
    }
  }
}

pub spec fn is_within(segments: Map<Int, List<Int>>, used: Counters) -> Bool {
  every number, documents in segments {
    0 < number <= used.segment and every document in documents { 0 < document <= used.document }
  }
}

pub spec fn stores(segments: Map<Int, List<Int>>, document: Int) -> Bool {
  any _, documents in segments { documents.has(document) }
}

pub spec fn Layout.is_visible(self, document: Int) -> Bool {
  not @dead.has(document) and stores(@segments, document)
}

pub spec fn Layout.visible_in(self, segment: Int) -> Int {
  documents = @segments.get(segment) else return 0
  documents.count(document => not @dead.has(document))
}

// Like `visible_in`, but none if the segment isn't live.
pub spec fn Layout.count_in(self, segment: Int) -> Int? {
  if @segments.has(segment) { @visible_in(segment) } else { none }
}

// Returns none unless the numbers agree with each other, as R16 asks.
pub fn Layout.checked(
  used: Counters,
  take segments: Map<Int, List<Int>>,
  take dead: Set<Int>,
) -> Layout? {
  claim (result is not none)
    == (shares_no_document(old segments)
      and is_within(old segments, used)
      and every document in old dead { stores(old segments, document) })
  claim if result is some(layout) {
    layout.used == used
      and identical(layout.segments, old segments)
      and identical(layout.dead, old dead)
  }

  var stored = Set<Int>()
  for number, documents in segments {
    invariant every document in stored {
      any a, in_a in segments { not _rest.has(a) and in_a.has(document) }
    }

    invariant every a, in_a in segments {
      _rest.has(a) or every document in in_a {
        stored.has(document)
          and every b, in_b in segments { _rest.has(b) or a == b or not in_b.has(document) }
      }
    }

    if not (0 < number <= used.segment) { return none }
    if documents.any(document => not (0 < document <= used.document) or stored.has(document)) {
      return none
    }

    stored.extend(documents)
  }

  if stored.has_all(dead) { Layout { used, segments, dead } } else { none }
}

// Says whether there are enough numbers left for a commit that adds this many claims.
pub fn Counters.can_commit(self, added: Size) -> Bool {
  @commit < Int.max_value()
    and (added == 0 or (@segment < Int.max_value() and @document <= Int.max_value() - added))
}

// Puts the next `added` documents in the next segment, and makes the retracted ones dead (R4).
pub fn Layout.commit(edit self, added: Size, retracted: [Int]) {
  require @used.can_commit(added)
  proved require every document in retracted { stores(@segments, document) }
  claim @used.commit == old @used.commit + 1 and @used.document == old @used.document + added
  claim @used.segment == old @used.segment + Int(added > 0)
  claim every document: Int {
    @dead.has(document) == ((old @dead).has(document) or retracted.has(document))
  }

  claim every number: Int {
    if added > 0 and number == @used.segment {
      @segments.get(number) is some(documents)
        and documents.size == added
        and every at, document in documents { document == old @used.document + 1 + at }
    } else {
      @segments.get(number) == (old @segments).get(number)
    }
  }

  // Of the documents that were there, it hides the retracted ones, and changes no other.
  claim every document: Int {
    if document <= old @used.document {
      @is_visible(document) == ((old self).is_visible(document) and not retracted.has(document))
    }
  }

  @used.commit += 1
  @dead.extend(retracted)
  if added == 0 { return }

  @segments[@used.segment + 1] = List.filled_by(added, at => @used.document + 1 + at)
  @used.segment += 1
  @used.document += added
}

// Replaces the `inputs` by one segment that has their documents except the `purged` ones, which
// leave the dead set (P1). If no document is left there's no new segment, and then `output` may be
// none. Returns false if it refuses.
pub fn Layout.install_merge(edit self, inputs: [Int], purged: Set<Int>, output: Int?) -> Bool {
  require if output is some(number) { number > @used.segment }
  claim if output is not none { result == (old self).is_valid_merge(inputs, purged) }
  claim if not result { identical(self, old self) }

  // No claim is lost, and none that was withdrawn comes back.
  claim every document: Int { @is_visible(document) == (old self).is_visible(document) }
  claim if result {
    every document: Int {
      @dead.has(document) == ((old @dead).has(document) and not purged.has(document))
    }
  }

  claim if result {
    every number: Int {
      if inputs.has(number) {
        not @segments.has(number)
      } else {
        output == number or @segments.get(number) == (old @segments).get(number)
      }
    }
  }

  // The output holds just what's kept, and uses a number only if that's something.
  claim @used.commit == old @used.commit and @used.document == old @used.document
  claim if (old self).kept_by_merge(inputs, purged) is some(kept) {
    if kept.is_empty() {
      result and @used.segment == old @used.segment
    } else if output is some(number) {
      result and @used.segment == number and @segments.get(number) == kept
    }
  }

  kept = @kept_by_merge(inputs, purged) else return false
  if output is none and not kept.is_empty() { return false }

  spec was = self
  remove_segments(edit @segments, inputs)
  remove_documents(edit @dead, purged)

  // Each document that was stored is now purged, kept, or in a segment that stays.
  prove every document: Int {
    (kept.has(document) or stores(@segments, document))
      == (stores(was.segments, document) and not purged.has(document))
  } by {
    prove stores(was.segments, document)
      == (was.is_in(inputs, document) or stores(@segments, document))
    prove not (was.is_in(inputs, document) and stores(@segments, document))
  }

  if output is some(number) and not kept.is_empty() {
    spec others = @segments
    spec added = kept
    @segments[number] = kept
    @used.segment = number

    // The number is fresh, so the output replaces no segment.
    prove every document: Int {
      stores(@segments, document) == (added.has(document) or stores(others, document))
    } by {
      prove not others.has(number)
    }
  }

  true
}

fn remove_segments(edit segments: Map<Int, List<Int>>, numbers: [Int]) {
  claim every number: Int {
    segments.get(number) == if numbers.has(number) { none } else { (old segments).get(number) }
  }

  for removed in numbers { segments.swap_remove(removed) }
}

// Unlike `Set.remove_all`, this doesn't visit the documents that stay.
fn remove_documents(edit documents: Set<Int>, removed: Set<Int>) {
  claim every document: Int {
    documents.has(document) == ((old documents).has(document) and not removed.has(document))
  }

  for document in removed { documents.swap_remove(document) }
}

pub spec fn Layout.is_valid_merge(self, inputs: [Int], purged: Set<Int>) -> Bool {
  inputs.size > 0
    and are_distinct(inputs)
    and (every input in inputs { @segments.has(input) })
    and every document in purged { @dead.has(document) and @is_in(inputs, document) }
}

pub spec fn Layout.is_in(self, inputs: [Int], document: Int) -> Bool {
  any input in inputs {
    @segments.get(input) is some(documents) and documents.has(document)
  }
}

// Returns the documents that a merge would keep, in ascending order, or none if it isn't valid.
pub fn Layout.kept_by_merge(self, inputs: [Int], purged: Set<Int>) -> List<Int>? {
  claim (result is not none) == @is_valid_merge(inputs, purged)
  claim if result is some(kept) {
    every document: Int {
      kept.has(document) == (@is_in(inputs, document) and not purged.has(document))
    }
  }

  if inputs.is_empty() or has_repeat(inputs) { return none }
  if not inputs.all(input => @segments.has(input)) { return none }

  stored = @documents_in(inputs)
  if not (@dead.has_all(purged) and stored.has_all(purged)) { return none }
  stored.difference(purged).keys().sorted()
}

fn Layout.documents_in(self, inputs: [Int]) -> Set<Int> {
  require inputs.all(input => @segments.has(input))
  claim every document: Int { result.has(document) == @is_in(inputs, document) }

  var stored = Set<Int>()
  for at, input in inputs {
    invariant every document: Int { stored.has(document) == @is_in(inputs[..at], document) }

    stored.extend(@segments[input])
  }

  stored
}

pub spec fn are_distinct(numbers: [Int]) -> Bool {
  every i in 0..numbers.size {
    every j in 0..i { numbers[i] != numbers[j] }
  }
}

pub fn has_repeat(numbers: [Int]) -> Bool {
  claim result == not are_distinct(numbers)

  var seen = Set<Int>()
  for number in numbers {
    if not seen.add(number) { return true }
  }

  false
}
