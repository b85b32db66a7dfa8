// Counts the documents that hold each word, for suggestions (R19).
part of segment

// How many of the documents hold the word, and aren't dead.
pub spec fn holders(documents: [Document], word: Str, dead: Set<Int>) -> Int {
  documents.count(document => document.has_word(word) and not dead.has(document.number))
}

// For each word that begins with the prefix, adds how many documents hold it and aren't dead. A
// word that only dead ones hold gets no entry.
pub fn Segment.add_holders(self, prefix: Str, dead: Set<Int>, edit counts: Map<Text, Int>) {
  claim every word: Text {
    counts.get(word)
      == if word.starts_with(prefix) {
        raised((old counts).get(word), holders(@documents, word, dead))
      } else {
        (old counts).get(word)
      }
  }

  matching = starting_with(@vocabulary, prefix)
  prove matching.all_distinct(word => word)
  prove every word: Text {
    matching.has(word) == (@postings.has(word) and word.starts_with(prefix))
  }

  prove every word: Text { @postings.has(word) or holders(@documents, word, dead) == 0 }

  for at, word in matching {
    invariant every w: Text {
      counts.get(w)
        == if matching[..at].has(w) {
          raised((old counts).get(w), holders(@documents, w, dead))
        } else {
          (old counts).get(w)
        }
    }

    prove not matching[..at].has(word)
    count = @count_holders(word, dead)
    if count > 0 { counts.get_or_insert(word, 0) += count }
  }
}

spec fn raised(count: Int?, more: Int) -> Int? {
  if more > 0 { some((count else 0) + more) } else { count }
}

fn Segment.count_holders(self, word: Str, dead: Set<Int>) -> Size {
  proved require @postings.has(word)
  claim result == holders(@documents, word, dead)

  proof rows_hold_word(self, word)
  rows = @postings[word].rows
  var count = 0, next_row = 0
  for at, row in rows {
    invariant next_row == if at == 0 { 0 } else { rows[at - 1] + 1 }
    invariant 0 <= next_row <= @documents.size
    invariant count == holders(@documents[..next_row], word, dead)

    if row < next_row { continue }  // The document repeats the word.
    proof no_holders_between(@documents, next_row, row, word, dead)
    if not dead.has(@documents[row].number) { count += 1 }
    next_row = row + 1
  }

  proof no_holders_between(@documents, next_row, @documents.size, word, dead)
  count
}
