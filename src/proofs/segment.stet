// The lemmas that show how a word's postings give its count of holders.
part of segment

// A word's rows are those of the documents that hold it.
proof fn rows_hold_word(segment: Segment, word: Str) {
  claim if segment.postings.get(word) is some(entry) {
    every row in entry.rows {
      row < segment.documents.size and segment.documents[row].has_word(word)
    }
  }

  claim every row, document in segment.documents {
    if document.has_word(word) {
      segment.postings.get(word) is some(entry) and entry.rows.has(row)
    }
  }

  prove if segment.postings.get(word) is some(entry) {
    every at, row in entry.rows { is_posted(segment.postings, word, row, entry.positions[at]) }
  }
}

proof fn no_holders_between(
  documents: [Document],
  start: Int,
  end: Int,
  word: Str,
  dead: Set<Int>,
) {
  require 0 <= start <= end <= documents.size
  require every row in start..end { not documents[row].has_word(word) }
  claim holders(documents[..end], word, dead) == holders(documents[..start], word, dead)

  if start < end { no_holders_between(documents, start, end - 1, word, dead) }
}
