// Searches, suggestions and summaries, over all the live segments.
part of catalog

// Returns the visible documents that match, by ascending number (R15).
pub fn Catalog.search(self, query: Query) -> List<read Document> {
  // The hits are just the visible matches, so a withdrawn claim is never one.
  claim every document: Document {
    result.has(document) == (@is_visible(document) and search.matches(document, query))
  }

  // No hit comes twice.
  claim every i in 0..result.size {
    every j in 0..i { result[j].number < result[i].number }
  }

  proof numbers_are_unique(self)
  var hits = List<read Document>()
  for _, live in @live {
    invariant hits.all_distinct(hit => hit.number)
    invariant every document: Document {
      hits.has(document)
        == (not @layout.dead.has(document.number)
          and search.matches(document, query)
          and any number, each in @live {
            not _rest.has(number) and each.segment.documents.has(document)
          })
    }

    add_hits(edit hits, live.segment.value, query, @layout.dead)
  }

  hits.sort_by(hit => hit.number)
  hits
}

fn add_hits(edit hits: List<read Document>, segment: Segment, query: Query, dead: Set<Int>) {
  proved require hits.all_distinct(hit => hit.number)
  proved require every hit in hits {
    every document in segment.documents { hit.number != document.number }
  }

  from segment

  claim every document: Document {
    hits.has(document)
      == ((old hits).has(document)
        or (segment.documents.has(document)
          and not dead.has(document.number)
          and search.matches(document, query)))
  }

  claim hits.all_distinct(hit => hit.number)

  rows = search.matching_rows(segment, query)
  for at, row in rows {
    invariant every document: Document {
      hits.has(document)
        == ((old hits).has(document)
          or (not dead.has(document.number)
            and any i in 0..at { segment.documents[rows[i]] == document }))
    }

    document = segment.documents[row]
    if not dead.has(document.number) { hits.push(document) }
  }
}

// How many visible claims hold the word.
pub spec fn Catalog.holders(self, word: Str) -> Int {
  @live.entry_list().sum(each => segment.holders(each.value.segment.documents, word, @layout.dead))
}

// R19, stated on the claims' own texts.
pub spec fn Catalog.are_suggestions(self, listed: [Suggestion], prefix: [u8]) -> Bool {
  suggestions.are_ranked(listed)
    and (every each in listed {
      each.word.bytes.starts_with(prefix) and each.count > 0 and each.count == @holders(each.word)
    })
    and every word: Text {
      if word.bytes.starts_with(prefix) and @holders(word) > 0 {
        suggestions.account_for(listed, word, @holders(word))
      }
    }
}

// Returns the commonest words of the visible claims that begin with the prefix (R19).
pub fn Catalog.suggest(self, prefix: Str) -> List<Suggestion> {
  claim @are_suggestions(result, prefix.bytes)

  // A word that only withdrawn claims hold is never shown.
  claim every each in result {
    any document: Document { @is_visible(document) and document.has_word(each.word) }
  }

  var counts = Map<Text, Int>()
  for _, live in @live {
    invariant every word, count in counts { word.starts_with(prefix) and count > 0 }
    invariant every word, _ in counts {
      any document: Document { @is_visible(document) and document.has_word(word) }
    }

    invariant every word: Text {
      if word.starts_with(prefix) {
        (counts.get(word) else 0) + _rest.entry_list()
            .sum(each => segment.holders(each.value.segment.documents, word, @layout.dead))
          == @holders(word)
      }
    }

    live.segment.add_holders(prefix, @layout.dead, edit counts)
  }

  suggestions.best(counts)
}

pub data SegmentSummary { number: Int, visible: Size, stored: Size }

// Returns the live segments by ascending number.
pub fn Catalog.summaries(self) -> List<SegmentSummary> {
  claim every number, _ in @layout.segments {
    any summary in result { summary.number == number }
  }

  claim every summary in result {
    @layout.segments.get(summary.number) is some(stored)
      and summary.stored == stored.size
      and summary.visible == @layout.visible_in(summary.number)
  }

  claim every i in 0..result.size {
    every j in 0..i { result[j].number < result[i].number }
  }

  summaries = @live.map((number, live) => SegmentSummary {
    number,
    visible: live.visible,
    stored: live.segment.documents.size,
  })

  summaries.sorted_by(summary => summary.number)
}
