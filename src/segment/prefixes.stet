// Finds the words that begin with a prefix, and joins their postings for a search (R12).
part of segment

// Joins the postings of all the words that begin with the prefix.
pub fn Segment.prefix_postings(self, prefix: Str) -> Postings {
  claim every row: Int {
    every position: Int {
      result.has(row, position)
        == (@documents.get(row) is some(document) and document.has_prefix_at(prefix, position))
    }
  }

  matching = starting_with(@vocabulary, prefix)
  prove every word: Text {
    matching.has(word) == (@postings.has(word) and word.starts_with(prefix))
  }

  joined(@postings, matching)
}

fn joined(postings: Map<Text, Postings>, keys: [Text]) -> Postings {
  claim every row: Int {
    every position: Int {
      result.has(row, position) == any key in keys { is_posted(postings, key, row, position) }
    }
  }

  var pairs = List<(Size, Position)>()
  for at, key in keys {
    invariant every row: Int {
      every position: Int {
        has_pair(pairs, row, position)
          == any i in 0..at { is_posted(postings, keys[i], row, position) }
      }
    }

    postings[key].add_to(edit pairs)
  }

  Postings.of(pairs)
}

spec fn has_pair(pairs: [(Size, Position)], row: Int, position: Int) -> Bool {
  any pair in pairs { pair.0 == row and pair.1 == position }
}

fn Postings.add_to(self, edit pairs: List<(Size, Position)>) {
  claim every r: Int {
    every p: Int {
      has_pair(pairs, r, p) == (has_pair(old pairs, r, p) or @has(r, p))
    }
  }

  for at, row in @rows { pairs.push((row, @positions[at])) }
}

fn Postings.of(take pairs: List<(Size, Position)>) -> Postings {
  claim every r: Int {
    every p: Int { result.has(r, p) == has_pair(old pairs, r, p) }
  }

  pairs.sort()
  pairs.dedup()
  prove every r: Int {
    every p: Int { has_pair(pairs, r, p) == has_pair(old pairs, r, p) }
  }

  Postings { rows: pairs.map(pair => pair.0), positions: pairs.map(pair => pair.1) }
}

fn starting_with(sorted: [Text], prefix: Str) -> [Text] {
  proved require sorted.is_sorted()
  claim every word: Text {
    result.has(word) == (sorted.has(word) and word.starts_with(prefix))
  }

  claim if sorted.all_distinct(word => word) { result.all_distinct(word => word) }

  rest = sorted[sorted.partition_point(word => word < prefix)..]
  rest[..rest.partition_point(word => word.starts_with(prefix))]
}
