// Chooses which words to suggest, and in what order (R19).

const max_listed = 10

// `count` is how many visible claims hold the word.
pub data Suggestion { word: Text, count: Int }

// The highest count comes first, and ties go in byte order.
pub spec fn Suggestion.is_before(self, word: Str, count: Int) -> Bool {
  if @count == count { @word < word } else { @count > count }
}

// Says whether there are at most ten, in order, and no word is there twice.
pub spec fn are_ranked(listed: [Suggestion]) -> Bool {
  listed.size <= 10 and every i, later in listed {
    every j in 0..i {
      listed[j].word != later.word and listed[j].is_before(later.word, later.count)
    }
  }
}

// Says whether the word is listed, or else ten that come before it are.
pub spec fn account_for(listed: [Suggestion], word: Str, count: Int) -> Bool {
  (any each in listed { each.word == word })
    or (listed.size == 10 and every each in listed { each.is_before(word, count) })
}

// Returns the first ten by count and then by word. It doesn't sort the others, which may be many.
pub fn best(counts: Map<Text, Int>) -> List<Suggestion> {
  claim are_ranked(result)
  claim every each in result { counts.get(each.word) == each.count }
  claim every word, count in counts { account_for(result, word, count) }

  var listed = List<Suggestion>()
  for word, count in counts {
    // The list stays in order, so it can be searched by halves.
    invariant are_ranked(listed)
    invariant every each in listed {
      counts.get(each.word) == each.count and not _rest.has(each.word)
    }

    // A word that has dropped out never has to come back.
    invariant every w, c in counts { _rest.has(w) or account_for(listed, w, c) }

    at = listed.partition_point(
      other => other.count > count or (other.count == count and other.word < word)
    )
    if at < max_listed {
      listed.insert(at, Suggestion { word, count })
      listed.truncate(max_listed)
    }
  }

  listed
}

test "the highest count comes first, and ties go in byte order" {
  counts: Map<Text, Int> =
    Map.of_pairs([("a𐐨", 1), ("a2", 1), ("aｚ", 1), ("az", 2), ("a10", 1), ("a", 1)])
  expect best(counts).map(each => each.word) == ["az", "a", "a10", "a2", "aｚ", "a𐐨"]
}

test "the best are the first ten of all the words, sorted" (drawn: List<(u8, u8)>) {
  counts = Map.of(drawn, ((name, count)) => ("w{name}", 1 + Int(count) % 3))
  all = counts.map((word, count) => (-count, copy word)).sorted()
  expect best(counts).map(each => (-each.count, copy each.word)) == all.first_items(10)
}
