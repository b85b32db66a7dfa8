// Chooses which words to suggest, and in what order (R19).

const max_listed = 10

// `count` is how many visible claims hold the word.
pub data Suggestion { word: Text, count: Int }

// Returns the first ten by count and then by word. It doesn't sort the others, which may be many.
pub fn best(counts: Map<Text, Int>) -> List<Suggestion> {
  var listed = List<Suggestion>()
  for word, count in counts {
    at = listed.partition_point(
      other => other.count > count or (other.count == count and other.word < word)
    )
    if at < max_listed {
      listed.insert(at, Suggestion { word, count })
      listed.truncate(max_listed)
    }
  }

  listed
}

test "the highest count comes first, and ties go in byte order" {
  counts: Map<Text, Int> =
    Map.of_pairs([("a𐐨", 1), ("a2", 1), ("aｚ", 1), ("az", 2), ("a10", 1), ("a", 1)])
  expect best(counts).map(each => each.word) == ["az", "a", "a10", "a2", "aｚ", "a𐐨"]
}

test "the best are the first ten of all the words, sorted" (drawn: List<(u8, u8)>) {
  counts = Map.of(drawn, ((name, count)) => ("w{name}", 1 + Int(count) % 3))
  all = counts.map((word, count) => (-count, copy word)).sorted()
  expect best(counts).map(each => (-each.count, copy each.word)) == all.first_items(10)
}
