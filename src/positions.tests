fn starts_of(lists: List<List<Position>>) -> List<Position> {
  phrase_starts(lists.map(list => list[..]))
}

fn word_at(take starts: List<Position>) -> Occurrences { Occurrences { starts, length: 1 } }

test "a phrase starts where each word follows the last" {
  expect starts_of([[0, 4]]) == [0, 4]
  expect starts_of([[0, 4, 9], [1, 6, 10], [2, 3, 11]]) == [0, 9]
  expect starts_of([[0, 1, 2], [0, 1, 2]]) == [0, 1]
  expect starts_of([[0], []]).is_empty()
  expect starts_of([[65_535], [0]]).is_empty()
}

test "the spec's example: tax cuts raise state tax revenue" {
  expect are_near(word_at([1]), word_at([3]), 1, is_ordered: false)
  expect not are_near(word_at([1]), word_at([3]), 0, is_ordered: false)
  expect not are_near(word_at([0, 4]), word_at([0, 4]), 2, is_ordered: false)
  expect are_near(word_at([0, 4]), word_at([0, 4]), 3, is_ordered: false)
}

test "order matters only when it's asked for" {
  expect are_near(word_at([5]), word_at([9, 4]), 0, is_ordered: false)
  expect not are_near(word_at([5]), word_at([9, 4]), 0, is_ordered: true)
}

test "overlapping occurrences never count" {
  pair = Occurrences { starts: [0], length: 2 }
  expect not are_near(pair, word_at([0, 1]), 1000, is_ordered: false)
  expect are_near(pair, word_at([2]), 0, is_ordered: true)
}
