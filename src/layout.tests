// Segment 1 holds documents 1 and 2, and segment 2 holds 3. Document 1 is dead.
fn sample() -> Layout {
  var layout = Layout {}
  layout.commit(2, [])
  layout.commit(1, [1])
  layout
}

test "commits number their documents and segments consecutively" {
  var layout = sample()
  layout.commit(0, [3])
  expect layout.used == Counters { commit: 3, document: 3, segment: 2 }
  expect layout.segments[1] == [1, 2] and layout.segments[2] == [3] and layout.segments.size == 2
  expect layout.dead == Set.of([1, 3])
}

test "a document that's retracted during a merge stays stored and dead" {
  var layout = sample()
  layout.commit(0, [2])
  expect layout.install_merge([2, 1], Set.of([1]), 3)
  expect layout.segments.keys() == [3] and layout.segments[3] == [2, 3]
  expect layout.dead == Set.of([2]) and layout.used.segment == 3
}

test "a merge that keeps nothing makes no segment, and uses no number" {
  var layout = sample()
  layout.commit(0, [2])
  expect layout.install_merge([1], Set.of([1, 2]), each(some(3), none))
  expect layout.segments.keys() == [2] and layout.dead.is_empty() and layout.used.segment == 2
}

test "a bad merge is refused" {
  var layout = sample()
  expect not layout.install_merge([], Set(), 3)
  expect not layout.install_merge([1, 1], Set(), 3)
  expect not layout.install_merge([1, 9], Set(), 3)
  expect not layout.install_merge([1], Set.of([2]), 3)
  expect not layout.install_merge([2], Set.of([1]), 3)
  expect not layout.install_merge([2], Set(), none)
}

test "numbers go to 2^63-1" {
  top = Int.max_value()
  expect Counters { commit: top - 1, document: top - 2, segment: top - 1 }.can_commit(2)
  expect not Counters { document: top - 2 }.can_commit(3)
  expect not Counters { segment: top }.can_commit(1)
  expect not Counters { commit: top }.can_commit(0)
  expect Counters { document: top, segment: top }.can_commit(0)
}

test "numbers that disagree make no layout" {
  Layout { used, segments, dead } = sample()
  expect Layout.checked(used, segments, dead) == sample()
  expect Layout.checked(Counters { ..used, document: 2 }, segments, dead) is none
  expect Layout.checked(Counters { ..used, segment: 1 }, segments, dead) is none
  expect Layout.checked(used, Map.of_pairs([(1, [1, 2]), (2, [2, 3])]), dead) is none
  expect Layout.checked(used, segments, Set.of([4])) is none
  expect Layout.checked(used, Map.of_pairs([each((0, [1]), (1, [0]))]), Set()) is none
}
