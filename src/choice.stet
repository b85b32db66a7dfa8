// Which segments to merge, when the caller lists none (R8).

pub data Candidate { number: Int, visible: Int }

spec fn is_ahead(a: Candidate, b: Candidate) -> Bool {
  a.visible < b.visible or (a.visible == b.visible and a.number < b.number)
}

spec fn have_distinct_numbers(candidates: [Candidate]) -> Bool {
  every i in 0..candidates.size {
    every j in 0..i { candidates[i].number != candidates[j].number }
  }
}

// Returns the first two by visible count and then by number (P4).
pub fn smallest_two(candidates: [Candidate]) -> (Candidate, Candidate)? {
  claim (result is none) == (candidates.size < 2)
  claim if have_distinct_numbers(candidates) and result is some((first, second)) {
    candidates.has(first)
      and candidates.has(second)
      and is_ahead(first, second)
      and every other in candidates { other == first or other == second or is_ahead(second, other) }
  }

  [first, second, ..] = candidates.sorted_by(each => (each.visible, each.number)) else return none
  (first, second)
}

test "the fewest visible claims win, and ties go to the lower number" {
  candidates =
    [(9, 1), (4, 5), (7, 0), (2, 1)].map(((number, visible)) => Candidate { number, visible })
  expect smallest_two(candidates) is some((first, second))
    and first.number == 7
    and second.number == 2
  expect smallest_two(candidates[..each(0, 1)]) is none
}
