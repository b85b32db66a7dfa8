// Where phrases occur in one claim, and whether two of them are close together (R14).

// A word's place in its claim. The text with the most, "a°a°…a", has 43,691 words.
pub type Position = u16

pub spec fn is_ascending(positions: [Position]) -> Bool {
  every i in 0..positions.size {
    every j in 0..i { positions[j] < positions[i] }
  }
}

pub spec fn includes(positions: [Position], wanted: Int) -> Bool {
  any position in positions { position == wanted }
}

// Returns where a phrase starts, given the positions of each of its words (P2).
pub fn phrase_starts(lists: [[Position]]) -> List<Position> {
  require lists.size > 0
  proved require every list in lists { is_ascending(list) }
  claim is_ascending(result)
  claim every start: Int {
    includes(result, start) == every i in 0..lists.size { includes(lists[i], start + i) }
  }

  var starts = copy lists[0]
  for offset in 1..lists.size {
    // `starts` is the answer for the phrase's first `offset` words.
    invariant is_ascending(starts) and every start: Int {
      includes(starts, start) == every i in 0..offset { includes(lists[i], start + i) }
    }

    starts = followed_by(starts, lists[offset], offset)
  }

  starts
}

// Returns the starts that have one of `positions` exactly `offset` words on.
fn followed_by(starts: [Position], positions: [Position], offset: Size) -> List<Position> {
  claim if is_ascending(starts) and is_ascending(positions) {
    is_ascending(result) and every start: Int {
      includes(result, start) == (includes(starts, start) and includes(positions, start + offset))
    }
  }

  var kept = List<Position>(), next = 0
  for at, start in starts {
    invariant if is_ascending(starts) and is_ascending(positions) {
      is_ascending(kept)
        and (every i in at..starts.size {
          every j in 0..next { positions[j] < starts[i] + offset }
        })
        and every s: Int {
          includes(kept, s) == (includes(starts[..at], s) and includes(positions, s + offset))
        }
    }

    wanted = Int(start) + offset
    while next < positions.size and positions[next] < wanted { next += 1 }
    if next < positions.size and positions[next] == wanted { kept.push(start) }
  }

  kept
}

// Where one phrase starts in a claim, in any order, and how many words it has.
pub data Occurrences { starts: List<Position>, length: Length }

pub type Length = Size where it > 0

// R14, for a phrase of `length` words at `first` and another at `second`.
pub spec fn is_before(first: Int, length: Int, second: Int, max_gap: Int) -> Bool {
  end = first + length - 1
  0 <= second - end - 1 <= max_gap
}

// Says whether some pair has at most `max_gap` words between its two phrases (P3).
pub fn are_near(left: Occurrences, right: Occurrences, max_gap: Int, is_ordered: Bool) -> Bool {
  claim result == any l in left.starts {
    any r in right.starts {
      is_before(l, left.length, r, max_gap)
        or (not is_ordered and is_before(r, right.length, l, max_gap))
    }
  }

  any_before(left, right.starts, max_gap)
    or (not is_ordered and any_before(right, left.starts, max_gap))
}

fn any_before(first: Occurrences, second: [Position], max_gap: Int) -> Bool {
  claim result == any f in first.starts {
    any s in second { is_before(f, first.length, s, max_gap) }
  }

  ordered = second.sorted()
  for start in first.starts {
    after = Int(start) + first.length
    nearest = ordered.partition_point(other => other < after)
    if nearest < ordered.size and Int(ordered[nearest]) - after <= max_gap { return true }
  }

  false
}
