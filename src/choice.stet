// Which segments to merge, when the caller lists none (R8).
import sorted { SortedMap }

// Distinct segment numbers, with their counts of visible claims. They're kept in R8's order, so
// that a choice doesn't have to look at them all.
pub type Candidates {
  pub readonly counts: Map<Int, Int> = Map(),      // by segment number
  order: SortedMap<(Int, Int), ()> = SortedMap(),  // by count and then by number
}
  claim @order.is_valid()
  claim every count: Int {
    every number: Int {
      @order.has((count, number)) == (@counts.get(number) == count)
    }
  }

pub fn Candidates.new() -> Candidates {
  claim result.counts.is_empty()

  Candidates {}
}

pub fn Candidates.has(self, number: Int) -> Bool { @counts.has(number) }

// Adds the segment, or changes its count.
pub fn Candidates.put(edit self, number: Int, count: Int) {
  claim @counts.get(number) == count
  claim every other: Int {
    other == number or @counts.get(other) == (old @counts).get(other)
  }

  @remove(number)
  @counts[number] = count
  _ = @order.put((count, number), ())
}

pub fn Candidates.remove(edit self, number: Int) {
  claim not @counts.has(number)
  claim every other: Int {
    other == number or @counts.get(other) == (old @counts).get(other)
  }

  if @counts.swap_remove(number) is some(count) { _ = @order.remove((count, number)) }
}

pub fn Candidates.remove_all(edit self, numbers: [Int]) {
  claim every number: Int {
    @counts.get(number) == if numbers.has(number) { none } else { (old @counts).get(number) }
  }

  for number in numbers { @remove(number) }
}

pub spec fn Candidates.is_ahead(self, number: Int, other: Int) -> Bool {
  @counts.get(number) is some(own)
    and @counts.get(other) is some(others)
    and (own < others or (own == others and number < other))
}

// Returns the numbers of the first two by count and then by number (P4).
pub fn Candidates.smallest_two(self) -> (Int, Int)? {
  claim (result is none) == every a, _ in @counts {
    every b, _ in @counts { a == b }
  }

  claim if result is some((first, second)) {
    @is_ahead(first, second) and every other, _ in @counts {
      other == first or other == second or @is_ahead(second, other)
    }
  }

  prove every number, count in @counts {
    @order.has((count, number)) and any entry in @order.entries() { entry.key == (count, number) }
  }

  prove every entry in @order.entries() {
    @order.has(entry.key) and @counts.get(entry.key.1) == entry.key.0
  }

  first = (try @order.first()).key
  var rest = @order.iter().greater_than(first)
  second = (try rest.next()).key
  (first.1, second.1)
}

test "the fewest visible claims win, and ties go to the lower number" {
  var candidates = Candidates()
  for (number, count) in [(9, 1), (4, 5), (7, 0), (2, 1)] { candidates.put(number, count) }
  expect candidates.smallest_two() == (7, 2)
  candidates.put(4, 0)
  expect candidates.smallest_two() == (4, 7)
  for number in [2, 4, 7] { candidates.remove(number) }
  expect candidates.smallest_two() is none and Candidates().smallest_two() is none
}
