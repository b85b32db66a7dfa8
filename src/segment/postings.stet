// Where a word occurs in a segment.
part of segment

// Every occurrence of one word or prefix, by row and then by position. A row is an index into a
// segment's documents, and is repeated for each of its positions.
pub type Postings {
  pub readonly rows: List<Size> = [],
  pub readonly positions: List<Position> = [],
}
  claim @rows.size == @positions.size
  claim every i in 0..@rows.size {
    every j in 0..i { is_earlier(@rows[j], @positions[j], @rows[i], @positions[i]) }
  }

spec fn is_earlier(row: Int, position: Int, other_row: Int, other_position: Int) -> Bool {
  row < other_row or (row == other_row and position < other_position)
}

pub spec fn Postings.has(self, row: Int, position: Int) -> Bool {
  any at in 0..@rows.size {
    @rows[at] == row and @positions.get(at) is some(p) and p == position
  }
}

spec fn Postings.ends_before(self, row: Int, position: Int) -> Bool {
  every at in 0..@rows.size { is_earlier(@rows[at], @positions[at], row, position) }
}

fn Postings.push(edit self, row: Size, position: Position) {
  proved require @ends_before(row, position)
  claim every r: Int {
    every p: Int {
      @has(r, p) == ((old self).has(r, p) or (r == row and p == position))
    }
  }

  @rows.push(row)
  @positions.push(position)
}

pub spec fn is_posted(postings: Map<Text, Postings>, word: Str, row: Int, position: Int) -> Bool {
  postings.get(word) is some(entry) and entry.has(row, position)
}

pub fn Postings.positions_in(self, row: Size) -> [Position] {
  claim positions.is_ascending(result)
  claim every position: Int { positions.includes(result, position) == @has(row, position) }

  start = @rows.partition_point(other => other < row)
  @positions[start..@rows.partition_point(other => other <= row)]
}
