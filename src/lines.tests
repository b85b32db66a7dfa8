fn sizes_of_lines(input: Str, chunk_size: Int) -> List<Int> {
  var splitter = Splitter(), sizes = List<Int>()
  for chunk in input.bytes.chunks(chunk_size) {
    splitter.feed(chunk, line => sizes.push(line.size))
  }

  splitter.end_line(line => sizes.push(line.size))
  sizes
}

test "lines are the same however the input arrives" {
  expect sizes_of_lines("\nabc\r\n\n\n \nde{each("", "\n")}", each(1..15)) == [4, 1, 2]
}

test "the rest of an overlong line is skipped" {
  input = "{"x".repeat(70_000)}\n{"x".repeat(300_000)}\nab"
  expect sizes_of_lines(input, each(999, 1 << 20)) == [70_000, 70_001, 2]
}
