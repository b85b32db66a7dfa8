import ./samples { journal_of }

type Positive = Int where it > 0

fn sample() -> Text {
  journal_of(["C 1 1 2 -", "C 2 2 1 1", "C 3 - 0 2", "M 3 1,2 1"])
}

fn read_back(record: Record) -> Record { parse_line(record.line().trim_suffix("\n")) }

// Cuts the record at each byte, as a kill can, and adds the zeros that a power cut can.
fn check_tearing(line: Str) {
  for size in 0..line.size {
    for zeros in [0, 1, line.size - size] {
      torn = concat([sample(), line.bytes[..size], List.filled(zeros, u8(0))])
      expect replay(torn) == replay(sample())
    }
  }
}

expect checksum("123456789") == "cbf43926"

test "records have the spec's form, with their lists in order" {
  expect Record.commit(Commit { number: 3, segment: none, count: 0, dead: [10, 9] }).line()
    == journal_of(["C 3 - 0 9,10"])
  expect Record.merge(Merge { output: 3, inputs: [2, 1], purged: [] }).line()
    == journal_of(["M 3 1,2 -"])
  expect Record.snapshot(Snapshot { used: Counters {}, segments: [], dead: [] }).line()
    == journal_of(["S 0 1 1 - -"])
}

test "a journal is replayed, and what follows its last LF is ignored" {
  whole = journal_of(["C 4 - 0 3"])
  not_utf8: [u8; 2] = [0xff, 0]
  torn = each(whole.bytes[..0], whole.bytes[..11], whole.trim_end().bytes, not_utf8[..])
  expect replay(concat([sample(), torn])) == Replay {
    used: Counters { commit: 3, document: 3, segment: 3 },
    segments: Set.of([3]),
    dead: Set.of([2]),
    size: sample().size,
  }
}

test "torn bytes are damage only if they begin the journal and have an S as their tenth" {
  expect replay(each("1234abcd S", "not a CRCS", "1234abcd S 0 1 1 - -")) fails Damaged {}
  expect replay(each("", "1234abcd ", "1234abcd C", "1234abcd s", "1234abc S 0", "1234abcde S"))
    == Replay {}
  expect replay(sample() + "1234abcd S 3") == replay(sample())
}

test "a snapshot of any counters reads back" (used: Counters) {
  expect replay(Record.snapshot(Snapshot { used, segments: [], dead: [] }).line()).used == used
}

test "any record reads back with its lists in order, unless its SEG and COUNT disagree" (
  number: Positive,
  segment: Positive?,
  used: Counters,
  some_numbers: Set<Positive>,
  other_numbers: Set<Positive>,
) {
  (first, second) = (some_numbers.map(n => Int(n)), other_numbers.map(n => Int(n)))
  for count in [used.document, 0, 1] {
    commit = Commit { number, segment, count, dead: first }
    if (segment is none) == (count == 0) {
      expect read_back(:commit(commit)) == :commit(Commit { ..commit, dead: first.sorted() })
    } else {
      expect read_back(:commit(commit)) fails Damaged {}
    }
  }

  expect read_back(:merge(Merge { output: segment, inputs: first, purged: second }))
    == :merge(Merge { output: segment, inputs: first.sorted(), purged: second.sorted() })
  expect read_back(:snapshot(Snapshot { used, segments: first, dead: second }))
    == :snapshot(Snapshot { used, segments: first.sorted(), dead: second.sorted() })
}

test "records may follow a snapshot" {
  state = replay(journal_of(["S 7 20 5 2,4 11", "C 8 5 3 12", "M - 2 11"]))
  expect state.used == Counters { commit: 8, document: 22, segment: 5 }
  expect state.segments == Set.of([4, 5]) and state.dead == Set.of([12])
}

test "a wrong CRC is damage, even in the last record" {
  for at in 0..sample().size - 1 {
    var journal = copy sample().bytes
    journal[at] ^= 0x20
    expect replay(journal) fails Damaged {}
  }
}

test "any change of one byte is damage, but for a zero in place of the last LF" {
  sound =
    each(sample(), journal_of(["C 1 1 1 -"]), journal_of(["S 7 20 5 2,4 11", "C 8 - 0 12,13"]))
  for at, was in sound.bytes {
    for byte in 0..256 {
      if byte == was or (byte == 0 and at == sound.size - 1) { continue }
      var journal = copy sound.bytes
      journal[at] = u8(byte)
      expect replay(journal) fails Damaged {}
    }
  }
}

test "a record that's torn anywhere is ignored" (
  number: Positive,
  segment: Positive?,
  numbers: Set<Positive>,
) {
  listed = numbers.map(n => Int(n))
  count = if segment is none { 0 } else { Int(number) }
  check_tearing(Record.commit(Commit { number, segment, count, dead: listed }).line())
  check_tearing(Record.merge(Merge { output: segment, inputs: [number], purged: listed }).line())
}

test "a record without its LF is torn, even if it has the same CRC without its last digit" {
  expect checksum("C 4 - 0 10036747250200000") == checksum("C 4 - 0 1003674725020000")
  check_tearing(journal_of(["C 4 - 0 10036747250200000"]))
}

test "bytes are still torn if they're a record and two more, or have a wrong CRC or form" {
  torn = each(
    journal_of(["C 4 - 0 3"]).replace("\n", "**"),
    journal_of([each("X 4", "C 4 - 0 03", "C 4 - 1 -", "C 4 4 0 -")]).replace("\n", "*"),
    "1234abcd C 4 - 0 3*",
  )
  expect replay(sample() + torn) == replay(sample())
}

test "a changed LF is damage even if the record couldn't follow the earlier ones" {
  record = journal_of([each("C 9 - 0 3", "M 4 - -", "S 3 4 4 3 2")])
  expect replay(sample() + record.replace("\n", "*")) fails Damaged {}
}

test "a record that has the wrong form is damage" {
  payload = each(
    "",
    "X 1",
    "C 1 1 1",
    "C 1 1 1 - ",
    "C 01 1 1 -",
    "C 1 - 1 -",
    "C 1 1 0 -",
    "C 1 1 3 2,1",
    "C 1 1 3 1,1",
    "C 1 1 3 0",
    "C 1 1 3 1,",
    "S 0 0 1 - -",
    "S 0 1 9223372036854775809 - -",
  )
  expect replay(journal_of([payload])) fails Damaged {}
}

test "a record that doesn't follow from the earlier ones is damage" {
  payload = each(
    "C 3 - 0 3",
    "C 5 - 0 3",
    "C 4 5 1 -",
    "C 4 4 9223372036854775807 -",
    "M 4 1 -",
    "M 4 - -",
    "M 4 3 1",
    "M 3 3 -",
    "S 3 4 4 3 2",
  )
  expect replay(sample() + journal_of([payload])) fails Damaged {}
}
