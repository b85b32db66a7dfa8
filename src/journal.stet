// The journal's records: how they're written, and how they're replayed (R16).
import crc
import ./decimals
import ./layout { Counters, Layout, Number }

pub data Commit { number: Int, segment: Int?, count: Number, dead: List<Int> }
pub data Merge { output: Int?, inputs: List<Int>, purged: List<Int> }
pub data Snapshot { used: Counters, segments: List<Int>, dead: List<Int> }

pub type Record = commit(Commit) | merge(Merge) | snapshot(Snapshot)

// Says whether the record is a true account of how one layout became the other. Only its lists'
// members matter, and not their order.
pub spec fn Commit.leads(self, before: Layout, after: Layout) -> Bool {
  @number == before.used.commit + 1
    and after.used.commit == @number
    and after.used.document == before.used.document + @count
    and (@segment is none) == (@count == 0)
    and takes_next_number(@segment, before, after)
    and is_writable(@dead)
    and (every number: Int {
      after.segments.has(number) == (before.segments.has(number) or @segment == number)
    })
    and every document: Int {
      after.dead.has(document) == (before.dead.has(document) or @dead.has(document))
    }
}

pub spec fn Merge.leads(self, before: Layout, after: Layout) -> Bool {
  after.used.commit == before.used.commit
    and after.used.document == before.used.document
    and takes_next_number(@output, before, after)
    and @inputs.size > 0
    and is_writable(@inputs)
    and is_writable(@purged)
    and (every input in @inputs { before.segments.has(input) })
    and (every document in @purged { before.dead.has(document) })
    and (every number: Int {
      after.segments.has(number)
        == ((before.segments.has(number) and not @inputs.has(number)) or @output == number)
    })
    and every document: Int {
      after.dead.has(document) == (before.dead.has(document) and not @purged.has(document))
    }
}

pub spec fn Snapshot.describes(self, state: Layout) -> Bool {
  @used == state.used
    and is_writable(@segments)
    and is_writable(@dead)
    and (every number: Int { @segments.has(number) == state.segments.has(number) })
    and every document: Int { @dead.has(document) == state.dead.has(document) }
}

// A new segment takes the next number, and with no new segment none is used.
spec fn takes_next_number(segment: Int?, before: Layout, after: Layout) -> Bool {
  if segment is some(number) {
    number == before.used.segment + 1 and after.used.segment == number
  } else {
    after.used.segment == before.used.segment
  }
}

// A list that has a repeat, or a number below 1, would be read as damage.
pub spec fn is_writable(numbers: [Int]) -> Bool {
  layout.are_distinct(numbers) and every number in numbers { number > 0 }
}

// Returns the record as it goes in the journal, with its CRC and its LF. Its lists may be in any
// order.
pub fn Record.line(self) -> Text {
  payload = match self {
    :commit(Commit { number, segment, count, dead }) =>
      "C {number} {optional_text(segment)} {count} {list_text(dead)}"
    :merge(Merge { output, inputs, purged }) =>
      "M {optional_text(output)} {list_text(inputs)} {list_text(purged)}"
    :snapshot(Snapshot { used, segments, dead }) => {
      next = "{u64(used.document) + 1} {u64(used.segment) + 1}"
      "S {used.commit} {next} {list_text(segments)} {list_text(dead)}"
    }
  }

  "{checksum(payload)} {payload}\n"
}

fn checksum(payload: Str) -> Text { crc.crc32(0, payload).hex(8) }

fn optional_text(number: Int?) -> Text {
  if number is some(n) { "{n}" } else { "-" }
}

fn list_text(numbers: [Int]) -> Text {
  if numbers.is_empty() { "-" } else { numbers.sorted().map(n => "{n}").join(",") }
}

// What a journal's complete records add up to. `size` is where they end, and any torn bytes begin.
pub data Replay {
  used: Counters = Counters {},
  segments: Set<Int> = Set(),
  dead: Set<Int> = Set(),
  size: Size = 0,
}

pub spec fn Replay.describes(self, state: Layout) -> Bool {
  @used == state.used
    and (every number: Int { @segments.has(number) == state.segments.has(number) })
    and every document: Int { @dead.has(document) == state.dead.has(document) }
}

pub data Damaged {}

pub fn replay(journal: [u8]) -> Replay {
  var state = Replay {}
  while journal[state.size..].cut('\n') is (line, some(_)) {
    match parse_line(line) {
      :commit(commit) => state.apply_commit(commit)
      :merge(merge) => state.apply_merge(merge)
      :snapshot(snapshot) => {
        if state.size > 0 { fail Damaged {} }
        state = Replay.of(snapshot)
      }
    }

    state.size += line.size + 1
  }

  if not is_torn(journal[state.size..], is_first: state.size == 0) { fail Damaged {} }
  state
}

const kind_at = 9  // where a record's letter is, after its CRC and a space

// Says whether the bytes after the last LF count as a torn write, which is ignored. They do unless
// they show that no kill or power cut left them (R16). `is_first` says that no record precedes
// them.
fn is_torn(tail: [u8], is_first: Bool) -> Bool {
  // A checkpoint is renamed into place whole, so no kill can tear it.
  is_cut_checkpoint = is_first and tail.get(kind_at) == 'S'
  not is_cut_checkpoint and not has_changed_lf(tail)
}

// Says whether the bytes are a record with another byte for its LF.
fn has_changed_lf(tail: [u8]) -> Bool {
  last = tail.last() else return false

  // A power cut can leave a zero for the LF.
  if last == 0 { return false }

  // A kill can leave a whole record without its LF. By chance, its CRC may be right without its
  // last digit too, and that digit mustn't then be taken for a changed LF.
  is_record(tail[..tail.size - 1]) and not is_record(tail)
}

fn is_record(line: [u8]) -> Bool {
  _ = parse_line(line) catch Damaged(_) { return false }
  true
}

fn Replay.of(snapshot: Snapshot) -> Replay {
  claim every state: Layout {
    if snapshot.describes(state) { result.describes(state) }
  }

  Replay { used: snapshot.used, segments: Set.of(snapshot.segments), dead: Set.of(snapshot.dead) }
}

fn Replay.apply_commit(edit self, commit: Commit) {
  claim every before: Layout {
    every after: Layout {
      if (old self).describes(before) and commit.leads(before, after) {
        succeeds and @describes(after)
      }
    }
  }

  if @used.commit.checked_add(1) != commit.number { fail Damaged {} }

  @used.commit += 1
  @used.document = @used.document.checked_add(commit.count) else fail Damaged {}
  if commit.segment is some(number) { @add_segment(number) }
  @dead.extend(commit.dead)
}

fn Replay.apply_merge(edit self, merge: Merge) {
  claim every before: Layout {
    every after: Layout {
      if (old self).describes(before) and merge.leads(before, after) {
        succeeds and @describes(after)
      }
    }
  }

  if merge.inputs.is_empty() { fail Damaged {} }
  remove_each(edit @segments, merge.inputs)
  remove_each(edit @dead, merge.purged)
  if merge.output is some(number) { @add_segment(number) }
}

fn remove_each(edit set: Set<Int>, numbers: [Int]) {
  claim succeeds
    == (layout.are_distinct(numbers) and every number in numbers { (old set).has(number) })
  claim if succeeds {
    every number: Int {
      set.has(number) == ((old set).has(number) and not numbers.has(number))
    }
  }

  for at, number in numbers {
    invariant every other: Int {
      set.has(other) == ((old set).has(other) and not numbers[..at].has(other))
    }

    if not set.swap_remove(number) { fail Damaged {} }
  }
}

fn Replay.add_segment(edit self, number: Int) {
  if @used.segment.checked_add(1) != number { fail Damaged {} }
  @used.segment += 1
  @segments.add(number)
}

// Checks the line's CRC and all of its form. It's left to `replay` whether the record can follow
// those before it, such as whether a merge has live inputs.
fn parse_line(line: [u8]) -> Record {
  text = line.utf8() else fail Damaged {}
  (stated, some(payload)) = text.cut(' ') else fail Damaged {}
  if stated != checksum(payload) { fail Damaged {} }

  match payload.split(' ').list() {
    ["C", number, segment, count, dead] => {
      commit = Commit {
        number: parse_positive(number),
        segment: parse_optional(segment),
        count: parse_number(count),
        dead: parse_list(dead),
      }

      if commit.is_well_formed() { :commit(commit) } else { fail Damaged {} }
    }
    ["M", output, inputs, purged] => :merge(Merge {
      output: parse_optional(output),
      inputs: parse_list(inputs),
      purged: parse_list(purged),
    })
    ["S", commit, next_document, next_segment, segments, dead] => :snapshot(Snapshot {
      used: Counters {
        commit: parse_number(commit),
        document: number_before(next_document),
        segment: number_before(next_segment),
      },
      segments: parse_list(segments),
      dead: parse_list(dead),
    })
    else => fail Damaged {}
  }
}

// A commit has a segment exactly when it adds claims.
fn Commit.is_well_formed(self) -> Bool {
  // No true record is refused for this.
  claim every before: Layout {
    every after: Layout { result or not @leads(before, after) }
  }

  (@segment is none) == (@count == 0)
}

fn parse_number(field: Str) -> Number { decimals.parse(field) else fail Damaged {} }

fn parse_positive(field: Str) -> Int { decimals.parse_positive(field) else fail Damaged {} }

fn parse_optional(field: Str) -> Int? {
  if field == "-" { none } else { parse_positive(field) }
}

// Reads a next number, which is 2^63 once the last one has been used.
fn number_before(field: Str) -> Number {
  if not decimals.is_positive(field) { fail Damaged {} }
  next = field.to_u64() else fail Damaged {}
  Int.of(next - 1) else fail Damaged {}
}

fn parse_list(field: Str) -> List<Int> {
  if field == "-" { return [] }
  numbers = field.split(',').map(parse_positive)
  if any at in 1..numbers.size { numbers[at - 1] >= numbers[at] } { fail Damaged {} }
  numbers
}
