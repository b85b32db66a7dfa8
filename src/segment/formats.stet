// A segment's file. Format 2 is written and read, and format 1 is only read.
part of segment

// The formats differ only in the rule that their `T` lines follow.
table header(rule: Rule) -> Str {
  :legacy  => "segment 1"
  :current => "segment 2"
}

// Returns the contents of the segment's file, in format 2.
pub fn Segment.encode(self) -> Text { encode_file(:current, @documents, @postings, @vocabulary) }

// Returns what its file would be in format 1. The two rules agree on ASCII, so that's indexed once.
fn Segment.encode_legacy(self) -> Text {
  if @documents.all(document => document.content.text.is_ascii()) {
    return encode_file(:legacy, @documents, @postings, @vocabulary)
  }

  (postings, _) = index_words(@documents, :legacy)
  encode_file(:legacy, @documents, postings, postings.keys().sorted())
}

fn encode_file(
  rule: Rule,
  documents: [Document],
  postings: Map<Text, Postings>,
  vocabulary: [Text],
) -> Text {
  var file = "{header(rule)}\n"
  for document in documents {
    file.add("D {document.number} {document.content.fields()}\n")
  }

  for word in vocabulary {
    file.add("T {word}")
    entry = postings[word]
    for at, row in entry.rows {
      if at > 0 and entry.rows[at - 1] == row {
        file.add(",{entry.positions[at]}")
      } else {
        file.add(" {documents[row].number}:{entry.positions[at]}")
      }
    }

    file.push('\n')
  }

  checksum = crc.crc32(0, file)
  file.add("E {checksum.hex(8)}\n")
  file
}

// Reads a segment's file, or returns none if it isn't well formed. The format and the `D` lines
// decide every other byte, so this indexes them afresh and compares. That checks the version and
// the CRC, and also that the word lists agree with the texts.
pub fn Segment.decode(file: [u8]) -> Segment? {
  claim if result is some(segment) {
    segment.encode().bytes == file or segment.encode_legacy().bytes == file
  }

  (first_line, some(body)) = (try file.utf8()).cut('\n') else return none
  var rest = body, documents = List<Document>()
  while rest.strip_prefix("D ") is some(fields) {
    (line, some(after)) = fields.cut('\n') else return none
    documents.push(try parse_document(line))
    rest = after
  }

  if not is_ascending(documents) { return none }
  segment = Segment(documents)
  expected = if first_line == header(:legacy) { segment.encode_legacy() } else { segment.encode() }
  if expected.bytes == file { segment } else { none }
}

// Reads `DOC ID VERDICT TEXT`.
fn parse_document(line: Str) -> Document? {
  (number, some(fields)) = line.cut(' ') else return none
  Document { number: try decimals.parse_positive(number), content: try Claim.parse(fields) }
}
