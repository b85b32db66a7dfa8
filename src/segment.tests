import ./samples { segment_of }

const sample_body = "segment 1\nD 9 a true Tax, é tax!\nD 10 b mixed ...\nD 11 c false 5G  tax \n"
  + "T 5g 11:0\nT tax 9:0,2 11:1\nT é 9:1\n"

// The CRC comes from zlib.
const sample_file = sample_body + "E 6f2aa7a7\n"

fn sample() -> Segment {
  segment_of(9, ["a true Tax, é tax!", "b mixed ...", "c false 5G  tax "])
}

fn with_checksum(body: Str) -> Text { "{body}E {crc.crc32(0, body).hex(8)}\n" }

test "a segment's file has the spec's form, and reads back" {
  expect sample().encode() == sample_file
  expect Segment.decode(sample_file)?.documents == sample().documents
}

type Gap = Int where 1 <= it <= 1 << 40

test "a segment of any claims reads back" (drafts: List<(Gap, Verdict, Text)>) {
  var documents = List<Document>(), number = 0
  for (gap, verdict, draft) in drafts {
    number += gap
    var text: Text = ""
    for char in draft.chars {
      text.push_char(if char < ' ' or char == '\u{7f}' { ' ' } else { char })
    }

    content = Claim { id: "c{number}", verdict, text: if text.is_empty() { " " } else { text } }
    documents.push(Document { number, content })
  }

  expect Segment.decode(Segment(documents).encode())?.documents == documents
}

test "characters that other formats take for line ends or marks are kept" {
  text = each("\u{85}", "a\u{2028}b", "\u{feff}a", "\u{10ffff}", " ", "E 00000000", "D 2 b true x")
  segment = segment_of(1, ["a true {text}"])
  expect Segment.decode(segment.encode())?.documents == segment.documents
}

test "a word's positions are found by row" {
  segment = sample()
  expect segment.postings["tax"].positions_in(0) == [0, 2]
  expect segment.postings["tax"].positions_in(1).is_empty()
  expect segment.postings["tax"].positions_in(2) == [1]
}

test "every change of one byte is refused" {
  for at, original in sample_file.bytes {
    var file = copy sample_file.bytes
    for byte in 0..256 {
      file[at] = u8(byte)
      expect (Segment.decode(file) is none) == (byte != original)
    }
  }
}

test "a file that's cut short or has more at its end is refused" {
  for size in 0..sample_file.size { expect Segment.decode(sample_file.bytes[..size]) is none }
  expect Segment.decode(sample_file + "\n") is none
}

test "a right CRC doesn't excuse a wrong form" {
  (right, wrong) = each(
    ("segment 1", "segment 2"),
    ("D 10", "D 010"),
    ("D 10", "D 9"),
    ("D 10", "D 12"),
    ("b mixed", "B mixed"),
    ("b mixed", "b maybe"),
    ("...", "\t"),
    ("9:0,2", "9:2,0"),
    ("11:1", "10:1"),
    ("T 5g 11:0\n", ""),
  )
  expect Segment.decode(with_checksum(sample_body)) is not none
  expect Segment.decode(with_checksum(sample_body.replace(right, wrong))) is none
}
