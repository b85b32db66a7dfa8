import ./samples { segment_of }

const sample_claims = "D 9 a true Tax, é tax!\nD 10 b mixed ...\nD 11 c false 5G  tax \n"
const sample_body = "segment 2\n" + sample_claims + "T 5g 11:0\nT e 9:1\nT tax 9:0,2 11:1\n"
const legacy_body = "segment 1\n" + sample_claims + "T 5g 11:0\nT tax 9:0,2 11:1\nT é 9:1\n"

// The CRCs come from zlib.
const sample_file = sample_body + "E 485f2103\n"
const legacy_file = legacy_body + "E 6f2aa7a7\n"

type Gap = Int where 1 <= it <= 1 << 40

fn sample() -> Segment {
  segment_of(9, ["a true Tax, é tax!", "b mixed ...", "c false 5G  tax "])
}

fn with_checksum(body: Str) -> Text { "{body}E {crc.crc32(0, body).hex(8)}\n" }

test "a segment's file has the spec's form, and reads back" {
  expect sample().encode() == sample_file
  expect Segment.decode(sample_file)?.documents == sample().documents
}

test "a file in format 1 gives the same segment, which is written in format 2" {
  expect Segment.decode(legacy_file)?.documents == sample().documents
  expect Segment.decode(legacy_file)?.encode() == sample_file
}

test "plain ASCII has the same lines in both formats, and there's no other format" {
  lines = each("", "D 1 a true Tax\nT tax 1:0\n")
  version = each("1", "2", "0", "3", "01", "12", "2 ", "")
  decoded = Segment.decode(with_checksum("segment {version}\n{lines}"))
  expect (decoded is not none) == (version is "1" | "2")
}

test "one format's word lists are refused in the other" {
  expect Segment.decode(with_checksum(legacy_body.replace("segment 1", "segment 2"))) is none
  expect Segment.decode(with_checksum(sample_body.replace("segment 2", "segment 1"))) is none
}

test "a segment of any claims reads back" (drafts: List<(Gap, Verdict, Text)>) {
  var documents = List<Document>(), number = 0
  for (gap, verdict, draft) in drafts {
    number += gap
    var text: Text = ""
    for char in draft.chars {
      text.push_char(if char < ' ' or char == '\u{7f}' { ' ' } else { char })
    }

    content = Claim { id: "c{number}", verdict, text: if text.is_empty() { " " } else { text } }
    documents.push(Document { number, content })
  }

  expect Segment.decode(Segment(documents).encode())?.documents == documents
  expect Segment.decode(Segment(documents).encode_legacy())?.documents == documents
}

test "characters that other formats take for line ends or marks are kept" {
  text = each("\u{85}", "a\u{2028}b", "\u{feff}a", "\u{10ffff}", " ", "E 00000000", "D 2 b true x")
  segment = segment_of(1, ["a true {text}"])
  expect Segment.decode(segment.encode())?.documents == segment.documents
}

test "a word's positions are found by row" {
  segment = sample()
  expect segment.postings["tax"].positions_in(0) == [0, 2]
  expect segment.postings["tax"].positions_in(1).is_empty()
  expect segment.postings["tax"].positions_in(2) == [1]
}

test "every change of one byte is refused" {
  sound = each(sample_file, legacy_file)
  for at, original in sound.bytes {
    var file = copy sound.bytes
    for byte in 0..256 {
      file[at] = u8(byte)
      expect (Segment.decode(file) is none) == (byte != original)
    }
  }
}

test "a file that's cut short or has more at its end is refused" {
  sound = each(sample_file, legacy_file)
  for size in 0..sound.size { expect Segment.decode(sound.bytes[..size]) is none }
  expect Segment.decode(sound + "\n") is none
}

test "a right CRC doesn't excuse a wrong form" {
  (right, wrong) = each(
    ("D 10", "D 010"),
    ("D 10", "D 9"),
    ("D 10", "D 12"),
    ("b mixed", "B mixed"),
    ("b mixed", "b maybe"),
    ("...", "\t"),
    ("9:0,2", "9:2,0"),
    ("11:1", "10:1"),
    ("T 5g 11:0\n", ""),
  )
  body = each(sample_body, legacy_body)
  expect Segment.decode(with_checksum(body)) is not none
  expect Segment.decode(with_checksum(body.replace(right, wrong))) is none
}
