// Helpers that several modules' tests use.
import crc
import ./claims { Claim }
import ./segment { Document, Segment }

// Takes `ID VERDICT TEXT`.
pub fn claim_of(fields: Str) -> Claim { Claim.parse(fields) else panic("a sample is well formed") }

// Numbers the claims consecutively from `first`.
pub fn segment_of(first: Int, lines: [Str]) -> Segment {
  Segment(List.filled_by(lines.size, at => Document {
    number: first + at,
    content: claim_of(lines[at]),
  }))
}

// Returns a journal that has these payloads, each with its right CRC.
pub fn journal_of(payloads: [Str]) -> Text {
  payloads.map(payload => "{crc.crc32(0, payload).hex(8)} {payload}\n").join("")
}
