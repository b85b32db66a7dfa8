// Reads a line of the driver's input. The checks are made in the order of the spec's Failures.
import ./claims { Claim, ClaimText, Name }
import ./decimals
import ./lines
import ./query { Query }

const max_query_bytes = 65_536

pub type Operation =
  | add(Claim)
  | retract(Name)
  | revise(Claim)
  | commit
  | rollback
  | search(Query)
  | show(Name)
  | words(ClaimText)
  | suggest(ClaimText)
  | segments
  | begin_merge(Name, segments: List<Int>)
  | end_merge(Name)
  | drop_merge(Name)
  | checkpoint

// Each case's name is the word in its reply.
pub type BadLine = long | syntax | operation | missing | query

pub fn parse(line: [u8]) -> Operation {
  if line.size > lines.max_line_bytes { fail BadLine.long }
  (verb, rest) = (line.utf8() else fail BadLine.syntax).cut(' ')
  match verb {
    "add" => :add(parse_claim(rest))
    "retract" => :retract(parse_name(rest))
    "revise" => :revise(parse_claim(rest))
    "commit" => without_fields(:commit, rest)
    "rollback" => without_fields(:rollback, rest)
    "search" => :search(parse_query(rest))
    "show" => :show(parse_name(rest))
    "words" => :words(parse_text(rest))
    "suggest" => :suggest(parse_text(rest))
    "segments" => without_fields(:segments, rest)
    "merge" => parse_merge(rest else fail BadLine.operation)
    "checkpoint" => without_fields(:checkpoint, rest)
    else => fail BadLine.operation
  }
}

fn parse_merge(fields: Str) -> Operation {
  (verb, rest) = fields.cut(' ')
  match verb {
    "begin" => {
      (name, listed) = required(rest).cut(' ')
      :begin_merge(Name.of(name) else fail BadLine.syntax, parse_segments(listed))
    }
    "end" => :end_merge(parse_name(rest))
    "drop" => :drop_merge(parse_name(rest))
    else => fail BadLine.operation
  }
}

// A number above 2^63-1 is well formed, but is never live. Each different one becomes a negative
// number of its own, so the engine can still tell "listed twice" from "not live".
fn parse_segments(listed: Str?) -> List<Int> {
  fields = listed else return []
  var too_large = Map<Text, Int>()
  fields.split(' ').map(field => {
    if not decimals.is_positive(field) { fail BadLine.syntax }
    decimals.parse(field) else too_large.get_or_insert(field, -1 - too_large.size)
  })
}

// `rest` is what follows a space, or none if the line ended with no space.
fn required(rest: Str?) -> Str {
  if rest is some(text) and not text.is_empty() { text } else { fail BadLine.missing }
}

fn without_fields(take operation: Operation, rest: Str?) -> Operation {
  if rest is none { operation } else { fail BadLine.syntax }
}

fn parse_name(rest: Str?) -> Name { Name.of(required(rest)) else fail BadLine.syntax }

fn parse_claim(rest: Str?) -> Claim {
  fields = required(rest)
  (_, after_id) = fields.cut(' ')
  (_, after_verdict) = required(after_id).cut(' ')
  if required(after_verdict).size > claims.max_text_bytes { fail BadLine.long }
  Claim.parse(fields) else fail BadLine.syntax
}

fn parse_text(rest: Str?) -> ClaimText {
  text = required(rest)
  if text.size > claims.max_text_bytes { fail BadLine.long }
  ClaimText.of(text) else fail BadLine.syntax
}

fn parse_query(rest: Str?) -> Query {
  text = required(rest)
  if text.size > max_query_bytes { fail BadLine.long }
  query.parse(text) catch _ { fail BadLine.query }
}
