// The query language: its tokens (R12) and its grammar (R13).
import ./claims { Verdict }
import ./decimals
import ./words

const max_nesting = 100
const max_gap = 1000
const run_ends = ascii_set(" ()\"")
const curly_open = "“"
const curly_close = "”"

// A prefix matches any one word that begins with it, itself included.
pub data Term { word: Text, is_prefix: Bool = false }

pub type Phrase = List<Term> where it.size > 0

pub data Proximity { max_gap: Int, is_ordered: Bool }

pub type Query =
  | any_of(List<Query>)
  | all_of(List<Query>)
  | negation(Query)
  | verdict(Verdict)
  | phrase(Phrase)
  | near(Phrase, Proximity, Phrase)

pub data BadQuery {}

type Token =
  | open
  | close
  | and_operator
  | or_operator
  | not_operator
  | proximity(Proximity)
  | verdict(Verdict)
  | phrase(Phrase)

pub fn parse(text: Str) -> Query {
  var parser = Parser { tokens: scan(text) }
  query = parser.read_or(0)
  if parser.tokens.size > 0 { fail BadQuery {} }
  query
}

fn scan(text: Str) -> Deque<Token> {
  var tokens = Deque<Token>(), rest = text

  // A “ in this many bytes at the end has no ” after it, so it's mere punctuation.
  unclosed_size = (text.cut_last_text(curly_close).1 else text).size
  while not rest.is_empty() {
    match rest[0] {
      ' ' => rest = rest[1..]
      '(' | ')' => {
        tokens.push_back(if rest[0] == '(' { :open } else { :close })
        rest = rest[1..]
      }
      '"' => {
        (quoted, some(after)) = rest[1..].cut('"') else fail BadQuery {}
        tokens.push_back(phrase_token(quoted) else fail BadQuery {})
        rest = after
      }
      _ if opens_curly_phrase(rest, unclosed_size) => {
        (quoted, after) = rest[curly_open.size..].cut_text(curly_close)
        tokens.push_back(phrase_token(quoted) else fail BadQuery {})
        rest = after else panic("a closing quote follows")
      }
      else => {
        end = run_size(rest, unclosed_size)
        if run_token(rest[..end]) is some(token) { tokens.push_back(token) }
        rest = rest[end..]
      }
    }
  }

  tokens
}

fn opens_curly_phrase(rest: [u8], unclosed_size: Size) -> Bool {
  rest.size > unclosed_size and rest.starts_with(curly_open)
}

fn run_size(rest: [u8], unclosed_size: Size) -> Size {
  for at, byte in rest {
    if run_ends.has(byte) or opens_curly_phrase(rest[at..], unclosed_size) { return at }
  }

  rest.size
}

// Returns none for a run without words, which is skipped.
fn run_token(run: Str) -> Token? {
  if run == "AND" { return :and_operator }
  if run == "OR" { return :or_operator }
  if run == "NOT" { return :not_operator }
  if run.strip_prefix("NEAR/") is some(gap) { return proximity_token(gap, is_ordered: false) }
  if run.strip_prefix("BEFORE/") is some(gap) { return proximity_token(gap, is_ordered: true) }
  if run.strip_prefix("verdict:") is some(word) {
    return :verdict(Verdict.parse(word) else fail BadQuery {})
  }

  phrase_token(run)
}

fn proximity_token(digits: Str, is_ordered: Bool) -> Token {
  gap = decimals.parse(digits) else fail BadQuery {}
  if gap > max_gap { fail BadQuery {} }
  :proximity(Proximity { max_gap: gap, is_ordered })
}

fn phrase_token(text: Str) -> Token? {
  folded = words.fold(text)
  var runs = words.Runs(folded), terms = List<Term>()
  while runs.next() is some(word) {
    terms.push(Term { word, is_prefix: runs.rest.starts_with("*") })
  }

  :phrase(try Phrase.of(terms))
}

// Each method reads one rule of the grammar. `nesting` counts the parentheses that are open, which
// are the only cause of recursion: chains of AND, OR and NOT are read by loops.
type Parser { tokens: Deque<Token> }

fn Parser.eat(edit self, token: Token) -> Bool {
  if @tokens.first() != token { return false }
  _ = @tokens.pop_front()
  true
}

fn Parser.read_or(edit self, nesting: Int) -> Query {
  var parts: List<Query> = [@read_and(nesting)]
  while @eat(:or_operator) { parts.push(@read_and(nesting)) }
  if parts.size == 1 { parts.remove(0) } else { :any_of(parts) }
}

fn Parser.read_and(edit self, nesting: Int) -> Query {
  var parts: List<Query> = [@read_not(nesting)]
  while @tokens.first() is some(next) and next is not :or_operator | :close {
    _ = @eat(:and_operator)
    parts.push(@read_not(nesting))
  }

  if parts.size == 1 { parts.remove(0) } else { :all_of(parts) }
}

fn Parser.read_not(edit self, nesting: Int) -> Query {
  var is_negated = false
  while @eat(:not_operator) { is_negated = not is_negated }
  query = @read_primary(nesting)
  if is_negated { :negation(query) } else { query }
}

fn Parser.read_primary(edit self, nesting: Int) -> Query {
  match take @tokens.pop_front() {
    some(:open) if nesting < max_nesting => {
      query = @read_or(nesting + 1)
      if not @eat(:close) { fail BadQuery {} }
      query
    }
    some(:verdict(verdict)) => :verdict(verdict)
    some(:phrase(left)) => {
      some(:proximity(proximity)) = @tokens.first() else return :phrase(left)
      _ = @tokens.pop_front()
      some(:phrase(right)) = @tokens.pop_front() else fail BadQuery {}
      :near(left, proximity, right)
    }
    else => fail BadQuery {}
  }
}
