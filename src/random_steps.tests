// Draws steps for the model. There are few IDs, names and words, so that steps often meet.
import random { Rng }
import ./model { Entry, Step, Test }

pub const ids: List<Text> = ["a", "b", "c", "d", "e", "f"]

fn pick(edit rng: Rng, choices: [Text]) -> Text { copy choices[rng.below(choices.size)] }

fn verdict(edit rng: Rng) -> Text { pick(edit rng, ["true", "false", "mixed", "unproven"]) }

fn letters(edit rng: Rng, count: Size) -> Text {
  List.filled_by(count, _ => pick(edit rng, ["x", "x", "y", "z"])).join("")
}

fn phrase(edit rng: Rng) -> Text {
  count = [1, 1, 2, 3][rng.below(4)]
  List.filled_by(count, _ => pick(edit rng, ["x", "x", "x", "y", "z", "X", "X", "Y", "Z"])).join("")
}

fn entry(edit rng: Rng) -> Entry {
  count = rng.below(9)
  Entry { id: pick(edit rng, ids), verdict: verdict(edit rng), letters: letters(edit rng, count) }
}

fn query(edit rng: Rng, depth: Int) -> Test {
  match rng.below(if depth == 0 { 4 } else { 7 }) {
    0 => :phrase(phrase(edit rng))
    1 => :near(phrase(edit rng), rng.below(3), phrase(edit rng))
    2 => :before(phrase(edit rng), rng.below(3), phrase(edit rng))
    3 => :verdict(verdict(edit rng))
    4 => :negation(query(edit rng, depth - 1))
    5 => :both(query(edit rng, depth - 1), query(edit rng, depth - 1))
    else => :either(query(edit rng, depth - 1), query(edit rng, depth - 1))
  }
}

// Most of a merge's listed segments are among the `live` ones.
pub fn draw_step(edit rng: Rng, live: [Int]) -> Step {
  name = pick(edit rng, ["m", "n"])
  match rng.below(30) {
    0..=3 => :add(entry(edit rng))
    4..=5 => :retract(pick(edit rng, ids))
    6..=7 => :revise(entry(edit rng))
    8..=12 => :commit
    13 => :rollback
    14..=19 => :search(query(edit rng, 3))
    20 => :show(pick(edit rng, ids))
    21 => :segments
    22..=24 => {
      count = rng.below(4)
      :begin_merge(name, List.filled_by(count, _ => live.get(rng.below(live.size + 1)) else 1))
    }
    25..=27 => :end_merge(name)
    28 => :drop_merge(name)
    else => :checkpoint
  }
}

// Up to `most` words, from so many that more than ten can share a prefix.
pub fn draw_words(edit rng: Rng, most: Size) -> Text {
  choices = "aaabcdefghijkxyz".char_list()
  count = rng.below(most + 1)
  Text.from_chars(List.filled_by(count, _ => choices[rng.below(choices.size)]))
}
