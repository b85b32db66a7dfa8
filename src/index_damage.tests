// The journals of random sessions, cut short or out of date (R16).
import io
import random
import system { FakeDisk }
import ./fake_disk { copy_folder, refusal_of }
import ./index { Index, attempt, layout_of, live_segments }
import ./layout { Layout }
import ./random_steps { draw_step }

with Fs, Disk, FileInfo, FileControl = FakeDisk.new()

// What to expect of a folder whose journal is from when the layout was `earlier`, and whose
// segments are those of `latest`.
fn refusal_due(earlier: Layout, latest: Layout) -> Text? {
  if earlier.segments.keys().filter(number => not latest.segments.has(number)).min() is some(gone) {
    return "missing seg-{gone}"
  }

  next = earlier.used.segment + 1
  if latest.segments.keys().any(number => number > next) { "damaged journal" } else { none }
}

test "a checkpoint of any state is refused if it's cut anywhere after its S" (seed: u64) {
  var rng = random.new(seed), index = Index.open("db")
  for _ in 0..rng.below(60) {
    attempt(edit index, draw_step(edit rng, live_segments(index)))
  }

  index.checkpoint()
  index.close()
  whole = io.read("db/journal")
  Fs.files["db/commit.tmp"] = []
  for size in "01234567 S".size..whole.size {
    Fs.files["db/journal"] = copy whole[..size]
    expect refusal_of("db") == "damaged journal"
  }

  Fs.files["db/journal"] = whole
  expect refusal_of("db") is none
}

test "any earlier journal is refused if the segments show that it's old, and else opens" (
  seed: u64,
) {
  var rng = random.new(seed), index = Index.open("db"), history = Map<List<u8>, Layout>()
  for _ in 0..60 {
    history[io.read("db/journal")] = layout_of(index)
    attempt(edit index, draw_step(edit rng, live_segments(index)))
  }

  latest = layout_of(index)
  index.close()
  for records, earlier in history {
    copy_folder("db", "copy")
    Fs.files["copy/journal"] = concat([records, ["", "1234abcd C"][rng.below(2)]])
    Fs.files["copy/commit.tmp"] = []
    refusal = refusal_of("copy")
    expect refusal == refusal_due(earlier, latest)
    if refusal is none { expect layout_of(Index.open("copy")) == earlier }
  }
}
