// Kills, power cuts, disk failures and damaged files, tried on the real main.
import random
import server/scenarios {
  CommandResult, power_loss, read_file, read_file_bytes, run_command, write_file,
}
import sim { FaultKind }
import ./machine { expect_session, expect_stop, files, with_machine, write_segment }
import ./model { Entry, Model, Step }
import ./random_steps { draw_step, ids }

const moon: Str = "a false The moon landing was faked"
const tax: Str = "b true Tax cuts raise revenue"

fn input_of(steps: [Step]) -> Text { steps.map(step => "{step.line()}\n").join("") }

fn replies_after_reopening(take model: Model, steps: [Step]) -> Text {
  model.reopen()
  steps.map(step => "{model.reply(step)}\n").join("")
}

fn entry(id: Str, letters: Str) -> Entry { Entry { id, verdict: "true", letters } }

fn draw_session(seed: u64, edit model: Model) -> List<Step> {
  var rng = random.new(seed), steps = List<Step>()
  for _ in 0..40 {
    step = draw_step(edit rng, model.live_segments())
    _ = model.reply(step)
    steps.push(step)
  }

  steps
}

// Steps whose replies show all the committed state, apart from its counters.
fn survey() -> List<Step> {
  steps: List<Step> = [:segments, :search(:negation(:phrase("q"))), :search(:phrase("x"))]
  steps + ids.map(id => Step.show(id)) + [Step.suggest("x")]
}

// Runs the steps while Stet injects faults, and then reopens the folder. Its state has to be that
// of the acknowledged steps, with or without the one that was under way (R18). `model` is what the
// folder holds at the start.
fn check_recovery(steps: [Step], except: [FaultKind] = [], take model: Model = Model()) {
  run = simulate(except: except, () => run_command("db", input: input_of(steps)))
  acknowledged = run.stdout.lines()
  for at, reply in acknowledged {
    if steps[at] is :end_merge(name) and reply == "error storage" {
      expect model.reply(:drop_merge(name)) == "dropped {name}"
    } else {
      expect reply == model.reply(steps[at])
    }
  }

  if run.exit_code == 0 { expect acknowledged.size == steps.size }

  // Any `pending` replies before the step that was under way may not have been sent.
  var ahead = copy model
  for step in steps[acknowledged.size..] {
    if ahead.reply(step) != "pending" { break }
  }

  first = run_command("db", input: input_of(survey()))
  expect first.exit_code == 0
  expect files().all((path, _) => not path.ends_with(".tmp"))

  // What was shown has to outlast a power cut too, and the numbering has to go on from it.
  power_loss()
  further = survey() + [Step.add(entry("new", "x")), :commit, :segments]
  second = run_command("db", input: input_of(further)).stdout
  expect second.starts_with(first.stdout)
  expect second == replies_after_reopening(model, further)
    or second == replies_after_reopening(ahead, further)
}

test "P6: whatever fails, a claim that's retracted during merges stays withdrawn" with scenarios {
  set_time_limit(120s)
  with_machine(() => check_recovery([
    :add(entry("a", "xy")),
    :add(entry("b", "xz")),
    :add(entry("c", "x")),
    :commit,
    :add(entry("d", "x")),
    :retract("a"),
    :commit,
    :begin_merge("m", [1]),
    :begin_merge("n", [2]),
    :retract("b"),
    :revise(entry("d", "xx")),
    :commit,
    :end_merge("m"),
    :checkpoint,
    :end_merge("n"),
    :begin_merge("m", []),
    :retract("c"),
    :commit,
    :drop_merge("m"),
    :begin_merge("m", [4, 5]),
    :end_merge("m"),
  ]))
}

test "P6: whatever fails in a random session, each change is whole or absent" (seed: u64)
    with scenarios {
  set_time_limit(120s)
  var model = Model()
  steps = draw_session(seed, edit model)

  // Stet tries only so many faults for one input, which is about half of those in a session this
  // long. So the session is run once for the kills and power cuts, and once for the disk's errors.
  except = each<List<FaultKind>>([:error], [:crash, :power_loss])
  with_machine(() => check_recovery(steps, except))
}

test "P6: whatever fails while a folder is being recovered, nothing is lost" (seed: u64)
    with scenarios {
  set_time_limit(120s)
  var model = Model()
  earlier = draw_session(seed, edit model)
  model.reopen()
  with_machine(() => {
    expect run_command("db", input: input_of(earlier)).exit_code == 0

    // These are what a kill can leave behind.
    write_file("db/journal", concat([read_file_bytes("db/journal") else [], "1234abcd C"]))
    for name in ["seg-{model.next_segment()}", "commit.tmp", "merge-m.tmp"] {
      write_file("db/{name}", "left over")
    }

    check_recovery([:retract("a"), :commit], model: model)
  })
}

test "P7: a changed byte in a live segment stops the driver, and no file changes" with scenarios {
  with_machine(() => {
    expect_session([("add a true Tax é", "pending"), ("commit", "committed 1")])
    if each(false, true) {
      write_file("db/seg-1", "segment 1\nD 1 a true Tax é\nT tax 1:0\nT é 1:1\nE e7f5a991\n")
      expect_session([("search e", "hits 1 a")])
    }

    write_file("db/commit.tmp", "left over")
    write_file("db/journal", concat([read_file_bytes("db/journal") else [], "torn"]))
    sound = read_file_bytes("db/seg-1") else panic("the commit wrote it")
    for at in 0..sound.size {
      var damaged = copy sound
      damaged[at] ^= if at % 2 == 0 { 0x01 } else { 0x20 }
      write_file("db/seg-1", damaged)
      expect_stop("damaged seg-1")
    }
  })
}

test "a checkpoint that has lost its last byte is refused, and its segment is kept" with scenarios {
  with_machine(() => {
    expect_session([
      ("add {moon}", "pending"),
      ("commit", "committed 1"),
      ("checkpoint", "checkpointed"),
    ])
    expect read_file("db/journal") == "b3cbbd3b S 1 2 2 1 -\n"
    write_file("db/journal", "b3cbbd3b S 1 2 2 1 -")
    expect_stop("damaged journal")
  })
}

test "a last record that has its LF but holds zero bytes is refused" with scenarios {
  with_machine(() => {
    expect_session([
      ("add {moon}", "pending"),
      ("commit", "committed 1"),
      ("retract a", "pending"),
      ("commit", "committed 2"),
    ])
    var journal = read_file_bytes("db/journal") else panic("the commits wrote it")
    start = journal.find_or_end('\n') + 1
    for at in start..journal.size - 1 {
      journal[at] = 0
      write_file("db/journal", journal)
      expect_stop("damaged journal")
    }
  })
}

test "an old or emptied journal is refused, and the later segments are kept" with scenarios {
  with_machine(() => {
    expect_session([("add {moon}", "pending"), ("commit", "committed 1")])
    expect read_file("db/journal") == "38592b92 C 1 1 1 -\n"
    expect_session([
      ("retract a", "pending"),
      ("commit", "committed 2"),
      ("add {tax}", "pending"),
      ("commit", "committed 3"),
    ])
    expect_session([("add c mixed Moon rocks are rare", "pending"), ("commit", "committed 4")])
    write_file("db/journal", each("38592b92 C 1 1 1 -\n", ""))
    for _ in 0..2 { expect_stop("damaged journal") }
  })
}

test "an empty journal beside only segment 2 is refused" with scenarios {
  with_machine(() => {
    write_file("db/journal", "")
    write_segment(2, 1, [moon])
    expect_stop("damaged journal")
  })
}

test "a kill in the first commit leaves a folder that opens empty" with scenarios {
  with_machine(() => {
    write_file("db/journal", "38592b92 C 1 1")
    write_segment(1, 1, [moon])
    expect_session([
      ("segments", "segments"),
      ("add {tax}", "pending"),
      ("commit", "committed 1"),
      ("segments", "segments 1:1/1"),
      ("search moon OR tax", "hits 1 b"),
    ])
  })
}

test "a torn commit after a checkpoint is cut, and old inputs and its segment go" with scenarios {
  with_machine(() => {
    write_file("db/journal", "a0f5ab84 S 2 3 4 3 -\n6726b5cb C 3 4 ")
    write_segment(1, 1, [moon])
    write_segment(2, 2, [tax])
    write_segment(3, 1, [moon, tax])
    write_segment(4, 3, ["c mixed Moon rocks are rare"])
    expect_session([
      ("segments", "segments 3:2/2"),
      ("search moon", "hits 1 a"),
      ("add d true Moon dust", "pending"),
      ("commit", "committed 3"),
      ("segments", "segments 3:2/2 4:1/1"),
      ("search moon", "hits 2 a d"),
    ])
    expect files().keys().filter(path => path.contains("db/")).size == 3
  })
}

test "an old journal whose segment has been merged away names that segment" with scenarios {
  with_machine(() => {
    write_file("db/journal", "38592b92 C 1 1 1 -\n")
    write_segment(3, 1, [moon, tax])
    expect_stop("missing seg-1")
  })
}

test "a subfolder, or a name that's only like a segment's, is no sign of damage" with scenarios {
  with_machine(() => {
    write_file("db/journal", "38592b92 C 1 1 1 -\n")
    write_segment(1, 1, [moon])
    for name in ["seg-9/notes", "seg-09", "seg-9.bak"] { write_file("db/{name}", "mine\n") }
    before = files()
    expect_session([("search moon", "hits 1 a")])
    expect files() == before
  })
}

test "a last record whose LF is changed is refused, ahead of a damaged segment" with scenarios {
  (journal, live) = each(
    ("38592b92 C 1 1 1 -\nb9627df4 C 2 - 0 1*", 1),
    ("38592b92 C 1 1 1 -\t", 1),
    ("38592b92 C 1 1 1 -\n313d7d59 M 2 1 - ", 2),
    ("b3cbbd3b S 1 2 2 1 -\nb9627df4 C 2 - 0 17", 1),
  )
  with_machine(() => {
    write_file("db/journal", journal)
    write_segment(live, 1, [moon])
    for _ in 0..2 { expect_stop("damaged journal") }
    write_file("db/seg-{live}", "damaged too")
    expect_stop("damaged journal")
  })
}

test "a last record that has a zero or nothing for its LF is dropped as torn" with scenarios {
  with_machine(() => {
    write_file("db/journal", "38592b92 C 1 1 1 -\nb9627df4 C 2 - 0 1{each("\u{0}", "")}")
    write_segment(1, 1, [moon])
    expect_session([
      ("show a", "claim {moon}"),
      ("segments", "segments 1:1/1"),
      ("add b true Tax cuts", "pending"),
      ("commit", "committed 2"),
      ("merge begin m", "merging m 1 2"),
      ("retract a", "pending"),
      ("commit", "committed 3"),
      ("merge end m", "merged 3 claims 2 purged 0"),
    ])
    expect_session([
      ("search moon OR tax", "hits 1 b"),
      ("retract b", "pending"),
      ("commit", "committed 4"),
      ("merge begin m 3", "merging m 3"),
      ("merge end m", "merged - claims 0 purged 2"),
      ("segments", "segments"),
    ])
  })
}
