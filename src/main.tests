// These tests run the real main on a simulated machine.
import random { Rng }
import server/scenarios {
  CommandResult, becomes_true, run_command, read_file, start_command, write_file,
}
import ./machine { expect_session, expect_stop, with_machine }
import ./model { Entry, Model, Step, in_format_1 }
import ./random_steps { draw_step, draw_words }

// Compares the replies with the model's. `expand` gives the steps to take for each one that's
// drawn.
fn check_against_model(seed: u64, expand: fn(edit Rng, Step) -> List<Step>) {
  var rng = random.new(seed), model = Model()
  with_machine(
    () => for _ in 0..4 {
      var input = "", output = ""
      for _ in 0..80 {
        drawn = draw_step(edit rng, model.live_segments())
        for step in expand(edit rng, drawn) {
          input.add("{step.line()}\n")
          output.add("{model.reply(step)}\n")
        }
      }

      expect run_command("db", input: input) == CommandResult { stdout: output }
      model.reopen()

      // The next run finds both formats.
      for number in model.live_segments() {
        file = read_file("db/seg-{number}") else panic("it's live")
        if rng.below(2) == 0 { write_file("db/seg-{number}", in_format_1(file)) }
      }
    }
  )
}

// Gives a new claim more words, and asks for suggestions after the step.
fn with_suggestion(edit rng: Rng, step: Step) -> List<Step> {
  letters = draw_words(edit rng, 16)
  wordier: Step = match step {
    :add(entry) => :add(Entry { ..entry, letters })
    :revise(entry) => :revise(Entry { ..entry, letters })
    else => step
  }

  [wordier, :suggest(draw_words(edit rng, 3))]
}

test "commits, merges and checkpoints carry over from one run to the next" with scenarios {
  with_machine(() => {
    expect_session([
      ("add c1 false The moon landing was faked", "pending"),
      ("add c2 true Vaccines do not cause autism", "pending"),
      ("commit", "committed 1"),
      ("search moon", "hits 1 c1"),
      (`search "cause autism"`, "hits 1 c2"),
      ("search verdict:false OR autism", "hits 2 c1 c2"),
    ])
    expect_session([
      ("search the AND NOT autism", "hits 1 c1"),
      ("retract c1", "pending"),
      ("search moon", "hits 1 c1"),
      ("commit", "committed 2"),
      ("search moon", "hits 0"),
      ("segments", "segments 1:1/2"),
    ])
    expect_session([
      ("add c3 mixed Moon rocks cause debate", "pending"),
      ("commit", "committed 3"),
      ("merge begin m 1 2", "merging m 1 2"),
      ("retract c2", "pending"),
      ("commit", "committed 4"),
      ("add c2 unproven Autism rates rose", "pending"),
      ("commit", "committed 5"),
      ("merge end m", "merged 4 claims 2 purged 1"),
      ("segments", "segments 3:1/1 4:1/2"),
      ("search cause", "hits 1 c3"),
      ("search autism", "hits 1 c2"),
    ])
    expect_session([
      ("segments", "segments 3:1/1 4:1/2"),
      ("search NOT moon", "hits 1 c2"),
      ("merge begin x", "merging x 3 4"),
      ("merge end x", "merged 5 claims 2 purged 1"),
      ("segments", "segments 5:2/2"),
      ("checkpoint", "checkpointed"),
      ("search moon OR autism", "hits 2 c3 c2"),
      ("show c2", "claim c2 unproven Autism rates rose"),
    ])
    expect_session([
      ("segments", "segments 5:2/2"),
      ("revise c3 false Moon rocks are cheese", "pending"),
      ("commit", "committed 6"),
      ("search moon OR autism", "hits 2 c2 c3"),
      ("search debate", "hits 0"),
      ("segments", "segments 5:1/2 6:1/1"),
    ])
  })
}

test "pending changes keep their order, and outlast a checkpoint but not a rollback"
    with scenarios {
  with_machine(() => expect_session([
    ("add a true moon one", "pending"),
    ("add b true moon two", "pending"),
    ("revise a false moon three", "pending"),
    ("commit", "committed 1"),
    ("search moon", "hits 2 b a"),
    ("retract b", "pending"),
    ("add c true moon", "pending"),
    ("rollback", "rolled back"),
    ("commit", "nothing"),
    ("retract b", "pending"),
    ("add b mixed moon again", "pending"),
    ("checkpoint", "checkpointed"),
    ("show b", "claim b true moon two"),
    ("commit", "committed 2"),
    ("search moon", "hits 2 a b"),
    ("segments", "segments 1:1/2 2:1/1"),
  ]))
}

test "a merge's refusals come in order, and a drop frees its name and segments" with scenarios {
  with_machine(() => expect_session([
    ("add a true x", "pending"),
    ("add b true x", "pending"),
    ("commit", "committed 1"),
    ("add c true x", "pending"),
    ("commit", "committed 2"),
    ("add d true x", "pending"),
    ("commit", "committed 3"),
    ("merge begin m", "merging m 2 3"),
    ("merge begin m 9 9", "error exists"),
    ("merge begin n 9 9", "error syntax"),
    ("merge begin n 2 9", "error unknown"),
    ("merge begin n 1 2", "error busy"),
    ("merge begin n", "error few"),
    ("merge drop m", "dropped m"),
    ("merge drop m", "error unknown"),
    ("retract a", "pending"),
    ("commit", "committed 4"),
    ("merge begin m", "merging m 1 2"),
    ("merge begin n 3", "merging n 3"),
    ("merge end n", "merged 4 claims 1 purged 0"),
    ("merge end m", "merged 5 claims 2 purged 1"),
    ("search x", "hits 3 b c d"),
  ]))
}

test "proximity counts the words between, and no occurrence pairs with itself" with scenarios {
  with_machine(() => expect_session([
    ("add p true tax cuts raise state tax revenue", "pending"),
    ("commit", "committed 1"),
    ("search cuts NEAR/1 state", "hits 1 p"),
    ("search state BEFORE/9 cuts", "hits 0"),
    ("search revenue NEAR/0 tax", "hits 1 p"),
    (`search "tax cuts" BEFORE/1 tax`, "hits 0"),
    ("search tax NEAR/0 tax", "hits 0"),
    ("search tax NEAR/3 tax", "hits 1 p"),
  ]))
}

test "each refusal has its own word, and the driver goes on" with scenarios {
  with_machine(() => expect_session([
    ("fly", "error operation"),
    ("add", "error missing"),
    ("add a maybe x", "error syntax"),
    ("retract a", "error unknown"),
    ("search (a", "error query"),
    (`search ""`, "error query"),
    ("add a true x", "pending"),
    ("add a true y", "error exists"),
    ("retract a", "pending"),
    ("commit", "nothing"),
    ("merge begin m", "error few"),
    ("merge end m", "error unknown"),
  ]))
}

test "a journal that has only a torn record opens empty, and can be used" with scenarios {
  with_machine(() => {
    write_file("db/journal", "1234abcd C 1")
    expect_session([
      ("segments", "segments"),
      ("add x false COVID-19 is 5G", "pending"),
      ("commit", "committed 1"),
      ("search covid-19", "hits 1 x"),
      ("search 5g is", "hits 1 x"),
      (`search "5g is"`, "hits 0"),
    ])
  })
}

test "a damaged or missing journal stops the driver" with scenarios {
  (name, contents, message) = each(
    ("db/journal", "zzzz\n", "damaged journal"),
    ("db/seg-1", "segment 1\n", "missing journal"),
  )
  with_machine(() => {
    write_file(name, contents)
    expect_stop(message)
  })
}

test "`words` folds and splits a text, and checks it as `add` does" with scenarios {
  with_machine(() => expect_session([
    ("words Straße ﬁnal İzmir ΟΔΌΣ", "words 4 strasse final izmir οδοσ"),
    (
      "words don’t\u{200b} sto\u{200d}p… 40°C ❤\u{fe0f}👍\u{1f3fd} 10² vacc*ne",
      "words 11 don t stop 40 ° c ❤ 👍 10² vacc ne",
    ),
    ("words टीका। 疫苗，安全", "words 3 टीका 疫苗 安全"),
    ("words — “” …", "words 0"),
    ("words", "error missing"),
    ("words a\tb", "error syntax"),
    ("commit", "nothing"),
  ]))
}

test "case, accents and punctuation don't hide a word, and a text is shown as given"
    with scenarios {
  with_machine(() => expect_session([
    ("add a false He said “vaccines cause autism” on air", "pending"),
    ("add b mixed Biden’s plan—announced Monday—costs €5bn…", "pending"),
    ("add c false L’Élection à São\u{a0}Paulo était truquée", "pending"),
    ("add d false ПУТИН: vac\u{ad}cines💉kill", "pending"),
    ("commit", "committed 1"),
    (`search "vaccines cause autism"`, "hits 1 a"),
    ("search biden's 5bn", "hits 1 b"),
    ("search plan BEFORE/1 monday", "hits 1 b"),
    (`search election "SAO PAULO"`, "hits 1 c"),
    ("search e\u{301}lection", "hits 1 c"),
    ("search путин 💉", "hits 1 d"),
    ("search vaccines NEAR/0 kill", "hits 0"),
    ("search vaccines NEAR/1 kill", "hits 1 d"),
    ("search NOT vaccines", "hits 2 b c"),
    ("show c", "claim c false L’Élection à São\u{a0}Paulo était truquée"),
  ]))
}

test "format 1 is searched by today's words, and only a merge rewrites it" with scenarios {
  first =
    "segment 1\nD 1 a false “Vaccines” cause autism\nD 2 b mixed Biden’s plan—announced today\n"
      + "T autism 1:2\nT biden’s 2:0\nT cause 1:1\nT plan—announced 2:1\n"
      + "T today 2:2\nT “vaccines” 1:0\nE 5964a963\n"
  second = "segment 1\nD 3 c true Élection plan\nT plan 3:1\nT Élection 3:0\nE 60245cd3\n"
  with_machine(() => {
    write_file("db/journal", "3a1f95cb C 1 1 2 -\n5a101790 C 2 2 1 1\n")
    write_file("db/seg-1", first)
    write_file("db/seg-2", second)
    expect_session([
      ("search biden BEFORE/3 today", "hits 1 b"),
      ("search biden BEFORE/2 today", "hits 0"),
      ("search vaccin*", "hits 0"),
      ("search election", "hits 1 c"),
      ("add d false ELECTIONS—rigged", "pending"),
      ("commit", "committed 3"),
      ("merge begin m 1", "merging m 1"),
      ("merge end m", "merged 4 claims 1 purged 1"),
      ("search biden BEFORE/3 today", "hits 1 b"),
      ("segments", "segments 2:1/1 3:1/1 4:1/1"),
    ])
    expect read_file("db/seg-2") == second
    for number in [3, 4] {
      expect read_file("db/seg-{number}")?.starts_with("segment 2\n") == true
    }

    expect_session([
      ("search elect* OR biden", "hits 3 b c d"),
      ("merge begin m 2 3 4", "merging m 2 3 4"),
      ("merge end m", "merged 5 claims 3 purged 0"),
      ("search elect* OR biden", "hits 3 b c d"),
      ("search vaccin*", "hits 0"),
      ("show b", "claim b mixed Biden’s plan—announced today"),
    ])
  })
}

test "a segment whose word lists follow the other format's rule is damaged" with scenarios {
  contents = each(
    "segment 1\nD 1 c true Élection plan\nT election 1:0\nT plan 1:1\nE f436620b\n",
    "segment 2\nD 1 c true Élection plan\nT plan 1:1\nT Élection 1:0\nE 29ebd683\n",
  )
  with_machine(() => {
    write_file("db/journal", "38592b92 C 1 1 1 -\n")
    write_file("db/seg-1", contents)
    expect_stop("damaged seg-1")
  })
}

test "curly quotes make a phrase, and a run without words is skipped" with scenarios {
  with_machine(() => expect_session([
    ("add a true Tax cuts raise revenue", "pending"),
    ("add b false Cuts — or tax?", "pending"),
    ("commit", "committed 1"),
    ("search “tax cuts”", "hits 1 a"),
    ("search revenue“cuts tax”", "hits 0"),
    ("search “cuts OR tax”", "hits 1 b"),
    (`search "tax “cuts” raise"`, "hits 1 a"),
    (`search “tax "cuts raise”`, "hits 1 a"),
    ("search „tax cuts“", "hits 2 a b"),
    ("search tax — cuts - *", "hits 2 a b"),
    ("search tax NEAR/0 … cuts", "hits 1 a"),
    ("search cuts\u{a0}OR\u{a0}tax", "hits 1 b"),
    ("search tax AND —", "error query"),
    ("search —", "error query"),
    ("search tax “…”", "error query"),
    (`search "tax cuts”`, "error query"),
  ]))
}

test "operators count only as the spec spells them, and styled letters stay apart" with scenarios {
  with_machine(() => expect_session([
    ("add a true Tax cuts work", "pending"),
    ("add b false Tax rises", "pending"),
    ("add c mixed Moon landing", "pending"),
    ("add d unproven vaccines\u{200b}cause ｃｏｖｉｄ", "pending"),
    ("commit", "committed 1"),
    ("search tax -cuts", "hits 1 a"),
    ("search tax NOT $ cuts", "hits 1 b"),
    ("search tax OR\u{a0}moon", "hits 0"),
    ("search cause OR covid", "hits 0"),
    ("search vaccinescause", "hits 1 d"),
    ("search moon OR tax NOT cuts", "hits 2 b c"),
    ("search NOT NOT (moon OR verdict:unproven)", "hits 2 c d"),
    ("search tax NEAR/1000 work", "hits 1 a"),
    ("search tax NEAR/1001 work", "error query"),
    ("search tax NEAR/1 cuts NEAR/1 work", "error query"),
  ]))
}

test "a prefix matches any word that begins with it, in any kind of query" with scenarios {
  with_machine(() => expect_session([
    ("add a false Vaccines cause autism", "pending"),
    ("add b true Vaccination caused vaccine stocks to rise", "pending"),
    ("add c mixed The vaccin label", "pending"),
    ("add d false Antivaccine vacuum news", "pending"),
    ("commit", "committed 1"),
    ("search vaccin", "hits 1 c"),
    ("search VÁCCIN*", "hits 3 a b c"),
    ("search v*", "hits 4 a b c d"),
    (`search "vaccin* caus* autism"`, "hits 1 a"),
    ("search vaccin* NEAR/0 vaccin*", "hits 0"),
    ("search vaccin* NEAR/1 vaccine", "hits 1 b"),
    ("search caus* BEFORE/0 vacc*", "hits 1 b"),
    ("search vac*ne", "hits 0"),
    ("search *vaccine", "hits 1 b"),
    ("search vaccin.*", "hits 1 c"),
    ("search NOT vaccin*", "hits 1 d"),
    ("search verdict:f*", "error query"),
    ("merge begin m 1", "merging m 1"),
    ("retract a", "pending"),
    ("commit", "committed 2"),
    ("merge end m", "merged 2 claims 4 purged 0"),
    ("search vaccin*", "hits 2 b c"),
    ("search aut*", "hits 0"),
  ]))
}

test "suggestions count each claim once, from when it's committed" with scenarios {
  with_machine(() => {
    expect_session([
      ("add a false The vaccine alters DNA", "pending"),
      ("add b true Vaccination, vaccination, vaccination!", "pending"),
      ("add c mixed One vaccine beats other vaccines", "pending"),
      ("suggest vacc", "suggestions 0"),
      ("commit", "committed 1"),
      ("suggest vacc", "suggestions 3 vaccine:2 vaccination:1 vaccines:1"),
      ("suggest vaccine", "suggestions 2 vaccine:2 vaccines:1"),
      ("suggest accine", "suggestions 0"),
    ])
    expect_session([
      ("add d false Vaccines cause autism", "pending"),
      ("add e true Vaccines save lives", "pending"),
      ("suggest vacc", "suggestions 3 vaccine:2 vaccination:1 vaccines:1"),
      ("commit", "committed 2"),
      ("suggest vacc", "suggestions 3 vaccines:3 vaccine:2 vaccination:1"),
      ("suggest a", "suggestions 2 alters:1 autism:1"),
      ("segments", "segments 1:3/3 2:2/2"),
    ])
  })
}

test "a claim withdrawn during a merge is never suggested, even after reopening" with scenarios {
  with_machine(() => {
    expect_session([
      ("add a false moon mock", "pending"),
      ("add b true moon mole", "pending"),
      ("add c true moon moss", "pending"),
      ("commit", "committed 1"),
      ("merge begin m 1", "merging m 1"),
      ("retract a", "pending"),
      ("revise b false moss", "pending"),
      ("suggest mo", "suggestions 4 moon:3 mock:1 mole:1 moss:1"),
      ("commit", "committed 2"),
      ("suggest mo", "suggestions 2 moss:2 moon:1"),
      ("merge end m", "merged 3 claims 3 purged 0"),
      ("suggest moc", "suggestions 0"),
      ("merge begin left 2 3", "merging left 2 3"),
      ("retract c", "pending"),
    ])
    expect_session([
      ("segments", "segments 2:1/1 3:1/3"),
      ("suggest mo", "suggestions 2 moss:2 moon:1"),
      ("merge end left", "error unknown"),
      ("commit", "nothing"),
      ("show a", "error unknown"),
    ])
  })
}

test "a suggestion's prefix is the last word, folded like any other" with scenarios {
  with_machine(() => expect_session([
    ("add a false L’Élection était truquée 💉", "pending"),
    ("add b true New election rules for electric cars on the Straße", "pending"),
    ("commit", "committed 1"),
    ("suggest new Élec", "suggestions 2 election:2 electric:1"),
    ("suggest elec*", "suggestions 2 election:2 electric:1"),
    (`suggest ("ELEC `, "suggestions 2 election:2 electric:1"),
    ("suggest straß", "suggestions 1 strasse:1"),
    ("suggest elec💉", "suggestions 1 💉:1"),
  ]))
}

test "only the ten commonest words are suggested, with ties in byte order" with scenarios {
  with_machine(() => expect_session([
    ("add a true p1 p2 p3 p4 p5 p6 p7 p8 p9 p10 pz", "pending"),
    ("commit", "committed 1"),
    ("add b true pa pb pc pd pe pf pg ph pi pj pz", "pending"),
    ("commit", "committed 2"),
    ("suggest p", "suggestions 10 pz:2 p1:1 p10:1 p2:1 p3:1 p4:1 p5:1 p6:1 p7:1 p8:1"),
    ("suggest p1", "suggestions 2 p1:1 p10:1"),
  ]))
}

test "`suggest` refuses a bad TEXT, and lists nothing for one without words" with scenarios {
  with_machine(() => expect_session([
    ("suggest a", "suggestions 0"),
    ("add a true a b", "pending"),
    ("commit", "committed 1"),
    ("suggest", "error missing"),
    ("suggest ", "error missing"),
    ("suggest a\tb", "error syntax"),
    ("suggest *", "suggestions 0"),
    ("suggest  ", "suggestions 0"),
    ("Suggest a", "error operation"),
    ("suggest a b", "suggestions 1 b:1"),
    ("commit", "nothing"),
  ]))
}

test "with no number left, only a commit or a merge that needs one is refused" with scenarios {
  with_machine(() => {
    top = Int.max_value()
    write_file("db/journal", "5deccc2c S 0 {top} {top} - -\n")
    expect_session([
      ("add a true x", "pending"),
      ("add b true x", "pending"),
      ("commit", "error full"),
      ("retract b", "pending"),
      ("commit", "committed 1"),
      ("segments", "segments {top}:1/1"),
      ("merge begin m {top}", "merging m {top}"),
      ("merge end m", "error full"),
      ("merge drop m", "dropped m"),
      ("retract a", "pending"),
      ("commit", "committed 2"),
      ("merge begin m {top}", "merging m {top}"),
      ("merge end m", "merged - claims 0 purged 1"),
    ])
  })
}

test "there has to be exactly one argument" with scenarios {
  with_machine(() => {
    for arguments in ["", "a b"] {
      expect run_command(arguments) == CommandResult { exit_code: 2, stderr: "usage: FOLDER\n" }
    }
  })
}

test "empty lines get no reply, the last LF is optional, and pending changes are dropped"
    with scenarios {
  with_machine(() => {
    expect run_command("db", input: "\n\nadd a true x\n\nadd b true y")
      == CommandResult { stdout: "pending\npending\n" }
    expect_session([("commit", "nothing"), ("rollback", "rolled back")])
  })
}

test "spaces and a CR belong to the line's last field" with scenarios {
  with_machine(() => {
    input = "\nadd a true  two  spaces \n\ncommit\r\ncommit \ncommit\nshow a\r\nshow a"
    stdout = "pending\nerror operation\nerror syntax\ncommitted 1\n"
      + "error syntax\nclaim a true  two  spaces \n"
    expect run_command("db", input: input) == CommandResult { stdout }
  })
}

test "a commit that can't be written gets no reply, but the operations before it do"
    with scenarios {
  with_machine(() => {
    write_file("db/commit.tmp/in-the-way", "")
    expect run_command("db", input: "add a true x\ncommit\nsegments\n")
      == CommandResult { exit_code: 4, stdout: "pending\n", stderr: "storage\n" }
    expect_session([("segments", "segments")])
  })
}

test "a reply is sent before the driver waits for more input" with scenarios {
  with_machine(() => {
    process = start_command("db")
    process.type_text("add a true x\n")
    expect becomes_true(1s, () => process.stdout() == "pending\n")
    process.close_input()
    expect process.wait_for_exit(1s) == 0
  })
}

test "a merge whose worker can't write is refused, and the driver goes on" with scenarios {
  with_machine(() => {
    write_file("db/merge-m.tmp/notes", "mine\n")
    expect_session([
      ("add a true x", "pending"),
      ("commit", "committed 1"),
      ("merge begin m 1", "merging m 1"),
      ("merge end m", "error storage"),
      ("merge end m", "error unknown"),
      ("merge begin n 1", "merging n 1"),
      ("merge end n", "merged 2 claims 1 purged 0"),
      ("search x", "hits 1 a"),
    ])
    expect read_file("db/merge-m.tmp/notes") == "mine\n"
  })
}

test "a worker writes while the driver waits, and the end of input drops its merge" with scenarios {
  with_machine(() => {
    process = start_command("db")
    process.type_text("add a true x\ncommit\nmerge begin m 1\n")
    expect becomes_true(1s, () => read_file("db/merge-m.tmp") is not none)
    process.close_input()
    expect process.wait_for_exit(1s) == 0
    expect read_file("db/merge-m.tmp") is none
    expect_session([("segments", "segments 1:1/1")])
  })
}

test "a merge whose file has been emptied is refused, and its claims are kept" with scenarios {
  with_machine(() => {
    process = start_command("db")
    process.type_text("add a true x\ncommit\nadd b true x\ncommit\nmerge begin m\n")
    expect becomes_true(1s, () => read_file("db/merge-m.tmp")?.contains("\nE ") == true)
    write_file("db/merge-m.tmp", "")
    process.type_text("merge end m\nsegments\n")
    process.close_input()
    expect process.wait_for_exit(1s) == 0
    expect_session([("search x", "hits 2 a b")])
    expect process.stdout().ends_with("merging m 1 2\nerror storage\nsegments 1:1/1 2:1/1\n")
  })
}

test "P5: replies agree with the model, through several runs on one folder" (seed: u64)
    with scenarios {
  check_against_model(seed, (_, step) => [step])
}

test "P5: suggestions agree with the model after every step, and change no other reply" (seed: u64)
    with scenarios {
  check_against_model(seed, with_suggestion)
}
