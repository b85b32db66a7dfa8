// Several runs of the real main on one folder.
import server/scenarios {
  CommandResult, HostProcess, becomes_true, main_host, read_file, run_command, start_command,
  write_file,
}
import tasks
import ./machine { Exchange, expect_session, files, operations_of, replies_of, with_machine }

fn busy() -> CommandResult { CommandResult { exit_code: 5, stderr: "busy\n" } }

// Like `expect_session`, but for a driver that's running and goes on.
fn expect_replies(driver: HostProcess, exchanges: [Exchange]) {
  earlier = driver.stdout()
  driver.type_text(operations_of(exchanges))
  expect becomes_true(5s, () => driver.stdout() == earlier + replies_of(exchanges))
}

fn finish(driver: HostProcess) -> CommandResult {
  driver.close_input()
  exit_code = driver.wait_for_exit(5s) else panic("a driver ends with its input")
  CommandResult { exit_code, stdout: driver.stdout(), stderr: driver.stderr() }
}

// Returns whether the driver got the folder. If so, it has acknowledged all of its work.
fn try_to_revise(id: Str, is_new: Bool) -> Bool {
  run = run_command(
    "db",
    input: "{if is_new { "add" } else { "revise" }} {id} true new\ncommit\ncheckpoint\n",
  )
  if run == busy() { return false }
  expect run.exit_code == 0 and run.stderr == ""
  expect run.stdout.lines() is ["pending", committed, "checkpointed"]
    and committed.starts_with("committed ")
  true
}

test "a second driver that's slow to open doesn't undo the first's retraction" with scenarios {
  with_machine(() => {
    first = start_command("db")
    expect_replies(first, [("add c1 false moon", "pending"), ("commit", "committed 1")])

    // With one of these delays, it's held up between reading the journal and the segment.
    second = start_command("db")
    _ = tasks.sleep(1ms * each(0..20))
    expect main_host().edit_disk(disk => disk.stall("db/seg-1"))
    expect_replies(first, [("retract c1", "pending"), ("commit", "committed 2")])
    _ = main_host().edit_disk(disk => disk.stall(none))

    (first_run, second_run) = (finish(first), finish(second))
    expect_session([("show c1", "error unknown")])
    expect first_run.exit_code == 0 and second_run == busy()
  })
}

test "however three drivers overlap, each is turned away or has all of its work kept"
    with scenarios {
  (is_new, gap) = (each(true, false), each(0ms, 10ms, 40ms))
  with_machine(() => {
    ids: List<Text> = ["a", "b", "c"]
    if not is_new {
      additions = ids.map(id => "add {id} false old\n").join("")
      expect run_command("db", input: "{additions}commit\n").exit_code == 0
    }

    were_served = simulate(only: [], () => tasks.map_index(ids.size, at => {
      _ = tasks.sleep(gap * at)
      try_to_revise(ids[at], is_new)
    }))

    expect were_served.has(true)
    for at, id in ids {
      earlier = if is_new { "error unknown" } else { "claim {id} false old" }
      expect_session([("show {id}", if were_served[at] { "claim {id} true new" } else { earlier })])
    }
  })
}

test "by any path, a second driver is busy before it finds damage, and changes no file"
    with scenarios {
  with_machine(() => {
    first = start_command("db")
    expect_replies(first, [
      ("add a true x", "pending"),
      ("commit", "committed 1"),
      ("checkpoint", "checkpointed"),
      ("merge begin m 1", "merging m 1"),
    ])
    _ = tasks.sleep(1s)
    expect files().keys().filter(path => path.contains("db/")).size == 3
    expect read_file("db/merge-m.tmp") is not none
    if each(false, true) { write_file("db/seg-9", "beyond the next") }

    before = files()
    for path in ["db", "db/", "./db", "db/."] {
      expect run_command(path, input: "retract a\ncommit\n") == busy()
    }

    expect files() == before
    expect run_command("other", input: "segments\n") == CommandResult { stdout: "segments\n" }
    expect_replies(first, [("merge end m", "merged 2 claims 1 purged 0")])
  })
}

test "a folder is free once its driver has ended, even by a kill" with scenarios {
  with_machine(() => {
    first = start_command("db")
    expect_replies(first, [("add a true x", "pending"), ("commit", "committed 1")])
    expect run_command("db") == busy()
    if each(true, false) { first.signal(:kill) } else { first.close_input() }
    expect first.wait_for_exit(5s) is not none
    expect_session([("search x", "hits 1 a")])
  })
}
