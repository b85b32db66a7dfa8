// Several runs of the real main on one folder.
import server/scenarios {
  CommandResult, HostProcess, becomes_true, main_host, run_command, start_command,
}
import tasks
import ./main

fn with_machine(scene: fn()) { scenarios.run(main.main, autostart: false, scene) }

fn busy() -> CommandResult { CommandResult { exit_code: 5, stderr: "busy\n" } }

fn expect_replies(driver: HostProcess, input: Str, output: Str) {
  earlier = driver.stdout()
  driver.type_text(input)
  expect becomes_true(5s, () => driver.stdout() == earlier + output)
}

fn finish(driver: HostProcess) -> CommandResult {
  driver.close_input()
  exit_code = driver.wait_for_exit(5s) else panic("a driver ends with its input")
  CommandResult { exit_code, stdout: driver.stdout(), stderr: driver.stderr() }
}

test "a second driver that's slow to open doesn't undo the first's retraction" with scenarios {
  with_machine(() => {
    first = start_command("db")
    expect_replies(first, "add c1 false moon\ncommit\n", "pending\ncommitted 1\n")

    // With one of these delays, it's held up between reading the journal and the segment.
    second = start_command("db")
    _ = tasks.sleep(1ms * each(0..20))
    expect main_host().edit_disk(disk => disk.stall("db/seg-1"))
    expect_replies(first, "retract c1\ncommit\n", "pending\ncommitted 2\n")
    _ = main_host().edit_disk(disk => disk.stall(none))

    (first_run, second_run) = (finish(first), finish(second))
    expect run_command("db", input: "show c1\n") == CommandResult { stdout: "error unknown\n" }
    expect first_run.exit_code == 0 and second_run == busy()
  })
}
