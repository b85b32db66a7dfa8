// Helpers for the tests that run the real main on a simulated machine, with `db` as its folder.
import server/scenarios { CommandResult, main_host, run_command, write_file }
import ./main
import ./samples { segment_of }

pub fn with_machine(scene: fn()) { scenarios.run(main.main, autostart: false, scene) }

// Returns every file on the machine, by its path.
pub fn files() -> Map<Text, List<u8>> { main_host().edit_disk(disk => copy disk.files) }

pub fn write_segment(number: Int, first: Int, lines: [Str]) {
  write_file("db/seg-{number}", segment_of(first, lines).encode())
}

// An operation, and the reply that it should get.
pub type Exchange = (Str, Str)

pub fn operations_of(exchanges: [Exchange]) -> Text {
  exchanges.map(exchange => "{exchange.0}\n").join("")
}

pub fn replies_of(exchanges: [Exchange]) -> Text {
  exchanges.map(exchange => "{exchange.1}\n").join("")
}

// Runs the driver once, and expects just these replies and a clean exit.
pub fn expect_session(exchanges: [Exchange]) {
  expect run_command("db", input: operations_of(exchanges))
    == CommandResult { stdout: replies_of(exchanges) }
}

// Expects the driver to refuse the folder with this message, and to leave every file as it is.
pub fn expect_stop(message: Str) {
  before = files()
  expect run_command("db", input: "segments\nsearch moon\n")
    == CommandResult { exit_code: 3, stderr: "{message}\n" }
  expect files() == before
}
