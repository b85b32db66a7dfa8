// The driver command: it opens the index in FOLDER, and answers the operations on standard input.
import io
import system { Env }
import unix { FileControl }
import ./driver
import ./folder { Busy, Damage }
import ./index { Index }
import ./workers

fn run(path: Path) {
  // What another driver could still change is never read, so it's never written back.
  claim before folder.load(files, _) { FileControl.flock(files.handle, :exclusive) returned :done }

  // The index outlives the workers, so none of them is still writing when the lock is released.
  var index = Index.open_locked(path)
  workers.run_beside(() => driver.serve(edit index))
  index.close()
}

fn stop(exit_code: u8, message: Str) -> u8 {
  io.print_error(message)
  exit_code
}

fn main() -> u8 {
  // std's cli isn't used, since any one argument is a folder's name, even `--help`.
  [path] = Env.args() else return stop(2, "usage: FOLDER")
  run("{path}") catch e {
    return match e {
      Damage(damage) => stop(3, damage.message())
      io.Error(_) => stop(4, "storage")
      Busy(_) => stop(5, "busy")
    }
  }

  0
}
