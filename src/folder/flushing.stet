// Writes that are on the disk by the time that they return.
part of folder

// The folder is flushed, so that no record can outlast the name of the segment that it refers to.
fn Folder.rename_flushed(self, from: Str, to: Str) {
  claim before io.File.sync(_) { io.Folder.rename returned _ }
  claim if succeeds { are_names_flushed() }

  @files.rename(from, to, durable: false)
  flush_names(@files)
}

// Like `files.sync`, but through a second handle, which can be closed without giving up the lock.
fn flush_names(files: io.Folder) {
  claim if succeeds { are_names_flushed() }

  again = match FileControl.reopen(files.handle) {
    :ok(handle) => io.File.of(handle, files.name)
    :failed(reason) => fail files.error("", reason)
  }

  again.sync() catch e {
    close_quietly(again)
    if e.reason is not :invalid { fail e }
  }
}

// `:invalid` is the answer of a disk that has no way to flush a folder.
spec fn are_names_flushed() -> Bool {
  io.File.sync returned _ or io.File.sync failed io.Error { reason: :invalid, .. }
}

// A handle whose flush has failed also fails to close. If it were just dropped, the runtime would
// say so on standard error, where the driver may print only its one line.
fn close_quietly(take file: io.File) {
  file.close() catch _ {}
}

// The new file gets the permissions of `replacing`.
fn write_flushed(files: io.Folder, name: Str, contents: [u8], replacing: Str? = none) {
  claim before io.File.add(_, added) { added == contents }
  claim before io.File.sync(_) { io.File.add returned _ }
  claim if succeeds { io.File.sync returned _ }

  file = files.create_new(name, replacing)
  {
    file.add(contents)
    file.sync()
  } catch e {
    close_quietly(file)

    // The first failure is the one to report, and the next opening deletes what this can't.
    files.remove(name, durable: false) catch _ {}
    fail e
  }
}

fn append(files: io.Folder, record: journal.Record) {
  claim before io.File.add(_, added) { added == record.line().bytes }
  claim before io.File.sync(_) { io.File.add returned _ }
  claim if succeeds { io.File.sync returned _ }

  file = files.open_to_write("journal", create: false)
  end = file.size()
  {
    file.add(record.line())
    file.sync()
  } catch e {
    // The record is cut off if possible. `resize` would refuse, after a failed flush.
    _ = Disk.truncate_and_reopen(file.handle, end)
    close_quietly(file)
    fail e
  }
}
