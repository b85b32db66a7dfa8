// Writes that are on the disk by the time that they return.
part of folder

// Holds each handle that's to be flushed. One whose flush has failed also fails to close. If it
// were just dropped, the runtime would say so on standard error, where the driver may print only
// one line.
fn with_handle(take file: io.File, work: fn(io.File) fails io.Error) {
  work(file) catch e {
    file.close() catch _ {}
    fail e
  }
}

// The folder is flushed, so that no record can outlast the name of the segment that it refers to.
fn Folder.rename_flushed(self, from: Str, to: Str) {
  claim before io.File.sync(_) { io.Folder.rename returned _ }
  claim if succeeds { are_names_flushed() }

  @files.rename(from, to, durable: false)
  flush_names(@files)
}

// Like `files.sync`, but through a second handle, which can be closed without giving up the lock.
fn flush_names(files: io.Folder) {
  claim if succeeds { are_names_flushed() }

  again = match FileControl.reopen(files.handle) {
    :ok(handle) => io.File.of(handle, files.name)
    :failed(reason) => fail files.error("", reason)
  }

  with_handle(again, folder => folder.sync()) catch io.Error { reason: :invalid, .. } {}
}

// `:invalid` is the answer of a disk that has no way to flush a folder.
spec fn are_names_flushed() -> Bool {
  io.File.sync returned _ or io.File.sync failed io.Error { reason: :invalid, .. }
}

// Makes a commit's or the journal's temporary file, with the permissions of `replacing`, and
// removes it again if it can't be filled.
fn write_flushed(files: io.Folder, name: Str, contents: [u8], replacing: Str? = none) {
  claim before io.File.add(_, added) { added == contents }
  claim before io.File.sync(_) { io.File.add returned _ }
  claim if succeeds { io.File.sync returned _ }

  created = files.create_new(name, replacing)
  fill(created, contents) catch e {
    // The first failure is the one to report, and the next opening deletes what this can't.
    files.remove(name, durable: false) catch _ {}
    fail e
  }
}

fn fill(take created: io.File, contents: [u8]) {
  claim before io.File.add(_, added) { added == contents }
  claim before io.File.sync(_) { io.File.add returned _ }
  claim if succeeds { io.File.sync returned _ }

  with_handle(created, file => {
    file.add(contents)
    file.sync()
  })
}

fn append(files: io.Folder, record: journal.Record) {
  claim before io.File.add(_, added) { added == record.line().bytes }
  claim before io.File.sync(_) { io.File.add returned _ }
  claim if succeeds { io.File.sync returned _ }

  with_handle(files.open_to_write("journal", create: false), file => {
    end = file.size()
    {
      file.add(record.line())
      file.sync()
    } catch e {
      // The record is cut off if possible. `resize` would refuse, after a failed flush.
      _ = Disk.truncate_and_reopen(file.handle, end)
      fail e
    }
  })
}
