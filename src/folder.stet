// The files of an index, and the order in which they're written so that a kill loses nothing. This
// file opens and locks the folder, and makes each change. Its parts in folder/ recover it, look
// after a merge's file, and flush.
//
// Files are only reached through an open folder. So no link in it is followed, and nothing is
// written to another folder that has taken its name.
part folder/flushing, folder/merge_file, folder/recovery

import file_details
import io
import system { Disk }
import unix { FileControl }
import ./catalog { Catalog, CommitPlan }
import ./claims { Name }
import ./decimals
import ./journal
import ./layout { Counters }
import ./segment { Segment }

const new_folder_mode = 0x1ff  // less the umask

// Another driver has the folder. No file has been read or changed.
pub data Busy {}

// It's unique, and so is an Index that holds it, since a copy would be a second writer.
//
// `is_changing` stays set if a change fails. The disk may then be ahead of memory, so no other
// change may be made until the folder is opened again.
pub unique type Folder { files: io.Folder, site: Site, is_changing: Bool = false }

fn segment_name(number: Int) -> Text { "seg-{number}" }

// Opens the folder, which is made if it's absent, and recovers from any kill (R16, R17).
pub fn open(path: Path) -> (Folder, Catalog) {
  claim never uses files except [find_or_make, recover]

  recover(path, find_or_make(path))
}

// Like `open`, but fails with `Busy` while a Folder from another such call exists, in any process.
// The lock is on the open folder itself, so it needs no file, and holds whatever path leads there.
pub fn open_locked(path: Path) -> (Folder, Catalog) {
  claim never uses files except [find_or_make, FileControl.flock, recover]
  claim if fails Busy(_) { recover never called }

  files = find_or_make(path)

  // `files.lock` would use the clock and randomness, which Reach rules out.
  match FileControl.flock(files.handle, :exclusive) {
    :done => recover(path, files)
    :failed(:busy) => fail Busy {}
    :failed(reason) => fail io.error(path, reason)
  }
}

fn find_or_make(path: Path) -> io.Folder {
  claim never uses files except [files.read, file_details.make_folder, io.Folder.open_to_edit]

  if not io.exists(path) {
    file_details.make_folder(path, new_folder_mode, durable: false) catch e {
      if e.reason is not :exists { fail e }  // Another driver may have just made it.
    }
  }

  io.Folder.open_to_edit(path)
}

// Writes a commit (R6).
pub fn Folder.commit(edit self, plan: CommitPlan) {
  claim before Folder.rename_flushed(_, _, _) { write_flushed returned _ }
  claim before append(_, _) {
    plan.record.segment is none or (write_flushed returned _ and Folder.rename_flushed returned _)
  }

  claim before write_flushed(_, _, contents, _) { contents == plan.segment.encode().bytes }
  claim before append(_, appended) { appended is :commit(record) and record == plan.record }
  claim if succeeds { append returned _ }
  claim append.calls.size <= 1

  claim @is_changing == fails
  claim if old @is_changing { fails and write_flushed never called and append never called }

  @begin_change()
  if plan.record.segment is some(number) {
    write_flushed(@files, "commit.tmp", plan.segment.encode())
    @rename_flushed("commit.tmp", segment_name(number))
  }

  append(@files, :commit(plan.record))
  @is_changing = false
}

// Puts a merge's output, which has been found intact, in place of its inputs (R9).
pub fn Folder.end_merge(edit self, written: MergeFile, record: journal.Merge) {
  claim before append(_, _) { record.output is none or Folder.rename_flushed returned _ }
  claim before append(_, appended) { appended is :merge(merge) and merge == record }
  claim append.calls.size <= 1
  claim before io.Folder.remove(_, _, _) { append returned _ }
  claim before Folder.remove_segment(_, number) { record.inputs.has(number) }
  claim if succeeds { append returned _ }

  claim @is_changing == fails
  claim if old @is_changing {
    fails and Folder.rename_flushed never called and append never called
  }

  @begin_change()
  if record.output is some(number) { @rename_flushed(written.name, segment_name(number)) }
  append(@files, :merge(record))
  for input in record.inputs { @remove_segment(input) }
  @is_changing = false
}

// This needs no flush. If a power cut brings the file back, the next opening deletes it.
fn Folder.remove_segment(self, number: Int) { @files.remove(segment_name(number), durable: false) }

// Replaces the journal by one record (R10).
pub fn Folder.checkpoint(edit self, take snapshot: journal.Snapshot) {
  claim before Folder.rename_flushed(_, _, _) { write_flushed returned _ }
  claim before write_flushed(_, _, contents, _) {
    contents == journal.Record.snapshot(old snapshot).line().bytes
  }

  claim if succeeds { Folder.rename_flushed returned _ }

  claim @is_changing == fails
  claim if old @is_changing { fails and write_flushed never called }

  @begin_change()
  record = journal.Record.snapshot(snapshot)
  write_flushed(@files, "journal.tmp", record.line(), replacing: "journal")
  @rename_flushed("journal.tmp", "journal")
  @is_changing = false
}

fn Folder.begin_change(edit self) {
  if @is_changing { fail @files.error("", :closed) }
  @is_changing = true
}
