// The files of an index, and the order in which they're written so that a kill loses nothing.
//
// Files are only reached through an open folder. So no link in it is followed, and nothing is
// written to another folder that has taken its name.
import file_details
import io
import system { Disk }
import unix { FileControl }
import ./catalog { Catalog, CommitPlan }
import ./claims { Name }
import ./decimals
import ./journal
import ./layout { Counters }
import ./segment { Segment }

const new_folder_mode = 0x1ff  // less the umask
const piece_size = 65_536      // how much of a merge's file is read back at a time

// Why a folder can't be opened. No file has been changed.
pub type Damage = missing_journal | damaged_journal | missing_segment(Int) | damaged_segment(Int)

pub fn Damage.message(self) -> Text {
  match self {
    :missing_journal => "missing journal"
    :damaged_journal => "damaged journal"
    :missing_segment(number) => "missing {segment_name(number)}"
    :damaged_segment(number) => "damaged {segment_name(number)}"
  }
}

// Another driver has the folder. No file has been read or changed.
pub data Busy {}

// Where a folder was found, and which one it was. Unlike an open folder, this can be copied.
type Site { path: Path, identity: io.Stat }

fn Site.of(path: Path, files: io.Folder) -> Site {
  Site { path, identity: files.stat() else fail io.error(path, :missing) }
}

// Fails if the path now leads to another folder.
fn Site.open(self) -> io.Folder {
  files = io.Folder.open_to_edit(@path)
  if not Site.of(@path, files).identity.is_same_file(@identity) { fail io.error(@path, :changed) }
  files
}

// It's unique, and so is an Index that holds it, since a copy would be a second writer.
//
// `is_changing` stays set if a change fails. The disk may then be ahead of memory, so no other
// change may be made until the folder is opened again.
pub unique type Folder { files: io.Folder, site: Site, is_changing: Bool = false }

fn segment_name(number: Int) -> Text { "seg-{number}" }

fn is_segment_name(name: Str) -> Bool {
  name.strip_prefix("seg-") is some(number) and decimals.is_positive(number)
}

// Says whether the name is that of a segment after the next one. The next may be 2^63.
fn is_beyond_next(name: Str, used: Counters) -> Bool {
  digits = name.strip_prefix("seg-") else return false
  if not decimals.is_positive(digits) { return false }
  number = digits.to_u64() else return true  // It's 2^64 or more.
  number > u64(used.segment) + 1
}

fn is_temporary_name(name: Str) -> Bool {
  stem = name.strip_suffix(".tmp") else return false
  stem is "commit" | "journal"
    or (stem.strip_prefix("merge-") is some(merge) and claims.is_name(merge))
}

// The S of a name `seg-S`, however large.
spec fn number_in(name: Str) -> Int { value_of_digits(name.bytes.strip_prefix("seg-") else [], 10) }

// Opens the folder, which is made if it's absent, and recovers from any kill (R16, R17).
pub fn open(path: Path) -> (Folder, Catalog) {
  claim never uses files except [find_or_make, recover]

  recover(path, find_or_make(path))
}

// Like `open`, but fails with `Busy` while a Folder from another such call exists, in any process.
// The lock is on the open folder itself, so it needs no file, and holds whatever path leads there.
pub fn open_locked(path: Path) -> (Folder, Catalog) {
  claim never uses files except [find_or_make, FileControl.flock, recover]
  claim if fails Busy(_) { recover never called }

  files = find_or_make(path)

  // `files.lock` would use the clock and randomness, which Reach rules out.
  match FileControl.flock(files.handle, :exclusive) {
    :done => recover(path, files)
    :failed(:busy) => fail Busy {}
    :failed(reason) => fail io.error(path, reason)
  }
}

fn find_or_make(path: Path) -> io.Folder {
  claim never uses files except [files.read, file_details.make_folder, io.Folder.open_to_edit]

  if not io.exists(path) {
    file_details.make_folder(path, new_folder_mode, durable: false) catch e {
      if e.reason is not :exists { fail e }  // Another driver may have just made it.
    }
  }

  io.Folder.open_to_edit(path)
}

fn recover(path: Path, take files: io.Folder) -> (Folder, Catalog) {
  // Nothing is cut or deleted until every check has passed, or in a folder that's refused.
  claim before repair(_, _, _, _, _) { load returned _ }
  claim if fails Damage(_) { repair never called }
  claim never uses files except [files.read, repair]

  // Only a temporary file is deleted, or a segment that's no later than the next one.
  claim before io.Folder.remove(_, name, _) {
    if name.starts_with("seg-") {
      is_segment_name(name)
        and last load returned loaded
        and number_in(name) <= loaded.0.layout.used.segment + 1
    } else {
      is_temporary_name(name)
    }
  }

  site = Site.of(path, files)
  names = files.list().filter(entry => entry.stat.kind is not :folder).map(entry => entry.name)
  (catalog, records) = load(files, names)
  repair(path, files, names, catalog, records)
  (Folder { files, site }, catalog)
}

// Returns the committed state, and the journal's complete records.
fn load(files: io.Folder, names: [Text]) -> (Catalog, List<u8>) uses files.read {
  var records = files.read("journal") catch io.Error { reason: :missing, .. } {
    if names.any(name => is_segment_name(name)) { fail Damage.missing_journal }
    []
  }

  state = journal.replay(records) catch _ { fail Damage.damaged_journal }
  var segments = Map<Int, Frozen<Segment>>()
  for number in state.segments.keys().sorted() {
    file = files.read(segment_name(number)) catch io.Error { reason: :missing, .. } {
      fail Damage.missing_segment(number)
    }

    segments[number] = Frozen.of(Segment.decode(file) else fail Damage.damaged_segment(number))
  }

  // A kill can leave the next segment without its record, but a later one means that records have
  // been lost. This comes after the live segments, so that a fault in one of them is named first.
  if names.any(name => is_beyond_next(name, state.used)) { fail Damage.damaged_journal }

  records.truncate(state.size)
  (Catalog.checked(state.used, segments, state.dead) else fail Damage.damaged_journal, records)
}

// Cuts a torn record off the journal, and deletes what unfinished work left behind.
fn repair(path: Path, files: io.Folder, names: [Text], catalog: Catalog, records: [u8]) {
  for name in names {
    if is_temporary_name(name) { files.remove(name, durable: false) }
  }

  // An earlier run may have left the folder's name or a record unflushed. They are flushed here,
  // before a segment is deleted or a reply is given on the strength of them.
  io.sync_parent(path)
  if not records.is_empty() { renew_journal(files, records) }
  file = files.open_to_write("journal")
  {
    if file.size() > records.size { file.resize(records.size) }
    file.sync()
  } catch e {
    close_quietly(file)
    fail e
  }

  live = Set.of(catalog.layout.segments.keys().map(segment_name))
  for name in names {
    if is_segment_name(name) and not live.has(name) { files.remove(name, durable: false) }
  }

  flush_names(files)
}

// Replaces the journal by a copy. A record whose flush failed, and that wasn't cut off, still reads
// back, but no later flush of that file saves it. With no room for a copy the journal stays, so
// that an index on a full disk can still be searched.
fn renew_journal(files: io.Folder, records: [u8]) {
  write_flushed(files, "journal.tmp", records, replacing: "journal") catch io.Error {
    reason: :full | :too_large | :exists,
    ..,
  } {
    rewrite_last_record(files, records)
    return
  }

  files.rename("journal.tmp", "journal", durable: false)
}

// Writes the same bytes again, so that the next flush saves them. That's second best to a copy: it
// may not save a record that began a new block, and some disks need room even for this.
fn rewrite_last_record(files: io.Folder, records: [u8]) {
  start = if records[..records.size - 1].find_last('\n') is some(end) { end + 1 } else { 0 }
  file = files.open_to_write("journal", create: false)
  file.write_at(start, records[start..]) catch io.Error { reason: :full | :too_large, .. } {}
}

// Writes a commit (R6).
pub fn Folder.commit(edit self, plan: CommitPlan) {
  claim before Folder.rename_flushed(_, _, _) { write_flushed returned _ }
  claim before append(_, _) {
    plan.record.segment is none or (write_flushed returned _ and Folder.rename_flushed returned _)
  }

  claim before write_flushed(_, _, contents, _) { contents == plan.segment.encode().bytes }
  claim before append(_, appended) { appended is :commit(record) and record == plan.record }
  claim if succeeds { append returned _ }
  claim append.calls.size <= 1

  claim @is_changing == fails
  claim if old @is_changing { fails and write_flushed never called and append never called }

  @begin_change()
  if plan.record.segment is some(number) {
    write_flushed(@files, "commit.tmp", plan.segment.encode())
    @rename_flushed("commit.tmp", segment_name(number))
  }

  append(@files, :commit(plan.record))
  @is_changing = false
}

// Where a merge's worker writes its output, apart from the Folder.
pub type MergeFile { site: Site, name: Text }

pub fn Folder.merge_file(self, merge: Name) -> MergeFile {
  MergeFile { site: @site, name: "merge-{merge}.tmp" }
}

pub fn MergeFile.is_in(self, path: Path) -> Bool {
  io.stat(path) is some(folder) and folder.is_same_file(@site.identity)
}

// A write that doesn't finish leaves no file, even if a panic stops it, so the name can be reused.
pub fn MergeFile.write(self, contents: [u8]) {
  unfinished = Unfinished { file: self }
  write_flushed(@site.open(), @name, contents)
  unfinished.cancel_cleanup()
}

unique type Unfinished { file: MergeFile } cleanup try_to_remove(file)

// The next opening deletes what this can't.
fn try_to_remove(file: MergeFile) {
  remove_unless_folder(file.site.open(), file.name) catch _ {}
}

// Says whether the file reads back as just these bytes. A link, or one that can't be read, doesn't.
pub fn Folder.is_intact(self, written: MergeFile, contents: [u8]) -> Bool uses files.read {
  claim every found: List<u8> {
    if result and io.holds(@files.name_of(written.name), found) { found == contents }
  }

  has_contents(@files.open(written.name), contents) catch io.Error(_) { false }
}

fn has_contents(file: io.File, contents: [u8]) -> Bool {
  claim every found: List<u8> {
    if succeeds and result and io.holds(file.name, found) { found == contents }
  }

  if file.size() != contents.size { return false }
  var at = 0
  while at < contents.size {
    invariant every found: List<u8> {
      if io.holds(file.name, found) {
        found.size == contents.size and every i in 0..at { found[i] == contents[i] }
      }
    }

    piece = contents[at..].first_items(piece_size)
    found = file.read_exact(at, piece.size) else return false
    if found != piece { return false }
    at += piece.size
  }

  true
}

pub fn Folder.discard(self, written: MergeFile) { remove_unless_folder(@files, written.name) }

fn remove_unless_folder(files: io.Folder, name: Str) {
  if files.stat(name)?.kind is not some(:folder) { files.remove(name, durable: false) }
}

// Puts a merge's output, which has been found intact, in place of its inputs (R9).
pub fn Folder.end_merge(edit self, written: MergeFile, record: journal.Merge) {
  claim before append(_, _) { record.output is none or Folder.rename_flushed returned _ }
  claim before append(_, appended) { appended is :merge(merge) and merge == record }
  claim append.calls.size <= 1
  claim before io.Folder.remove(_, _, _) { append returned _ }
  claim before Folder.remove_segment(_, number) { record.inputs.has(number) }
  claim if succeeds { append returned _ }

  claim @is_changing == fails
  claim if old @is_changing {
    fails and Folder.rename_flushed never called and append never called
  }

  @begin_change()
  if record.output is some(number) { @rename_flushed(written.name, segment_name(number)) }
  append(@files, :merge(record))
  for input in record.inputs { @remove_segment(input) }
  @is_changing = false
}

// This needs no flush. If a power cut brings the file back, the next opening deletes it.
fn Folder.remove_segment(self, number: Int) { @files.remove(segment_name(number), durable: false) }

// Replaces the journal by one record (R10).
pub fn Folder.checkpoint(edit self, take snapshot: journal.Snapshot) {
  claim before Folder.rename_flushed(_, _, _) { write_flushed returned _ }
  claim before write_flushed(_, _, contents, _) {
    contents == journal.Record.snapshot(old snapshot).line().bytes
  }

  claim if succeeds { Folder.rename_flushed returned _ }

  claim @is_changing == fails
  claim if old @is_changing { fails and write_flushed never called }

  @begin_change()
  record = journal.Record.snapshot(snapshot)
  write_flushed(@files, "journal.tmp", record.line(), replacing: "journal")
  @rename_flushed("journal.tmp", "journal")
  @is_changing = false
}

fn Folder.begin_change(edit self) {
  if @is_changing { fail @files.error("", :closed) }
  @is_changing = true
}

// The folder is flushed, so that no record can outlast the name of the segment that it refers to.
fn Folder.rename_flushed(self, from: Str, to: Str) {
  claim before io.File.sync(_) { io.Folder.rename returned _ }
  claim if succeeds { are_names_flushed() }

  @files.rename(from, to, durable: false)
  flush_names(@files)
}

// Like `files.sync`, but through a second handle, which can be closed without giving up the lock.
fn flush_names(files: io.Folder) {
  claim if succeeds { are_names_flushed() }

  again = match FileControl.reopen(files.handle) {
    :ok(handle) => io.File.of(handle, files.name)
    :failed(reason) => fail files.error("", reason)
  }

  again.sync() catch e {
    close_quietly(again)
    if e.reason is not :invalid { fail e }
  }
}

// `:invalid` is the answer of a disk that has no way to flush a folder.
spec fn are_names_flushed() -> Bool {
  io.File.sync returned _ or io.File.sync failed io.Error { reason: :invalid, .. }
}

// A handle whose flush has failed also fails to close. If it were just dropped, the runtime would
// say so on standard error, where the driver may print only its one line.
fn close_quietly(take file: io.File) {
  file.close() catch _ {}
}

// The new file gets the permissions of `replacing`.
fn write_flushed(files: io.Folder, name: Str, contents: [u8], replacing: Str? = none) {
  claim before io.File.add(_, added) { added == contents }
  claim before io.File.sync(_) { io.File.add returned _ }
  claim if succeeds { io.File.sync returned _ }

  file = files.create_new(name, replacing)
  {
    file.add(contents)
    file.sync()
  } catch e {
    close_quietly(file)

    // The first failure is the one to report, and the next opening deletes what this can't.
    files.remove(name, durable: false) catch _ {}
    fail e
  }
}

fn append(files: io.Folder, record: journal.Record) {
  claim before io.File.add(_, added) { added == record.line().bytes }
  claim before io.File.sync(_) { io.File.add returned _ }
  claim if succeeds { io.File.sync returned _ }

  file = files.open_to_write("journal", create: false)
  end = file.size()
  {
    file.add(record.line())
    file.sync()
  } catch e {
    // The record is cut off if possible. `resize` would refuse, after a failed flush.
    _ = Disk.truncate_and_reopen(file.handle, end)
    close_quietly(file)
    fail e
  }
}
