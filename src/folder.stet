// The files of an index, and the order in which they're written so that a kill loses nothing.
import file_details
import io
import system { Disk }
import ./catalog { Catalog, CommitPlan }
import ./claims { Name }
import ./decimals
import ./journal
import ./segment { Segment }

const new_folder_mode = 0x1ff  // less the umask

// Why a folder can't be opened. No file has been changed.
pub type Damage = missing_journal | damaged_journal | missing_segment(Int) | damaged_segment(Int)

pub fn Damage.message(self) -> Text {
  match self {
    :missing_journal => "missing journal"
    :damaged_journal => "damaged journal"
    :missing_segment(number) => "missing {segment_name(number)}"
    :damaged_segment(number) => "damaged {segment_name(number)}"
  }
}

// It's unique, and so is an Index that holds it, since a copy would be a second writer.
//
// `is_changing` stays set if a change fails. The disk may then be ahead of memory, so no other
// change may be made until the folder is opened again.
pub unique type Folder { path: Path, is_changing: Bool = false }

fn segment_name(number: Int) -> Text { "seg-{number}" }

fn is_segment_name(name: Str) -> Bool {
  name.strip_prefix("seg-") is some(number) and decimals.is_positive(number)
}

fn is_temporary_name(name: Str) -> Bool {
  stem = name.strip_suffix(".tmp") else return false
  stem is "commit" | "journal"
    or (stem.strip_prefix("merge-") is some(merge) and claims.is_name(merge))
}

// Opens the folder, which is made if it's absent, and recovers from any kill (R16, R17).
pub fn open(path: Path) -> (Folder, Catalog) {
  // Nothing is cut or deleted until every check has passed.
  claim before repair(_, _, _, _) { load returned _ }
  claim never uses files except [files.read, file_details.make_folder, repair]

  if not io.exists(path) {
    file_details.make_folder(path, new_folder_mode, durable: false)
  }

  names = io.list(path).filter(entry => entry.stat.kind is not :folder).map(entry => entry.name)
  (catalog, records) = load(path, names)
  (repair(path, names, catalog, records), catalog)
}

// Returns the committed state, and the journal's complete records.
fn load(path: Path, names: [Text]) -> (Catalog, List<u8>) uses files.read {
  var records = io.read("{path}/journal") catch io.Error { reason: :missing, .. } {
    if names.any(name => is_segment_name(name)) { fail Damage.missing_journal }
    []
  }

  state = journal.replay(records) catch _ { fail Damage.damaged_journal }
  var segments = Map<Int, Frozen<Segment>>()
  for number in state.segments.keys().sorted() {
    file = io.read("{path}/{segment_name(number)}") catch io.Error { reason: :missing, .. } {
      fail Damage.missing_segment(number)
    }

    segments[number] = Frozen.of(Segment.decode(file) else fail Damage.damaged_segment(number))
  }

  records.truncate(state.size)
  (Catalog.checked(state.used, segments, state.dead) else fail Damage.damaged_journal, records)
}

// Cuts a torn record off the journal, and deletes what unfinished work left behind.
fn repair(path: Path, names: [Text], catalog: Catalog, records: [u8]) -> Folder {
  for name in names {
    if is_temporary_name(name) { io.remove("{path}/{name}", durable: false) }
  }

  // An earlier run may have left the folder's name or a record unflushed. They are flushed here,
  // before a segment is deleted or a reply is given on the strength of them.
  io.sync_parent(path)
  if not records.is_empty() { renew_journal(path, records) }
  file = io.open_to_write("{path}/journal")
  if file.size() > records.size { file.resize(records.size) }
  file.sync()

  live = Set.of(catalog.layout.segments.keys().map(segment_name))
  for name in names {
    if is_segment_name(name) and not live.has(name) { io.remove("{path}/{name}", durable: false) }
  }

  io.sync(path)
  Folder { path }
}

// Replaces the journal by a copy. A record whose flush failed, and that wasn't cut off, still reads
// back, but no later flush of that file saves it. With no room for a copy the journal stays, so
// that an index on a full disk can still be searched.
fn renew_journal(path: Path, records: [u8]) {
  write_flushed("{path}/journal.tmp", records, replacing: "{path}/journal") catch io.Error {
    reason: :full | :too_large | :exists,
    ..,
  } {
    return
  }

  io.rename("{path}/journal.tmp", "{path}/journal", durable: false)
}

// Writes a commit (R6).
pub fn Folder.commit(edit self, plan: CommitPlan) {
  claim before Folder.rename_flushed(_, _, _) { write_flushed returned _ }
  claim before append(_, _) {
    plan.record.segment is none or (write_flushed returned _ and Folder.rename_flushed returned _)
  }

  claim before write_flushed(_, contents, _) { contents == plan.segment.encode().bytes }
  claim before append(_, appended) { appended is :commit(record) and record == plan.record }
  claim if succeeds { append returned _ }
  claim append.calls.size <= 1

  claim @is_changing == fails
  claim if old @is_changing { fails and write_flushed never called and append never called }

  @begin_change()
  if plan.record.segment is some(number) {
    write_flushed("{@path}/commit.tmp", plan.segment.encode())
    @rename_flushed("commit.tmp", segment_name(number))
  }

  append("{@path}/journal", :commit(plan.record))
  @is_changing = false
}

// Where a merge's worker writes its output, apart from the Folder.
pub type MergeFile { folder: Path, name: Text }

pub fn Folder.merge_file(self, merge: Name) -> MergeFile {
  MergeFile { folder: @path, name: "merge-{merge}.tmp" }
}

pub fn MergeFile.write(self, contents: [u8]) { write_flushed("{@folder}/{@name}", contents) }

pub fn MergeFile.remove(self) { io.remove("{@folder}/{@name}", durable: false) }

// Puts a merge's output, which has been written, in place of its inputs (R9).
pub fn Folder.end_merge(edit self, written: MergeFile, record: journal.Merge) {
  claim before append(_, _) { record.output is none or Folder.rename_flushed returned _ }
  claim before append(_, appended) { appended is :merge(merge) and merge == record }
  claim append.calls.size <= 1
  claim before io.remove(_, _) { append returned _ }
  claim before Folder.remove_segment(_, number) { record.inputs.has(number) }
  claim if succeeds { append returned _ }

  claim @is_changing == fails
  claim if old @is_changing {
    fails and Folder.rename_flushed never called and append never called
  }

  @begin_change()
  if record.output is some(number) { @rename_flushed(written.name, segment_name(number)) }
  append("{@path}/journal", :merge(record))
  for input in record.inputs { @remove_segment(input) }
  @is_changing = false
}

// This needs no flush. If a power cut brings the file back, the next opening deletes it.
fn Folder.remove_segment(self, number: Int) {
  io.remove("{@path}/{segment_name(number)}", durable: false)
}

// Replaces the journal by one record (R10).
pub fn Folder.checkpoint(edit self, take snapshot: journal.Snapshot) {
  claim before Folder.rename_flushed(_, _, _) { write_flushed returned _ }
  claim before write_flushed(_, contents, _) {
    contents == journal.Record.snapshot(old snapshot).line().bytes
  }

  claim if succeeds { Folder.rename_flushed returned _ }

  claim @is_changing == fails
  claim if old @is_changing { fails and write_flushed never called }

  @begin_change()
  record = journal.Record.snapshot(snapshot)
  write_flushed("{@path}/journal.tmp", record.line(), replacing: "{@path}/journal")
  @rename_flushed("journal.tmp", "journal")
  @is_changing = false
}

fn Folder.begin_change(edit self) {
  if @is_changing { fail io.error(@path, :closed) }
  @is_changing = true
}

// The folder is flushed, so that no record can outlast the name of the segment that it refers to.
fn Folder.rename_flushed(self, from: Str, to: Str) {
  claim before io.sync(_) { io.rename returned _ }
  claim if succeeds { io.sync returned _ }

  io.rename("{@path}/{from}", "{@path}/{to}", durable: false)
  io.sync(@path)
}

// The new file gets the permissions of `replacing`.
fn write_flushed(path: Path, contents: [u8], replacing: Path? = none) {
  claim before io.File.add(_, added) { added == contents }
  claim before io.File.sync(_) { io.File.add returned _ }
  claim if succeeds { io.File.sync returned _ }

  file = io.create_new(path, replacing)
  {
    file.add(contents)
    file.sync()
  } catch e {
    // The first failure is the one to report, and the next opening deletes what this can't.
    io.remove(path, durable: false) catch _ {}
    fail e
  }
}

fn append(path: Path, record: journal.Record) {
  claim before io.File.add(_, added) { added == record.line().bytes }
  claim before io.File.sync(_) { io.File.add returned _ }
  claim if succeeds { io.File.sync returned _ }

  file = io.open_to_write(path, create: false)
  end = file.size()
  {
    file.add(record.line())
    file.sync()
  } catch e {
    // The record is cut off if possible. `resize` would refuse, after a failed flush.
    _ = Disk.truncate_and_reopen(file.handle, end)
    fail e
  }
}
