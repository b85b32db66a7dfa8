// Checks a folder that has just been opened (R16), and clears away what a kill left (R17).
part of folder

// Why a folder can't be opened. No file has been changed.
pub type Damage = missing_journal | damaged_journal | missing_segment(Int) | damaged_segment(Int)

pub fn Damage.message(self) -> Text {
  match self {
    :missing_journal => "missing journal"
    :damaged_journal => "damaged journal"
    :missing_segment(number) => "missing {segment_name(number)}"
    :damaged_segment(number) => "damaged {segment_name(number)}"
  }
}

fn recover(path: Path, take files: io.Folder) -> (Folder, Catalog) {
  // Nothing is cut or deleted until every check has passed, or in a folder that's refused.
  claim before repair(_, _, _, _, _) { load returned _ }
  claim if fails Damage(_) { repair never called }
  claim never uses files except [files.read, repair]

  // Only a temporary file is deleted, or a segment that's no later than the next one.
  claim before io.Folder.remove(_, name, _) {
    if name.starts_with("seg-") {
      is_segment_name(name)
        and last load returned loaded
        and number_in(name) <= loaded.0.layout.used.segment + 1
    } else {
      is_temporary_name(name)
    }
  }

  site = Site.of(path, files)
  names = files.list().filter(entry => entry.stat.kind is not :folder).map(entry => entry.name)
  (catalog, records) = load(files, names)
  repair(path, files, names, catalog, records)
  (Folder { files, site }, catalog)
}

// Returns the committed state, and the journal's complete records.
fn load(files: io.Folder, names: [Text]) -> (Catalog, List<u8>) uses files.read {
  var records = files.read("journal") catch io.Error { reason: :missing, .. } {
    if names.any(name => is_segment_name(name)) { fail Damage.missing_journal }
    []
  }

  state = journal.replay(records) catch _ { fail Damage.damaged_journal }
  var segments = Map<Int, Frozen<Segment>>()
  for number in state.segments.keys().sorted() {
    file = files.read(segment_name(number)) catch io.Error { reason: :missing, .. } {
      fail Damage.missing_segment(number)
    }

    segments[number] = Frozen.of(Segment.decode(file) else fail Damage.damaged_segment(number))
  }

  // A kill can leave the next segment without its record, but a later one means that records have
  // been lost. This comes after the live segments, so that a fault in one of them is named first.
  if names.any(name => is_beyond_next(name, state.used)) { fail Damage.damaged_journal }

  records.truncate(state.size)
  (Catalog.checked(state.used, segments, state.dead) else fail Damage.damaged_journal, records)
}

// Cuts a torn record off the journal, and deletes what unfinished work left behind.
fn repair(path: Path, files: io.Folder, names: [Text], catalog: Catalog, records: [u8]) {
  // The journal's copy needs the name `journal.tmp`, and room.
  claim before renew_journal(_, _) { remove_temporary_files returned _ }

  // An earlier run may have left the folder's name or a record unflushed. They are flushed before a
  // segment is deleted or a reply is given on the strength of them.
  claim before remove_stray_segments(_, _, _) {
    io.sync_parent returned _ and cut_journal returned _
  }

  remove_temporary_files(files, names)
  io.sync_parent(path)
  if not records.is_empty() { renew_journal(files, records) }
  cut_journal(files, records.size)
  remove_stray_segments(files, names, catalog)
  flush_names(files)
}

fn remove_temporary_files(files: io.Folder, names: [Text]) {
  for name in names {
    if is_temporary_name(name) { files.remove(name, durable: false) }
  }
}

// Replaces the journal by a copy. A record whose flush failed, and that wasn't cut off, still reads
// back, but no later flush of that file saves it. With no room for a copy the journal stays, so
// that an index on a full disk can still be searched.
fn renew_journal(files: io.Folder, records: [u8]) {
  write_flushed(files, "journal.tmp", records, replacing: "journal") catch io.Error {
    reason: :full | :too_large | :exists,
    ..,
  } {
    rewrite_last_record(files, records)
    return
  }

  files.rename("journal.tmp", "journal", durable: false)
}

// Writes the same bytes again, so that the next flush saves them. That's second best to a copy: it
// may not save a record that began a new block, and some disks need room even for this.
fn rewrite_last_record(files: io.Folder, records: [u8]) {
  start = if records[..records.size - 1].find_last('\n') is some(end) { end + 1 } else { 0 }
  file = files.open_to_write("journal", create: false)
  file.write_at(start, records[start..]) catch io.Error { reason: :full | :too_large, .. } {}
}

// Drops whatever follows the complete records, and flushes them. A new folder gets its journal
// here.
fn cut_journal(files: io.Folder, size: Size) {
  with_handle(files.open_to_write("journal"), file => {
    if file.size() > size { file.resize(size) }
    file.sync()
  })
}

fn remove_stray_segments(files: io.Folder, names: [Text], catalog: Catalog) {
  live = Set.of(catalog.layout.segments.keys().map(segment_name))
  for name in names {
    if is_segment_name(name) and not live.has(name) { files.remove(name, durable: false) }
  }
}

fn is_segment_name(name: Str) -> Bool {
  name.strip_prefix("seg-") is some(number) and decimals.is_positive(number)
}

// Says whether the name is that of a segment after the next one. The next may be 2^63.
fn is_beyond_next(name: Str, used: Counters) -> Bool {
  digits = name.strip_prefix("seg-") else return false
  if not decimals.is_positive(digits) { return false }
  number = digits.to_u64() else return true  // It's 2^64 or more.
  number > u64(used.segment) + 1
}

fn is_temporary_name(name: Str) -> Bool {
  stem = name.strip_suffix(".tmp") else return false
  stem is "commit" | "journal"
    or (stem.strip_prefix("merge-") is some(merge) and claims.is_name(merge))
}

// The S of a name `seg-S`, however large.
spec fn number_in(name: Str) -> Int { value_of_digits(name.bytes.strip_prefix("seg-") else [], 10) }
