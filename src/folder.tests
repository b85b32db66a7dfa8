import system { FakeDisk }
import tasks
import ./fake_disk { refusal_of }
import ./samples { claim_of, journal_of, segment_of }

with Fs, Disk, FileInfo, FileControl = FakeDisk.new()

fn put(name: Str, contents: [u8]) { Fs.files["db/{name}"] = copy contents }

fn contents_of(name: Str) -> Text { io.read_text("db/{name}") }

fn put_segment(number: Int, first: Int, lines: [Str]) {
  put(segment_name(number), segment_of(first, lines).encode())
}

// A sound folder, with a torn record and leftovers that opening should clear away.
fn put_sample() {
  put("journal", journal_of(["C 1 1 2 -"]) + "1234abcd C 2")
  put_segment(1, 1, ["a true x", "b false y"])
  for name in ["seg-2", "commit.tmp", "journal.tmp", "merge-m-1.tmp"] { put(name, "junk") }
}

fn commit_claim(edit folder: Folder, edit catalog: Catalog, id: Str) {
  plan = catalog.plan_commit([claim_of("{id} true x")], [])
  folder.commit(plan)
  catalog.apply_commit(plan)
}

test "a new folder gets an empty journal, but its parent has to exist" {
  _ = open("db")
  expect io.list_names("db") == ["journal"] and contents_of("journal") == ""
  expect open("no/db") fails io.Error { reason: :missing, .. }
}

test "opening cuts torn bytes and deletes leftovers, but no other file" {
  put_sample()
  others = ["merge-M.tmp", "merge-.tmp", "notes.tmp", "seg-0", "seg-01", "seg-x", "seg-7/inside"]
  for name in others { put(name, "mine") }
  expect open("db").1.has("b")
  expect contents_of("journal") == journal_of(["C 1 1 2 -"])
  expect Fs.files.size == 2 + others.size
    and others.all(name => Fs.files["db/{name}"] == "mine".bytes)
}

test "a missing file is reported, and nothing is changed" {
  put_sample()
  name = each("journal", "seg-1")
  Fs.files.swap_remove("db/{name}")
  expect refusal_of("db") == "missing {name}"
}

test "a damaged file is reported, and nothing is changed" {
  put_sample()
  name = each("journal", "seg-1")
  put(name, "zzzz\n")
  expect refusal_of("db") == "damaged {name}"
}

test "a link in place of a file is refused, wherever it leads, and nothing is changed" {
  put_sample()
  name = each("journal", "seg-1")
  io.rename("db/{name}", "db/{each("mine", "seg-2", "commit.tmp")}")
  file_details.make_symlink(each("mine", "seg-2", "commit.tmp", "nowhere"), "db/{name}")
  before = copy Fs.files
  expect open("db") fails io.Error { reason: :link, .. }
  expect Fs.files == before
}

test "files that disagree are blamed on the journal" {
  put_sample()
  put_segment(2, 2, ["c true z"])
  put_segment(3, 3, ["a true z"])
  put("journal", journal_of([
    each("S 1 2 9 1 -", "S 1 9 9 1,2 -", "S 1 9 9 1 3", "S 1 9 9 1,3 -", "S 1 9 3 3 -"),
  ]))
  expect refusal_of("db") == "damaged journal"
}

test "a segment after the next is refused, however large its number and whatever it holds" {
  put_sample()
  name = "seg-{each("3", "10", "9223372036854775808", "18446744073709551616", "9".repeat(200))}"
  if each(true, false) { put(name, "") } else { file_details.make_symlink(".", "db/{name}") }
  expect refusal_of("db") == "damaged journal"
}

test "a stray segment up to the next is deleted, even if that's 2^63" {
  next: u64 = each(2, 10, (1 << 63) - 1, 1 << 63)
  put("journal", journal_of(["S 0 1 {next} - -"]))
  for number in [1, next - 1, next, next + 1] { put("seg-{number}", "junk") }
  expect refusal_of("db") == "damaged journal"

  io.remove("db/seg-{next + 1}")
  _ = open("db")
  expect io.list_names("db") == ["journal"]
}

test "another fault is reported ahead of a segment after the next" {
  put_sample()
  put("seg-3", "junk")
  put("seg-1", "zzzz\n")
  expect refusal_of("db") == "damaged seg-1"
  io.remove("db/seg-1")
  expect refusal_of("db") == "missing seg-1"
  file_details.make_symlink("seg-2", "db/seg-1")
  expect open("db") fails io.Error { reason: :link, .. }
  io.remove("db/journal")
  expect refusal_of("db") == "missing journal"
}

test "a commit and a checkpoint leave the spec's files" {
  var (folder, catalog) = open("db")
  plan = catalog.plan_commit([claim_of("a true x")], [])
  folder.commit(plan)
  catalog.apply_commit(plan)
  expect contents_of("journal") == journal_of(["C 1 1 1 -"])
  expect contents_of("seg-1") == segment_of(1, ["a true x"]).encode()

  folder.checkpoint(catalog.snapshot())
  folder.commit(catalog.plan_commit([], ["a"]))
  expect contents_of("journal") == journal_of(["S 1 2 2 1 -", "C 2 - 0 1"])
  expect io.list_names("db") == ["journal", "seg-1"]
}

test "a record that can't be flushed is cut off, and no change may follow it" {
  put_sample()
  var (folder, catalog) = open("db")
  plan = catalog.plan_commit([], ["a"])
  Disk.failing_syncs = 1
  expect folder.commit(plan) fails io.Error { .. }
  expect folder.commit(plan) fails io.Error { reason: :closed, .. }
  expect contents_of("journal") == journal_of(["C 1 1 2 -"])
}

test "a merge's inputs are deleted only once its record is flushed" {
  put_sample()
  var (folder, _) = open("db")
  file = folder.merge_file("m")
  file.write(contents_of("seg-1"))
  expect io.list_names("db") == ["journal", "merge-m.tmp", "seg-1"]

  record = journal.Merge { output: 2, inputs: [1], purged: [] }
  if each(true, false) {
    folder.end_merge(file, record)
    expect contents_of("journal") == journal_of(["C 1 1 2 -", "M 2 1 -"])
    expect io.list_names("db") == ["journal", "seg-2"]
  } else {
    Fs.free_bytes = 5
    expect folder.end_merge(file, record) fails io.Error { reason: :full, .. }
    expect contents_of("journal") == journal_of(["C 1 1 2 -"]) and io.exists("db/seg-1")
  }
}

test "a merge's write that fails leaves no file, even if the folder is moved meanwhile" {
  (folder, _) = open("db")
  file = folder.merge_file("m")
  Disk.failing_syncs = 1
  simulate(only: [], () => tasks.each_index(2, task => if task == 0 {
    expect file.write("contents") fails io.Error { .. }
  } else {
    _ = tasks.sleep(1ms * each(0..10))
    io.rename("db", "moved", durable: false)
  }))

  expect io.list_names("moved") == ["journal"]
}

test "a merge's file is compared to its end, and isn't intact if it can't be read" {
  (folder, _) = open("db")
  file = folder.merge_file("m")
  contents = List.filled_by(2 * piece_size + each(0, 1), at => u8(at % 251))
  file.write(contents)
  expect folder.is_intact(file, contents)

  Disk.read_at.answer_next(:failed(:other))
  expect not folder.is_intact(file, contents)
  for at in [0, piece_size - 1, piece_size, contents.size - 1] {
    var changed = copy contents
    changed[at] ^= 1
    put("merge-m.tmp", changed)
    expect not folder.is_intact(file, contents)
  }
}

test "a record that was neither flushed nor cut off is safe once the folder has been reopened" {
  var (folder, catalog) = open("db")
  plan = catalog.plan_commit([claim_of("a true x")], [])
  folder.commit(plan)
  catalog.apply_commit(plan)

  Disk.failing_syncs = 1
  Disk.truncate_and_reopen.answer_next(:failed(:other))
  expect folder.commit(catalog.plan_commit([], ["a"])) fails io.Error { .. }
  expect not open("db").1.has("a")
  Disk.restart(each(0..10))
  expect not open("db").1.has("a")
}

// If b's record could still be lost once c's segment is there, the folder would be refused.
test "a power cut after a failed flush and a reopening leaves no segment beyond the next" {
  var (folder, catalog) = open("db")
  commit_claim(edit folder, edit catalog, "a")
  Disk.syncs_before_failure = 2  // the segment's and the folder's
  if each(true, false) { Disk.truncate_and_reopen.answer_next(:failed(:other)) }
  expect commit_claim(edit folder, edit catalog, "b") fails io.Error { .. }
  expect io.exists("db/seg-2")
  Disk.syncs_before_failure = none

  Disk.power_loss_after = each(0..30)
  room = Fs.free_bytes
  var acknowledged: List<Text> = ["a"]
  {
    if each(true, false) { Fs.free_bytes = 0 }
    (folder, catalog) = open("db")
    Fs.free_bytes = room
    commit_claim(edit folder, edit catalog, "c")
    acknowledged.push("c")
  } catch io.Error(_) {}

  Disk.restart(each(0..10))
  (_, reopened) = open("db")
  expect acknowledged.all(id => reopened.has(id))
}

test "a disk that can't flush a folder can still be used" {
  Disk.can_sync_folders = false
  var (folder, catalog) = open("db")
  commit_claim(edit folder, edit catalog, "a")
  expect open("db").1.has("a")
}

test "a folder can be opened on a full disk" {
  put("journal", journal_of(["C 1 1 1 -"]) + "torn")
  put_segment(1, 1, ["a true x"])
  Fs.free_bytes = 0

  // Some disks have no room even to write over what's there.
  if each(false, true) {
    for _ in 0..2 { Disk.write_at.answer_next(:failed(:full)) }
  }

  expect open("db").1.has("a")
  expect contents_of("journal") == journal_of(["C 1 1 1 -"])
  expect io.list_names("db") == ["journal", "seg-1"]
}
