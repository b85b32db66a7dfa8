// When a merge is refused or dropped, and what becomes of its file (R8, R9).
import file_details
import io
import system { FakeDisk }
import tasks
import ./fake_disk { files_in }
import ./index { Index, MergeUnwritten, Merged, Refusal, hits, index_of }
import ./samples { journal_of, segment_of }
import ./workers

with Fs, Disk, FileInfo, FileControl = FakeDisk.new()

type Edit = flip(u8) | insert(u8) | delete | cut | append(u8) | keep_crc

// Lets a worker write a merge's file, passes its bytes to `tamper`, and ends the merge. That has to
// succeed if `tamper` says that the file is intact, and else leave everything as it was before.
fn check_tampering(tamper: fn([u8]) -> Bool fails io.Error) {
  var index = index_of("a b")
  before = files_in("db")
  workers.run_beside(() => {
    _ = index.begin_merge("m", [])
    _ = tasks.sleep(1s)
  })

  if not tamper(io.read("db/merge-m.tmp")) {
    expect index.end_merge("m") fails MergeUnwritten {}
    expect files_in("db") == before and hits(index, "moon") == "ab"
    expect index.begin_merge("m", []) == [1, 2]
  }

  expect index.end_merge("m") == Merged { segment: 3, claims: 2, purged: 0 }
  expect hits(Index.open("db"), "moon") == "ab"
}

test "a merge's checks are made in order" {
  var index = index_of("a b c")
  expect index.begin_merge("m", [2, 1]) == [1, 2]
  expect index.begin_merge("m", [9, 9]) fails Refusal.exists
  expect index.begin_merge("n", [9, 9]) fails Refusal.listed_twice
  expect index.begin_merge("n", [1, 9]) fails Refusal.unknown
  expect index.begin_merge("n", [3, 1]) fails Refusal.busy
  expect index.begin_merge("n", []) fails Refusal.few
  expect index.end_merge("n") fails Refusal.unknown
  expect index.drop_merge("n") fails Refusal.unknown

  index.drop_merge("m")
  expect index.begin_merge("m", []) == [1, 2]
  expect index.end_merge("m") == Merged { segment: 4, claims: 2, purged: 0 }
}

test "a merge that needs a segment number when none is left stays open" {
  top = Int.max_value()
  io.make_folders("db")
  io.save("db/journal", journal_of(["S 0 1 {top} - -"]))
  var index = index_of("a")
  _ = index.begin_merge("m", [top])
  expect index.end_merge("m") fails Refusal.full
  index.drop_merge("m")

  index.retract("a")
  _ = index.commit()
  _ = index.begin_merge("m", [top])
  expect index.end_merge("m") == Merged { segment: none, claims: 0, purged: 1 }
}

test "a worker writes in the background, and its file goes when the merge is dropped" {
  workers.run_beside(() => {
    var index = index_of("a b")
    _ = index.begin_merge("m", [])
    _ = tasks.sleep(1s)
    expect io.exists("db/merge-m.tmp")
    if each(true, false) { index.drop_merge("m") } else { index.close() }
    expect io.list_names("db") == ["journal", "seg-1", "seg-2"]
  })
}

test "a merge whose worker can't write is dropped, and its inputs stay live" {
  workers.run_beside(() => {
    var index = index_of("a b")
    Fs.free_bytes = 5
    _ = index.begin_merge("m", [])
    expect index.end_merge("m") fails MergeUnwritten {}
    expect io.list_names("db") == ["journal", "seg-1", "seg-2"] and hits(index, "moon") == "ab"

    Fs.free_bytes = 1000
    _ = index.begin_merge("m", [])
    expect index.end_merge("m").segment == 3
  })
}

test "a merge ends only if every byte of its file is as it was written" (change: Edit, place: u8) {
  check_tampering(written => {
    var bytes = copy written
    at = Int(place) % bytes.size
    match change {
      :flip(bits) => bytes[at] ^= bits
      :insert(byte) => bytes.insert(at, byte)
      :delete => _ = bytes.remove(at)
      :cut => bytes.truncate(at)
      :append(byte) => bytes.push(byte)
      :keep_crc => {
        polynomial: [u8; 5] = [0x41, 0x06, 0x71, 0xdb, 0x01]
        start = min(at, bytes.size - polynomial.size)
        for offset, bits in polynomial { bytes[start + offset] ^= bits }
      }
    }

    io.save("db/merge-m.tmp", bytes)
    bytes == written
  })
}

test "a merge is dropped if its file has gone, or is a link or another sound segment" {
  check_tampering(_ => {
    io.rename("db/merge-m.tmp", "moved")
    match each("gone", "link", "segment") {
      "link" => file_details.make_symlink("../moved", "db/merge-m.tmp")
      "segment" => io.save("db/merge-m.tmp", segment_of(1, ["a true noon", "b true noon"]).encode())
      else => {}
    }

    false
  })
}

test "a merge's file goes even if it was there before the worker could write it" {
  var index = index_of("a b")
  before = files_in("db")
  _ = index.begin_merge("m", [])
  io.save("db/merge-m.tmp", "")
  expect index.end_merge("m") fails MergeUnwritten {}
  expect files_in("db") == before
}

test "a subfolder in place of a merge's file is neither installed nor deleted" {
  workers.run_beside(() => {
    var index = index_of("a b")
    _ = index.begin_merge("m", [])
    _ = tasks.sleep(1s)
    io.remove("db/merge-m.tmp")
    io.make_folders("db/merge-m.tmp")
    if each(true, false) {
      expect index.end_merge("m") fails MergeUnwritten {}
    } else {
      index.drop_merge("m")
    }

    expect io.list_names("db") == ["journal", "merge-m.tmp", "seg-1", "seg-2"]
  })
}
