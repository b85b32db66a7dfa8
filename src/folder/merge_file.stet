// The temporary file that holds a merge's output until the merge ends.
//
// It has one owner at a time. That's `MergeFile.write` until it returns, so a write that doesn't
// finish leaves no file. After that it's the Index, which installs the file by `Folder.end_merge`
// or gives it up by `Folder.discard`. Either owner deletes it only by `MergeFile.remove_from`.
part of folder

const piece_size = 65_536  // how much of a merge's file is read back at a time

// Where a folder was found, and which one it was. Unlike an open folder, this can be copied.
type Site { path: Path, identity: io.Stat }

fn Site.of(path: Path, files: io.Folder) -> Site {
  Site { path, identity: files.stat() else fail io.error(path, :missing) }
}

// Fails if the path now leads to another folder.
fn Site.open(self) -> io.Folder {
  files = io.Folder.open_to_edit(@path)
  if not Site.of(@path, files).identity.is_same_file(@identity) { fail io.error(@path, :changed) }
  files
}

// Where a merge's worker writes its output, apart from the Folder.
pub type MergeFile { site: Site, name: Text }

pub fn Folder.merge_file(self, merge: Name) -> MergeFile {
  MergeFile { site: @site, name: "merge-{merge}.tmp" }
}

pub fn MergeFile.is_in(self, path: Path) -> Bool {
  io.stat(path) is some(folder) and folder.is_same_file(@site.identity)
}

// Whatever stops this, the name is left free for the next try. The next opening deletes a file that
// can't be removed now.
pub fn MergeFile.write(self, contents: [u8]) {
  claim before io.File.add(_, added) { added == contents }
  claim if succeeds { fill returned _ }
  claim never uses io.Folder.remove except [MergeFile.remove_from]

  unfinished = Unfinished { file: self }
  files = @site.open()
  fill(files.create_new(@name, none), contents) catch e {
    @remove_from(files) catch _ {}  // Unlike the path, this still works if the folder has moved.
    fail e
  }

  unfinished.cancel_cleanup()
}

// A panic runs no `catch`, and closes the open folder, so this finds the folder again by its path.
unique type Unfinished { file: MergeFile } cleanup remove_by_path(file)

fn remove_by_path(file: MergeFile) {
  file.remove_from(file.site.open()) catch _ {}
}

pub fn Folder.discard(self, written: MergeFile) { written.remove_from(@files) }

// A subfolder that has the name isn't the index's to delete.
fn MergeFile.remove_from(self, files: io.Folder) {
  if files.stat(@name)?.kind is not some(:folder) { files.remove(@name, durable: false) }
}

// Says whether the file reads back as just these bytes. A link, or one that can't be read, doesn't.
pub fn Folder.is_intact(self, written: MergeFile, contents: [u8]) -> Bool uses files.read {
  claim every found: List<u8> {
    if result and io.holds(@files.name_of(written.name), found) { found == contents }
  }

  has_contents(@files.open(written.name), contents) catch io.Error(_) { false }
}

fn has_contents(file: io.File, contents: [u8]) -> Bool {
  claim every found: List<u8> {
    if succeeds and result and io.holds(file.name, found) { found == contents }
  }

  if file.size() != contents.size { return false }
  var at = 0
  while at < contents.size {
    invariant every found: List<u8> {
      if io.holds(file.name, found) {
        found.size == contents.size and every i in 0..at { found[i] == contents[i] }
      }
    }

    piece = contents[at..].first_items(piece_size)
    found = file.read_exact(at, piece.size) else return false
    if found != piece { return false }
    at += piece.size
  }

  true
}
