// Helpers for the tests that use the library on a FakeDisk.
import io
import system { FakeDisk }
import ./folder { Damage }
import ./index { Index }

with Fs, Disk, FileInfo, FileControl = FakeDisk.new()

pub fn files_in(path: Path) -> Map<Text, List<u8>> {
  Map.of(io.list_names(path), name => (copy name, io.read("{path}/{name}")))
}

pub fn copy_folder(from: Path, to: Path) {
  io.remove_tree(to)
  io.make_folders(to)
  for name, contents in files_in(from) { Fs.files["{to}/{name}"] = contents }
}

// Returns why the folder is refused, which has to leave every file as it was, or none if it opens.
pub fn refusal_of(path: Path) -> Text? {
  before = copy Fs.files
  _ = Index.open(path) catch Damage(damage) {
    expect Fs.files == before
    return damage.message()
  }

  none
}
