// The folder that --out names: its lock, the paths of its two tables, and the steps of a save.
import file_changes { Snapshot }
import file_details
import io
import ./cells
import ./copies
import ./messages

pub type OutFolder { path: Path, lock: io.Lock? = none }

// If two runs both kept the suite that they replace, they'd give one number to two cases. So a run
// that keeps a suite takes its turn now, before it reads one. Any other only has to when it saves.
pub fn OutFolder.new(path: Path, is_keeping: Bool) -> OutFolder {
  var folder = OutFolder { path }
  if is_keeping {
    // A folder that's missing has nothing in it to guard yet.
    folder.take_turn() catch io.Error { reason: :missing, .. } {}
  }

  folder
}

// Saves these two files, and then lets the next run have its turn.
pub fn OutFolder.save(take self, suite_csv: Text, pairs_csv: Text) {
  // A plain save of suite.csv would get around the claim that it's copied first.
  claim before io.save(path, _, _) { path == pairs_path(old @path) }

  io.make_folders(@path)
  @take_turn()
  @refuse_links()

  // This isn't what --keep read, since a tester may have saved the file during the search.
  replaced = snapshot(suite_path(@path))
  if replaced.bytes is some(contents) and contents != suite_csv.bytes { @keep_copy(contents) }

  @replace_tables(replaced, suite_csv, pairs_csv)
}

fn suite_path(folder: Path) -> Path { "{folder}/suite.csv" }
fn pairs_path(folder: Path) -> Path { "{folder}/pairs.csv" }

// Waits until no other run has the folder's lock, and holds it from then on.
fn OutFolder.take_turn(edit self) {
  if @lock is none { @lock = io.lock("{@path}/") }
}

// A save follows a link, so it would overwrite a copy that someone has linked a table to.
fn OutFolder.refuse_links(self) {
  copies.refuse_link(@path, suite_path(@path))
  copies.refuse_link(@path, pairs_path(@path))
}

// Unlike file_changes.snapshot, this doesn't wait forever on a named pipe.
fn snapshot(path: Path) -> Snapshot {
  file = file_details.open_regular_file(path) catch io.Error { reason: :missing, .. } {
    return Snapshot { bytes: none }
  }

  Snapshot { bytes: file.read_all() }
}

// The copy is reported at once, since it stays even if the run then fails.
fn OutFolder.keep_copy(self, contents: [u8]) {
  name = copies.add(@path, suite_path(@path), contents)
  @refuse_links()  // A link that led nowhere may now lead to this copy.
  io.print_error(messages.about_copy(name))
}

// An earlier run's pair table would send testers to the wrong cases, so a notice takes its place
// first. If this run is cut short, the table is then missing, and never wrong.
fn OutFolder.replace_tables(self, replaced: Snapshot, suite_csv: Text, pairs_csv: Text) {
  io.save(pairs_path(@path), cells.as_csv([["This table wasn't saved. Run the command again."]]))
  replaced.replace_if_unchanged(suite_path(@path), suite_csv)
  io.save(pairs_path(@path), pairs_csv)
}
