// Prints a suite's two tables, or saves them for a spreadsheet.
import file_changes { Snapshot }
import file_details
import io
import system
import unicode
import ./cells
import ./copies
import ./report { Table }
import ./suite { Suite }

pub fn print(suite: Suite) {
  tables = [report.suite_table(suite), report.pair_table(suite)]
  io.write_stdout(tables.map(rows => unicode.format_table(rows, [])).join("\n"))
}

// Unlike io.print_error, this fails if a line is lost, so no case or value is left out in silence.
pub fn print_notes(lines: [Text]) {
  for line in lines {
    // A name may have a line break, which mustn't pass for the start of another line.
    if Stderr.write("{system.unquoted_line(line)}\n") is :failed(reason) {
      fail io.error("standard error", reason)
    }
  }
}

// Makes other runs wait to save in the folder. If it's missing, there's nothing in it to guard yet.
pub fn lock_if_there(folder: Path) -> io.Lock? {
  io.lock("{folder}/") catch io.Error { reason: :missing, .. } { none }
}

pub fn save(suite: Suite, folder: Path, take held: io.Lock?) {
  // A plain save of suite.csv would get around the claim that it's copied first.
  claim before io.save(path, _, _) { path == pairs_path(folder) }

  cases = as_csv(report.suite_table(suite))
  pairs = as_csv(report.pair_table(suite))

  io.make_folders(folder)
  _lock = held else io.lock("{folder}/")

  copies.refuse_links(folder)

  // This isn't what --keep read, since a tester may have saved the file during the search.
  earlier = snapshot("{folder}/suite.csv")
  if earlier.bytes is some(contents) and contents != cases.bytes {
    io.print_error("The earlier suite is in {copies.add(folder, contents)}.")
  }

  // An earlier run's table would send testers to the wrong cases, so a notice takes its place
  // first. If this run is cut short, the table is then missing, and never wrong.
  io.save(pairs_path(folder), as_csv([["This table wasn't saved. Run the command again."]]))
  earlier.replace_if_unchanged("{folder}/suite.csv", cases)
  io.save(pairs_path(folder), pairs)
}

fn pairs_path(folder: Path) -> Path { "{folder}/pairs.csv" }

// Unlike file_changes.snapshot, this doesn't wait forever on a named pipe.
fn snapshot(path: Path) -> Snapshot {
  file = file_details.open_regular_file(path) catch io.Error { reason: :missing, .. } {
    return Snapshot { bytes: none }
  }

  Snapshot { bytes: file.read_all() }
}

fn as_csv(rows: Table) -> Text {
  // Excel needs this mark to read names such as తెలుగు.
  var text = "\u{feff}"
  for row in rows { text.add(cells.csv_line(row)) }
  text
}
