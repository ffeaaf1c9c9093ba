// Prints a suite's two tables, or saves them for a spreadsheet.
import io
import system
import unicode
import ./cells
import ./report { Table }
import ./suite { Suite }

pub fn print(suite: Suite) {
  tables = [report.suite_table(suite), report.pair_table(suite)]
  io.write_stdout(tables.map(rows => unicode.format_table(rows, [])).join("\n"))
}

// Unlike io.print_error, this fails if a line is lost, so that no case is retired in silence.
pub fn print_changes(lines: [Text]) {
  for line in lines {
    // A name may have a line break, which mustn't pass for the start of another line.
    if Stderr.write("{system.unquoted_line(line)}\n") is :failed(reason) {
      fail io.error("standard error", reason)
    }
  }
}

// Makes other runs wait to save in the folder. If it's missing, there's nothing in it to guard yet.
pub fn lock_if_there(folder: Path) -> io.Lock? {
  io.lock("{folder}/") catch io.Error { reason: :missing, .. } { none }
}

pub fn save(suite: Suite, folder: Path, take held: io.Lock?) {
  cases = as_csv(report.suite_table(suite))
  pairs = as_csv(report.pair_table(suite))

  io.make_folders(folder)
  _lock = held else io.lock("{folder}/")

  // An earlier run's table would send testers to the wrong cases, so a notice takes its place
  // first. If this run is cut short, the table is then missing, and never wrong.
  io.save("{folder}/pairs.csv", as_csv([["This table wasn't saved. Run the command again."]]))
  io.save("{folder}/suite.csv", cases)
  io.save("{folder}/pairs.csv", pairs)
}

fn as_csv(rows: Table) -> Text {
  // Excel needs this mark to read names such as తెలుగు.
  var text = "\u{feff}"
  for row in rows { text.add(cells.csv_line(row)) }
  text
}
