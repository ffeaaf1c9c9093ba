// Prints a suite's two tables, or saves them for a spreadsheet. It also prints the messages.
import io
import system
import unicode
import ./cells
import ./out_folder { OutFolder }
import ./report
import ./suite { Suite }

pub fn print(suite: Suite) {
  tables = [report.suite_table(suite), report.pair_table(suite)]
  io.write_stdout(tables.map(rows => unicode.format_table(rows, [])).join("\n"))
}

// Unlike io.print_error, this fails if a line is lost, so no case or value is left out in silence.
pub fn print_messages(lines: [Text]) {
  for line in lines {
    // A name may have a line break, which mustn't pass for the start of another line.
    if Stderr.write("{system.unquoted_line(line)}\n") is :failed(reason) {
      fail io.error("standard error", reason)
    }
  }
}

pub fn save(suite: Suite, take folder: OutFolder) {
  folder.save(cells.as_csv(report.suite_table(suite)), cells.as_csv(report.pair_table(suite)))
}
