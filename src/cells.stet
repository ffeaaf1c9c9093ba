// How names and values are saved for a spreadsheet, and read back.
//
// The CSV library puts a `'` before a cell that would be run or changed. It also puts them inside a
// cell, in case the file is split at another separator. Testers would type those, so they're left
// out.
import csv

pub fn as_csv(rows: [List<Text>]) -> Text {
  // Excel needs this mark to read names such as తెలుగు.
  var text = "\u{feff}"
  for row in rows { text.add(csv_line(row)) }
  text
}

fn csv_line(row: [Text]) -> Text {
  line = fully_marked(row)
  if line.count("'") == row.sum(text => text.count("'")) { return line }

  // The library, too, quotes the whole of a row that has a mark.
  row.map(text => `"` + as_saved(text).replace(`"`, `""`) + `"`).join(",") + "\r\n"
}

fn as_saved(text: Str) -> Text {
  claim result == text or result == "'" + text

  cell = fully_marked(["", text]).cut(',').1 else panic("it has two cells")
  is_marked = cell.trim_prefix(`"`).skip(0, "'") > text.skip(0, "'")
  if is_marked { "'" + text } else { copy text }
}

fn fully_marked(row: [Text]) -> Text {
  // With :words, a spreadsheet won't turn version 10.10 into 10.1.
  var writer = csv.Writer.for_people(',', row.map(_ => csv.ColumnFormat.words))
  writer.write_row(row)
  writer.take_text()
}

// Reads cells that should each hold one of some known names.
pub type CellReader { by_cell: Map<Text, Text> }

pub fn CellReader.new(names: [Text]) -> CellReader {
  CellReader { by_cell: Map.of(names, name => (as_saved(name), name)) }
}

// Any other cell may be from a suite that was saved with all of the library's marks.
pub fn CellReader.read(self, cell: Str) -> Text {
  @by_cell.get(cell) else csv.unescape_formula(cell)
}
