// How names and values are saved for a spreadsheet, and read back.
//
// The CSV library puts a `'` before a cell that would be run or changed. It also puts them inside a
// cell, in case the file is split at another separator. Testers would type those, so they're left
// out.
import csv

pub fn as_csv(rows: [List<Text>]) -> Text {
  // Excel needs this mark to read names such as తెలుగు.
  var text = "\u{feff}"
  for row in rows { text.add(csv_line(row)) }
  text
}

fn csv_line(row: [Text]) -> Text {
  // The library only ever adds a `'`. So if the count hasn't changed, no cell has a mark anywhere.
  line = library_line(row)
  if line.count("'") == row.sum(text => text.count("'")) { return line }

  // The library, too, quotes the whole of a row that has a mark.
  row.map(text => `"` + as_saved(text).replace(`"`, `""`) + `"`).join(",") + "\r\n"
}

fn as_saved(text: Str) -> Text {
  claim result == text or result == "'" + text

  // The library only marks whole rows, but whether a cell is marked at its front depends on that
  // cell alone. So it's given a dummy row. The empty cell has no comma, so the text's own cell is
  // all that follows the first one.
  cell = library_line(["", text]).cut(',').1 else panic("it has two cells")

  // The text may begin with a `'` of its own. It was marked if the cell begins with one more.
  is_marked = cell.trim_prefix(`"`).skip(0, "'") > text.skip(0, "'")
  if is_marked { "'" + text } else { copy text }
}

// The row with all of the library's marks, including those inside its cells.
fn library_line(row: [Text]) -> Text {
  // With :words, a spreadsheet won't turn version 10.10 into 10.1.
  var writer = csv.Writer.for_people(',', row.map(_ => csv.ColumnFormat.words))
  writer.write_row(row)
  writer.take_text()
}

// Reads cells that should each hold one of some known names.
pub type CellReader { by_cell: Map<Text, Text> }

pub fn CellReader.new(names: [Text]) -> CellReader {
  CellReader { by_cell: Map.of(names, name => (as_saved(name), name)) }
}

// Any other cell may be from a suite that was saved with all of the library's marks.
pub fn CellReader.read(self, cell: Str) -> Text {
  @by_cell.get(cell) else csv.unescape_formula(cell)
}
