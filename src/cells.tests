import ./earlier { EarlierSuite }
import ./plan { Setting }
import ./report { Table }

test "only the cells that a spreadsheet would change or run are marked" {
  text = as_csv([["తెలుగు", "10.10", "=1+1", "7", "cases 1, 2"]])
  expect text.starts_with("\u{feff}")
  expect csv.rows(text, ',') == [["తెలుగు", "'10.10", "'=1+1", "7", "cases 1, 2"]]
}

// These are what the CSV and its marks are made of.
const pieces: List<Text> = [
  "'",
  "=",
  "+",
  "-",
  "@",
  ",",
  ";",
  "\t",
  "\r",
  "\n",
  "\"",
  " ",
  "1",
  "0",
  ".",
  "\u{feff}",
  "true",
]

fn made_of_pieces(picks: [u8]) -> Text {
  picks.map(pick => pieces[Int(pick) % pieces.size]).join("")
}

fn reads_back(name: Text, value: Text) -> Bool {
  saved = as_csv([["case", name], ["123456789012345", value]])
  cases = EarlierSuite.read([Setting { name, values: [value] }], saved).cases
  cases.map(case => (case.number.decimal(), case.values)) == [("123456789012345", [some(value)])]
}

test "whatever is saved reads back exactly" (name: Text, value: Text, picks: List<u8>) {
  awkward = made_of_pieces(picks)
  expect reads_back(name, value) and reads_back(awkward, awkward)
}

test "every short name that's made of signs reads back exactly" {
  for first in pieces + [""] {
    for second in pieces + [""] {
      for third in pieces + [""] { expect reads_back("a", first + second + third) }
    }
  }
}

// The library's own guard against formulas, which also puts marks inside a cell. The tests judge
// by this, so it has to stay apart from `library_line`.
fn fully_marked(rows: Table) -> Text {
  var writer = csv.Writer.for_people(',', rows[0].map(_ => csv.ColumnFormat.words))
  for row in rows { writer.write_row(row) }
  "\u{feff}{writer.take_text()}"
}

// The text, with a `'` before it if the marked cell has one there.
fn with_front_mark_only(marked: Str, text: Str) -> Text {
  own_marks = text.first_bytes(text.skip(0, "'"))
  if marked.starts_with("'{own_marks}") { "'{text}" } else { "{text}" }
}

fn check_cells(name: Text, value: Text) {
  rows: Table = [["case", name], [value, name], ["1", value]]
  marked = csv.rows(fully_marked(rows), ',')
  saved = csv.rows(as_csv(rows), ',')
  expect saved.map(row => row.size) == [2, 2, 2]
  for line, row in rows {
    for at, text in row {
      expect saved[line][at] == with_front_mark_only(marked[line][at], text)
    }
  }

  // A file that was saved with the right cells isn't changed by saving it again.
  expect saved != marked or as_csv(rows) == fully_marked(rows)

  file = fully_marked([["case", name], ["1", value]])
  expect EarlierSuite.read([Setting { name, values: [value] }], file).cases[0].values
    == [some(value)]
}

test "a cell is exactly its text, but for a mark at its front" (
  name: Text,
  value: Text,
  picks: List<u8>,
) {
  check_cells(name, value)
  check_cells(name, made_of_pieces(picks))
  check_cells(made_of_pieces(picks), value)
}

test "no short name that's made of signs gets a mark inside it" {
  for first in pieces + ["", "a", "sep="] {
    for second in pieces + ["", "a"] {
      for third in pieces + ["", "a", "＝"] { check_cells("a", first + second + third) }
    }
  }
}

test "no two short values of one setting are taken for each other" {
  ends = pieces + ["", "''"]
  values = Set.of(
    ends.flat_map(first => ends.flat_map(second => ends.map(third => first + second + third)))
  ).into_list()
  var rows: Table = [["case", "a"]]
  for at, value in values { rows.push(["{at + 1}", value]) }

  cases = EarlierSuite.read([Setting { name: "a", values }], as_csv(rows)).cases
  for at, value in values { expect cases[at].values == [some(value)] }
}
